// The terms that the claims about placements are stated in, and the proof about their colors.

part of placements

// Whether a placement has the transform and the color that go with its address.
pub spec fn is_genuine(layout: Layout, placement: Placement) -> Bool {
  Placement { address, transform, color } = placement
  is_at(layout.cell, address, transform)
    and color == color_at(layout.coloring, address.aspect, address.column, address.row)
}

// Whether a link lays one of `b`'s edges on its partner in `a`.
pub spec fn share_an_edge(links: [Link], a: Placement, b: Placement) -> Bool {
  any link in links { composes(a.transform, link.transform, b.transform) }
}

// This holds even of placements from different windows.
pub proof fn colors_differ(layout: Layout, a: Placement, b: Placement) {
  require is_genuine(layout, a), is_genuine(layout, b)
  claim if share_an_edge(layout.links, a, b) { a.color != b.color }

  moves = layout.links.map(link => link.transform)
  prove every edge in 0..moves.size {
    if composes(a.transform, moves[edge], b.transform) { a.color != b.color }
  } by {
    if composes(a.transform, moves[edge], b.transform) {
      neighbors_differ(
        layout.coloring,
        layout.cell,
        moves,
        moves[edge],
        a.address,
        a.transform,
        b.address,
        b.transform,
      )
    }
  }
}

pub spec fn lists(placements: [Placement], address: Address) -> Bool {
  any placement in placements { placement.address == address }
}

// A tile is only out of sight for sure if all of its points are beyond the same side of the view.
pub spec fn may_show(layout: Layout, outline: [Point], address: Address, view: Bounds) -> Bool {
  first = layout.cell.aspects.get(address.aspect) else return false
  (right, up) = (shift_across(layout, address), address.row * layout.cell.height)
  (any point in outline { across(layout.grid, first, point) + right >= view.left })
    and (any point in outline { across(layout.grid, first, point) + right <= view.right })
    and (any point in outline { upward(first, point) + up >= view.bottom })
    and (any point in outline { upward(first, point) + up <= view.top })
}

spec fn overlaps(layout: Layout, reach: Bounds, address: Address, view: Bounds) -> Bool {
  view.left - reach.right <= shift_across(layout, address) <= view.right - reach.left
    and view.bottom - reach.top <= address.row * layout.cell.height <= view.top - reach.bottom
}

spec fn is_within(reach: Bounds, grid: Grid, transform: Transform, point: Point) -> Bool {
  reach.left <= across(grid, transform, point) <= reach.right
    and reach.bottom <= upward(transform, point) <= reach.top
}

// A transformed point's upright coordinates.
spec fn across(grid: Grid, transform: Transform, point: Point) -> Int {
  2 * (transform.xx * point.x + transform.xy * point.y + transform.shift.x)
    + grid.lean * upward(transform, point)
}

spec fn upward(transform: Transform, point: Point) -> Int {
  transform.yx * point.x + transform.yy * point.y + transform.shift.y
}

spec fn shift_across(layout: Layout, address: Address) -> Int {
  address.column * (2 * layout.cell.width) + layout.grid.lean * (address.row * layout.cell.height)
}

spec fn grew_from(before: [Placement], after: [Placement], layout: Layout) -> Bool {
  before.is_prefix_of(after)
    and every index in before.size..after.size { is_genuine(layout, after[index]) }
}
