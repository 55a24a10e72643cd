// The terms that the claims about placements are stated in, and the proofs that use them.

part of placements

// Whether a placement has its address's transform, and that address's color in the default
// coloring.
pub spec fn is_default_placement(layout: Layout, placement: Placement) -> Bool {
  is_at(layout.cell, placement.address, placement.transform)
    and is_colored_by(layout.default_coloring(), placement)
}

pub spec fn is_colored_by(coloring: Coloring, placement: Placement) -> Bool {
  Address { aspect, column, row } = placement.address
  placement.color == color_at(coloring, aspect, column, row)
}

// Whether two lists differ only in their colors.
pub spec fn are_same_copies(a: [Placement], b: [Placement]) -> Bool {
  a.size == b.size and every index in 0..a.size {
    a[index].address == b[index].address and a[index].transform == b[index].transform
  }
}

// Whether a link lays one of `b`'s edges on its partner in `a`.
pub spec fn share_an_edge(links: [Link], a: Placement, b: Placement) -> Bool {
  any link in links { composes(a.transform, link.transform, b.transform) }
}

pub spec fn all_neighbors_differ(links: [Link], placements: [Placement]) -> Bool {
  every a in placements {
    every b in placements {
      if share_an_edge(links, a, b) { a.color != b.color }
    }
  }
}

// This holds even of placements from different windows.
pub proof fn colors_differ(layout: Layout, coloring: Coloring, a: Placement, b: Placement) {
  require layout.colorings.has(coloring), is_colored_by(coloring, a), is_colored_by(coloring, b)
  require is_at(layout.cell, a.address, a.transform), is_at(layout.cell, b.address, b.transform)
  claim if share_an_edge(layout.links, a, b) { a.color != b.color }

  moves = layout.links.map(link => link.transform)
  prove every edge in 0..moves.size {
    if composes(a.transform, moves[edge], b.transform) { a.color != b.color }
  } by {
    if composes(a.transform, moves[edge], b.transform) {
      neighbors_differ(
        coloring,
        layout.cell,
        moves,
        moves[edge],
        a.address,
        a.transform,
        b.address,
        b.transform,
      )
    }
  }
}

pub spec fn lists(placements: [Placement], address: Address) -> Bool {
  any placement in placements { placement.address == address }
}

// The addresses only go up, so none is there twice.
spec fn is_in_order(placements: [Placement]) -> Bool {
  every late in 0..placements.size {
    every early in 0..late {
      comes_before(placements[early].address, placements[late].address)
    }
  }
}

spec fn comes_before(a: Address, b: Address) -> Bool {
  if a.aspect != b.aspect { return a.aspect < b.aspect }
  if a.row != b.row { a.row < b.row } else { a.column < b.column }
}

// Its size isn't negative, and its sides are within 2^52 of the origin.
pub spec fn is_sound(window: Window) -> Bool {
  Window { x, y, width, height } = window
  limit = F64(1 << 52)
  width >= 0.0
    and height >= 0.0
    and x.abs() <= limit
    and y.abs() <= limit
    and (x + width).abs() <= limit
    and (y + height).abs() <= limit
}

// Each side of the view is the first half step or row that's on or beyond the window's side.
spec fn is_rounded_out(window: Window, grid: Grid, view: Bounds) -> Bool {
  Window { x, y, width, height } = window
  F64(view.left) == (2.0 * x).floor()
    and F64(view.right) == (2.0 * (x + width)).ceil()
    and F64(view.bottom) == (y / grid.row_height).floor()
    and F64(view.top) == ((y + height) / grid.row_height).ceil()
}

// A tile is only out of sight for sure if all of its points are beyond the same side of the view.
pub spec fn may_show(layout: Layout, outline: [Point], address: Address, view: Bounds) -> Bool {
  first = layout.cell.aspects.get(address.aspect) else return false
  (right, up) = (shift_across(layout, address), address.row * layout.cell.height)
  (any point in outline { across(layout.grid, first, point) + right >= view.left })
    and (any point in outline { across(layout.grid, first, point) + right <= view.right })
    and (any point in outline { upward(first, point) + up >= view.bottom })
    and (any point in outline { upward(first, point) + up <= view.top })
}

// Within this, a position's rounding errors add up to less than half a step.
spec fn is_drawn_finely(point: Point) -> Bool {
  point.x.abs() <= 1 << 48 and point.y.abs() <= 1 << 48
}

// One of a copy's points for each side of a window.
pub data Extremes { leftmost: Point, lowest: Point, rightmost: Point, highest: Point }

// Whether these points of a copy show that its box meets the window, as a caller would draw it.
pub spec fn is_drawn_in(
  window: Window,
  grid: Grid,
  outline: [Point],
  transform: Transform,
  extremes: Extremes,
) -> Bool {
  Extremes { leftmost, lowest, rightmost, highest } = extremes
  has_copy_at(outline, transform, leftmost)
    and has_copy_at(outline, transform, lowest)
    and has_copy_at(outline, transform, rightmost)
    and has_copy_at(outline, transform, highest)
    and grid.position(leftmost).x <= window.x + window.width
    and grid.position(lowest).y <= window.y + window.height
    and grid.position(rightmost).x >= window.x
    and grid.position(highest).y >= window.y
}

spec fn has_copy_at(outline: [Point], transform: Transform, place: Point) -> Bool {
  is_drawn_finely(place) and any point in outline { maps(transform, point, place) }
}

// Rounding a window to a view loses no copy.
pub proof fn drawn_copy_may_show(
  layout: Layout,
  outline: [Point],
  window: Window,
  view: Bounds,
  placement: Placement,
  extremes: Extremes,
) {
  require is_sound(window),
    is_rounded_out(window, layout.grid, view),
    is_default_placement(layout, placement)
  require is_drawn_in(window, layout.grid, outline, placement.transform, extremes)
  claim may_show(layout, outline, placement.address, view)

  Extremes { leftmost, lowest, rightmost, highest } = extremes
  prove 2 * rightmost.x + layout.grid.lean * rightmost.y >= view.left by {
    half_steps_keep_order(layout.grid, rightmost, window.x, view.left)
  }

  prove 2 * leftmost.x + layout.grid.lean * leftmost.y <= view.right by {
    half_steps_keep_order(layout.grid, leftmost, window.x + window.width, view.right)
  }

  prove highest.y >= view.bottom by { rows_keep_order(layout.grid, highest, window.y, view.bottom) }
  prove lowest.y <= view.top by {
    rows_keep_order(layout.grid, lowest, window.y + window.height, view.top)
  }

  // Each extreme is the point that `may_show` needs for one side of the view.
  copy_reaches(layout, outline, placement, leftmost, view)
  copy_reaches(layout, outline, placement, lowest, view)
  copy_reaches(layout, outline, placement, rightmost, view)
  copy_reaches(layout, outline, placement, highest, view)
}

proof fn copy_reaches(
  layout: Layout,
  outline: [Point],
  placement: Placement,
  place: Point,
  view: Bounds,
) {
  require is_at(layout.cell, placement.address, placement.transform),
    has_copy_at(outline, placement.transform, place)

  spec first = layout.cell.aspects[placement.address.aspect]
  spec right = shift_across(layout, placement.address)
  spec up = placement.address.row * layout.cell.height
  spec half_steps = 2 * place.x + layout.grid.lean * place.y
  claim half_steps < view.left
    or any point in outline { across(layout.grid, first, point) + right >= view.left }
  claim half_steps > view.right
    or any point in outline { across(layout.grid, first, point) + right <= view.right }
  claim place.y < view.bottom or any point in outline { upward(first, point) + up >= view.bottom }
  claim place.y > view.top or any point in outline { upward(first, point) + up <= view.top }
}

proof fn half_steps_keep_order(grid: Grid, point: Point, x: F64, side: Int) {
  require x.abs() <= F64(1 << 52), is_drawn_finely(point)

  spec drawn = grid.position(point)
  spec half_steps = 2 * point.x + grid.lean * point.y
  claim if drawn.x >= x and F64(side) == (2.0 * x).floor() { side <= half_steps }
  claim if drawn.x <= x and F64(side) == (2.0 * x).ceil() { side >= half_steps }

  prove F64(half_steps - 1) < 2.0 * drawn.x < F64(half_steps + 1) by { cases grid }
  prove if drawn.x >= x { 2.0 * drawn.x >= 2.0 * x }
  prove if drawn.x <= x { 2.0 * drawn.x <= 2.0 * x }
}

proof fn rows_keep_order(grid: Grid, point: Point, y: F64, side: Int) {
  require y.abs() <= F64(1 << 52), is_drawn_finely(point)

  spec drawn = grid.position(point)
  claim if drawn.y >= y and F64(side) == (y / grid.row_height).floor() { side <= point.y }
  claim if drawn.y <= y and F64(side) == (y / grid.row_height).ceil() { side >= point.y }

  prove F64(point.y - 1) < drawn.y / grid.row_height < F64(point.y + 1) by { cases grid }
  prove if drawn.y >= y { drawn.y / grid.row_height >= y / grid.row_height } by { cases grid }
  prove if drawn.y <= y { drawn.y / grid.row_height <= y / grid.row_height } by { cases grid }
}

spec fn overlaps(layout: Layout, reach: Bounds, address: Address, view: Bounds) -> Bool {
  view.left - reach.right <= shift_across(layout, address) <= view.right - reach.left
    and view.bottom - reach.top <= address.row * layout.cell.height <= view.top - reach.bottom
}

spec fn is_within(reach: Bounds, grid: Grid, transform: Transform, point: Point) -> Bool {
  reach.left <= across(grid, transform, point) <= reach.right
    and reach.bottom <= upward(transform, point) <= reach.top
}

// A transformed point's upright coordinates.
spec fn across(grid: Grid, transform: Transform, point: Point) -> Int {
  2 * (transform.xx * point.x + transform.xy * point.y + transform.shift.x)
    + grid.lean * upward(transform, point)
}

spec fn upward(transform: Transform, point: Point) -> Int {
  transform.yx * point.x + transform.yy * point.y + transform.shift.y
}

spec fn shift_across(layout: Layout, address: Address) -> Int {
  address.column * (2 * layout.cell.width) + layout.grid.lean * (address.row * layout.cell.height)
}

spec fn grew_from(before: [Placement], after: [Placement], layout: Layout) -> Bool {
  before.is_prefix_of(after)
    and every index in before.size..after.size { is_default_placement(layout, after[index]) }
}
