// Finds the copies of a tile that cover a window.

import ./cell { Address, is_at }
import ./coloring { Color, color_at, neighbors_differ }
import ./lattice { Grid, Point, Transform, composes }
import ./layout { Layout, Link }
import ./outline { Bounds }

// A rectangle of the plane, from (x, y) to (x + width, y + height).
pub data Window { x: F64, y: F64, width: F64, height: F64 }

// One copy of the tile, which `transform` puts in its place. It has the same address and color in
// every window.
pub data Placement { address: Address, transform: Transform, color: Color }

pub type WindowError = bad_window | too_many_tiles(Int)

WindowError is Shown {
  fn text(self) -> Text {
    match self {
      :bad_window => "a window's size can't be negative, and it has to be within 2^52 of the origin"
      :too_many_tiles(limit) =>
        "the window needs more than {limit.with_commas()} tiles, which is max_tiles"
    }
  }
}

// Beyond this, a float can't count half steps of the lattice.
const max_position = 4_503_599_627_370_496.0

// A window is slanted on a triangular lattice. It's a plain box again in "upright" coordinates,
// which count half steps across the plane, and rows up it.
fn upright(grid: Grid, point: Point) -> Point {
  Point { x: 2 * point.x + grid.lean * point.y, y: point.y }
}

// The smallest upright box that holds the window.
pub fn view_of(window: Window, grid: Grid) -> Bounds fails WindowError {
  Window { x, y, width, height } = window
  if not (width >= 0.0 and height >= 0.0) { fail :bad_window }
  (right, top) = (x + width, y + height)
  if not [x, y, right, top].all(side => side.abs() <= max_position) { fail :bad_window }
  Bounds {
    left: whole((2.0 * x).floor()),
    bottom: whole((y / grid.row_height).floor()),
    right: whole((2.0 * right).ceil()),
    top: whole((top / grid.row_height).ceil()),
  }
}

fn whole(number: F64) -> Int { number.to_int() else panic("the window's range was checked") }

// Every copy of the outline whose own upright box meets the view.
pub fn covering(layout: Layout, outline: [Point], view: Bounds, max_tiles: Size) -> List<Placement>
    fails WindowError {
  claim if succeeds {
    every placement in result { is_genuine(layout, placement) }
  }

  // Even a line meets a new tile in every second row. This saves a long walk through the rows of a
  // thin window, which may have no tiles of some aspect to count.
  if (view.top - view.bottom) / layout.cell.height / 2 > max_tiles {
    fail :too_many_tiles(max_tiles)
  }

  var placements = List<Placement>()
  for aspect in 0..layout.cell.aspects.size {
    reach = upright_reach(layout.grid, layout.cell.aspects[aspect], outline)
    (first_row, end_row) =
      steps_between(view.bottom - reach.top, view.top - reach.bottom, layout.cell.height)
    for row in first_row..end_row {
      lean = layout.grid.lean * (row * layout.cell.height)
      (first, end) = steps_between(
        view.left - reach.right - lean,
        view.right - reach.left - lean,
        2 * layout.cell.width,
      )
      if end - first > max_tiles - placements.size { fail :too_many_tiles(max_tiles) }
      for column in first..end {
        placements.push(placement_at(layout, Address { aspect, column, row }))
      }
    }
  }

  placements
}

fn placement_at(layout: Layout, address: Address) -> Placement {
  claim result.address == address and is_genuine(layout, result)

  transform = layout.cell.transform_at(address)
  Placement { address, transform, color: layout.coloring.color(address) }
}

// The upright box around a transformed outline.
fn upright_reach(grid: Grid, transform: Transform, outline: [Point]) -> Bounds {
  var reach = Bounds.of(upright(grid, transform.apply(outline[0])))
  for point in outline {
    reach = reach.joined(Bounds.of(upright(grid, transform.apply(point))))
  }

  reach
}

// The range first..end of the numbers n for which n * step is in low..=high.
fn steps_between(low: Int, high: Int, step: Int) -> (Int, Int) {
  (low.ceil_div(step), high.floor_div(step) + 1)
}

// Whether a placement has the transform and the color that go with its address.
pub spec fn is_genuine(layout: Layout, placement: Placement) -> Bool {
  Placement { address, transform, color } = placement
  is_at(layout.cell, address, transform)
    and color == color_at(layout.coloring, address.aspect, address.column, address.row)
}

// Whether a link lays one of `b`'s edges on its partner in `a`.
pub spec fn share_an_edge(links: [Link], a: Placement, b: Placement) -> Bool {
  any link in links { composes(a.transform, link.transform, b.transform) }
}

// This holds even of placements from different windows.
pub proof fn colors_differ(layout: Layout, a: Placement, b: Placement) {
  require is_genuine(layout, a), is_genuine(layout, b)
  claim if share_an_edge(layout.links, a, b) { a.color != b.color }

  moves = layout.links.map(link => link.transform)
  prove every edge in 0..moves.size {
    if composes(a.transform, moves[edge], b.transform) { a.color != b.color }
  } by {
    if composes(a.transform, moves[edge], b.transform) {
      neighbors_differ(
        layout.coloring,
        layout.cell,
        moves,
        moves[edge],
        a.address,
        a.transform,
        b.address,
        b.transform,
      )
    }
  }
}
