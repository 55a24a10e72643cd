// Finds the copies of a tile that cover a window, and colors them.
//
// A caller can only prove a lookup in its palette from claims that are short and quick to prove. So
// each function that a color passes through claims its limit on a line of its own.

part placement_rules

import ./cell { Address, is_at }
import ./coloring {
  Color, ColorCount, Coloring, PaletteSize, color_at, max_colors, neighbors_differ,
}
import ./lattice { Grid, Point, Transform, composes, maps }
import ./layout { Layout, Link, coloring_of }
import ./outline { Bounds }

// A rectangle of the plane, from (x, y) to (x + width, y + height).
pub data Window { x: F64, y: F64, width: F64, height: F64 }

// One copy of the tile, which `transform` puts in its place. It has the same address in every
// window, and the same color for each number of colors.
pub data Placement { address: Address, transform: Transform, color: Color }

pub type WindowError = bad_window | too_many_tiles(Int)

WindowError is Shown {
  fn text(self) -> Text {
    match self {
      :bad_window => "a window's size can't be negative, and it has to be within 2^52 of the origin"
      :too_many_tiles(limit) =>
        "the window needs more tiles than the limit of {limit.with_commas()}"
    }
  }
}

// Why a number of colors was refused. `bad_color_count` means that it isn't from 2 to 6, and so,
// despite its name, has nothing to do with ColorCount. `too_few_colors` has the fewest that the
// scheme needs. These aren't cases of WindowError, so that a program which gives no number doesn't
// have to match them.
pub type ColorError = bad_color_count | too_few_colors(ColorCount)

ColorError is Shown {
  fn text(self) -> Text {
    match self {
      :bad_color_count => "the number of colors has to be from 2 to {max_colors}"
      :too_few_colors(fewest) => "the scheme needs {fewest} colors to keep neighbors different"
    }
  }
}

// Beyond this, a float can't count half steps of the lattice.
const max_position = 4_503_599_627_370_496.0

// A window is slanted on a triangular lattice. It's a plain box again in "upright" coordinates,
// which count half steps across the plane, and rows up it.
fn upright(grid: Grid, point: Point) -> Point {
  Point { x: 2 * point.x + grid.lean * point.y, y: point.y }
}

// The smallest upright box that holds the window.
pub fn view_of(window: Window, grid: Grid) -> Bounds fails WindowError {
  claim if is_sound(window) {
    succeeds and is_rounded_out(window, grid, result)
  } else {
    fails :bad_window
  }

  Window { x, y, width, height } = window
  if not (width >= 0.0 and height >= 0.0) { fail :bad_window }
  (right, top) = (x + width, y + height)
  if not [x, y, right, top].all(side => side.abs() <= max_position) { fail :bad_window }
  Bounds {
    left: whole((2.0 * x).floor()),
    bottom: whole((y / grid.row_height).floor()),
    right: whole((2.0 * right).ceil()),
    top: whole((top / grid.row_height).ceil()),
  }
}

fn whole(number: F64) -> Int { number.to_int() else panic("the window's range was checked") }

// The layout's coloring that has this many colors.
pub fn coloring_with(layout: Layout, colors: Int) -> read Coloring fails ColorError {
  claim if succeeds { result == coloring_of(layout, colors) }
  claim if succeeds { result.count == colors }

  if PaletteSize.of(colors) is none { fail :bad_color_count }
  layout.colorings.first_where(coloring => coloring.count == colors)
    else fail :too_few_colors(layout.default_coloring().count)
}

// Every copy of the outline whose own upright box meets the view, in one of the layout's colorings.
internal fn covering(
  layout: Layout,
  coloring: Coloring,
  outline: [Point],
  view: Bounds,
  max_tiles: Int,
) -> List<Placement> fails WindowError {
  proved require layout.colorings.has(coloring)
  claim if succeeds { result.all(placement => placement.color < coloring.count) }
  claim if succeeds { all_neighbors_differ(layout.links, result) }

  // Any coloring but the default one takes a second pass. In return, the search never sees which
  // was asked for, and that's all it takes to prove that the choice changes nothing but the colors.
  var placements = default_covering(layout, outline, view, max_tiles)
  if coloring.count != layout.default_coloring().count { recolor(edit placements, coloring) }
  prove every a in placements {
    every b in placements {
      if share_an_edge(layout.links, a, b) { a.color != b.color }
    }
  } by {
    colors_differ(layout, coloring, a, b)
  }

  placements
}

// The same, in the default coloring.
fn default_covering(
  layout: Layout,
  outline: [Point],
  view: Bounds,
  max_tiles: Int,
) -> List<Placement> fails WindowError {
  claim if succeeds {
    every placement in result { is_default_placement(layout, placement) }
  }

  claim if succeeds {
    result.all(placement => placement.color < layout.default_coloring().count)
  }

  claim if succeeds {
    every address: Address {
      if may_show(layout, outline, address, view) { lists(result, address) }
    }
  }

  claim if succeeds { is_in_order(result) } else { fails :too_many_tiles(max_tiles) }
  claim if succeeds { result.size <= max_tiles }

  if max_tiles < 0 { fail :too_many_tiles(max_tiles) }

  // Even a line meets a new tile in every second row. This saves a long walk through the rows of a
  // thin window, which may have no tiles of some aspect to count.
  if (view.top - view.bottom) / layout.cell.height / 2 > max_tiles {
    fail :too_many_tiles(max_tiles)
  }

  var placements = List<Placement>()
  for aspect in 0..layout.cell.aspects.size {
    reach = upright_reach(layout.grid, layout.cell.aspects[aspect], outline)
    add_aspect(edit placements, layout, aspect, reach, view, max_tiles)
  }

  placements
}

// Adds the tiles of one aspect, whose box in the first repeat is `reach`.
fn add_aspect(
  edit placements: List<Placement>,
  layout: Layout,
  aspect: Size,
  reach: Bounds,
  view: Bounds,
  max_tiles: Int,
) fails WindowError {
  proved require is_in_order(placements), every done in placements { done.address.aspect < aspect }
  spec before = old placements
  claim is_in_order(placements) and every done in placements { done.address.aspect <= aspect }
  claim grew_from(before, placements, layout)
  claim if (old placements).all(done => done.color < layout.default_coloring().count) {
    placements.all(done => done.color < layout.default_coloring().count)
  }

  claim succeeds or fails :too_many_tiles(max_tiles)
  claim if before.size <= max_tiles { placements.size <= max_tiles }
  claim if succeeds {
    every address: Address {
      if address.aspect == aspect and overlaps(layout, reach, address, view) {
        lists(placements, address)
      }
    }
  }

  (first_row, end_row) =
    steps_between(view.bottom - reach.top, view.top - reach.bottom, layout.cell.height)
  for row in first_row..end_row {
    invariant grew_from(before, placements, layout)
    invariant is_in_order(placements)

    // This row comes after all that are listed, so adding it keeps the order.
    invariant every done in placements {
      done.address.aspect < aspect or (done.address.aspect == aspect and done.address.row < row)
    }

    invariant every address: Address {
      if address.aspect == aspect and address.row < row and overlaps(layout, reach, address, view) {
        lists(placements, address)
      }
    }

    lean = layout.grid.lean * (row * layout.cell.height)
    (first, end) = steps_between(
      view.left - reach.right - lean,
      view.right - reach.left - lean,
      2 * layout.cell.width,
    )
    if end - first > max_tiles - placements.size { fail :too_many_tiles(max_tiles) }
    for column in first..end {
      // Each address comes after all that are listed, so none is listed twice.
      invariant every done in placements {
        comes_before(done.address, Address { aspect, column, row })
      }

      invariant every address: Address {
        is_done = address.row < row or (address.row == row and address.column < column)
        if address.aspect == aspect and is_done and overlaps(layout, reach, address, view) {
          lists(placements, address)
        }
      }

      placements.push(default_placement_at(layout, Address { aspect, column, row }))
    }
  }
}

fn default_placement_at(layout: Layout, address: Address) -> Placement {
  claim result.address == address and is_default_placement(layout, result)
  claim result.color < layout.default_coloring().count

  transform = layout.cell.transform_at(address)
  Placement { address, transform, color: layout.default_coloring().color(address) }
}

fn recolor(edit placements: [Placement], coloring: Coloring) {
  claim are_same_copies(old placements, placements)
  claim every placement in placements { is_colored_by(coloring, placement) }
  claim placements.all(placement => placement.color < coloring.count)

  for edit placement in placements { placement.color = coloring.color(placement.address) }
}

// The upright box around a transformed outline.
fn upright_reach(grid: Grid, transform: Transform, outline: [Point]) -> Bounds {
  claim every point in outline { is_within(result, grid, transform, point) }

  var reach = Bounds.of(upright(grid, transform.apply(outline[0])))
  for point in outline {
    reach = reach.joined(Bounds.of(upright(grid, transform.apply(point))))
  }

  reach
}

// The range first..end of the numbers n for which n * step is in low..=high.
fn steps_between(low: Int, high: Int, step: Int) -> (Int, Int) {
  require step > 0
  claim every n: Int { (result.0 <= n < result.1) == (low <= n * step <= high) }

  (low.ceil_div(step), high.floor_div(step) + 1)
}
