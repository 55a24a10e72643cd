// Colorings that repeat with the pattern, and the search for one that keeps neighbors different.

import ./cell { Address, Cell, Site, is_at, keeps_pattern, site_across }
import ./lattice { Transform, composes, turns_compose }

pub const max_colors = 6

// How many colors a pattern is drawn in.
pub type PaletteSize = Int where 2 <= it <= max_colors

// The fewest colors that a scheme needs, which `Tile.color_count` returns. A caller may ask for
// more.
pub type ColorCount = Int where 2 <= it <= 3

pub type Color = Int where 0 <= it < max_colors

// The first repeat's tiles have `first_colors`. Each step to the next column or row adds the same
// amount to every color. So two tiles that differ still do when both slide by whole repeats, and
// checking one repeat's neighbors checks the whole plane's.
pub data Coloring {
  count: PaletteSize,
  first_colors: List<Color>,
  per_column: Color,
  per_row: Color,
}

pub fn Coloring.color(self, address: Address) -> Color {
  claim result == color_at(self, address.aspect, address.column, address.row)
  claim result < @count

  (@first_colors[address.aspect] + address.column * @per_column + address.row * @per_row).floor_mod(
    @count
  )
}

// Looks for a coloring that keeps neighbors different, and uses `count` colors equally. Each of
// `moves` takes a tile to a neighbor. Callers see the first that's found, so the order has to stay.
pub fn find_coloring(cell: Cell, moves: [Transform], count: PaletteSize) -> Coloring? {
  claim if result is some(coloring) {
    coloring.count == count and keeps_apart(coloring, cell, moves) and starts_even(coloring, cell)
  }

  places = cell.aspects.size
  for code in 0..count.pow(places) {
    first_colors: List<Color> = List.filled_by(places, place => code / count.pow(place) % count)
    if find_steps(cell, moves, count, first_colors) is some(coloring) { return coloring }
  }

  none
}

// The same, when the first repeat's colors are already chosen.
pub fn find_steps(
  cell: Cell,
  moves: [Transform],
  count: PaletteSize,
  first_colors: [Color],
) -> Coloring? {
  claim if result is some(coloring) {
    coloring.count == count and keeps_apart(coloring, cell, moves) and starts_even(coloring, cell)
  }

  for per_row in 0..count {
    for per_column in 0..count {
      coloring = Coloring { count, first_colors: copy first_colors, per_column, per_row }
      if coloring.suits(cell, moves) and coloring.is_even(cell) { return coloring }
    }
  }

  none
}

// Whether each color is on equally many tiles of the first `count` by `count` repeats.
fn Coloring.is_even(self, cell: Cell) -> Bool {
  claim if result { starts_even(self, cell) }

  for color in 0..@count {
    if @count_in_first_block(cell, color) != cell.aspects.size * @count { return false }
  }

  true
}

fn Coloring.count_in_first_block(self, cell: Cell, color: Color) -> Int {
  claim result == tiles_in_block(self, cell, 0, 0, color)

  var tiles = 0
  for aspect in 0..cell.aspects.size {
    for row in 0..@count {
      for column in 0..@count {
        if @color(Address { aspect, column, row }) == color { tiles += 1 }
      }
    }
  }

  tiles
}

fn Coloring.suits(self, cell: Cell, moves: [Transform]) -> Bool {
  claim if result { keeps_apart(self, cell, moves) }

  for aspect in 0..cell.aspects.size {
    for move in moves {
      for other in 0..cell.aspects.size {
        if not @separates(cell, aspect, move, other) { return false }
      }
    }
  }

  true
}

// If a move takes one of the first repeat's tiles to a tile of the aspect `other`, their colors
// have to differ.
fn Coloring.separates(self, cell: Cell, aspect: Size, move: Transform, other: Size) -> Bool {
  claim result == differs_across(self, cell, aspect, move, other)

  (across, first) = (cell.aspects[aspect].after(move), cell.aspects[other])
  if across != (Transform { ..first, shift: across.shift }) { return true }
  column = (across.shift.x - first.shift.x).floor_div(cell.width)
  row = (across.shift.y - first.shift.y).floor_div(cell.height)
  @color(Address { aspect, column: 0, row: 0 }) != @color(Address { aspect: other, column, row })
}

pub spec fn color_at(coloring: Coloring, aspect: Int, column: Int, row: Int) -> Int {
  first = coloring.first_colors.get(aspect) else 0
  (first + column * coloring.per_column + row * coloring.per_row).floor_mod(coloring.count)
}

pub spec fn color_of(coloring: Coloring, site: Site) -> Int {
  color_at(coloring, site.aspect, site.column, site.row)
}

pub spec fn keeps_apart(coloring: Coloring, cell: Cell, moves: [Transform]) -> Bool {
  every aspect in 0..cell.aspects.size {
    every move in moves {
      every other in 0..cell.aspects.size { differs_across(coloring, cell, aspect, move, other) }
    }
  }
}

spec fn differs_across(
  coloring: Coloring,
  cell: Cell,
  aspect: Int,
  move: Transform,
  other: Int,
) -> Bool {
  own = cell.aspects.get(aspect) else return false
  first = cell.aspects.get(other) else return false
  x = own.xx * move.shift.x + own.xy * move.shift.y + own.shift.x - first.shift.x
  y = own.yx * move.shift.x + own.yy * move.shift.y + own.shift.y - first.shift.y
  not turns_compose(own, move, first)
    or color_at(coloring, aspect, 0, 0)
      != color_at(coloring, other, x.floor_div(cell.width), y.floor_div(cell.height))
}

// How many tiles have a color, in the `count` by `count` repeats from a column and a row on.
pub spec fn tiles_in_block(
  coloring: Coloring,
  cell: Cell,
  column: Int,
  row: Int,
  color: Int,
) -> Int {
  range_list(0, cell.aspects.size).sum(aspect => {
    range_list(0, coloring.count).sum(up => {
      range_list(0, coloring.count).count(right => {
        color_at(coloring, aspect, column + right, row + up) == color
      })
    })
  })
}

pub spec fn starts_even(coloring: Coloring, cell: Cell) -> Bool {
  every color in 0..coloring.count {
    tiles_in_block(coloring, cell, 0, 0, color) == cell.aspects.size * coloring.count
  }
}

// What holds of the first block holds of any, since sliding a block only swaps its colors around.
pub proof fn every_block_is_even(
  coloring: Coloring,
  cell: Cell,
  column: Int,
  row: Int,
  color: Int,
) {
  require starts_even(coloring, cell), 0 <= color < coloring.count
  claim tiles_in_block(coloring, cell, column, row, color) == cell.aspects.size * coloring.count

  before = (color - column * coloring.per_column - row * coloring.per_row).floor_mod(coloring.count)
  prove every aspect: Int {
    every up: Int {
      every right: Int {
        (color_at(coloring, aspect, column + right, row + up) == color)
          == (color_at(coloring, aspect, right, up) == before)
      }
    }
  }

  prove tiles_in_block(coloring, cell, column, row, color)
    == tiles_in_block(coloring, cell, 0, 0, before)
}

// Sliding by `count` cells, any number of times along either axis, keeps every color.
pub proof fn colors_repeat(coloring: Coloring, a: Address, b: Address, right: Int, up: Int) {
  require b.aspect == a.aspect
  require b.column == a.column + right * coloring.count, b.row == a.row + up * coloring.count
  claim color_at(coloring, a.aspect, a.column, a.row)
      == color_at(coloring, b.aspect, b.column, b.row) by {
    cases coloring.count
  }
}

// What holds of the first repeat holds of any two neighbors in the plane.
pub proof fn neighbors_differ(
  coloring: Coloring,
  cell: Cell,
  moves: [Transform],
  move: Transform,
  a: Address,
  at_a: Transform,
  b: Address,
  at_b: Transform,
) {
  require keeps_apart(coloring, cell, moves), moves.has(move)
  require is_at(cell, a, at_a), is_at(cell, b, at_b), composes(at_a, move, at_b)
  claim color_at(coloring, a.aspect, a.column, a.row)
    != color_at(coloring, b.aspect, b.column, b.row)

  (right, up) = (b.column - a.column, b.row - a.row)

  // Slid back to the first repeat, `a` has its neighbor this many repeats away.
  prove (right * cell.width).floor_div(cell.width) == right
  prove (up * cell.height).floor_div(cell.height) == up
  slides_keep_differences(coloring, a.aspect, b.aspect, right, up, a.column, a.row)
}

// The same, of the tile that a move leads to.
pub proof fn color_changes_across(
  coloring: Coloring,
  cell: Cell,
  moves: [Transform],
  move: Transform,
  site: Site,
) {
  require keeps_apart(coloring, cell, moves), moves.has(move), keeps_pattern(cell, move)
  require 0 <= site.aspect < cell.aspects.size
  claim color_of(coloring, site_across(cell, site, move)) != color_of(coloring, site)

  other = site_across(cell, site, move)
  (right, up) = (other.column - site.column, other.row - site.row)
  slides_keep_differences(coloring, site.aspect, other.aspect, right, up, site.column, site.row)
}

proof fn slides_keep_differences(
  coloring: Coloring,
  aspect: Int,
  other: Int,
  right: Int,
  up: Int,
  column: Int,
  row: Int,
) {
  require color_at(coloring, aspect, 0, 0) != color_at(coloring, other, right, up)
  claim color_at(coloring, aspect, column, row)
    != color_at(coloring, other, column + right, row + up)
}
