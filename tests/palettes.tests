import interlock { Address, Placement, Scheme, Tile, Window }
import ./helpers { arch, block, curvy, nine_squares, window_at }

const sixteen_squares = window_at(10_000.0, 10_000.0, 460_000.0, 460_000.0)

// How many copies have each color. It panics at a color that isn't below the number.
fn tally(placements: [Placement], colors: Int) -> List<Int> {
  var copies = List.filled(colors, 0)
  for placement in placements { copies[placement.color] += 1 }
  copies
}

fn without_colors(placements: [Placement]) -> List<Placement> {
  placements.map(placement => Placement { ..placement, color: 0 })
}

fn only_copy_at(tile: Tile, x: F64, y: F64, colors: Int) -> Placement {
  [placement] =
    tile.placements_in_colors(window_at(x, y, 0.0, 0.0), colors) else panic("it isn't alone")
  placement
}

test "nine squares share three colors equally" {
  expect tally(Tile(:square_slide).placements_in_colors(nine_squares, 3), 3) == [3, 3, 3]
}

test "sixteen squares share four colors equally, which repeat after four squares" {
  tile = Tile(:square_slide)
  expect tally(tile.placements_in_colors(sixteen_squares, 4), 4) == [4, 4, 4, 4]
  expect only_copy_at(tile, 180_000.0, 300_000.0, 4).color
    == only_copy_at(tile, 660_000.0, -180_000.0, 4).color
}

test "turning schemes share their colors equally" {
  (scheme, colors, copies, share) = each(
    (Scheme.hexagon_third_turn, 5, 75, 15),
    (Scheme.kite_sixth_turn, 4, 96, 24),
    (Scheme.square_quarter_turn, 6, 144, 24),
  )

  listed = Tile(scheme).placements_in_colors(window_at(-1e6, -1e6, 4e6, 4e6), colors)
  placements = block(listed, 0, 0, colors)
  expect placements.size == copies and tally(placements, colors) == List.filled(colors, share)
}

test "the scheme's own number changes nothing, and six changes only the colors" {
  (scheme, own) = each((Scheme.square_slide, 2), (Scheme.hexagon_third_turn, 3))
  (tile, window) = (Tile(scheme), window_at(-500_000.0, -500_000.0, 1_000_000.0, 1_000_000.0))
  (plain, six) = (tile.placements(window), tile.placements_in_colors(window, 6))
  expect tile.placements_in_colors(window, own) == plain
  expect six != plain and without_colors(six) == without_colors(plain)
}

test "a square keeps its one of five colors in another window, and through an edit" {
  tile = Tile(:square_slide)
  placement = only_copy_at(tile, 180_000.0, 300_000.0, 5)
  expect tile.placements_in_colors(sixteen_squares, 5).has(placement)
  expect arch().placements_in_colors(sixteen_squares, 5).has(placement)
  expect only_copy_at(arch(), 180_000.0, 300_000.0, 5) == placement
}

test "a number that isn't from 2 to 6 is refused" {
  tile = Tile(each(:square_slide, :hexagon_slide))
  colors = each(1, 7, 0, -3, Int.min_value(), Int.max_value())
  expect tile.placements_in_colors(nine_squares, colors) fails :bad_color_count
}

test "two colors are refused where neighbors would have to share one" {
  tile = Tile(:hexagon_slide)
  expect tile.placements_in_colors(nine_squares, 2) fails :too_few_colors(3)
  expect tile.placements_in_colors(nine_squares, 2, max_tiles: 0) fails :too_few_colors(3)
  expect tile.placements_in_colors(Window { ..nine_squares, width: -1.0 }, 2) fails :bad_window
}

test "just the hexagons, the pentagons and three other schemes refuse two colors" {
  others: List<Scheme> = [:diamond_third_turn, :triangle_third_turn, :kite_sixth_turn]
  needing_three = Scheme.all.filter(scheme => {
    scheme.name.starts_with("hexagon") or scheme.name.starts_with("pentagon") or others.has(scheme)
  })

  expect needing_three.size == 15
  for scheme in Scheme.all {
    if needing_three.has(scheme) {
      expect Tile(scheme).placements_in_colors(nine_squares, 2) fails :too_few_colors(3)
    } else {
      expect Tile(scheme).placements_in_colors(nine_squares, 2) succeeds
    }
  }
}

test "a narrow border may miss some of the palette" {
  border = window_at(10_000.0, 10_000.0, 12_000_000.0, 120_000.0)
  placements = Tile(:square_slide_half_turn).placements_in_colors(border, 6)
  expect tally(placements, 6) == [51, 101, 50, 0, 0, 0]
}

test "a program that gives no number has just the two old refusals to match" {
  _ = Tile(:square_slide).placements(nine_squares, 8) catch refusal {
    match refusal {
      :bad_window => panic("the window is sound")
      :too_many_tiles(limit) => expect limit == 8
    }
  }
}

test "every number of colors repeats, and is shared equally in any block, on every scheme" {
  tile = Tile(each(Scheme.all))
  colors = each(tile.color_count()..=6)
  (x, y) = each((0.0, 0.0), (-4e15, 3e15))
  placements = tile.placements_in_colors(window_at(x - 2.5e6, y - 2.5e6, 5e6, 5e6), colors)

  var seen = Map<Address, Int>()
  for placement in placements {
    Address { aspect, column, row } = placement.address
    wrapped = Address { aspect, column: column.floor_mod(colors), row: row.floor_mod(colors) }
    expect seen.get_or_insert(wrapped, placement.color) == placement.color
  }

  middle = tile.placements(window_at(x, y, 0.0, 0.0))[0].address
  aspects = Set.of(placements.map(placement => placement.address.aspect)).size
  for (left, down) in [(2, 2), (3, 2), (1, 4)] {
    copies = block(placements, middle.column - left, middle.row - down, colors)
    expect tally(copies, colors) == List.filled(colors, aspects * colors)
  }
}

test "the number changes only the colors, and the fewest changes nothing, on every scheme" {
  (tile, window) = (curvy(each(Scheme.all), 3), window_at(-3e5, 2e5, 6e5, 6e5))
  plain = tile.placements(window)
  expect tile.placements_in_colors(window, tile.color_count()) == plain
  for colors in tile.color_count()..=6 {
    expect without_colors(tile.placements_in_colors(window, colors)) == without_colors(plain)
  }
}

test "for any number, a copy keeps its color through edits and in another window" {
  scheme = each(Scheme.all)
  (tile, edited) = (Tile(scheme), curvy(scheme, 11))
  for colors in tile.color_count()..=6 {
    before = tile.placements_in_colors(window_at(-2e6, -2e6, 4e6, 4e6), colors)
    after = edited.placements_in_colors(window_at(1e5, -4e5, 3e5, 3e5), colors)
    expect after.size > 4 and after.all(placement => before.has(placement))
  }
}

test "finished pictures of nine squares keep their colors" {
  (colors, last) = each((4, 0), (5, 4), (6, 4))
  placements = Tile(:square_slide).placements_in_colors(nine_squares, colors)
  expect placements.map(placement => Int(placement.color)) == [0, 1, 2, 1, 2, 3, 2, 3, last]
}

test "finished pictures of pentagons and hexagons keep their shares of six colors" {
  window = window_at(0.0, 0.0, 900_000.0, 600_000.0)
  pentagons = Tile(:pentagon_quarter_turn).placements_in_colors(window, 6)
  hexagons = Tile(:hexagon_double_flip).placements_in_colors(window, 6)
  expect tally(pentagons, 6) == [9, 14, 18, 13, 9, 0]
  expect tally(hexagons, 6) == [6, 17, 22, 16, 5, 0]
}
