import interlock { ColorError, Placement, Scheme, Tile, Window }
import ./helpers { arch, block }

fn square_at(x: F64, y: F64, side: F64) -> Window { Window { x, y, width: side, height: side } }

const nine_squares = square_at(10_000.0, 10_000.0, 340_000.0)
const sixteen_squares = square_at(10_000.0, 10_000.0, 460_000.0)

// How many copies have each color. It panics at a color that isn't below the number.
fn tally(placements: [Placement], colors: Int) -> List<Int> {
  var copies = List.filled(colors, 0)
  for placement in placements { copies[placement.color] += 1 }
  copies
}

fn without_colors(placements: [Placement]) -> List<Placement> {
  placements.map(placement => Placement { ..placement, color: 0 })
}

fn only_copy_at(tile: Tile, x: F64, y: F64, colors: Int) -> Placement {
  [placement] = tile.placements_in_colors(square_at(x, y, 0.0), colors) else panic("it isn't alone")
  placement
}

test "nine squares share three colors equally" {
  expect tally(Tile(:square_slide).placements_in_colors(nine_squares, 3), 3) == [3, 3, 3]
}

test "sixteen squares share four colors equally, which repeat after four squares" {
  tile = Tile(:square_slide)
  expect tally(tile.placements_in_colors(sixteen_squares, 4), 4) == [4, 4, 4, 4]
  expect only_copy_at(tile, 180_000.0, 300_000.0, 4).color
    == only_copy_at(tile, 660_000.0, -180_000.0, 4).color
}

test "turning schemes share their colors equally" {
  (scheme, colors, copies, share) = each(
    (Scheme.hexagon_third_turn, 5, 75, 15),
    (Scheme.kite_sixth_turn, 4, 96, 24),
    (Scheme.square_quarter_turn, 6, 144, 24),
  )

  listed = Tile(scheme).placements_in_colors(square_at(-1e6, -1e6, 4e6), colors)
  placements = block(listed, 0, 0, colors)
  expect placements.size == copies and tally(placements, colors) == List.filled(colors, share)
}

test "the scheme's own number changes nothing, and six changes only the colors" {
  (scheme, own) = each((Scheme.square_slide, 2), (Scheme.hexagon_third_turn, 3))
  (tile, window) = (Tile(scheme), square_at(-500_000.0, -500_000.0, 1_000_000.0))
  (plain, six) = (tile.placements(window), tile.placements_in_colors(window, 6))
  expect tile.placements_in_colors(window, own) == plain
  expect six != plain and without_colors(six) == without_colors(plain)
}

test "a square keeps its one of five colors in another window, and through an edit" {
  tile = Tile(:square_slide)
  placement = only_copy_at(tile, 180_000.0, 300_000.0, 5)
  expect tile.placements_in_colors(sixteen_squares, 5).has(placement)
  expect arch().placements_in_colors(sixteen_squares, 5).has(placement)
  expect only_copy_at(arch(), 180_000.0, 300_000.0, 5) == placement
}

test "a number that isn't from 2 to 6 is refused" {
  tile = Tile(each(:square_slide, :hexagon_slide))
  colors = each(1, 7, 0, -3, Int.min_value(), Int.max_value())
  expect tile.placements_in_colors(nine_squares, colors) fails :bad_color_count
}

test "a bad window is reported before a bad number, and too many tiles after it" {
  tile = Tile(:square_slide)
  expect tile.placements_in_colors(Window { ..nine_squares, width: -1.0 }, 7) fails :bad_window
  expect tile.placements_in_colors(nine_squares, 7, max_tiles: 8) fails :bad_color_count
  expect tile.placements_in_colors(nine_squares, each(2, 3), max_tiles: 8) fails :too_many_tiles(8)
  expect tile.placements_in_colors(nine_squares, each(2, 3), max_tiles: 9).size == 9
}

test "two colors are refused where neighbors would have to share one" {
  tile = Tile(:hexagon_slide)
  expect tile.placements_in_colors(nine_squares, 2) fails :too_few_colors(3)
  expect tile.placements_in_colors(nine_squares, 2, max_tiles: 0) fails :too_few_colors(3)
  expect tile.placements_in_colors(Window { ..nine_squares, width: -1.0 }, 2) fails :bad_window
}

expect "{ColorError.bad_color_count}" == "the number of colors has to be from 2 to 6"
expect "{ColorError.too_few_colors(3)}" == "the scheme needs 3 colors to keep neighbors different"

test "a program that gives no number has just the two old refusals to match" {
  _ = Tile(:square_slide).placements(nine_squares, 8) catch refusal {
    match refusal {
      :bad_window => panic("the window is sound")
      :too_many_tiles(limit) => expect limit == 8
    }
  }
}
