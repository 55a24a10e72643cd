// Counts and limits come from an editor's sliders and boxes, so they may be any whole number.

import interlock { Tile, Window, Zigzag }

const least = Int.min_value()
const most = Int.max_value()
const nine_squares = Window { x: 10_000.0, y: 10_000.0, width: 340_000.0, height: 340_000.0 }

test "a zigzag with no repeats, or fewer than no rounds, is refused" {
  var tile = Tile(:square_slide)
  (repeats, rounds) = each((0, 1), (-2, 1), (1, -1), (0, 0))
  expect tile.zigzag(0, Zigzag.lightning(), repeats, rounds) fails
  expect tile.outline().size == 4
  tile.zigzag(0, Zigzag.lightning(), repeats: 1, rounds: 0)
  expect tile == Tile(:square_slide)
}

test "a missing edge is reported before a bad count, and too many points after it" {
  var tile = Tile(:square_slide)
  repeats = each(0, least)
  expect tile.zigzag(9, Zigzag.lightning(), repeats) fails :no_such_edge
  expect tile.zigzag(0, Zigzag.lightning(), repeats, max_points: 3) fails
}

test "any whole number is a limit on points" {
  var tile = Tile(:square_slide)
  low = each(7, 0, -1, least)
  expect tile.zigzag(0, Zigzag.lightning(), max_points: low) fails :too_many_points(low)
  tile.zigzag(0, Zigzag.lightning(), max_points: each(8, most))
  expect tile.outline().size == 8
}

test "the largest counts are refused at once" {
  var tile = Tile(:square_slide)
  (repeats, rounds) = each((most, most), (1, most))
  expect tile.zigzag(0, Zigzag.lightning(), repeats, rounds) fails :too_many_points(1_000_000)
}

test "any whole number is a limit on tiles" {
  tile = Tile(:square_slide)
  (low, enough) = (each(8, 0, -1, least), each(9, most))
  expect tile.placements(nine_squares, low) fails :too_many_tiles(low)
  expect tile.placements_in_colors(nine_squares, 4, low) fails :too_many_tiles(low)

  (plain, colored) = (tile.placements(nine_squares), tile.placements_in_colors(nine_squares, 4))
  expect plain.size == 9 and tile.placements(nine_squares, enough) == plain
  expect colored.size == 9 and tile.placements_in_colors(nine_squares, 4, enough) == colored
}

test "a bad window or number of colors is reported before a negative limit" {
  (tile, limit) = (Tile(:square_slide), each(-1, least))
  bad_window = Window { ..nine_squares, width: -1.0 }
  expect tile.placements(bad_window, limit) fails :bad_window
  expect tile.placements_in_colors(bad_window, 4, limit) fails :bad_window
  expect tile.placements_in_colors(nine_squares, 7, limit) fails :bad_color_count
}
