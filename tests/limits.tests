// Counts and limits come from an editor's sliders and boxes, so they may be any whole number.

import interlock { Mark, Refusal, Scheme, Tile, Window, Zigzag }
import ./helpers { arch, at, id, nine_squares, window_at }

const least = Int.min_value()
const most = Int.max_value()

test "a zigzag with no repeats, or fewer than no rounds, is refused" {
  var tile = Tile(:square_slide)
  (repeats, rounds) = each((0, 1), (-2, 1), (1, -1), (0, 0))
  expect tile.zigzag(0, Zigzag.lightning(), repeats, rounds) fails :bad_zigzag_count
  expect tile.outline().size == 4
  tile.zigzag(0, Zigzag.lightning(), repeats: 1, rounds: 0)
  expect tile == Tile(:square_slide)
}

test "a missing edge is reported before a bad count, and too many points after it" {
  var tile = Tile(:square_slide)
  repeats = each(0, least)
  expect tile.zigzag(9, Zigzag.lightning(), repeats) fails :no_such_edge
  expect tile.zigzag(0, Zigzag.lightning(), repeats, max_points: 3) fails :bad_zigzag_count
}

test "any whole number is a limit on points" {
  var tile = Tile(:square_slide)
  low = each(7, 0, -1, least)
  expect tile.zigzag(0, Zigzag.lightning(), max_points: low) fails :too_many_points(low)
  tile.zigzag(0, Zigzag.lightning(), max_points: each(8, most))
  expect tile.outline().size == 8
}

test "the largest counts are refused at once" {
  var tile = Tile(:square_slide)
  (repeats, rounds) = each((most, most), (1, most))
  expect tile.zigzag(0, Zigzag.lightning(), repeats, rounds) fails :too_many_points(1_000_000)
}

test "any whole number is a limit on tiles" {
  tile = Tile(:square_slide)
  (low, enough) = (each(8, 0, -1, least), each(9, most))
  expect tile.placements(nine_squares, low) fails :too_many_tiles(low)
  expect tile.placements_in_colors(nine_squares, 4, low) fails :too_many_tiles(low)

  (plain, colored) = (tile.placements(nine_squares), tile.placements_in_colors(nine_squares, 4))
  expect plain.size == 9 and tile.placements(nine_squares, enough) == plain
  expect colored.size == 9 and tile.placements_in_colors(nine_squares, 4, enough) == colored
}

test "a bad window or number of colors is reported before a negative limit" {
  (tile, limit) = (Tile(:square_slide), each(-1, least))
  bad_window = Window { ..nine_squares, width: -1.0 }
  expect tile.placements(bad_window, limit) fails :bad_window
  expect tile.placements_in_colors(bad_window, 4, limit) fails :bad_window
  expect tile.placements_in_colors(nine_squares, 7, limit) fails :bad_color_count
}

// Why lightning is refused, if it is.
fn refusal_of(
  tile: Tile,
  edge: Int,
  repeats: Int,
  rounds: Int,
  limit: Int,
  mark: Mark,
) -> Refusal? {
  var edited = copy tile
  edited.zigzag(edge, Zigzag.lightning(), repeats, rounds, limit, mark) catch refusal {
    expect edited == tile
    return refusal
  }

  expect edited.outline().size <= limit
  none
}

fn expect_answer_to_counts(repeats: Int, rounds: Int, limit: Int) {
  square = Tile(:square_slide)
  expect refusal_of(square, 4, repeats, rounds, limit, :sharp) is some(:no_such_edge)
  if repeats < 1 or rounds < 0 {
    expect refusal_of(square, 0, repeats, rounds, limit, :sharp) is some(:bad_zigzag_count)
    return
  }

  // Each round makes three lines of one, on two of the four sides.
  lines = if rounds == 0 { 1 } else { 3.checked_pow(rounds)?.checked_mul(repeats) }
  size = lines?.checked_mul(2)?.checked_add(2)
  if size is some(points) and points <= limit {
    // A lifted limit allows more than memory holds, so only the small ones are drawn.
    if points <= 100 {
      expect refusal_of(square, 0, repeats, rounds, limit, :sharp) is none
    }
  } else {
    expect refusal_of(square, 0, repeats, rounds, limit, :sharp) == :too_many_points(limit)
  }
}

test "a zigzag has an answer for any counts and limit" (repeats: Int, rounds: Int, limit: Int) {
  expect_answer_to_counts(repeats, rounds, limit)
}

test "so it does for every mix of small and extreme ones" {
  numbers = [least, least + 1, -2, -1, 0, 1, 2, 3, 4, 8, 1 << 56, most - 1, most]
  for repeats in numbers {
    for rounds in numbers {
      for limit in numbers { expect_answer_to_counts(repeats, rounds, limit) }
    }
  }
}

test "with curves, the lower of any limit and a million applies" (limit: Int) {
  (tile, mark) = each((arch(), Mark.sharp), (Tile(:square_slide), Mark.smooth))
  expect refusal_of(tile, 1, 1, 12, limit, mark) == :too_many_points(min(limit, 1_000_000))

  var unlimited = copy tile
  unlimited.zigzag(1, Zigzag.lightning(), mark: mark)
  expect refusal_of(tile, 1, 1, 1, limit, mark)
    == if unlimited.outline().size <= limit { none } else { Refusal.too_many_points(limit) }
}

test "a window has an answer for any limit" (scheme: Scheme, limit: Int) {
  (tile, colors) = (Tile(scheme), each(3, 6))
  (plain, colored) =
    (tile.placements(nine_squares), tile.placements_in_colors(nine_squares, colors))
  if plain.size <= limit {
    expect tile.placements(nine_squares, limit) == plain
    expect tile.placements_in_colors(nine_squares, colors, limit) == colored
  } else {
    expect tile.placements(nine_squares, limit) fails :too_many_tiles(limit)
    expect tile.placements_in_colors(nine_squares, colors, limit) fails :too_many_tiles(limit)
  }
}

test "a rule with no bends still has its counts and its limit checked" {
  var tile = Tile(:square_slide)
  rule = Zigzag { bends: [] }
  expect tile.zigzag(0, rule, repeats: 0) fails :bad_zigzag_count
  expect tile.zigzag(0, rule, repeats: 5, max_points: 3) fails :too_many_points(3)
  expect tile == Tile(:square_slide)
  tile.zigzag(0, rule, repeats: 5, max_points: 4, mark: :smooth)
  expect tile == Tile(:square_slide)
}

test "max_tiles counts every copy of a long diagonal tile whose box meets the window" {
  var tile = Tile(:hexagon_slide)
  tile.move_point(id(0, 0), at(12_040, -12_080))
  spot = window_at(50_000.0, 50_000.0, 0.0, 0.0)
  expect tile.placements(spot).size == 5202 and tile.placements_in_colors(spot, 5).size == 5202
  expect tile.placements(spot, max_tiles: 5201) fails :too_many_tiles(5201)
  expect tile.placements_in_colors(spot, 5, max_tiles: 5201) fails :too_many_tiles(5201)
}
