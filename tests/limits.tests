// Counts, limits and ranges. Counts and limits come from an editor's sliders and boxes, so they may
// be any whole number.

import interlock { Mark, Point, Refusal, Scheme, Tile, Window, Zigzag }
import ./helpers { arch, at, id, nine_squares, peak, window_at }

const least = Int.min_value()
const most = Int.max_value()

// A zigzag's counts.

test "a zigzag with no repeats, or fewer than no rounds, is refused" {
  var tile = Tile(:square_slide)
  (repeats, rounds) = each((0, 1), (-2, 1), (1, -1), (0, 0))
  expect tile.zigzag(0, Zigzag.lightning(), repeats, rounds) fails :bad_zigzag_count
  expect tile.outline().size == 4
  tile.zigzag(0, Zigzag.lightning(), repeats: 1, rounds: 0)
  expect tile == Tile(:square_slide)
}

test "a missing edge is reported before a bad count, and too many points after it" {
  var tile = Tile(:square_slide)
  repeats = each(0, least)
  expect tile.zigzag(9, Zigzag.lightning(), repeats) fails :no_such_edge
  expect tile.zigzag(0, Zigzag.lightning(), repeats, max_points: 3) fails :bad_zigzag_count
}

test "the largest counts are refused at once" {
  var tile = Tile(:square_slide)
  (repeats, rounds) = each((most, most), (1, most))
  expect tile.zigzag(0, Zigzag.lightning(), repeats, rounds) fails :too_many_points(1_000_000)
}

test "a rule with no bends still has its counts and its limit checked" {
  var tile = Tile(:square_slide)
  rule = Zigzag { bends: [] }
  expect tile.zigzag(0, rule, repeats: 0) fails :bad_zigzag_count
  expect tile.zigzag(0, rule, repeats: 5, max_points: 3) fails :too_many_points(3)
  expect tile == Tile(:square_slide)
  tile.zigzag(0, rule, repeats: 5, max_points: 4, mark: :smooth)
  expect tile == Tile(:square_slide)
}

// Why lightning is refused, if it is.
fn refusal_of(
  tile: Tile,
  edge: Int,
  repeats: Int,
  rounds: Int,
  limit: Int,
  mark: Mark,
) -> Refusal? {
  var edited = copy tile
  edited.zigzag(edge, Zigzag.lightning(), repeats, rounds, limit, mark) catch refusal {
    expect edited == tile
    return refusal
  }

  expect edited.outline().size <= limit
  none
}

fn expect_answer_to_counts(repeats: Int, rounds: Int, limit: Int) {
  square = Tile(:square_slide)
  expect refusal_of(square, 4, repeats, rounds, limit, :sharp) is some(:no_such_edge)
  if repeats < 1 or rounds < 0 {
    expect refusal_of(square, 0, repeats, rounds, limit, :sharp) is some(:bad_zigzag_count)
    return
  }

  // Each round makes three lines of one, on two of the four sides.
  lines = if rounds == 0 { 1 } else { 3.checked_pow(rounds)?.checked_mul(repeats) }
  size = lines?.checked_mul(2)?.checked_add(2)
  if size is some(points) and points <= limit {
    // A lifted limit allows more than memory holds, so only the small ones are drawn.
    if points <= 100 {
      expect refusal_of(square, 0, repeats, rounds, limit, :sharp) is none
    }
  } else {
    expect refusal_of(square, 0, repeats, rounds, limit, :sharp) == :too_many_points(limit)
  }
}

test "a zigzag has an answer for any counts and limit" (repeats: Int, rounds: Int, limit: Int) {
  expect_answer_to_counts(repeats, rounds, limit)
}

test "so it does for every mix of small and extreme ones" {
  numbers = [least, least + 1, -2, -1, 0, 1, 2, 3, 4, 8, 1 << 56, most - 1, most]
  for repeats in numbers {
    for rounds in numbers {
      for limit in numbers { expect_answer_to_counts(repeats, rounds, limit) }
    }
  }
}

// The limits on points.

test "any whole number is a limit on points" {
  var tile = Tile(:square_slide)
  low = each(7, 0, -1, least)
  expect tile.zigzag(0, Zigzag.lightning(), max_points: low) fails :too_many_points(low)
  tile.zigzag(0, Zigzag.lightning(), max_points: each(8, most))
  expect tile.outline().size == 8
}

test "max_points counts the whole outline" {
  var tile = Tile(:square_slide)
  rule = Zigzag.battlement()
  expect tile.zigzag(0, rule, rounds: each(7, 1 << 50)) fails :too_many_points(1_000_000)
  expect tile.zigzag(0, rule, repeats: Int.max_value()) fails :too_many_points(1_000_000)
  expect tile.zigzag(0, rule, rounds: 2, max_points: each(0, 129)) fails :too_many_points(_)
  tile.zigzag(0, rule, rounds: 2, max_points: 130)
  expect tile.outline().size == 130
}

test "max_points is exact with repeats, and with bends already on the edges" {
  var tile = Tile(:square_slide)
  tile.set_bends(0, [at(60, -5)])
  tile.set_bends(1, [at(125, 40), at(115, 80)])
  rule = Zigzag.lightning()
  expect tile.zigzag(0, rule, repeats: 3, rounds: 2, max_points: 113) fails :too_many_points(113)
  tile.zigzag(0, rule, repeats: 3, rounds: 2, max_points: 114)
  expect tile.outline().size == 114
}

test "a wave is refused by a limit that the sharp zigzag is within" {
  var tile = Tile(:square_slide)
  expect tile.zigzag(0, Zigzag.lightning(), max_points: 20, mark: :smooth) fails :too_many_points(
    20
  )
  expect tile == Tile(:square_slide)
  tile.zigzag(0, Zigzag.lightning(), max_points: 20)
}

test "max_points is exact with curves, on the zigzag's edge or on another" {
  (edge, mark, rounds) = (each(0, 1), each(Mark.all), each(0, 1))
  var unlimited = arch(), tile = arch()
  rule = Zigzag.lightning()
  unlimited.zigzag(edge, rule, rounds: rounds, mark: mark)
  size = unlimited.outline().size
  expect tile.zigzag(edge, rule, 1, rounds, size - 1, mark) fails :too_many_points(_)
  tile.zigzag(edge, rule, 1, rounds, size, mark)
  expect tile == unlimited
}

test "with curves, the lower of any limit and a million applies" (limit: Int) {
  (tile, mark) = each((arch(), Mark.sharp), (Tile(:square_slide), Mark.smooth))
  expect refusal_of(tile, 1, 1, 12, limit, mark) == :too_many_points(min(limit, 1_000_000))

  var unlimited = copy tile
  unlimited.zigzag(1, Zigzag.lightning(), mark: mark)
  expect refusal_of(tile, 1, 1, 1, limit, mark)
    == if unlimited.outline().size <= limit { none } else { Refusal.too_many_points(limit) }
}

test "a wave whose curves need too many points is refused without a long wait" {
  var tile = Tile(:square_slide)
  max_points = each(1_000_000, 1 << 50)
  expect tile.zigzag(0, peak(1e8), 20_000, 1, max_points, :smooth) fails :too_many_points(1_000_000)
  expect tile == Tile(:square_slide)
}

test "a large max_points doesn't lift the limit on a tile with curves" {
  var (tile, mark) = each((arch(), Mark.sharp), (Tile(:square_slide), Mark.smooth))
  expect tile.zigzag(1, peak(0.1), 1, 40, 1 << 50, mark) fails :too_many_points(1_000_000)
}

test "a tile with no smooth bend may have more than a million points, and then can't get one" {
  set_time_limit(120s)
  var tile = Tile(:square_slide)
  tile.zigzag(0, Zigzag.battlement(), repeats: 2, rounds: 6, max_points: 2_000_000)
  expect tile.outline().size == 1_048_578
  expect tile.set_bends(1, [at(120, 60)], [:smooth]) fails :too_many_points(1_000_000)
  tile.zigzag(0, Zigzag.battlement(), rounds: 0, max_points: 2_000_000, mark: :smooth)
}

test "a tile with a smooth bend may have a million points, and no more" {
  set_time_limit(120s)
  var tile = Tile(:square_slide)
  tile.set_bends(1, [at(120, 60)], [:smooth])

  // Each tooth runs five steps down, and then slants back up to the next.
  teeth = List.filled_by(499_998, index => Point { x: 1 + index / 5, y: -1 - index % 5 })
  expect tile.set_bends(0, teeth) fails :too_many_points(1_000_000)
  tile.set_bends(0, teeth[1..])
  expect tile.outline().size == 1_000_000
}

// The limit on tiles.

test "any whole number is a limit on tiles" {
  tile = Tile(:square_slide)
  (low, enough) = (each(8, 0, -1, least), each(9, most))
  expect tile.placements(nine_squares, low) fails :too_many_tiles(low)
  expect tile.placements_in_colors(nine_squares, 4, low) fails :too_many_tiles(low)

  (plain, colored) = (tile.placements(nine_squares), tile.placements_in_colors(nine_squares, 4))
  expect plain.size == 9 and tile.placements(nine_squares, enough) == plain
  expect colored.size == 9 and tile.placements_in_colors(nine_squares, 4, enough) == colored
}

test "a bad window or number of colors is reported before a negative limit" {
  (tile, limit) = (Tile(:square_slide), each(-1, least))
  bad_window = Window { ..nine_squares, width: -1.0 }
  expect tile.placements(bad_window, limit) fails :bad_window
  expect tile.placements_in_colors(bad_window, 4, limit) fails :bad_window
  expect tile.placements_in_colors(nine_squares, 7, limit) fails :bad_color_count
}

test "a window has an answer for any limit" (scheme: Scheme, limit: Int) {
  (tile, colors) = (Tile(scheme), each(3, 6))
  (plain, colored) =
    (tile.placements(nine_squares), tile.placements_in_colors(nine_squares, colors))
  if plain.size <= limit {
    expect tile.placements(nine_squares, limit) == plain
    expect tile.placements_in_colors(nine_squares, colors, limit) == colored
  } else {
    expect tile.placements(nine_squares, limit) fails :too_many_tiles(limit)
    expect tile.placements_in_colors(nine_squares, colors, limit) fails :too_many_tiles(limit)
  }
}

test "a window that needs too many tiles is refused at once" {
  tile = Tile(each(Scheme.all))
  (width, height) = each((8e15, 8e15), (8e15, 0.0), (0.0, 8e15))
  expect tile.placements(window_at(-4e15, -4e15, width, height)) fails :too_many_tiles(1_000_000)
}

test "max_tiles is exact" {
  tile = Tile(each(Scheme.all))
  window = each(window_at(5.0, 5.0, 4e5, 4e5), window_at(5.0, 5.0, 0.0, 9e6))
  count = tile.placements(window).size
  expect tile.placements(window, max_tiles: count).size == count
  expect tile.placements(window, max_tiles: count - 1) fails :too_many_tiles(_)
}

test "max_tiles counts every copy of a long diagonal tile whose box meets the window" {
  var tile = Tile(:hexagon_slide)
  tile.move_point(id(0, 0), at(12_040, -12_080))
  spot = window_at(50_000.0, 50_000.0, 0.0, 0.0)
  expect tile.placements(spot).size == 5202 and tile.placements_in_colors(spot, 5).size == 5202
  expect tile.placements(spot, max_tiles: 5201) fails :too_many_tiles(5201)
  expect tile.placements_in_colors(spot, 5, max_tiles: 5201) fails :too_many_tiles(5201)
}

test "a bad window is reported before a bad number, and too many tiles after it" {
  tile = Tile(:square_slide)
  expect tile.placements_in_colors(Window { ..nine_squares, width: -1.0 }, 7) fails :bad_window
  expect tile.placements_in_colors(nine_squares, 7, max_tiles: 8) fails :bad_color_count
  expect tile.placements_in_colors(nine_squares, each(2, 3), max_tiles: 8) fails :too_many_tiles(8)
  expect tile.placements_in_colors(nine_squares, each(2, 3), max_tiles: 9).size == 9
}

// The ranges of points and windows.

test "a point and its copy both have to be in range" {
  var tile = Tile(:square_slide)
  expect tile.add_point(id(0, 1), Point { x: 1, y: Int.max_value() }) fails :out_of_range
  expect tile.add_point(id(0, 1), Point { x: 1, y: 999_880_001 }) fails :out_of_range
  tile.add_point(id(0, 1), Point { x: 1, y: 999_880_000 })
}

test "a smooth bend and its copy both have to be in range" {
  var tile = Tile(:square_slide)
  far = Point { x: 1, y: each(999_880_001, Int.max_value(), Int.min_value()) }
  expect tile.set_bends(0, [far], [:smooth]) fails :out_of_range
}

test "a curve has to stay in range, and not just its bends" {
  var tile = Tile(:square_slide)
  tile.set_bends(0, [at(30, -1_000_000), at(90, -1_000_000)])
  before = tile
  expect tile.mark_bends(0, [:smooth, :smooth]) fails :out_of_range
  expect tile == before
}

test "a curve's range is reported before touching" {
  var tile = Tile(:square_slide)
  crossed = [at(90, -1_000_000), at(30, -1_000_000)]
  expect tile.set_bends(0, crossed, [:sharp, :sharp]) fails :touches_itself(_)
  expect tile.set_bends(0, crossed, [:smooth, :smooth]) fails :out_of_range
  expect tile == Tile(:square_slide)
}

test "a window that makes no sense is refused" {
  tile = Tile(:hexagon_slide)
  wild = each(0.0 / 0.0, F64.infinity(), -F64.infinity(), 1e16, -1e16)
  expect tile.placements(window_at(wild, 0.0, 1.0, 1.0)) fails :bad_window
  expect tile.placements(window_at(0.0, 0.0, 1.0, wild)) fails :bad_window
  expect tile.placements(window_at(0.0, 0.0, -1.0, 1.0)) fails :bad_window
}

test "the farthest window still gets its tiles" {
  far = each(4.5e15, -4.5e15)
  expect not Tile(each(Scheme.all)).placements(window_at(far, far, 1.0, 1.0)).is_empty()
}
