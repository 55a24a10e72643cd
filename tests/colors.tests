import interlock { Address, Placement, Point, Scheme, Tile }
import ./helpers { block, mangled, window_at }

test "tiles that share a segment have different colors" {
  tile = mangled(each(Scheme.all), 5)
  window = each(window_at(-7e5, -7e5, 14e5, 14e5), window_at(-9e14, 2e13, 14e5, 14e5))
  expect_neighbors_to_differ(tile, tile.placements(window))
}

test "tiles that share a segment have different colors, however many there are" {
  tile = mangled(each(Scheme.all), 5)
  window = each(window_at(-7e5, -7e5, 14e5, 14e5), window_at(-9e14, 2e13, 14e5, 14e5))
  for colors in tile.color_count()..=6 {
    expect_neighbors_to_differ(tile, tile.placements_in_colors(window, colors))
  }
}

// This finds neighbors from where their segments land, and not from the links.
fn expect_neighbors_to_differ(tile: Tile, placements: [Placement]) {
  var colors = Map<[Int; 4], List<Int>>()
  for placement in placements {
    points = tile.outline().map(point => placement.transform.apply(point))
    for index, from in points {
      colors.get_or_insert(key(from, points[(index + 1) % points.size]), []).push(placement.color)
    }
  }

  expect colors.all((_, sides) => sides.size == 1 or (sides.size == 2 and sides[0] != sides[1]))
  expect colors.count((_, sides) => sides.size == 2) > colors.size / 2
}

fn key(a: Point, b: Point) -> [Int; 4] {
  if (a.x, a.y) < (b.x, b.y) { [a.x, a.y, b.x, b.y] } else { [b.x, b.y, a.x, a.y] }
}

test "the colors repeat after color_count cells, and all are used" {
  tile = Tile(each(Scheme.all))
  count = tile.color_count()
  var colors = Map<Address, Int>()
  for placement in tile.placements(window_at(-2e6, -2e6, 4e6, 4e6)) {
    Address { aspect, column, row } = placement.address
    wrapped = Address { aspect, column: column.floor_mod(count), row: row.floor_mod(count) }
    expect colors.get_or_insert(wrapped, placement.color) == placement.color
  }

  expect Set.of(colors.values()) == Set.of(List.filled_by(count, color => color))
}

test "a copy keeps its transform and color through edits, and in another window" {
  scheme = each(Scheme.all)
  before = Tile(scheme).placements(window_at(-2e6, -2e6, 4e6, 4e6))
  after = mangled(scheme, 11).placements(window_at(1e5, -4e5, 3e5, 3e5))
  expect after.size > 4 and after.all(placement => before.has(placement))
}

// Two colors are enough just when an even number of tiles meet at every corner.
test "a third color is only used where it's needed" {
  tile = Tile(each(Scheme.all))
  var meeting = Map<Point, Int>()
  for placement in tile.placements(window_at(-1e6, -1e6, 2e6, 2e6)) {
    for corner in tile.outline() { meeting.increment(placement.transform.apply(corner)) }
  }

  is_even =
    tile.outline().all(corner => (meeting.get(corner) else panic("it's in the window")) % 2 == 0)
  expect tile.color_count() == if is_even { 2 } else { 3 }
  if not is_even {
    expect tile.placements_in_colors(window_at(0.0, 0.0, 1.0, 1.0), 2) fails :too_few_colors(3)
  }
}

// Artists' finished pictures have these colors. They're of the copies in columns and rows 0 and 1.
table established_colors(scheme: Scheme) -> Str {
  :square_slide             => "0110"
  :hexagon_slide            => "0210"
  :triangle_half_turn       => "11110000"
  :diamond_half_turn        => "11110000"
  :square_slide_half_turn   => "00110011"
  :pentagon_slide_half_turn => "02100210"
  :hexagon_slide_half_turn  => "10020221"
  :diamond_third_turn       => "021002100210"
  :hexagon_third_turn       => "222211110000"
  :triangle_quarter_turn    => "0110011001100110"
  :square_quarter_turn      => "1111000011110000"
  :pentagon_quarter_turn    => "2200001111220011"
  :triangle_third_turn      => "021002100210021002100210"
  :triangle_sixth_turn      => "111100001111000011110000"
  :kite_sixth_turn          => "102102101021021010210210"
  :pentagon_sixth_turn      => "102102101021021010210210"
  :square_slide_flip        => "10100101"
  :diamond_flip             => "11110000"
  :hexagon_flip_adjacent    => "11220011"
  :hexagon_flip_across      => "10100202"
  :triangle_flip_half_turn  => "1111000011110000"
  :diamond_flip_half_turn   => "1111000011110000"
  :square_flip_half_turn    => "0000111111110000"
  :pentagon_flip_half_turn  => "1201012012010120"
  :hexagon_flip_half_turn   => "1212202012120101"
  :square_double_flip       => "1111111100000000"
  :pentagon_double_flip     => "2121020210100202"
  :hexagon_double_flip      => "2200112211220011"
}

test "each scheme keeps the colors that it has always had" {
  scheme = each(Scheme.all)
  placements = block(Tile(scheme).placements(window_at(-1e6, -1e6, 2e6, 2e6)), 0, 0, 2)
  expect placements.map(placement => "{placement.color}").join("") == established_colors(scheme)
}
