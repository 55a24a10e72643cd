import interlock { Address, Placement, Point, Scheme, Tile, Window }
import ./helpers { arch, block, curvy, mangled, nine_squares, window_at }

const sixteen_squares = window_at(10_000.0, 10_000.0, 460_000.0, 460_000.0)

// A window's copies with no number of colors, and then with each number that the scheme allows.
// Each list comes with how many colors it should have.
fn every_coloring(tile: Tile, window: Window) -> List<(Int, List<Placement>)> {
  var colorings: List<(Int, List<Placement>)> = [(tile.color_count(), tile.placements(window))]
  for colors in tile.color_count()..=6 {
    colorings.push((colors, tile.placements_in_colors(window, colors)))
  }

  colorings
}

// How many copies have each color. It panics at a color that isn't below the number.
fn tally(placements: [Placement], colors: Int) -> List<Int> {
  var copies = List.filled(colors, 0)
  for placement in placements { copies[placement.color] += 1 }
  copies
}

fn without_colors(placements: [Placement]) -> List<Placement> {
  placements.map(placement => Placement { ..placement, color: 0 })
}

fn only_copy_at(tile: Tile, x: F64, y: F64, colors: Int) -> Placement {
  [placement] =
    tile.placements_in_colors(window_at(x, y, 0.0, 0.0), colors) else panic("it isn't alone")
  placement
}

// Neighbors.

test "tiles that share a segment have different colors, however many there are" {
  tile = mangled(each(Scheme.all), 5)
  window = each(window_at(-7e5, -7e5, 14e5, 14e5), window_at(-9e14, 2e13, 14e5, 14e5))
  for (_, placements) in every_coloring(tile, window) {
    expect_neighbors_to_differ(tile, placements)
  }
}

// This finds neighbors from where their segments land, and not from the links.
fn expect_neighbors_to_differ(tile: Tile, placements: [Placement]) {
  var colors = Map<[Int; 4], List<Int>>()
  for placement in placements {
    points = tile.outline().map(point => placement.transform.apply(point))
    for index, from in points {
      colors.get_or_insert(key(from, points[(index + 1) % points.size]), []).push(placement.color)
    }
  }

  expect colors.all((_, sides) => sides.size == 1 or (sides.size == 2 and sides[0] != sides[1]))
  expect colors.count((_, sides) => sides.size == 2) > colors.size / 2
}

fn key(a: Point, b: Point) -> [Int; 4] {
  if (a.x, a.y) < (b.x, b.y) { [a.x, a.y, b.x, b.y] } else { [b.x, b.y, a.x, a.y] }
}

// Repeats and equal shares.

test "nine squares share three colors equally" {
  expect tally(Tile(:square_slide).placements_in_colors(nine_squares, 3), 3) == [3, 3, 3]
}

test "sixteen squares share four colors equally, which repeat after four squares" {
  tile = Tile(:square_slide)
  expect tally(tile.placements_in_colors(sixteen_squares, 4), 4) == [4, 4, 4, 4]
  expect only_copy_at(tile, 180_000.0, 300_000.0, 4).color
    == only_copy_at(tile, 660_000.0, -180_000.0, 4).color
}

test "turning schemes share their colors equally" {
  (scheme, colors, copies, share) = each(
    (Scheme.hexagon_third_turn, 5, 75, 15),
    (Scheme.kite_sixth_turn, 4, 96, 24),
    (Scheme.square_quarter_turn, 6, 144, 24),
  )

  listed = Tile(scheme).placements_in_colors(window_at(-1e6, -1e6, 4e6, 4e6), colors)
  placements = block(listed, 0, 0, colors)
  expect placements.size == copies and tally(placements, colors) == List.filled(colors, share)
}

test "every number of colors repeats, and is shared equally in any block, on every scheme" {
  tile = Tile(each(Scheme.all))
  (x, y) = each((0.0, 0.0), (-4e15, 3e15))
  middle = tile.placements(window_at(x, y, 0.0, 0.0))[0].address
  for (colors, placements) in every_coloring(tile, window_at(x - 2.5e6, y - 2.5e6, 5e6, 5e6)) {
    var seen = Map<Address, Int>()
    for placement in placements {
      Address { aspect, column, row } = placement.address
      wrapped = Address { aspect, column: column.floor_mod(colors), row: row.floor_mod(colors) }
      expect seen.get_or_insert(wrapped, placement.color) == placement.color
    }

    expect Set.of(seen.values()) == Set.of(List.filled_by(colors, color => color))
    aspects = Set.of(placements.map(placement => placement.address.aspect)).size
    for (left, down) in [(2, 2), (3, 2), (1, 4)] {
      copies = block(placements, middle.column - left, middle.row - down, colors)
      expect tally(copies, colors) == List.filled(colors, aspects * colors)
    }
  }
}

// What a color depends on.

test "a square keeps its one of five colors in another window, and through an edit" {
  tile = Tile(:square_slide)
  placement = only_copy_at(tile, 180_000.0, 300_000.0, 5)
  expect tile.placements_in_colors(sixteen_squares, 5).has(placement)
  expect arch().placements_in_colors(sixteen_squares, 5).has(placement)
  expect only_copy_at(arch(), 180_000.0, 300_000.0, 5) == placement
}

test "a copy keeps its transform and color through edits, and in another window" {
  scheme = each(Scheme.all)
  before = every_coloring(Tile(scheme), window_at(-2e6, -2e6, 4e6, 4e6))
  for edited in [mangled(scheme, 11), curvy(scheme, 11)] {
    for choice, (_, after) in every_coloring(edited, window_at(1e5, -4e5, 3e5, 3e5)) {
      expect after.size > 4 and after.all(placement => before[choice].1.has(placement))
    }
  }
}

test "the scheme's own number changes nothing, and six changes only the colors" {
  (scheme, own) = each((Scheme.square_slide, 2), (Scheme.hexagon_third_turn, 3))
  (tile, window) = (Tile(scheme), window_at(-500_000.0, -500_000.0, 1_000_000.0, 1_000_000.0))
  (plain, six) = (tile.placements(window), tile.placements_in_colors(window, 6))
  expect tile.placements_in_colors(window, own) == plain
  expect six != plain and without_colors(six) == without_colors(plain)
}

test "the number changes only the colors, and the fewest changes nothing, on every scheme" {
  (tile, window) = (curvy(each(Scheme.all), 3), window_at(-3e5, 2e5, 6e5, 6e5))
  plain = tile.placements(window)
  expect tile.placements_in_colors(window, tile.color_count()) == plain
  for colors in tile.color_count()..=6 {
    expect without_colors(tile.placements_in_colors(window, colors)) == without_colors(plain)
  }
}

// Which numbers of colors are allowed.

// Two colors are enough just when an even number of tiles meet at every corner.
test "a third color is only used where it's needed" {
  tile = Tile(each(Scheme.all))
  var meeting = Map<Point, Int>()
  for placement in tile.placements(window_at(-1e6, -1e6, 2e6, 2e6)) {
    for corner in tile.outline() { meeting.increment(placement.transform.apply(corner)) }
  }

  is_even =
    tile.outline().all(corner => (meeting.get(corner) else panic("it's in the window")) % 2 == 0)
  expect tile.color_count() == if is_even { 2 } else { 3 }
  if not is_even {
    expect tile.placements_in_colors(window_at(0.0, 0.0, 1.0, 1.0), 2) fails :too_few_colors(3)
  }
}

test "a number that isn't from 2 to 6 is refused" {
  tile = Tile(each(:square_slide, :hexagon_slide))
  colors = each(1, 7, 0, -3, Int.min_value(), Int.max_value())
  expect tile.placements_in_colors(nine_squares, colors) fails :bad_color_count
}

test "two colors are refused where neighbors would have to share one" {
  tile = Tile(:hexagon_slide)
  expect tile.placements_in_colors(nine_squares, 2) fails :too_few_colors(3)
  expect tile.placements_in_colors(nine_squares, 2, max_tiles: 0) fails :too_few_colors(3)
  expect tile.placements_in_colors(Window { ..nine_squares, width: -1.0 }, 2) fails :bad_window
}

test "just the hexagons, the pentagons and three other schemes refuse two colors" {
  others: List<Scheme> = [:diamond_third_turn, :triangle_third_turn, :kite_sixth_turn]
  needing_three = Scheme.all.filter(scheme => {
    scheme.name.starts_with("hexagon") or scheme.name.starts_with("pentagon") or others.has(scheme)
  })

  expect needing_three.size == 15
  for scheme in Scheme.all {
    if needing_three.has(scheme) {
      expect Tile(scheme).placements_in_colors(nine_squares, 2) fails :too_few_colors(3)
    } else {
      expect Tile(scheme).placements_in_colors(nine_squares, 2) succeeds
    }
  }
}

test "a program that gives no number doesn't have to match the refusals of a number" {
  _ = Tile(:square_slide).placements(nine_squares, 8) catch refusal {
    match refusal {
      :bad_window => panic("the window is sound")
      :too_many_tiles(limit) => expect limit == 8
    }
  }
}

// Finished pictures.

// Artists' finished pictures have these colors. They're of the copies in columns and rows 0 and 1.
table established_colors(scheme: Scheme) -> Str {
  :square_slide             => "0110"
  :hexagon_slide            => "0210"
  :triangle_half_turn       => "11110000"
  :diamond_half_turn        => "11110000"
  :square_slide_half_turn   => "00110011"
  :pentagon_slide_half_turn => "02100210"
  :hexagon_slide_half_turn  => "10020221"
  :diamond_third_turn       => "021002100210"
  :hexagon_third_turn       => "222211110000"
  :triangle_quarter_turn    => "0110011001100110"
  :square_quarter_turn      => "1111000011110000"
  :pentagon_quarter_turn    => "2200001111220011"
  :triangle_third_turn      => "021002100210021002100210"
  :triangle_sixth_turn      => "111100001111000011110000"
  :kite_sixth_turn          => "102102101021021010210210"
  :pentagon_sixth_turn      => "102102101021021010210210"
  :square_slide_flip        => "10100101"
  :diamond_flip             => "11110000"
  :hexagon_flip_adjacent    => "11220011"
  :hexagon_flip_across      => "10100202"
  :triangle_flip_half_turn  => "1111000011110000"
  :diamond_flip_half_turn   => "1111000011110000"
  :square_flip_half_turn    => "0000111111110000"
  :pentagon_flip_half_turn  => "1201012012010120"
  :hexagon_flip_half_turn   => "1212202012120101"
  :square_double_flip       => "1111111100000000"
  :pentagon_double_flip     => "2121020210100202"
  :hexagon_double_flip      => "2200112211220011"
}

test "finished pictures keep each scheme's default colors" {
  scheme = each(Scheme.all)
  placements = block(Tile(scheme).placements(window_at(-1e6, -1e6, 2e6, 2e6)), 0, 0, 2)
  expect placements.map(placement => "{placement.color}").join("") == established_colors(scheme)
}

test "finished pictures of nine squares keep their colors" {
  (colors, last) = each((4, 0), (5, 4), (6, 4))
  placements = Tile(:square_slide).placements_in_colors(nine_squares, colors)
  expect placements.map(placement => Int(placement.color)) == [0, 1, 2, 1, 2, 3, 2, 3, last]
}

test "finished pictures of pentagons and hexagons keep their shares of six colors" {
  window = window_at(0.0, 0.0, 900_000.0, 600_000.0)
  pentagons = Tile(:pentagon_quarter_turn).placements_in_colors(window, 6)
  hexagons = Tile(:hexagon_double_flip).placements_in_colors(window, 6)
  expect tally(pentagons, 6) == [9, 14, 18, 13, 9, 0]
  expect tally(hexagons, 6) == [6, 17, 22, 16, 5, 0]
}

test "a narrow border may miss some of the palette" {
  border = window_at(10_000.0, 10_000.0, 12_000_000.0, 120_000.0)
  placements = Tile(:square_slide_half_turn).placements_in_colors(border, 6)
  expect tally(placements, 6) == [51, 101, 50, 0, 0, 0]
}
