import interlock { Address, Point, Scheme, Tile, Window }
import ./helpers { mangled }

fn square_at(x: F64, y: F64, side: F64) -> Window { Window { x, y, width: side, height: side } }

// This finds neighbors from where their segments land, and not from the links.
test "tiles that share a segment have different colors" {
  tile = mangled(each(Scheme.all), 5)
  window = each(square_at(-7e5, -7e5, 14e5), square_at(-9e14, 2e13, 14e5))
  var colors = Map<[Int; 4], List<Int>>()
  for placement in tile.placements(window) {
    points = tile.outline().map(point => placement.transform.apply(point))
    for index, from in points {
      colors.get_or_insert(key(from, points[(index + 1) % points.size]), []).push(placement.color)
    }
  }

  expect colors.all((_, sides) => sides.size == 1 or (sides.size == 2 and sides[0] != sides[1]))
  expect colors.count((_, sides) => sides.size == 2) > colors.size / 2
}

fn key(a: Point, b: Point) -> [Int; 4] {
  if (a.x, a.y) < (b.x, b.y) { [a.x, a.y, b.x, b.y] } else { [b.x, b.y, a.x, a.y] }
}

test "the colors repeat after color_count cells, and all are used" {
  tile = Tile(each(Scheme.all))
  count = tile.color_count()
  var colors = Map<Address, Int>()
  for placement in tile.placements(square_at(-2e6, -2e6, 4e6)) {
    Address { aspect, column, row } = placement.address
    wrapped = Address { aspect, column: column.floor_mod(count), row: row.floor_mod(count) }
    expect colors.get_or_insert(wrapped, placement.color) == placement.color
  }

  expect Set.of(colors.values()) == Set.of(List.filled_by(count, color => color))
}

test "a copy keeps its transform and color through edits, and in another window" {
  scheme = each(Scheme.all)
  before = Tile(scheme).placements(square_at(-2e6, -2e6, 4e6))
  after = mangled(scheme, 11).placements(square_at(1e5, -4e5, 3e5))
  expect after.size > 4 and after.all(placement => before.has(placement))
}

// Two colors are enough just when an even number of tiles meet at every corner.
test "a third color is only used where it's needed" {
  tile = Tile(each(Scheme.all))
  var meeting = Map<Point, Int>()
  for placement in tile.placements(square_at(-1e6, -1e6, 2e6)) {
    for corner in tile.outline() { meeting.increment(placement.transform.apply(corner)) }
  }

  is_even =
    tile.outline().all(corner => (meeting.get(corner) else panic("it's in the window")) % 2 == 0)
  expect tile.color_count() == if is_even { 2 } else { 3 }
}
