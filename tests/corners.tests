import interlock { Point, Scheme, Tile }
import ./helpers { at, id, mangled, moves_between }

test "a sliding square's corners all move together, and its bends stay" {
  var tile = Tile(:square_slide)
  tile.add_point(id(0, 1), at(60, -20))
  tile.move_point(each(id(0, 2), id(1, 0)), at(130, 5))
  expect tile.outline()
    == [at(10, 5), at(60, -20), at(130, 5), at(130, 125), at(60, 100), at(10, 125)]
}

test "a square that turns about its corners has them all pinned" {
  var tile = Tile(:square_quarter_turn)
  expect tile.move_point(id(each(0..4), 0), at(5, 5)) fails :is_pinned
  expect tile == Tile(:square_quarter_turn)
  tile.move_point(id(1, 0), at(0, 0))
}

test "a corner can't be dragged through the outline, or out of range" {
  var tile = Tile(:square_slide)
  tile.add_point(id(0, 1), at(60, -20))
  before = tile
  expect tile.move_point(id(0, 0), at(60, 0)) fails :touches_itself(_)
  expect tile.move_point(id(0, 0), Point { x: Int.min_value(), y: 0 }) fails :out_of_range
  expect tile.move_point(id(0, 0), Point { x: 1_000_000_000, y: 0 }) fails :out_of_range
  expect tile == before and not tile.is_pinned(id(0, 1))
}

test "a corner is pinned just when the pattern turns about it, and otherwise goes where it's put" {
  scheme = each(Scheme.all)
  var tile = Tile(scheme)
  edge = each(0..tile.edges.size)
  corner = tile.edges[edge][0]
  to = Point { x: corner.x + 700, y: corner.y - 300 }
  if is_center_of_a_turn(scheme, corner) {
    expect tile.is_pinned(id(edge, 0))
    expect tile.move_point(id(edge, 0), to) fails :is_pinned
  } else {
    expect not tile.is_pinned(id(edge, 0))
    tile.move_point(id(edge, 0), to)
    expect tile.edges[edge][0] == to
  }
}

test "a dragged corner takes just its own copies along, and leaves every bend" {
  before = mangled(each(Scheme.all), 12)
  spot = id(each(0..before.edges.size), 0)
  if before.is_pinned(spot) { return }
  from = before.edges[spot.edge][0]
  to = Point { x: from.x + 7, y: from.y - 3 }
  var tile = copy before
  tile.move_point(spot, to)
  expect tile.scheme == before.scheme
  expect tile.outline() == before.outline().map(point => {
    moves_between(before.scheme, from, point).first()?.apply(to) else point
  })
}

fn is_center_of_a_turn(scheme: Scheme, point: Point) -> Bool {
  moves_between(scheme, point, point).size > 1
}
