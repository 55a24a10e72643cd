import interlock { Point, Position, Scheme, Tile, Window }
import ./helpers { at, id, mangled }

test "the closest point within the radius is picked" {
  var tile = Tile(:square_slide)
  tile.add_point(id(0, 1), at(10, -5))
  expect tile.point_near(Position { x: 9000.0, y: -2000.0 }, 50_000.0) == id(0, 1)
  expect tile.point_near(Position { x: 120_003.0, y: 4.0 }, 5.0) == id(1, 0)
  expect tile.point_near(Position { x: 120_003.0, y: 4.0 }, 4.9) is none
}

test "a segment doesn't reach past its ends" {
  tile = Tile(:square_slide)
  expect tile.segment_near(Position { x: 60_000.0, y: 120_009.0 }, 10.0) == id(2, 1)
  expect tile.segment_near(Position { x: 130_000.0, y: 0.0 }, 10.0) is none
}

test "nothing is near a position that isn't a number" {
  nowhere = Position { x: 0.0 / 0.0, y: 0.0 }
  expect Tile(:square_slide).point_near(nowhere, 1e9) is none
  expect Tile(:square_slide).segment_near(nowhere, 1e9) is none
}

test "a click on any copy's segment adds a point to the tile" {
  var tile = mangled(each(Scheme.all), 6)
  placement = tile.placements(Window { x: 5e5, y: 5e5, width: 1.0, height: 1.0 }).last()
    else panic("a tile is there")
  (from, to) = (tile.edges[1][0], tile.edges[1][1])
  click = placement.transform.apply(Point { x: (from.x + to.x) / 2, y: (from.y + to.y) / 2 })

  point = placement.transform.inverse().apply(click)
  spot = tile.segment_near(tile.grid().position(point), 1.0) else panic("it's on the segment")
  tile.add_point(spot, point)
  expect tile.edges[1][..3] == [from, point, to]
}
