import interlock { Grid, Point, Position, Scheme, Tile }
import random
import ./helpers { arch, at, id, mangled, window_at }

test "the closest point within the radius is picked" {
  var tile = Tile(:square_slide)
  tile.add_point(id(0, 1), at(10, -5))
  expect tile.point_near(Position { x: 9000.0, y: -2000.0 }, 50_000.0) == id(0, 1)
  expect tile.point_near(Position { x: 120_003.0, y: 4.0 }, 5.0) == id(1, 0)
  expect tile.point_near(Position { x: 120_003.0, y: 4.0 }, 4.9) is none
}

test "on a triangular grid, a point is picked where it's drawn" {
  tile = Tile(:triangle_half_turn)
  expect tile.edges[4][0] == at(0, 180)
  expect tile.point_near(Position { x: 90_000.0, y: 155_885.0 }, 1.0) == id(4, 0)
  expect tile.point_near(Position { x: 0.0, y: 180_000.0 }, 1000.0) is none
}

// The models measure on the lattice, by the law of cosines, and never convert to the plane.
fn squared_gap(grid: Grid, a: Point, b: Point) -> Int {
  (x, y) = (a.x - b.x, a.y - b.y)
  x * x + y * y + if grid is :triangular { x * y } else { 0 }
}

fn gap_to_point(grid: Grid, spot: Point, point: Point) -> F64 {
  F64(squared_gap(grid, spot, point)).sqrt()
}

fn gap_to_segment(grid: Grid, spot: Point, from: Point, to: Point) -> F64 {
  (to_start, to_end) = (squared_gap(grid, spot, from), squared_gap(grid, spot, to))
  if (to_start - to_end).abs() >= squared_gap(grid, from, to) {
    return F64(min(to_start, to_end)).sqrt()
  }

  cells = (from.x - spot.x) * (to.y - spot.y) - (from.y - spot.y) * (to.x - spot.x)
  cell_area = if grid is :triangular { F64(3).sqrt() / 2.0 } else { 1.0 }
  F64(cells.abs()) * cell_area / gap_to_point(grid, from, to)
}

fn spots_around(tile: Tile) -> List<Point> {
  var rng = random.new(13)
  tile.outline().map(point => {
    Point { x: point.x + rng.below(60_000) - 30_000, y: point.y + rng.below(60_000) - 30_000 }
  })
}

test "point_near picks the closest point of any tile, if the radius reaches it" {
  tile = mangled(each(Scheme.all), 13)
  grid = tile.grid()
  for spot in spots_around(tile) {
    var least = F64.infinity()
    for point in tile.outline() { least = min(least, gap_to_point(grid, spot, point)) }

    picked = tile.point_near(grid.position(spot), 1e6) else panic("the whole tile is that near")
    expect gap_to_point(grid, spot, tile.edges[picked.edge][picked.index]) == least
    expect tile.point_near(grid.position(spot), least + 1e-6) == picked
    expect tile.point_near(grid.position(spot), least - 1e-6) is none
  }
}

test "segment_near picks the closest segment of any tile, if the radius reaches it" {
  tile = mangled(each(Scheme.all), 14)
  (grid, outline) = (tile.grid(), tile.outline())
  for spot in spots_around(tile) {
    var least = F64.infinity()
    for index, from in outline {
      least = min(least, gap_to_segment(grid, spot, from, outline[(index + 1) % outline.size]))
    }

    picked = tile.segment_near(grid.position(spot), 1e6) else panic("the whole tile is that near")
    path = tile.edges[picked.edge]
    expect (gap_to_segment(grid, spot, path[picked.index - 1], path[picked.index]) - least).abs()
      < 1e-6
    expect tile.segment_near(grid.position(spot), least + 1e-6) == picked
    expect tile.segment_near(grid.position(spot), least - 1e-6) is none
  }
}

test "a segment doesn't reach past its ends" {
  tile = Tile(:square_slide)
  expect tile.segment_near(Position { x: 60_000.0, y: 120_009.0 }, 10.0) == id(2, 1)
  expect tile.segment_near(Position { x: 130_000.0, y: 0.0 }, 10.0) is none
}

test "nothing is near a position that isn't a number" {
  nowhere = Position { x: 0.0 / 0.0, y: 0.0 }
  expect Tile(:square_slide).point_near(nowhere, 1e9) is none
  expect Tile(:square_slide).segment_near(nowhere, 1e9) is none
}

test "a click on any copy's segment adds a point to the tile" {
  var tile = mangled(each(Scheme.all), 6)
  placement = tile.placements(window_at(5e5, 5e5, 1.0, 1.0)).last() else panic("a tile is there")
  (from, to) = (tile.edges[1][0], tile.edges[1][1])
  click = placement.transform.apply(Point { x: (from.x + to.x) / 2, y: (from.y + to.y) / 2 })

  point = placement.transform.inverse().apply(click)
  spot = tile.segment_near(tile.grid().position(point), 1.0) else panic("it's on the segment")
  tile.add_point(spot, point)
  expect tile.edges[1][..3] == [from, point, to]
}

test "a curve's own points can't be picked" {
  tile = arch()
  expect tile.point_near(Position { x: 28_672.0, y: -20_625.0 }, 100.0) is none
  expect tile.point_near(tile.grid().position(tile.outline()[5]), 100.0) is none
  expect tile.point_near(Position { x: 60_000.0, y: 90_050.0 }, 100.0) == id(2, 1)
}

test "a curved piece is picked where it's drawn, and named by the id that splits it" {
  tile = arch()
  expect tile.segment_near(Position { x: 28_672.0, y: -20_625.0 }, 100.0) == id(0, 1)
  expect tile.segment_near(Position { x: 91_328.0, y: -20_625.0 }, 100.0) == id(0, 2)
  expect tile.segment_near(Position { x: 28_672.0, y: 99_375.0 }, 100.0) == id(2, 2)
  expect tile.segment_near(Position { x: 120_000.0, y: 60_000.0 }, 100.0) == id(1, 1)
  expect tile.segment_near(Position { x: 30_000.0, y: -15_000.0 }, 100.0) is none
}

test "a radius of 0 picks what's exactly there, and a negative one picks nothing" {
  tile = Tile(:square_slide)
  (corner, middle) = (Position { x: 120_000.0, y: 0.0 }, Position { x: 60_000.0, y: 0.0 })
  expect tile.point_near(corner, 0.0) == id(1, 0) and tile.segment_near(middle, 0.0) == id(0, 1)
  expect tile.point_near(corner, -1.0) is none and tile.segment_near(middle, -1.0) is none
}
