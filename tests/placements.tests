import interlock { Placement, Point, Position, Scheme, Tile, Window }
import random
import ./helpers { curvy, mangled, window_at }

// The outline as it's drawn, measured from the window's corner.
fn drawn(tile: Tile, placement: Placement, window: Window) -> List<Position> {
  [a, b, c, d, e, f] = tile.grid().matrix(placement.transform)
  tile.outline().map(point => {
    Position { x, y } = tile.grid().position(point)
    Position { x: a * x + c * y + (e - window.x), y: b * x + d * y + (f - window.y) }
  })
}

fn holds(shape: [Position], spot: Position) -> Bool {
  var is_inside = false
  for index, from in shape {
    to = shape[(index + 1) % shape.size]
    if (from.y > spot.y) == (to.y > spot.y) { continue }
    crossing = from.x + (spot.y - from.y) / (to.y - from.y) * (to.x - from.x)
    if crossing > spot.x { is_inside = not is_inside }
  }

  is_inside
}

test "each spot of a window is in exactly one tile, however the tile was edited" {
  expect_one_tile_at_each_spot(mangled(each(Scheme.all), each(1, 2, 3)))
}

test "each spot of a window is in exactly one curved tile" {
  expect_one_tile_at_each_spot(curvy(each(Scheme.all), 6))
}

fn expect_one_tile_at_each_spot(tile: Tile) {
  window = each(
    window_at(-250_000.5, -130_000.25, 500_000.0, 400_000.0),
    window_at(7e11, -3e11, 10.0, 900_000.0),
    window_at(-4e9, 5e9, 900_000.0, 10.0),
  )

  shapes = tile.placements(window).map(placement => drawn(tile, placement, window))
  var rng = random.new(7)
  for _ in 0..150 {
    spot = Position { x: rng.float() * window.width, y: rng.float() * window.height }
    expect shapes.count(shape => holds(shape, spot)) == 1
  }
}

test "no placement is far from the window" {
  tile = mangled(each(Scheme.all), 4)
  window = window_at(1e6, -2e6, 1000.0, 3e6)
  for placement in tile.placements(window) {
    shape = drawn(tile, placement, window)
    expect shape.any(spot => spot.x >= -1.0) and shape.any(spot => spot.x <= window.width + 1.0)
    expect shape.any(spot => spot.y >= -1.0) and shape.any(spot => spot.y <= window.height + 1.0)
  }
}

test "a copy is listed if it just touches a side of the window, and not if it's a step away" {
  tile = mangled(each(Scheme.all), 10)
  (x, y) = each((0.0, 0.0), (-7e9, 3e9), (4e15, -4e15), (-4e15, 4e15))
  placement = tile.placements(window_at(x, y, 0.0, 0.0))[0]
  shape = tile.outline().map(point => tile.grid().position(placement.transform.apply(point)))
  (xs, ys) =
    (shape.map(spot => spot.x).sorted_by(n => n), shape.map(spot => spot.y).sorted_by(n => n))
  (left, right, bottom, top) = (xs[0], xs[xs.size - 1], ys[0], ys[ys.size - 1])

  // So far out, a float only counts half steps, and so a row can be misjudged by one.
  step = if x.abs() > 1e15 { 2.0 } else { 1.0 }
  for size in [0.0, 4096.0] {
    for gap in [0.0, step] {
      windows = [
        window_at(right + gap, bottom, size, size),
        window_at(left - gap - size, bottom, size, size),
        window_at(left, top + gap, size, size),
        window_at(left, bottom - gap - size, size, size),
      ]

      for window in windows {
        expect tile.placements(window).has(placement) == (gap == 0.0)
      }
    }
  }
}

test "a window gets just the squares that it meets" {
  placements = Tile(:square_slide).placements(window_at(-10.0, 10.0, 20.0, 20.0))
  expect placements.map(placement => (placement.address.column, placement.address.row))
    == [(-1, 0), (0, 0)]
  expect placements[0].transform.shift == Point { x: -120_000, y: 0 }
  expect Tile(:square_slide).placements(window_at(0.0, 0.0, 0.0, 0.0)).size == 4
}
