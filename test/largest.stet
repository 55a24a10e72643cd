// Makes the largest outline and window that the default limits allow, and logs how long each took.

import interlock { Offset, Point, PointId, Position, Tile, Window, Zigzag }

fn lap(what: Str, size: Int, expected: Int, edit start: MonotonicTime) {
  Log.line("{what}: {size} in {Clock.monotonic() - start}")
  if size != expected { panic("the size is wrong") }
  start = Clock.monotonic()
}

fn main() {
  var start = Clock.monotonic(), tile = Tile(:square_slide)
  tile.zigzag(0, Zigzag.battlement(), rounds: 6)
  tile.zigzag(1, Zigzag.battlement(), repeats: 7, rounds: 5)
  lap("points from two zigzags", tile.outline().size, 983_040, edit start)

  id = PointId { edge: 0, index: 1001 }
  point = tile.edges[id.edge][id.index]
  tile.move_point(id, Point { ..point, x: point.x + 1 })
  lap("points after a drag", tile.outline().size, 983_040, edit start)

  window = Window { x: 6e4, y: 6e4, width: 1197e5, height: 1197e5 }
  lap("placements", tile.placements(window).size, 998_001, edit start)
  lap("placements in six colors", tile.placements_in_colors(window, 6).size, 998_001, edit start)

  // These are the outline check's worst cases, since each tooth is in thousands of bounding boxes.
  var comb = Tile(:diamond_flip)
  comb.zigzag(0, Zigzag { bends: [Offset { along: 0.5, out: 20_000.0 }] }, repeats: 40_000)
  lap("points in a comb of long, slanting teeth", comb.outline().size, 160_002, edit start)

  var brush = Tile(:square_slide)
  brush.set_bends(0, List.filled_by(5, row_of_teeth).flatten())
  lap("points in five rows of slanting teeth", brush.outline().size, 999_994, edit start)

  time_curves(edit start)
}

fn time_curves(edit start: MonotonicTime) {
  var tile = Tile(:square_slide)
  tile.zigzag(0, Zigzag.battlement(), rounds: 6, mark: :smooth)
  tile.zigzag(1, Zigzag.battlement(), repeats: 2, rounds: 4, mark: :smooth)
  lap("points from two smooth zigzags", tile.outline().size, 992_400, edit start)

  tile.mark_bend(PointId { edge: 0, index: 1001 }, :sharp)
  lap("points after a change of one mark", tile.outline().size, 992_402, edit start)

  loaded = Tile.from_edges(tile.scheme, tile.edges, tile.marks)
  lap("points after loading", loaded.outline().size, 992_402, edit start)

  piece = tile.segment_near(Position { x: 119_999.9, y: 0.0 }, 1.0) else panic("it's on edge 0")
  lap("pieces up to the one that's picked", piece.index, 262_144, edit start)

  // These curves would need hundreds of millions of points.
  var waves = Tile(:square_slide)
  tooth = Zigzag { bends: [Offset { along: 0.5, out: 1e8 }] }
  waves.zigzag(0, tooth, repeats: 20_000, mark: :smooth) catch :too_many_points(_) {}
  lap("points after refusing a huge wave", waves.outline().size, 4, edit start)
}

// The rows hang under a square's bottom, and run back and forth.
fn row_of_teeth(row: Int) -> List<Point> {
  teeth = List.filled_by(99_999, index => {
    depth = 3001 * (row + 1) + 3000 * (index % 2)
    Point { x: index + depth, y: -depth }
  })

  if row % 2 == 0 { teeth } else { teeth.reversed() }
}
