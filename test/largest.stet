// Makes the largest outline and window that the default limits allow, and logs how long each took.

import interlock { Offset, Point, PointId, Tile, Window, Zigzag }

fn lap(what: Str, size: Int, expected: Int, edit start: MonotonicTime) {
  Log.line("{what}: {size} in {Clock.monotonic() - start}")
  if size != expected { panic("the size is wrong") }
  start = Clock.monotonic()
}

fn main() {
  var start = Clock.monotonic(), tile = Tile(:square_slide)
  tile.zigzag(0, Zigzag.battlement(), rounds: 6)
  tile.zigzag(1, Zigzag.battlement(), repeats: 7, rounds: 5)
  lap("points from two zigzags", tile.outline().size, 983_040, edit start)

  id = PointId { edge: 0, index: 1001 }
  point = tile.edges[id.edge][id.index]
  tile.move_point(id, Point { ..point, x: point.x + 1 })
  lap("points after a drag", tile.outline().size, 983_040, edit start)

  placements = tile.placements(Window { x: 6e4, y: 6e4, width: 1197e5, height: 1197e5 })
  lap("placements", placements.size, 998_001, edit start)

  // This is the outline check's worst case, since every tooth is in every other's bounding box.
  var comb = Tile(:diamond_flip)
  comb.zigzag(0, Zigzag { bends: [Offset { along: 0.5, out: 1000.0 }] }, repeats: 2000)
  lap("points in a comb of long, slanting teeth", comb.outline().size, 8002, edit start)
}
