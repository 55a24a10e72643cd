// Finds the part of an outline that's under a pointer.

import ./lattice { Grid, Point, Position }

// Names tile.edges[edge][index].
pub data PointId { edge: Int, index: Int }

// A corner is named as the start of its edge.
pub fn nearest_point(edges: [List<Point>], grid: Grid, target: Position, radius: F64) -> PointId? {
  nearest(edges, grid, radius, (from, _) => distance(from, target))
}

// A segment is named by the point at its end.
pub fn nearest_segment(
  edges: [List<Point>],
  grid: Grid,
  target: Position,
  radius: F64,
) -> PointId? {
  start =
    try nearest(edges, grid, radius, (from, to) => distance(closest_on(from, to, target), target))
  PointId { ..start, index: start.index + 1 }
}

// The piece of `edges` that holds a segment of their `curves`. No point is in an outline twice, so
// a point of a curve that's at a placed point is that point.
pub fn piece_with(segment: PointId, edges: [List<Point>], curves: [List<Point>]) -> PointId {
  var index = 1
  for point in curves[segment.edge][1..segment.index] {
    if point == edges[segment.edge][index] { index += 1 }
  }

  PointId { ..segment, index }
}

// The start of the segment that measures least, if that's within the radius.
fn nearest(
  edges: [List<Point>],
  grid: Grid,
  radius: F64,
  measure: fn(Position, Position) -> F64,
) -> PointId? {
  var best: PointId? = none, least = radius
  for edge, path in edges {
    for index in 0..path.size - 1 {
      gap = measure(grid.position(path[index]), grid.position(path[index + 1]))
      if gap <= least {
        best = PointId { edge, index }
        least = gap
      }
    }
  }

  best
}

fn closest_on(from: Position, to: Position, target: Position) -> Position {
  (run, rise) = (to.x - from.x, to.y - from.y)
  along = ((target.x - from.x) * run + (target.y - from.y) * rise) / (run * run + rise * rise)
  part = along.clamp(0.0, 1.0)
  Position { x: from.x + part * run, y: from.y + part * rise }
}

fn distance(a: Position, b: Position) -> F64 { (a.x - b.x).hypot(a.y - b.y) }
