// Traces the curves through an edge's smooth bends, as lattice points joined by straight lines.
//
// A trace may be 10 steps from the true curve. Snapping the handles to the lattice takes up to one
// of those, snapping the trace's own points another, and the lines between those points the rest.

part curve_rules

import ./lattice { Grid, Point, Position }

// Whether the outline turns at a placed point, or curves through it.
pub type Mark = sharp | smooth

// The most outline points that a tile with any smooth bend may have.
pub const max_curved_points = 1_000_000

// How many steps a straight line may stray from the stretch of curve that it stands for.
const max_sag = 8

// Whether the piece that ends at `end` is a curve.
pub fn is_curved(marks: [Mark], end: Int) -> Bool {
  marks[end - 1] is :smooth or marks[end] is :smooth
}

// An edge's placed points, with the points of its curves between them. It's none if there would be
// more than `max_curved_points`.
//
// This has to stay `internal`, or its `proved require` would make every caller's release prove most
// of the package.
internal fn traced(path: [Point], marks: [Mark], grid: Grid) -> List<Point>? {
  proved require path.size >= 2
  claim if result is some(trace) { runs_through(trace, path) }

  var points: List<Point> = [path[0]]
  for end in 1..path.size {
    // Each piece starts where the last one ended, so its first point is there already.
    invariant points.size >= end and points[points.size - 1] == path[end - 1]

    // A piece with no length keeps both of its ends, so that the outline check refuses it.
    if is_curved(marks, end) and path[end - 1] != path[end] {
      points.extend(curve_of(path, marks, grid, end).flattened(grid)[1..])
    } else {
      points.push(path[end])
    }

    if points.size > max_curved_points { return none }
  }

  points
}

// A trace has all of an edge's placed points, and starts and ends at its corners.
pub spec fn runs_through(trace: [Point], path: [Point]) -> Bool {
  trace.size >= path.size >= 2
    and trace[0] == path[0]
    and trace[trace.size - 1] == path[path.size - 1]
    and every point in path { trace.has(point) }
}

// A cubic Bézier curve.
data Curve { from: Point, from_handle: Point, to_handle: Point, to: Point }

// The curved piece that ends at `end`.
fn curve_of(path: [Point], marks: [Mark], grid: Grid, end: Int) -> Curve {
  claim result.from == path[end - 1] and result.to == path[end]

  (from, to) = (grid.position(path[end - 1]), grid.position(path[end]))
  reach = distance(from, to) / 3.0
  var from_handle = from, to_handle = to
  if marks[end - 1] is :smooth {
    from_handle = moved_along(from, grid.position(path[end - 2]), to, reach)
  }

  if marks[end] is :smooth {
    to_handle = moved_along(to, grid.position(path[end + 1]), from, reach)
  }

  if marks[end - 1] is :sharp { from_handle = halfway(from, to_handle) }
  if marks[end] is :sharp { to_handle = halfway(to, from_handle) }
  Curve {
    from: path[end - 1],
    from_handle: grid.snap(from_handle) else panic("a handle is near its piece"),
    to_handle: grid.snap(to_handle) else panic("a handle is near its piece"),
    to: path[end],
  }
}

// The position that's `reach` from a bend, parallel to the line from `behind` to `ahead`.
fn moved_along(bend: Position, behind: Position, ahead: Position, reach: F64) -> Position {
  // There's no such line if they're at one place, and the outline check will refuse that.
  length = distance(behind, ahead)
  if length == 0.0 { return bend }
  Position {
    x: bend.x + (ahead.x - behind.x) * reach / length,
    y: bend.y + (ahead.y - behind.y) * reach / length,
  }
}

fn halfway(a: Position, b: Position) -> Position {
  Position { x: (a.x + b.x) / 2.0, y: (a.y + b.y) / 2.0 }
}

// A saved tile has to get the same outline on any machine. IEEE 754 says just how sqrt rounds,
// and doesn't for hypot.
fn distance(a: Position, b: Position) -> F64 {
  ((a.x - b.x) * (a.x - b.x) + (a.y - b.y) * (a.y - b.y)).sqrt()
}

// Points along the curve, with both of its ends.
fn Curve.flattened(self, grid: Grid) -> List<Point> {
  claim result.size > 0 and result[0] == @from and result[result.size - 1] == @to
  claim any samples: List<Point> { result == samples.deduped() and follows(samples, self, grid) }

  count = @segment_count(grid)
  var points = List.filled_by(count + 1, step => @point_at(step, count))
  prove every step in 0..count {
    stays_close(points[step], points[step + 1], self, grid, step, count)
  } by {
    line_stays_close(points[step], points[step + 1], self, grid, step, count)
  }

  // These are the samples that the claim speaks of.
  prove follows(points, self, grid)

  // Our own proof finds this by itself, but a caller's release doesn't.
  proof dedup_keeps_start(points)

  // The curve slows down in a hairpin, and a point that's there twice would count as touching.
  points.dedup()
  points
}

// If a curve is cut into n equal spans of its parameter, none sags by more than 3/4 of its larger
// second difference, over n squared. This is the least n for which that's within `max_sag`.
fn Curve.segment_count(self, grid: Grid) -> Size {
  claim result >= 1 and is_fine_enough(self, grid, result)

  bend_squared = max(
    squared_second_difference(grid, @from, @from_handle, @to_handle),
    squared_second_difference(grid, @from_handle, @to_handle, @to),
  )

  var count = 1
  while 9 * bend_squared > i128(16 * max_sag * max_sag) * count * count * count * count {
    count += 1
  }

  count
}

// It's measured in the plane.
fn squared_second_difference(grid: Grid, a: Point, b: Point, c: Point) -> i128 {
  (x, y) = (i128(a.x - 2 * b.x + c.x), i128(a.y - 2 * b.y + c.y))
  x * x + grid.lean * x * y + y * y
}

// Where the curve's parameter is `step` parts in `count`, with each coordinate rounded.
fn Curve.point_at(self, step: Int, count: Int) -> Point {
  proved require count >= 1
  claim is_sample(result, self, step, count)
  claim if step == 0 { result == @from }
  claim if step == count { result == @to }

  Point {
    x: rounded_blend(@from.x, @from_handle.x, @to_handle.x, @to.x, step, count),
    y: rounded_blend(@from.y, @from_handle.y, @to_handle.y, @to.y, step, count),
  }
}

fn rounded_blend(a: i128, b: i128, c: i128, d: i128, step: i128, count: i128) -> Int {
  proved require count >= 1
  claim is_rounded(result, Cubic { a, b, c, d }, step, count)
  claim if step == 0 { result == a }
  claim if step == count { result == d }

  rest = count - step
  total = rest * rest * (rest * a + 3 * step * b) + step * step * (3 * rest * c + step * d)
  whole = count * count * count
  Int((2 * total + whole).floor_div(2 * whole))
}
