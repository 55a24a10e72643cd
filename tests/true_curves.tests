// The model that traces are compared with. It works out the true curve from the rules in README.md,
// by angles and in floats, and shares no code with the package's tracing.

import interlock { Grid, Mark, Point, Position }
import ./helpers { gap_to_line }

pub fn between(a: Position, b: Position, part: F64) -> Position {
  Position { x: a.x + part * (b.x - a.x), y: a.y + part * (b.y - a.y) }
}

// A smooth bend's handle. A negative length puts it behind the bend.
fn handle(placed: [Position], bend: Int, length: F64) -> Position {
  (before, after) = (placed[bend - 1], placed[bend + 1])
  heading = (after.y - before.y).atan2(after.x - before.x)
  Position {
    x: placed[bend].x + length * heading.cos(),
    y: placed[bend].y + length * heading.sin(),
  }
}

// The piece that ends at `end`, by de Casteljau's construction, in `count` lines.
fn true_curve(placed: [Position], marks: [Mark], end: Int, count: Int) -> List<Position> {
  (a, d) = (placed[end - 1], placed[end])
  third = (d.x - a.x).hypot(d.y - a.y) / 3.0
  (b, c) = match (marks[end - 1], marks[end]) {
    (:sharp, :sharp) => (a, d)
    (:smooth, :smooth) => (handle(placed, end - 1, third), handle(placed, end, -third))
    (:smooth, :sharp) =>
      (handle(placed, end - 1, third), between(d, handle(placed, end - 1, third), 0.5))
    (:sharp, :smooth) => (between(a, handle(placed, end, -third), 0.5), handle(placed, end, -third))
  }

  List.filled_by(count + 1, step => {
    t = F64(step) / F64(count)
    (ab, bc, cd) = (between(a, b, t), between(b, c, t), between(c, d, t))
    between(between(ab, bc, t), between(bc, cd, t), t)
  })
}

// Cuts a line at some of its points, which it has to have in order, from its start to its end.
pub fn pieces_of(line: [Point], cuts: [Point]) -> List<List<Point>> {
  expect line[0] == cuts[0]
  var pieces = List<List<Point>>(), at = 0
  for cut in cuts[1..] {
    size = 1 + (line[at + 1..].find(cut) else panic("the line misses a placed point"))
    pieces.push(copy line[at..=at + size])
    at += size
  }

  expect at == line.size - 1
  pieces
}

// Two lines that go the same way are close if each spot of one is close to the same stretch of the
// other. Looking only there keeps this quick, and can only make a gap seem larger.
fn widest_gap(spots: [Position], line: [Position]) -> F64 {
  var widest = 0.0
  for index, spot in spots {
    middle = index * (line.size - 1) / (spots.size - 1)
    nearby = line[max(middle - 16, 0)..min(middle + 17, line.size)]
    widest = max(widest, gap_to_line(spot, nearby))
  }

  widest
}

pub fn expect_true_to_curves(path: [Point], marks: [Mark], grid: Grid, trace: [Point]) {
  placed = path.map(point => grid.position(point))
  for start, piece in pieces_of(trace, path) {
    if marks[start] is :sharp and marks[start + 1] is :sharp {
      expect piece.size == 2
      continue
    }

    line = piece.map(point => grid.position(point))
    curve = true_curve(placed, marks, start + 1, 8 * (line.size - 1))
    along_line = List.filled_by(curve.size, step => {
      between(line[step / 8], line[(step + 7) / 8], F64(step % 8) / 8.0)
    })

    // The model's own lines are a 64th as far from the curve as the outline's.
    expect widest_gap(curve, line) <= 9.8 and widest_gap(along_line, curve) <= 9.8
  }
}
