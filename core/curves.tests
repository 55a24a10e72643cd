import random
import ../tests/true_curves { expect_true_to_curves }

fn points(pairs: [(Int, Int)]) -> List<Point> { pairs.map(((x, y)) => Point { x, y }) }

// Only the ends are sharp.
fn smoothed(path: [Point]) -> List<Point>? {
  marks: List<Mark> = List.filled_by(path.size, index => {
    if 0 < index < path.size - 1 { :smooth } else { :sharp }
  })

  traced(path, marks, :square)
}

test "a smooth end's handle is parallel to its neighbors, and a sharp end's is halfway to it" {
  path = points([(0, 0), (72, -30), (144, 0)])
  marks: List<Mark> = [:sharp, :smooth, :sharp]
  (down, up) = (curve_of(path, marks, :square, 1), curve_of(path, marks, :square, 2))
  expect [down.from_handle, down.to_handle] == points([(23, -15), (46, -30)])
  expect [up.from_handle, up.to_handle] == points([(98, -30), (121, -15)])
}

test "a smooth end's handle keeps to the direction of travel, even in a hairpin" {
  path = points([(0, 0), (900, 0), (0, 1), (-900, 0)])
  expect curve_of(path, [:sharp, :smooth, :smooth, :sharp], :square, 2).to_handle
    == Point { x: 300, y: 1 }

  hairpin = points([(1200, 9), (0, 0), (300, 9)])
  expect curve_of(hairpin, [:sharp, :smooth, :sharp], :square, 2).from_handle
    == Point { x: -100, y: 0 }
}

test "a straight piece gets no extra points" {
  path = points([(0, 0), (9000, 5000), (20_000, -3000), (30_000, 0), (40_000, 9000)])
  expect traced(path, List.filled(5, Mark.sharp), each(Grid.all)) == path

  trace = traced(path, [:sharp, :sharp, :sharp, :smooth, :sharp], :square) else panic("it's short")
  expect trace[..3] == path[..3] and trace[3] != path[3] and trace.has(path[3])
}

test "nor does a curve that happens to be straight" {
  path = points([(0, 0), (1000, 0), (700_000, 0), (900_000, 0)])
  expect smoothed(path) == path
}

test "a hairpin has no point twice in a row" {
  var dropped = 0
  for length in 1..20_000 {
    path = points([(2 * length, 0), (0, 0), (length, 1)])
    curve = curve_of(path, [:sharp, :smooth, :sharp], :square, 2)
    trace = curve.flattened(:square)
    expect every index in 1..trace.size { trace[index - 1] != trace[index] }
    dropped += curve.segment_count(:square) + 1 - trace.size
  }

  expect dropped > 0
}

test "two placed points at one place both stay" {
  twice = Point { x: 500, y: 500 }
  expect smoothed(points([(0, 0), (500, 500), (500, 500), (900, 0)]))?.count(it => it == twice) == 2
  expect smoothed(points([(500, 500), (0, 0), (500, 500)]))?.count(it => it == twice) == 2
}

test "tracing stops at a million points" {
  teeth = List.filled_by(100_000, index => Point { x: index, y: index % 2 * 1_000_000_000 })
  expect smoothed(teeth) is none
}

// Few such edges would make a sound tile, so this traces them alone.
test "a lone edge's trace is true to its curves, from a few steps across to the whole range" {
  (grid, reach) = (each(Grid.all), each(8, 60, 1000, 1_000_000, 1_000_000_000))
  var rng = random.new(5)
  for _ in 0..(if reach <= 1000 { 300 } else { 2 }) {
    path = Set.of(List.filled_by(5, _ => {
      Point { x: rng.below(2 * reach + 1) - reach, y: rng.below(2 * reach + 1) - reach }
    })).keys()

    marks = List.filled_by(path.size, index => {
      if 0 < index < path.size - 1 and rng.below(4) > 0 { Mark.smooth } else { Mark.sharp }
    })

    trace = traced(path, marks, grid) else panic("it has far fewer than a million points")

    // An edge that runs over a placed point can't be cut there, and no tile could have it.
    if path.all(point => trace.count(it => it == point) <= 1) {
      expect_true_to_curves(path, marks, grid, trace)
    }
  }
}
