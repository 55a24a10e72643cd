// What must hold of curves, on every scheme and through any edits. The true curve here is worked
// out from the rules in README.md, by angles and in floats, and shares no code with the package.

import interlock { Grid, Mark, Point, Position, Scheme, Tile }
import random
import ../core/curves { traced }
import ./helpers { curvy, edit_curves_at_random, gap_to_line, id, on_partner, twice_area }

fn between(a: Position, b: Position, part: F64) -> Position {
  Position { x: a.x + part * (b.x - a.x), y: a.y + part * (b.y - a.y) }
}

// A smooth bend's handle. A negative length puts it behind the bend.
fn handle(placed: [Position], bend: Int, length: F64) -> Position {
  (before, after) = (placed[bend - 1], placed[bend + 1])
  heading = (after.y - before.y).atan2(after.x - before.x)
  Position {
    x: placed[bend].x + length * heading.cos(),
    y: placed[bend].y + length * heading.sin(),
  }
}

// The piece that ends at `end`, by de Casteljau's construction, in `count` lines.
fn true_curve(placed: [Position], marks: [Mark], end: Int, count: Int) -> List<Position> {
  (a, d) = (placed[end - 1], placed[end])
  third = (d.x - a.x).hypot(d.y - a.y) / 3.0
  (b, c) = match (marks[end - 1], marks[end]) {
    (:sharp, :sharp) => (a, d)
    (:smooth, :smooth) => (handle(placed, end - 1, third), handle(placed, end, -third))
    (:smooth, :sharp) =>
      (handle(placed, end - 1, third), between(d, handle(placed, end - 1, third), 0.5))
    (:sharp, :smooth) => (between(a, handle(placed, end, -third), 0.5), handle(placed, end, -third))
  }

  List.filled_by(count + 1, step => {
    t = F64(step) / F64(count)
    (ab, bc, cd) = (between(a, b, t), between(b, c, t), between(c, d, t))
    between(between(ab, bc, t), between(bc, cd, t), t)
  })
}

// Cuts a line at some of its points, which it has to have in order, from its start to its end.
fn pieces_of(line: [Point], cuts: [Point]) -> List<List<Point>> {
  expect line[0] == cuts[0]
  var pieces = List<List<Point>>(), at = 0
  for cut in cuts[1..] {
    size = 1 + (line[at + 1..].find(cut) else panic("the line misses a placed point"))
    pieces.push(copy line[at..=at + size])
    at += size
  }

  expect at == line.size - 1
  pieces
}

// The outline, cut into its edges.
fn traces_of(tile: Tile) -> List<List<Point>> {
  first = tile.edges[0][0]
  pieces_of(tile.outline() + [first], tile.edges.map(path => path[0]) + [first])
}

// Two lines that go the same way are close if each spot of one is close to the same stretch of the
// other. Looking only there keeps this quick, and can only make a gap seem larger.
fn widest_gap(spots: [Position], line: [Position]) -> F64 {
  var widest = 0.0
  for index, spot in spots {
    middle = index * (line.size - 1) / (spots.size - 1)
    nearby = line[max(middle - 16, 0)..min(middle + 17, line.size)]
    widest = max(widest, gap_to_line(spot, nearby))
  }

  widest
}

fn expect_true_to_curves(path: [Point], marks: [Mark], grid: Grid, trace: [Point]) {
  placed = path.map(point => grid.position(point))
  for start, piece in pieces_of(trace, path) {
    if marks[start] is :sharp and marks[start + 1] is :sharp {
      expect piece.size == 2
      continue
    }

    line = piece.map(point => grid.position(point))
    curve = true_curve(placed, marks, start + 1, 8 * (line.size - 1))
    along_line = List.filled_by(curve.size, step => {
      between(line[step / 8], line[(step + 7) / 8], F64(step % 8) / 8.0)
    })

    // The model's own lines are a 64th as far from the curve as the outline's.
    expect widest_gap(curve, line) <= 9.8 and widest_gap(along_line, curve) <= 9.8
  }
}

test "the outline has every placed point, and stays within 10 steps of the true curve" {
  tile = curvy(each(Scheme.all), each(1, 2))
  expect tile.outline().size > 4 * tile.edges.sum(path => path.size - 1)
  for edge, trace in traces_of(tile) {
    expect_true_to_curves(tile.edges[edge], tile.marks[edge], tile.grid(), trace)
  }
}

// Few such edges would make a sound tile, so this traces them alone.
test "so does any edge's trace, from a few steps across to the whole range" {
  (grid, reach) = (each(Grid.all), each(8, 60, 1000, 1_000_000, 1_000_000_000))
  var rng = random.new(5)
  for _ in 0..(if reach <= 1000 { 300 } else { 2 }) {
    path = Set.of(List.filled_by(5, _ => {
      Point { x: rng.below(2 * reach + 1) - reach, y: rng.below(2 * reach + 1) - reach }
    })).keys()

    marks = List.filled_by(path.size, index => {
      if 0 < index < path.size - 1 and rng.below(4) > 0 { Mark.smooth } else { Mark.sharp }
    })

    trace = traced(path, marks, grid) else panic("it has far fewer than a million points")

    // An edge that runs over a placed point can't be cut there, and no tile could have it.
    if path.all(point => trace.count(it => it == point) <= 1) {
      expect_true_to_curves(path, marks, grid, trace)
    }
  }
}

test "through any edits, curved partners match, the area stays, and a refusal changes nothing" {
  var tile = Tile(each(Scheme.all)), rng = random.new(3), refused = 0
  area = twice_area(tile.outline())
  for _ in 0..80 {
    before = tile
    edit_curves_at_random(edit tile, edit rng) catch _ {
      expect tile == before
      refused += 1
      continue
    }

    expect twice_area(tile.outline()) == area
    edges = traces_of(tile)
    for edge, link in tile.links() { expect edges[link.partner] == on_partner(edges[edge], link) }
  }

  expect 5 < refused < 75
}

test "the outline is the same from either partner, and after loading" {
  tile = curvy(each(Scheme.all), 4)
  loaded = Tile.from_edges(tile.scheme, tile.edges, tile.marks)
  expect loaded == tile and loaded.outline() == tile.outline()
  for edge, path in tile.edges {
    var redrawn = copy tile
    redrawn.set_bends(edge, path[1..path.size - 1], tile.marks[edge][1..path.size - 1])
    expect redrawn == tile and redrawn.outline() == tile.outline()
  }
}

test "the first, middle and last segments of each piece pick that piece" {
  tile = curvy(each(Scheme.all), 5)
  grid = tile.grid()
  for edge, trace in traces_of(tile) {
    for start, piece in pieces_of(trace, tile.edges[edge]) {
      for end in [1, piece.size / 2, piece.size - 1] {
        spot = between(grid.position(piece[end - 1]), grid.position(piece[end]), 0.5)
        expect tile.segment_near(spot, 0.001) == id(edge, start + 1)
      }
    }
  }
}
