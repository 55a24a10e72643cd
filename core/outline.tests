import random
import ./lattice { Transform }

fn points(pairs: [(Int, Int)]) -> List<Point> { pairs.map(((x, y)) => Point { x, y }) }
fn is_accepted(pairs: [(Int, Int)]) -> Bool { find_contact(points(pairs)) is none }

expect is_accepted([(0, 0), (4, 0), (0, 4)])
expect is_accepted([(0, 0), (2, 0), (4, 0), (4, 4), (2, 1), (0, 4)])

test "each way of touching is found" {
  expect not is_accepted([(0, 0), (4, 4), (4, 0), (0, 4)])  // It crosses.
  expect not is_accepted([(0, 0), (4, 0), (4, 4), (2, 0), (0, 4)])  // A point lands on a segment.
  expect not is_accepted([(0, 0), (2, 2), (4, 0), (4, 4), (2, 2), (0, 4)])  // Two points meet.
  expect not is_accepted([(0, 0), (4, 0), (4, 0), (0, 4)])  // A point is repeated.
  expect not is_accepted([(0, 0), (4, 0), (0, 4), (0, 0)])  // The first point is.
  expect not is_accepted([(0, 0), (4, 0), (2, 0)])  // It's flat.
}

test "a miss by a hair is told from a hit, at the largest coordinates" {
  far = max_coordinate
  expect is_accepted([(-far, -far), (far, far - 1), (far, far), (far - 1, far - 1), (-far, far)])
  expect not is_accepted([(-far, -far), (far, far), (0, far), (far - 1, far - 1), (-far, far)])
}

test "a contact names the segments that touch" {
  contact = find_contact(points([(0, 0), (4, 4), (4, 0), (0, 4)])) else panic("it crosses")
  expect [contact.first.from, contact.second.from] == points([(0, 0), (4, 0)])
}

// The model walks along the outline, and looks for a place that it has been before. On a 4 by 4
// board, segments meet at a fraction of their length whose denominator is at most 18, so it only
// stops at those.
const steps = 12_252_240  // This is a multiple of 1 to 18.
const stops = fractions()

fn fractions() -> Set<Int> {
  var all = Set<Int>()
  for parts in 1..=18 {
    for part in 0..parts { all.add(part * steps / parts) }
  }

  all
}

fn revisits_a_place(outline: [Point]) -> Bool {
  var seen = Set<(Int, Int)>()
  for index, from in outline {
    to = outline[(index + 1) % outline.size]
    for stop in stops {
      place = (from.x * steps + (to.x - from.x) * stop, from.y * steps + (to.y - from.y) * stop)
      if seen.has(place) { return true }
      seen.add(place)
    }
  }

  false
}

test "it agrees with a walk along the outline" {
  var rng = random.new(1), accepted = 0
  for _ in 0..4000 {
    outline = List.filled_by(3 + rng.below(5), _ => Point { x: rng.below(4), y: rng.below(4) })
    is_simple = find_contact(outline) is none
    expect is_simple == not revisits_a_place(outline)
    if is_simple { accepted += 1 }
  }

  expect 500 < accepted < 3500
}

test "a single contact is found wherever it is in a long outline" {
  teeth = 40
  var comb = points([(0, 9), (0, 0), (2 * teeth, 0)])
  for x in reverse 1..=2 * teeth {
    comb.push(Point { x, y: if x % 2 == 0 { 9 } else { 1 } })
  }

  expect find_contact(comb) is none

  comb[4 + 2 * each(0..teeth)].y = 0
  expect find_contact(comb) is not none
}

// The ways to pack many long segments side by side.
type Packing = comb | fan | spiral | chevrons

// A simple outline of about `size` points.
fn packed(packing: Packing, size: Size, edit rng: random.Rng) -> List<Point> {
  match packing {
    :comb => teeth(size, 1, edit rng)
    :fan => teeth(size, 20, edit rng)
    :spiral => spiral(size / 2, 2) + spiral(size / 2, 0).reversed()
    :chevrons => chevrons(size / 6)
  }
}

// Teeth of uneven lengths, whose tips are `spread` times as far apart as their roots.
fn teeth(size: Size, spread: Int, edit rng: random.Rng) -> List<Point> {
  points([(size, -1), (0, -1)]) + List.filled_by(size + 1, x => {
    if x % 2 == 0 {
      Point { x, y: 0 }
    } else {
      Point { x: spread * x, y: 20 * size + rng.below(10) }
    }
  })
}

fn spiral(size: Size, margin: Int) -> List<Point> {
  List.filled_by(size, index => {
    (x, y) = [(-1, -1), (1, -1), (1, 1), (-1, 1)][index % 4]
    radius = size - index + 10 + margin
    Point { x: x * radius, y: y * radius }
  })
}

fn chevrons(count: Size) -> List<Point> {
  var outline = points([(-1, 2 * count - 1), (-1, 0)])
  far = 10 * count
  for y in 0..2 * count by 2 {
    outline += points([(0, y), (far, y + far), (2 * far, y)])
    outline += points([(2 * far, y + 1), (far, y + far + 1), (0, y + 1)])
  }

  outline
}

// Turns, flips and stretches an outline, and starts it somewhere else. None of that changes whether
// it's simple.
fn skewed(outline: [Point], edit rng: random.Rng) -> List<Point> {
  loop {
    (xx, xy, yx, yy) = (rng.below(9) - 4, rng.below(9) - 4, rng.below(9) - 4, rng.below(9) - 4)
    if xx * yy == xy * yx { continue }
    start = rng.below(outline.size)
    return (outline[start..] + outline[..start]).map(
      point => Transform { xx, xy, yx, yy }.apply(point)
    )
  }
}

// A check that tried most pairs of segments would go over a test's limit.
test "a large outline is checked without a long wait, however it's packed" {
  packing = each(Packing.all)
  var rng = random.new(u64(10 * Int(packing) + each(1, 2)))
  expect find_contact(skewed(packed(packing, 100_000, edit rng), edit rng)) is none
}

test "a contact is found deep in an outline that's too packed for the boxes" {
  var rng = random.new(3), outline = packed(each(Packing.all), 3000, edit rng)
  outline[2500] = outline[2504]
  expect find_contact(skewed(outline, edit rng)) is not none
}

// Small nudges in a packed outline make many near misses, and many contacts at just one point.
test "the strips agree with trying every pair, out to the largest coordinates" {
  packing = each(Packing.all)
  var rng = random.new(u64(Int(packing))), outline = packed(packing, 100, edit rng), refused = 0
  for _ in 0..400 {
    var nudged = copy outline
    edit point = nudged[rng.below(nudged.size)]
    point = Point { x: point.x + rng.below(7) - 3, y: point.y + rng.below(7) - 3 }

    segments = enlarged(skewed(nudged, edit rng))
    everything: List<Size> = List.filled_by(segments.size, index => index)
    is_sound = try_every_pair(segments, everything) is none
    expect (find_clash_by_strips(segments, everything) is none) == is_sound
    if is_sound { outline = nudged } else { refused += 1 }
  }

  expect 20 < refused < 380
}

// An outline's segments, at the largest scale that's in range.
fn enlarged(outline: [Point]) -> List<Segment> {
  reach = outline.map(point => max(point.x.abs(), point.y.abs())).max() else panic("it has points")
  grow = Transform { xx: max_coordinate / reach, xy: 0, yx: 0, yy: max_coordinate / reach }
  List.filled_by(outline.size, index => {
    Segment {
      from: grow.apply(outline[index]),
      to: grow.apply(outline[(index + 1) % outline.size]),
    }
  })
}
