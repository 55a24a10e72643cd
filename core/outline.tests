import random

fn points(pairs: [(Int, Int)]) -> List<Point> { pairs.map(((x, y)) => Point { x, y }) }
fn is_accepted(pairs: [(Int, Int)]) -> Bool { find_contact(points(pairs)) is none }

expect is_accepted([(0, 0), (4, 0), (0, 4)])
expect is_accepted([(0, 0), (2, 0), (4, 0), (4, 4), (2, 1), (0, 4)])

test "each way of touching is found" {
  expect not is_accepted([(0, 0), (4, 4), (4, 0), (0, 4)])  // It crosses.
  expect not is_accepted([(0, 0), (4, 0), (4, 4), (2, 0), (0, 4)])  // A point lands on a segment.
  expect not is_accepted([(0, 0), (2, 2), (4, 0), (4, 4), (2, 2), (0, 4)])  // Two points meet.
  expect not is_accepted([(0, 0), (4, 0), (4, 0), (0, 4)])  // A point is repeated.
  expect not is_accepted([(0, 0), (4, 0), (0, 4), (0, 0)])  // The first point is.
  expect not is_accepted([(0, 0), (4, 0), (2, 0)])  // It's flat.
}

test "a miss by a hair is told from a hit, at the largest coordinates" {
  far = max_coordinate
  expect is_accepted([(-far, -far), (far, far - 1), (far, far), (far - 1, far - 1), (-far, far)])
  expect not is_accepted([(-far, -far), (far, far), (0, far), (far - 1, far - 1), (-far, far)])
}

test "a contact names the segments that touch" {
  contact = find_contact(points([(0, 0), (4, 4), (4, 0), (0, 4)])) else panic("it crosses")
  expect [contact.first.from, contact.second.from] == points([(0, 0), (4, 0)])
}

// The model walks along the outline, and looks for a place that it has been before. On a 4 by 4
// board, segments meet at a fraction of their length whose denominator is at most 18, so it only
// stops at those.
const steps = 12_252_240  // This is a multiple of 1 to 18.
const stops = fractions()

fn fractions() -> Set<Int> {
  var all = Set<Int>()
  for parts in 1..=18 {
    for part in 0..parts { all.add(part * steps / parts) }
  }

  all
}

fn revisits_a_place(outline: [Point]) -> Bool {
  var seen = Set<(Int, Int)>()
  for index, from in outline {
    to = outline[(index + 1) % outline.size]
    for stop in stops {
      place = (from.x * steps + (to.x - from.x) * stop, from.y * steps + (to.y - from.y) * stop)
      if seen.has(place) { return true }
      seen.add(place)
    }
  }

  false
}

test "it agrees with a walk along the outline" {
  var rng = random.new(1), accepted = 0
  for _ in 0..4000 {
    outline = List.filled_by(3 + rng.below(5), _ => Point { x: rng.below(4), y: rng.below(4) })
    is_simple = find_contact(outline) is none
    expect is_simple == not revisits_a_place(outline)
    if is_simple { accepted += 1 }
  }

  expect 500 < accepted < 3500
}

test "a single contact is found wherever it is in a long outline" {
  teeth = 40
  var comb = points([(0, 9), (0, 0), (2 * teeth, 0)])
  for x in reverse 1..=2 * teeth {
    comb.push(Point { x, y: if x % 2 == 0 { 9 } else { 1 } })
  }

  expect find_contact(comb) is none

  comb[4 + 2 * each(0..teeth)].y = 0
  expect find_contact(comb) is not none
}
