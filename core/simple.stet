// What it means for an outline to be simple, and the proof that such an outline never meets itself.

part of outline

pub spec fn is_simple(outline: [Point]) -> Bool {
  opaque

  every late in 0..outline.size {
    every early in 0..late { not clashes(segments_of(outline), early, late) }
  }
}

spec fn segments_of(outline: [Point]) -> [Segment] {
  range_list(0, outline.size).map(index => {
    Segment {
      from: outline[index],
      to: outline[if index + 1 < outline.size { index + 1 } else { 0 }],
    }
  })
}

spec fn clashes(segments: [Segment], early: Int, late: Int) -> Bool {
  if not (0 <= early < late < segments.size) { return false }
  (a, b) = (segments[early], segments[late])
  if not boxes_meet(a, b) { return false }
  if late == early + 1 { return folds(a, b) }
  if early == 0 and late == segments.size - 1 { return folds(b, a) }
  straddles(a, b) and straddles(b, a)
}

spec fn turn(line: Segment, point: Point) -> Int {
  (line.to.x - line.from.x) * (point.y - line.from.y)
    - (line.to.y - line.from.y) * (point.x - line.from.x)
}

spec fn straddles(line: Segment, other: Segment) -> Bool {
  (from, to) = (turn(line, other.from), turn(line, other.to))
  min(from, to) <= 0 <= max(from, to)
}

spec fn folds(a: Segment, b: Segment) -> Bool {
  turn(a, b.to) == 0
    and (a.to.x - a.from.x) * (b.to.x - a.to.x) + (a.to.y - a.from.y) * (b.to.y - a.to.y) <= 0
}

spec fn boxes_meet(a: Segment, b: Segment) -> Bool {
  min(a.from.x, a.to.x) <= max(b.from.x, b.to.x)
    and min(b.from.x, b.to.x) <= max(a.from.x, a.to.x)
    and min(a.from.y, a.to.y) <= max(b.from.y, b.to.y)
    and min(b.from.y, b.to.y) <= max(a.from.y, a.to.y)
}

spec fn holds(bounds: Bounds, segment: Segment) -> Bool {
  bounds.left <= min(segment.from.x, segment.to.x)
    and max(segment.from.x, segment.to.x) <= bounds.right
    and bounds.bottom <= min(segment.from.y, segment.to.y)
    and max(segment.from.y, segment.to.y) <= bounds.top
}

// The harm, in words that share nothing with the check. Go `s` parts in `n` along one segment, and
// `t` parts along another, stopping short of their ends, which are the next segments' starts.
// You're never at the same place. Fractions are enough, since segments between lattice points that
// meet do so at one.
pub proof fn never_meets_itself(outline: [Point], early: Int, late: Int, s: Int, t: Int, n: Int) {
  require is_simple(outline),
    outline.size >= 3,
    0 <= early < late < outline.size,
    0 <= s < n,
    0 <= t < n
  claim not same_place(segments_of(outline)[early], s, segments_of(outline)[late], t, n)

  spec segments = segments_of(outline)
  if same_place(segments[early], s, segments[late], t, n) {
    meeting_is_at_joint(segments, early, late, s, t, n)
  }
}

// Each segment ends where the next one starts.
spec fn is_ring(segments: [Segment]) -> Bool {
  segments.size >= 3
    and segments[segments.size - 1].to == segments[0].from
    and every index in 1..segments.size { segments[index - 1].to == segments[index].from }
}

// Whether `s` and `t` only name the end of one segment and the start of the next.
spec fn is_joint(count: Int, early: Int, late: Int, s: Int, t: Int, n: Int) -> Bool {
  (late == early + 1 and s == n and t == 0)
    or (early == 0 and late == count - 1 and s == 0 and t == n)
}

proof fn meeting_is_at_joint(segments: [Segment], early: Int, late: Int, s: Int, t: Int, n: Int) {
  require is_ring(segments), 0 <= early < late < segments.size, not clashes(segments, early, late)
  require meet_at(segments[early], s, segments[late], t, n)
  claim is_joint(segments.size, early, late, s, t, n)

  // The place is in both segments' boxes.
  (a, b) = (segments[early], segments[late])
  between(a.from.x, a.to.x, s, n)
  between(a.from.y, a.to.y, s, n)
  between(b.from.x, b.to.x, t, n)
  between(b.from.y, b.to.y, t, n)
  prove boxes_meet(a, b)

  // Each straddles the other's line. If they're joined somewhere else, one folds back.
  meeting_straddles(a, s, b, t, n)
  meeting_straddles(b, t, a, s, n)
  if a.to == b.from { meeting_folds(a, s, b, t, n) }
  if b.to == a.from { meeting_folds(b, t, a, s, n) }
}

spec fn meet_at(a: Segment, s: Int, b: Segment, t: Int, n: Int) -> Bool {
  n > 0 and 0 <= s <= n and 0 <= t <= n and same_place(a, s, b, t, n)
}

spec fn same_place(a: Segment, s: Int, b: Segment, t: Int, n: Int) -> Bool {
  (n - s) * a.from.x + s * a.to.x == (n - t) * b.from.x + t * b.to.x
    and (n - s) * a.from.y + s * a.to.y == (n - t) * b.from.y + t * b.to.y
}

proof fn between(from: Int, to: Int, s: Int, n: Int) {
  require 0 <= s <= n
  claim n * min(from, to) <= (n - s) * from + s * to <= n * max(from, to)
}

proof fn meeting_straddles(a: Segment, s: Int, b: Segment, t: Int, n: Int) {
  require meet_at(a, s, b, t, n)
  claim straddles(a, b)

  prove (n - t) * turn(a, b.from) + t * turn(a, b.to) == 0
}

proof fn meeting_folds(a: Segment, s: Int, b: Segment, t: Int, n: Int) {
  require a.to == b.from, meet_at(a, s, b, t, n)
  claim folds(a, b) or (s == n and t == 0)

  if s == n and t == 0 { return }
  opposed(a.to.x - a.from.x, a.to.y - a.from.y, b.to.x - a.to.x, b.to.y - a.to.y, n - s, t)
}

// If some of (x, y) is canceled by some of (u, v), they point opposite ways along one line.
proof fn opposed(x: Int, y: Int, u: Int, v: Int, k: Int, t: Int) {
  require k >= 0, t >= 0, k + t > 0, k * x + t * u == 0, k * y + t * v == 0
  claim x * v == y * u and x * u + y * v <= 0
}
