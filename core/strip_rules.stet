// The proof that the search by strips never parts two segments from the place where they clash.

part of outline

spec fn are_among(group: [Size], segments: [Segment]) -> Bool {
  every index in group { index < segments.size }
}

spec fn are_apart(segments: [Segment], a: Int, b: Int) -> Bool {
  not clashes(segments, a, b) and not clashes(segments, b, a)
}

spec fn is_clear(segments: [Segment], group: [Size], strip: Strip) -> Bool {
  every early in group {
    every late in group { not clash_within(segments, early, late, strip) }
  }
}

// Whether two segments clash, and the place where they do is in the strip.
spec fn clash_within(segments: [Segment], early: Int, late: Int, strip: Strip) -> Bool {
  opaque

  claim if result { clashes(segments, early, late) }

  Meeting { s, n, .. } = place_of_clash(segments, early, late)
  clashes(segments, early, late)
    and n * strip.left <= station_along(segments[early], s, n) <= n * strip.right
}

spec fn station_of(point: Point) -> Int { point.x * (1 << 31) + point.y }
spec fn left_end(segment: Segment) -> Int { min(station_of(segment.from), station_of(segment.to)) }
spec fn right_end(segment: Segment) -> Int { max(station_of(segment.from), station_of(segment.to)) }
spec fn run_of(segment: Segment) -> Int { station_of(segment.to) - station_of(segment.from) }

spec fn spans(segment: Segment, strip: Strip) -> Bool {
  left_end(segment) <= strip.left and strip.right <= right_end(segment)
}

spec fn enters(segment: Segment, strip: Strip) -> Bool {
  left_end(segment) <= strip.right and strip.left <= right_end(segment)
}

spec fn height_over(line: Segment, point: Point) -> Int {
  if run_of(line) > 0 { turn(line, point) } else { -turn(line, point) }
}

spec fn lies_under(a: Segment, b: Segment) -> Bool {
  opaque

  claim if a == b and run_of(a) != 0 { result }

  (run_of(b) != 0 and height_over(b, a.from) <= 0 and height_over(b, a.to) <= 0)
    or (run_of(a) != 0 and height_over(a, b.from) >= 0 and height_over(a, b.to) >= 0)
}

// These two measure the place that's `s` parts in `n` along a segment, and multiply by `n`.
spec fn station_along(segment: Segment, s: Int, n: Int) -> Int {
  (n - s) * station_of(segment.from) + s * station_of(segment.to)
}

spec fn turn_along(line: Segment, segment: Segment, s: Int, n: Int) -> Int {
  (n - s) * turn(line, segment.from) + s * turn(line, segment.to)
}

proof fn clash_stays_within(segments: [Segment], early: Int, late: Int, strip: Strip) {
  require is_ring(segments), 0 <= early < segments.size
  require strip.left <= left_end(segments[early]), right_end(segments[early]) <= strip.right
  claim if clashes(segments, early, late) { clash_within(segments, early, late, strip) }

  if clashes(segments, early, late) {
    Meeting { s, n, .. } = place_of_clash(segments, early, late)
    between(station_of(segments[early].from), station_of(segments[early].to), s, n)
  }
}

proof fn cut_parts_no_clash(
  segments: [Segment],
  group: [Size],
  strip: Strip,
  cut: Int,
  in_left: [Size],
  in_right: [Size],
) {
  require is_ring(segments), are_among(group, segments), strip.left < cut < strip.right

  spec left = Strip { ..strip, right: cut }
  spec right = Strip { ..strip, left: cut }

  require every index in group {
    if enters(segments[index], left) { in_left.has(index) }
  }

  require every index in group {
    if enters(segments[index], right) { in_right.has(index) }
  }

  claim if is_clear(segments, in_left, left) and is_clear(segments, in_right, right) {
    is_clear(segments, group, strip)
  }

  prove every early in group {
    every late in group {
      if clash_within(segments, early, late, strip) {
        keeps_clash(segments, early, late, in_left, left)
          or keeps_clash(segments, early, late, in_right, right)
      }
    }
  } by {
    // The place is in one half or the other.
    prove clash_within(segments, early, late, left) or clash_within(segments, early, late, right)

    // Whichever half has the place, both segments enter it.
    both_enter(segments, early, late, left)
    both_enter(segments, early, late, right)
  }
}

spec fn keeps_clash(
  segments: [Segment],
  early: Size,
  late: Size,
  group: [Size],
  strip: Strip,
) -> Bool {
  group.has(early) and group.has(late) and clash_within(segments, early, late, strip)
}

proof fn both_enter(segments: [Segment], early: Int, late: Int, strip: Strip) {
  require is_ring(segments)
  claim if clash_within(segments, early, late, strip) {
    enters(segments[early], strip) and enters(segments[late], strip)
  }

  if clash_within(segments, early, late, strip) {
    (a, b) = (segments[early], segments[late])
    Meeting { s, t, n } = place_of_clash(segments, early, late)
    place_enters(a, s, n, strip)
    place_enters(b, t, n, strip)
  }
}

proof fn place_enters(segment: Segment, s: Int, n: Int, strip: Strip) {
  require n > 0, 0 <= s <= n, n * strip.left <= station_along(segment, s, n) <= n * strip.right
  claim enters(segment, strip)
}

proof fn divider_parts_no_clash(
  segments: [Segment],
  group: [Size],
  strip: Strip,
  divider: Size,
  over: [Size],
  under: [Size],
) {
  require is_ring(segments), are_among(group, segments), strip.left < strip.right
  require divider < segments.size, spans(segments[divider], strip)
  require every index in group { are_apart(segments, divider, index) }
  require every index in group {
    lies_under(segments[index], segments[divider]) or over.has(index)
  }

  require every index in group {
    lies_under(segments[divider], segments[index]) or under.has(index)
  }

  claim if is_clear(segments, over, strip) and is_clear(segments, under, strip) {
    is_clear(segments, group, strip)
  }

  prove every early in group {
    every late in group {
      if clash_within(segments, early, late, strip) {
        keeps_clash(segments, early, late, over, strip)
          or keeps_clash(segments, early, late, under, strip)
      }
    }
  } by {
    both_reach_one_side(segments, early, late, strip, divider)
  }
}

// The place of a clash is over the divider or under it, since the divider clashes with neither.
proof fn both_reach_one_side(
  segments: [Segment],
  early: Int,
  late: Int,
  strip: Strip,
  divider: Int,
) {
  require is_ring(segments), clash_within(segments, early, late, strip), strip.left < strip.right
  require 0 <= divider < segments.size, spans(segments[divider], strip)
  require are_apart(segments, divider, early), are_apart(segments, divider, late)

  spec a = segments[early]
  spec b = segments[late]
  spec line = segments[divider]
  claim (not lies_under(a, line) and not lies_under(b, line))
    or (not lies_under(line, a) and not lies_under(line, b))

  Meeting { s, t, n } = place_of_clash(segments, early, late)
  prove meet_at(a, s, b, t, n)
  measures_agree(line, a, s, b, t, n)

  // The divider spans the strip, and so it reaches the place's station.
  prove is_beside(line, a, s, n) and is_beside(line, b, t, n)
  place_is_on_its_side(line, a, s, n)
  place_is_on_its_side(line, b, t, n)
  if turn_along(line, a, s, n) == 0 {
    only_a_neighbor_touches(segments, divider, early, s, n)
    only_a_neighbor_touches(segments, divider, late, t, n)
  }
}

proof fn measures_agree(line: Segment, a: Segment, s: Int, b: Segment, t: Int, n: Int) {
  require same_place(a, s, b, t, n)
  claim station_along(a, s, n) == station_along(b, t, n)
  claim turn_along(line, a, s, n) == turn_along(line, b, t, n)
}

// Whether a place on a segment is straight over or under some part of `line`, or on it.
spec fn is_beside(line: Segment, segment: Segment, s: Int, n: Int) -> Bool {
  n > 0
    and 0 <= s <= n
    and run_of(line) != 0
    and n * left_end(line) <= station_along(segment, s, n) <= n * right_end(line)
}

proof fn place_is_on_its_side(line: Segment, segment: Segment, s: Int, n: Int) {
  require is_beside(line, segment, s, n)

  spec height = if run_of(line) > 0 {
    turn_along(line, segment, s, n)
  } else {
    -turn_along(line, segment, s, n)
  }

  claim if lies_under(segment, line) { height <= 0 }
  claim if lies_under(line, segment) { height >= 0 }

  // If both of the segment's ends are on one side of the line, so is the place. A caller's release
  // needs this step, though our own proof doesn't.
  signs_agree(
    n - s,
    s,
    turn(line, segment.from),
    turn(line, segment.to),
    1,
    turn_along(line, segment, s, n),
  )

  // The place is as far over the line as the line is under it.
  before = station_along(segment, s, n) - n * station_of(line.from)
  after = n * station_of(line.to) - station_along(segment, s, n)
  signs_agree(
    after,
    before,
    turn(segment, line.from),
    turn(segment, line.to),
    -run_of(segment),
    turn_along(line, segment, s, n),
  )
}

// If two weights have the same sign, and so do what they weigh, that settles the sign of `x`.
proof fn signs_agree(j: Int, k: Int, a: Int, b: Int, scale: Int, x: Int) {
  require j * a + k * b == scale * x

  spec is_rising = (min(j, k) >= 0 and min(a, b) >= 0) or (max(j, k) <= 0 and max(a, b) <= 0)
  spec is_falling = (min(j, k) >= 0 and max(a, b) <= 0) or (max(j, k) <= 0 and min(a, b) >= 0)
  claim if (scale > 0 and is_rising) or (scale < 0 and is_falling) { x >= 0 }
  claim if (scale < 0 and is_rising) or (scale > 0 and is_falling) { x <= 0 }
}

// A segment that touches the divider without a clash is joined to it there. Each end has only one.
proof fn only_a_neighbor_touches(segments: [Segment], divider: Int, index: Int, s: Int, n: Int) {
  require is_ring(segments), 0 <= divider < segments.size, 0 <= index < segments.size

  spec line = segments[divider]
  spec segment = segments[index]
  spec at = station_along(segment, s, n)

  require index != divider, are_apart(segments, divider, index)
  require is_beside(line, segment, s, n), turn_along(line, segment, s, n) == 0

  claim (is_next(segments.size, index, divider) and at == n * station_of(line.from))
    or (is_next(segments.size, divider, index) and at == n * station_of(line.to))

  place = place_on_line(line, segment, s, n)
  if index < divider {
    meeting_is_at_joint(segments, index, divider, place.s, place.t, place.n)
  } else {
    meeting_is_at_joint(segments, divider, index, place.t, place.s, place.n)
  }
}

spec fn is_next(count: Int, first: Int, second: Int) -> Bool {
  second == if first + 1 < count { first + 1 } else { 0 }
}

// A place on `segment` that's neither over nor under `line`, as a place on both.
spec fn place_on_line(line: Segment, segment: Segment, s: Int, n: Int) -> Meeting {
  opaque
  spec at = station_along(segment, s, n)
  claim if is_beside(line, segment, s, n) and turn_along(line, segment, s, n) == 0 {
    meet_at(segment, result.s, line, result.t, result.n)
      and (result.t != 0 or at == n * station_of(line.from))
      and (result.t != result.n or at == n * station_of(line.to))
  }

  (run, t) = (run_of(line), station_along(segment, s, n) - n * station_of(line.from))
  prove if turn_along(line, segment, s, n) == 0 { same_place(segment, s * run, line, t, n * run) }
  if run > 0 {
    Meeting { s: s * run, t, n: n * run }
  } else {
    Meeting { s: -s * run, t: -t, n: -n * run }
  }
}
