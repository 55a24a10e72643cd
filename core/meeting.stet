// Where two segments that clash meet, which proves that the check raises no false alarm.

part of outline

// A place that's `s` parts in `n` along one segment, and `t` parts along another.
spec data Meeting { s: Int, t: Int, n: Int }

// Whether a contact holds two of the outline's segments, which share a place besides their joint.
pub spec fn is_real(outline: [Point], contact: Contact) -> Bool {
  opaque

  segments = segments_of(outline)
  any late in 0..segments.size {
    any early in 0..late {
      contact.first == segments[early]
        and contact.second == segments[late]
        and any place: Meeting { touch_at(segments, early, late, place) }
    }
  }
}

spec fn touch_at(segments: [Segment], early: Int, late: Int, place: Meeting) -> Bool {
  Meeting { s, t, n } = place
  0 <= early < late < segments.size
    and meet_at(segments[early], s, segments[late], t, n)
    and not is_joint(segments.size, early, late, s, t, n)
}

proof fn clash_is_real(outline: [Point], early: Int, late: Int) {
  spec segments = segments_of(outline)

  require outline.size >= 3, clashes(segments_of(outline), early, late)

  claim is_real(outline, Contact { first: segments[early], second: segments[late] })

  prove touch_at(segments, early, late, place_of_clash(segments, early, late))
}

spec fn place_of_clash(segments: [Segment], early: Int, late: Int) -> Meeting {
  opaque

  claim if is_ring(segments) and clashes(segments, early, late) {
    touch_at(segments, early, late, result)
  }

  if not (0 <= early < late < segments.size) { return Meeting { s: 0, t: 0, n: 1 } }
  (a, b) = (segments[early], segments[late])
  if late == early + 1 { return place_of_fold(a, b) }
  if early == 0 and late == segments.size - 1 { return swapped(place_of_fold(b, a)) }
  if turn(a, b.from) == turn(a, b.to) { place_of_overlap(a, b) } else { place_of_crossing(a, b) }
}

spec fn swapped(place: Meeting) -> Meeting { Meeting { s: place.t, t: place.s, n: place.n } }

spec fn place_of_crossing(a: Segment, b: Segment) -> Meeting {
  opaque

  claim if straddles(a, b) and straddles(b, a) and turn(a, b.from) != turn(a, b.to) {
    meet_at(a, result.s, b, result.t, result.n)
  }

  (s, t, n) = (-turn(b, a.from), turn(a, b.from), turn(a, b.from) - turn(a, b.to))
  prove same_place(a, s, b, t, n) and same_place(a, -s, b, -t, -n)
  prove n - s == turn(b, a.to)
  if n > 0 { Meeting { s, t, n } } else { Meeting { s: -s, t: -t, n: -n } }
}

// Along one line, an end of one segment is on the other.
spec fn place_of_overlap(a: Segment, b: Segment) -> Meeting {
  opaque
  spec overlap =
    boxes_meet(a, b) and straddles(a, b) and straddles(b, a) and turn(a, b.from) == turn(a, b.to)
  claim if overlap { meet_at(a, result.s, b, result.t, result.n) }

  prove if overlap { turn(b, a.from) == turn(b, a.to) }
  prove if overlap { is_on(a, b.from) or is_on(a, b.to) or is_on(b, a.from) } by {
    an_end_is_shared(a, b)
  }

  if is_on(a, b.from) { return place_of_end(a, b, true) }
  if is_on(a, b.to) { place_of_end(a, b, false) } else { swapped(place_of_end(b, a, true)) }
}

proof fn an_end_is_shared(a: Segment, b: Segment) {
  require boxes_meet(a, b),
    turn(a, b.from) == 0,
    turn(a, b.to) == 0,
    turn(b, a.from) == 0,
    turn(b, a.to) == 0
  claim is_on(a, b.from) or is_on(a, b.to) or is_on(b, a.from)

  // On a line, each of these ends is in the other segment's box if one of its coordinates is.
  one_axis_decides(a, b.from)
  one_axis_decides(a, b.to)
  one_axis_decides(b, a.from)
}

proof fn one_axis_decides(line: Segment, point: Point) {
  require turn(line, point) == 0
  claim if line.from.x != line.to.x and is_between(line.from.x, point.x, line.to.x) {
    is_on(line, point)
  }

  claim if line.from.y != line.to.y and is_between(line.from.y, point.y, line.to.y) {
    is_on(line, point)
  }
}

// The far end of the shorter segment is on the longer one.
spec fn place_of_fold(a: Segment, b: Segment) -> Meeting {
  opaque

  claim if a.to == b.from and folds(a, b) {
    meet_at(a, result.s, b, result.t, result.n) and (result.s == 0 or result.t == result.n)
  }

  prove if a.to == b.from and folds(a, b) { is_on(a, b.to) or is_on(b, a.from) } by {
    one_is_shorter(a.from.x - a.to.x, a.from.y - a.to.y, b.to.x - a.to.x, b.to.y - a.to.y)
  }

  if is_on(a, b.to) { place_of_end(a, b, false) } else { swapped(place_of_end(b, a, true)) }
}

proof fn one_is_shorter(x: Int, y: Int, u: Int, v: Int) {
  require x * v == y * u, x * u + y * v >= 0
  claim (is_between(0, u, x) and is_between(0, v, y))
    or (is_between(0, x, u) and is_between(0, y, v))
}

// Where b's start, or else its end, is on `a`.
spec fn place_of_end(a: Segment, b: Segment, is_start: Bool) -> Meeting {
  opaque

  claim result.t == if is_start { 0 } else { result.n }
  claim if is_on(a, if is_start { b.from } else { b.to }) {
    meet_at(a, result.s, b, result.t, result.n)
  }

  end = if is_start { b.from } else { b.to }
  (s, n) = if a.from.x != a.to.x {
    ((end.x - a.from.x).abs(), (a.to.x - a.from.x).abs())
  } else {
    ((end.y - a.from.y).abs(), max((a.to.y - a.from.y).abs(), 1))
  }

  Meeting { s, t: if is_start { 0 } else { n }, n }
}

spec fn is_on(segment: Segment, point: Point) -> Bool {
  turn(segment, point) == 0
    and is_between(segment.from.x, point.x, segment.to.x)
    and is_between(segment.from.y, point.y, segment.to.y)
}

spec fn is_between(from: Int, middle: Int, to: Int) -> Bool {
  min(from, to) <= middle <= max(from, to)
}
