// A search for a clash that takes about n log^2 n steps, however tightly the outline is packed.
//
// It cuts the plane into upright strips. A segment that spans a strip, and clashes with nothing
// there, parts the others into those over it and those under it, which can't meet in that strip.

part of outline

// How far across the plane a point is. The strips lean by a hair, so that no two points in range
// are equally far across, and so no segment is upright.
fn station(point: Point) -> Int { point.x * (1 << 31) + point.y }

// A range of stations, with both of its ends.
data Strip { left: Int, right: Int }

fn Segment.strip(self) -> Strip {
  Strip { left: min(station(@from), station(@to)), right: max(station(@from), station(@to)) }
}

fn Strip.holds(self, other: Strip) -> Bool { @left <= other.left and other.right <= @right }
fn Strip.meets(self, other: Strip) -> Bool { @left <= other.right and other.left <= @right }

// Positive if the point is over the segment's line, and negative if it's under it.
fn Segment.height(self, point: Point) -> Int {
  if station(@from) < station(@to) { @side(point) } else { -@side(point) }
}

// Whether this segment stays at or under the other, at every station that they share.
fn Segment.is_under(self, other: Segment) -> Bool {
  claim result == lies_under(self, other)

  (other.has_length() and other.height(@from) <= 0 and other.height(@to) <= 0)
    or (@has_length() and @height(other.from) >= 0 and @height(other.to) >= 0)
}

fn Segment.has_length(self) -> Bool { station(@from) != station(@to) }

// Looks for a clash between any two segments of a group.
fn find_clash_by_strips(segments: [Segment], group: [Size]) -> (Size, Size)? {
  proved require is_ring(segments), are_among(group, segments)
  proved require every segment in segments { is_in_range(segment.from) and is_in_range(segment.to) }
  claim if result is some((early, late)) { clashes(segments, early, late) }
  claim if result is none {
    every early in group {
      every late in group { not clashes(segments, early, late) }
    }
  }

  farthest = station(Point { x: max_coordinate, y: max_coordinate })
  everywhere = Strip { left: -farthest, right: farthest }
  prove every early in group {
    every late in group {
      if clashes(segments, early, late) { clash_within(segments, early, late, everywhere) }
    }
  } by {
    clash_stays_within(segments, early, late, everywhere)
  }

  search_strip(segments, group, everywhere)
}

// Up to this many segments, it's quickest to try every pair.
const few_segments = 32

fn search_strip(segments: [Segment], group: [Size], strip: Strip) -> (Size, Size)? {
  proved require is_ring(segments), are_among(group, segments), strip.left < strip.right
  decreases group.size + strip.right - strip.left
  claim terminates
  claim if result is some((early, late)) { clashes(segments, early, late) }
  claim if result is none { is_clear(segments, group, strip) }

  if group.size <= few_segments { return try_every_pair(segments, group) }

  if middle_divider(segments, group, strip) is some(divider) {
    if find_clash_with(segments, divider, group) is some(pair) { return pair }
    over = group.filter(index => not segments[index].is_under(segments[divider]))
    under = group.filter(index => not segments[divider].is_under(segments[index]))
    proof divider_parts_no_clash(segments, group, strip, divider, over, under)

    // allow(deep-input): each call halves the segments that span the strip, or that start in it.
    return search_strip(segments, under, strip) else search_strip(segments, over, strip)
  }

  // With no station to cut at, these segments only touch the strip's sides. Each side has one
  // point of the lattice at most, so there's a clash among the first few.
  cut = middle_station(segments, group, strip) else return try_every_pair(segments, group)
  (left, right) = (Strip { ..strip, right: cut }, Strip { ..strip, left: cut })
  in_left = group.filter(index => segments[index].strip().meets(left))
  in_right = group.filter(index => segments[index].strip().meets(right))
  proof cut_parts_no_clash(segments, group, strip, cut, in_left, in_right)
  search_strip(segments, in_left, left) else search_strip(segments, in_right, right)
}

// Of the segments that span a strip, the one that has half of the others under it.
fn middle_divider(segments: [Segment], group: [Size], strip: Strip) -> Size? {
  proved require are_among(group, segments)
  claim if result is some(divider) { group.has(divider) and spans(segments[divider], strip) }

  var spanning = group.filter(index => segments[index].strip().holds(strip))
  if spanning.is_empty() { return none }
  spanning.sort_with((a, b) => not segments[b].is_under(segments[a]))
  spanning[spanning.size / 2]
}

// The median of the stations inside a strip at which a segment starts.
fn middle_station(segments: [Segment], group: [Size], strip: Strip) -> Int? {
  claim if result is some(cut) { strip.left < cut < strip.right }

  var stations = group.map(index => station(segments[index].from))
  stations.retain(at => strip.left < at < strip.right)
  if stations.is_empty() { return none }
  half = stations.size / 2
  sorted.select_nth(edit stations, half, (a, b) => a < b)
  stations[half]
}

fn try_every_pair(segments: [Segment], group: [Size]) -> (Size, Size)? {
  proved require are_among(group, segments)
  claim if result is some((early, late)) { clashes(segments, early, late) }
  claim if result is none {
    every early in group {
      every late in group { not clashes(segments, early, late) }
    }
  }

  for done, index in group {
    if find_clash_with(segments, index, group[..done]) is some(pair) { return pair }
  }

  none
}

fn find_clash_with(segments: [Segment], index: Size, others: [Size]) -> (Size, Size)? {
  proved require index < segments.size, are_among(others, segments)
  claim if result is some((early, late)) { clashes(segments, early, late) }
  claim if result is none {
    every other in others { are_apart(segments, index, other) }
  }

  for other in others {
    (early, late) = (min(index, other), max(index, other))
    if early < late and clash(segments, early, late) { return (early, late) }
  }

  none
}
