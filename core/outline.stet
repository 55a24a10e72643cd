// Finds where a closed outline touches or crosses itself, in exact arithmetic.

part meeting, simple, strip_rules, strips

import sorted
import ./lattice { Point }

// The largest coordinate for which the products below fit in an Int.
pub const max_coordinate = 1_000_000_000

pub fn is_in_range(point: Point) -> Bool {
  -max_coordinate <= point.x <= max_coordinate and -max_coordinate <= point.y <= max_coordinate
}

// The next index around a ring of `count` things.
pub fn following(index: Size, count: Size) -> Size {
  if index + 1 < count { index + 1 } else { 0 }
}

pub data Segment { from: Point, to: Point }

// A box includes its border.
pub data Bounds { left: Int, bottom: Int, right: Int, top: Int }

pub fn Bounds.of(point: Point) -> Bounds {
  Bounds { left: point.x, bottom: point.y, right: point.x, top: point.y }
}

pub fn Bounds.joined(self, other: Bounds) -> Bounds {
  Bounds {
    left: min(@left, other.left),
    bottom: min(@bottom, other.bottom),
    right: max(@right, other.right),
    top: max(@top, other.top),
  }
}

fn Bounds.meets(self, other: Bounds) -> Bool {
  @left <= other.right and other.left <= @right and @bottom <= other.top and other.bottom <= @top
}

fn Segment.bounds(self) -> Bounds { Bounds.of(@from).joined(Bounds.of(@to)) }

// Positive if the point is on the segment's left, negative on its right, and 0 on its line.
fn Segment.side(self, point: Point) -> Int {
  (@to.x - @from.x) * (point.y - @from.y) - (@to.y - @from.y) * (point.x - @from.x)
}

// Whether all of the other segment is on one side of this one's line.
fn Segment.clears(self, other: Segment) -> Bool {
  (from, to) = (@side(other.from), @side(other.to))
  (from > 0 and to > 0) or (from < 0 and to < 0)
}

// Whether the next segment runs back along this one, or either has no length.
fn Segment.is_retraced_by(self, next: Segment) -> Bool {
  onward = (@to.x - @from.x) * (next.to.x - @to.x) + (@to.y - @from.y) * (next.to.y - @to.y)
  @side(next.to) == 0 and onward <= 0
}

// Consecutive segments have to share their joint, and no others may share anything.
fn clash(segments: [Segment], early: Size, late: Size) -> Bool {
  proved require early < late < segments.size
  claim result == clashes(segments, early, late)

  if not segments[early].bounds().meets(segments[late].bounds()) { return false }
  if late == early + 1 { return segments[early].is_retraced_by(segments[late]) }
  if early == 0 and late == segments.size - 1 { return segments[late].is_retraced_by(segments[0]) }
  not segments[early].clears(segments[late]) and not segments[late].clears(segments[early])
}

// Two segments of an outline that touch where they shouldn't.
pub data Contact { first: Segment, second: Segment }

// The outline's last point is joined to its first.
pub fn find_contact(outline: [Point]) -> Contact? {
  require outline.size >= 3, outline.all(is_in_range)
  claim (result is none) == is_simple(outline)
  claim if result is some(contact) { is_real(outline, contact) }

  segments = List.filled_by(outline.size, index => {
    Segment { from: outline[index], to: outline[following(index, outline.size)] }
  })

  everything: List<Size> = List.filled_by(segments.size, index => index)
  var budget = box_tests_per_segment * segments.size
  found = find_clash(segments, 0, segments.size, everything, edit budget) catch OverBudget {} {
    find_clash_by_strips(segments, everything)
  }

  (early, late) = try found
  proof clash_is_real(outline, early, late)
  Contact { first: segments[early], second: segments[late] }
}

// Most outlines need under 100. This many take about as long as a search by strips, which is slower
// on those, but takes much the same time on any shape.
const box_tests_per_segment = 500

type OverBudget {}

// Looks for a clash between a segment in start..end and a later one among the candidates.
//
// A stretch of most outlines stays in a small box, which few other segments enter. So halving the
// stretch and dropping the candidates outside its box takes about n log n steps in all. In a spiral
// or a slanting comb it would take n squared, so it gives up when it has tested `budget` boxes.
fn find_clash(
  segments: [Segment],
  start: Size,
  end: Size,
  candidates: [Size],
  edit budget: Int,
) -> (Size, Size)? fails OverBudget {
  proved require start < end <= segments.size, every late in candidates { late < segments.size }
  decreases end - start
  claim terminates
  claim if succeeds and result is some((early, late)) {
    early < late < segments.size and clashes(segments, early, late)
  }

  claim if succeeds and result is none {
    every early in start..end {
      every late in candidates { not clashes(segments, early, late) }
    }
  }

  if candidates.size > budget { fail OverBudget {} }
  budget -= candidates.size

  var bounds = segments[start].bounds()
  for index in start + 1..end {
    invariant every done in start..index { holds(bounds, segments[done]) }

    bounds = bounds.joined(segments[index].bounds())
  }

  near = candidates.filter(late => late > start and bounds.meets(segments[late].bounds()))

  if end - start == 1 {
    for late in near {
      if clash(segments, start, late) { return (start, late) }
    }

    return none
  }

  middle = start + (end - start) / 2

  // allow(deep-input): each call halves the stretch, so the depth is its logarithm.
  find_clash(segments, start, middle, near, edit budget)
    else find_clash(segments, middle, end, near, edit budget)
}
