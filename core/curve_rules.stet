// What it means for straight lines to follow a curve, and the proof that a flattened curve's do.

part of curves

// With n lines, each stays close to its own nth of the curve.
spec fn follows(points: [Point], curve: Curve, grid: Grid) -> Bool {
  points.size >= 2 and every step in 0..points.size - 1 {
    stays_close(points[step], points[step + 1], curve, grid, step, points.size - 1)
  }
}

// Go `s` parts in `m` along the line, and as far through its span of the curve's parameter. The two
// places are within 9 steps in the plane. That pairs off all of the line with all of the span.
spec fn stays_close(
  from: Point,
  to: Point,
  curve: Curve,
  grid: Grid,
  step: Int,
  count: Int,
) -> Bool {
  every s: Int {
    every m: Int {
      if 0 <= s <= m and m > 0 { is_close_at(from, to, curve, grid, step, count, s, m) }
    }
  }
}

// All lengths here are multiplied by `whole`, to keep them in whole numbers.
spec fn is_close_at(
  from: Point,
  to: Point,
  curve: Curve,
  grid: Grid,
  step: Int,
  count: Int,
  s: Int,
  m: Int,
) -> Bool {
  whole = cubed(count * m)
  x = bezier(xs_of(curve), step * m + s, count * m)
    - cubed(count) * m * m * ((m - s) * from.x + s * to.x)
  y = bezier(ys_of(curve), step * m + s, count * m)
    - cubed(count) * m * m * ((m - s) * from.y + s * to.y)
  squared_length(grid.lean, x, y) <= 81 * whole * whole
}

// One coordinate of a curve's four points.
spec data Cubic { a: Int, b: Int, c: Int, d: Int }

spec fn xs_of(curve: Curve) -> Cubic {
  Cubic { a: curve.from.x, b: curve.from_handle.x, c: curve.to_handle.x, d: curve.to.x }
}

spec fn ys_of(curve: Curve) -> Cubic {
  Cubic { a: curve.from.y, b: curve.from_handle.y, c: curve.to_handle.y, d: curve.to.y }
}

// Bernstein's formula at t parts in n, times n cubed.
spec fn bezier(cubic: Cubic, t: Int, n: Int) -> Int {
  u = n - t
  cubed(u) * cubic.a + 3 * u * u * t * cubic.b + 3 * u * t * t * cubic.c + cubed(t) * cubic.d
}

spec fn cubed(n: Int) -> Int { n * n * n }

// By the law of cosines, since the lattice's axes are at 90 or 60 degrees.
spec fn squared_length(lean: Int, x: Int, y: Int) -> Int { x * x + lean * x * y + y * y }

spec fn is_rounded(rounded: Int, cubic: Cubic, step: Int, count: Int) -> Bool {
  -cubed(count) <= 2 * (cubed(count) * rounded - bezier(cubic, step, count)) <= cubed(count)
}

spec fn is_sample(point: Point, curve: Curve, step: Int, count: Int) -> Bool {
  is_rounded(point.x, xs_of(curve), step, count) and is_rounded(point.y, ys_of(curve), step, count)
}

spec fn early_bend(cubic: Cubic) -> Int { cubic.a - 2 * cubic.b + cubic.c }
spec fn late_bend(cubic: Cubic) -> Int { cubic.b - 2 * cubic.c + cubic.d }

spec fn is_fine_enough(curve: Curve, grid: Grid, count: Int) -> Bool {
  (xs, ys) = (xs_of(curve), ys_of(curve))
  most = 1024 * count * count * count * count
  9 * squared_length(grid.lean, early_bend(xs), early_bend(ys)) <= most
    and 9 * squared_length(grid.lean, late_bend(xs), late_bend(ys)) <= most
}

proof fn dedup_keeps_start(points: [Point]) {
  require points.size > 0
  decreases points.size
  claim points.deduped()[0] == points[0]

  // A later point is either dropped or added at the end.
  if points.size > 1 { dedup_keeps_start(points[..points.size - 1]) }
}

proof fn line_stays_close(from: Point, to: Point, curve: Curve, grid: Grid, step: Int, count: Int) {
  require 0 <= step < count, is_fine_enough(curve, grid, count)
  require is_sample(from, curve, step, count), is_sample(to, curve, step + 1, count)
  claim stays_close(from, to, curve, grid, step, count)

  prove every s: Int {
    every m: Int {
      if 0 <= s <= m and m > 0 { is_close_at(from, to, curve, grid, step, count, s, m) }
    }
  } by {
    if 0 <= s <= m and m > 0 { spot_is_close(from, to, curve, grid, step, count, s, m) }
  }
}

// The gap is the curve's sag from its exact chord, which is 8 steps at most, less the line's drift
// from that chord by rounding, which is under 1.
proof fn spot_is_close(
  from: Point,
  to: Point,
  curve: Curve,
  grid: Grid,
  step: Int,
  count: Int,
  s: Int,
  m: Int,
) {
  require 0 <= step < count, 0 <= s <= m, m > 0, is_fine_enough(curve, grid, count)
  require is_sample(from, curve, step, count), is_sample(to, curve, step + 1, count)
  claim is_close_at(from, to, curve, grid, step, count, s, m)

  (xs, ys, whole) = (xs_of(curve), ys_of(curve), cubed(count * m))
  (sag_x, sag_y) = (sag(xs, step, count, s, m), sag(ys, step, count, s, m))
  drift_x = drift(from.x, to.x, xs, step, count, s, m)
  drift_y = drift(from.y, to.y, ys, step, count, s, m)
  gap_splits(from.x, to.x, xs, step, count, s, m)
  gap_splits(from.y, to.y, ys, step, count, s, m)
  sag_is_small(xs, ys, grid.lean, step, count, s, m)
  drift_is_small(from.x, to.x, xs, step, count, s, m)
  drift_is_small(from.y, to.y, ys, step, count, s, m)
  half_steps_are_short(grid.lean, drift_x, drift_y, whole)
  lengths_add(grid.lean, sag_x, sag_y, drift_x, drift_y, whole)
}

// A cubic leaves its chord by its second derivative at the mean of the three parameters.
spec fn sag(cubic: Cubic, step: Int, count: Int, s: Int, m: Int) -> Int {
  opaque

  late = 3 * step * m + m + s
  -(s * (m - s)) * ((3 * count * m - late) * early_bend(cubic) + late * late_bend(cubic))
}

spec fn drift(from: Int, to: Int, cubic: Cubic, step: Int, count: Int, s: Int, m: Int) -> Int {
  opaque

  at_start = cubed(count) * from - bezier(cubic, step, count)
  at_end = cubed(count) * to - bezier(cubic, step + 1, count)
  m * m * ((m - s) * at_start + s * at_end)
}

proof fn gap_splits(from: Int, to: Int, cubic: Cubic, step: Int, count: Int, s: Int, m: Int) {
  claim bezier(cubic, step * m + s, count * m) - cubed(count) * m * m * ((m - s) * from + s * to)
    == sag(cubic, step, count, s, m) - drift(from, to, cubic, step, count, s, m)
}

proof fn drift_is_small(from: Int, to: Int, cubic: Cubic, step: Int, count: Int, s: Int, m: Int) {
  require 0 <= s <= m, is_rounded(from, cubic, step, count), is_rounded(to, cubic, step + 1, count)
  claim -cubed(count * m) <= 2 * drift(from, to, cubic, step, count, s, m) <= cubed(count * m)

  at_start = cubed(count) * from - bezier(cubic, step, count)
  at_end = cubed(count) * to - bezier(cubic, step + 1, count)
  mix_is_within(at_start, at_end, cubed(count), m * m * (m - s), m * m * s)
}

proof fn mix_is_within(a: Int, b: Int, most: Int, u: Int, v: Int) {
  require u >= 0, v >= 0, -most <= 2 * a <= most, -most <= 2 * b <= most
  claim -most * (u + v) <= 2 * (u * a + v * b) <= most * (u + v)
}

proof fn sag_is_small(xs: Cubic, ys: Cubic, lean: Int, step: Int, count: Int, s: Int, m: Int) {
  spec most = 1024 * count * count * count * count

  require 0 <= lean <= 1, 0 <= step < count, 0 <= s <= m
  require 9 * squared_length(lean, early_bend(xs), early_bend(ys)) <= most
  require 9 * squared_length(lean, late_bend(xs), late_bend(ys)) <= most

  claim squared_length(lean, sag(xs, step, count, s, m), sag(ys, step, count, s, m))
    <= 64 * cubed(count * m) * cubed(count * m)

  late = 3 * step * m + m + s
  early = 3 * count * m - late
  prove step * m >= 0 and (count - 1 - step) * m >= 0
  x = early * early_bend(xs) + late * late_bend(xs)
  y = early * early_bend(ys) + late * late_bend(ys)
  mix_is_short(
    lean,
    early_bend(xs),
    early_bend(ys),
    late_bend(xs),
    late_bend(ys),
    early,
    late,
    most,
  )
  prove squared_length(lean, x, y) <= count * m * count * m * most
  scaled_is_short(lean, x, y, s, m, count * m * count * m * most)
  prove sag(xs, step, count, s, m) == -(s * (m - s)) * x
  prove sag(ys, step, count, s, m) == -(s * (m - s)) * y
}

proof fn length_is_not_negative(lean: Int, x: Int, y: Int) {
  require 0 <= lean <= 1
  claim squared_length(lean, x, y) >= 0
}

proof fn mix_is_short(lean: Int, x1: Int, y1: Int, x2: Int, y2: Int, u: Int, v: Int, most: Int) {
  require 0 <= lean <= 1, u >= 0, v >= 0
  require 9 * squared_length(lean, x1, y1) <= most, 9 * squared_length(lean, x2, y2) <= most
  claim 9 * squared_length(lean, u * x1 + v * x2, u * y1 + v * y2) <= (u + v) * (u + v) * most

  (a, b, apart) = (
    squared_length(lean, x1, y1),
    squared_length(lean, x2, y2),
    squared_length(lean, x1 - x2, y1 - y2),
  )
  length_is_not_negative(lean, x1 - x2, y1 - y2)
  prove squared_length(lean, u * x1 + v * x2, u * y1 + v * y2)
    == (u + v) * u * a + (u + v) * v * b - u * v * apart
}

proof fn scaled_is_short(lean: Int, x: Int, y: Int, s: Int, m: Int, most: Int) {
  spec factor = s * (m - s)

  require 0 <= lean <= 1, 0 <= s <= m, squared_length(lean, x, y) <= most

  claim 16 * squared_length(lean, -factor * x, -factor * y) <= m * m * m * m * most

  prove (m - 2 * s) * (m - 2 * s) >= 0
  product_grows(16 * factor * factor, m * m * m * m, squared_length(lean, x, y), most)
}

proof fn product_grows(a: Int, big_a: Int, b: Int, big_b: Int) {
  require 0 <= a <= big_a, 0 <= b <= big_b
  claim a * b <= big_a * big_b
}

proof fn half_steps_are_short(lean: Int, x: Int, y: Int, whole: Int) {
  require 0 <= lean <= 1, -whole <= 2 * x <= whole, -whole <= 2 * y <= whole
  claim squared_length(lean, x, y) <= whole * whole
}

// The triangle inequality, for lengths of 8 and 1.
proof fn lengths_add(lean: Int, x: Int, y: Int, u: Int, v: Int, whole: Int) {
  require 0 <= lean <= 1
  require squared_length(lean, x, y) <= 64 * whole * whole,
    squared_length(lean, u, v) <= whole * whole
  claim squared_length(lean, x - u, y - v) <= 81 * whole * whole

  length_is_not_negative(lean, x + 8 * u, y + 8 * v)
}
