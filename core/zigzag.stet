// Rules that replace a straight segment with a zigzag.

part zigzag_rules

import ./lattice { Grid, Point, Position }

// A place beside a segment, in fractions of its length: `along` it from its start, and `out` from
// the tile at a right angle. A negative `out` cuts into the tile.
pub data Offset { along: F64, out: F64 }

// The bends that a segment gets between its two ends.
pub data Zigzag { bends: List<Offset> }

// One tooth out and one in.
pub fn Zigzag.lightning() -> Zigzag { from_pairs([(0.25, 0.125), (0.75, -0.125)]) }

// Koch's curve, which raises a triangle on the middle third.
pub fn Zigzag.snowflake() -> Zigzag {
  from_pairs([(1.0 / 3.0, 0.0), (0.5, F64(3).sqrt() / 6.0), (2.0 / 3.0, 0.0)])
}

// Minkowski's curve, with one square out and one in.
pub fn Zigzag.battlement() -> Zigzag {
  from_pairs([
    (0.25, 0.0),
    (0.25, 0.25),
    (0.5, 0.25),
    (0.5, 0.0),
    (0.5, -0.25),
    (0.75, -0.25),
    (0.75, 0.0),
  ])
}

fn from_pairs(pairs: [(F64, F64)]) -> Zigzag {
  Zigzag { bends: pairs.map(((along, out)) => Offset { along, out }) }
}

// The counts that `Tile.zigzag` accepts.
pub type Repeats = Int where it >= 1
pub type Rounds = Int where it >= 0

// With nothing to draw, a segment isn't even cut into its repeats.
internal fn Zigzag.does_nothing(self, rounds: Rounds) -> Bool { rounds == 0 or @bends.is_empty() }

// How many segments each one becomes, or none if that's more than an Int holds.
internal fn Zigzag.growth(self, repeats: Repeats, rounds: Rounds) -> Int? {
  claim if result is some(growth) { growth == stride_of(self, repeats, rounds) }

  if @does_nothing(rounds) { return 1 }
  (try (@bends.size + 1).checked_pow(rounds)).checked_mul(repeats)
}

// Cuts each segment into `repeats` equal parts, and then applies the rule to every segment `rounds`
// times over. It's none if a point would be too far out to snap to the lattice.
internal fn Zigzag.applied(
  self,
  path: [Point],
  grid: Grid,
  repeats: Repeats,
  rounds: Rounds,
) -> List<Point>? {
  proved require path.size >= 2
  claim if result is some(drawn) { drawn == zigzagged(path, grid, self, repeats, rounds) }

  if @does_nothing(rounds) { return copy path }
  cuts = List.filled_by(repeats - 1, cut => Offset { along: F64(cut + 1) / F64(repeats), out: 0.0 })
  var points = try with_bends(path, grid, cuts)
  prove identical(cuts, even_cuts(repeats))
  for round in 0..rounds {
    invariant points == after_rounds(bent(path, grid, cuts), grid, @bends, round)

    points = try with_bends(points, grid, @bends)
  }

  points
}

fn with_bends(path: [Point], grid: Grid, bends: [Offset]) -> List<Point>? {
  claim if result is some(drawn) { drawn == bent(path, grid, bends) }

  var points: List<Point> = [path[0]]
  for index in 1..path.size {
    invariant points == bent(path[..index], grid, bends)

    (from, to) = (grid.position(path[index - 1]), grid.position(path[index]))
    (run, rise) = (to.x - from.x, to.y - from.y)
    for at, bend in bends {
      invariant points
        == bent(path[..index], grid, bends)
          + bends_between(path[index - 1], path[index], grid, bends[..at])

      // An outline runs counterclockwise, so the outside is on its right.
      x = from.x + bend.along * run + bend.out * rise
      y = from.y + bend.along * rise - bend.out * run
      points.push(try grid.snap(Position { x, y }))
    }

    points.push(path[index])
  }

  points
}
