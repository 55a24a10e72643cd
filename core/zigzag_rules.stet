// What a zigzag draws, as its claims state it.

part of zigzag

pub spec fn zigzagged(
  path: [Point],
  grid: Grid,
  rule: Zigzag,
  repeats: Repeats,
  rounds: Int,
) -> [Point] {
  claim keeps_ends(path, result)

  if rounds == 0 or rule.bends.size == 0 { return path }
  after_rounds(bent(path, grid, even_cuts(repeats)), grid, rule.bends, rounds)
}

// How many segments each one becomes, and so how far apart the old points end up.
pub spec fn stride_of(rule: Zigzag, repeats: Repeats, rounds: Rounds) -> Int {
  claim result >= 1

  if rounds == 0 or rule.bends.size == 0 {
    1
  } else {
    repeats * (rule.bends.size + 1).power(rounds)
  }
}

// `after` has the items of `before` at every `stride`th index, from its first to its last.
pub spec fn is_spread<T: Exact>(before: [T], after: [T], stride: Int) -> Bool {
  stride >= 1 and after.size == (before.size - 1) * stride + 1 and every index in 0..before.size {
    0 <= index * stride < after.size and identical(after[index * stride], before[index])
  }
}

pub proof fn zigzag_spreads(
  path: [Point],
  grid: Grid,
  rule: Zigzag,
  repeats: Repeats,
  rounds: Rounds,
) {
  require path.size >= 1
  claim is_spread(
    path,
    zigzagged(path, grid, rule, repeats, rounds),
    stride_of(rule, repeats, rounds),
  )

  cut = bent(path, grid, even_cuts(repeats))
  bends_spread(path, grid, even_cuts(repeats))
  rounds_spread(cut, grid, rule.bends, rounds)
}

proof fn rounds_spread(path: [Point], grid: Grid, bends: [Offset], rounds: Int) {
  require path.size >= 1, rounds >= 0
  decreases rounds
  claim is_spread(path, after_rounds(path, grid, bends, rounds), (bends.size + 1).power(rounds))

  if rounds == 0 { return }
  before = after_rounds(path, grid, bends, rounds - 1)
  rounds_spread(path, grid, bends, rounds - 1)
  bends_spread(before, grid, bends)
}

proof fn bends_spread(path: [Point], grid: Grid, bends: [Offset]) {
  require path.size >= 1
  decreases path.size
  claim is_spread(path, bent(path, grid, bends), bends.size + 1)

  if path.size > 1 { bends_spread(path[..path.size - 1], grid, bends) }
}

spec fn even_cuts(repeats: Repeats) -> [Offset] {
  range_list(1, repeats).map(cut => Offset { along: F64(cut) / F64(repeats), out: 0.0 })
}

spec fn after_rounds(path: [Point], grid: Grid, bends: [Offset], rounds: Int) -> [Point] {
  claim keeps_ends(path, result)

  if rounds <= 0 {
    path
  } else {
    bent(after_rounds(path, grid, bends, rounds - 1), grid, bends)
  }
}

// Every point stays, and each segment gets the bends, in order.
spec fn bent(path: [Point], grid: Grid, bends: [Offset]) -> [Point] {
  claim keeps_ends(path, result)

  last = path.size - 1
  if last < 1 { return path }
  bent(path[..last], grid, bends)
    + bends_between(path[last - 1], path[last], grid, bends)
    + [path[last]]
}

// A zigzag is refused if a bend can't be snapped, so it doesn't matter what stands in for one.
spec fn bends_between(from: Point, to: Point, grid: Grid, bends: [Offset]) -> [Point] {
  bends.map(bend => grid.snap(beside(grid.position(from), grid.position(to), bend)) else from)
}

spec fn beside(from: Position, to: Position, offset: Offset) -> Position {
  Position {
    x: from.x + offset.along * (to.x - from.x) + offset.out * (to.y - from.y),
    y: from.y + offset.along * (to.y - from.y) - offset.out * (to.x - from.x),
  }
}

spec fn keeps_ends(before: [Point], after: [Point]) -> Bool {
  before.size == 0
    or (after.size >= before.size
      and after[0] == before[0]
      and after[after.size - 1] == before[before.size - 1])
}
