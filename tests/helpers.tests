import interlock {
  Link, Mark, Offset, Placement, Point, PointId, Position, Scheme, Tile, Transform, Window, Zigzag,
}
import random

// A point, in thousands of steps. A starting tile is about 120 of those across.
pub fn at(x: Int, y: Int) -> Point { Point { x: x * 1000, y: y * 1000 } }
pub fn id(edge: Int, index: Int) -> PointId { PointId { edge, index } }

pub fn window_at(x: F64, y: F64, width: F64, height: F64) -> Window {
  Window { x, y, width, height }
}

// It meets three columns and three rows of the sliding square.
pub const nine_squares = window_at(10_000.0, 10_000.0, 340_000.0, 340_000.0)

pub fn twice_area(outline: [Point]) -> Int {
  var total = 0
  for index, from in outline {
    to = outline[(index + 1) % outline.size]
    total += from.x * to.y - to.x * from.y
  }

  total
}

// The points that an edge's partner should have. This is the tests' model, so it mustn't call the
// package's `carried`.
pub fn on_partner(path: [Point], link: Link) -> List<Point> {
  copies = path.map(point => link.transform.apply(point))
  if link.transform.is_flip() { copies } else { copies.reversed() }
}

// Tries one edit, which may be refused. It keeps to a coarse grid, so that points often land
// exactly on other parts of the outline.
pub fn edit_at_random(edit tile: Tile, edit rng: random.Rng) {
  edge = rng.below(tile.edges.size)
  spot = id(edge, rng.below(tile.edges[edge].size))
  near = tile.edges[edge][spot.index]
  to = Point { x: near.x + (rng.below(9) - 4) * 10_000, y: near.y + (rng.below(9) - 4) * 10_000 }
  match rng.below(16) {
    0 => tile.remove_point(spot)
    1..=5 => tile.move_point(spot, to)
    else => tile.add_point(id(edge, max(spot.index, 1)), to)  // Nothing goes before a corner.
  }
}

// A tile that's far from its starting shape.
pub fn mangled(scheme: Scheme, seed: u64) -> Tile {
  var tile = Tile(scheme), rng = random.new(seed)
  for _ in 0..200 {
    edit_at_random(edit tile, edit rng) catch _ {}
  }

  tile
}

// The same, but a third of the edits mark a point, mostly as smooth.
pub fn edit_curves_at_random(edit tile: Tile, edit rng: random.Rng) {
  if rng.below(3) > 0 { return edit_at_random(edit tile, edit rng) }
  edge = rng.below(tile.edges.size)
  mark = if rng.below(4) > 0 { Mark.smooth } else { Mark.sharp }
  tile.mark_bend(id(edge, 1 + rng.below(tile.edges[edge].size - 1)), mark)
}

// A tile with bends of both kinds.
pub fn curvy(scheme: Scheme, seed: u64) -> Tile {
  var tile = Tile(scheme), rng = random.new(seed)
  for _ in 0..100 {
    edit_curves_at_random(edit tile, edit rng) catch _ {}
  }

  tile
}

// The sliding square with one smooth bend, under the middle of its bottom.
pub fn arch() -> Tile {
  var tile = Tile(:square_slide)
  tile.set_bends(0, [at(60, -30)], [:smooth])
  tile
}

// A rule with one bend, in the middle.
pub fn peak(out: F64) -> Zigzag { Zigzag { bends: [Offset { along: 0.5, out }] } }

// How far a spot is from the closest place on a line through some positions.
pub fn gap_to_line(spot: Position, line: [Position]) -> F64 {
  var least = F64.infinity()
  for index in 1..line.size {
    (from, to) = (line[index - 1], line[index])
    (run, rise, x, y) = (to.x - from.x, to.y - from.y, spot.x - from.x, spot.y - from.y)
    part = ((x * run + y * rise) / (run * run + rise * rise)).clamp(0.0, 1.0)
    (right, up) = (x - part * run, y - part * rise)
    least = min(least, right * right + up * up)
  }

  least.sqrt()
}

// Whether the outline comes within 11 steps of a position, which allows for its being rounded.
pub fn passes(tile: Tile, x: Int, y: Int) -> Bool {
  ring = (tile.outline() + [tile.edges[0][0]]).map(point => tile.grid().position(point))
  gap_to_line(Position { x: F64(x), y: F64(y) }, ring) <= 11.0
}

// The width and height of one repeat, in steps.
pub fn cell_of(scheme: Scheme) -> (Int, Int) { (scheme.cell.0 * 10_000, scheme.cell.1 * 10_000) }

// The moves of the pattern that take one point to another. This goes by the wallpaper group, and
// not by the links.
pub fn moves_between(scheme: Scheme, from: Point, to: Point) -> List<Transform> {
  (width, height) = cell_of(scheme)
  scheme.symmetry.aspects(width, height).filter_map(aspect => {
    image = aspect.apply(from)
    (x, y) = (to.x - image.x, to.y - image.y)
    if x % width == 0 and y % height == 0 { aspect.slid(x, y) } else { none }
  })
}

// The copies in a block of `side` by `side` repeats, from a column and a row on.
pub fn block(placements: [Placement], column: Int, row: Int, side: Int) -> List<Placement> {
  placements.filter(placement => {
    0 <= placement.address.column - column < side and 0 <= placement.address.row - row < side
  })
}
