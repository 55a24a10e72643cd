// The terms that a tile's claims are stated in, and what follows from them about its outline.

part of tile

// A tile's edges as its outline has them.
pub spec fn drawn(edges: [List<Point>], curves: List<List<Point>>?) -> [List<Point>] {
  if curves is some(traces) { traces } else { edges }
}

// The tile has this scheme and these edges, and these marks or else only sharp ones.
pub spec fn is_saved_as(
  tile: Tile,
  scheme: Scheme,
  edges: [List<Point>],
  marks: [List<Mark>]?,
) -> Bool {
  tile.scheme == scheme
    and tile.edges == edges
    and if marks is some(given) { tile.marks == given } else { are_all_sharp(tile.marks) }
}

// However two tiles were made, the same scheme, placed points and marks give the same outline.
pub proof fn outline_has_no_history(a: Tile, b: Tile) {
  require a.scheme == b.scheme, a.edges == b.edges, a.marks == b.marks
  claim a == b and a.outline() == b.outline()
}

pub proof fn outline_has_every_placed_point(tile: Tile, edge: Int, index: Int) {
  require 0 <= edge < tile.edges.size, 0 <= index < tile.edges[edge].size
  claim tile.outline().has(tile.edges[edge][index])

  edges = drawn(tile.edges, tile.curves)
  prove edges[edge].has(tile.edges[edge][index])
  if edges[edge].find(tile.edges[edge][index]) is some(at) { joined_has(edges, edge, at) }
}

// An edge's last point is there as the next one's first.
proof fn joined_has(edges: [List<Point>], edge: Int, index: Int) {
  require is_closed(edges), 0 <= edge < edges.size, 0 <= index < edges[edge].size
  claim joined(edges).has(edges[edge][index])
}
