// The terms that the edits' claims are stated in, and the lemmas that their proofs use.

part of tile

pub spec fn marks_or_sharp(marks: [Mark]?, count: Int) -> [Mark] {
  if marks is some(given) { given } else { range_list(0, count).map(_ => Mark.sharp) }
}

pub spec fn is_padded(before: [Mark], after: [Mark], stride: Int, filler: Mark) -> Bool {
  is_spread(before, after, stride)
    and every index, mark in after { index % stride == 0 or mark == filler }
}

// The edge has these bends between its old corners, and nothing else changed but its partner.
pub spec fn has_new_bends(
  before: Tile,
  after: Tile,
  edge: Int,
  bends: [Point],
  marks: [Mark],
) -> Bool {
  if not changes_only_pair(before, after, edge) { return false }
  path = before.edges[edge]
  after.edges[edge] == [path[0]] + bends + [path[path.size - 1]]
    and after.marks[edge] == [Mark.sharp] + marks + [Mark.sharp]
}

spec fn has_new_edge(before: Tile, after: Tile, edge: Int, path: [Point], marks: [Mark]) -> Bool {
  changes_only_pair(before, after, edge)
    and after.edges[edge] == path
    and after.marks[edge] == marks
}

// The scheme is the same, and so are the points and marks of every edge but this one and its
// partner.
pub spec fn changes_only_pair(before: Tile, after: Tile, edge: Int) -> Bool {
  after.scheme == before.scheme
    and 0 <= edge < before.edges.size == after.edges.size
    and every other in 0..after.edges.size {
      other == edge
        or other == layout_of(before.scheme).links[edge].partner
        or (after.edges[other] == before.edges[other] and after.marks[other] == before.marks[other])
    }
}

// The scheme is the same, and so is every bend and mark, and every corner that isn't linked to this
// one.
pub spec fn moves_only_linked_corners(before: Tile, after: Tile, corner: Int) -> Bool {
  after.scheme == before.scheme
    and after.marks == before.marks
    and after.edges.size == before.edges.size
    and every edge in 0..after.edges.size {
      (was, path) = (before.edges[edge], after.edges[edge])
      path.size == was.size
        and (every index in 1..path.size - 1 { path[index] == was[index] })
        and (path[0] == was[0] or are_linked(layout_of(before.scheme).links, corner, edge))
    }
}

proof fn same_path_same_edges(before: Tile, after: Tile, edge: Int) {
  require changes_only_pair(before, after, edge), after.edges[edge] == before.edges[edge]
  claim after.edges == before.edges

  link = layout_of(before.scheme).links[edge]
  copies_agree(before.edges[edge], link, before.edges[link.partner], after.edges[link.partner])
}

proof fn same_marks_everywhere(before: Tile, after: Tile, edge: Int) {
  require changes_only_pair(before, after, edge), after.marks[edge] == before.marks[edge]
  claim after.marks == before.marks

  // The edge's marks settle its partner's.
  link = layout_of(before.scheme).links[edge]
  marks_agree(before.marks[edge], link, before.marks[link.partner], after.marks[link.partner])
}
