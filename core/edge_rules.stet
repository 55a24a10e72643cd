// What it means for edges and their marks to fit, and the proofs that a new pair of partners does.

part of edges

pub spec fn are_in_range(edges: [List<Point>]) -> Bool {
  every path in edges {
    every point in path {
      point.x.abs() <= 1_000_000_000 and point.y.abs() <= 1_000_000_000
    }
  }
}

// Each edge ends where the next one starts.
pub spec fn is_closed(edges: [List<Point>]) -> Bool {
  (every path in edges { path.size >= 2 }) and every edge in 0..edges.size { leads_on(edges, edge) }
}

pub spec fn next_edge(edge: Int, count: Int) -> Int {
  if edge + 1 < count { edge + 1 } else { 0 }
}

pub spec fn leads_on(edges: [List<Point>], edge: Int) -> Bool {
  if not (0 <= edge < edges.size) { return false }
  (path, next) = (edges[edge], edges[next_edge(edge, edges.size)])
  path.size > 0 and next.size > 0 and path[path.size - 1] == next[0]
}

// Each edge's link lays it on its partner, point for point.
pub spec fn partners_match(edges: [List<Point>], links: [Link]) -> Bool {
  edges.size == links.size and every edge in 0..edges.size { matches_partner(edges, links, edge) }
}

pub spec fn matches_partner(edges: [List<Point>], links: [Link], edge: Int) -> Bool {
  0 <= edge < edges.size == links.size
    and links[edge].partner < edges.size
    and is_copy(edges[edge], links[edge], edges[links[edge].partner])
}

pub spec fn is_copy(path: [Point], link: Link, other: [Point]) -> Bool {
  other.size == path.size and every index in 0..path.size {
    maps(
      link.transform,
      path[index],
      other[if flips(link.transform) { index } else { path.size - 1 - index }],
    )
  }
}

// Each point has a mark, which its copy has too, and the corners are sharp.
pub spec fn marks_fit(edges: [List<Point>], marks: [List<Mark>], links: [Link]) -> Bool {
  marks.size == edges.size and every edge in 0..edges.size { fits_edge(edges, marks, links, edge) }
}

spec fn fits_edge(edges: [List<Point>], marks: [List<Mark>], links: [Link], edge: Int) -> Bool {
  0 <= edge < edges.size
    and edges.size == marks.size == links.size
    and links[edge].partner < marks.size
    and marks[edge].size == edges[edge].size >= 2
    and marks[edge][0] is :sharp
    and marks[edge][marks[edge].size - 1] is :sharp
    and marks_follow(marks[edge], links[edge], marks[links[edge].partner])
}

spec fn marks_follow(marks: [Mark], link: Link, other: [Mark]) -> Bool {
  other.size == marks.size and every index in 0..marks.size {
    marks[index] == other[if flips(link.transform) { index } else { marks.size - 1 - index }]
  }
}

pub spec fn are_all_sharp(marks: [List<Mark>]) -> Bool {
  every edge_marks in marks {
    every mark in edge_marks { mark is :sharp }
  }
}

// The outline that some edges make.
pub spec fn joined(edges: [List<Point>]) -> [Point] {
  edges.flat_map(path => path[..max(path.size - 1, 0)])
}

pub spec fn has_same_ends(a: [Point], b: [Point]) -> Bool {
  a.size >= 2 and b.size >= 2 and a[0] == b[0] and a[a.size - 1] == b[b.size - 1]
}

internal proof fn copies_back(path: [Point], other: [Point], links: [Link], edge: Int) {
  require is_paired(links, edge), is_copy(path, links[edge], other)
  claim is_copy(other, links[links[edge].partner], path)
}

internal proof fn copies_agree(path: [Point], link: Link, a: [Point], b: [Point]) {
  require is_copy(path, link, a), is_copy(path, link, b)
  claim a == b

  prove every index in 0..path.size { a[index] == b[index] } by {
    from = path[if flips(link.transform) { index } else { path.size - 1 - index }]
    prove maps(link.transform, from, a[index]) and maps(link.transform, from, b[index])
  }
}

internal proof fn marks_agree(marks: [Mark], link: Link, a: [Mark], b: [Mark]) {
  require marks_follow(marks, link, a), marks_follow(marks, link, b)
  claim a == b

  prove every index in 0..marks.size { a[index] == b[index] } by {
    from = marks[if flips(link.transform) { index } else { marks.size - 1 - index }]
    prove from == a[index] and from == b[index]
  }
}

internal proof fn new_bends_fit(
  before: [List<Point>],
  after: [List<Point>],
  links: [Link],
  edge: Int,
) {
  require is_closed(before), partners_match(before, links), 0 <= edge < before.size == after.size
  require every any_edge in 0..links.size { is_paired(links, any_edge) }
  require has_same_ends(before[edge], after[edge]), matches_partner(after, links, edge)
  require every other in 0..after.size {
    other == edge or other == links[edge].partner or after[other] == before[other]
  }

  claim is_closed(after) and partners_match(after, links)

  partner = links[edge].partner
  copies_back(after[edge], after[partner], links, edge)
}

internal proof fn new_marks_fit(
  old_edges: [List<Point>],
  before: [List<Mark>],
  edges: [List<Point>],
  after: [List<Mark>],
  links: [Link],
  edge: Int,
) {
  require marks_fit(old_edges, before, links),
    partners_match(edges, links),
    old_edges.size == links.size
  require every any_edge in 0..links.size { is_paired(links, any_edge) }
  require fits_edge(edges, after, links, edge)
  require every other in 0..after.size {
    other == edge
      or other == links[edge].partner
      or (after[other] == before[other] and edges[other] == old_edges[other])
  }

  claim marks_fit(edges, after, links)
}
