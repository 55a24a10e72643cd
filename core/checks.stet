// The checks that edges and marks have to pass before they're made into a tile.

import ./curves { Mark }
import ./edges {
  are_in_range, carried, carried_marks, copies_agree, is_closed, joined, leads_on, marks_fit,
  matches_partner, outline_of, partners_match,
}
import ./lattice { Point }
import ./layout { Link }
import ./outline { find_contact, following, is_in_range, is_real, is_simple }
import ./refusal { Refusal }

// Refuses saved edges that are out of range, don't join up or don't match their partners.
internal fn check_edges(edges: [List<Point>], links: [Link]) fails Refusal {
  claim succeeds == (are_in_range(edges) and is_closed(edges) and partners_match(edges, links))

  if edges.size != links.size or edges.any(path => path.size < 2) { fail :does_not_fit }
  for edge, path in edges {
    invariant every done in 0..edge {
      leads_on(edges, done) and matches_partner(edges, links, done)
    }

    if not path.all(is_in_range) { fail :out_of_range }
    if path[path.size - 1] != edges[following(edge, edges.size)][0] { fail :does_not_fit }
    copies = carried(path, links[edge])
    prove if matches_partner(edges, links, edge) { edges[links[edge].partner] == copies } by {
      copies_agree(path, links[edge], edges[links[edge].partner], copies)
    }

    if edges[links[edge].partner] != copies { fail :does_not_fit }
  }
}

// Refuses saved marks unless each point has one, the same as its copy's, and the corners are sharp.
internal fn check_marks(edges: [List<Point>], marks: [List<Mark>], links: [Link]) fails Refusal {
  proved require is_closed(edges), partners_match(edges, links)
  claim succeeds == marks_fit(edges, marks, links)

  if marks.size != edges.size { fail :does_not_fit }
  for edge, own in marks {
    if own.size != edges[edge].size { fail :does_not_fit }
    if own[0] is :smooth or own[own.size - 1] is :smooth { fail :does_not_fit }
    if marks[links[edge].partner] != carried_marks(own, links[edge]) { fail :does_not_fit }
  }
}

// Refuses an outline that's out of range, or that touches or crosses itself.
internal fn check_outline(edges: [List<Point>]) fails Refusal {
  proved require is_closed(edges)
  claim succeeds == (are_in_range(edges) and is_simple(joined(edges)))
  claim if fails :touches_itself(_) { not is_simple(joined(edges)) }
  claim if fails :touches_itself(contact) { is_real(joined(edges), contact) }

  points = outline_of(edges)
  if not points.all(is_in_range) { fail :out_of_range }
  if find_contact(points) is some(contact) { fail :touches_itself(contact) }
}
