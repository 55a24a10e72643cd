// A corner is an end of two edges, so it takes their partners' ends along, and those take others.

import ./lattice { Point, flips, maps }
import ./layout { Link }
import ./outline { following }

// Moves one corner and all that are linked to it. It's none if they can't agree, which is when the
// links lead back to the corner by a turn about it.
//
// This has to stay `internal`. A caller's release proves the `proved require` of every `pub fn`,
// even in a private module, and that would draw in nearly all of the package's proofs.
internal fn with_corner_at(
  corners: [Point],
  links: [Link],
  corner: Size,
  to: Point,
) -> List<Point>? {
  proved require corner < corners.size == links.size
  proved require every link in links { link.partner < links.size }
  claim if result is some(moved) {
    moved.size == corners.size
      and moved[corner] == to
      and every edge in 0..links.size { ends_match(moved, links, edge) }
  }

  claim if result is some(moved) {
    every other in 0..corners.size {
      moved[other] == corners[other] or are_linked(links, corner, other)
    }
  }

  var moved = copy corners, at = corner, is_start = true
  moved[corner] = to

  // This visits the tiles around the corner in turn. Each has one of our corners there, and we
  // leave it by the edge that we didn't come in by.
  for step in 0..corners.size {
    link = links[if is_start { at } else if at == 0 { corners.size - 1 } else { at - 1 }]
    lands_on_start = is_start == link.transform.is_flip()
    next = if lands_on_start { link.partner } else { following(link.partner, corners.size) }
    if next == corner { break }
    moved[next] = link.transform.apply(moved[at])
    prove leads_to(links, corner, next, step + 1)
    at = next
    is_start = not lands_on_start
  }

  if corners_agree(moved, links) { moved } else { none }
}

// Whether each link lays its edge's ends on its partner's.
fn corners_agree(corners: [Point], links: [Link]) -> Bool {
  proved require corners.size == links.size
  claim if result {
    every edge in 0..links.size { ends_match(corners, links, edge) }
  }

  for edge, link in links {
    start = link.transform.apply(corners[edge])
    end = link.transform.apply(corners[following(edge, corners.size)])
    (first, last) = if link.transform.is_flip() { (start, end) } else { (end, start) }
    if first != corners[link.partner] { return false }
    if last != corners[following(link.partner, corners.size)] { return false }
  }

  true
}

pub spec fn ends_match(corners: [Point], links: [Link], edge: Int) -> Bool {
  if not (0 <= edge < links.size == corners.size) or links[edge].partner >= links.size {
    return false
  }

  Link { partner, transform } = links[edge]
  (start, end) = (corners[edge], corners[if edge + 1 < corners.size { edge + 1 } else { 0 }])
  (first, last) =
    (corners[partner], corners[if partner + 1 < corners.size { partner + 1 } else { 0 }])
  if flips(transform) {
    maps(transform, start, first) and maps(transform, end, last)
  } else {
    maps(transform, start, last) and maps(transform, end, first)
  }
}

// Whether a chain of links lays one corner on another. It needn't use more links than there are.
pub spec fn are_linked(links: [Link], corner: Int, other: Int) -> Bool {
  any steps in 0..=links.size { leads_to(links, corner, other, steps) }
}

spec fn leads_to(links: [Link], from: Int, to: Int, steps: Int) -> Bool {
  if steps <= 0 { return to == from }
  any last in 0..links.size {
    leads_to(links, from, last, steps - 1) and lays_on(links, last, to)
  }
}

// Whether `from` is an end of some edge, and `to` is the matching end of its partner.
spec fn lays_on(links: [Link], from: Int, to: Int) -> Bool {
  any edge, link in links {
    end = if edge + 1 < links.size { edge + 1 } else { 0 }
    partner_end = if link.partner + 1 < links.size { link.partner + 1 } else { 0 }
    if flips(link.transform) {
      (from == edge and to == link.partner) or (from == end and to == partner_end)
    } else {
      (from == edge and to == partner_end) or (from == end and to == link.partner)
    }
  }
}
