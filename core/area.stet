// The proof that no edit changes a tile's area, which its copies need in order to fit together.

part of tile

// Twice the area inside the outline, by the shoelace formula. It's negative if that runs clockwise.
pub spec fn twice_area(edges: [List<Point>]) -> Int {
  edges.sum(path => swept(path, 0, path.size - 1))
}

// Twice the area that a line from the origin sweeps, as it follows a path from one point to
// another.
spec fn swept(path: [Point], first: Int, last: Int) -> Int {
  if not (0 <= first < last < path.size) { return 0 }
  swept(path, first, last - 1) + cross(path[last - 1], path[last])
}

spec fn cross(a: Point, b: Point) -> Int { a.x * b.y - a.y * b.x }

// However a tile was made, it has the area of its scheme's starting shape, and isn't inside out.
pub proof fn tiles_of_a_scheme_have_one_area(a: Tile, b: Tile) {
  require a.scheme == b.scheme
  claim twice_area(drawn(a.edges, a.curves)) == twice_area(drawn(b.edges, b.curves))

  areas_agree(drawn(a.edges, a.curves), drawn(b.edges, b.curves), layout_of(a.scheme).links)
}

// What one edge gains, its partner loses.
proof fn areas_agree(a: [List<Point>], b: [List<Point>], links: [Link]) {
  require is_closed(a), is_closed(b), partners_match(a, links), partners_match(b, links)
  require every edge in 0..links.size { is_paired(links, edge) }
  claim twice_area(a) == twice_area(b)

  gains = range_list(0, links.size).map(edge => gain(a[edge], b[edge]))
  prove every edge in 0..links.size { gains[links[edge].partner] == -gains[edge] } by {
    partner = links[edge].partner
    link_keeps_area(links, edge)
    partner_loses(a[edge], a[partner], b[edge], b[partner], links[edge])
  }

  pairs_cancel(gains, links, 0)
  gains_add_up(a, b, gains, a.size)
}

// Twice the area between two versions of an edge, whose ends are joined by straight lines.
spec fn gain(a: [Point], b: [Point]) -> Int {
  opaque

  if a.size == 0 or b.size == 0 { return 0 }
  swept(a, 0, a.size - 1)
    + cross(a[a.size - 1], b[b.size - 1])
    - swept(b, 0, b.size - 1)
    - cross(a[0], b[0])
}

spec fn area_factor(transform: Transform) -> Int {
  transform.xx * transform.yy - transform.xy * transform.yx
}

proof fn link_keeps_area(links: [Link], edge: Int) {
  require is_paired(links, edge)
  claim area_factor(links[edge].transform).abs() == 1

  prove area_factor(links[edge].transform) * area_factor(links[links[edge].partner].transform) == 1
}

proof fn cross_of_copies(transform: Transform, a: Point, b: Point, new_a: Point, new_b: Point) {
  require maps(transform, a, new_a), maps(transform, b, new_b), area_factor(transform).abs() == 1
  claim cross(new_a, new_b) - cross(transform.shift, new_b) + cross(transform.shift, new_a)
    == if flips(transform) { -cross(a, b) } else { cross(a, b) }
}

proof fn swept_from_the_front(path: [Point], first: Int, last: Int) {
  require 0 <= first < last < path.size
  claim swept(path, first, last)
    == swept(path, first + 1, last) - cross(path[first + 1], path[first])
}

// A copy sweeps the opposite area, apart from what its slide adds.
proof fn copy_sweeps_back(path: [Point], other: [Point], link: Link, count: Int) {
  require is_copy(path, link, other), area_factor(link.transform).abs() == 1, 0 <= count < path.size
  decreases count

  spec first = if flips(link.transform) { 0 } else { path.size - 1 - count }
  claim swept(path, 0, count) + swept(other, first, first + count)
    == cross(link.transform.shift, other[first + count]) - cross(link.transform.shift, other[first])

  if count == 0 { return }
  copy_sweeps_back(path, other, link, count - 1)
  if flips(link.transform) {
    cross_of_copies(link.transform, path[count - 1], path[count], other[count - 1], other[count])
  } else {
    cross_of_copies(link.transform, path[count - 1], path[count], other[first + 1], other[first])
    swept_from_the_front(other, first, first + count)
  }
}

proof fn partner_loses(a: [Point], a_copy: [Point], b: [Point], b_copy: [Point], link: Link) {
  require is_copy(a, link, a_copy), is_copy(b, link, b_copy), a.size > 0, b.size > 0
  require area_factor(link.transform).abs() == 1
  claim gain(a_copy, b_copy) == -gain(a, b)

  (a_last, b_last) = (a.size - 1, b.size - 1)
  copy_sweeps_back(a, a_copy, link, a_last)
  copy_sweeps_back(b, b_copy, link, b_last)
  if flips(link.transform) {
    cross_of_copies(link.transform, a[0], b[0], a_copy[0], b_copy[0])
    cross_of_copies(link.transform, a[a_last], b[b_last], a_copy[a_last], b_copy[b_last])
  } else {
    cross_of_copies(link.transform, a[0], b[0], a_copy[a_last], b_copy[b_last])
    cross_of_copies(link.transform, a[a_last], b[b_last], a_copy[0], b_copy[0])
  }
}

// Strikes out one pair after another.
proof fn pairs_cancel(gains: [Int], links: [Link], done: Int) {
  require 0 <= done <= gains.size == links.size, every edge in 0..done { gains[edge] == 0 }
  require every edge in 0..links.size {
    partner = links[edge].partner
    partner < links.size and links[partner].partner == edge and gains[partner] == -gains[edge]
  }

  decreases gains.size - done
  claim gains.sum() == 0

  if done < gains.size {
    pairs_cancel(gains.with_item_at(done, 0).with_item_at(links[done].partner, 0), links, done + 1)
  }
}

// The line between two versions of a corner is swept once each way, by the edges that meet there.
proof fn gains_add_up(a: [List<Point>], b: [List<Point>], gains: [Int], count: Int) {
  require is_closed(a), is_closed(b), 0 <= count <= a.size, a.size == b.size == gains.size
  require every edge in 0..gains.size { gains[edge] == gain(a[edge], b[edge]) }
  decreases count

  spec next = if count < a.size { count } else { 0 }
  claim a.size == 0
    or gains[..count].sum()
      == twice_area(a[..count])
        - twice_area(b[..count])
        + cross(a[next][0], b[next][0])
        - cross(a[0][0], b[0][0])

  if count > 0 { gains_add_up(a, b, gains, count - 1) }
}
