// A tile's edges as bare lists of points and marks: how one is copied to its partner, and how they
// join into an outline. A "path" is one edge's points, with both of its corners.

part edge_rules

import ./curves { Mark }
import ./lattice { Point, flips, maps }
import ./layout { Link, is_paired }

// An edge's points as its partner has them.
pub fn carried(path: [Point], link: Link) -> List<Point> {
  claim is_copy(path, link, result)

  copies = path.map(point => link.transform.apply(point))
  if link.transform.is_flip() { copies } else { copies.reversed() }
}

// An edge's marks as its partner has them.
pub fn carried_marks(marks: [Mark], link: Link) -> List<Mark> {
  claim marks_follow(marks, link, result)

  if link.transform.is_flip() { copy marks } else { marks.reversed() }
}

pub fn has_curves(marks: [List<Mark>]) -> Bool {
  claim result == not are_all_sharp(marks)

  marks.any(edge_marks => edge_marks.has(:smooth))
}

pub fn outline_of(edges: [List<Point>]) -> List<Point> {
  claim result == joined(edges)

  var points = List<Point>()
  for path in edges { points.extend(path[..path.size - 1]) }
  points
}

pub fn point_count(edges: [List<Point>]) -> Int {
  claim if is_closed(edges) { result == joined(edges).size }

  edges.sum(path => path.size - 1)
}
