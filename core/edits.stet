// The edits that reshape a tile. Each works on a copy of the edges, which replaces them only if its
// outline is sound.
//
// A path and its marks always include both corners. Only `set_bends` and `mark_bends` are given
// lists without them, and they add the corners at once.

part of tile

// Replaces all of an edge's bends, and its partner's with their copies. `marks` has one for each
// bend, and without it they're all sharp.
pub fn Tile.set_bends(edit self, edge: Int, bends: [Point], marks: [Mark]? = none) fails Refusal {
  spec wanted = marks_or_sharp(marks, bends.size)
  claim if fails { identical(self, old self) }
  claim if succeeds { has_new_bends(old self, self, edge, bends, wanted) }

  // It's only refused if no tile at all has those bends.
  claim if fails {
    every other: Tile { not has_new_bends(old self, other, edge, bends, wanted) }
  }

  @check_has_edge(edge)
  before = @edges[edge]
  path = [before[0]] + bends + [before[before.size - 1]]
  path_marks = if marks is some(given) {
    marks_with_corners(given, path)
  } else {
    List.filled(path.size, Mark.sharp)
  }

  self = @with_edge(edge, path, path_marks)
}

// Adds a point just before the one that `id` names, so that `id` then names the new point. It's
// smooth if the piece that it splits was curved.
pub fn Tile.add_point(edit self, id: PointId, point: Point) fails Refusal {
  claim if fails { identical(self, old self) }
  claim if succeeds {
    before = (old @edges)[id.edge]
    @edges[id.edge] == before[..id.index] + [point] + before[id.index..]
  }

  claim if succeeds {
    before = (old @marks)[id.edge]
    was_straight = before[id.index - 1] is :sharp and before[id.index] is :sharp
    added = if was_straight { Mark.sharp } else { Mark.smooth }
    @marks[id.edge] == before[..id.index] + [added] + before[id.index..]
  }

  claim if succeeds { changes_only_pair(old self, self, id.edge) }

  @check_has_point(id)
  if id.index == 0 { fail :is_corner }
  var path = copy @edges[id.edge], marks = copy @marks[id.edge]
  mark = if is_curved(marks, id.index) { Mark.smooth } else { Mark.sharp }
  path.insert(id.index, point)
  marks.insert(id.index, mark)
  self = @with_edge(id.edge, path, marks)
}

// Drags a bend or a corner, along with its copies. Only where it ends up matters, so it may jump
// over other parts of the outline.
pub fn Tile.move_point(edit self, id: PointId, to: Point) fails Refusal {
  claim if fails { identical(self, old self) }
  claim if succeeds { @edges[id.edge][id.index] == to and @marks == old @marks }
  claim if succeeds {
    before = (old @edges)[id.edge]
    if id.index == 0 {
      moves_only_linked_corners(old self, self, id.edge)
    } else if id.index == before.size - 1 {
      moves_only_linked_corners(old self, self, next_edge(id.edge, @edges.size))
    } else {
      @edges[id.edge] == before.with_item_at(id.index, to)
        and changes_only_pair(old self, self, id.edge)
    }
  }

  @check_has_point(id)
  if @corner_at(id) is some(corner) { return @move_corner(corner, to) }
  spec unmoved = self
  var path = copy @edges[id.edge]
  path[id.index] = to
  self = @with_edge(id.edge, path, copy @marks[id.edge])

  // Without this step the proof only just passes, and a caller's release might miss it.
  proof same_marks_everywhere(unmoved, self, id.edge)
}

// Whether a point is a corner that the pattern turns about, and so can't be dragged.
pub fn Tile.is_pinned(self, id: PointId) -> Bool fails Refusal {
  @check_has_point(id)
  corner = @corner_at(id) else return false
  point = @edges[id.edge][id.index]
  with_corner_at(@corners(), @links(), corner, Point { ..point, x: point.x + 1 }) is none
}

// Removes a bend, and joins the points on either side of it.
pub fn Tile.remove_point(edit self, id: PointId) fails Refusal {
  claim if fails { identical(self, old self) }
  claim if succeeds { @edges[id.edge] == (old @edges)[id.edge].without(id.index) }
  claim if succeeds { @marks[id.edge] == (old @marks)[id.edge].without(id.index) }
  claim if succeeds { changes_only_pair(old self, self, id.edge) }

  @check_has_point(id)
  if @corner_at(id) is not none { fail :is_corner }
  var path = copy @edges[id.edge], marks = copy @marks[id.edge]
  _ = path.remove(id.index)
  _ = marks.remove(id.index)
  self = @with_edge(id.edge, path, marks)
}

// Makes a bend sharp or smooth, along with its copy.
pub fn Tile.mark_bend(edit self, id: PointId, mark: Mark) fails Refusal {
  claim if fails { identical(self, old self) }
  claim if succeeds {
    @marks[id.edge] == (old @marks)[id.edge].with_item_at(id.index, mark)
  }

  claim if succeeds {
    @edges == old @edges and changes_only_pair(old self, self, id.edge)
  }

  @check_has_point(id)
  if @corner_at(id) is not none { fail :is_corner }
  spec before = self
  var marks = copy @marks[id.edge]
  marks[id.index] = mark
  self = @with_edge(id.edge, copy @edges[id.edge], marks)
  proof same_path_same_edges(before, self, id.edge)
}

// Marks all of an edge's bends in one edit. `marks` has one for each bend, and none for the
// corners.
pub fn Tile.mark_bends(edit self, edge: Int, marks: [Mark]) fails Refusal {
  claim if fails { identical(self, old self) }
  claim if succeeds { @marks[edge] == [Mark.sharp] + marks + [Mark.sharp] }
  claim if succeeds {
    @edges == old @edges and changes_only_pair(old self, self, edge)
  }

  @check_has_edge(edge)
  spec before = self
  path = @edges[edge]
  self = @with_edge(edge, copy path, marks_with_corners(marks, path))
  proof same_path_same_edges(before, self, edge)
}

// Replaces the straight line between each two placed points of an edge with `repeats` copies of a
// rule, end to end. Each further round applies the rule to every line that the last one made. The
// new bends get `mark`, and smooth ones draw waves. The size grows quickly with the rounds, so it's
// refused if the outline would have more than `max_points`, which may be any whole number. It's
// also refused with fewer than 1 repeat or 0 rounds.
pub fn Tile.zigzag(
  edit self,
  edge: Int,
  rule: Zigzag,
  repeats: Int = 1,
  rounds: Int = 1,
  max_points: Int = 1_000_000,
  mark: Mark = :sharp,
) fails Refusal {
  claim if fails { identical(self, old self) }
  claim if not (0 <= edge < old @edges.size) {
    fails :no_such_edge
  } else if repeats < 1 or rounds < 0 {
    fails :bad_zigzag_count
  } else if max_points <= 0 {
    fails :too_many_points(max_points)
  } else {
    never fails :bad_zigzag_count
  }

  claim if succeeds { changes_only_pair(old self, self, edge) }
  claim if succeeds {
    @edges[edge] == zigzagged((old @edges)[edge], @grid(), rule, repeats, rounds)
  }

  // The old points keep their marks, and all the others have the new one.
  claim if succeeds {
    stride = stride_of(rule, repeats, rounds)
    is_spread((old @edges)[edge], @edges[edge], stride)
      and is_padded((old @marks)[edge], @marks[edge], stride, mark)
  }

  claim if succeeds and @curves is some(curves) { joined(curves).size <= max_points }

  @check_has_edge(edge)
  if repeats < 1 or rounds < 0 { fail :bad_zigzag_count }

  // `max_points` limits any tile, and can't lift the limit that every curved one has.
  curved_limit = min(max_points, max_curved_points)
  will_curve = @curves is not none or (mark is :smooth and not rule.does_nothing(rounds))
  limit = if will_curve { curved_limit } else { max_points }
  growth = rule.growth(repeats, rounds) else fail :too_many_points(limit)

  // The edge and its partner grow alike. This counts the placed points before they're made, and
  // they're all that a sharp tile has. A curved one is counted again once it's traced.
  path = @edges[edge]
  growing = 2 * (path.size - 1)
  others = point_count(@edges) - growing
  if limit <= 0 or growth > (limit - others) / growing { fail :too_many_points(limit) }

  points = rule.applied(path, @grid(), repeats, rounds) else fail :out_of_range
  proof zigzag_spreads(path, @grid(), rule, repeats, rounds)
  marks = padded(@marks[edge], growth, mark)
  self = @with_edge(edge, points, marks, curved_limit)
}

// This tile with new points and marks on one edge, and their copies on its partner.
fn Tile.with_edge(
  self,
  edge: Int,
  take path: List<Point>,
  take path_marks: List<Mark>,
  curved_limit: Int = max_curved_points,
) -> Tile fails Refusal {
  proved require 0 <= edge < @edges.size, has_same_ends(@edges[edge], path)
  proved require path_marks.size == path.size
  proved require path_marks[0] is :sharp, path_marks[path.size - 1] is :sharp
  proved require curved_limit <= max_curved_points

  // Only the new outline can be at fault here. An edit needs this to claim when it makes any other
  // refusal.
  claim if fails refusal {
    refusal is :out_of_range | :too_many_points(_) | :touches_itself(_)
  }

  claim if succeeds { has_new_edge(self, result, edge, old path, old path_marks) }
  claim if succeeds and result.curves is some(curves) { joined(curves).size <= curved_limit }
  claim if fails and curved_limit == max_curved_points {
    every other: Tile {
      not has_new_edge(self, other, edge, old path, old path_marks)
    }
  }

  if not path.all(is_in_range) { fail :out_of_range }
  link = @links()[edge]
  var edges = copy @edges, marks = copy @marks
  edges[link.partner] = carried(path, link)
  edges[edge] = path
  marks[link.partner] = carried_marks(path_marks, link)
  marks[edge] = path_marks
  proof new_bends_fit(@edges, edges, @links(), edge)
  proof new_marks_fit(@edges, @marks, edges, marks, @links(), edge)
  prove every other: Tile {
    if has_new_edge(self, other, edge, edges[edge], marks[edge]) {
      other.edges == edges and other.marks == marks
    }
  } by {
    copies_agree(edges[edge], link, other.edges[link.partner], edges[link.partner])
    marks_agree(marks[edge], link, other.marks[link.partner], marks[link.partner])
  }

  checked_tile(@scheme, edges, marks, curved_limit)
}

fn Tile.move_corner(edit self, corner: Size, to: Point) fails Refusal {
  proved require corner < @edges.size
  claim if fails { identical(self, old self) }
  claim if succeeds { @edges.size == old @edges.size and @edges[corner][0] == to }
  claim if succeeds { moves_only_linked_corners(old self, self, corner) }

  if not is_in_range(to) { fail :out_of_range }
  corners = with_corner_at(@corners(), @links(), corner, to) else fail :is_pinned

  var edges = copy @edges
  for edge in 0..edges.size {
    last = edges[edge].size - 1
    edges[edge][0] = corners[edge]
    edges[edge][last] = corners[following(edge, edges.size)]
  }

  self = checked_tile(@scheme, edges, copy @marks)
}

fn Tile.check_has_edge(self, edge: Int) fails Refusal {
  if not (0 <= edge < @edges.size) { fail :no_such_edge }
}

fn Tile.check_has_point(self, id: PointId) fails Refusal {
  @check_has_edge(id.edge)
  if not (0 <= id.index < @edges[id.edge].size) { fail :no_such_point }
}

fn Tile.corners(self) -> List<Point> { @edges.map(path => path[0]) }

fn Tile.corner_at(self, id: PointId) -> Size? {
  if id.index == 0 { return id.edge }
  if id.index == @edges[id.edge].size - 1 { following(id.edge, @edges.size) } else { none }
}

// A path's marks, from those of its bends. It's refused unless there's one for each bend.
fn marks_with_corners(bend_marks: [Mark], path: [Point]) -> List<Mark> fails Refusal {
  if bend_marks.size != path.size - 2 { fail :does_not_fit }
  [Mark.sharp] + bend_marks + [Mark.sharp]
}

// Spreads marks out to every `stride`th index, with `filler` between them.
fn padded(marks: [Mark], stride: Int, filler: Mark) -> List<Mark> {
  proved require marks.size >= 1, stride >= 1
  claim is_padded(marks, result, stride, filler)

  List.filled_by((marks.size - 1) * stride + 1, index => {
    if index % stride == 0 { marks[index / stride] } else { filler }
  })
}
