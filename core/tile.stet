// A tile, and the edits that reshape it. Each edit works on a copy of the edges, which replaces
// them only if its outline is sound.

part area, copies, copy_rules, tile_rules

import ./cell { Address, Site, placed, site_across }
import ./checks { check_edges, check_marks, check_outline }
import ./coloring {
  ColorCount, color_changes_across, color_of, colors_repeat, every_block_is_even, tiles_in_block,
}
import ./corners { are_linked, with_corner_at }
import ./curves { Mark, is_curved, max_curved_points }
import ./edges {
  are_all_sharp, are_in_range, carried, carried_marks, copies_agree, has_curves, has_same_ends,
  is_closed, is_copy, joined, marks_agree, marks_fit, new_bends_fit, new_marks_fit, next_edge,
  outline_of, partners_match, point_count,
}
import ./lattice { Grid, Point, Position, Transform, flips, maps }
import ./layout { Link, coloring_of, is_paired, layout_of }
import ./outline { following, is_in_range, is_simple }
import ./picking { PointId, nearest_point, nearest_segment, piece_with }
import ./placements {
  ColorError, Extremes, Placement, Window, WindowError, are_same_copies, coloring_with,
  colors_differ, covering, drawn_copy_may_show, is_colored_by, is_drawn_in, is_genuine, is_sound,
  lists, may_show, recolor, share_an_edge, view_of,
}
import ./refusal { Refusal }
import ./scheme { Scheme }
import ./tracing { traced_edges }
import ./zigzag { Zigzag, is_spread, stride_of, zigzag_spreads, zigzagged }

// The edges run counterclockwise. Each lists its points from one corner to the next, with both
// corners. The points between those are its bends. `marks` has a mark for each point of `edges`.
//
// `curves` has the edges again, with the points of their curves. It's none if every bend is sharp,
// so that such a tile isn't stored twice.
pub type Tile {
  pub readonly scheme: Scheme,
  pub readonly edges: List<List<Point>>,
  pub readonly marks: List<List<Mark>>,
  curves: List<List<Point>>?,
}
  claim is_closed(@edges)
  claim partners_match(@edges, layout_of(@scheme).links)
  claim are_in_range(@edges)
  claim marks_fit(@edges, @marks, layout_of(@scheme).links)
  claim (@curves is none) == are_all_sharp(@marks)
  claim if @curves is some(curves) {
    traced_edges(@scheme, @edges, @marks) is some(traces)
      and curves == traces
      and joined(curves).size <= 1_000_000
  }

  claim is_closed(drawn(@edges, @curves))
  claim partners_match(drawn(@edges, @curves), layout_of(@scheme).links)
  claim is_simple(joined(drawn(@edges, @curves)))
  claim are_in_range(drawn(@edges, @curves))

pub Tile is Equal

// The scheme's starting shape, with straight edges.
pub fn Tile.new(scheme: Scheme) -> Tile {
  claim result.scheme == scheme

  corners = layout_of(scheme).corners
  edges = List.filled_by(corners.size, edge => {
    path: List<Point> = [corners[edge], corners[following(edge, corners.size)]]
    path
  })

  Tile.from_edges(scheme, edges) catch _ { panic("a scheme's starting shape is unsound") }
}

// Makes a tile again from its `scheme`, `edges` and `marks`, which are all that has to be saved.
// Without marks, every bend is sharp.
pub fn Tile.from_edges(
  scheme: Scheme,
  take edges: List<List<Point>>,
  marks: [List<Mark>]? = none,
) -> Tile fails Refusal {
  claim if succeeds { is_saved_as(result, scheme, old edges, marks) }

  // No tile's own edges and marks are ever refused.
  claim if fails {
    every tile: Tile { not is_saved_as(tile, scheme, old edges, marks) }
  }

  links = layout_of(scheme).links
  check_edges(edges, links)
  if marks is some(given) {
    check_marks(edges, given, links)
    return checked_tile(scheme, edges, copy given)
  }

  all_sharp = edges.map(path => List.filled(path.size, Mark.sharp))
  prove every tile: Tile {
    if tile.edges == edges and are_all_sharp(tile.marks) { tile.marks == all_sharp }
  }

  checked_tile(scheme, edges, all_sharp)
}

pub fn Tile.grid(self) -> Grid { layout_of(@scheme).grid }

// For each edge, its partner and the transform that lays it there.
pub fn Tile.links(self) -> [Link] { layout_of(@scheme).links }

// Every point once, counterclockwise from the first corner. Between the placed points, a curve has
// enough others to stay within 10 steps of its true shape.
pub fn Tile.outline(self) -> List<Point> {
  claim result == joined(drawn(@edges, @curves))

  outline_of(@drawn_edges())
}

// The closest placed point within `radius` of a position, for move_point or remove_point.
pub fn Tile.point_near(self, position: Position, radius: F64) -> PointId? {
  nearest_point(@edges, @grid(), position, radius)
}

// The piece whose outline is closest to a position, if that's within `radius`, as the id with which
// add_point splits it.
pub fn Tile.segment_near(self, position: Position, radius: F64) -> PointId? {
  segment = try nearest_segment(@drawn_edges(), @grid(), position, radius)
  if @curves is some(curves) { piece_with(segment, @edges, curves) } else { segment }
}

// Replaces all of an edge's bends, and its partner's with their copies. `marks` has one for each
// bend, and without it they're all sharp.
pub fn Tile.set_bends(edit self, edge: Int, bends: [Point], marks: [Mark]? = none) fails Refusal {
  spec wanted = marks_or_sharp(marks, bends.size)
  claim if fails { identical(self, old self) }
  claim if succeeds { has_new_bends(old self, self, edge, bends, wanted) }

  // It's only refused if no tile at all has those bends.
  claim if fails {
    every other: Tile { not has_new_bends(old self, other, edge, bends, wanted) }
  }

  before = @path(edge)
  if marks is some(given) and given.size != bends.size { fail :does_not_fit }
  path = [before[0]] + bends + [before[before.size - 1]]
  path_marks = if marks is some(given) {
    [Mark.sharp] + given + [Mark.sharp]
  } else {
    List.filled(path.size, Mark.sharp)
  }

  self = @with_edge(edge, path, path_marks)
}

// This tile with new points and marks on one edge, and their copies on its partner.
fn Tile.with_edge(
  self,
  edge: Int,
  take path: List<Point>,
  take path_marks: List<Mark>,
  max_points: Int = max_curved_points,
) -> Tile fails Refusal {
  proved require 0 <= edge < @edges.size, has_same_ends(@edges[edge], path)
  proved require path_marks.size == path.size
  proved require path_marks[0] is :sharp, path_marks[path.size - 1] is :sharp
  claim never fails :bad_zigzag_count
  claim if succeeds { has_new_edge(self, result, edge, old path, old path_marks) }
  claim if succeeds and result.curves is some(curves) { joined(curves).size <= max_points }
  claim if fails and max_points >= max_curved_points {
    every other: Tile {
      not has_new_edge(self, other, edge, old path, old path_marks)
    }
  }

  if not path.all(is_in_range) { fail :out_of_range }
  link = @links()[edge]
  var edges = copy @edges, marks = copy @marks
  edges[link.partner] = carried(path, link)
  edges[edge] = path
  marks[link.partner] = carried_marks(path_marks, link)
  marks[edge] = path_marks
  proof new_bends_fit(@edges, edges, @links(), edge)
  proof new_marks_fit(@edges, @marks, edges, marks, @links(), edge)
  prove every other: Tile {
    if has_new_edge(self, other, edge, edges[edge], marks[edge]) {
      other.edges == edges and other.marks == marks
    }
  } by {
    copies_agree(edges[edge], link, other.edges[link.partner], edges[link.partner])
    marks_agree(marks[edge], link, other.marks[link.partner], marks[link.partner])
  }

  checked_tile(@scheme, edges, marks, max_points)
}

// Adds a point just before the one that `id` names, so that `id` then names the new point. It's
// smooth if the piece that it splits was curved.
pub fn Tile.add_point(edit self, id: PointId, point: Point) fails Refusal {
  claim if fails { identical(self, old self) }
  claim if succeeds {
    before = (old @edges)[id.edge]
    @edges[id.edge] == before[..id.index] + [point] + before[id.index..]
  }

  claim if succeeds {
    before = (old @marks)[id.edge]
    was_straight = before[id.index - 1] is :sharp and before[id.index] is :sharp
    added = if was_straight { Mark.sharp } else { Mark.smooth }
    @marks[id.edge] == before[..id.index] + [added] + before[id.index..]
  }

  claim if succeeds { changes_only_pair(old self, self, id.edge) }

  path = @path_with(id)
  if id.index == 0 { fail :is_corner }
  marks = @marks[id.edge]
  mark = if is_curved(marks, id.index) { Mark.smooth } else { Mark.sharp }
  @set_bends(
    id.edge,
    path[1..id.index] + [point] + path[id.index..path.size - 1],
    marks[1..id.index] + [mark] + marks[id.index..path.size - 1],
  )
}

// Drags a bend or a corner, along with its copies. Only where it ends up matters, so it may jump
// over other parts of the outline.
pub fn Tile.move_point(edit self, id: PointId, to: Point) fails Refusal {
  claim if fails { identical(self, old self) }
  claim if succeeds { @edges[id.edge][id.index] == to and @marks == old @marks }
  claim if succeeds {
    before = (old @edges)[id.edge]
    if id.index == 0 {
      moves_only_linked_corners(old self, self, id.edge)
    } else if id.index == before.size - 1 {
      moves_only_linked_corners(old self, self, next_edge(id.edge, @edges.size))
    } else {
      @edges[id.edge] == before.with_item_at(id.index, to)
        and changes_only_pair(old self, self, id.edge)
    }
  }

  path = @path_with(id)
  if @corner_at(id) is some(corner) { return @move_corner(corner, to) }
  spec unmoved = self
  marks = copy @marks[id.edge][1..path.size - 1]
  @set_bends(id.edge, path[1..id.index] + [to] + path[id.index + 1..path.size - 1], marks)

  // Without this step the proof only just passes, and a caller's release might miss it.
  proof same_marks_everywhere(unmoved, self, id.edge)
}

fn Tile.move_corner(edit self, corner: Size, to: Point) fails Refusal {
  proved require corner < @edges.size
  claim if fails { identical(self, old self) }
  claim if succeeds { @edges.size == old @edges.size and @edges[corner][0] == to }
  claim if succeeds { moves_only_linked_corners(old self, self, corner) }

  if not is_in_range(to) { fail :out_of_range }
  corners = with_corner_at(@corners(), @links(), corner, to) else fail :is_pinned

  var edges = copy @edges
  for edge in 0..edges.size {
    last = edges[edge].size - 1
    edges[edge][0] = corners[edge]
    edges[edge][last] = corners[following(edge, edges.size)]
  }

  self = checked_tile(@scheme, edges, copy @marks)
}

// Whether a point is a corner that the pattern turns about, and so can't be dragged.
pub fn Tile.is_pinned(self, id: PointId) -> Bool fails Refusal {
  point = @path_with(id)[id.index]
  corner = @corner_at(id) else return false
  with_corner_at(@corners(), @links(), corner, Point { ..point, x: point.x + 1 }) is none
}

// Removes a bend, and joins the points on either side of it.
pub fn Tile.remove_point(edit self, id: PointId) fails Refusal {
  claim if fails { identical(self, old self) }
  claim if succeeds { @edges[id.edge] == (old @edges)[id.edge].without(id.index) }
  claim if succeeds { @marks[id.edge] == (old @marks)[id.edge].without(id.index) }
  claim if succeeds { changes_only_pair(old self, self, id.edge) }

  path = @path_with(id)
  if @corner_at(id) is not none { fail :is_corner }
  marks = @marks[id.edge]
  @set_bends(
    id.edge,
    path[1..id.index] + path[id.index + 1..path.size - 1],
    marks[1..id.index] + marks[id.index + 1..path.size - 1],
  )
}

// Makes a bend sharp or smooth, along with its copy.
pub fn Tile.mark_bend(edit self, id: PointId, mark: Mark) fails Refusal {
  claim if fails { identical(self, old self) }
  claim if succeeds {
    @marks[id.edge] == (old @marks)[id.edge].with_item_at(id.index, mark)
  }

  claim if succeeds {
    @edges == old @edges and changes_only_pair(old self, self, id.edge)
  }

  path = @path_with(id)
  if @corner_at(id) is not none { fail :is_corner }
  marks = @marks[id.edge]
  @mark_bends(id.edge, marks[1..id.index] + [mark] + marks[id.index + 1..path.size - 1])
}

// Marks all of an edge's bends in one edit. `marks` has one for each bend, and none for the
// corners.
pub fn Tile.mark_bends(edit self, edge: Int, marks: [Mark]) fails Refusal {
  claim if fails { identical(self, old self) }
  claim if succeeds { @marks[edge] == [Mark.sharp] + marks + [Mark.sharp] }
  claim if succeeds {
    @edges == old @edges and changes_only_pair(old self, self, edge)
  }

  spec before = self
  path = @path(edge)
  @set_bends(edge, copy path[1..path.size - 1], marks)
  proof same_path_same_edges(before, self, edge)
}

// Replaces the straight line between each two placed points of an edge with `repeats` copies of a
// rule, end to end. Each further round applies the rule to every line that the last one made. The
// new bends get `mark`, and smooth ones draw waves. The size grows quickly with the rounds, so it's
// refused if the outline would have more than `max_points`, which may be any whole number. It's
// also refused with fewer than 1 repeat or 0 rounds.
pub fn Tile.zigzag(
  edit self,
  edge: Int,
  rule: Zigzag,
  repeats: Int = 1,
  rounds: Int = 1,
  max_points: Int = 1_000_000,
  mark: Mark = :sharp,
) fails Refusal {
  claim if fails { identical(self, old self) }
  claim if not (0 <= edge < old @edges.size) {
    fails :no_such_edge
  } else if repeats < 1 or rounds < 0 {
    fails :bad_zigzag_count
  } else if max_points <= 0 {
    fails :too_many_points(max_points)
  } else {
    never fails :bad_zigzag_count
  }

  claim if succeeds { changes_only_pair(old self, self, edge) }
  claim if succeeds {
    @edges[edge] == zigzagged((old @edges)[edge], @grid(), rule, repeats, rounds)
  }

  // The old points keep their marks, and all the others have the new one.
  claim if succeeds {
    stride = stride_of(rule, repeats, rounds)
    is_spread((old @edges)[edge], @edges[edge], stride)
      and is_padded((old @marks)[edge], @marks[edge], stride, mark)
  }

  claim if succeeds and @curves is some(curves) { joined(curves).size <= max_points }

  path = @path(edge)
  if repeats < 1 or rounds < 0 { fail :bad_zigzag_count }
  will_curve = @curves is not none or (mark is :smooth and not rule.does_nothing(rounds))
  limit = if will_curve { min(max_points, max_curved_points) } else { max_points }
  growth = rule.growth(repeats, rounds) else fail :too_many_points(limit)

  // The edge and its partner grow alike. This only counts the placed points, so as not to make too
  // many of those. The curves' points are counted once they're traced.
  growing = 2 * (path.size - 1)
  others = point_count(@edges) - growing
  if limit <= 0 or growth > (limit - others) / growing { fail :too_many_points(limit) }

  points = rule.applied(path, @grid(), repeats, rounds) else fail :out_of_range
  proof zigzag_spreads(path, @grid(), rule, repeats, rounds)
  marks = padded(@marks[edge], growth, mark)
  self = @with_edge(edge, points, marks, max_points)
}

fn Tile.path(self, edge: Int) -> [Point] fails Refusal {
  if not (0 <= edge < @edges.size) { fail :no_such_edge }
  @edges[edge]
}

fn Tile.path_with(self, id: PointId) -> [Point] fails Refusal {
  path = @path(id.edge)
  if not (0 <= id.index < path.size) { fail :no_such_point }
  path
}

fn Tile.drawn_edges(self) -> [List<Point>] {
  if @curves is some(curves) { curves } else { @edges }
}

fn Tile.corners(self) -> List<Point> { @edges.map(path => path[0]) }

fn Tile.corner_at(self, id: PointId) -> Size? {
  if id.index == 0 { return id.edge }
  if id.index == @edges[id.edge].size - 1 { following(id.edge, @edges.size) } else { none }
}

// Spreads marks out to every `stride`th index, with `filler` between them.
fn padded(marks: [Mark], stride: Int, filler: Mark) -> List<Mark> {
  proved require marks.size >= 1, stride >= 1
  claim is_padded(marks, result, stride, filler)

  List.filled_by((marks.size - 1) * stride + 1, index => {
    if index % stride == 0 { marks[index / stride] } else { filler }
  })
}

// Makes the tile that has these edges and marks, if its outline is sound. `max_points` only limits
// a tile that has curves.
fn checked_tile(
  scheme: Scheme,
  take edges: List<List<Point>>,
  take marks: List<List<Mark>>,
  max_points: Int = max_curved_points,
) -> Tile fails Refusal {
  proved require is_closed(edges), partners_match(edges, layout_of(scheme).links)
  proved require marks_fit(edges, marks, layout_of(scheme).links)
  claim if succeeds {
    result.scheme == scheme and result.edges == old edges and result.marks == old marks
  }

  claim if succeeds and result.curves is some(curves) { joined(curves).size <= max_points }
  claim if fails and max_points >= max_curved_points {
    every tile: Tile {
      tile.scheme != scheme or tile.edges != old edges or tile.marks != old marks
    }
  }

  if not has_curves(marks) {
    check_outline(edges)
    return Tile { scheme, edges, marks, curves: none }
  }

  if not edges.all(path => path.all(is_in_range)) { fail :out_of_range }
  limit = min(max_points, max_curved_points)
  curves = traced_edges(scheme, edges, marks) else fail :too_many_points(limit)
  if point_count(curves) > limit { fail :too_many_points(limit) }
  check_outline(curves)
  Tile { scheme, edges, marks, curves }
}
