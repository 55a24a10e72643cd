// A tile, and the calls that make and read one. Every tile comes from `checked_tile`. The calls
// that reshape it are in edits.stet, and those that list its copies are in copies.stet.

part area, copies, copy_rules, edit_rules, edits, tile_rules

import ./cell { Address, Site, placed, site_across }
import ./checks { check_edges, check_marks, check_outline }
import ./coloring {
  ColorCount, color_changes_across, color_of, colors_repeat, every_block_is_even, tiles_in_block,
}
import ./corners { are_linked, with_corner_at }
import ./curves { Mark, is_curved, max_curved_points }
import ./edges {
  are_all_sharp, are_in_range, carried, carried_marks, copies_agree, has_curves, has_same_ends,
  is_closed, is_copy, joined, marks_agree, marks_fit, new_bends_fit, new_marks_fit, next_edge,
  outline_of, partners_match, point_count,
}
import ./lattice { Grid, Point, Position, Transform, flips, maps }
import ./layout { Link, coloring_of, is_paired, layout_of }
import ./outline { following, is_in_range, is_simple }
import ./picking { PointId, nearest_point, nearest_segment, piece_with }
import ./placements {
  ColorError, Extremes, Placement, Window, WindowError, all_neighbors_differ, are_same_copies,
  coloring_with, covering, drawn_copy_may_show, is_colored_by, is_default_placement, is_drawn_in,
  is_sound, lists, may_show, view_of,
}
import ./refusal { Refusal }
import ./scheme { Scheme }
import ./tracing { traced_edges }
import ./zigzag { Zigzag, is_spread, stride_of, zigzag_spreads, zigzagged }

// The edges run counterclockwise. Each lists its points from one corner to the next, with both
// corners. The points between those are its bends. `marks` has a mark for each point of `edges`.
//
// `curves` has the edges again, with the points of their curves. It's none if every bend is sharp,
// so that such a tile isn't stored twice.
pub type Tile {
  pub readonly scheme: Scheme,
  pub readonly edges: List<List<Point>>,
  pub readonly marks: List<List<Mark>>,
  curves: List<List<Point>>?,
}
  claim is_closed(@edges)
  claim partners_match(@edges, layout_of(@scheme).links)
  claim are_in_range(@edges)
  claim marks_fit(@edges, @marks, layout_of(@scheme).links)
  claim (@curves is none) == are_all_sharp(@marks)
  claim if @curves is some(curves) {
    traced_edges(@scheme, @edges, @marks) is some(traces)
      and curves == traces
      and joined(curves).size <= 1_000_000
  }

  claim is_closed(drawn(@edges, @curves))
  claim partners_match(drawn(@edges, @curves), layout_of(@scheme).links)
  claim is_simple(joined(drawn(@edges, @curves)))
  claim are_in_range(drawn(@edges, @curves))

pub Tile is Equal

// The scheme's starting shape, with straight edges.
pub fn Tile.new(scheme: Scheme) -> Tile {
  claim result.scheme == scheme

  corners = layout_of(scheme).corners
  edges = List.filled_by(corners.size, edge => {
    path: List<Point> = [corners[edge], corners[following(edge, corners.size)]]
    path
  })

  Tile.from_edges(scheme, edges) catch _ { panic("a scheme's starting shape is unsound") }
}

// Makes a tile again from its `scheme`, `edges` and `marks`, which are all that has to be saved.
// Without marks, every bend is sharp.
pub fn Tile.from_edges(
  scheme: Scheme,
  take edges: List<List<Point>>,
  marks: [List<Mark>]? = none,
) -> Tile fails Refusal {
  claim if succeeds { is_saved_as(result, scheme, old edges, marks) }

  // No tile's own edges and marks are ever refused.
  claim if fails {
    every tile: Tile { not is_saved_as(tile, scheme, old edges, marks) }
  }

  links = layout_of(scheme).links
  check_edges(edges, links)
  if marks is some(given) {
    check_marks(edges, given, links)
    return checked_tile(scheme, edges, copy given)
  }

  all_sharp = edges.map(path => List.filled(path.size, Mark.sharp))

  // Any sharp tile with these edges has just these marks, so it won't be refused.
  prove every tile: Tile {
    if tile.edges == edges and are_all_sharp(tile.marks) { tile.marks == all_sharp }
  }

  checked_tile(scheme, edges, all_sharp)
}

pub fn Tile.grid(self) -> Grid { layout_of(@scheme).grid }

// For each edge, its partner and the transform that lays it there.
pub fn Tile.links(self) -> [Link] { layout_of(@scheme).links }

// Every point once, counterclockwise from the first corner. Between the placed points, a curve has
// enough others to stay within 10 steps of its true shape.
pub fn Tile.outline(self) -> List<Point> {
  claim result == joined(drawn(@edges, @curves))

  outline_of(@drawn_edges())
}

// The closest placed point within `radius` of a position, for move_point or remove_point.
pub fn Tile.point_near(self, position: Position, radius: F64) -> PointId? {
  nearest_point(@edges, @grid(), position, radius)
}

// The piece whose outline is closest to a position, if that's within `radius`, as the id with which
// add_point splits it.
pub fn Tile.segment_near(self, position: Position, radius: F64) -> PointId? {
  segment = try nearest_segment(@drawn_edges(), @grid(), position, radius)
  if @curves is some(curves) { piece_with(segment, @edges, curves) } else { segment }
}

fn Tile.drawn_edges(self) -> [List<Point>] {
  if @curves is some(curves) { curves } else { @edges }
}

// Makes the tile that has these edges and marks, if its outline is sound. If it has curves, it may
// have `curved_limit` points at most. A tile without them has no limit.
fn checked_tile(
  scheme: Scheme,
  take edges: List<List<Point>>,
  take marks: List<List<Mark>>,
  curved_limit: Int = max_curved_points,
) -> Tile fails Refusal {
  proved require is_closed(edges), partners_match(edges, layout_of(scheme).links)
  proved require marks_fit(edges, marks, layout_of(scheme).links)
  proved require curved_limit <= max_curved_points
  claim if succeeds {
    result.scheme == scheme and result.edges == old edges and result.marks == old marks
  }

  claim if succeeds and result.curves is some(curves) { joined(curves).size <= curved_limit }
  claim if fails and curved_limit == max_curved_points {
    every tile: Tile {
      tile.scheme != scheme or tile.edges != old edges or tile.marks != old marks
    }
  }

  if not has_curves(marks) {
    check_outline(edges)
    return Tile { scheme, edges, marks, curves: none }
  }

  if not edges.all(path => path.all(is_in_range)) { fail :out_of_range }
  curves = traced_edges(scheme, edges, marks) else fail :too_many_points(curved_limit)
  if point_count(curves) > curved_limit { fail :too_many_points(curved_limit) }
  check_outline(curves)
  Tile { scheme, edges, marks, curves }
}
