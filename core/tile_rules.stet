// The terms that a tile's claims are stated in, and the proofs that its edits keep them.

part of tile

pub spec fn marks_or_sharp(marks: [Mark]?, count: Int) -> [Mark] {
  if marks is some(given) { given } else { range_list(0, count).map(_ => Mark.sharp) }
}

pub spec fn is_padded(before: [Mark], after: [Mark], stride: Int, filler: Mark) -> Bool {
  is_spread(before, after, stride)
    and every index, mark in after { index % stride == 0 or mark == filler }
}

// A tile's edges as its outline has them.
pub spec fn drawn(edges: [List<Point>], curves: List<List<Point>>?) -> [List<Point>] {
  if curves is some(traces) { traces } else { edges }
}

// The tile has this scheme and these edges, and these marks or else only sharp ones.
pub spec fn is_saved_as(
  tile: Tile,
  scheme: Scheme,
  edges: [List<Point>],
  marks: [List<Mark>]?,
) -> Bool {
  tile.scheme == scheme
    and tile.edges == edges
    and if marks is some(given) { tile.marks == given } else { are_all_sharp(tile.marks) }
}

// The edge has these bends between its old corners, and nothing else changed but its partner.
pub spec fn has_new_bends(
  before: Tile,
  after: Tile,
  edge: Int,
  bends: [Point],
  marks: [Mark],
) -> Bool {
  if not changes_only_pair(before, after, edge) { return false }
  path = before.edges[edge]
  after.edges[edge] == [path[0]] + bends + [path[path.size - 1]]
    and after.marks[edge] == [Mark.sharp] + marks + [Mark.sharp]
}

spec fn has_new_edge(before: Tile, after: Tile, edge: Int, path: [Point], marks: [Mark]) -> Bool {
  changes_only_pair(before, after, edge)
    and after.edges[edge] == path
    and after.marks[edge] == marks
}

// The scheme is the same, and so are the points and marks of every edge but this one and its
// partner.
pub spec fn changes_only_pair(before: Tile, after: Tile, edge: Int) -> Bool {
  after.scheme == before.scheme
    and 0 <= edge < before.edges.size == after.edges.size
    and every other in 0..after.edges.size {
      other == edge
        or other == layout_of(before.scheme).links[edge].partner
        or (after.edges[other] == before.edges[other] and after.marks[other] == before.marks[other])
    }
}

// The scheme is the same, and so is every bend and mark, and every corner that isn't linked to this
// one.
pub spec fn moves_only_linked_corners(before: Tile, after: Tile, corner: Int) -> Bool {
  after.scheme == before.scheme
    and after.marks == before.marks
    and after.edges.size == before.edges.size
    and every edge in 0..after.edges.size {
      (was, path) = (before.edges[edge], after.edges[edge])
      path.size == was.size
        and (every index in 1..path.size - 1 { path[index] == was[index] })
        and (path[0] == was[0] or are_linked(layout_of(before.scheme).links, corner, edge))
    }
}

proof fn same_path_same_edges(before: Tile, after: Tile, edge: Int) {
  require changes_only_pair(before, after, edge), after.edges[edge] == before.edges[edge]
  claim after.edges == before.edges

  link = layout_of(before.scheme).links[edge]
  copies_agree(before.edges[edge], link, before.edges[link.partner], after.edges[link.partner])
}

proof fn same_marks_everywhere(before: Tile, after: Tile, edge: Int) {
  require changes_only_pair(before, after, edge), after.marks[edge] == before.marks[edge]
  claim after.marks == before.marks

  // The edge's marks settle its partner's.
  link = layout_of(before.scheme).links[edge]
  marks_agree(before.marks[edge], link, before.marks[link.partner], after.marks[link.partner])
}

// However two tiles were made, the same scheme, placed points and marks give the same outline.
pub proof fn outline_has_no_history(a: Tile, b: Tile) {
  require a.scheme == b.scheme, a.edges == b.edges, a.marks == b.marks
  claim a == b and a.outline() == b.outline()
}

pub proof fn outline_has_every_placed_point(tile: Tile, edge: Int, index: Int) {
  require 0 <= edge < tile.edges.size, 0 <= index < tile.edges[edge].size
  claim tile.outline().has(tile.edges[edge][index])

  edges = drawn(tile.edges, tile.curves)
  prove edges[edge].has(tile.edges[edge][index])
  if edges[edge].find(tile.edges[edge][index]) is some(at) { joined_has(edges, edge, at) }
}

// An edge's last point is there as the next one's first.
proof fn joined_has(edges: [List<Point>], edge: Int, index: Int) {
  require is_closed(edges), 0 <= edge < edges.size, 0 <= index < edges[edge].size
  claim joined(edges).has(edges[edge][index])
}

// The harm, in the plane and with no word of views: a copy is drawn in the window, but not listed.
pub proof fn no_drawn_copy_is_missing(
  tile: Tile,
  window: Window,
  max_tiles: Int,
  placement: Placement,
  extremes: Extremes,
) {
  require is_genuine(layout_of(tile.scheme), placement)
  require is_drawn_in(
    window,
    tile.grid(),
    joined(drawn(tile.edges, tile.curves)),
    placement.transform,
    extremes,
  )
  claim if tile.placements(window, max_tiles) returns listed { listed.has(placement) }

  if view_of(window, tile.grid()) returns view {
    drawn_copy_may_show(
      layout_of(tile.scheme),
      joined(drawn(tile.edges, tile.curves)),
      window,
      view,
      placement,
      extremes,
    )
  }
}

// Anywhere in the plane, each edge of a copy has a copy of another color against it, end to end.
pub proof fn no_edge_is_left_open(tile: Tile, colors: Int, site: Site, edge: Int) {
  require tile.color_count() <= colors <= 6
  require 0 <= site.aspect < layout_of(tile.scheme).cell.aspects.size, 0 <= edge < tile.edges.size

  spec layout = layout_of(tile.scheme)
  spec coloring = coloring_of(layout, colors)
  claim any other: Site {
    lies_against(tile, site, edge, other) and color_of(coloring, other) != color_of(coloring, site)
  }

  link = layout.links[layout.links[edge].partner]
  edges = drawn(tile.edges, tile.curves)
  prove is_copy(edges[layout.links[edge].partner], link, edges[edge])
  prove lies_against(tile, site, edge, site_across(layout.cell, site, link.transform))
  moves = layout.links.map(each_link => each_link.transform)
  color_changes_across(coloring, layout.cell, moves, moves[layout.links[edge].partner], site)
}

// The other copy has its partner edge on the same points. They run opposite ways unless just one
// copy is a mirror image, and so the two are on opposite sides.
spec fn lies_against(tile: Tile, site: Site, edge: Int, other: Site) -> Bool {
  layout = layout_of(tile.scheme)
  own = layout.cell.aspects.get(site.aspect) else return false
  first = layout.cell.aspects.get(other.aspect) else return false
  edges = drawn(tile.edges, tile.curves)
  path = edges.get(edge) else return false
  partner = edges[layout.links[edge].partner]
  other != site and partner.size == path.size and every index, point in partner {
    facing = if flips(own) == flips(first) { path.size - 1 - index } else { index }
    placed(layout.cell, other, point) == placed(layout.cell, site, path[facing])
  }
}

// A caller who slides a placement by as many repeats as there are colors finds the same color
// there.
pub proof fn colors_repeat_by_their_count(
  tile: Tile,
  colors: Int,
  a: Placement,
  b: Placement,
  right: Int,
  up: Int,
) {
  spec coloring = coloring_of(layout_of(tile.scheme), colors)

  require tile.color_count() <= colors <= 6
  require is_colored_by(coloring, a),
    is_colored_by(coloring, b),
    b.address.aspect == a.address.aspect
  require b.address.column == a.address.column + right * colors
  require b.address.row == a.address.row + up * colors

  claim a.color == b.color

  colors_repeat(coloring, a.address, b.address, right, up)
}

// In any block of `colors` by `colors` repeats, each color has an equal share of the copies.
pub proof fn colors_are_used_equally(tile: Tile, colors: Int, column: Int, row: Int, color: Int) {
  require tile.color_count() <= colors <= 6, 0 <= color < colors

  spec layout = layout_of(tile.scheme)
  spec coloring = coloring_of(layout, colors)
  claim coloring.count == colors
  claim tiles_in_block(coloring, layout.cell, column, row, color)
    == layout.cell.aspects.size * colors

  every_block_is_even(coloring, layout.cell, column, row, color)
}

// The harm, with no word of colorings: a copy changes color as the artist pans or edits.
pub proof fn no_copy_changes_color(
  tile: Tile,
  window: Window,
  max_tiles: Int,
  edited: Tile,
  new_window: Window,
  new_max_tiles: Int,
  colors: Int,
) {
  require edited.scheme == tile.scheme
  claim if tile.placements_in_colors(window, colors, max_tiles) returns before {
    if edited.placements_in_colors(new_window, colors, new_max_tiles) returns after {
      every a in before {
        every b in after { a.address != b.address or a.color == b.color }
      }
    }
  }
}
