// What's proved of a tile's copies and their colors, beyond what any one call claims.

part of tile

// The harm, in the plane and with no word of views: a copy is drawn in the window, but not listed.
pub proof fn no_drawn_copy_is_missing(
  tile: Tile,
  window: Window,
  max_tiles: Int,
  placement: Placement,
  extremes: Extremes,
) {
  require is_default_placement(layout_of(tile.scheme), placement)
  require is_drawn_in(
    window,
    tile.grid(),
    joined(drawn(tile.edges, tile.curves)),
    placement.transform,
    extremes,
  )
  claim if tile.placements(window, max_tiles) returns listed { listed.has(placement) }

  if view_of(window, tile.grid()) returns view {
    drawn_copy_may_show(
      layout_of(tile.scheme),
      joined(drawn(tile.edges, tile.curves)),
      window,
      view,
      placement,
      extremes,
    )
  }
}

// Anywhere in the plane, each edge of a copy has a copy of another color against it, end to end.
pub proof fn no_edge_is_left_open(tile: Tile, colors: Int, site: Site, edge: Int) {
  require tile.color_count() <= colors <= 6
  require 0 <= site.aspect < layout_of(tile.scheme).cell.aspects.size, 0 <= edge < tile.edges.size

  spec layout = layout_of(tile.scheme)
  spec coloring = coloring_of(layout, colors)
  claim any other: Site {
    lies_against(tile, site, edge, other) and color_of(coloring, other) != color_of(coloring, site)
  }

  link = layout.links[layout.links[edge].partner]
  edges = drawn(tile.edges, tile.curves)
  prove is_copy(edges[layout.links[edge].partner], link, edges[edge])
  prove lies_against(tile, site, edge, site_across(layout.cell, site, link.transform))
  moves = layout.links.map(each_link => each_link.transform)
  color_changes_across(coloring, layout.cell, moves, moves[layout.links[edge].partner], site)
}

// The other copy has its partner edge on the same points. They run opposite ways unless just one
// copy is a mirror image, and so the two are on opposite sides.
spec fn lies_against(tile: Tile, site: Site, edge: Int, other: Site) -> Bool {
  layout = layout_of(tile.scheme)
  own = layout.cell.aspects.get(site.aspect) else return false
  first = layout.cell.aspects.get(other.aspect) else return false
  edges = drawn(tile.edges, tile.curves)
  path = edges.get(edge) else return false
  partner = edges[layout.links[edge].partner]
  other != site and partner.size == path.size and every index, point in partner {
    facing = if flips(own) == flips(first) { path.size - 1 - index } else { index }
    placed(layout.cell, other, point) == placed(layout.cell, site, path[facing])
  }
}

// A caller who slides a placement by as many repeats as there are colors finds the same color
// there.
pub proof fn colors_repeat_by_their_count(
  tile: Tile,
  colors: Int,
  a: Placement,
  b: Placement,
  right: Int,
  up: Int,
) {
  spec coloring = coloring_of(layout_of(tile.scheme), colors)

  require tile.color_count() <= colors <= 6
  require is_colored_by(coloring, a),
    is_colored_by(coloring, b),
    b.address.aspect == a.address.aspect
  require b.address.column == a.address.column + right * colors
  require b.address.row == a.address.row + up * colors

  claim a.color == b.color

  colors_repeat(coloring, a.address, b.address, right, up)
}

// In any block of `colors` by `colors` repeats, each color has an equal share of the copies.
pub proof fn colors_are_used_equally(tile: Tile, colors: Int, column: Int, row: Int, color: Int) {
  require tile.color_count() <= colors <= 6, 0 <= color < colors

  spec layout = layout_of(tile.scheme)
  spec coloring = coloring_of(layout, colors)
  claim coloring.count == colors
  claim tiles_in_block(coloring, layout.cell, column, row, color)
    == layout.cell.aspects.size * colors

  every_block_is_even(coloring, layout.cell, column, row, color)
}

// The harm, with no word of colorings: a copy changes color as the artist pans or edits.
pub proof fn no_copy_changes_color(
  tile: Tile,
  window: Window,
  max_tiles: Int,
  edited: Tile,
  new_window: Window,
  new_max_tiles: Int,
  colors: Int,
) {
  require edited.scheme == tile.scheme
  claim if tile.placements_in_colors(window, colors, max_tiles) returns before {
    if edited.placements_in_colors(new_window, colors, new_max_tiles) returns after {
      every a in before {
        every b in after { a.address != b.address or a.color == b.color }
      }
    }
  }
}
