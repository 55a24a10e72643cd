// The calls that list a tile's copies in a window, with their colors.

part of tile

// The fewest colors that keep the scheme's neighbors different. `placements` uses that many.
pub fn Tile.color_count(self) -> ColorCount { layout_of(@scheme).default_coloring().count }

// The copies that cover a window: each one whose bounding box meets it, so some may be out of
// sight. It fails if there are more than `max_tiles`, which may be any whole number.
pub fn Tile.placements(self, window: Window, max_tiles: Int = 1_000_000) -> List<Placement>
    fails WindowError {
  spec layout = layout_of(@scheme)
  claim (fails :bad_window) == not is_sound(window)
  claim if fails :too_many_tiles(limit) { limit == max_tiles }
  claim if succeeds { result.size <= max_tiles }

  // The next claim says more, but only this one is short enough to prove a caller's lookup.
  claim if succeeds { result.all(placement => placement.color < 3) }
  claim if succeeds {
    every placement in result {
      is_default_placement(layout, placement) and placement.color < @color_count()
    }
  }

  claim if succeeds {
    every late in 0..result.size {
      every early in 0..late { result[early].address != result[late].address }
    }
  }

  claim if succeeds {
    view = view_of(window, layout.grid)
    every address: Address {
      if may_show(layout, joined(drawn(@edges, @curves)), address, view) { lists(result, address) }
    }
  }

  claim if succeeds { all_neighbors_differ(layout.links, result) }

  view = view_of(window, @grid())
  coloring = layout_of(@scheme).default_coloring()
  covering(layout_of(@scheme), coloring, @outline(), view, max_tiles)
}

// The same copies, in `colors` colors that are numbered from 0 and used equally. There may be from
// `color_count()` to 6.
pub fn Tile.placements_in_colors(
  self,
  window: Window,
  colors: Int,
  max_tiles: Int = 1_000_000,
) -> List<Placement> fails WindowError | ColorError {
  spec layout = layout_of(@scheme)
  claim if not is_sound(window) {
    fails :bad_window
  } else if not (2 <= colors <= 6) {
    fails :bad_color_count
  } else if colors < @color_count() {
    fails :too_few_colors(_)
  } else if @placements(window, max_tiles) returns plain {
    succeeds and are_same_copies(plain, result) and (colors != @color_count() or result == plain)
  } else {
    fails :too_many_tiles(max_tiles)
  }

  // As in `placements`, this stands alone so that it can prove a caller's lookup.
  claim if succeeds { result.all(placement => placement.color < colors) }
  claim if succeeds {
    every placement in result { is_colored_by(coloring_of(layout, colors), placement) }
  }

  claim if succeeds { all_neighbors_differ(layout.links, result) }

  // A bad window is reported before a bad number, and too many tiles after it.
  view = view_of(window, @grid())
  coloring = coloring_with(layout_of(@scheme), colors)
  covering(layout_of(@scheme), coloring, @outline(), view, max_tiles)
}
