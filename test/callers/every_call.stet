// Uses each of the package's calls, and has to prove its own lookups.

import interlock { Offset, Point, PointId, Position, Scheme, Tile, Window, Zigzag }

const bend = PointId { edge: 0, index: 1 }

fn main() {
  edited = edited_square()
  tile = Tile.from_edges(edited.scheme, edited.edges, edited.marks)
  Console.print("{tile.outline().size} points")
  show_picks(tile)
  show_links(tile)
  show_colors(tile)
  Console.print("{Scheme.all.count(scheme => scheme.symmetry.aspects(6, 6).size == 1)} only slide")
  for arg in Env.args() {
    show_refusals(arg.to_int() else panic("it has to be a whole number"))
  }
}

fn edited_square() -> Tile {
  var tile = Tile(:square_slide)
  tile.set_bends(0, [Point { x: 80_000, y: -20_000 }])
  tile.add_point(bend, Point { x: 30_000, y: -10_000 })
  tile.move_point(bend, tile.grid().snap(Position { x: 4e4, y: -2e4 }) else panic("it's in reach"))
  tile.mark_bend(bend, :smooth)
  tile.remove_point(bend)
  tile.mark_bends(0, [:sharp])
  peak = Zigzag { bends: [Offset { along: 0.5, out: 0.1 }] }
  for rule in [Zigzag.lightning(), Zigzag.snowflake(), Zigzag.battlement(), peak] {
    tile.set_bends(1, [])
    tile.zigzag(1, rule)
  }

  tile
}

fn show_picks(tile: Tile) {
  pointer = tile.grid().position(Point { x: 80_000, y: -20_000 })
  is_picked = tile.point_near(pointer, 1.0) == bend and tile.segment_near(pointer, 1.0) is not none
  Console.print("picked {is_picked}, pinned {tile.is_pinned(bend)}")
}

fn show_links(tile: Tile) {
  link = tile.links().first() else panic("a tile has edges")
  undone = link.transform.inverse().after(link.transform).slid(1, 2)
  origin = undone.apply(Point { x: 0, y: 0 })
  Console.print("{tile.grid().matrix(undone)} {undone.is_flip()} {origin.x}")
}

fn show_colors(tile: Tile) {
  window = Window { x: 6e4, y: 6e4, width: 4e5, height: 0.0 }
  (two, three, four) = (['a', 'b'], ['a', 'b', 'c'], ['a', 'b', 'c', 'd'])
  Console.print("{tile.color_count()} colors")
  Console.print("{tile.placements(window).map(placement => three[placement.color])}")
  Console.print("{tile.placements_in_colors(window, 2).map(placement => two[placement.color])}")
  Console.print("{tile.placements_in_colors(window, 4).map(placement => four[placement.color])}")
}

// If a count or a limit had a narrower type than Int, this couldn't be proved not to panic.
fn show_refusals(number: Int) {
  var tile = Tile(:square_slide), refused = ""
  (rule, window) = (Zigzag.lightning(), Window { x: 0.0, y: 0.0, width: 1.0, height: 1.0 })
  tile.zigzag(0, rule, repeats: number) catch _ { refused.add(" repeats") }
  tile.zigzag(0, rule, rounds: number) catch _ { refused.add(" rounds") }
  tile.zigzag(0, rule, max_points: number) catch _ { refused.add(" points") }
  _ = tile.placements(window, number) catch _ { refused.add(" tiles") }
  _ = tile.placements_in_colors(window, number, number) catch _ { refused.add(" colors") }
  Console.print("{number}:{refused}")
}
