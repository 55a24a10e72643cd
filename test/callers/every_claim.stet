// Relies on what each call claims, so that its release has to prove those claims again.

import interlock {
  Grid, Mark, Placement, Point, PointId, Position, Scheme, Tile, Transform, Window, Zigzag,
}

fn start(scheme: Scheme) -> Tile {
  claim result.scheme == scheme and every path in result.edges { path.size >= 2 }

  Tile(scheme)
}

fn reloaded(tile: Tile) -> Tile {
  claim succeeds and result.edges == tile.edges and result.marks == tile.marks

  Tile.from_edges(tile.scheme, tile.edges, tile.marks)
}

fn redraw(edit tile: Tile, edge: Int, bends: [Point]) {
  claim if succeeds { tile.edges[edge].size == bends.size + 2 } else { identical(tile, old tile) }

  tile.set_bends(edge, bends)
}

fn add(edit tile: Tile, id: PointId, point: Point) {
  claim if succeeds { tile.edges[id.edge][id.index] == point } else { identical(tile, old tile) }

  tile.add_point(id, point)
}

fn drag(edit tile: Tile, id: PointId, to: Point) {
  claim if succeeds { tile.edges[id.edge][id.index] == to } else { identical(tile, old tile) }

  tile.move_point(id, to)
}

fn remove(edit tile: Tile, id: PointId) {
  claim if fails { identical(tile, old tile) }
  claim if succeeds {
    tile.edges[id.edge].size == (old tile).edges[id.edge].size - 1
  }

  tile.remove_point(id)
}

fn mark_one(edit tile: Tile, id: PointId, mark: Mark) {
  claim tile.edges == old tile.edges and if succeeds { tile.marks[id.edge][id.index] == mark }

  tile.mark_bend(id, mark)
}

fn mark_all(edit tile: Tile, edge: Int, marks: [Mark]) {
  claim tile.edges == old tile.edges and if succeeds { tile.marks[edge].size == marks.size + 2 }

  tile.mark_bends(edge, marks)
}

fn strike(edit tile: Tile, edge: Int) {
  claim if fails { identical(tile, old tile) }
  claim if succeeds { tile.edges[edge][0] == (old tile).edges[edge][0] }

  tile.zigzag(edge, Zigzag.lightning())
}

fn shape(tile: Tile) -> List<Point> {
  claim every point in result { point.x.abs() <= 1_000_000_000 }

  tile.outline()
}

fn copies(tile: Tile, window: Window) -> List<Placement> {
  claim if succeeds {
    result.all(placement => placement.color < tile.color_count())
  }

  tile.placements(window)
}

fn colored_copies(tile: Tile, window: Window, colors: Int) -> List<Placement> {
  claim if succeeds {
    colors <= 6 and result.all(placement => placement.color < colors)
  }

  tile.placements_in_colors(window, colors)
}

fn snapped(grid: Grid, position: Position) -> Point? {
  claim if position.x.abs() <= 1e9 and position.y.abs() <= 1e9 { result is not none }

  grid.snap(position)
}

fn origin_after(first: Transform, second: Transform) -> Point {
  claim result == second.apply(first.shift)

  second.after(first).shift
}

fn main() {
  var tile = start(:square_slide)
  bend = PointId { edge: 0, index: 1 }
  redraw(edit tile, 0, [Point { x: 80_000, y: -20_000 }])
  add(edit tile, bend, Point { x: 30_000, y: -10_000 })
  to = snapped(tile.grid(), Position { x: 4e4, y: -2e4 }) else panic("it's in reach")
  drag(edit tile, bend, to)
  mark_one(edit tile, bend, :smooth)
  remove(edit tile, bend)
  mark_all(edit tile, 0, [:sharp])
  strike(edit tile, 1)
  Console.print("{shape(reloaded(tile)).size} points")

  window = Window { x: 1e5, y: 5e4, width: 0.0, height: 0.0 }
  Console.print("{copies(tile, window).size} and {colored_copies(tile, window, 4).size} copies")
  Console.print("{tile.links().map(link => origin_after(link.transform, link.transform).y)}")
}
