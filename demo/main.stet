// Prints an SVG picture of interlocking birds. Given "gallery", it shows every scheme instead, with
// a zigzag on each edge.

import interlock { Mark, Point, PointId, Scheme, Tile, Window, Zigzag }
import markup

const palette: [Str; 3] = ["#f3e3c3", "#35607a", "#d9734e"]

// A starting tile is about 120,000 steps across, so this draws in thousands.
fn at(x: Int, y: Int) -> Point { Point { x: x * 1000, y: y * 1000 } }

// Gives an edge some smooth bends, and then some sharp ones.
fn draw(edit tile: Tile, edge: Int, smooth: [(Int, Int)], sharp: [(Int, Int)]) {
  marks = List.filled(smooth.size, Mark.smooth) + List.filled(sharp.size, Mark.sharp)
  tile.set_bends(edge, (smooth + sharp).map(((x, y)) => at(x, y)), marks)
}

// Only the top and the right are drawn. The belly and the tail follow from them.
fn bird() -> Tile {
  var tile = Tile(:square_slide)
  head = [(110, 134), (89, 131), (79, 109)]
  wing = [(72, 104), (70, 130), (56, 154)]
  feathers = [(24, 172), (32, 156), (22, 154), (32, 140), (24, 136), (38, 112)]
  breast = [(132, 24), (127, 54), (109, 84)]
  beak = [(116, 104), (140, 107)]
  draw(edit tile, 2, head, wing[..] + feathers[..])
  draw(edit tile, 1, breast, beak)

  // A stroke that would cut through the bird is refused, and the bird stays as it was.
  tile.move_point(PointId { edge: 1, index: 1 }, at(-60, 60)) catch refusal {
    Log.line("one stroke was refused: {refusal}")
  }

  tile
}

// Gives each pair of edges the boldest zigzag that there's room for.
fn zigzagged(scheme: Scheme) -> Tile {
  var tile = Tile(scheme)
  rules = [(Zigzag.snowflake(), 2), (Zigzag.lightning(), 2), (Zigzag.lightning(), 1)]
  for edge, link in copy tile.links() {
    if link.partner < edge { continue }
    for (rule, rounds) in rules {
      tile.zigzag(edge, rule, rounds: rounds) catch :touches_itself(_) { continue }
      break
    }
  }

  tile
}

// Draws the tile once, with its decoration, and then places copies of that. SVG's y points down, so
// the picture is turned over.
fn pattern(tile: Tile, window: Window, colors: Int, decoration: Html) -> Html {
  points = tile.outline().map(point => {
    position = tile.grid().position(point)
    "{position.x.round()},{position.y.round()}"
  })

  var copies = List<Html>()
  for placement in tile.placements_in_colors(window, colors) {
    matrix = tile.grid().matrix(placement.transform).map(number => "{number}").join(" ")
    copies.push(
      "<use href='#tile-{Int(tile.scheme)}' transform='matrix({matrix})' fill='{palette[placement.color]}'/>"
    )
  }

  """
    <svg viewBox="{window.x} {-window.y - window.height} {window.width} {window.height}">
    <defs><g id="tile-{Int(tile.scheme)}" stroke="#1d2730" stroke-width="1400" stroke-linejoin="round">
    <polygon points="{points.join(" ")}"/>{decoration}</g></defs>
    <g transform="scale(1 -1)">{copies}</g></svg>
    """
}

fn birds() -> Html {
  eye: Html = "<circle cx='107000' cy='119000' r='3500' fill='#1d2730' stroke='white'/>"
  window = Window { x: 0.0, y: 0.0, width: 900_000.0, height: 600_000.0 }
  flock = pattern(bird(), window, palette.size, eye)
  "<svg xmlns='http://www.w3.org/2000/svg' width='1200' height='800'>{flock}</svg>"
}

fn gallery() -> Html {
  var panels = List<Html>()
  for index, scheme in Scheme.all {
    tile = zigzagged(scheme)
    window = Window { x: 0.0, y: 0.0, width: 5e5, height: 5e5 }
    picture = pattern(tile, window, tile.color_count(), "")
    (x, y) = (10 + index % 7 * 230, 10 + index / 7 * 250)
    panels.push("""
      <svg x="{x}" y="{y}" width="220" height="220">{picture}</svg>
      <text x="{x}" y="{y + 237}" font-family="sans-serif" font-size="14">{scheme.name}</text>
      """)
  }

  "<svg xmlns='http://www.w3.org/2000/svg' width='1620' height='1010'>{panels}</svg>"
}

fn main() -> u8 {
  match Env.args() {
    [] => Console.print(birds().text())
    ["gallery"] => Console.print(gallery().text())
    else => {
      Log.line("give no argument for the birds, or the word gallery")
      return 2
    }
  }

  0
}
