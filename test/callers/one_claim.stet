// Relies on what every tile claims, so that its release has to prove that again.

import interlock { Point, Tile }

fn shape(tile: Tile) -> List<Point> {
  claim every point in result { point.x.abs() <= 1_000_000_000 }

  tile.outline()
}

fn main() { Console.print("{shape(Tile(:square_slide)).size}") }
