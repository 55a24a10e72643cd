// Has to prove its lookup, which takes the package's claim that each color is below three.

import interlock { Tile, Window }

const palette: [Str; 3] = ["red", "green", "blue"]

fn main() {
  window = Window { x: 0.0, y: 0.0, width: 1.0, height: 1.0 }
  for placement in Tile(:square_slide).placements(window) {
    Console.print(palette[placement.color])
  }
}
