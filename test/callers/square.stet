// The least that a program can do with a tile.

import interlock { Tile }

fn main() { Console.print("{Tile(:square_slide).outline().size}") }
