// The tiling schemes, as data. core/layout.stet works out from a row how its edges are linked.

import ./lattice { Grid, Transform, identity }

// The seven wallpaper groups that have no mirror lines, by their usual names.
pub type Symmetry = p1 | p2 | p3 | p4 | p6 | pg | pgg

// Heesch's 28 ways for one tile to fill the plane. A name gives the starting shape, and how its
// copies move.
//
// `symbol` is Heesch's, with an entry for each side. T slides onto its partner, G flips onto it, C
// turns about its own middle, and C3, C4 and C6 make a third, a quarter or a sixth of a turn about
// a corner. The pattern repeats every `cell` along the lattice's axes. `shape` has the starting
// corners, counterclockwise. Both are in coarse steps, which core/layout.stet scales up.
pub table Scheme | symbol: Str | symmetry: Symmetry | grid: Grid | cell: (Int, Int)
    | shape: List<(Int, Int)> {
  square_slide             | "TTTT"         | :p1  | :square     | (12, 12) | [(0, 0), (12, 0), (12, 12), (0, 12)]
  hexagon_slide            | "TTTTTT"       | :p1  | :triangular | (12, 12) | [(4, -8), (8, -4), (4, 4), (-4, 8), (-8, 4), (-4, -4)]
  triangle_half_turn       | "CCC"          | :p2  | :triangular | (18, 18) | [(0, 0), (18, 0), (0, 18)]
  diamond_half_turn        | "CCCC"         | :p2  | :square     | (16, 16) | [(4, -4), (12, 4), (4, 12), (-4, 4)]
  square_slide_half_turn   | "TCTC"         | :p2  | :square     | (24, 12) | [(0, 0), (12, 0), (12, 12), (0, 12)]
  pentagon_slide_half_turn | "TCTCC"        | :p2  | :triangular | (10, 30) | [(-6, 12), (0, 0), (10, 0), (4, 12), (-4, 18)]
  hexagon_slide_half_turn  | "TCCTCC"       | :p2  | :triangular | (12, 24) | [(8, 2), (4, 10), (-4, 14), (-8, 10), (-4, 2), (4, -2)]
  diamond_third_turn       | "C3C3C3C3"     | :p3  | :triangular | (21, 21) | [(0, 0), (14, -7), (21, 0), (7, 7)]
  hexagon_third_turn       | "C3C3C3C3C3C3" | :p3  | :triangular | (21, 21) | [(0, 7), (0, 0), (7, -7), (14, -7), (14, 0), (7, 7)]
  triangle_quarter_turn    | "CC4C4"        | :p4  | :square     | (24, 24) | [(0, 0), (24, 0), (12, 12)]
  square_quarter_turn      | "C4C4C4C4"     | :p4  | :square     | (24, 24) | [(0, 12), (0, 0), (12, 0), (12, 12)]
  pentagon_quarter_turn    | "CC4C4C4C4"    | :p4  | :square     | (24, 24) | [(9, -3), (15, 3), (12, 12), (3, 9), (0, 0)]
  triangle_third_turn      | "CC3C3"        | :p6  | :triangular | (30, 30) | [(0, 0), (30, 0), (10, 10)]
  triangle_sixth_turn      | "CC6C6"        | :p6  | :triangular | (30, 30) | [(20, -10), (10, 10), (0, 0)]
  kite_sixth_turn          | "C3C3C6C6"     | :p6  | :triangular | (30, 30) | [(15, 0), (10, 10), (0, 15), (0, 0)]
  pentagon_sixth_turn      | "CC3C3C6C6"    | :p6  | :triangular | (30, 30) | [(14, -3), (16, 3), (10, 10), (3, 11), (0, 0)]
  square_slide_flip        | "TGTG"         | :pg  | :square     | (12, 24) | [(-6, 12), (-6, 0), (6, 0), (6, 12)]
  diamond_flip             | "G1G1G2G2"     | :pg  | :square     | (16, 16) | [(4, 0), (12, 8), (4, 16), (-4, 8)]
  hexagon_flip_adjacent    | "TG1G1TG2G2"   | :pg  | :square     | (20, 12) | [(2, 0), (8, 0), (12, 6), (8, 12), (2, 12), (-2, 6)]
  hexagon_flip_across      | "TG1G2TG2G1"   | :pg  | :square     | (12, 20) | [(9, -3), (9, 3), (3, 7), (-3, 3), (-3, -3), (3, -7)]
  triangle_flip_half_turn  | "CGG"          | :pgg | :square     | (18, 32) | [(-9, 0), (9, 0), (0, 16)]
  diamond_flip_half_turn   | "CCGG"         | :pgg | :square     | (16, 32) | [(-4, 4), (4, -4), (12, 4), (4, 12)]
  square_flip_half_turn    | "CGCG"         | :pgg | :square     | (24, 24) | [(0, 6), (0, -6), (12, -6), (12, 6)]
  pentagon_flip_half_turn  | "TCTGG"        | :pgg | :square     | (12, 48) | [(-6, 9), (-6, 0), (6, 0), (6, 9), (0, 15)]
  hexagon_flip_half_turn   | "TCCTGG"       | :pgg | :square     | (12, 40) | [(-3, 8), (-3, 2), (3, -2), (9, 2), (9, 8), (3, 12)]
  square_double_flip       | "G1G2G1G2"     | :pgg | :square     | (24, 24) | [(0, 0), (12, 0), (12, 12), (0, 12)]
  pentagon_double_flip     | "CG1G2G1G2"    | :pgg | :square     | (24, 24) | [(-3, 3), (3, -3), (12, 0), (9, 9), (0, 12)]
  hexagon_double_flip      | "CG1CG2G1G2"   | :pgg | :square     | (20, 24) | [(-2, 3), (2, -3), (8, -3), (12, 3), (8, 9), (2, 9)]
}

// Where the tiles of one cell go. Sliding these by whole cells gives every other tile.
pub fn Symmetry.aspects(self, width: Int, height: Int) -> List<Transform> {
  half_turn = Transform { xx: -1, xy: 0, yx: 0, yy: -1 }
  flip = Transform { xx: -1, xy: 0, yx: 0, yy: 1 }
  match self {
    :p1 => [identity]
    :p2 => [identity, half_turn]
    :p3 => powers(Transform { xx: -1, xy: -1, yx: 1, yy: 0 }, 3)
    :p4 => powers(Transform { xx: 0, xy: -1, yx: 1, yy: 0 }, 4)
    :p6 => powers(Transform { xx: 0, xy: -1, yx: 1, yy: 1 }, 6)
    :pg => [identity, flip.slid(0, height / 2)]
    :pgg => {
      glide = flip.slid(width / 2, height / 2)
      [identity, half_turn, glide, glide.after(half_turn)]
    }
  }
}

fn powers(turn: Transform, count: Size) -> List<Transform> {
  var turns: List<Transform> = [identity]
  for index in 1..count { turns.push(turn.after(turns[index - 1])) }
  turns
}
