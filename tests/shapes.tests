// The starting shapes, as they're drawn. Slides and half turns work on either grid, so for those
// schemes nothing else would notice the wrong one.

import interlock { Scheme, Tile }

// A side's length in thousands of steps, and the angle at its start in degrees.
data Side { length: Int, angle: Int }

fn rounded(number: F64) -> Int { number.round().to_int() else panic("a tile is finite") }

// A pinned corner in the middle of a straight side doesn't end it.
fn sides_of(scheme: Scheme) -> List<Side> {
  tile = Tile(scheme)
  corners = tile.outline().map(point => tile.grid().position(point))
  var sides = List<Side>()
  for index, corner in corners {
    (last, next) =
      (corners[(index - 1).floor_mod(corners.size)], corners[(index + 1) % corners.size])
    back = (last.y - corner.y).atan2(last.x - corner.x)
    onward = (next.y - corner.y).atan2(next.x - corner.x)
    angle = rounded((back - onward).to_degrees()).floor_mod(360)
    length = (next.x - corner.x).hypot(next.y - corner.y) / 1000.0
    if angle == 180 {
      sides[sides.size - 1].length = rounded(2.0 * length)
    } else {
      sides.push(Side { length: rounded(length), angle })
    }
  }

  sides
}

test "each scheme starts as the shape that it's named for, with straight edges" {
  scheme = each(Scheme.all)
  sides = sides_of(scheme)
  lengths = sides.map(side => side.length)
  expect Tile(scheme).edges.all(path => path.size == 2)
    and sides.all(side => 30 <= side.angle < 180)
  expect match scheme.name.cut('_').0 {
    "triangle" => sides.size == 3
    "square" => sides == List.filled(4, Side { length: 120, angle: 90 })
    "diamond" => lengths == List.filled(4, lengths[0])
    "kite" => lengths == [lengths[0], lengths[0], lengths[2], lengths[2]]
    "pentagon" => sides.size == 5
    "hexagon" => sides.size == 6
    else => false
  }
}

test "the regular triangles and hexagons aren't sheared" {
  sides = sides_of(
    each(
      :triangle_half_turn, :triangle_sixth_turn, :hexagon_slide, :hexagon_slide_half_turn,
      :hexagon_third_turn,
    )
  )
  expect sides.all(side => side == Side { length: sides[0].length, angle: 180 - 360 / sides.size })
}

test "the pentagon that slides and turns is an upright house" {
  expect sides_of(:pentagon_slide_half_turn).map(side => side.angle) == [136, 90, 90, 136, 88]
}
