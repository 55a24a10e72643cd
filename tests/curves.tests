import interlock { Mark, Point, Tile }
import ./helpers { arch, at, id, passes, window_at }

test "a smooth bend makes an arch, and its partner the same one" {
  tile = arch()
  expect passes(tile, 28_672, -20_625) and passes(tile, 91_328, -20_625)
  expect tile.edges[0] == [at(0, 0), at(60, -30), at(120, 0)]
  expect tile.edges[2][1] == at(60, 90) and tile.marks[2] == [:sharp, :smooth, :sharp]

  // The sides are straight, so the bottom is half of the outline, and the top is the rest.
  outline = tile.outline()
  (bottom, top) = (outline[..outline.size / 2], outline[outline.size / 2..])
  expect top.reversed() == bottom.map(point => Point { ..point, y: point.y + 120_000 })
  expect outline.size < 400
}

test "a curve follows a dragged corner, and its bend stays" {
  var tile = arch()
  tile.move_point(id(0, 0), at(10, 5))
  expect tile.edges[0][1] == at(60, -30) and tile.marks == arch().marks
  expect passes(tile, 32_931, -19_062) and passes(tile, 96_549, -19_062)
}

test "an edge that's redrawn without marks is sharp" {
  var tile = arch()
  tile.set_bends(each(0, 2), [])
  expect tile == Tile(:square_slide)

  tile = arch()
  tile.set_bends(0, [at(60, -30)])
  expect tile.outline().size == 6 and tile.marks[2] == [:sharp, :sharp, :sharp]
}

test "an edge takes just one mark for each bend" {
  var tile = arch()
  marks = List.filled(each(0, 1, 3, 4), Mark.smooth)
  expect tile.set_bends(0, [at(30, -30), at(90, -30)], marks) fails :does_not_fit
  expect tile == arch()
}

test "a curve is measured in the plane, and is the same from either partner" {
  var tile = Tile(:hexagon_third_turn), other = Tile(:hexagon_third_turn)
  tile.set_bends(0, [at(-20, 50)], [:smooth])
  expect passes(tile, 17_623, 54_339) and passes(tile, -649, 22_692)

  other.set_bends(1, [at(50, -30)], [:smooth])
  expect other == tile and other.outline() == tile.outline()
}

test "placements go by the box around the curve" {
  var tile = Tile(:square_slide)
  tile.set_bends(0, [at(30, -30), at(90, -30)], [:smooth, :smooth])
  expect passes(tile, 60_000, -34_743)
  expect lists_unmoved_copy(tile, -33_000.0) and not lists_unmoved_copy(tile, -36_000.0)
}

fn lists_unmoved_copy(tile: Tile, y: F64) -> Bool {
  placements = tile.placements(window_at(60_000.0, y, 0.0, 0.0))
  placements.any(placement => placement.transform.shift == at(0, 0))
}

test "two placed points at one place touch, whatever their marks" {
  var tile = Tile(:square_slide)
  (first, second) = (each(Mark.all), each(Mark.all))
  expect tile.set_bends(0, [at(60, -30), at(60, -30)], [first, second]) fails :touches_itself(_)
  expect tile.set_bends(0, [at(0, 0), at(60, -30)], [first, second]) fails :touches_itself(_)
  expect tile.set_bends(0, [at(60, -30), at(0, 0)], [first, second]) fails :touches_itself(_)
}
