import interlock { Mark, Point, Tile }
import ./helpers { arch, at, id }

test "a bend can be marked from either partner" {
  var tile = arch()
  tile.mark_bend(id(2, 1), :sharp)
  expect tile.outline().size == 6 and tile.edges == arch().edges and tile != arch()
  tile.mark_bend(id(each(0, 2), 1), :smooth)
  expect tile == arch()
}

test "a partner's marks run backward after a slide, and forward after a flip" {
  var slid = Tile(:square_slide), flipped = Tile(:square_slide_flip)
  slid.set_bends(0, [at(30, -20), at(90, -10)])
  slid.mark_bends(0, [:smooth, :sharp])
  expect slid.marks[2] == [:sharp, :sharp, :smooth, :sharp]

  flipped.set_bends(1, [at(-30, -20), at(30, -10)])
  flipped.mark_bends(1, [:smooth, :sharp])
  expect flipped.marks[3] == [:sharp, :smooth, :sharp, :sharp]
}

test "marking a corner, or what isn't there, is refused" {
  var tile = arch()
  mark = each(Mark.all)
  expect tile.mark_bend(id(0, each(0, 2)), mark) fails :is_corner
  expect tile.mark_bend(id(0, each(-1, 3)), mark) fails :no_such_point
  expect tile.mark_bends(each(-1, 4), [mark]) fails :no_such_edge
  expect tile.mark_bends(0, List.filled(each(0, 2, 3), mark)) fails :does_not_fit
  expect tile == arch()
}

test "a bend can't be made smooth if its curve would touch the outline" {
  var tile = Tile(:square_slide)
  tile.add_point(id(0, 1), at(60, 30))
  tile.add_point(id(1, 1), at(90, 18))
  before = tile
  expect tile.mark_bend(id(0, 1), :smooth) fails :touches_itself(_)
  expect tile == before
}

test "a curve may clear what straight lines would cross, and then can't be made sharp" {
  var tile = arch()
  tile.add_point(id(1, 1), at(90, -18))
  expect tile.marks[1][1] is :sharp
  before = tile
  expect tile.mark_bend(id(0, 1), :sharp) fails :touches_itself(_)
  expect tile == before
}

test "a bend that's added to the arch is smooth, and removing it gives the arch again" {
  var tile = arch()
  tile.add_point(id(0, 1), Point { x: 28_672, y: -20_625 })
  expect tile.marks[0] == [:sharp, :smooth, :smooth, :sharp]
  tile.remove_point(id(0, 1))
  expect tile == arch() and tile.outline() == arch().outline()
}

test "an added bend is smooth if either end of its piece is" {
  var tile = Tile(:square_slide)
  (first, second) = (each(Mark.all), each(Mark.all))
  tile.set_bends(0, [at(30, -20), at(90, -20)], [first, second])
  tile.add_point(id(0, 2), at(60, -30))
  added = if first is :sharp { second } else { Mark.smooth }
  expect tile.marks[0] == [:sharp, first, added, second, :sharp]
}

test "a dragged bend keeps its mark, and its curve follows" {
  var tile = Tile(:square_slide), redrawn = Tile(:square_slide)
  marks = [each(Mark.all), each(Mark.all)]
  tile.set_bends(0, [at(30, -20), at(90, -20)], marks)
  tile.move_point(id(2, 1), at(80, 130))
  redrawn.set_bends(0, [at(30, -20), at(80, 10)], marks)
  expect tile == redrawn and tile.outline() == redrawn.outline()
}

test "removing the last smooth bend, from the partner, leaves a tile with no curves" {
  var tile = Tile(:square_slide)
  tile.set_bends(0, [at(30, -20), at(90, -20)], [:smooth, :sharp])
  tile.remove_point(id(2, 2))
  expect tile.marks.flatten().all(mark => mark is :sharp)
  expect tile.outline()
    == [at(0, 0), at(90, -20), at(120, 0), at(120, 120), at(90, 100), at(0, 120)]
}
