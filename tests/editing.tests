import interlock { Point, Scheme, Tile }
import random
import ./helpers { at, edit_at_random, id, twice_area }

test "a bump on one side of a sliding square is a dent in the other" {
  var tile = Tile(:square_slide)
  tile.add_point(id(0, 1), at(30, -20))
  expect tile.outline()
    == [at(0, 0), at(30, -20), at(120, 0), at(120, 120), at(30, 100), at(0, 120)]
}

test "a point can be dragged and removed from either partner" {
  var tile = Tile(:square_slide)
  tile.set_bends(0, [at(30, -20), at(60, 10)])
  tile.move_point(id(2, 1), at(70, 150))
  expect tile.edges[0] == [at(0, 0), at(30, -20), at(70, 30), at(120, 0)]
  tile.remove_point(id(2, 2))
  expect tile.edges[0] == [at(0, 0), at(70, 30), at(120, 0)]
  tile.remove_point(id(0, 1))
  expect tile == Tile(:square_slide)
}

test "a flipped partner gets a mirror image" {
  var tile = Tile(:square_slide_flip)
  tile.add_point(id(1, 1), at(-30, -20))
  expect tile.edges[3] == [at(60, 120), at(30, 100), at(-60, 120)]
}

test "a turned partner gets a turned copy" {
  var tile = Tile(:square_quarter_turn)
  tile.add_point(id(1, 1), at(30, -20))
  expect tile.edges[0] == [at(0, 120), at(20, 30), at(0, 0)]
}

test "one half of a side turns onto the other" {
  var tile = Tile(:triangle_half_turn)
  tile.add_point(id(0, 1), at(30, -20))
  expect tile.edges[1] == [at(90, 0), at(150, 20), at(180, 0)]
}

test "an edit is refused if its edge or its partner would touch the outline" {
  var tile = Tile(:square_slide)
  expect tile.add_point(id(0, 1), at(130, 60)) fails :touches_itself(_)
  expect tile.add_point(id(0, 1), at(0, 60)) fails :touches_itself(_)
  expect tile.add_point(id(0, 1), at(0, 0)) fails :touches_itself(_)

  // This is outside the tile, and only its copy crosses anything.
  expect tile.add_point(id(0, 1), at(-10, -30)) fails :touches_itself(_)
  expect tile == Tile(:square_slide)
}

test "removing a point is refused if the shortcut would cross the outline" {
  var tile = Tile(:square_slide)
  tile.add_point(id(0, 1), at(60, -50))
  tile.set_bends(3, [at(5, 20), at(20, -10)])
  before = tile
  expect tile.remove_point(id(0, 1)) fails :touches_itself(_)
  expect tile == before
}

test "an edit of what isn't there is refused" {
  var tile = Tile(:square_slide)
  expect tile.set_bends(each(-1, 4), []) fails :no_such_edge
  expect tile.move_point(id(0, each(-1, 2)), at(1, 1)) fails :no_such_point
  expect tile.add_point(id(0, 0), at(1, 1)) fails :is_corner
  expect tile.remove_point(id(0, each(0, 1))) fails :is_corner
}

test "a point and its copy both have to be in range" {
  var tile = Tile(:square_slide)
  expect tile.add_point(id(0, 1), Point { x: 1, y: Int.max_value() }) fails :out_of_range
  expect tile.add_point(id(0, 1), Point { x: 1, y: 999_880_001 }) fails :out_of_range
  tile.add_point(id(0, 1), Point { x: 1, y: 999_880_000 })
}

test "through any edits, partners match, the area stays, and a refusal changes nothing" {
  var tile = Tile(each(Scheme.all)), rng = random.new(each(1, 2, 3)), refused = 0
  area = twice_area(tile.outline())
  for _ in 0..300 {
    before = tile
    edit_at_random(edit tile, edit rng) catch _ {
      expect tile == before
      refused += 1
    }

    expect twice_area(tile.outline()) == area
    for edge, link in tile.links() {
      copies = tile.edges[edge].map(point => link.transform.apply(point))
      expect copies == tile.edges[link.partner] or copies.reversed() == tile.edges[link.partner]
    }
  }

  expect refused > 20 and tile.outline().size > 20
}
