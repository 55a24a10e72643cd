import interlock { Point, PointId, Scheme, Tile }
import random
import ./helpers { at, edit_at_random, id, moves_between, on_partner, twice_area }

test "a bump on one side of a sliding square is a dent in the other" {
  var tile = Tile(:square_slide)
  tile.add_point(id(0, 1), at(30, -20))
  expect tile.outline()
    == [at(0, 0), at(30, -20), at(120, 0), at(120, 120), at(30, 100), at(0, 120)]
}

test "a point can be dragged and removed from either partner" {
  var tile = Tile(:square_slide)
  tile.set_bends(0, [at(30, -20), at(60, 10)])
  tile.move_point(id(2, 1), at(70, 150))
  expect tile.edges[0] == [at(0, 0), at(30, -20), at(70, 30), at(120, 0)]
  tile.remove_point(id(2, 2))
  expect tile.edges[0] == [at(0, 0), at(70, 30), at(120, 0)]
  tile.remove_point(id(0, 1))
  expect tile == Tile(:square_slide)
}

test "a flipped partner gets a mirror image" {
  var tile = Tile(:square_slide_flip)
  tile.add_point(id(1, 1), at(-30, -20))
  expect tile.edges[3] == [at(60, 120), at(30, 100), at(-60, 120)]
}

test "a turned partner gets a turned copy" {
  var tile = Tile(:square_quarter_turn)
  tile.add_point(id(1, 1), at(30, -20))
  expect tile.edges[0] == [at(0, 120), at(20, 30), at(0, 0)]
}

test "one half of a side turns onto the other" {
  var tile = Tile(:triangle_half_turn)
  tile.add_point(id(0, 1), at(30, -20))
  expect tile.edges[1] == [at(90, 0), at(150, 20), at(180, 0)]
}

test "an edit is refused if its edge or its partner would touch the outline" {
  var tile = Tile(:square_slide)
  expect tile.add_point(id(0, 1), at(130, 60)) fails :touches_itself(_)
  expect tile.add_point(id(0, 1), at(0, 60)) fails :touches_itself(_)
  expect tile.add_point(id(0, 1), at(0, 0)) fails :touches_itself(_)

  // This is outside the tile, and only its copy crosses anything.
  expect tile.add_point(id(0, 1), at(-10, -30)) fails :touches_itself(_)
  expect tile == Tile(:square_slide)
}

test "removing a point is refused if the shortcut would cross the outline" {
  var tile = Tile(:square_slide)
  tile.add_point(id(0, 1), at(60, -50))
  tile.set_bends(3, [at(5, 20), at(20, -10)])
  before = tile
  expect tile.remove_point(id(0, 1)) fails :touches_itself(_)
  expect tile == before
}

test "a dragged point may jump over another part of the outline" {
  var tile = Tile(:square_slide)
  tile.set_bends(0, [at(60, -10), at(60, -40), at(50, -20), at(60, -80), at(110, -90)])
  tile.move_point(id(0, 3), at(70, -20))
  expect tile.edges[0][3] == at(70, -20)
}

test "an edit of what isn't there is refused" {
  var tile = Tile(:square_slide)
  expect tile.set_bends(each(-1, 4), []) fails :no_such_edge
  expect tile.move_point(id(0, each(-1, 2)), at(1, 1)) fails :no_such_point
  expect tile.add_point(id(0, 0), at(1, 1)) fails :is_corner
  expect tile.remove_point(id(0, each(0, 1))) fails :is_corner
}

test "a redraw is refused for its edge first, then for its marks, and then for its range" {
  var tile = Tile(:square_slide)
  far = at(60, -2_000_000)
  expect tile.set_bends(9, [far], [:smooth, :smooth]) fails :no_such_edge
  expect tile.set_bends(0, [far], [:smooth, :smooth]) fails :does_not_fit
  expect tile.set_bends(0, [far], [:smooth]) fails :out_of_range
  expect tile == Tile(:square_slide)
}

test "an added point is refused for its index before its range" {
  var tile = Tile(:square_slide)
  far = at(60, -2_000_000)
  expect tile.add_point(id(0, 0), far) fails :is_corner
  expect tile.add_point(id(0, 2), far) fails :no_such_point
  expect tile.add_point(id(0, 1), far) fails :out_of_range
  expect tile == Tile(:square_slide)
}

test "through any edits, partners match, the area stays, and a refusal changes nothing" {
  var tile = Tile(each(Scheme.all)), rng = random.new(each(1, 2, 3)), refused = 0
  area = twice_area(tile.outline())
  for _ in 0..300 {
    before = tile
    edit_at_random(edit tile, edit rng) catch _ {
      expect tile == before
      refused += 1
    }

    expect twice_area(tile.outline()) == area
    for edge, link in tile.links() {
      expect tile.edges[link.partner] == on_partner(tile.edges[edge], link)
    }
  }

  expect refused > 20 and tile.outline().size > 20
}

type Edit = add | drag | remove

fn apply(edit tile: Tile, kind: Edit, spot: PointId, to: Point) {
  match kind {
    :add => tile.add_point(spot, to)
    :drag => tile.move_point(spot, to)
    :remove => tile.remove_point(spot)
  }
}

// The model makes an edit on bare lists, and it's sound if they load as a tile.
fn modeled(tile: Tile, kind: Edit, spot: PointId, to: Point) -> Tile? {
  var edges = copy tile.edges
  PointId { edge, index } = spot
  is_corner = index == 0 or (kind is not :add and index == edges[edge].size - 1)
  if is_corner {
    if kind is not :drag { return none }
    corners = Tile(tile.scheme).outline()
    dragged = corners[if index == 0 { edge } else { (edge + 1) % edges.size }]
    for other, corner in corners {
      for move in moves_between(tile.scheme, dragged, corner) {
        edges[other][0] = move.apply(to)
        edit previous = edges[(other - 1).floor_mod(corners.size)]
        previous[previous.size - 1] = move.apply(to)
      }
    }
  } else {
    if kind is not :add { _ = edges[edge].remove(index) }
    if kind is not :remove { edges[edge].insert(index, to) }
    link = tile.links()[edge]
    edges[link.partner] = on_partner(edges[edge], link)
  }

  Tile.from_edges(tile.scheme, edges) catch _ { return none }
}

test "an edit is accepted just when it leaves a sound tile, and makes that tile" {
  var tile = Tile(each(Scheme.all)), rng = random.new(4), accepted = 0
  for _ in 0..200 {
    (kind, edge) = (Edit.all[rng.below(3)], rng.below(tile.edges.size))
    spot = id(edge, rng.below(tile.edges[edge].size))
    from = tile.edges[edge][spot.index]
    step = if rng.below(4) == 0 { 90_000 } else { 10_000 }
    to = Point { x: from.x + (rng.below(9) - 4) * step, y: from.y + (rng.below(9) - 4) * step }

    if modeled(tile, kind, spot, to) is some(expected) {
      apply(edit tile, kind, spot, to)
      expect tile == expected
      accepted += 1
    } else {
      expect apply(edit tile, kind, spot, to) fails _
    }
  }

  expect 10 < accepted < 190
}
