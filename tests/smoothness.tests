// What must hold of curves, on every scheme and through any edits.

import interlock { Point, Scheme, Tile }
import random
import ./helpers { curvy, edit_curves_at_random, id, on_partner, twice_area }
import ./true_curves { between, expect_true_to_curves, pieces_of }

// The outline, cut into its edges.
fn traces_of(tile: Tile) -> List<List<Point>> {
  first = tile.edges[0][0]
  pieces_of(tile.outline() + [first], tile.edges.map(path => path[0]) + [first])
}

test "the outline has every placed point, and stays within 10 steps of the true curve" {
  tile = curvy(each(Scheme.all), each(1, 2))
  expect tile.outline().size > 4 * tile.edges.sum(path => path.size - 1)
  for edge, trace in traces_of(tile) {
    expect_true_to_curves(tile.edges[edge], tile.marks[edge], tile.grid(), trace)
  }
}

test "through any edits, curved partners match, the area stays, and a refusal changes nothing" {
  var tile = Tile(each(Scheme.all)), rng = random.new(3), refused = 0
  area = twice_area(tile.outline())
  for _ in 0..80 {
    before = tile
    edit_curves_at_random(edit tile, edit rng) catch _ {
      expect tile == before
      refused += 1
      continue
    }

    expect twice_area(tile.outline()) == area
    edges = traces_of(tile)
    for edge, link in tile.links() { expect edges[link.partner] == on_partner(edges[edge], link) }
  }

  expect 5 < refused < 75
}

test "the outline is the same from either partner, and after loading" {
  tile = curvy(each(Scheme.all), 4)
  loaded = Tile.from_edges(tile.scheme, tile.edges, tile.marks)
  expect loaded == tile and loaded.outline() == tile.outline()
  for edge, path in tile.edges {
    var redrawn = copy tile
    redrawn.set_bends(edge, path[1..path.size - 1], tile.marks[edge][1..path.size - 1])
    expect redrawn == tile and redrawn.outline() == tile.outline()
  }
}

test "the first, middle and last segments of each piece pick that piece" {
  tile = curvy(each(Scheme.all), 5)
  grid = tile.grid()
  for edge, trace in traces_of(tile) {
    for start, piece in pieces_of(trace, tile.edges[edge]) {
      for end in [1, piece.size / 2, piece.size - 1] {
        spot = between(grid.position(piece[end - 1]), grid.position(piece[end]), 0.5)
        expect tile.segment_near(spot, 0.001) == id(edge, start + 1)
      }
    }
  }
}
