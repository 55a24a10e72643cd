import interlock { Point, Scheme, Tile }
import json { Json }
import ./helpers { at, mangled }

data Saved is Json { scheme: Scheme, edges: List<List<Point>> }

test "a saved tile comes back the same" {
  tile = mangled(each(Scheme.all), 8)
  saved = json.decode<Saved>(json.encode(Saved { scheme: tile.scheme, edges: tile.edges }))
  expect Tile.from_edges(saved.scheme, saved.edges) == tile
}

test "edges are refused if any one point is off by a step" {
  tile = mangled(each(Scheme.all), 9)
  for edge, path in tile.edges {
    for index in 0..path.size {
      var edges = copy tile.edges
      edges[edge][index].y += 1
      expect Tile.from_edges(tile.scheme, edges) fails :does_not_fit
    }
  }
}

test "edges are refused if they're missing, of another scheme, tangled or out of range" {
  var edges = copy Tile(:square_slide).edges
  expect Tile.from_edges(:square_slide, []) fails :does_not_fit
  expect Tile.from_edges(:square_slide, [[], [], [], []]) fails :does_not_fit
  expect Tile.from_edges(:square_quarter_turn, edges) fails :does_not_fit

  edges[0].insert(1, at(130, 60))
  edges[2].insert(1, at(130, 180))
  expect Tile.from_edges(:square_slide, edges) fails :touches_itself(_)

  edges[0][1].y = Int.max_value()
  expect Tile.from_edges(:square_slide, edges) fails :out_of_range
}
