import interlock { Mark, Point, Scheme, Tile }
import json { Json }
import ./helpers { arch, at, mangled }

data Saved is Json { scheme: Scheme, edges: List<List<Point>> }

test "a saved tile comes back the same" {
  tile = mangled(each(Scheme.all), 8)
  saved = json.decode<Saved>(json.encode(Saved { scheme: tile.scheme, edges: tile.edges }))
  expect Tile.from_edges(saved.scheme, saved.edges) == tile
}

test "edges are refused if any one point is off by a step" {
  tile = mangled(each(Scheme.all), 9)
  for edge, path in tile.edges {
    for index in 0..path.size {
      var edges = copy tile.edges
      edges[edge][index].y += 1
      expect Tile.from_edges(tile.scheme, edges) fails :does_not_fit
    }
  }
}

test "edges are refused if they're missing, of another scheme, tangled or out of range" {
  var edges = copy Tile(:square_slide).edges
  expect Tile.from_edges(:square_slide, []) fails :does_not_fit
  expect Tile.from_edges(:square_slide, [[], [], [], []]) fails :does_not_fit
  expect Tile.from_edges(:square_quarter_turn, edges) fails :does_not_fit

  edges[0].insert(1, at(130, 60))
  edges[2].insert(1, at(130, 180))
  expect Tile.from_edges(:square_slide, edges) fails :touches_itself(_)

  edges[0][1].y = Int.max_value()
  expect Tile.from_edges(:square_slide, edges) fails :out_of_range
}

data SavedWithMarks is Json {
  scheme: Scheme,
  edges: List<List<Point>>,
  marks: List<List<Mark>>? = none,
}

fn loaded(text: Str) -> Tile {
  saved = json.decode<SavedWithMarks>(text)
  Tile.from_edges(saved.scheme, saved.edges, saved.marks)
}

test "a tile that's saved with its marks comes back with its curves" {
  tile = arch()
  again = loaded(json.encode(SavedWithMarks {
    scheme: tile.scheme,
    edges: tile.edges,
    marks: tile.marks,
  }))

  expect again == tile and again.outline() == tile.outline()
}

test "what was saved without marks loads as all sharp" {
  var sharp = Tile(:square_slide)
  sharp.set_bends(0, [at(60, -30)])
  expect loaded(json.encode(Saved { scheme: :square_slide, edges: arch().edges })) == sharp
  expect Tile.from_edges(:square_slide, arch().edges) == sharp and sharp != arch()
}

test "marks are refused if they differ from the partner's" {
  var marks = copy arch().marks
  marks[each(0, 2)][1] = :sharp
  expect Tile.from_edges(:square_slide, arch().edges, marks) fails :does_not_fit
}

test "marks are refused if a corner is smooth, even on both partners" {
  var marks = copy arch().marks
  corner = each(0, 2)
  marks[0][corner] = :smooth
  marks[2][2 - corner] = :smooth
  expect Tile.from_edges(:square_slide, arch().edges, marks) fails :does_not_fit
}

test "marks are refused if there isn't one for each point" {
  tile = arch()
  (edges, marks) = (tile.edges, tile.marks)
  expect Tile.from_edges(:square_slide, edges, marks[..each(0, 3)]) fails :does_not_fit
  expect Tile.from_edges(:square_slide, edges, marks + [marks[0]]) fails :does_not_fit

  misfit = List.filled(each(0, 1, 3), Mark.sharp)
  expect Tile.from_edges(:square_slide, edges, [
    marks[0],
    misfit,
    marks[2],
    misfit,
  ]) fails :does_not_fit
}

test "a loaded tile is judged by its curves" {
  var tile = arch()
  tile.set_bends(1, [at(90, -18)])
  expect Tile.from_edges(tile.scheme, tile.edges, tile.marks) == tile
  expect Tile.from_edges(tile.scheme, tile.edges) fails :touches_itself(_)
}
