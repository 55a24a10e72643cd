// No gap and no overlap, on tiles that small edits don't reach. It's all in exact arithmetic, and
// the copies come from the wallpaper group, and not from the links or from `placements`.

import interlock { Point, Scheme, Tile, Transform }
import random
import ./helpers { cell_of, id, moves_between, on_partner, twice_area, window_at }

type Whereabouts = inside | outside | on_border

fn locate(spot: Point, shape: [Point]) -> Whereabouts {
  var is_inside = false
  for index, from in shape {
    to = shape[(index + 1) % shape.size]
    (x, y, next_x, next_y) = (from.x - spot.x, from.y - spot.y, to.x - spot.x, to.y - spot.y)
    turn = x * next_y - y * next_x
    if turn == 0 and x * next_x + y * next_y <= 0 { return :on_border }
    if (y > 0) != (next_y > 0) and (turn > 0) == (next_y > y) { is_inside = not is_inside }
  }

  if is_inside { :inside } else { :outside }
}

// Every copy in the plane that has a spot inside it or on its border.
fn copies_at(tile: Tile, spot: Point) -> List<(Transform, Whereabouts)> {
  (width, height) = cell_of(tile.scheme)
  var copies = List<(Transform, Whereabouts)>()
  for aspect in tile.scheme.symmetry.aspects(width, height) {
    shape = tile.outline().map(point => aspect.apply(point))
    columns = shape.map(point => (spot.x - point.x).floor_div(width)).sorted()
    rows = shape.map(point => (spot.y - point.y).floor_div(height)).sorted()
    for row in rows[0]..=rows[rows.size - 1] {
      for column in columns[0]..=columns[columns.size - 1] {
        (x, y) = (column * width, row * height)
        found = locate(Point { x: spot.x - x, y: spot.y - y }, shape)
        if found is not :outside { copies.push((aspect.slid(x, y), found)) }
      }
    }
  }

  copies
}

// A sliver of a gap or an overlap would be by the outline, so most of the spots are a step from it.
fn expect_to_fit(tile: Tile, edit rng: random.Rng) {
  (width, height) = cell_of(tile.scheme)
  outline = tile.outline()
  expect twice_area(outline) * tile.scheme.symmetry.aspects(width, height).size
    == 2 * width * height

  for index, from in outline {
    to = outline[(index + 1) % outline.size]
    middle = Point { x: (from.x + to.x) / 2, y: (from.y + to.y) / 2 }
    for (center, reach) in [(from, 1), (middle, 1), (from, 500_000)] {
      copies = copies_at(tile, near(center, reach, edit rng))
      expect if copies.size == 1 {
        copies[0].1 is :inside
      } else {
        copies.size > 1 and copies.all(found => found.1 is :on_border)
      }
    }
  }

  // However far its copies reach, a window that's just one spot gets all that are there.
  spot = tile.grid().position(outline[0])
  listed = tile.placements(window_at(spot.x, spot.y, 0.0, 0.0))
  for (transform, _) in copies_at(tile, outline[0]) {
    expect listed.count(placement => placement.transform == transform) == 1
  }
}

fn near(point: Point, reach: Int, edit rng: random.Rng) -> Point {
  Point {
    x: point.x + rng.below(2 * reach + 1) - reach,
    y: point.y + rng.below(2 * reach + 1) - reach,
  }
}

// Most far moves tangle the outline, so the tests close in slowly until one is accepted.
fn shortened(reach: Int) -> Int {
  if reach < 5000 { panic("even small moves are refused") }
  reach * 99 / 100
}

test "copies fit after corners are dragged up to 25 tiles away" {
  start = Tile(each(Scheme.all))
  var tile = copy start, rng = random.new(each(1, 2))
  for edge in 0..tile.edges.size {
    if tile.is_pinned(id(edge, 0)) { continue }
    var reach = 3_000_000
    loop {
      tile.move_point(
        id(edge, 0),
        near(tile.edges[edge][0], reach, edit rng),
      ) catch :touches_itself(_) {
        reach = shortened(reach)
        continue
      }

      break
    }

    expect tile != start
    expect_to_fit(tile, edit rng)
  }
}

test "copies fit after a corner is dragged to the end of the range" {
  var tile = Tile(:square_slide), rng = random.new(1)
  far = each(-1_000_000_000, 999_880_000)
  tile.move_point(id(0, 0), Point { x: far, y: far })
  expect_to_fit(tile, edit rng)
}

// Edges that match their partners, with every free corner and every bend thrown down at once.
fn scattered_edges(
  scheme: Scheme,
  bends: Size,
  reach: Int,
  edit rng: random.Rng,
) -> List<List<Point>> {
  start = Tile(scheme)
  var corners = start.outline()
  for from in start.outline() {
    if moves_between(scheme, from, from).size > 1 { continue }
    to = near(from, reach, edit rng)
    for index, other in start.outline() {
      for move in moves_between(scheme, from, other) { corners[index] = move.apply(to) }
    }
  }

  var edges = copy start.edges
  for edge, link in start.links() {
    if link.partner < edge { continue }
    (from, to) = (corners[edge], corners[(edge + 1) % corners.size])
    var path: List<Point> = [from]
    for bend in 1..=bends {
      x = from.x + (to.x - from.x) * bend / (bends + 1)
      y = from.y + (to.y - from.y) * bend / (bends + 1)
      path.push(near(Point { x, y }, reach, edit rng))
    }

    path.push(to)
    edges[link.partner] = on_partner(path, link)
    edges[edge] = path
  }

  edges
}

test "copies fit if their edges were loaded, and no edit made them" {
  (scheme, bends) = (each(Scheme.all), each(0, 1, 2, 4))
  var rng = random.new(each(1, 2, 3)), reach = 600_000
  loop {
    tile = Tile.from_edges(
      scheme,
      scattered_edges(scheme, bends, reach, edit rng),
    ) catch :touches_itself(_) {
      reach = shortened(reach)
      continue
    }

    return expect_to_fit(tile, edit rng)
  }
}

test "loaded edges are refused if they match each other, but not the scheme's pattern" {
  tile = Tile(each(Scheme.all))
  (xx, xy, yy) = each((2, 0, 2), (-1, 0, 1), (1, 0, -1), (1, 1, 1))
  change = Transform { xx, xy, yx: 0, yy }
  edges = tile.edges.map(path => path.map(point => change.apply(point)))

  // This one square is sheared just as dragging its corners would shear it.
  if tile.scheme is :square_flip_half_turn and xy == 1 {
    var rng = random.new(1)
    return expect_to_fit(Tile.from_edges(tile.scheme, edges), edit rng)
  }

  expect Tile.from_edges(tile.scheme, edges) fails :does_not_fit
}

test "loaded edges are refused if they run clockwise" {
  tile = Tile(each(Scheme.all))
  edges = tile.edges.map(path => path.reversed()).reversed()
  first = each(0..edges.size)
  expect Tile.from_edges(tile.scheme, edges[first..] + edges[..first]) fails :does_not_fit
}
