import interlock { Mark, Offset, Point, Position, Scheme, Tile, Zigzag }
import ./helpers { at, passes, peak, twice_area }

test "a rule is repeated along an edge, and along its partner" {
  var tile = Tile(:square_slide)
  tile.zigzag(0, peak(0.25), repeats: 2)
  expect tile.edges[0] == [at(0, 0), at(30, -15), at(60, 0), at(90, -15), at(120, 0)]
  expect tile.edges[2] == [at(120, 120), at(90, 105), at(60, 120), at(30, 105), at(0, 120)]
}

test "each round applies the rule to the last one's segments" {
  var at_once = Tile(:hexagon_slide), in_turn = Tile(:hexagon_slide)
  at_once.zigzag(1, Zigzag.snowflake(), rounds: 3)
  for _ in 0..3 { in_turn.zigzag(1, Zigzag.snowflake()) }
  expect at_once == in_turn and at_once.edges[1].size == 65
}

test "a rule keeps its shape on a triangular grid" {
  var tile = Tile(:triangle_half_turn)
  tile.zigzag(0, Zigzag.snowflake())
  expect tile.edges[0] == [at(0, 0), at(30, 0), at(60, -30), at(60, 0), at(90, 0)]
}

test "each ready-made rule has the shape that it's named for" {
  expect bends_of(Zigzag.lightning()) == [at(30, -15), at(90, 15)]
  expect bends_of(Zigzag.snowflake()) == [at(40, 0), Point { x: 60_000, y: -34_641 }, at(80, 0)]
  expect bends_of(Zigzag.battlement())
    == [at(30, 0), at(30, -30), at(60, -30), at(60, 0), at(60, 30), at(90, 30), at(90, 0)]
}

// What a rule draws on the bottom of a square.
fn bends_of(rule: Zigzag) -> List<Point> {
  var tile = Tile(:square_slide)
  tile.zigzag(0, rule)
  copy tile.edges[0][1..tile.edges[0].size - 1]
}

// Where a bend belongs, found by heading and distance, which isn't how the package finds it.
fn ideal_bend(from: Position, to: Position, repeat: Int, repeats: Int, bend: Offset) -> Position {
  length = (to.x - from.x).hypot(to.y - from.y) / F64(repeats)
  along = F64(repeat) + bend.along
  heading = (to.y - from.y).atan2(to.x - from.x) - bend.out.atan2(along)
  distance = length * along.hypot(bend.out)
  Position { x: from.x + distance * heading.cos(), y: from.y + distance * heading.sin() }
}

test "on every edge of every scheme, a zigzag's bends are where its rule says" {
  var tile = Tile(each(Scheme.all))
  (edge, repeats) = (each(0..tile.edges.size), each(1, 3))
  tile.zigzag(edge, Zigzag { bends: [Offset { along: 0.41, out: 0.013 }] })
  (before, grid) = (tile, tile.grid())
  bends = [Offset { along: 0.137, out: 0.011 }, Offset { along: 0.613, out: -0.029 }]
  tile.zigzag(edge, Zigzag { bends: copy bends[..] }, repeats)

  (was, path) = (before.edges[edge], tile.edges[edge])
  expect path.size == 2 * repeats * 3 + 1
  expect [path[0], path[repeats * 3], path[path.size - 1]] == was

  // Snapping moves a point by up to half a step. A repeat's ends were snapped before its bends.
  tolerance = if repeats == 1 { 0.500001 } else { 1.05 }
  for index, point in path[1..] {
    (segment, repeat) = (index / 3 / repeats, index / 3 % repeats)
    (from, to) = (grid.position(was[segment]), grid.position(was[segment + 1]))
    ideal = ideal_bend(from, to, repeat, repeats, bends.get(index % 3)
      else Offset { along: 1.0, out: 0.0 })
    expect (grid.position(point).x - ideal.x).abs() <= tolerance
    expect (grid.position(point).y - ideal.y).abs() <= tolerance * grid.row_height
  }

  for other in 0..tile.edges.size {
    is_linked = other == edge or other == tile.links()[edge].partner
    expect (tile.edges[other] == before.edges[other]) == not is_linked
  }
}

test "every scheme takes a zigzag on all of its edges" {
  var tile = Tile(each(Scheme.all))
  area = twice_area(tile.outline())

  // The sharpest corner is 30 degrees, which leaves no room for a steep rule.
  rule = Zigzag { bends: [Offset { along: 0.25, out: 0.02 }, Offset { along: 0.75, out: -0.02 }] }
  for edge, link in copy tile.links() {
    if edge < link.partner { tile.zigzag(edge, rule, repeats: 3, rounds: 2) }
  }

  expect tile.outline().size == 27 * tile.edges.size and twice_area(tile.outline()) == area
}

test "a zigzag is refused if it crosses the outline, or is finer than the lattice" {
  var tile = Tile(:square_slide)
  tile.zigzag(1, peak(0.4))
  before = tile
  expect tile.zigzag(0, peak(-1.5)) fails :touches_itself(_)
  expect tile.zigzag(0, peak(0.0), rounds: 17) fails :touches_itself(_)
  expect tile == before
}

test "only the last round's outline has to be sound" {
  var tile = Tile(:square_slide)
  tile.set_bends(1, [at(120, 50), at(97, 10), at(110, 70)])
  expect tile.zigzag(0, Zigzag.lightning(), rounds: 1) fails :touches_itself(_)
  expect tile.zigzag(0, Zigzag.lightning(), rounds: 2) succeeds
}

test "a rule with a wild number is refused" {
  var tile = Tile(:square_slide)
  expect tile.zigzag(
    0,
    peak(each(0.0 / 0.0, F64.infinity(), 1e9, -1e300)),
    rounds: 2,
  ) fails :out_of_range
}

test "no rounds, or a rule with no bends, changes nothing" {
  var tile = Tile(:square_slide)
  repeats = each(1, 3, Int.max_value())
  tile.zigzag(0, Zigzag.snowflake(), repeats, rounds: 0, max_points: 4)
  tile.zigzag(0, Zigzag { bends: [] }, repeats, rounds: each(0, 1, 1 << 50), max_points: 4)
  expect tile == Tile(:square_slide)
}

// Every tooth is in every other's bounding box. Trying each pair would go over a test's limit.
test "a comb of long, slanting teeth is drawn without a long wait" {
  var tile = Tile(:diamond_flip)
  tile.zigzag(0, peak(15_000.0), repeats: 30_000)
  expect tile.outline().size == 120_002
}

test "a smooth zigzag draws a wave" {
  var tile = Tile(:square_slide)
  tile.zigzag(0, Zigzag.lightning(), mark: :smooth)
  expect tile.edges[0] == [at(0, 0), at(30, -15), at(90, 15), at(120, 0)]
  expect tile.marks[0] == [:sharp, :smooth, :smooth, :sharp]
  expect passes(tile, 14_422, -11_346) and passes(tile, 60_000, 0) and passes(tile, 105_578, 11_346)
}

test "a zigzag is laid between the placed points, which keep their marks" {
  (kept, mark, repeats, rounds) = (each(Mark.all), each(Mark.all), each(1, 2), each(1, 2))
  var tile = Tile(:square_slide), straight = Tile(:square_slide)
  tile.set_bends(0, [at(40, -5), at(80, -5)], [kept, :sharp])
  straight.set_bends(0, [at(40, -5), at(80, -5)])
  tile.zigzag(0, Zigzag.lightning(), repeats, rounds, mark: mark)
  straight.zigzag(0, Zigzag.lightning(), repeats, rounds)

  expect tile.edges == straight.edges
  expect tile.marks[0] == tile.edges[0].map(point => {
    if point == at(40, -5) { return kept }
    if [at(0, 0), at(80, -5), at(120, 0)].has(point) { Mark.sharp } else { mark }
  })
}
