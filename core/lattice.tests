const sixth_turn = Transform { xx: 0, xy: -1, yx: 1, yy: 1 }
const flip = Transform { xx: -1, xy: 0, yx: 0, yy: 1 }

fn at(x: Int, y: Int) -> Point { Point { x, y } }

expect sixth_turn.apply(at(1, 0)) == at(0, 1)
expect sixth_turn.after(sixth_turn).after(sixth_turn).apply(at(3, 5)) == at(-3, -5)
expect flip.slid(10, 1).after(sixth_turn).apply(at(2, 3)) == at(13, 6)
expect flip.is_flip() and not sixth_turn.is_flip()

test "a transform's inverse undoes it" (x: i32, y: i32) {
  transform = each(identity, sixth_turn, flip, flip.after(sixth_turn)).slid(x, y)
  expect transform.inverse().after(transform) == identity
  expect transform.after(transform.inverse()) == identity
}

test "a point's position snaps back to it" (x: i32, y: i32) {
  grid = each(Grid.all)
  expect grid.snap(grid.position(at(x, y))) == at(x, y)
}

expect Grid.square.snap(Position { x: 1.6, y: -2.4 }) == at(2, -2)
expect Grid.triangular.snap(Position { x: 5.2, y: 8.5 }) == at(0, 10)
expect Grid.square.snap(Position { x: 0.0 / 0.0, y: 0.0 }) is none
expect Grid.triangular.snap(Position { x: 0.0, y: 1e30 }) is none

test "a sixth of a turn on the triangular grid is 60 degrees in the plane" {
  matrix = Grid.triangular.matrix(sixth_turn.slid(1, 2))
  sine = F64(3).sqrt() / 2.0
  for index, expected in [0.5, sine, -sine, 0.5, 2.0, 2.0 * sine] {
    expect (matrix[index] - expected).abs() < 1e-12
  }
}

test "a matrix moves a position as its transform moves the point" (x: i16, y: i16) {
  grid = each(Grid.all)
  transform = each(identity, sixth_turn, flip, flip.after(sixth_turn)).slid(70, -30)
  [a, b, c, d, e, f] = grid.matrix(transform)
  (from, to) = (grid.position(at(x, y)), grid.position(transform.apply(at(x, y))))
  expect (a * from.x + c * from.y + e - to.x).abs() < 1e-9
  expect (b * from.x + d * from.y + f - to.y).abs() < 1e-9
}
