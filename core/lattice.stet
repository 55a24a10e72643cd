// Whole-number coordinates, in which every slide, turn and flip of a tiling is exact, and how they
// relate to the plane that an artist sees.

// A point of the lattice. On a triangular grid, its axes are 60 degrees apart.
pub data Point { x: Int, y: Int }

// A position in the plane, whose axes are at right angles. One unit is one step of the lattice.
pub data Position { x: F64, y: F64 }

// Takes (x, y) to (xx * x + xy * y + shift.x, yx * x + yy * y + shift.y).
pub data Transform { xx: Int, xy: Int, yx: Int, yy: Int, shift: Point = Point { x: 0, y: 0 } }

pub const identity = Transform { xx: 1, xy: 0, yx: 0, yy: 1 }

pub fn Transform.apply(self, point: Point) -> Point {
  claim maps(self, point, result)

  Point { x: @xx * point.x + @xy * point.y + @shift.x, y: @yx * point.x + @yy * point.y + @shift.y }
}

pub spec fn maps(transform: Transform, from: Point, to: Point) -> Bool {
  to.x == transform.xx * from.x + transform.xy * from.y + transform.shift.x
    and to.y == transform.yx * from.x + transform.yy * from.y + transform.shift.y
}

// Whether `both` is `first` followed by `second`.
pub spec fn composes(second: Transform, first: Transform, both: Transform) -> Bool {
  turns_compose(second, first, both) and maps(second, first.shift, both.shift)
}

// The same, apart from where it slides to.
pub spec fn turns_compose(second: Transform, first: Transform, both: Transform) -> Bool {
  both.xx == second.xx * first.xx + second.xy * first.yx
    and both.xy == second.xx * first.xy + second.xy * first.yy
    and both.yx == second.yx * first.xx + second.yy * first.yx
    and both.yy == second.yx * first.xy + second.yy * first.yy
}

pub spec fn flips(transform: Transform) -> Bool {
  transform.xx * transform.yy < transform.xy * transform.yx
}

// The transform that applies `first`, and then this one.
pub fn Transform.after(self, first: Transform) -> Transform {
  claim composes(self, first, result)

  Transform {
    xx: @xx * first.xx + @xy * first.yx,
    xy: @xx * first.xy + @xy * first.yy,
    yx: @yx * first.xx + @yy * first.yx,
    yy: @yx * first.xy + @yy * first.yy,
    shift: @apply(first.shift),
  }
}

// This transform, followed by a slide.
pub fn Transform.slid(self, x: Int, y: Int) -> Transform {
  Transform { ..self, shift: Point { x: @shift.x + x, y: @shift.y + y } }
}

fn Transform.determinant(self) -> Int { @xx * @yy - @xy * @yx }

// Whether the transform makes a mirror image.
pub fn Transform.is_flip(self) -> Bool {
  claim result == flips(self)

  @determinant() < 0
}

// The transform that undoes this one, which has to keep areas as they are.
pub fn Transform.inverse(self) -> Transform {
  sign = @determinant()
  if sign.abs() != 1 {
    panic("only a transform that keeps areas has an exact inverse")
  }

  linear = Transform { xx: sign * @yy, xy: -sign * @xy, yx: -sign * @yx, yy: sign * @xx }
  back = linear.apply(@shift)
  linear.slid(-back.x, -back.y)
}

// Turns by a third or a sixth are only exact on a triangular grid. Each row of a grid is
// `row_height` above the one before it, and `lean` half steps to the right.
pub table Grid | lean: Int | row_height: F64 {
  square       | 0         | 1.0
  triangular   | 1         | 0.8660254037844386
}

pub fn Grid.position(self, point: Point) -> Position {
  Position { x: F64(point.x) + F64(@lean) * F64(point.y) / 2.0, y: F64(point.y) * @row_height }
}

// The closest point in the closest row of the lattice. It's none if the position isn't finite, or
// is too far out for an Int.
pub fn Grid.snap(self, position: Position) -> Point? {
  // As far out as a tile can reach, it moves a position by half a step and half a row at most.
  spec is_in_reach = position.x.abs() <= 2e9 and position.y.abs() <= 2e9
  claim if is_in_reach {
    result is some(point)
      and (@position(point).x - position.x).abs() <= 0.5001
      and (@position(point).y - position.y).abs() <= 0.5001 * @row_height
  } by {
    cases self
  }

  row = (position.y / @row_height).round()
  column = (position.x - F64(@lean) * row / 2.0).round()
  prove if is_in_reach { row.abs() <= 3e9 and column.abs() <= 4e9 } by { cases self }
  prove if is_in_reach {
    (column + F64(@lean) * row / 2.0 - position.x).abs() <= 0.50005
  } by {
    cases self
  }

  snapped = Point { x: try column.to_int(), y: try row.to_int() }
  prove if is_in_reach { F64(snapped.x) == column and F64(snapped.y) == row }
  prove if is_in_reach { (@position(snapped).x - position.x).abs() <= 0.5001 } by {
    column_is_close(self, position.x, column, row, snapped)
  }

  snapped
}

proof fn column_is_close(grid: Grid, x: F64, column: F64, row: F64, point: Point) {
  require x.abs() <= 2e9, row.abs() <= 3e9, column.abs() <= 4e9
  require F64(point.x) == column, F64(point.y) == row
  require (column + F64(grid.lean) * row / 2.0 - x).abs() <= 0.50005
  claim (grid.position(point).x - x).abs() <= 0.5001
}

// The same transform in the plane, in the order that SVG's matrix() and a canvas take.
pub fn Grid.matrix(self, transform: Transform) -> [F64; 6] {
  right = @position(Point { x: transform.xx, y: transform.yx })
  next_row = @position(Point { x: transform.xy, y: transform.yy })
  origin = @position(transform.shift)
  lean = F64(@lean) / 2.0
  up_x = (next_row.x - lean * right.x) / @row_height
  up_y = (next_row.y - lean * right.y) / @row_height
  [right.x, right.y, up_x, up_y, origin.x, origin.y]
}
