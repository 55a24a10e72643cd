test "a window is rounded outward to half steps and rows" {
  window = Window { x: -10.2, y: -10.2, width: 30.4, height: 30.4 }
  expect view_of(window, :square) == Bounds { left: -21, bottom: -11, right: 41, top: 21 }
  expect view_of(window, :triangular) == Bounds { left: -21, bottom: -12, right: 41, top: 24 }
}

test "a window whose sides are on the lattice isn't widened" {
  window = Window { x: 1.5, y: 2.0, width: 3.0, height: 4.0 }
  expect view_of(window, :square) == Bounds { left: 3, bottom: 2, right: 9, top: 6 }
}
