import ./lattice { identity }

// Spells out Heesch's symbol from the links alone.
fn symbol_of(layout: Layout) -> Text {
  flips = layout.links.count(link => link.transform.is_flip())
  var symbol = "", first_flip: Int? = none
  for edge, link in layout.links {
    pair = min(edge, link.partner)
    if link.transform.is_flip() {
      if first_flip is none { first_flip = pair }
      symbol += if flips == 2 { "G" } else if first_flip == pair { "G1" } else { "G2" }
      continue
    }

    symbol += match link.transform.xx + link.transform.yy {
      2 => "T"
      1 => "C6"
      0 => "C4"
      -1 => "C3"
      else => if edge == pair { "C" } else { "" }
    }
  }

  symbol
}

test "each scheme links its edges as its Heesch symbol says" {
  scheme = each(Scheme.all)
  expect symbol_of(layout_of(scheme)) == scheme.symbol
}

expect Set.of(Scheme.all.map(scheme => "{scheme.symbol}")).size == 28

test "edges come in pairs, whose links undo each other" {
  links = layout_of(each(Scheme.all)).links
  for edge, link in links {
    back = links[link.partner]
    expect link.partner != edge and back.partner == edge
    expect back.transform.after(link.transform) == identity
  }
}

test "no move of a pattern stretches or shears the plane" {
  layout = layout_of(each(Scheme.all))
  for transform in layout.cell.aspects + layout.links.map(link => link.transform) {
    [a, b, c, d, _, _] = layout.grid.matrix(transform)
    for error in [a * a + b * b - 1.0, c * c + d * d - 1.0, a * c + b * d] {
      expect error.abs() < 1e-12
    }
  }
}

test "a cell's tiles have just its area, and run counterclockwise" {
  layout = layout_of(each(Scheme.all))
  var twice_area = 0
  for index, from in layout.corners {
    to = layout.corners[(index + 1) % layout.corners.size]
    twice_area += from.x * to.y - to.x * from.y
  }

  expect twice_area * layout.cell.aspects.size == 2 * layout.cell.width * layout.cell.height
}

test "a link keeps the pattern, but not if it's a step off or goes nowhere" {
  layout = layout_of(each(Scheme.all))
  expect not layout.cell.is_kept_by(identity)
  for link in layout.links {
    expect layout.cell.is_kept_by(link.transform)
    expect not layout.cell.is_kept_by(link.transform.slid(1, 0))
    expect not layout.cell.is_kept_by(link.transform.slid(0, 1))
  }
}

test "each scheme has a coloring for every number from its fewest to six" {
  counts = layout_of(each(Scheme.all)).colorings.map(coloring => Int(coloring.count))
  expect counts == [2, 3, 4, 5, 6] or counts == [3, 4, 5, 6]
}
