// What follows from a scheme: its starting corners, which edges are partners, and its colorings.
// All of it is worked out when the package is built.

import ./cell { Cell, keeps_pattern }
import ./coloring { Coloring, find_coloring, find_steps, keeps_apart, max_colors, starts_even }
import ./lattice { Grid, Point, Transform, composes, flips, identity }
import ./outline { following }
import ./scheme { Scheme }

// The lattice steps in one step of the schemes' table. It makes a tile about 120,000 steps across,
// which is fine enough that nobody sees a point snap to the lattice.
const scale = 10_000

// `transform` lays an edge on its partner. A flip keeps the order of its points, and a slide or a
// turn reverses it.
pub data Link { partner: Size, transform: Transform }

// Edge i runs from corner i to the next corner, and links[i] is its link. `colorings` has one for
// each number of colors, from the fewest that will do. The `where` repeats a claim, since only a
// `where` can help to prove a caller's lookup of a color.
pub type Layout {
  pub readonly grid: Grid,
  pub readonly cell: Cell,
  pub readonly corners: List<Point>,
  pub readonly links: List<Link>,
  pub readonly colorings: List<Coloring>,
} where colorings.size >= 1 and colorings[0].count <= 3
  claim @links.size >= 3 and every edge in 0..@links.size { is_paired(@links, edge) }
  claim every link in @links { keeps_pattern(@cell, link.transform) }
  claim @colorings.size >= 1 and @colorings[0].count <= 3
  claim @colorings[0].count + @colorings.size == max_colors + 1
  claim every index, coloring in @colorings { coloring.count == @colorings[0].count + index }
  claim every coloring in @colorings {
    keeps_apart(coloring, @cell, @links.map(link => link.transform))
  }
  claim every coloring in @colorings { starts_even(coloring, @cell) }

// The coloring with the fewest colors, which a caller gets if it gives no number.
pub fn Layout.default_coloring(self) -> read Coloring { @colorings[0] }

// The coloring that has this many colors, for a number that has one.
pub spec fn coloring_of(layout: Layout, colors: Int) -> Coloring {
  layout.colorings.get(colors - layout.default_coloring().count) else layout.default_coloring()
}

// Whether an edge and another one name each other as partners, by links that undo each other.
pub spec fn is_paired(links: [Link], edge: Int) -> Bool {
  if not (0 <= edge < links.size) or links[edge].partner >= links.size { return false }
  (there, back) = (links[edge], links[links[edge].partner])
  there.partner != edge
    and back.partner == edge
    and flips(there.transform) == flips(back.transform)
    and composes(back.transform, there.transform, identity)
}

const layouts: List<Layout> = Scheme.all.map(work_out)

pub fn layout_of(scheme: Scheme) -> read Layout { layouts[Int(scheme)] }

fn work_out(scheme: Scheme) -> Layout {
  (width, height) = (scheme.cell.0 * scale, scheme.cell.1 * scale)
  cell = Cell { width, height, aspects: scheme.symmetry.aspects(width, height) }
  corners = with_pivots(cell, scheme.shape.map(((x, y)) => Point { x: x * scale, y: y * scale }))
  links = List.filled_by(corners.size, edge => find_link(cell, corners, edge))
  check_pairs(links)
  if not links.all(link => cell.is_kept_by(link.transform)) {
    panic("a scheme's link leads out of its pattern")
  }

  colorings = find_colorings(cell, links.map(link => link.transform))
  Layout { grid: scheme.grid, cell, corners, links, colorings }
}

// Two colors won't do where an odd number of tiles meet at a corner, but any more have to.
fn find_colorings(cell: Cell, moves: [Transform]) -> List<Coloring> {
  var colorings = List<Coloring>()
  if find_coloring(cell, moves, 2) is some(coloring) { colorings.push(coloring) }
  three = find_coloring(cell, moves, 3) else panic("a scheme has no coloring")
  colorings.push(three)

  // A full search for more colors would add seconds to every build. So the first repeat stays as it
  // is with three, and the steps from one repeat to the next bring in the others.
  for count in 4..=max_colors {
    coloring = find_steps(cell, moves, count, three.first_colors)
    colorings.push(coloring else panic("a scheme has no coloring with more colors"))
  }

  colorings
}

fn check_pairs(links: [Link]) {
  claim links.size >= 3 and every edge in 0..links.size { is_paired(links, edge) }

  if links.size < 3 { panic("a scheme has too few edges") }
  for edge, there in links {
    back = links[there.partner]
    is_mutual = there.partner != edge and back.partner == edge
    is_undone = back.transform.after(there.transform) == identity
      and there.transform.is_flip() == back.transform.is_flip()
    if not (is_mutual and is_undone) { panic("a scheme's edges aren't in pairs") }
  }
}

// Adds a corner in the middle of each side that turns onto itself. Its halves are then partners
// like any others, so no edge is its own partner.
fn with_pivots(cell: Cell, shape: [Point]) -> List<Point> {
  var corners = List<Point>()
  for side, start in shape {
    corners.push(start)
    if find_link(cell, shape, side).partner == side {
      end = shape[following(side, shape.size)]
      corners.push(Point { x: (start.x + end.x) / 2, y: (start.y + end.y) / 2 })
    }
  }

  corners
}

// Finds the move of the pattern that lays an edge on one of the same tile's, from the outside.
fn find_link(cell: Cell, corners: [Point], edge: Size) -> Link {
  (start, end) = (corners[edge], corners[following(edge, corners.size)])
  for partner in 0..corners.size {
    (first, last) = (corners[partner], corners[following(partner, corners.size)])
    for aspect in cell.aspects {
      (new_start, new_end) = if aspect.is_flip() { (first, last) } else { (last, first) }
      turned = aspect.apply(start)
      (x, y) = (new_start.x - turned.x, new_start.y - turned.y)
      transform = aspect.slid(x, y)
      if x % cell.width == 0 and y % cell.height == 0 and transform.apply(end) == new_end {
        return Link { partner, transform }
      }
    }
  }

  panic("a scheme's shape has an edge with no partner")
}
