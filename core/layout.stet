// What follows from a scheme: its starting corners, which edges are partners, and its coloring.
// All of it is worked out when the package is built.

import ./coloring { Address, Border, Coloring, find_coloring }
import ./lattice { Grid, Point, Transform, composes, flips, identity }
import ./outline { following }
import ./scheme { Scheme }

// The lattice steps in one step of the schemes' table. It makes a tile about 120,000 steps across,
// which is fine enough that nobody sees a point snap to the lattice.
const scale = 10_000

// `transform` lays an edge on its partner. A flip keeps the order of its points, and a slide or a
// turn reverses it.
pub data Link { partner: Size, transform: Transform }

// Edge i runs from corner i to the next corner, and links[i] is its link.
pub type Layout {
  pub readonly grid: Grid,
  pub readonly cell_width: Int,
  pub readonly cell_height: Int,
  pub readonly aspects: List<Transform>,
  pub readonly corners: List<Point>,
  pub readonly links: List<Link>,
  pub readonly coloring: Coloring,
}
  claim @links.size >= 3 and every edge in 0..@links.size { is_paired(@links, edge) }

// Whether an edge and another one name each other as partners, by links that undo each other.
pub spec fn is_paired(links: [Link], edge: Int) -> Bool {
  if not (0 <= edge < links.size) or links[edge].partner >= links.size { return false }
  (there, back) = (links[edge], links[links[edge].partner])
  there.partner != edge
    and back.partner == edge
    and flips(there.transform) == flips(back.transform)
    and composes(back.transform, there.transform, identity)
}

const layouts: List<Layout> = Scheme.all.map(work_out)

pub fn layout_of(scheme: Scheme) -> read Layout { layouts[Int(scheme)] }

fn work_out(scheme: Scheme) -> Layout {
  (width, height) = (scheme.cell.0 * scale, scheme.cell.1 * scale)
  cell = Cell { width, height, aspects: scheme.symmetry.aspects(width, height) }
  corners = cell.with_pivots(scheme.shape.map(((x, y)) => Point { x: x * scale, y: y * scale }))
  links = List.filled_by(corners.size, edge => cell.find_link(corners, edge))
  check_pairs(links)
  Layout {
    grid: scheme.grid,
    cell_width: width,
    cell_height: height,
    aspects: cell.aspects,
    corners,
    links,
    coloring: find_coloring(cell.aspects.size, cell.borders(links))
      else panic("a scheme has no coloring"),
  }
}

fn check_pairs(links: [Link]) {
  claim links.size >= 3 and every edge in 0..links.size { is_paired(links, edge) }

  if links.size < 3 { panic("a scheme has too few edges") }
  for edge, there in links {
    invariant every done in 0..edge { is_paired(links, done) }

    back = links[there.partner]
    is_mutual = there.partner != edge and back.partner == edge
    is_undone = back.transform.after(there.transform) == identity
      and there.transform.is_flip() == back.transform.is_flip()
    if not (is_mutual and is_undone) { panic("a scheme's edges aren't in pairs") }
  }
}

// One repeat of the pattern.
type Cell { width: Int, height: Int, aspects: List<Transform> }

// Adds a corner in the middle of each side that turns onto itself. Its halves are then partners
// like any others, so no edge is its own partner.
fn Cell.with_pivots(self, shape: [Point]) -> List<Point> {
  var corners = List<Point>()
  for side, start in shape {
    corners.push(start)
    if @find_link(shape, side).partner == side {
      end = shape[following(side, shape.size)]
      corners.push(Point { x: (start.x + end.x) / 2, y: (start.y + end.y) / 2 })
    }
  }

  corners
}

// Finds the move of the pattern that lays an edge on one of the same tile's, from the outside.
fn Cell.find_link(self, corners: [Point], edge: Size) -> Link {
  (start, end) = (corners[edge], corners[following(edge, corners.size)])
  for partner in 0..corners.size {
    (first, last) = (corners[partner], corners[following(partner, corners.size)])
    for aspect in @aspects {
      (new_start, new_end) = if aspect.is_flip() { (first, last) } else { (last, first) }
      turned = aspect.apply(start)
      (x, y) = (new_start.x - turned.x, new_start.y - turned.y)
      transform = aspect.slid(x, y)
      if x % @width == 0 and y % @height == 0 and transform.apply(end) == new_end {
        return Link { partner, transform }
      }
    }
  }

  panic("a scheme's shape has an edge with no partner")
}

// A link takes a tile to the neighbor that's across its partner edge.
fn Cell.borders(self, links: [Link]) -> List<Border> {
  var borders = List<Border>()
  for aspect, transform in @aspects {
    for link in links {
      borders.push(Border { aspect, neighbor: @address_of(transform.after(link.transform)) })
    }
  }

  borders
}

fn Cell.address_of(self, transform: Transform) -> Address {
  for aspect, first in @aspects {
    column = (transform.shift.x - first.shift.x) / @width
    row = (transform.shift.y - first.shift.y) / @height
    if first.slid(column * @width, row * @height) == transform {
      return Address { aspect, column, row }
    }
  }

  panic("a scheme's link leads out of its pattern")
}
