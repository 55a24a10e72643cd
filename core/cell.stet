// One repeat of a pattern, and the addresses of the tiles that its repeats make.

import ./lattice { Point, Transform, flips, maps, turns_compose }

pub type Length = Int where it >= 1

// `aspects` puts the first repeat's tiles in their places. No two of them face the same way.
pub data Cell { width: Length, height: Length, aspects: List<Transform> }

// Names a tile of the pattern, by its repeat and which of that repeat's tiles it is.
pub data Address { aspect: Size, column: Int, row: Int }

pub fn Cell.transform_at(self, address: Address) -> Transform {
  claim is_at(self, address, result)

  @aspects[address.aspect].slid(address.column * @width, address.row * @height)
}

// Whether a transform is that of the tile at an address.
pub spec fn is_at(cell: Cell, address: Address, transform: Transform) -> Bool {
  first = cell.aspects.get(address.aspect) else return false
  transform == Transform { ..first, shift: transform.shift }
    and transform.shift.x == first.shift.x + address.column * cell.width
    and transform.shift.y == first.shift.y + address.row * cell.height
}

// An address with no limit on how far out it is.
pub spec data Site { aspect: Int, column: Int, row: Int }

// Where the tile at a site has one of its points.
pub spec fn placed(cell: Cell, site: Site, point: Point) -> (Int, Int) {
  first = cell.aspects.get(site.aspect) else return (0, 0)
  x = first.xx * point.x + first.xy * point.y + first.shift.x
  y = first.yx * point.x + first.yy * point.y + first.shift.y
  (x + site.column * cell.width, y + site.row * cell.height)
}

// Whether a move takes every tile of the pattern to another one.
pub fn Cell.is_kept_by(self, move: Transform) -> Bool {
  claim if result { keeps_pattern(self, move) }

  @aspects.all(own => @aspects.any(first => @lands_on(own, move, first)))
}

fn Cell.lands_on(self, own: Transform, move: Transform, first: Transform) -> Bool {
  claim if result { leads_to_aspect(self, own, move, first) }

  across = own.after(move)
  across != own
    and across == (Transform { ..first, shift: across.shift })
    and (across.shift.x - first.shift.x).floor_mod(@width) == 0
    and (across.shift.y - first.shift.y).floor_mod(@height) == 0
    and move.is_flip() == (own.is_flip() != first.is_flip())
}

pub spec fn keeps_pattern(cell: Cell, move: Transform) -> Bool {
  every own in cell.aspects {
    any first in cell.aspects { leads_to_aspect(cell, own, move, first) }
  }
}

// The move takes the tile `own` to another one, which is some whole repeats from `first`.
spec fn leads_to_aspect(cell: Cell, own: Transform, move: Transform, first: Transform) -> Bool {
  (x, y) = slide_between(own, move, first)
  turns_compose(own, move, first)
    and x.floor_mod(cell.width) == 0
    and y.floor_mod(cell.height) == 0
    and not (own == first and x == 0 and y == 0)
    and flips(move) == (flips(own) != flips(first))
}

spec fn slide_between(own: Transform, move: Transform, first: Transform) -> (Int, Int) {
  x = own.xx * move.shift.x + own.xy * move.shift.y + own.shift.x
  y = own.yx * move.shift.x + own.yy * move.shift.y + own.shift.y
  (x - first.shift.x, y - first.shift.y)
}

// Whether `other` is a different tile, which has each point where `site` has that point's image.
pub spec fn is_across(cell: Cell, site: Site, move: Transform, other: Site) -> Bool {
  own = cell.aspects.get(site.aspect) else return false
  first = cell.aspects.get(other.aspect) else return false
  other != site and flips(move) == (flips(own) != flips(first)) and every from: Point {
    every to: Point {
      if maps(move, from, to) { placed(cell, other, from) == placed(cell, site, to) }
    }
  }
}

// What holds of the first repeat holds anywhere in the plane.
pub spec fn site_across(cell: Cell, site: Site, move: Transform) -> Site {
  claim if keeps_pattern(cell, move) and 0 <= site.aspect < cell.aspects.size {
    is_across(cell, site, move, result)
  }

  own = cell.aspects.get(site.aspect) else return site
  aspect =
    cell.aspects.find_where(first => leads_to_aspect(cell, own, move, first)) else return site
  (x, y) = slide_between(own, move, cell.aspects[aspect])
  Site {
    aspect,
    column: site.column + x.floor_div(cell.width),
    row: site.row + y.floor_div(cell.height),
  }
}
