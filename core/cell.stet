// One repeat of a pattern, and the addresses of the tiles that its repeats make.

import ./lattice { Transform }

pub type Length = Int where it >= 1

// `aspects` puts the first repeat's tiles in their places. No two of them face the same way.
pub data Cell { width: Length, height: Length, aspects: List<Transform> }

// Names a tile of the pattern, by its repeat and which of that repeat's tiles it is.
pub data Address { aspect: Size, column: Int, row: Int }

pub fn Cell.transform_at(self, address: Address) -> Transform {
  claim is_at(self, address, result)

  @aspects[address.aspect].slid(address.column * @width, address.row * @height)
}

// Whether a transform is that of the tile at an address.
pub spec fn is_at(cell: Cell, address: Address, transform: Transform) -> Bool {
  first = cell.aspects.get(address.aspect) else return false
  transform == Transform { ..first, shift: transform.shift }
    and transform.shift.x == first.shift.x + address.column * cell.width
    and transform.shift.y == first.shift.y + address.row * cell.height
}
