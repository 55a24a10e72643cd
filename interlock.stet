// Interlocking shapes that repeat. Reshape one tile, and its linked edges follow, so that its
// copies always fit together by sliding, turning or flipping.

pub module

import ./core/cell
import ./core/coloring
import ./core/curves
import ./core/lattice
import ./core/layout
import ./core/outline
import ./core/picking
import ./core/placements
import ./core/refusal
import ./core/scheme
import ./core/tile
import ./core/zigzag

pub type Scheme = scheme.Scheme
pub type Symmetry = scheme.Symmetry

pub type Tile = tile.Tile
pub type PointId = picking.PointId
pub type Mark = curves.Mark
pub type Link = layout.Link

pub type Zigzag = zigzag.Zigzag
pub type Offset = zigzag.Offset

// No call takes this, since `zigzag` accepts any Int and refuses a bad one. It's exported because
// callers may use it in their own types.
pub type Repeats = zigzag.Repeats

pub type Refusal = refusal.Refusal
pub type Contact = outline.Contact
pub type Segment = outline.Segment

pub type Window = placements.Window
pub type Placement = placements.Placement
pub type Address = cell.Address
pub type Color = coloring.Color
pub type ColorCount = coloring.ColorCount
pub type WindowError = placements.WindowError
pub type ColorError = placements.ColorError

pub type Point = lattice.Point
pub type Position = lattice.Position
pub type Transform = lattice.Transform
pub type Grid = lattice.Grid
