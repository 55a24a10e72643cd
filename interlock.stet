// Interlocking shapes that repeat. Reshape one tile, and its linked edges follow, so that its
// copies always fit together by sliding, turning or flipping.

pub module

import ./core/lattice
import ./core/layout
import ./core/scheme

pub type Symmetry = scheme.Symmetry

pub type Point = lattice.Point
pub type Position = lattice.Position
pub type Transform = lattice.Transform
pub type Grid = lattice.Grid
pub type Scheme = scheme.Scheme
pub type Link = layout.Link
