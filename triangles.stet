// Encodes a list of triangles in few bits, and decodes it as the bytes arrive.

pub module

import ./src/mesh
import ./src/renumbering

pub type Triangle = mesh.Triangle
pub type VertexCount = mesh.VertexCount
pub type Renumbering = renumbering.Renumbering
pub type WrongSize = renumbering.WrongSize
