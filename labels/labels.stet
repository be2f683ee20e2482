// Places the labels of a map that's printed as a grid of sheets.

pub module

import ./fonts
import ./geometry

pub type Point = geometry.Point
pub type Rect = geometry.Rect
pub type Cell = geometry.Cell
pub type Font = fonts.Font
pub type Length = fonts.Length
pub type Height = fonts.Height
