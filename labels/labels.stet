// Places the labels of a map that's printed as a grid of sheets.

pub module

import ./geometry

pub type Point = geometry.Point
pub type Rect = geometry.Rect
pub type Cell = geometry.Cell
