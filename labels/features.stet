// The things on a map that have names.
import ./fonts { Length }
import ./geometry { Point }

// With every input inside this range, sums of coordinates fit in an Int, and products in an i128.
pub const max_coordinate = 1_000_000_000_000

pub type Coordinate = Int where -max_coordinate <= it <= max_coordinate
pub data Vertex { x: Coordinate, y: Coordinate }

internal fn Vertex.point(self) -> Point { Point { x: @x, y: @y } }

pub type Line = List<Vertex> where it.size >= 2, "needs at least 2 vertices"

pub type Ring = List<Vertex> where it.size >= 3, "needs at least 3 vertices"
pub type Rings = List<Ring> where it.size >= 1, "needs at least 1 ring"

pub fn points_of(vertices: [Vertex]) -> List<Point> { vertices.map(vertex => vertex.point()) }

pub type Site =
  // A town or a peak. A square that reaches `radius` from it each way is kept for its symbol.
  | point(at: Vertex, radius: Length)
  | road(Line)
  // A ring inside another is a hole in it, and one beside it is another part.
  | area(Rings)

pub data Feature {
  id: Text,
  label: Text,
  priority: Int,  // A higher number is more important.
  font: Text,
  site: Site,
}
