// The things on a map that have names.
import ./fonts { Length }
import ./geometry { Point, Rect, segment_shows_in }

// With every input inside this range, sums of coordinates fit in an Int, and products in an i128.
pub const max_coordinate = 1_000_000_000_000

pub type Coordinate = Int where -max_coordinate <= it <= max_coordinate
pub data Vertex { x: Coordinate, y: Coordinate }

internal fn Vertex.point(self) -> Point { Point { x: @x, y: @y } }

pub type Line = List<Vertex> where it.size >= 2, "needs at least 2 vertices"

pub type Ring = List<Vertex> where it.size >= 3, "needs at least 3 vertices"
pub type Rings = List<Ring> where it.size >= 1, "needs at least 1 ring"

pub fn points_of(vertices: [Vertex]) -> List<Point> { vertices.map(vertex => vertex.point()) }

pub type Site =
  // A town or a peak. A square that reaches `radius` from it each way is kept for its symbol.
  | point(at: Vertex, radius: Length)
  | road(Line)
  // A ring inside another is a hole in it, and one beside it is another part.
  | area(Rings)

// The point, or some point of the road or of the area's shore, is in the frame or on its edge.
internal spec fn Site.shows_in(self, frame: Rect) -> Bool {
  opaque
  match self {
    :point(at, _) => frame.holds(at.point())
    :road(line) => any i in 1..line.size {
      segment_shows_in(line[i - 1].point(), line[i].point(), frame)
    }
    :area(rings) => any ring in rings {
      any i in 0..ring.size {
        segment_shows_in(ring[i].point(), ring[(i + 1) % ring.size].point(), frame)
      }
    }
  }
}

internal spec fn Site.is_within(self, rect: Rect) -> Bool {
  opaque
  match self {
    :point(at, _) => rect.holds(at.point())
    :road(line) => every vertex in line { rect.holds(vertex.point()) }
    :area(rings) => every ring in rings {
      every vertex in ring { rect.holds(vertex.point()) }
    }
  }
}

internal proof fn site_that_shows_is_near(site: Site, frame: Rect, bounds: Rect) {
  claim if site.shows_in(frame) and site.is_within(bounds) { bounds.meets(frame) }
}

internal proof fn site_shows_in_larger(site: Site, frame: Rect, larger: Rect) {
  claim if site.shows_in(frame) and larger.covers(frame) { site.shows_in(larger) }
}

// Asks for a road's or an area's name on each sheet that it's on.
pub data Repeat {
  apart: Length = 0,      // the least space between any two of the feature's names
  priority: Int? = none,  // It's the feature's own by default, and can't be higher.
}

pub data Feature {
  id: Text,
  label: Text,    // Spaces at its start and end are ignored.
  priority: Int,  // A higher number is more important.
  font: Text,
  site: Site,
  repeat: Repeat? = none,
}

// Returns the text that's measured and printed.
internal fn Feature.name(self) -> Str { @label.trim_chars(" ") }
