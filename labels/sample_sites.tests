// Short ways for tests to write a line, a ring or a site.
import ./features { Site, Vertex }
import ./geometry { Point }

pub fn points(pairs: [(Int, Int)]) -> List<Point> { pairs.map(((x, y)) => Point { x, y }) }

pub fn box(left: Int, top: Int, right: Int, bottom: Int) -> List<Point> {
  points([(left, top), (right, top), (right, bottom), (left, bottom)])
}

pub fn road_through(pairs: [(Int, Int)]) -> Site { :road(vertices(points(pairs))) }

pub fn area_of(rings: [List<Point>]) -> Site { :area(rings.map(ring => vertices(ring))) }

fn vertices(line: [Point]) -> List<Vertex> { line.map(it => Vertex { x: it.x, y: it.y }) }
