// Finds what's inside an area. A point is inside if it's within an odd number of the area's rings,
// so a ring inside another is a hole, and one beside it is another part.
import ./geometry { Point, Rect }

// `upper.y` is at most `lower.y`.
pub data Edge { upper: Point, lower: Point }

pub type Outline { pub readonly edges: List<Edge>, pub readonly bounds: Rect }

pub data Span { left: Int, right: Int }

// Each ring is closed from its last point to its first.
pub fn Outline.new(rings: [List<Point>]) -> Outline {
  claim every ring in rings {
    every i, a in ring {
      result.bounds.holds(a) and has_edge(result.edges, a, ring[(i + 1) % ring.size])
    }
  }

  var edges = List<Edge>(), bounds = Rect.around(rings[0])
  for ring in rings {
    bounds = bounds.joined(Rect.around(ring))
    for i, a in ring {
      b = ring[(i + 1) % ring.size]
      edges.push(if a.y <= b.y { Edge { upper: a, lower: b } } else { Edge { upper: b, lower: a } })
    }
  }

  Outline { edges, bounds }
}

spec fn has_edge(edges: [Edge], a: Point, b: Point) -> Bool {
  edges.has(Edge { upper: a, lower: b }) or edges.has(Edge { upper: b, lower: a })
}

// Whether any of the area is in the rectangle or on its edge.
pub fn Outline.meets(self, rect: Rect) -> Bool {
  if @edges.any(edge => rect.meets_segment(edge.upper, edge.lower)) { return true }

  // The rectangle is all inside or all outside, so one corner decides.
  crossings =
    @edges.count(edge => edge.passes_below(rect.top) and edge.x_at(rect.top, :floor) < rect.left)
  crossings % 2 == 1
}

// Returns, from left to right, the spans in which all of the band from `top` to `bottom` is inside.
pub fn Outline.spans(self, top: Int, bottom: Int) -> List<Span> {
  require top < bottom

  // Each edge in the band rules out the x that it covers there. What's between those is all inside
  // or all outside, by how many edges cross the top of the band to its left.
  var cuts = List<(Span, Bool)>()
  for edge in @edges {
    if edge.lower.y <= top or edge.upper.y >= bottom { continue }
    cuts.push((edge.span_within(top, bottom), edge.passes_below(top)))
  }

  cuts.sort_by_int(((span, _)) => span.left)

  var spans = List<Span>(), is_inside = false, reached = @bounds.left
  for (cut, crosses) in cuts {
    if is_inside and reached < cut.left { spans.push(Span { left: reached, right: cut.left }) }
    reached = max(reached, cut.right)
    if crosses { is_inside = not is_inside }
  }

  spans
}

// Returns an outline that has the same spans from `top` to `bottom`, and is quicker to ask there.
pub fn Outline.cut_to_band(self, top: Int, bottom: Int) -> Outline {
  edges = @edges.filter(edge => top < edge.lower.y and edge.upper.y < bottom)
  Outline { edges, bounds: @bounds }
}

// Returns, from the top down, each y at which the part of the area that's in the rectangle may have
// a corner. It leaves out places where edges cross each other.
pub fn Outline.bends(self, rect: Rect) -> List<Int> {
  var bends: List<Int> = [rect.top, rect.bottom]
  for edge in @edges {
    bends.extend([edge.upper.y, edge.lower.y])
    for x in [rect.left, rect.right] {
      if edge.y_at(x) is some(y) { bends.push(y) }
    }
  }

  bends.retain(y => rect.top <= y <= rect.bottom)
  bends.sort()
  bends.dedup()
  bends
}

// Returns none unless the edge has an end on each side of x.
fn Edge.y_at(self, x: Int) -> Int? {
  if not (min(@upper.x, @lower.x) < x < max(@upper.x, @lower.x)) { return none }
  @upper.y + try (@lower.y - @upper.y).mul_div(x - @upper.x, @lower.x - @upper.x, :floor)
}

// Whether the edge crosses a level line that's very slightly below y, and so meets no vertex.
fn Edge.passes_below(self, y: Int) -> Bool { @upper.y <= y < @lower.y }

fn Edge.x_at(self, y: Int, rounding: Round) -> Int {
  run = (@lower.x - @upper.x).mul_div(y - @upper.y, @lower.y - @upper.y, rounding)
  @upper.x + (run else panic("y is on the edge, and the edge isn't level"))
}

fn Edge.span_within(self, top: Int, bottom: Int) -> Span {
  if @upper.y == @lower.y {
    return Span { left: min(@upper.x, @lower.x), right: max(@upper.x, @lower.x) }
  }

  (from, to) = (max(@upper.y, top), min(@lower.y, bottom))
  Span {
    left: min(@x_at(from, :floor), @x_at(to, :floor)),
    right: max(@x_at(from, :ceiling), @x_at(to, :ceiling)),
  }
}
