// Finds where a shore or a road runs, and what's inside an area. A point is inside if it's within
// an odd number of the area's rings, so a ring inside another is a hole, and one beside it is
// another part.
import ./geometry { Point, Rect, segment_shows_in }
import ./space_index { by_locality }

const edges_per_run = 256

// `upper.y` is at most `lower.y`.
pub data Edge { upper: Point, lower: Point }

// Edges that are near each other are listed together, and `runs` has a rectangle around each run of
// them. So a question about one place skips the rest of a long shore.
pub type Outline { pub readonly edges: List<Edge>, runs: List<Rect>, pub readonly bounds: Rect }
  claim @runs.size == (@edges.size + edges_per_run - 1) / edges_per_run
  claim every i, edge in @edges { @runs[i / edges_per_run].covers(edge.bounds()) }

pub data Span { left: Int, right: Int }

// Each ring is closed from its last point to its first.
pub fn Outline.new(rings: [List<Point>]) -> Outline {
  claim every ring in rings {
    every i, a in ring {
      result.bounds.holds(a) and has_edge(result.edges, a, ring[(i + 1) % ring.size])
    }
  }

  order = by_locality(rings.map(ring => Rect.around(ring)))
  var edges = List<Edge>(), bounds = Rect.around(rings[0])
  for done, at in order {
    invariant every earlier in order[..done] {
      ring = rings[earlier]
      every i, a in ring {
        bounds.holds(a) and has_edge(edges, a, ring[(i + 1) % ring.size])
      }
    }

    ring = rings[at]
    bounds = bounds.joined(Rect.around(ring))
    for i, a in ring { edges.push(Edge.between(a, ring[(i + 1) % ring.size])) }
  }

  Outline.of_edges(edges, bounds)
}

// A road's outline isn't closed, so it has no inside. Only ask it where it runs. Its edges are in
// the road's order.
pub fn Outline.along(road: [Point]) -> Outline {
  claim every i in 1..road.size { has_edge(result.edges, road[i - 1], road[i]) }

  var edges = List<Edge>()
  for i in 1..road.size { edges.push(Edge.between(road[i - 1], road[i])) }
  Outline.of_edges(edges, Rect.around(road))
}

fn Outline.of_edges(take edges: List<Edge>, bounds: Rect) -> Outline {
  claim result.bounds == bounds and result.edges == old edges

  var runs = List<Rect>()
  for i, edge in edges {
    invariant runs.size == (i + edges_per_run - 1) / edges_per_run
    invariant every k in 0..i { runs[k / edges_per_run].covers(edges[k].bounds()) }

    if i % edges_per_run == 0 { runs.push(edge.bounds()) }
    runs[i / edges_per_run] = runs[i / edges_per_run].joined(edge.bounds())
  }

  Outline { edges, runs, bounds }
}

pub spec fn has_edge(edges: [Edge], a: Point, b: Point) -> Bool {
  edges.has(Edge { upper: a, lower: b }) or edges.has(Edge { upper: b, lower: a })
}

// Returns the edges whose bounds meet the rectangle.
fn Outline.edges_near(self, rect: Rect) -> List<Edge> {
  claim every edge in @edges {
    if edge.bounds().meets(rect) { result.has(edge) }
  }

  var near = List<Edge>()
  for at, run in @runs {
    invariant every k in 0..min(at * edges_per_run, @edges.size) {
      if @edges[k].bounds().meets(rect) { near.has(@edges[k]) }
    }

    if not run.meets(rect) { continue }
    for i in at * edges_per_run..min((at + 1) * edges_per_run, @edges.size) {
      if @edges[i].bounds().meets(rect) { near.push(@edges[i]) }
    }
  }

  near
}

// Returns a range of indexes that has every edge whose bounds meet the rectangle, unless none does.
pub fn Outline.range_near(self, rect: Rect) -> (Int, Int)? {
  first = try @runs.find_where(run => run.meets(rect))
  last = try @runs.find_last_where(run => run.meets(rect))
  (first * edges_per_run, min((last + 1) * edges_per_run, @edges.size))
}

// Whether any edge is in the rectangle or on its edge.
pub fn Outline.crosses(self, rect: Rect) -> Bool {
  claim every edge in @edges {
    if segment_shows_in(edge.upper, edge.lower, rect)
        or segment_shows_in(edge.lower, edge.upper, rect) {
      result
    }
  }

  // An edge that shows in the rectangle is one of those near it.
  prove every edge in @edges {
    if segment_shows_in(edge.upper, edge.lower, rect)
        or segment_shows_in(edge.lower, edge.upper, rect) {
      edge.bounds().meets(rect)
    }
  } by {
    geometry.segment_that_shows_meets(edge.upper, edge.lower, rect)
    geometry.segment_that_shows_meets(edge.lower, edge.upper, rect)
  }

  @edges_near(rect).any(edge => rect.meets_segment(edge.upper, edge.lower))
}

// Whether any of the area is in the rectangle or on its edge.
pub fn Outline.meets(self, rect: Rect) -> Bool {
  if @crosses(rect) { return true }

  // The rectangle is all inside or all outside, so one corner decides.
  leftward = Rect { left: @bounds.left, top: rect.top, right: rect.left, bottom: rect.top }
  crossings = @edges_near(leftward)
    .count(edge => edge.passes_below(rect.top) and edge.x_at(rect.top, :floor) < rect.left)
  crossings % 2 == 1
}

// Returns, from left to right, the spans in which all of the band from `top` to `bottom` is inside.
pub fn Outline.spans(self, top: Int, bottom: Int) -> List<Span> {
  require top < bottom

  // Each edge in the band rules out the x that it covers there. What's between those is all inside
  // or all outside, by how many edges cross the top of the band to its left.
  var cuts = List<(Span, Bool)>()
  for edge in @edges {
    if edge.lower.y <= top or edge.upper.y >= bottom { continue }
    cuts.push((edge.span_within(top, bottom), edge.passes_below(top)))
  }

  cuts.sort_by_int(((span, _)) => span.left)

  var spans = List<Span>(), is_inside = false, reached = @bounds.left
  for (cut, crosses) in cuts {
    if is_inside and reached < cut.left { spans.push(Span { left: reached, right: cut.left }) }
    reached = max(reached, cut.right)
    if crosses { is_inside = not is_inside }
  }

  spans
}

// Returns an outline that has the same spans from `top` to `bottom`, and is quicker to ask there.
pub fn Outline.cut_to_band(self, top: Int, bottom: Int) -> Outline {
  Outline.of_edges(@edges_near(Rect { ..@bounds, top, bottom }), @bounds)
}

// Returns an outline that has the same spans and the same shore inside the rectangle. The rest of
// the shore is replaced by walls just beyond the rectangle's sides.
pub fn Outline.cut_to(self, rect: Rect) -> Outline {
  // A stretch of shore that's all to the left only matters by whether a row crosses it an odd
  // number of times, and that only depends on its ends.
  var ends = List<Int>()
  for edge in @edges_near(Rect { ..@bounds, left: rect.left, right: rect.left }) {
    for end in [edge.upper, edge.lower] {
      if end.x < rect.left { ends.push(end.y) }
    }
  }

  // A long, slanting edge may have bounds that meet the rectangle, and still pass to one side of
  // it.
  var edges = List<Edge>()
  for edge in @edges_near(rect) {
    if rect.grown(1).meets_segment(edge.upper, edge.lower) {
      edges.push(edge)
    } else if edge.x_at(max(edge.upper.y, rect.top), :floor) < rect.left {
      ends.extend([edge.upper.y, edge.lower.y])
    }
  }

  ends.sort()
  for pair in ends.chunks(2) {
    (top, bottom) = (max(pair[0], rect.top), min(pair[1], rect.bottom))
    if top < bottom { edges.push(Edge.upright(rect.left - 1, top, bottom)) }
  }

  edges.push(Edge.upright(rect.right + 1, rect.top, rect.bottom))
  Outline.of_edges(edges, @bounds)
}

// Returns, from the top down, each y at which the part of the area that's in the rectangle may have
// a corner. It leaves out places where edges cross each other.
pub fn Outline.bends(self, rect: Rect) -> List<Int> {
  var bends: List<Int> = [rect.top, rect.bottom]
  for edge in @edges_near(Rect { ..@bounds, top: rect.top, bottom: rect.bottom }) {
    bends.extend([edge.upper.y, edge.lower.y])
    for x in [rect.left, rect.right] {
      if edge.y_at(x) is some(y) { bends.push(y) }
    }
  }

  bends.retain(y => rect.top <= y <= rect.bottom)
  bends.sort()
  bends.dedup()
  bends
}

fn Edge.between(a: Point, b: Point) -> Edge {
  if a.y <= b.y { Edge { upper: a, lower: b } } else { Edge { upper: b, lower: a } }
}

fn Edge.upright(x: Int, top: Int, bottom: Int) -> Edge {
  Edge { upper: Point { x, y: top }, lower: Point { x, y: bottom } }
}

fn Edge.bounds(self) -> Rect { Rect.at(@upper).joined(Rect.at(@lower)) }

// Returns none unless the edge has an end on each side of x.
fn Edge.y_at(self, x: Int) -> Int? {
  if not (min(@upper.x, @lower.x) < x < max(@upper.x, @lower.x)) { return none }
  @upper.y + try (@lower.y - @upper.y).mul_div(x - @upper.x, @lower.x - @upper.x, :floor)
}

// Whether the edge crosses a level line that's very slightly below y, and so meets no vertex.
fn Edge.passes_below(self, y: Int) -> Bool { @upper.y <= y < @lower.y }

fn Edge.x_at(self, y: Int, rounding: Round) -> Int {
  run = (@lower.x - @upper.x).mul_div(y - @upper.y, @lower.y - @upper.y, rounding)
  @upper.x + (run else panic("y is on the edge, and the edge isn't level"))
}

fn Edge.span_within(self, top: Int, bottom: Int) -> Span {
  if @upper.y == @lower.y {
    return Span { left: min(@upper.x, @lower.x), right: max(@upper.x, @lower.x) }
  }

  (from, to) = (max(@upper.y, top), min(@lower.y, bottom))
  (leftmost, rightmost) = if @upper.x <= @lower.x { (from, to) } else { (to, from) }
  Span { left: @x_at(leftmost, :floor), right: @x_at(rightmost, :ceiling) }
}
