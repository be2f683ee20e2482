// Slow and obvious geometry in floats, for tests to judge the library by. It calls none of the
// library's own geometry.
import ./geometry { Cell, Point, Rect }

pub data Spot { x: F64, y: F64 }

// Returns the cell's corners, clockwise on the page.
pub fn corners(cell: Cell) -> List<Point> {
  [(0, 0), (1, 0), (1, 1), (0, 1)].map(((along, down)) => Point {
    x: cell.corner.x + along * cell.along.x + down * cell.down.x,
    y: cell.corner.y + along * cell.along.y + down * cell.down.y,
  })
}

fn spot_at(point: Point) -> Spot { Spot { x: F64(point.x), y: F64(point.y) } }

pub fn outline(cell: Cell) -> List<Spot> { corners(cell).map(corner => spot_at(corner)) }

pub fn center(cell: Cell) -> Spot {
  ends = outline(cell)
  Spot { x: (ends[0].x + ends[2].x) / 2.0, y: (ends[0].y + ends[2].y) / 2.0 }
}

// Returns how far `spot` is past the cell's center, in the direction that the cell's text reads.
pub fn distance_ahead(spot: Spot, cell: Cell) -> F64 {
  (from, angle) = (center(cell), F64(cell.along.y).atan2(F64(cell.along.x)))
  (spot.x - from.x) * angle.cos() + (spot.y - from.y) * angle.sin()
}

// Returns the rectangle's corners, clockwise on the page, each moved in by `inset`.
pub fn box(rect: Rect, inset: F64 = 0.0) -> List<Spot> {
  (left, right) = (F64(rect.left) + inset, F64(rect.right) - inset)
  (top, bottom) = (F64(rect.top) + inset, F64(rect.bottom) - inset)
  [(left, top), (right, top), (right, bottom), (left, bottom)].map(((x, y)) => Spot { x, y })
}

fn side(from: Spot, to: Spot, spot: Spot) -> F64 {
  (to.x - from.x) * (spot.y - from.y) - (to.y - from.y) * (spot.x - from.x)
}

// Cuts one outline down by each side of the other, and asks whether any area is left.
pub fn overlap(a: Cell, b: Cell) -> Bool {
  knife = outline(b)
  var rest = outline(a)
  for i, from in knife {
    to = knife[(i + 1) % 4]
    var kept = List<Spot>()
    for j, p in rest {
      q = rest[(j + 1) % rest.size]
      (p_side, q_side) = (side(from, to, p), side(from, to, q))
      if p_side >= 0.0 { kept.push(p) }
      if p_side * q_side < 0.0 {
        share = p_side / (p_side - q_side)
        kept.push(Spot { x: p.x + (q.x - p.x) * share, y: p.y + (q.y - p.y) * share })
      }
    }

    rest = kept
  }

  var area = 0.0
  for i in 2..rest.size { area += side(rest[0], rest[i - 1], rest[i]) }
  area > 0.000000001
}

// Whether the cells overlap, or are less than the gap apart both across and down. Cells that don't
// overlap are closest at a corner of one of them.
pub fn crowd(a: Cell, b: Cell, gap: Int) -> Bool {
  overlap(a, b) or has_corner_near(a, b, gap) or has_corner_near(b, a, gap)
}

fn has_corner_near(cell: Cell, other: Cell, gap: Int) -> Bool {
  gap > 0 and corners(cell).any(corner => overlap(other, Cell {
    corner: Point { x: corner.x - gap, y: corner.y - gap },
    along: Point { x: 2 * gap, y: 0 },
    down: Point { x: 0, y: 2 * gap },
  }))
}

pub fn distance_to_line(spot: Spot, line: [Point]) -> F64 {
  var least = F64.infinity()
  for i in 1..line.size {
    (x, y) = (spot.x - F64(line[i - 1].x), spot.y - F64(line[i - 1].y))
    (dx, dy) = (F64(line[i].x - line[i - 1].x), F64(line[i].y - line[i - 1].y))
    share = ((x * dx + y * dy) / max(dx * dx + dy * dy, 1.0)).clamp(0.0, 1.0)
    least = min(least, (x - share * dx).hypot(y - share * dy))
  }

  least
}

// Counts the edges that a ray to the right crosses.
pub fn is_inside(spot: Spot, rings: [List<Point>]) -> Bool {
  var crossings = 0
  for ring in rings {
    for i, a in ring {
      b = ring[(i + 1) % ring.size]
      if (F64(a.y) > spot.y) == (F64(b.y) > spot.y) { continue }
      x = F64(a.x) + F64(b.x - a.x) * (spot.y - F64(a.y)) / F64(b.y - a.y)
      if x > spot.x { crossings += 1 }
    }
  }

  crossings % 2 == 1
}

// Whether any of the line is in a convex outline or on its edge: it starts there, or meets a side.
pub fn line_meets(line: [Point], convex: [Spot]) -> Bool {
  sides = List.filled_by(convex.size, i => (convex[i], convex[(i + 1) % convex.size]))
  if sides.all(((from, to)) => side(from, to, spot_at(line[0])) >= 0.0) { return true }
  for i in 1..line.size {
    (a, b) = (spot_at(line[i - 1]), spot_at(line[i]))
    if sides.any(((from, to)) => segments_meet(a, b, from, to)) { return true }
  }

  false
}

fn segments_meet(a: Spot, b: Spot, c: Spot, d: Spot) -> Bool {
  side(a, b, c) * side(a, b, d) <= 0.0
    and side(c, d, a) * side(c, d, b) <= 0.0
    and max(min(a.x, b.x), min(c.x, d.x)) <= min(max(a.x, b.x), max(c.x, d.x))
    and max(min(a.y, b.y), min(c.y, d.y)) <= min(max(a.y, b.y), max(c.y, d.y))
}

pub fn shore_meets(rings: [List<Point>], convex: [Spot]) -> Bool {
  rings.any(ring => line_meets(ring + ring[..1], convex))
}

// The rectangle may touch a shore, but no shore passes through it.
pub fn is_wholly_inside(rect: Rect, rings: [List<Point>]) -> Bool {
  inner = box(rect, 0.001)
  is_inside(inner[0], rings) and not shore_meets(rings, inner)
}
