// What it means for two cells to clash, in arithmetic that can't overflow.
part of geometry

// The least and the greatest value of x * point.x + y * point.y over a cell's points.
spec fn lowest(cell: Cell, x: Int, y: Int) -> Int {
  dot(cell.corner, x, y) + min(dot(cell.along, x, y), 0) + min(dot(cell.down, x, y), 0)
}

spec fn highest(cell: Cell, x: Int, y: Int) -> Int {
  dot(cell.corner, x, y) + max(dot(cell.along, x, y), 0) + max(dot(cell.down, x, y), 0)
}

spec fn dot(point: Point, x: Int, y: Int) -> Int { x * point.x + y * point.y }

spec fn are_apart_on(a: Cell, b: Cell, x: Int, y: Int, gap: Int) -> Bool {
  margin = gap * (max(x, -x) + max(y, -y))
  (x != 0 or y != 0)
    and (highest(a, x, y) + margin <= lowest(b, x, y)
      or highest(b, x, y) + margin <= lowest(a, x, y))
}

internal spec fn collide(a: Cell, b: Cell, gap: Int) -> Bool {
  opaque
  not (are_apart_on(a, b, 1, 0, gap)
    or are_apart_on(a, b, 0, 1, gap)
    or are_apart_on(a, b, -a.along.y, a.along.x, gap)
    or are_apart_on(a, b, -a.down.y, a.down.x, gap)
    or are_apart_on(a, b, -b.along.y, b.along.x, gap)
    or are_apart_on(a, b, -b.down.y, b.down.x, gap))
}

internal proof fn wider_gap_collides(a: Cell, b: Cell, gap: Int, wider: Int) {
  claim if gap <= wider and collide(a, b, gap) { collide(a, b, wider) }

  narrower_gap_is_apart(a, b, -a.along.y, a.along.x, gap, wider)
  narrower_gap_is_apart(a, b, -a.down.y, a.down.x, gap, wider)
  narrower_gap_is_apart(a, b, -b.along.y, b.along.x, gap, wider)
  narrower_gap_is_apart(a, b, -b.down.y, b.down.x, gap, wider)
}

proof fn narrower_gap_is_apart(a: Cell, b: Cell, x: Int, y: Int, gap: Int, wider: Int) {
  claim if gap <= wider and are_apart_on(a, b, x, y, wider) { are_apart_on(a, b, x, y, gap) }
}

internal spec fn is_within(cell: Cell, rect: Rect) -> Bool {
  rect.left <= lowest(cell, 1, 0)
    and highest(cell, 1, 0) <= rect.right
    and rect.top <= lowest(cell, 0, 1)
    and highest(cell, 0, 1) <= rect.bottom
}

internal spec fn are_near(a: Rect, b: Rect, gap: Int) -> Bool {
  a.left - gap <= b.right
    and b.left <= a.right + gap
    and a.top - gap <= b.bottom
    and b.top <= a.bottom + gap
}

// The test for a clash is safe: cells that pass it share no point, even if one is moved by up to
// the gap. This holds for a point at any fractions s/n and t/n of the way along and down the first
// cell, and u/n and v/n of the second.
pub proof fn clear_cells_share_no_point(
  a: Cell,
  b: Cell,
  gap: Size,
  n: Int,
  s: Int,
  t: Int,
  u: Int,
  v: Int,
) {
  require not collide(a, b, gap)
  require 0 < s < n, 0 < t < n, 0 <= u <= n, 0 <= v <= n

  spec across = (n * a.corner.x + s * a.along.x + t * a.down.x)
    - (n * b.corner.x + u * b.along.x + v * b.down.x)
  spec down = (n * a.corner.y + s * a.along.y + t * a.down.y)
    - (n * b.corner.y + u * b.along.y + v * b.down.y)
  claim max(across, -across) > n * gap or max(down, -down) > n * gap

  apart_on_axis(a, b, 1, 0, gap, n, s, t, u, v)
  apart_on_axis(a, b, 0, 1, gap, n, s, t, u, v)
  apart_on_axis(a, b, -a.along.y, a.along.x, gap, n, s, t, u, v)
  apart_on_axis(a, b, -a.down.y, a.down.x, gap, n, s, t, u, v)
  apart_on_axis(a, b, -b.along.y, b.along.x, gap, n, s, t, u, v)
  apart_on_axis(a, b, -b.down.y, b.down.x, gap, n, s, t, u, v)
}

// Measured along the axis, each point is within its own cell's extent, and the extents are at least
// the margin apart. A move within the gap can't make up that much.
proof fn apart_on_axis(
  a: Cell,
  b: Cell,
  x: Int,
  y: Int,
  gap: Int,
  n: Int,
  s: Int,
  t: Int,
  u: Int,
  v: Int,
) {
  require gap >= 0
  require 0 < s < n, 0 < t < n, 0 <= u <= n, 0 <= v <= n

  spec across = (n * a.corner.x + s * a.along.x + t * a.down.x)
    - (n * b.corner.x + u * b.along.x + v * b.down.x)
  spec down = (n * a.corner.y + s * a.along.y + t * a.down.y)
    - (n * b.corner.y + u * b.along.y + v * b.down.y)
  claim if are_apart_on(a, b, x, y, gap) {
    max(across, -across) > n * gap or max(down, -down) > n * gap
  }

  if not are_apart_on(a, b, x, y, gap) { return }
  spec on_a = n * dot(a.corner, x, y) + s * dot(a.along, x, y) + t * dot(a.down, x, y)
  spec on_b = n * dot(b.corner, x, y) + u * dot(b.along, x, y) + v * dot(b.down, x, y)
  prove on_a - on_b == x * across + y * down
  has_extent(a, x, y)
  between_ends(dot(a.corner, x, y), dot(a.along, x, y), dot(a.down, x, y), n, s, t)
  between_ends(dot(b.corner, x, y), dot(b.along, x, y), dot(b.down, x, y), n, u, v)
  prove n * lowest(a, x, y) < on_a < n * highest(a, x, y)
  prove n * lowest(b, x, y) <= on_b <= n * highest(b, x, y)
  spec margin = gap * (max(x, -x) + max(y, -y))
  scaled(highest(a, x, y), margin, lowest(b, x, y), n)
  scaled(highest(b, x, y), margin, lowest(a, x, y), n)
  prove max(on_a - on_b, on_b - on_a) > n * margin
  prove n * margin == max(x, -x) * (n * gap) + max(y, -y) * (n * gap)
  product_bound(x, across, n * gap)
  product_bound(y, down, n * gap)
}

proof fn has_extent(cell: Cell, x: Int, y: Int) {
  require x != 0 or y != 0
  claim dot(cell.along, x, y) != 0 or dot(cell.down, x, y) != 0

  spec area = cell.along.x * cell.down.y - cell.along.y * cell.down.x
  prove x * area == dot(cell.along, x, y) * cell.down.y - dot(cell.down, x, y) * cell.along.y
  prove y * area == dot(cell.down, x, y) * cell.along.x - dot(cell.along, x, y) * cell.down.x
}

proof fn between_ends(start: Int, p: Int, q: Int, n: Int, s: Int, t: Int) {
  require 0 <= s <= n, 0 <= t <= n

  spec value = n * start + s * p + t * q
  spec low = n * (start + min(p, 0) + min(q, 0))
  spec high = n * (start + max(p, 0) + max(q, 0))
  claim low <= value <= high
  claim if 0 < s < n and 0 < t < n and (p != 0 or q != 0) { low < value < high }
}

proof fn scaled(a: Int, b: Int, c: Int, n: Int) {
  claim if n >= 0 and a + b <= c { n * a + n * b <= n * c }
}

proof fn product_bound(a: Int, b: Int, limit: Int) {
  claim if max(b, -b) <= limit { -(max(a, -a) * limit) <= a * b <= max(a, -a) * limit }
}

// The least and the greatest value of x * point.x + y * point.y over a rectangle's points.
spec fn lowest_in(rect: Rect, x: Int, y: Int) -> Int {
  min(x * rect.left, x * rect.right) + min(y * rect.top, y * rect.bottom)
}

spec fn highest_in(rect: Rect, x: Int, y: Int) -> Int {
  max(x * rect.left, x * rect.right) + max(y * rect.top, y * rect.bottom)
}

spec fn is_outside_on(cell: Cell, rect: Rect, x: Int, y: Int) -> Bool {
  (x != 0 or y != 0)
    and (highest(cell, x, y) <= lowest_in(rect, x, y)
      or highest_in(rect, x, y) <= lowest(cell, x, y))
}

// No line along a side of the cell or of the rectangle fits between them.
internal spec fn Cell.overlaps(self, rect: Rect) -> Bool {
  opaque
  not (is_outside_on(self, rect, 1, 0)
    or is_outside_on(self, rect, 0, 1)
    or is_outside_on(self, rect, -@along.y, @along.x)
    or is_outside_on(self, rect, -@down.y, @down.x))
}

internal proof fn cell_overlaps_larger(cell: Cell, rect: Rect, larger: Rect) {
  require rect.left <= rect.right, rect.top <= rect.bottom, larger.covers(rect)
  claim if cell.overlaps(rect) { cell.overlaps(larger) }

  larger_spans_more(rect, larger, -cell.along.y, cell.along.x)
  larger_spans_more(rect, larger, -cell.down.y, cell.down.x)
}

proof fn larger_spans_more(rect: Rect, larger: Rect, x: Int, y: Int) {
  require rect.left <= rect.right, rect.top <= rect.bottom, larger.covers(rect)
  claim lowest_in(larger, x, y) <= lowest_in(rect, x, y)
  claim highest_in(rect, x, y) <= highest_in(larger, x, y)
}

proof fn colliding_with_page_is_overlapping(cell: Cell, page: Cell, rect: Rect) {
  require rect.left < rect.right and rect.top < rect.bottom
  require page.corner.x == rect.left and page.corner.y == rect.top
  require page.along.x == rect.right - rect.left and page.along.y == 0
  require page.down.x == 0 and page.down.y == rect.bottom - rect.top
  claim collide(cell, page, 0) == cell.overlaps(rect)

  prove are_apart_on(cell, page, 1, 0, 0) == is_outside_on(cell, rect, 1, 0)

  axis_length_is_ignored(cell, page, page.along.x)
  axis_length_is_ignored(cell, page, page.down.y)
}

proof fn axis_length_is_ignored(a: Cell, b: Cell, length: Int) {
  require length > 0
  claim are_apart_on(a, b, 0, length, 0) == are_apart_on(a, b, 0, 1, 0)
  claim are_apart_on(a, b, -length, 0, 0) == are_apart_on(a, b, 1, 0, 0)

  extents_scale(a, length)
  extents_scale(b, length)
}

proof fn extents_scale(cell: Cell, n: Int) {
  require n > 0
  claim lowest(cell, 0, n) == n * lowest(cell, 0, 1)
  claim highest(cell, 0, n) == n * highest(cell, 0, 1)
  claim lowest(cell, -n, 0) == -(n * highest(cell, 1, 0))
  claim highest(cell, -n, 0) == -(n * lowest(cell, 1, 0))
}

// A point in a cell, `along`/`of` of the way along it and `down`/`of` of the way down.
spec data Spot { along: Int, down: Int, of: Int }

// The spot is inside the cell, and in the rectangle or on its edge.
spec fn is_in(cell: Cell, spot: Spot, rect: Rect) -> Bool {
  n = spot.of
  x = n * cell.corner.x + spot.along * cell.along.x + spot.down * cell.down.x
  y = n * cell.corner.y + spot.along * cell.along.y + spot.down * cell.down.y
  0 < spot.along < n
    and 0 < spot.down < n
    and n * rect.left <= x <= n * rect.right
    and n * rect.top <= y <= n * rect.bottom
}

// Some point inside the cell would be printed on a sheet with this frame.
internal spec fn Cell.shows_in(self, frame: Rect) -> Bool {
  opaque
  any spot: Spot { is_in(self, spot, frame) }
}

// The test for touching a sheet is safe: it misses no point of a cell.
internal proof fn cell_that_shows_overlaps(cell: Cell, rect: Rect) {
  claim if cell.shows_in(rect) { cell.overlaps(rect) }

  prove every spot: Spot {
    if is_in(cell, spot, rect) { cell.overlaps(rect) }
  } by {
    // A shared point leaves no room for a line in any of the four directions.
    shared_on_axis(cell, spot, rect, 1, 0)
    shared_on_axis(cell, spot, rect, 0, 1)
    shared_on_axis(cell, spot, rect, -cell.along.y, cell.along.x)
    shared_on_axis(cell, spot, rect, -cell.down.y, cell.down.x)
  }
}

internal proof fn cell_within_overlaps(cell: Cell, rect: Rect) {
  claim if is_within(cell, rect) { cell.overlaps(rect) }

  // Its center shows.
  prove if is_within(cell, rect) { is_in(cell, Spot { along: 1, down: 1, of: 2 }, rect) }

  cell_that_shows_overlaps(cell, rect)
}

// Measured along any axis, the point is strictly within the cell's extent, and within the
// rectangle's.
proof fn shared_on_axis(cell: Cell, spot: Spot, rect: Rect, x: Int, y: Int) {
  require is_in(cell, spot, rect)
  claim not is_outside_on(cell, rect, x, y)

  if x == 0 and y == 0 { return }
  spec n = spot.of
  spec s = spot.along
  spec t = spot.down
  spec px = n * cell.corner.x + s * cell.along.x + t * cell.down.x
  spec py = n * cell.corner.y + s * cell.along.y + t * cell.down.y
  spec value = n * dot(cell.corner, x, y) + s * dot(cell.along, x, y) + t * dot(cell.down, x, y)
  has_extent(cell, x, y)
  prove n * lowest(cell, x, y) < value < n * highest(cell, x, y)
  times_range(x, px, rect.left, rect.right, n)
  times_range(y, py, rect.top, rect.bottom, n)
}

proof fn times_range(factor: Int, value: Int, low: Int, high: Int, n: Int) {
  require n > 0, n * low <= value <= n * high
  claim n * min(factor * low, factor * high) <= factor * value
  claim factor * value <= n * max(factor * low, factor * high)
}

internal spec fn Rect.holds(self, point: Point) -> Bool {
  @left <= point.x <= @right and @top <= point.y <= @bottom
}

// A point on a segment, `along`/`of` of the way from one end to the other.
spec data Share { along: Int, of: Int }

spec fn passes_in(from: Point, to: Point, share: Share, rect: Rect) -> Bool {
  n = share.of
  x = n * from.x + share.along * (to.x - from.x)
  y = n * from.y + share.along * (to.y - from.y)
  0 <= share.along <= n
    and n > 0
    and n * rect.left <= x <= n * rect.right
    and n * rect.top <= y <= n * rect.bottom
}

// Some point of the segment is in the frame or on its edge.
internal spec fn segment_shows_in(from: Point, to: Point, frame: Rect) -> Bool {
  opaque
  any share: Share { passes_in(from, to, share, frame) }
}

// The frame meets the segment's bounds, and isn't all on one side of its line.
spec fn straddles(rect: Rect, from: Point, to: Point) -> Bool {
  (x, y) = (from.y - to.y, to.x - from.x)
  rect.left <= max(from.x, to.x)
    and min(from.x, to.x) <= rect.right
    and rect.top <= max(from.y, to.y)
    and min(from.y, to.y) <= rect.bottom
    and lowest_in(rect, x, y) <= dot(from, x, y) <= highest_in(rect, x, y)
}

internal proof fn segment_that_shows_meets(from: Point, to: Point, rect: Rect) {
  claim if segment_shows_in(from, to, rect) {
    straddles(rect, from, to) and straddles(rect, to, from)
  }

  prove every share: Share {
    if passes_in(from, to, share, rect) { straddles(rect, from, to) and straddles(rect, to, from) }
  } by {
    // It's the same point, measured from either end.
    shared_with_segment(from, to, share, rect)
    shared_with_segment(to, from, Share { along: share.of - share.along, of: share.of }, rect)
  }
}

proof fn shared_with_segment(from: Point, to: Point, share: Share, rect: Rect) {
  require passes_in(from, to, share, rect)
  claim straddles(rect, from, to)

  spec n = share.of
  spec x = from.y - to.y
  spec y = to.x - from.x
  spec px = n * from.x + share.along * (to.x - from.x)
  spec py = n * from.y + share.along * (to.y - from.y)

  // Measured across the segment, all its points are alike.
  prove x * px + y * py == n * dot(from, x, y)
  times_range(x, px, rect.left, rect.right, n)
  times_range(y, py, rect.top, rect.bottom, n)
}
