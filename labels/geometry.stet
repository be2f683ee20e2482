// Points, rectangles and the cells that text occupies. As on a page, x grows to the right and y
// grows downward. Everything is a whole number, so a test for overlap is exact.

part proofs/geometry

pub data Point { x: Int, y: Int }

pub fn Point.minus(self, other: Point) -> Point { Point { x: @x - other.x, y: @y - other.y } }

// Positive if b points clockwise of a on the page, and 0 if they're parallel.
pub fn cross(a: Point, b: Point) -> i128 { i128(a.x) * i128(b.y) - i128(a.y) * i128(b.x) }

fn dot_product(a: Point, b: Point) -> i128 { i128(a.x) * i128(b.x) + i128(a.y) * i128(b.y) }

// An upright rectangle, which includes its edges.
pub data Rect { left: Int, top: Int, right: Int, bottom: Int }

pub fn Rect.at(point: Point) -> Rect {
  Rect { left: point.x, top: point.y, right: point.x, bottom: point.y }
}

// Returns the smallest rectangle that covers the points.
pub fn Rect.around(points: [Point]) -> Rect {
  require not points.is_empty()
  claim every point in points { result.holds(point) }

  var rect = Rect.at(points[0])
  for point in points { rect = rect.joined(Rect.at(point)) }
  rect
}

pub fn Rect.width(self) -> Int { @right - @left }
pub fn Rect.height(self) -> Int { @bottom - @top }

pub fn Rect.meets(self, other: Rect) -> Bool {
  @left <= other.right and other.left <= @right and @top <= other.bottom and other.top <= @bottom
}

pub fn Rect.meets_segment(self, from: Point, to: Point) -> Bool {
  claim if segment_shows_in(from, to, self) or segment_shows_in(to, from, self) { result }

  proof segment_that_shows_meets(from, to, self)
  proof segment_that_shows_meets(to, from, self)
  if not @meets(Rect.around([from, to])) { return false }
  direction = to.minus(from)
  (low, high) = Cell.upright(@left, @top, @width(), @height()).extent_across(direction)
  low <= cross(direction, from) <= high
}

pub fn Rect.covers(self, other: Rect) -> Bool {
  @left <= other.left and other.right <= @right and @top <= other.top and other.bottom <= @bottom
}

// Returns the smallest rectangle that covers both.
pub fn Rect.joined(self, other: Rect) -> Rect {
  Rect {
    left: min(@left, other.left),
    top: min(@top, other.top),
    right: max(@right, other.right),
    bottom: max(@bottom, other.bottom),
  }
}

// Returns the part that both cover, if they meet.
pub fn Rect.cut_to(self, other: Rect) -> Rect {
  require @meets(other)

  Rect {
    left: max(@left, other.left),
    top: max(@top, other.top),
    right: min(@right, other.right),
    bottom: min(@bottom, other.bottom),
  }
}

pub fn Rect.grown(self, margin: Int) -> Rect {
  Rect {
    left: @left - margin,
    top: @top - margin,
    right: @right + margin,
    bottom: @bottom + margin,
  }
}

// The space that a piece of text takes. `corner` is the text's top left, `along` runs from there to
// its top right, and `down` to its bottom left. A turned cell has these rounded to whole units, so
// it's a parallelogram that's very nearly a rectangle.
pub data Cell { corner: Point, along: Point, down: Point }
  where i128(along.x) * i128(down.y) > i128(along.y) * i128(down.x), "a cell must have an area"

pub fn Cell.upright(left: Int, top: Int, width: Int, height: Int) -> Cell {
  Cell {
    corner: Point { x: left, y: top },
    along: Point { x: width, y: 0 },
    down: Point { x: 0, y: height },
  }
}

pub fn Cell.bounds(self) -> Rect {
  claim is_within(self, result)

  Rect {
    left: @corner.x + min(@along.x, 0) + min(@down.x, 0),
    top: @corner.y + min(@along.y, 0) + min(@down.y, 0),
    right: @corner.x + max(@along.x, 0) + max(@down.x, 0),
    bottom: @corner.y + max(@along.y, 0) + max(@down.y, 0),
  }
}

// Whether this cell's center is past the other's, in the direction that each of them reads.
internal fn Cell.is_ahead_of(self, other: Cell) -> Bool {
  step = @doubled_center().minus(other.doubled_center())
  dot_product(step, @along) > 0 and dot_product(step, other.along) > 0
}

fn Cell.doubled_center(self) -> Point {
  Point { x: 2 * @corner.x + @along.x + @down.x, y: 2 * @corner.y + @along.y + @down.y }
}

// Whether the cells overlap, or would if one were moved by up to `gap` across and up to `gap` down.
// Sharing an edge isn't overlapping. Two convex shapes are apart exactly when a line along one of
// their sides fits between them, and the gap adds an upright square's sides to those.
pub fn Cell.clashes(self, other: Cell, gap: Size) -> Bool {
  claim result == collide(self, other, gap)

  not (are_apart(@bounds(), other.bounds(), gap)
    or is_lane(@along, self, other, gap)
    or is_lane(@down, self, other, gap)
    or is_lane(other.along, self, other, gap)
    or is_lane(other.down, self, other, gap))
}

// Whether some of the cell's area is inside the rectangle.
pub fn Cell.touches(self, rect: Rect) -> Bool {
  require rect.left < rect.right and rect.top < rect.bottom
  claim result == @overlaps(rect)

  page = Cell.upright(rect.left, rect.top, rect.width(), rect.height())
  proof colliding_with_page_is_overlapping(self, page, rect)
  @clashes(page, 0)
}

fn are_apart(a: Rect, b: Rect, gap: Size) -> Bool {
  a.right + gap <= b.left
    or b.right + gap <= a.left
    or a.bottom + gap <= b.top
    or b.bottom + gap <= a.top
}

// Whether a straight lane in this direction, as wide as the gap needs, passes between the cells.
fn is_lane(direction: Point, a: Cell, b: Cell, gap: Size) -> Bool {
  claim result == are_apart_on(a, b, -direction.y, direction.x, gap)

  width = i128(gap) * i128(direction.x.abs() + direction.y.abs())
  (a_low, a_high) = a.extent_across(direction)
  (b_low, b_high) = b.extent_across(direction)
  direction != Point { x: 0, y: 0 } and (a_high + width <= b_low or b_high + width <= a_low)
}

// Returns the least and the greatest `cross(direction, point)` of the cell's points.
fn Cell.extent_across(self, direction: Point) -> (i128, i128) {
  start = cross(direction, @corner)
  along = cross(direction, @along)
  down = cross(direction, @down)
  (start + min(along, 0) + min(down, 0), start + max(along, 0) + max(down, 0))
}
