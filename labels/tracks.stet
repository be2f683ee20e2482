// Measures along roads. This uses floats, but only +, -, *, / and square roots, which round the
// same way on every machine.
import ./geometry { Point, Rect }

const rounding_wobble = 1.5  // Rounding leaves the vertices of a straight this near to one line.

pub data Vector { x: F64, y: F64 }

pub fn Vector.of(point: Point) -> Vector { Vector { x: F64(point.x), y: F64(point.y) } }
pub fn Vector.plus(self, other: Vector) -> Vector { Vector { x: @x + other.x, y: @y + other.y } }
pub fn Vector.minus(self, other: Vector) -> Vector { Vector { x: @x - other.x, y: @y - other.y } }
pub fn Vector.times(self, factor: F64) -> Vector { Vector { x: @x * factor, y: @y * factor } }
pub fn Vector.dot(self, other: Vector) -> F64 { @x * other.x + @y * other.y }
pub fn Vector.length(self) -> F64 { @dot(self).sqrt() }

// Turns a quarter of the way clockwise, from a line of text's direction to its "down".
pub fn Vector.turned(self) -> Vector { Vector { x: -@y, y: @x } }

pub fn Vector.rounded(self) -> Point { Point { x: nearest(@x), y: nearest(@y) } }

fn nearest(value: F64) -> Int {
  value.round().to_int() else panic("a coordinate isn't finite")
}

fn between(from: Vector, to: Vector, share: F64) -> Vector {
  from.plus(to.minus(from).times(share))
}

// An unbroken stretch of road. `distances[i]` is how far along it `points[i]` is, and they
// increase.
pub type Track { points: List<Vector>, pub readonly distances: List<F64> }

pub fn Track.length(self) -> F64 { @distances[@distances.size - 1] }

// A distance beyond either end gives that end.
pub fn Track.point_at(self, distance: F64) -> Vector {
  next = @distances.partition_point(passed => passed <= distance)
  if next == 0 { return @points[0] }
  if next == @points.size { return @points[next - 1] }
  (before, after) = (@distances[next - 1], @distances[next])
  between(@points[next - 1], @points[next], (distance - before) / (after - before))
}

// Returns how far along the track each of its points in the rectangle is.
pub fn Track.distances_in(self, rect: Rect) -> List<F64> {
  (left, top, right, bottom) = (F64(rect.left), F64(rect.top), F64(rect.right), F64(rect.bottom))
  var distances = List<F64>()
  for i, point in @points {
    if left <= point.x <= right and top <= point.y <= bottom { distances.push(@distances[i]) }
  }

  distances
}

// `heading` has a length of 1, and `offset` is how far `center` is from the middle of the track.
pub data Straight { center: Vector, heading: Vector, offset: F64 }

// Returns straights of this length that start or end at a vertex, with one at each end of any
// longer straight. The ends of each may be up to `slack` closer than that, as its vertices are
// rounded.
pub fn Track.straights(self, length: F64, slack: F64) -> List<Straight> {
  ahead = @straights_ahead(length, slack)
  if ahead.is_empty() { ahead } else { ahead + @reversed().straights_ahead(length, slack) }
}

fn Track.straights_ahead(self, length: F64, slack: F64) -> List<Straight> {
  var straights = List<Straight>(), skip_to = 0.0
  for first, start in @distances {
    if start < skip_to { continue }
    chord = @point_at(start + length).minus(@points[first])
    shortfall = length - slack - chord.length()
    if shortfall > 0.0 {
      skip_to = start + shortfall / 2.0  // A chord grows no faster than its two ends move.
      continue
    }

    heading = chord.times(1.0 / chord.length())
    if @keeps_to(heading, first, start + length) {
      middle = start + length / 2.0
      center = @points[first].plus(chord.times(0.5))
      straights.push(Straight { center, heading, offset: (middle - @length() / 2.0).abs() })
      skip_to = middle
    }
  }

  straights
}

// Whether the track stays on one line, from the vertex `first` to the distance `end`.
fn Track.keeps_to(self, heading: Vector, first: Int, end: F64) -> Bool {
  @points[first..@distances.partition_point(passed => passed < end)].all(
    point => point.minus(@points[first]).dot(heading.turned()).abs() <= rounding_wobble
  )
}

fn Track.reversed(self) -> Track {
  Track {
    points: @points.reversed(),
    distances: @distances.reversed().map(passed => @length() - passed),
  }
}

fn Track.extend_to(edit self, point: Vector) {
  distance = @length() + point.minus(@points[@points.size - 1]).length()
  if distance > @length() {
    @points.push(point)
    @distances.push(distance)
  }
}

// Returns the stretches of a road that are inside the region.
pub fn within(road: [Point], region: Rect) -> List<Track> {
  var tracks = List<Track>()
  for i in 1..road.size {
    (from, to) = (Vector.of(road[i - 1]), Vector.of(road[i]))
    (x_low, x_high) = shares_between(from.x, to.x, region.left, region.right) else continue
    (y_low, y_high) = shares_between(from.y, to.y, region.top, region.bottom) else continue
    (enters, leaves) = (max(max(x_low, y_low), 0.0), min(min(x_high, y_high), 1.0))
    if enters > leaves { continue }

    if tracks.is_empty() or not region.covers(Rect.at(road[i - 1])) {
      tracks.push(Track { points: [between(from, to, enters)], distances: [0.0] })
    }

    tracks[tracks.size - 1].extend_to(between(from, to, leaves))
  }

  tracks
}

// On the way from `from` (0) to `to` (1), returns where a value is from `low` to `high`.
fn shares_between(from: F64, to: F64, low: Int, high: Int) -> (F64, F64)? {
  if from == to {
    return if F64(low) <= from <= F64(high) { (0.0, 1.0) } else { none }
  }

  (a, b) = ((F64(low) - from) / (to - from), (F64(high) - from) / (to - from))
  (min(a, b), max(a, b))
}
