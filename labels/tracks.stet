// Measures along roads. This uses floats, but only +, -, *, / and square roots, which round the
// same way on every machine.
import ./geometry { Point, Rect }
import ./vectors { Vector }

const rounding_wobble = 1.5  // Rounding leaves the vertices of a straight this near to one line.

fn between(from: Vector, to: Vector, share: F64) -> Vector {
  from.plus(to.minus(from).times(share))
}

// An unbroken stretch of road. `distances[i]` is how far along it `points[i]` is, and they
// increase.
pub type Track { points: List<Vector>, pub readonly distances: List<F64> }

pub fn Track.length(self) -> F64 { @distances[@distances.size - 1] }

// A distance beyond either end gives that end.
pub fn Track.point_at(self, distance: F64) -> Vector {
  next = @distances.partition_point(passed => passed <= distance)
  if next == 0 { return @points[0] }
  if next == @points.size { return @points[next - 1] }
  (before, after) = (@distances[next - 1], @distances[next])
  between(@points[next - 1], @points[next], (distance - before) / (after - before))
}

// Returns how far along the track each of its points in the rectangle is.
pub fn Track.distances_in(self, rect: Rect) -> List<F64> {
  (left, top, right, bottom) = (F64(rect.left), F64(rect.top), F64(rect.right), F64(rect.bottom))
  var distances = List<F64>()
  for i, point in @points {
    if left <= point.x <= right and top <= point.y <= bottom { distances.push(@distances[i]) }
  }

  distances
}

// `heading` has a length of 1, and `offset` is how far `center` is from the middle of the track.
pub data Straight { center: Vector, heading: Vector, offset: F64 }

// Returns straights that are this long from end to end, or up to `slack` shorter. Each starts or
// ends at a vertex, and there's one at each end of any longer straight.
pub fn Track.straights(self, length: F64, slack: F64) -> List<Straight> {
  ahead = @straights_ahead(length, slack)
  if ahead.is_empty() { ahead } else { ahead + @reversed().straights_ahead(length, slack) }
}

fn Track.straights_ahead(self, length: F64, slack: F64) -> List<Straight> {
  var straights = List<Straight>(), skip_to = 0.0
  for first, start in @distances {
    if start < skip_to { continue }
    if start + length - slack > @length() { break }
    excess = max(@detour(first, start + length) - slack, @bow(first, length) - rounding_wobble)
    if excess > 0.0 {
      skip_to = start + excess / 3.0  // Neither falls over 3 times as fast as `start` grows.
      continue
    }

    end = @end_of_chord(first, length, slack) else continue
    chord = @chord(first, end)
    heading = chord.times(1.0 / chord.length())
    if @keeps_to(heading, first, end) {
      middle = (start + end) / 2.0
      center = @points[first].plus(chord.times(0.5))
      straights.push(Straight { center, heading, offset: (middle - @length() / 2.0).abs() })
      skip_to = middle
    }
  }

  straights
}

// Here and below, the track is followed from the vertex `first`, and `end` is a distance along it.
fn Track.chord(self, first: Int, end: F64) -> Vector { @point_at(end).minus(@points[first]) }

// Returns how much longer the track is than the way across and then down. Rounding can turn a
// slanting straight into steps, but they make no detour.
fn Track.detour(self, first: Int, end: F64) -> F64 {
  chord = @chord(first, end)
  end - @distances[first] - chord.x.abs() - chord.y.abs()
}

// Returns no more than how far the middle of this length of track is from its chord.
fn Track.bow(self, first: Int, length: F64) -> F64 {
  start = @distances[first]
  @chord(first, start + length / 2.0).dot(@chord(first, start + length).turned()).abs() / length
}

// Returns the `end` whose chord has this length, unless the track makes a detour or ends before it.
fn Track.end_of_chord(self, first: Int, length: F64, slack: F64) -> F64? {
  var run = length
  loop {
    end = @distances[first] + run
    if @detour(first, end) > slack { return none }
    shortfall = length - @chord(first, end).length()
    if shortfall <= slack { return end }
    run += shortfall  // On a very long road, adding it to `end` could change nothing.
  }
}

// Whether the track stays on one line, and never turns back along it.
fn Track.keeps_to(self, heading: Vector, first: Int, end: F64) -> Bool {
  for i in (first + 1)..@distances.partition_point(passed => passed < end) {
    aside = @points[i].minus(@points[first]).dot(heading.turned()).abs()
    if aside > rounding_wobble or @points[i].minus(@points[i - 1]).dot(heading) < 0.0 {
      return false
    }
  }

  true
}

fn Track.reversed(self) -> Track {
  Track {
    points: @points.reversed(),
    distances: @distances.reversed().map(passed => @length() - passed),
  }
}

fn Track.extend_to(edit self, point: Vector) {
  distance = @length() + point.minus(@points[@points.size - 1]).length()
  if distance > @length() {
    @points.push(point)
    @distances.push(distance)
  }
}

// Returns the stretches of a road that are inside the region.
pub fn within(road: [Point], region: Rect) -> List<Track> {
  var tracks = List<Track>()
  for i in 1..road.size {
    (from, to) = (Vector.of(road[i - 1]), Vector.of(road[i]))
    (x_low, x_high) = shares_between(from.x, to.x, region.left, region.right) else continue
    (y_low, y_high) = shares_between(from.y, to.y, region.top, region.bottom) else continue
    (enters, leaves) = (max(max(x_low, y_low), 0.0), min(min(x_high, y_high), 1.0))
    if enters > leaves { continue }

    if tracks.is_empty() or not region.covers(Rect.at(road[i - 1])) {
      tracks.push(Track { points: [between(from, to, enters)], distances: [0.0] })
    }

    tracks[tracks.size - 1].extend_to(between(from, to, leaves))
  }

  tracks
}

// On the way from `from` (0) to `to` (1), returns where a value is from `low` to `high`.
fn shares_between(from: F64, to: F64, low: Int, high: Int) -> (F64, F64)? {
  if from == to {
    return if F64(low) <= from <= F64(high) { (0.0, 1.0) } else { none }
  }

  (a, b) = ((F64(low) - from) / (to - from), (F64(high) - from) / (to - from))
  (min(a, b), max(a, b))
}
