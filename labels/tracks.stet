// Measures along roads. This uses floats, but only +, -, *, / and square roots, which round the
// same way on every machine.
import ./geometry { Point, Rect }
import ./vectors { Vector }

fn between(from: Vector, to: Vector, share: F64) -> Vector {
  from.plus(to.minus(from).times(share))
}

// An unbroken stretch of road. `distances[i]` is how far along it `points[i]` is, and they
// increase.
pub type Track { pub readonly points: List<Vector>, pub readonly distances: List<F64> }

pub fn Track.length(self) -> F64 { @distances[@distances.size - 1] }

// A distance beyond either end gives that end.
pub fn Track.point_at(self, distance: F64) -> Vector {
  next = @distances.partition_point(passed => passed <= distance)
  if next == 0 { return @points[0] }
  if next == @points.size { return @points[next - 1] }
  (before, after) = (@distances[next - 1], @distances[next])
  between(@points[next - 1], @points[next], (distance - before) / (after - before))
}

// Returns how far along the track each of its points in the rectangle is.
pub fn Track.distances_in(self, rect: Rect) -> List<F64> {
  (left, top, right, bottom) = (F64(rect.left), F64(rect.top), F64(rect.right), F64(rect.bottom))
  var distances = List<F64>()
  for i, point in @points {
    if left <= point.x <= right and top <= point.y <= bottom { distances.push(@distances[i]) }
  }

  distances
}

pub fn Track.reversed(self) -> Track {
  Track {
    points: @points.reversed(),
    distances: @distances.reversed().map(passed => @length() - passed),
  }
}

fn Track.extend_to(edit self, point: Vector) {
  distance = @length() + point.minus(@points[@points.size - 1]).length()
  if distance > @length() {
    @points.push(point)
    @distances.push(distance)
  }
}

// Returns the stretches of a road that are inside the region.
pub fn within(road: [Point], region: Rect) -> List<Track> {
  var tracks = List<Track>()
  for i in 1..road.size {
    (from, to) = (Vector.of(road[i - 1]), Vector.of(road[i]))
    (x_low, x_high) = shares_between(from.x, to.x, region.left, region.right) else continue
    (y_low, y_high) = shares_between(from.y, to.y, region.top, region.bottom) else continue
    (enters, leaves) = (max(max(x_low, y_low), 0.0), min(min(x_high, y_high), 1.0))
    if enters > leaves { continue }

    if tracks.is_empty() or not region.covers(Rect.at(road[i - 1])) {
      tracks.push(Track { points: [between(from, to, enters)], distances: [0.0] })
    }

    tracks[tracks.size - 1].extend_to(between(from, to, leaves))
  }

  tracks
}

// On the way from `from` (0) to `to` (1), returns where a value is from `low` to `high`.
fn shares_between(from: F64, to: F64, low: Int, high: Int) -> (F64, F64)? {
  if from == to {
    return if F64(low) <= from <= F64(high) { (0.0, 1.0) } else { none }
  }

  (a, b) = ((F64(low) - from) / (to - from), (F64(high) - from) / (to - from))
  (min(a, b), max(a, b))
}
