// Finds the straights of a road that have room for a name, and sets the name on one.
import ./geometry { Cell, Point, cross }
import ./lettering { Name, reading_way }
import ./shapes { Misfit, Piece, Shape }
import ./tracks { Track }
import ./vectors { Vector }

// A straight with this many text heights to spare always gives its road a place.
pub const spare_heights = 2.0

// A straight's end is only found to within a text's height divided by this. There has to be some
// slack, as the search closes in on the end by steps, and the road's vertices are rounded. A tenth
// of a height takes few steps, and is small beside the height that's spare at each end of the name.
const slack_divisor = 10.0

const rounding_wobble = 1.5  // Rounding leaves the vertices of a straight this near to one line.
const furthest_astray = 1.5  // Only letters of a unit or so can't be kept this near their places.

// `heading` has a length of 1, and `offset` is how far `center` is from the middle of the track.
pub type Straight { center: Vector, heading: Vector, pub readonly offset: F64 }

pub fn with_room_for(name: Name, track: Track) -> List<Straight> {
  of_length(track, name.width + spare_heights * name.height, name.height / slack_divisor)
}

// Returns straights that are this long from end to end, or up to `slack` shorter. Each starts or
// ends at a vertex, and there's one at each end of any longer straight.
fn of_length(track: Track, length: F64, slack: F64) -> List<Straight> {
  ahead = straights_ahead(track, length, slack)
  if ahead.is_empty() { ahead } else { ahead + straights_ahead(track.reversed(), length, slack) }
}

fn straights_ahead(track: Track, length: F64, slack: F64) -> List<Straight> {
  var straights = List<Straight>(), skip_to = 0.0
  for first, start in track.distances {
    if start < skip_to { continue }
    if start + length - slack > track.length() { break }
    excess =
      max(detour(track, first, start + length) - slack, bow(track, first, length) - rounding_wobble)
    if excess > 0.0 {
      skip_to = start + excess / 3.0  // Neither falls over 3 times as fast as `start` grows.
      continue
    }

    end = end_of_chord(track, first, length, slack) else continue
    chord = chord_of(track, first, end)
    heading = chord.times(1.0 / chord.length())
    if keeps_to(track, heading, first, end) {
      middle = (start + end) / 2.0
      center = track.points[first].plus(chord.times(0.5))
      straights.push(Straight { center, heading, offset: (middle - track.length() / 2.0).abs() })
      skip_to = middle
    }
  }

  straights
}

// Here and below, the track is followed from the vertex `first`, and `end` is a distance along it.
fn chord_of(track: Track, first: Int, end: F64) -> Vector {
  track.point_at(end).minus(track.points[first])
}

// Returns how much longer the track is than the way across and then down. Rounding can turn a
// slanting straight into steps, but they make no detour.
fn detour(track: Track, first: Int, end: F64) -> F64 {
  chord = chord_of(track, first, end)
  end - track.distances[first] - chord.x.abs() - chord.y.abs()
}

// Returns no more than how far the middle of this length of track is from its chord.
fn bow(track: Track, first: Int, length: F64) -> F64 {
  start = track.distances[first]
  across = chord_of(track, first, start + length).turned()
  chord_of(track, first, start + length / 2.0).dot(across).abs() / length
}

// Returns the `end` whose chord has this length, unless the track makes a detour or ends before it.
fn end_of_chord(track: Track, first: Int, length: F64, slack: F64) -> F64? {
  var run = length
  loop {
    end = track.distances[first] + run
    if detour(track, first, end) > slack { return none }
    shortfall = length - chord_of(track, first, end).length()
    if shortfall <= slack { return end }
    run += shortfall  // On a very long road, adding it to `end` could change nothing.
  }
}

// Whether the track stays on one line, and never turns back along it.
fn keeps_to(track: Track, heading: Vector, first: Int, end: F64) -> Bool {
  for i in (first + 1)..track.distances.partition_point(passed => passed < end) {
    aside = track.points[i].minus(track.points[first]).dot(heading.turned()).abs()
    if aside > rounding_wobble or track.points[i].minus(track.points[i - 1]).dot(heading) < 0.0 {
      return false
    }
  }

  true
}

// Sets a name in the middle of the straight, in no more than its own width. Letters that follow a
// road are each rounded alone and then spread apart, and on a slant that can add up to more than
// there is to spare. Here each starts just where the last one ends, and is rounded whichever way
// keeps the name on course.
pub fn Straight.set_edge_to_edge(self, name: Name) -> Shape {
  heading = @heading.times(reading_way(@heading))
  start = @center.minus(heading.times(name.width / 2.0))
  down = heading.turned().times(name.height).rounded()
  first_corner = start.minus(Vector.of(down).times(0.5))
  var pieces = List<Piece>(), corner = first_corner.rounded(), passed = 0
  for letter in name.letters {
    passed += letter.width
    wanted = first_corner.plus(heading.times(F64(passed))).minus(Vector.of(corner))
    along = roundings(heading, F64(letter.width))
        .filter(side => cross(side, down) > 0)
        .min_by(side => wanted.minus(Vector.of(side)).length())
      else fail Misfit.road_too_winding
    if wanted.minus(Vector.of(along)).length() >= furthest_astray { fail Misfit.road_too_winding }

    pieces.push(Piece { mark: :text(letter.text), cell: Cell { corner, along, down } })
    corner = Point { x: corner.x + along.x, y: corner.y + along.y }
  }

  Shape(pieces)
}

// Returns the ways to round a letter's top side that change its width by less than 1.
fn roundings(heading: Vector, width: F64) -> List<Point> {
  Vector { x, y } = heading.times(width)
  [(x.floor(), y.floor()), (x.ceil(), y.floor()), (x.floor(), y.ceil()), (x.ceil(), y.ceil())]
    .map(((across, down)) => Vector { x: across, y: down })
    .filter(side => (side.length() - width).abs() < 1.0)
    .map(side => side.rounded())
}
