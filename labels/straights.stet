// Sets a name on a straight, in no more than its own width. Letters that follow a road are each
// rounded alone and then spread apart, and on a slant that can add up to more than there is to
// spare.
import ./fonts { Letter }
import ./geometry { Cell, Point, cross }
import ./shapes { Misfit, Piece, Shape }
import ./vectors { Vector }

const furthest_astray = 1.5  // Only letters of a unit or so can't be kept this near their places.

// Each letter starts just where the last one ends, and is rounded whichever way keeps the name on
// course. `heading` has a length of 1.
pub fn set_letters(start: Vector, heading: Vector, letters: [Letter], height: F64) -> Shape {
  down = heading.turned().times(height).rounded()
  first_corner = start.minus(Vector.of(down).times(0.5))
  var pieces = List<Piece>(), corner = first_corner.rounded(), passed = 0
  for letter in letters {
    passed += letter.width
    wanted = first_corner.plus(heading.times(F64(passed))).minus(Vector.of(corner))
    along = roundings(heading, F64(letter.width))
        .filter(side => cross(side, down) > 0)
        .min_by(side => wanted.minus(Vector.of(side)).length())
      else fail Misfit.road_too_winding
    if wanted.minus(Vector.of(along)).length() >= furthest_astray { fail Misfit.road_too_winding }

    pieces.push(Piece { mark: :text(letter.text), cell: Cell { corner, along, down } })
    corner = Point { x: corner.x + along.x, y: corner.y + along.y }
  }

  Shape(pieces)
}

// Returns the ways to round a letter's top side that change its width by less than 1.
fn roundings(heading: Vector, width: F64) -> List<Point> {
  Vector { x, y } = heading.times(width)
  [(x.floor(), y.floor()), (x.ceil(), y.floor()), (x.floor(), y.ceil()), (x.ceil(), y.ceil())]
    .map(((across, down)) => Vector { x: across, y: down })
    .filter(side => (side.length() - width).abs() < 1.0)
    .map(side => side.rounded())
}
