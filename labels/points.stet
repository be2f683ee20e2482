// Positions beside a point.
import ./fonts { Font }
import ./geometry { Cell, Point, Rect }
import ./shapes { Misfit, Piece, Shape }

// Returns the space that any label of this width may take.
pub fn reach(at: Point, radius: Int, width: Int, height: Int) -> Rect {
  away = distance_to_text(radius, height)
  Rect {
    left: at.x - away - width,
    top: at.y - away - height,
    right: at.x + away + width,
    bottom: at.y + away + height,
  }
}

fn distance_to_text(radius: Int, height: Int) -> Int { radius + height.ceil_div(6) }

// Returns the positions that are on the map, in the order that mapmakers usually prefer them.
pub fn positions(at: Point, radius: Int, text: Str, font: Font, region: Rect) -> List<Shape> {
  claim if succeeds {
    not result.is_empty() and every shape in result { shape.has_text_within(region) }
  }

  (width, height) = (font.measure(text), Int(font.height))
  if not region.covers(Rect.at(at)) { fail Misfit.off_map }

  away = distance_to_text(radius, height)
  (right, left, center) = (at.x + away, at.x - away - width, at.x - width / 2)
  (raised, lowered, level) = (at.y - height, at.y, at.y - height / 2)
  (over, under) = (at.y - away - height, at.y + away)
  corners = [
    (right, raised),
    (right, lowered),
    (left, raised),
    (left, lowered),
    (right, level),
    (left, level),
    (center, over),
    (center, under),
  ]

  var shapes = List<Shape>()
  for (x, y) in corners {
    cell = Cell.upright(x, y, width, height)
    if not region.covers(cell.bounds()) { continue }
    var pieces: List<Piece> = [Piece { mark: :text(text), cell }]
    if radius > 0 {
      square = Cell.upright(at.x - radius, at.y - radius, 2 * radius, 2 * radius)
      pieces.push(Piece { mark: :symbol, cell: square })
    }

    shapes.push(Shape(pieces))
  }

  if shapes.is_empty() { fail Misfit.off_map }
  shapes
}
