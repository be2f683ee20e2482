// A label in one position: what's drawn, and the space that it takes.
import ./geometry { Cell, Rect, are_near, cell_that_shows_overlaps, collide, is_within }

pub type Mark = text(Text) | symbol

// A straight piece of a label, such as a line of text, one letter on a bend or a town's dot.
pub data Piece { mark: Mark, cell: Cell }

pub type Shape { pub readonly pieces: List<Piece>, pub readonly bounds: Rect }
  claim not @pieces.is_empty() and every piece in @pieces { is_within(piece.cell, @bounds) }

// Why a label has no position, even on a map with no other labels.
pub type Misfit =
  | no_text
  | unknown_character(Char)  // Its font has no width for this.
  | off_map  // The feature is outside the map, or its label only fits past the edge.
  | road_too_short
  | road_too_winding
  | area_too_small
  | no_room_on_sheet  // It's a repeat, and doesn't fit within its sheet.

internal fn Shape.new(take pieces: List<Piece>) -> Shape {
  require not pieces.is_empty()
  claim result.pieces == old pieces

  var bounds = pieces[0].cell.bounds()
  for piece in pieces { bounds = bounds.joined(piece.cell.bounds()) }

  Shape { pieces, bounds }
}

// Only a symbol may cross the region's edge.
internal spec fn Shape.has_text_within(self, region: Rect) -> Bool {
  opaque
  every piece in @pieces { piece.mark is :symbol or is_within(piece.cell, region) }
}

internal spec fn Shape.collides(self, other: Shape, gap: Int) -> Bool {
  opaque
  any mine in @pieces {
    any theirs in other.pieces { collide(mine.cell, theirs.cell, gap) }
  }
}

internal proof fn colliding_shapes_are_near(a: Shape, b: Shape, gap: Int) {
  about a.collides(b, gap)
  claim if a.collides(b, gap) { are_near(a.bounds, b.bounds, gap) }
}

internal proof fn wider_gap_collides_too(a: Shape, b: Shape, gap: Int, wider: Int) {
  claim if gap <= wider and a.collides(b, gap) { a.collides(b, wider) }

  prove every mine in a.pieces {
    every theirs in b.pieces {
      if gap <= wider and collide(mine.cell, theirs.cell, gap) {
        collide(mine.cell, theirs.cell, wider)
      }
    }
  } by {
    geometry.wider_gap_collides(mine.cell, theirs.cell, gap, wider)
  }
}

internal proof fn colliding_is_mutual(a: Shape, b: Shape, gap: Int) {
  about a.collides(b, gap)
  claim a.collides(b, gap) == b.collides(a, gap)

  prove every mine in a.pieces {
    every theirs in b.pieces {
      collide(mine.cell, theirs.cell, gap) == collide(theirs.cell, mine.cell, gap)
    }
  }
}

internal fn Shape.clashes(self, other: Shape, gap: Size) -> Bool {
  claim result == @collides(other, gap)

  @bounds.grown(gap).meets(other.bounds)
    and @pieces.any(mine => other.pieces.any(theirs => mine.cell.clashes(theirs.cell, gap)))
}

internal spec fn Shape.overlaps(self, rect: Rect) -> Bool {
  opaque
  any piece in @pieces { piece.cell.overlaps(rect) }
}

internal proof fn overlapping_shape_is_near(shape: Shape, rect: Rect) {
  about shape.overlaps(rect)
  claim if shape.overlaps(rect) and rect.left <= rect.right and rect.top <= rect.bottom {
    shape.bounds.meets(rect) and are_near(shape.bounds, rect, -1)
  }
}

internal proof fn shape_overlaps_larger(shape: Shape, rect: Rect, larger: Rect) {
  require rect.left <= rect.right, rect.top <= rect.bottom, larger.covers(rect)
  claim if shape.overlaps(rect) { shape.overlaps(larger) }

  prove every piece in shape.pieces {
    if piece.cell.overlaps(rect) { piece.cell.overlaps(larger) }
  } by {
    geometry.cell_overlaps_larger(piece.cell, rect, larger)
  }
}

internal proof fn covered_shape_overlaps(shape: Shape, rect: Rect) {
  claim if rect.covers(shape.bounds) { shape.overlaps(rect) }

  geometry.cell_within_overlaps(shape.pieces[0].cell, rect)
}

// Some point inside the label would be printed on a sheet with this frame.
internal spec fn Shape.shows_in(self, frame: Rect) -> Bool {
  opaque
  any piece in @pieces { piece.cell.shows_in(frame) }
}

internal proof fn shape_that_shows_overlaps(shape: Shape, frame: Rect) {
  about shape.shows_in(frame)
  claim if shape.shows_in(frame) { shape.overlaps(frame) }

  prove every piece in shape.pieces {
    if piece.cell.shows_in(frame) { piece.cell.overlaps(frame) }
  } by {
    cell_that_shows_overlaps(piece.cell, frame)
  }
}

// Whether some of the label's area is inside the rectangle.
internal fn Shape.touches(self, rect: Rect) -> Bool {
  require rect.left < rect.right and rect.top < rect.bottom
  claim result == @overlaps(rect)

  @pieces.any(piece => piece.cell.touches(rect))
}
