const region = Rect { left: 0, top: 0, right: 200, bottom: 100 }

fn around(x: Int, y: Int, radius: Int, text: Str = "Ely") -> List<Shape> {
  positions(Point { x, y }, radius, text, Font { height: 12, default_width: 10 }, region)
}

fn corners(shapes: [Shape]) -> List<(Int, Int)> {
  shapes.map(shape => (shape.pieces[0].cell.corner.x, shape.pieces[0].cell.corner.y))
}

test "the upper right is tried first, and the symbol goes with the text" {
  expect around(100, 50, 3)[0].pieces == [
    Piece { mark: :text("Ely"), cell: Cell.upright(105, 38, 30, 12) },
    Piece { mark: :symbol, cell: Cell.upright(97, 47, 6, 6) },
  ]
  expect corners(around(100, 50, 3))
    == [(105, 38), (105, 50), (65, 38), (65, 50), (105, 44), (65, 44), (85, 33), (85, 55)]
}

test "a point of no radius has no symbol" { expect around(100, 50, 0)[0].pieces.size == 1 }

test "text stays on the map" {
  expect corners(around(200, 0, 3)) == [(165, 0)]
  expect around(201, 50, 3) fails Misfit.off_map
  expect around(100, 50, 3, "Llanfairpwllgwyngyllgo") fails Misfit.off_map
}

test "every position is within reach, and clear of its own symbol" {
  radius = each(1..6)
  for shape in around(100, 50, radius) {
    expect reach(Point { x: 100, y: 50 }, radius, 30, 12).covers(shape.bounds)
    expect not shape.pieces[0].cell.clashes(shape.pieces[1].cell, 0)
  }
}
