import random
import ./plain_geometry { Spot }
import ./sample_sites { box, points }

const region = Rect { left: 0, top: 0, right: 1000, bottom: 1000 }

fn inside(rings: [List<Point>], text: Str = "Tarn") -> List<Shape> {
  positions(Outline(rings), text, Font { height: 20, default_width: 10 }, region)
}

test "a plain lake is labeled in the middle" {
  expect inside([box(100, 100, 300, 900)])[0].pieces
    == [Piece { mark: :text("Tarn"), cell: Cell.upright(180, 490, 40, 20) }]
}

test "a label goes to the roomy side of an island" {
  bounds = inside([box(0, 0, 400, 100), box(100, 10, 220, 90)])[0].bounds
  expect bounds == Rect { left: 290, top: 40, right: 330, bottom: 60 }
}

test "a long name doesn't hug the widest shore" {
  lake = points([(0, 0), (300, 0), (260, 200), (40, 200)])
  expect 50 <= inside([lake], "Llyn Padarn")[0].bounds.top <= 100
}

test "a lake that's mostly beyond the map is labeled in the part that shows" {
  bounds = inside([box(900, 0, 1_000_000_000_000, 100)])[0].bounds
  expect bounds == Rect { left: 930, top: 40, right: 970, bottom: 60 }
}

test "a name that's too wide is broken where it's narrowest" {
  expect inside([box(0, 0, 70, 40)], "Loch an  Eilein")[0].pieces == [
    Piece { mark: :text("Loch an"), cell: Cell.upright(0, 0, 70, 20) },
    Piece { mark: :text("Eilein"), cell: Cell.upright(5, 20, 60, 20) },
  ]
  expect inside([box(0, 0, 150, 400)], "Loch an  Eilein")[0].pieces.size == 1
}

test "two lines are still tried, after every position on one" {
  line_counts = inside([box(0, 0, 150, 100)], "Loch an Eilein").map(shape => shape.pieces.size)
  expect line_counts.is_sorted() and line_counts.has(1) and line_counts.has(2)
}

test "a large lake has about 64 rows, from its top to its bottom" {
  tops = Set.of(inside([box(0, 0, 100, 960)]).map(shape => shape.bounds.top))
  expect tops == Set.of(List.filled_by(63, row => 5 + 15 * row))
}

test "of many parts side by side, the widest are tried" {
  parts = List.filled_by(12, i => box(80 * i, 0, 80 * i + if i % 5 == 1 { 40 } else { 39 }, 20))
  expect inside(parts).map(shape => shape.bounds.left).sorted() == [80, 480, 880]
}

test "an area with no position says why" {
  expect inside([box(0, 0, 39, 100)], each("Tarn", "Tarn ")) fails Misfit.area_too_small
  expect inside([box(0, 0, 100, 19)]) fails Misfit.area_too_small
  expect inside([box(0, 0, 0, 0)]) fails Misfit.area_too_small
  expect inside([box(-200, 0, -100, 100)]) fails Misfit.off_map
}

test "an area isn't blamed for the map's edge, unless no part of it has room" {
  expect inside([box(-90_000, -90_000, 30, 30)]) fails Misfit.off_map
  expect inside([box(0, 990, 100, 1010)]) fails Misfit.off_map
  expect inside([box(-40, 0, 30, 40)], "Loch an Eilein") fails Misfit.off_map
  expect inside([box(0, 0, 30, 30), box(-200, 0, -100, 100)]) fails Misfit.off_map
  expect inside([box(-9, -90_000, 30, 30)]) fails Misfit.area_too_small
}

fn on_large_map(rings: [List<Point>]) -> List<Shape> {
  large = Rect { left: 0, top: 0, right: 100_000, bottom: 100_000 }
  positions(Outline(rings), "Tarn", Font { height: 20, default_width: 10 }, large)
}

test "room isn't missed because the rest of the area is far away" {
  parts = [box(0, 0, 30, 30), box(0, 500, 200, 700), box(0, 99_970, 30, 100_000)]
  expect on_large_map(parts)[0].bounds == Rect { left: 80, top: 590, right: 120, bottom: 610 }

  lake_with_outlet = [(0, 0), (200, 0), (200, 200), (10, 200), (10, 40_000), (0, 40_000)]
  expect on_large_map([points(lake_with_outlet)])[0].bounds.top == 90
}

test "room isn't missed in a strip that has no vertex near the map" {
  far = 100_000_000
  strip = [(-far, -99_300), (far, 100_700), (far, 100_740), (-far, -99_260)]
  expect on_large_map([points(strip)]) succeeds
}

test "room isn't missed at the wide end of a wedge, whichever way it points" {
  (base, length) = (each(500..505), each(100, -100))
  wedge = points([(0, base), (56, base), (28, base + length)])
  expect on_large_map([box(-20, 0, -10, 100_000), wedge]) succeeds
}

// The spare room is a step between rows, and a unit each side for rounding.
test "a small part of a large area is found if it has a little room to spare" (seed: u32) {
  var rng = random.new(seed)
  (x, y) = (rng.between(-20, 99_000), rng.between(-20, 99_000))
  var part = List<Point>()
  for (across, down) in [(-1, 0), (0, -1), (1, 0), (0, 1)] {
    part.push(Point {
      x: x + across * rng.between(40, 70) + rng.between(-9, 9),
      y: y + down * rng.between(20, 50) + rng.between(-9, 9),
    })
  }

  room = Rect { left: x - 21, top: y - 12, right: x + 21, bottom: y + 13 }
  if room.left < 0 or room.top < 0 or not plain_geometry.is_wholly_inside(room, [part]) { return }

  shapes = on_large_map([box(-20, 0, -10, 100_000), part])
  expect shapes.all(shape => plain_geometry.is_wholly_inside(shape.bounds, [part]))
}

// Returns a box or a diamond around the room.
fn lake_around(edit rng: random.Rng, room: Rect) -> List<Point> {
  if rng.chance(0.5) { return box(room.left, room.top, room.right, room.bottom) }
  (x, y, stretch) = (room.left + room.width() / 2, room.top + room.height() / 2, rng.between(1, 9))
  (across, down) = (room.width() * (stretch + 1) / stretch / 2, room.height() * (stretch + 1) / 2)
  [(-across - 2, 0), (0, -down - 2), (across + 2, 0), (0, down + 2)].map(((dx, dy)) => Point {
    x: x + dx,
    y: y + dy,
  })
}

// The name is 40 by 20, and so is the label that's in its way.
test "one label doesn't take all of a roomy lake's places, whatever other parts it has" (
  seed: u32,
) {
  var rng = random.new(seed)
  (left, top) = (rng.between(2000, 3000), rng.between(2000, 3000))
  (width, height) = if rng.chance(0.5) { (160, 26) } else { (42, 140) }
  var rings: List<List<Point>> = [
    lake_around(edit rng, Rect { left, top, right: left + width, bottom: top + height }),
  ]
  for _ in 0..rng.below(3) {
    (x, y) = (4000 + rng.below(1 << rng.below(17)), 4000 + rng.below(1 << rng.below(17)))
    rings.push(
      [
        box(x, top, x + 30, top + 30),
        box(left, y, left + 30, y + 30),
        box(x, 0, x + 9, y),
      ][rng.below(3)]
    )
  }

  shapes = on_large_map(rings)
  for taken in shapes {
    expect shapes.any(shape => not shape.bounds.meets(taken.bounds))
  }
}

test "every position is in the area and on the map" (seed: u32) {
  var rng = random.new(seed), ring = List<Point>()
  for _ in 0..rng.between(3, 7) {
    ring.push(Point { x: rng.between(-40, 120), y: rng.between(-40, 120) })
  }

  shapes = inside([ring], "a bc") catch _ { return }
  for shape in shapes {
    expect region.covers(shape.bounds) and Rect.around(ring).covers(shape.bounds)
    for x in [F64(shape.bounds.left) + 0.001, F64(shape.bounds.right) - 0.001] {
      for y in [F64(shape.bounds.top) + 0.001, F64(shape.bounds.bottom) - 0.001] {
        expect plain_geometry.is_inside(Spot { x, y }, [ring])
      }
    }
  }
}

// The room is the label's size, a step between columns and between rows, and a unit for rounding.
test "wherever an area has room to spare, one of the positions is there" (seed: u32) {
  var rng = random.new(seed), rings = [box(0, 0, 160, 160)].list()
  for _ in 0..rng.between(1, 2) {
    var ring = List<Point>()
    for _ in 0..3 { ring.push(Point { x: rng.below(160), y: rng.below(160) }) }
    rings.push(ring)
  }

  shapes = inside(rings) catch _ { [] }
  for _ in 0..30 {
    (left, top) = (rng.below(160), rng.below(160))
    room = Rect { left, top, right: left + 40 + 10 + 2, bottom: top + 20 + 5 }
    if plain_geometry.is_wholly_inside(room, rings) {
      expect shapes.any(shape => room.covers(shape.bounds))
    }
  }
}

// The sheet's rows are at 1, 6, 11 and so on, and miss the lake. The whole area has one at 10.
test "a survey keeps a place that's only found when the whole area is tried" {
  lake = Frozen.of(Outline([box(0, 10, 40, 30), box(90, -2, 91, 42)]))
  font = Font { height: 20, default_width: 10 }
  frame = Rect { left: 0, top: 0, right: 50, bottom: 50 }
  shapes = Survey(lake, "Tarn", Frozen.of(font)).positions(frame)
  expect shapes.map(shape => shape.bounds.top) == [10]
  expect shapes == positions(lake, "Tarn", font, frame)
}

test "a survey gives a sheet the positions that it would have as the whole map" (seed: u32) {
  var rng = random.new(seed), rings = List<List<Point>>()
  size = [60, 200, 2000][rng.below(3)]
  for _ in 0..rng.between(1, 3) {
    (x, y) = (rng.below(size), rng.below(size))
    var ring = List<Point>()
    for _ in 0..rng.between(3, 7) { ring.push(Point { x: rng.below(size), y: rng.below(size) }) }
    rings.push(
      if rng.chance(0.5) {
        ring
      } else {
        box(x, y, x + rng.between(10, 60), y + rng.between(8, 18))
      }
    )
  }

  (outline, font) = (Outline(rings), Font { height: 8, default_width: 5 })
  survey = Survey(Frozen.of(outline), "a bc", Frozen.of(font))
  for _ in 0..6 {
    (left, top) = (rng.below(size) - size / 4, rng.below(size) - size / 4)
    frame = Rect {
      left,
      top,
      right: left + rng.between(1, size),
      bottom: top + rng.between(1, size),
    }

    if outline.meets(frame) {
      expect (survey.positions(frame) catch _ { [] })
        == (positions(outline, "a bc", font, frame) catch _ { [] })
    }
  }
}
