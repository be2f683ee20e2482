import random
import ./geometry { Cell }
import ./plain_geometry
import ./sample_sites { points }
import ./shapes { Piece }
import ./vectors { Vector }

const region = Rect { left: 0, top: 0, right: 10_000, bottom: 10_000 }

fn along(road: [(Int, Int)], text: Str = "High St") -> List<Shape> {
  font = Font { height: 100, default_width: 60 }
  positions(points(road), text, font, region)
}

fn lies_along(shape: Shape, road: [Point]) -> Bool {
  shape.pieces.all(
    it => plain_geometry.distance_to_line(plain_geometry.center(it.cell), road) < 1.5
  )
}

fn check_order(shape: Shape) {
  for i in 1..shape.pieces.size {
    (last, next) = (shape.pieces[i - 1].cell, shape.pieces[i].cell)
    expect plain_geometry.distance_ahead(plain_geometry.center(next), last) > 0.0
    expect plain_geometry.distance_ahead(plain_geometry.center(last), next) < 0.0
  }
}

// The shape is the text's letters, at their size, on the road and within its reach. Each is ahead
// of the one before it, and clear of the three before it.
fn check_letters(shape: Shape, road: [Point], text: Str, font: Font) {
  letters = text.char_list()
  widths = letters.map(char => Int(font.widths.get(char) else font.default_width else 0))
  expect shape.pieces.map(piece => piece.mark) == letters.map(char => shapes.Mark.text("{char}"))
  expect lies_along(shape, road)
  expect reach(road, widths.sum(), font.height).covers(shape.bounds)
  check_order(shape)
  for i, piece in shape.pieces {
    expect (Vector.of(piece.cell.along).length() - F64(widths[i])).abs() < 1.0
    expect (Vector.of(piece.cell.down).length() - F64(font.height)).abs() < 1.0
    expect shape.pieces[..i].last_items(3)
      .all(it => not plain_geometry.overlap(piece.cell, it.cell))
  }
}

test "a straight road is labeled in the middle, left to right, whichever way it's drawn" {
  road = each([(1000, 500), (3000, 500)], [(3000, 500), (1000, 500)])
  expect along(road, "A1")[0].pieces == [
    Piece { mark: :text("A"), cell: Cell.upright(1940, 450, 60, 100) },
    Piece { mark: :text("1"), cell: Cell.upright(2000, 450, 60, 100) },
  ]
}

test "a road that runs north and south reads upward" {
  road = each([(500, 1000), (500, 3000)], [(500, 3000), (500, 1000)])
  expect along(road)[0].pieces.all(piece => piece.cell.along == Point { x: 0, y: -60 })
}

test "letters turn with a bend" {
  pieces = along([(1000, 1000), (1280, 930), (1560, 1000)])[0].pieces
  expect pieces[0].cell.along == Point { x: 58, y: -15 }
  expect pieces[6].cell.along == Point { x: 58, y: 15 }
}

test "a straight stretch is better than a bend in the middle" {
  pieces = along([(1000, 1000), (2000, 1000), (2900, 1400)])[0].pieces
  expect pieces.all(piece => piece.cell.along == pieces[0].cell.along)
}

test "places are a text's height apart, from the middle to both ends" {
  expect along([(1000, 500), (1720, 500)], "A1").map(shape => shape.bounds.left)
    == [1300, 1200, 1400, 1100, 1500, 1000, 1600]
}

test "a long road has about 128 places, shared among its stretches on the map" {
  road = points([(0, 500), (20_000, 500), (20_000, 900), (0, 900)])
  shapes = positions(road, "A1", Font { height: 10, default_width: 6 }, region)
  expect shapes.count(shape => shape.bounds.top == 495) == 63
  expect shapes.count(shape => shape.bounds.top == 895) == 63
}

// Adds hairpins that go east, and are too tight for any name.
fn add_hairpins(edit road: List<Point>, count: Int, height: Int) {
  for _ in 0..count {
    Point { x, y } = road[road.size - 1]
    road.extend([Point { x: x + height / 2, y: y + height }, Point { x: x + height, y }])
  }
}

test "a long mountain road is named on its one straight" {
  var road: List<Point> = [Point { x: 0, y: 500 }]
  add_hairpins(edit road, 1000, 100)
  road.push(Point { x: 101_260, y: 500 })  // three times as long as the name
  add_hairpins(edit road, 2000, 100)

  font = Font { height: 100, default_width: 60 }
  bounds = positions(road, "High St", font, region.grown(1_000_000))[0].bounds
  expect 100_000 <= bounds.left and bounds.right <= 101_260
}

// Adds road that has no place for a name: it's too winding, or it's on the top edge of the map.
fn add_useless_road(edit road: List<Point>, edit rng: random.Rng, height: Int) {
  (Point { x, y }, count) = (road[road.size - 1], rng.between(1, 1 << rng.below(11)))
  if rng.chance(0.5) { return add_hairpins(edit road, count, height) }
  end = x + count * height
  road.extend([Point { x, y: 0 }, Point { x: end, y: 0 }, Point { x: end, y }])
}

// With a place on each straight, a label that's in the way of one doesn't cost the road its name.
// The spare length is half a height at each end, and a step between places.
test "each of a road's few straights has a place, however long the rest of it is" (seed: u32) {
  var rng = random.new(seed)
  (height, count) = (rng.between(20, 200), rng.between(2, 20))
  length = count * height + height + max(height, count * height / 8) + 2
  var road: List<Point> = [Point { x: 0, y: height }], straights = List<Rect>()
  add_useless_road(edit road, edit rng, height)
  for _ in 0..rng.between(1, 3) {
    (left, legs) = (road[road.size - 1].x, rng.between(1, 20))
    for leg in 1..=legs {
      road.push(Point { x: left + length * leg / legs, y: height })
    }

    straights.push(Rect { left, top: 0, right: left + length, bottom: 2 * height })
    add_useless_road(edit road, edit rng, height)
  }

  map = Rect { left: 0, top: 0, right: 10_000_000, bottom: 10_000 }
  shapes = positions(road, "n".repeat(count), Font { height, default_width: height }, map)
  for straight in straights { expect shapes.any(shape => straight.covers(shape.bounds)) }
}

// A winding road near (0, 0), with straights that have just two text heights to spare.
data TightFit { text: Text, font: Font, road: List<Point>, straights: List<List<Point>> }

fn tight_fit(edit rng: random.Rng, letter_count: Int, straight_count: Int) -> TightFit {
  height = if rng.chance(0.5) { rng.between(12, 40) } else { rng.between(40, 2000) }
  widths: Map<Char, fonts.Length> = Map.of_pairs([('i', height / 6), ('W', height)])
  font = Font { height, widths, default_width: height / 2 }
  var text = ""
  for _ in 0..letter_count { text.add(["i", "n", "W"][rng.below(3)]) }

  // Rounding a slanting straight's ends can shorten it by up to 2.
  angle = if rng.chance(0.3) { 0.0 } else { rng.float() * 6.3 }
  length = font.measure(text) + 2 * height + if angle == 0.0 { 0 } else { 2 }
  var level: List<Point> = [Point { x: 0, y: 0 }], ends = List<(Int, Int)>()
  for _ in 0..straight_count {
    add_hairpins(edit level, rng.below(3) * rng.between(50, 100), 2 * height)
    most_legs = if rng.chance(0.5) { min(letter_count, 12) } else { min(length / 2, 1000) }
    (first, legs) = (level.size - 1, rng.between(1, most_legs))
    for leg in 1..=legs {
      level.push(Point { x: level[first].x + length * leg / legs, y: 0 })
    }

    ends.push((first, first + legs))
    add_hairpins(edit level, rng.between(200, 300), 2 * height)
  }

  heading = Vector { x: angle.cos(), y: angle.sin() }
  road = level.map(it => heading.times(F64(it.x)).plus(heading.turned().times(F64(it.y))).rounded())
  straights = ends.map(((first, last)) => copy road[first..=last])
  TightFit { text, font, road: if rng.chance(0.5) { road } else { road.reversed() }, straights }
}

const wide_region = region.grown(100_000_000)

test "a straight with two text heights to spare gives a place, for any name" (seed: u32) {
  var rng = random.new(seed)
  letter_count = rng.between(1, 40) * each(1, 20)
  TightFit { text, font, road, .. } = tight_fit(edit rng, letter_count, 1)
  check_letters(positions(road, text, font, wide_region)[0], road, text, font)
}

test "a long name has a place on each of a road's few straights" (seed: u32) {
  var rng = random.new(seed)
  letter_count = rng.between(100, 200)
  TightFit { text, font, road, straights } = tight_fit(edit rng, letter_count, 3)
  shapes = positions(road, text, font, wide_region)
  for straight in straights { expect shapes.any(shape => lies_along(shape, straight)) }
}

test "a repeat has a place on such a straight, and one beyond the map isn't winding" (seed: u32) {
  var rng = random.new(seed)
  letter_count = rng.between(20, 200)
  TightFit { text, font, road, straights } = tight_fit(edit rng, letter_count, 1)
  frame = Rect.around(straights[0]).grown(rng.between(1, 100) * font.height)
  survey = Survey(Frozen.of(copy road), Frozen.of(Outline.along(road)), text, Frozen.of(font))
  expect survey.positions(frame) == positions(road, text, font, frame)

  far_end = road.first_where(it => not frame.covers(Rect.at(it))) else panic("the road is longer")
  expect positions(road, text, font, Rect.at(far_end).grown(font.height)) fails Misfit.off_map
}

// The letters would cross the map's top edge on the first five heights of the straight.
test "a straight that slants in from the map's edge has a place where it's clear of that" {
  var road: List<Point> = [Point { x: 0, y: 0 }, Point { x: 20_600, y: 2060 }]
  add_hairpins(edit road, each(1000..1020), 100)
  map = Rect { left: 0, top: 0, right: 1_000_000, bottom: 10_000 }
  font = Font { height: 100, default_width: 100 }
  expect positions(each(road, road.reversed()), "W".repeat(200), font, map) succeeds
}

test "a long name is placed on a slanting straight that has hundreds of vertices" {
  // It's 3,150 from end to end, so it has 2.5 text heights to spare.
  straight = List.filled_by(631, i => Point { x: 1000 + 48 * i / 10, y: 1000 + 14 * i / 10 })
  var road = copy straight
  add_hairpins(edit road, 300, 40)
  font = Font { height: 20, default_width: 20 }
  shape = positions(each(road, road.reversed()), "W".repeat(155), font, region)[0]
  expect shape.pieces.size == 155 and lies_along(shape, straight)
}

test "a road that's mostly beyond the map is labeled on it" {
  expect along([(9000, 500), (1_000_000_000_000, 500)])[0].bounds.left == 9290
}

test "a road with no position says why" {
  expect along([(1000, 500), (1419, 500)]) fails Misfit.road_too_short
  expect along([(1000, 500), (1000, 500)]) fails Misfit.road_too_short
  expect along([(1000, 500), (1250, 500), (1000, 520)]) fails Misfit.road_too_winding
  expect along([(1000, 500), (1250, 500), (1000, 500)]) fails Misfit.road_too_winding
  expect along([(1000, -500), (3000, -500)]) fails Misfit.off_map
  expect along([(1000, 10), (3000, 10)]) fails Misfit.off_map
}

test "a road isn't blamed for the map's edge" {
  // The part that's on the map is too short, or too winding.
  expect along([(-90_000, 1000), (300, 1000)]) fails Misfit.off_map
  expect along([(-90_000, 500), (250, 500), (0, 520)]) fails Misfit.off_map

  // It's all on the map, but its middle is too winding and its ends are too near the edge.
  expect along([(1000, 10), (1600, 10), (1600, 300), (1620, 10), (2220, 10)]) fails Misfit.off_map
}

test "a road that leaves the map is still blamed if no part of it would do" {
  expect along([(-119, 500), (300, 500)]) fails Misfit.road_too_short
  expect along([(-150, 500), (100, 500), (-150, 520)]) fails Misfit.road_too_winding
}

// Sets a wide letter on each leg of a road that only just has room for them, so there's one place
// to try. Each leg heads this many degrees counterclockwise from level.
fn on_legs(headings: [Int]) -> List<Shape> {
  var road: List<Point> = [Point { x: 5000, y: 5000 }]
  for i, degrees in headings {
    length = if 0 < i < headings.size - 1 { 1000.0 } else { 1080.0 }
    angle = F64(degrees).to_radians()
    leg = Vector { x: angle.cos(), y: -angle.sin() }.times(length)
    road.push(Vector.of(road[i]).plus(leg).rounded())
  }

  positions(road, "W".repeat(headings.size), Font { height: 100, default_width: 1000 }, region)
}

test "letters that spread on a bend don't run past the road's end" {
  (west, bend, east) =
    (Point { x: 1000, y: 500 }, Point { x: 2000, y: 500 }, Point { x: 2866, y: 1001 })
  road = each([west, bend, east], [east, bend, west])
  font = Font { height: 100, default_width: 1000 }
  expect positions(road, "WW", font, region) fails Misfit.road_too_short
}

test "a slanting road that's 100 longer than its name isn't too short" {
  road = [Point { x: 1000, y: 1000 }, Point { x: 4371, y: 1778 }]
  font = Font { height: 400, default_width: 210 }
  expect positions(road, "Great North Road", font, region) succeeds
}

test "a bend that has room for its spread letters isn't too short" {
  west = [(1074, 1356), (1168, 1196), (1319, 1088), (1500, 1050)].list()
  east = [(1681, 1088), (1832, 1196), (1926, 1356)].list()
  expect along(west + east, "Great North Road") succeeds
}

// Each letter needs its width and 3 units for rounding. On a curve, it also needs what its inner
// corners take, and a fiftieth of its height, which is how finely letters are spread.
test "a straight or gently curving road gets its name if it has room, in any direction" (
  seed: u32,
) {
  var rng = random.new(seed)
  (height, count) = (rng.between(20, 2000), rng.between(2, 30))
  width = rng.between(height / 2, height)
  turn = if rng.chance(0.5) { 0.0 } else { rng.float() * 1.2 - 0.6 }
  spread = if turn == 0.0 { 0.0 } else { F64(height) * (turn.abs() / 2.0 + F64(count) / 50.0) }
  length = F64(count * (width + 3)) + spread + rng.float() * rng.float() * F64(3 * height)

  (legs, heading) = (if turn == 0.0 { 1 } else { count }, rng.float() * 6.3)
  var at = Vector { x: 0.0, y: 0.0 }, road: List<Point> = [at.rounded()]
  for i in 0..legs {
    angle = heading + turn * F64(i) / F64(legs)
    at = at.plus(Vector { x: angle.cos(), y: angle.sin() }.times(length / F64(legs)))
    road.push(at.rounded())
  }

  font = Font { height, default_width: width }
  expect positions(road, "n".repeat(count), font, region.grown(100_000)) succeeds
}

test "a letter may turn by up to 35° from the one before, either way" {
  way = each(1, -1)
  expect on_legs([0, 34 * way]) succeeds
  expect on_legs([0, 36 * way]) fails Misfit.road_too_winding
}

test "a letter may be up to 110° from level, either way" {
  way = each(1, -1)
  expect on_legs([50 * way, 80 * way, 109 * way]) succeeds
  expect on_legs([50 * way, 80 * way, 111 * way]) fails Misfit.road_too_winding
}

fn degrees_of(piece: Piece) -> F64 {
  F64(piece.cell.along.y).atan2(F64(piece.cell.along.x)).to_degrees()
}

// The letters are so large that rounding turns them by less than the code's margin of 0.08°.
test "on a curling road, no letter turns too sharply or is upside down" (seed: u32) {
  var rng = random.new(seed)
  font = Font { height: rng.between(1000, 5000), default_width: 5000 }
  curl = rng.float() * 1.4 - 0.7
  var road: List<Point> = [Point { x: 0, y: 0 }], angle = rng.float() * 6.3
  for i in 0..10 {
    angle += curl + rng.float() * 0.6 - 0.3
    leg = Vector { x: angle.cos(), y: angle.sin() }.times(5000.0)
    road.push(Vector.of(road[i]).plus(leg).rounded())
  }

  shapes = positions(road, "abcde", font, region.grown(100_000)) catch _ { return }
  for shape in shapes {
    angles = shape.pieces.map(piece => degrees_of(piece))
    expect angles.all(degrees => degrees.abs() <= 110.0)
    for i in 1..angles.size { expect (angles[i] - angles[i - 1]).abs() <= 35.0 }
  }
}

test "on a road that keeps doubling back, each letter is ahead of the one before" (seed: u32) {
  var rng = random.new(seed)
  (height, angle) = (rng.between(8, 400), rng.float() * 6.3)
  widths: Map<Char, fonts.Length> = Map.of_pairs([('i', height / 8), ('l', height / 4)])
  heading = Vector { x: angle.cos(), y: angle.sin() }
  var at = Vector { x: 0.0, y: 0.0 }, road: List<Point> = [at.rounded()]
  for i in 0..21 {
    ahead = rng.float() * if i % 2 == 0 { 6.0 } else { -0.6 }
    aside = if rng.chance(0.8) { 0.0 } else { rng.float() - 0.5 }
    at = at.plus(heading.times(ahead).plus(heading.turned().times(aside)).times(F64(height)))
    road.push(at.rounded())
  }

  font = Font { height, widths, default_width: height / 2 }
  for text in ["ill", "lid", "Hill", "illicit"] {
    shapes = positions(road, text, font, region.grown(100_000)) catch :road_too_winding { continue }
    for shape in shapes { check_order(shape) }
  }
}

test "letters are on the road and the map, in reach, in order and apart" (seed: u32) {
  var rng = random.new(seed)
  height = if rng.chance(0.3) { rng.between(1, 4) } else { 100 }
  width = rng.between(1, 2 * height)
  var road: List<Point> = [Point { x: rng.below(2000), y: rng.below(2000) }]
  for i in 0..rng.between(1, 6) {
    (dx, dy) = (rng.between(-4 * height, 4 * height), rng.between(-4 * height, 4 * height))
    road.push(Point { x: road[i].x + dx, y: road[i].y + dy })
  }

  font = Font { height, default_width: width }
  shapes = positions(road, "abcd", font, region) catch _ { return }
  for shape in shapes {
    expect region.covers(shape.bounds)
    check_letters(shape, road, "abcd", font)
  }
}

// Rounding counts for most here, and a position outside its reach would make the placer panic.
test "the smallest letters are in reach, in any direction" {
  font = Font { height: each(1..5), default_width: each(1..5) }
  width = font.measure("I")
  for dx in -5..=5 {
    for dy in -5..=5 {
      road = [Point { x: 50, y: 50 }, Point { x: 50 + dx, y: 50 + dy }]
      shapes = positions(road, "I", font, region) catch :road_too_short { continue }
      expect shapes.all(shape => reach(road, width, font.height).covers(shape.bounds))
    }
  }
}

fn check_survey(road: [Point], font: Font, frames: [Rect]) {
  survey = Survey(Frozen.of(copy road), Frozen.of(Outline.along(road)), "A 12", Frozen.of(font))
  for frame in frames {
    expect (survey.positions(frame) catch _ { [] })
      == (positions(road, "A 12", font, frame) catch _ { [] })
  }
}

// Sheets are hardly larger than the name, so that many only get a place when the whole road is
// tried.
test "a survey gives a sheet the positions that it would have as the whole map" (seed: u32) {
  var rng = random.new(seed), road: List<Point> = [Point { x: 0, y: 0 }]
  for i in 0..[3, 30, 600][rng.below(3)] {
    stride = if rng.chance(0.1) { 60 } else { 8 }
    road.push(Point {
      x: road[i].x + rng.between(-stride / 2, stride),
      y: road[i].y + rng.between(-stride, stride) / 2,
    })
  }

  var frames = List<Rect>()
  for _ in 0..8 {
    near = road[rng.below(road.size)]
    (left, top) = (near.x - rng.below(40), near.y - rng.below(30))
    frames.push(Rect {
      left,
      top,
      right: left + rng.between(20, 90),
      bottom: top + rng.between(10, 60),
    })
  }

  check_survey(road, Font { height: 6, default_width: 5 }, frames)
}

// The straight is only just long enough, and sheets of different widths try different places on it.
test "a survey keeps a place that's only found when the whole road is tried" {
  var road: List<Point> = [Point { x: 0, y: 500 }]
  add_hairpins(edit road, 300, 100)
  road.push(Point { x: 30_260, y: 500 })
  add_hairpins(edit road, 300, 100)
  frames =
    List.filled_by(20, i => Rect { left: 29_900, top: 0, right: 30_300 + 10 * i, bottom: 1000 })
  check_survey(road, Font { height: 100, default_width: 60 }, frames)
}
