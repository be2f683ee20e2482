import random
import ./plain_geometry { Spot }
import ./sample_sites { box, points }

fn lake_with_island() -> Outline {
  Outline([box(0, 0, 100, 100), points([(40, 40), (60, 40), (50, 60)])])
}

test "an island splits a band, even one that it's wholly within" {
  expect lake_with_island().spans(0, 40) == [Span { left: 0, right: 100 }]
  expect lake_with_island().spans(30, 70)
    == [Span { left: 0, right: 40 }, Span { left: 60, right: 100 }]
  expect lake_with_island().spans(45, 70)
    == [Span { left: 0, right: 42 }, Span { left: 58, right: 100 }]
  expect lake_with_island().spans(-1, 20) == [] and lake_with_island().spans(90, 101) == []
}

test "an area is on a sheet that it surrounds, but not on one in its hole" {
  expect lake_with_island().meets(Rect { left: 10, top: 40, right: 20, bottom: 50 })
  expect lake_with_island().meets(Rect { left: -10, top: -10, right: 200, bottom: 200 })
  expect not lake_with_island().meets(Rect { left: 48, top: 42, right: 52, bottom: 46 })
  expect not lake_with_island().meets(Rect { left: 101, top: 0, right: 110, bottom: 46 })
}

test "a road is on the sheets that it passes through, and no others" {
  road = Outline.along([Point { x: 0, y: 0 }, Point { x: 100, y: 100 }])
  expect road.crosses(Rect { left: 40, top: 30, right: 60, bottom: 40 })
  expect not road.crosses(Rect { left: 41, top: 30, right: 60, bottom: 40 })
  expect not road.crosses(Rect { left: 101, top: 101, right: 200, bottom: 200 })
}

test "a long shore or road gives the same answers as each of its edges does" (seed: u32) {
  var rng = random.new(seed), line: List<Point> = [Point { x: 0, y: 0 }]
  for i in 0..rng.between(2, 3 * edges_per_run) {
    line.push(Point { x: line[i].x + rng.between(-9, 10), y: line[i].y + rng.between(-9, 10) })
  }

  (road, lake) = (Outline.along(line), Outline([line]))
  for _ in 0..10 {
    near = line[rng.below(line.size)]
    (left, top) = (near.x + rng.between(-30, 30), near.y + rng.between(-30, 30))
    rect = Rect { left, top, right: left + rng.between(1, 9), bottom: top + rng.between(1, 9) }
    page = plain_geometry.box(rect)
    expect road.crosses(rect) == plain_geometry.line_meets(line, page)
    expect lake.meets(rect)
      == (plain_geometry.shore_meets([line], page) or plain_geometry.is_inside(page[0], [line]))
    expect lake.cut_to_band(top, rect.bottom).spans(top, rect.bottom)
      == lake.spans(top, rect.bottom)
  }
}

test "all of a span is inside, even if rings cross themselves and each other" (seed: u32) {
  var rng = random.new(seed), rings = List<List<Point>>()
  for _ in 0..rng.between(1, 2) {
    var ring = List<Point>()
    for _ in 0..rng.between(3, 6) {
      ring.push(Point { x: rng.below(6) * 4, y: rng.below(6) * 2 })
    }

    rings.push(ring)
  }

  top = rng.below(10)
  bottom = top + rng.between(1, 3)
  for span in Outline(rings).spans(top, bottom) {
    for x in span.left * 2..span.right * 2 {
      for y in top * 2..bottom * 2 {
        spot = Spot { x: F64(x) / 2.0 + 0.251, y: F64(y) / 2.0 + 0.25 }
        expect plain_geometry.is_inside(spot, rings)
      }
    }
  }
}

fn spans_within(outline: Outline, rect: Rect, top: Int, bottom: Int) -> List<Span> {
  outline.spans(top, bottom)
    .map(span => Span { left: max(span.left, rect.left), right: min(span.right, rect.right) })
    .filter(span => span.left < span.right)
}

// The points are on a coarse lattice, so that many are exactly on the rectangle's sides.
test "an outline that's cut to a rectangle has the same spans there" (seed: u32) {
  var rng = random.new(seed), rings = List<List<Point>>()
  for _ in 0..rng.between(1, 3) {
    var ring = List<Point>()
    for _ in 0..rng.between(3, 9) {
      ring.push(Point { x: rng.below(9) * 4, y: rng.below(9) * 2 })
    }

    rings.push(ring)
  }

  whole = Outline(rings)
  for _ in 0..10 {
    (left, top) = (rng.between(-2, 32), rng.between(-2, 16))
    rect = Rect { left, top, right: left + rng.between(1, 12), bottom: top + rng.between(1, 6) }
    part = whole.cut_to(rect)
    for y in rect.top..rect.bottom {
      bottom = rng.between(y + 1, rect.bottom)
      expect spans_within(part, rect, y, bottom) == spans_within(whole, rect, y, bottom)
    }
  }
}
