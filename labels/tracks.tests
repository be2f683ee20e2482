import ./sample_sites { points }

fn on_map(road: [(Int, Int)]) -> List<Track> {
  within(points(road), Rect { left: 0, top: 0, right: 100, bottom: 100 })
}

test "a distance leads round a corner, past a repeated vertex" {
  [track] = on_map([(0, 0), (30, 40), (30, 40), (30, 90)]) else panic("one track")
  expect track.length() == 100.0
  expect track.point_at(25.0).rounded() == Point { x: 15, y: 20 }
  expect track.point_at(60.0).rounded() == Point { x: 30, y: 50 }
  expect track.point_at(-1.0).rounded() == Point { x: 0, y: 0 }
  expect track.point_at(101.0).rounded() == Point { x: 30, y: 90 }
}

test "a road that leaves the map and comes back is two stretches" {
  tracks = on_map([(-100, 10), (300, 10), (300, 50), (50, 50), (50, 60)])
  expect tracks.map(track => track.length().round()) == [100.0, 60.0]
  expect tracks[1].point_at(0.0).rounded() == Point { x: 100, y: 50 }
}

test "a road that passes a corner of the map isn't on it" {
  expect on_map([(-50, 40), (40, -50)]).is_empty()
}

test "a straight is measured from end to end, and not along its steps" {
  [track] = on_map(List.filled_by(81, i => (i / 2, (i + 1) / 2))) else panic("one track")
  expect not track.straights(56.0, 0.1).is_empty()
  expect track.straights(57.0, 0.1).is_empty()
}

test "a road that turns back along its line isn't a straight" {
  [track] = on_map([(0, 0), (42, 42), (40, 40), (80, 80)]) else panic("one track")
  expect track.straights(70.0, 1.0).is_empty()
}

test "the search for straights ends on a road of the longest legs" {
  far = 1_000_000_000_000
  road = List.filled_by(20_000, i => Point { x: far * (i % 2), y: far * (i % 2) })
  [track] = within(road, Rect.around(road)) else panic("one track")
  expect not track.straights(20.5, 0.1).is_empty()
}
