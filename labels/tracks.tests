import ./sample_sites { points }

fn on_map(road: [(Int, Int)]) -> List<Track> {
  within(points(road), Rect { left: 0, top: 0, right: 100, bottom: 100 })
}

test "a distance leads round a corner, past a repeated vertex" {
  [track] = on_map([(0, 0), (30, 40), (30, 40), (30, 90)]) else panic("one track")
  expect track.length() == 100.0
  expect track.point_at(25.0).rounded() == Point { x: 15, y: 20 }
  expect track.point_at(60.0).rounded() == Point { x: 30, y: 50 }
  expect track.point_at(-1.0).rounded() == Point { x: 0, y: 0 }
  expect track.point_at(101.0).rounded() == Point { x: 30, y: 90 }
}

test "a road that leaves the map and comes back is two stretches" {
  tracks = on_map([(-100, 10), (300, 10), (300, 50), (50, 50), (50, 60)])
  expect tracks.map(track => track.length().round()) == [100.0, 60.0]
  expect tracks[1].point_at(0.0).rounded() == Point { x: 100, y: 50 }
}

test "a road that passes a corner of the map isn't on it" {
  expect on_map([(-50, 40), (40, -50)]).is_empty()
}
