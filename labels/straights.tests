import ./geometry { Rect }
import ./sample_sites { points }

fn track_along(road: [Point]) -> Track {
  [track] = tracks.within(road, Rect.around(road)) else panic("one track")
  track
}

test "a straight is measured from end to end, and not along its steps" {
  track = track_along(points(List.filled_by(81, i => (i / 2, (i + 1) / 2))))
  expect not of_length(track, 56.0, 0.1).is_empty()
  expect of_length(track, 57.0, 0.1).is_empty()
}

test "a road that turns back along its line isn't a straight" {
  track = track_along(points([(0, 0), (42, 42), (40, 40), (80, 80)]))
  expect of_length(track, 70.0, 1.0).is_empty()
}

test "the search for straights ends on a road of the longest legs" {
  far = 1_000_000_000_000
  road = List.filled_by(20_000, i => Point { x: far * (i % 2), y: far * (i % 2) })
  track = track_along(road)
  expect not of_length(track, 20.5, 0.1).is_empty()
}
