import random

fn random_rect(edit rng: random.Rng) -> Rect {
  (left, top) = (rng.between(-100, 100), rng.between(-100, 100))
  largest = if rng.chance(0.2) { 200 } else { 20 }
  Rect { left, top, right: left + rng.below(largest), bottom: top + rng.below(largest) }
}

test "an empty index finds nothing" {
  expect SpaceIndex([]).first_meeting(Rect { left: 0, top: 0, right: 1, bottom: 1 }, 0, 0) == 0
  expect SpaceIndex([]).all_meeting(Rect { left: 0, top: 0, right: 1, bottom: 1 }, 0) == []
}

test "a search agrees with looking through a list, as rectangles come and go" (seed: u32) {
  var rng = random.new(seed)
  count = rng.between(1, 40)
  var rects = List<Rect>()
  for _ in 0..count { rects.push(random_rect(edit rng)) }
  var index = SpaceIndex(rects), model: List<Rect?> = rects.map(rect => some(rect))

  for _ in 0..30 {
    query = random_rect(edit rng)
    from = rng.below(count)
    below = rng.between(from, count)
    expected = model[from..below].find_where(held => held is some(rect) and rect.meets(query))
    expect index.first_meeting(query, from, below) == from + (expected else (below - from))
    meeting = List
      .filled_by(count, rank => rank)
      .filter(rank => model[rank] is some(rect) and rect.meets(query))
    expect index.all_meeting(query, count) == meeting
    expect index.all_meeting(query, below) == meeting.filter(rank => rank < below)

    rank = rng.below(count)
    model[rank] = if rng.chance(0.5) { random_rect(edit rng) } else { none }
    index.put(rank, model[rank])
  }
}
