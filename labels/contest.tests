import random
import ./features { Feature, Vertex }
import ./fonts { Font }
import ./grids { Grid }

fn town(x: Int, y: Int, label: Str = "Ely", radius: Int = 0) -> Entry {
  feature = Feature { id: "", label, priority: 0, font: "", site: :point(Vertex { x, y }, radius) }
  Entry(feature, Frozen.of(Font { height: 12, default_width: 10 }))
}

// The rule, with no index and no laziness.
fn plain_verdicts(entries: [Entry], region: Rect, gap: Size) -> List<Verdict> {
  var verdicts = List<Verdict>()
  for entry in entries {
    verdict = match entry.positions(region) {
      :found(shapes) => first_clear(shapes, verdicts, gap)
      :misfit(misfit) => :misfit(misfit)
    }

    verdicts.push(verdict)
  }

  verdicts
}

fn first_clear(shapes: [Shape], earlier: [Verdict], gap: Size) -> Verdict {
  var blockers = List<Int>()
  for position, shape in shapes {
    blocker = earlier.find_where(it => it is :placed(other, _) and shape.clashes(other, gap))
    blockers.push(blocker else return :placed(shape, position))
  }

  :blocked(blockers)
}

test "in any order, or alone, a label gets the verdict that the rule gives" (seed: u32) {
  var rng = random.new(seed), entries = List<Entry>()
  for _ in 0..rng.below(50) {
    label = "x".repeat(rng.below(5))
    entries.push(town(rng.between(-5, 205), rng.between(-5, 105), label, rng.below(3)))
  }

  region = Rect { left: 0, top: 0, right: 200, bottom: 100 }
  gap = Size(rng.below(4))
  expected = plain_verdicts(entries, region, gap)

  var order = List.filled_by(entries.size, rank => rank)
  rng.shuffle(edit order)
  var contest = Contest(entries, region, gap)
  for rank in order {
    contest.decide(rank)
    expect contest.verdicts[rank] == expected[rank]
  }

  expect contest.verdicts == expected
}

// On a strip this low, a label can only go to the left or the right of its town.
test "a long chain of conflicts is followed to its start" {
  count = 3000
  region = Rect { left: 0, top: 0, right: 40 * (count + 1), bottom: 12 }
  chain = List.filled_by(count, i => town(40 * (count - i), 6))
  var calm = Contest(chain, region, 0)
  calm.decide(count - 1)
  expect calm.verdicts[count - 1] is :placed(shape, _) and shape.bounds.left == 42

  // One more label at the far end pushes every other one to its left.
  var pushed = Contest([town(region.right, 6)].list() + chain, region, 0)
  pushed.decide(count)
  expect pushed.verdicts[count] is :placed(moved, _) and moved.bounds.left == 8
}

test "labels that can't matter aren't decided" {
  region = Rect { left: 0, top: 0, right: 1000, bottom: 100 }
  var contest = Contest([town(900, 50), town(100, 50), town(110, 50), town(105, 50)], region, 0)
  contest.decide(2)
  expect contest.verdicts.map(verdict => verdict is :undecided) == [true, false, false, true]
}

// These sheets have enough labels for their tallies to be kept, and asked about out of order.
test "under a limit, verdicts are the same in any order, and the sheets fill up to it" (seed: u32) {
  var rng = random.new(seed), entries = List<Entry>()
  for _ in 0..120 {
    entries.push(town(rng.below(600), rng.below(400), "xxx", rng.below(3)))
  }

  grid = Grid { columns: 2, rows: 2, sheet_width: 300, sheet_height: 200 }
  limit = Limit { grid, max_labels: rng.between(5, 35) }
  var in_order = Contest(entries, grid.region(), 0, limit)
  for rank in 0..entries.size { in_order.decide(rank) }

  var order = List.filled_by(entries.size, rank => rank)
  rng.shuffle(edit order)
  var shuffled = Contest(entries, grid.region(), 0, limit)
  for rank in order { shuffled.decide(rank) }
  expect shuffled.verdicts == in_order.verdicts

  for (column, row) in [(1, 1), (2, 1), (1, 2), (2, 2)] {
    frame = grid.frame(column, row) else panic("no such sheet")
    count = in_order.verdicts.count(it => it is :placed(shape, _) and shape.touches(frame))
    expect count <= limit.max_labels
    for rank, verdict in in_order.verdicts {
      if verdict is :sheet_full and frame.covers(in_order.reaches[rank]) {
        expect count == limit.max_labels
      }
    }
  }
}

test "a limit only has labels decided that could fill the sheet" {
  grid = Grid { columns: 2, rows: 1, sheet_width: 1000, sheet_height: 100 }
  towns = [town(1500, 50), town(100, 50), town(300, 50), town(500, 50), town(700, 50)].list()
  (max_labels, decided) =
    each((4, [false, false, false, false, true]), (2, [false, true, true, false, true]))
  var contest = Contest(towns, grid.region(), 0, Limit { grid, max_labels })
  contest.decide(4)
  expect contest.verdicts.map(verdict => verdict is not :undecided) == decided
}
