// The rule that verdicts follow, and why it leaves only one answer.
part of contest

// A label takes its first position that no more important label is in the way of.
spec fn follows_rule(
  verdicts: [Verdict],
  reaches: [Rect],
  gap: Int,
  rank: Int,
  verdict: Verdict,
  positions: Positions,
) -> Bool {
  if not (0 <= rank < verdicts.size and reaches.size == verdicts.size) { return false }
  match (verdict, positions) {
    (:placed(shape, blockers), :found(shapes)) => blockers.size < shapes.size
      and shape == shapes[blockers.size]
      and reaches[rank].covers(shape.bounds)
      and are_blocked(verdicts, gap, rank, shapes, blockers)
      and is_clear(verdicts, reaches, gap, rank, shape)
    (:blocked(blockers), :found(shapes)) =>
      blockers.size == shapes.size and are_blocked(verdicts, gap, rank, shapes, blockers)
    (:misfit(given), :misfit(found)) => given == found
    else => false
  }
}

// Each of the first shapes collides with its blocker, which is placed and more important.
spec fn are_blocked(
  verdicts: [Verdict],
  gap: Int,
  rank: Int,
  shapes: [Shape],
  blockers: [Int],
) -> Bool {
  blockers.size <= shapes.size and rank <= verdicts.size and every i, blocker in blockers {
    0 <= blocker < rank
      and verdicts[blocker] is :placed(other, _)
      and shapes[i].collides(other, gap)
  }
}

// No rank below `below` collides with the shape, or can once it's decided.
spec fn is_clear(verdicts: [Verdict], reaches: [Rect], gap: Int, below: Int, shape: Shape) -> Bool {
  below <= verdicts.size and below <= reaches.size and every rank in 0..below {
    match verdicts[rank] {
      :undecided => not are_near(shape.bounds, reaches[rank], gap)
      :placed(other, _) => not shape.collides(other, gap)
      :blocked(_) | :misfit(_) => true
    }
  }
}

// What an attempt has found so far is true.
spec fn is_sound(contest: Contest, attempt: Attempt) -> Bool {
  Attempt { rank, shapes, blockers, checked } = attempt
  0 <= checked <= rank < contest.verdicts.size
    and contest.verdicts[rank] is :undecided
    and (every shape in shapes { contest.reaches[rank].covers(shape.bounds) })
    and are_blocked(contest.verdicts, contest.gap, rank, shapes, blockers)
    and (blockers.size == shapes.size
      or is_clear(contest.verdicts, contest.reaches, contest.gap, checked, shapes[blockers.size]))
}

// No verdict has changed, and each new label is within its reach.
spec fn extends(after: [Verdict], before: [Verdict], reaches: [Rect]) -> Bool {
  after.size == before.size and reaches.size == before.size and every rank, verdict in before {
    if verdict is :undecided {
      if after[rank] is :placed(shape, _) { reaches[rank].covers(shape.bounds) }
    } else {
      identical(after[rank], verdict)
    }
  }
}

// It's the same contest, with more decided.
pub spec fn continues(after: Contest, before: Contest) -> Bool {
  identical(after.entries, before.entries)
    and identical(after.reaches, before.reaches)
    and after.region == before.region
    and after.gap == before.gap
    and extends(after.verdicts, before.verdicts, before.reaches)
}

// It's the same contest, with just this rank newly decided.
spec fn settles(after: Contest, before: Contest, rank: Int) -> Bool {
  continues(after, before) and every other, verdict in after.verdicts {
    if other == rank {
      verdict is not :undecided
    } else {
      identical(verdict, before.verdicts[other])
    }
  }
}
