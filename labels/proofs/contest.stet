// The rule that verdicts follow, and why it leaves only one answer.
part of contest

// A label takes its first position that no more important label is in the way of.
spec fn follows_rule(
  entries: [Entry],
  verdicts: [Verdict],
  reaches: [Rect],
  gap: Int,
  rank: Int,
  verdict: Verdict,
  positions: Positions,
) -> Bool {
  if not (0 <= rank < verdicts.size and reaches.size == verdicts.size) { return false }
  match (verdict, positions) {
    (:placed(shape, position), :found(shapes)) => 0 <= position < shapes.size
      and shape == shapes[position]
      and reaches[rank].covers(shape.bounds)
      and is_clear(entries, verdicts, reaches, gap, rank, rank, shape)
    (:blocked(blockers, own_name), :found(shapes)) => blockers.size == shapes.size
      and are_blocked(entries, verdicts, gap, rank, shapes, blockers)
      and if own_name is some(own) { is_own_blocker(entries, verdicts, gap, rank, shapes, own) }
    (:misfit(given), :misfit(found)) => given == found
    (:needless, _) => true  // `is_tried` says when.
    else => false
  }
}

// The rank of the most important name of the same feature.
pub spec fn first_rank(entries: [Entry], rank: Int) -> Int {
  opaque

  claim if 0 <= rank < entries.size and entries[rank].feature.repeat is not none {
    0 <= result <= rank
      and are_kin(entries[result], entries[rank])
      and every earlier in 0..result { not are_kin(entries[earlier], entries[rank]) }
  }

  if not (0 <= rank < entries.size) { return rank }
  entries.find_where(entry => are_kin(entry, entries[rank])) else rank
}

// A first name is always tried. A repeat is if its first name is blocked, or is placed and isn't
// wholly on the repeat's sheet. It's none until that's known.
pub spec fn is_tried(entries: [Entry], verdicts: [Verdict], rank: Int) -> Bool? {
  if not (0 <= rank < entries.size and entries.size == verdicts.size) { return none }
  frame = entries[rank].sheet else return true
  first = first_rank(entries, rank)
  if not (0 <= first < rank) { return none }
  match verdicts[first] {
    :undecided | :needless => none
    :misfit(_) => false
    :blocked(_, _) | :sheet_full => true
    :placed(shape, _) => not frame.covers(shape.bounds)
  }
}

// Each of the first shapes collides with its blocker, which is placed and more important.
spec fn are_blocked(
  entries: [Entry],
  verdicts: [Verdict],
  gap: Int,
  rank: Int,
  shapes: [Shape],
  blockers: [Int],
) -> Bool {
  blockers.size <= shapes.size
    and 0 <= rank < verdicts.size
    and entries.size == verdicts.size
    and every i, blocker in blockers {
      0 <= blocker < rank
        and verdicts[blocker] is :placed(other, _)
        and shapes[i].collides(other, least_space(entries[rank], entries[blocker], gap))
    }
}

// `own` is a more important name of the same feature, and collides with one of the shapes.
spec fn is_own_blocker(
  entries: [Entry],
  verdicts: [Verdict],
  gap: Int,
  rank: Int,
  shapes: [Shape],
  own: Int,
) -> Bool {
  0 <= own < rank < verdicts.size
    and entries.size == verdicts.size
    and are_kin(entries[rank], entries[own])
    and verdicts[own] is :placed(other, _)
    and any shape in shapes {
      shape.collides(other, least_space(entries[rank], entries[own], gap))
    }
}

// No rank below `below` collides with this shape of `rank`, or can once it's decided.
spec fn is_clear(
  entries: [Entry],
  verdicts: [Verdict],
  reaches: [Rect],
  gap: Int,
  rank: Int,
  below: Int,
  shape: Shape,
) -> Bool {
  0 <= below <= rank < verdicts.size
    and reaches.size == verdicts.size
    and entries.size == verdicts.size
    and every rival in 0..below {
      needed = least_space(entries[rank], entries[rival], gap)
      match verdicts[rival] {
        :undecided => not are_near(shape.bounds, reaches[rival], needed)
        :placed(other, _) => not shape.collides(other, needed)
        :blocked(_, _) | :sheet_full | :misfit(_) | :needless => true
      }
    }
}

// What an attempt has found so far is true.
spec fn is_sound(contest: Contest, attempt: Attempt) -> Bool {
  Attempt { rank, shapes, blockers, checked, .. } = attempt
  0 <= checked <= rank < contest.verdicts.size
    and contest.verdicts[rank] is :undecided
    and is_tried(contest.entries, contest.verdicts, rank) == true
    and not shapes.is_empty()
    and (every shape in shapes {
      contest.reaches[rank].covers(shape.bounds) and shape.has_text_within(contest.region)
    })
    and are_blocked(contest.entries, contest.verdicts, contest.gap, rank, shapes, blockers)
    and (blockers.size == shapes.size
      or is_clear(
        contest.entries,
        contest.verdicts,
        contest.reaches,
        contest.gap,
        rank,
        checked,
        shapes[blockers.size],
      ))
}

spec fn Waiting.rank(self) -> Int {
  match self {
    :unbegun(rank) => rank
    :begun(attempt) => attempt.rank
  }
}

// No verdict has changed, and each new label is within its reach.
spec fn extends(after: [Verdict], before: [Verdict], reaches: [Rect]) -> Bool {
  after.size == before.size and reaches.size == before.size and every rank, verdict in before {
    if verdict is :undecided {
      if after[rank] is :placed(shape, _) { reaches[rank].covers(shape.bounds) }
    } else {
      identical(after[rank], verdict)
    }
  }
}

// It's the same contest, with more decided.
pub spec fn continues(after: Contest, before: Contest) -> Bool {
  identical(after.entries, before.entries)
    and identical(after.reaches, before.reaches)
    and after.region == before.region
    and after.gap == before.gap
    and extends(after.verdicts, before.verdicts, before.reaches)
}

// It's the same contest, with just this rank newly decided.
spec fn settles(after: Contest, before: Contest, rank: Int) -> Bool {
  continues(after, before) and every other, verdict in after.verdicts {
    if other == rank {
      verdict is not :undecided
    } else {
      identical(verdict, before.verdicts[other])
    }
  }
}

pub spec fn Contest.shape_of(self, rank: Int) -> Shape? {
  if 0 <= rank < @verdicts.size and @verdicts[rank] is :placed(shape, _) { shape } else { none }
}

pub spec fn Contest.has_decided(self, rank: Int) -> Bool {
  0 <= rank < @verdicts.size and @verdicts[rank] is not :undecided
}

// The contests are on the same map, and have the same `count` most important labels. Each may have
// any others below those, and may have decided anything so far.
pub spec fn start_alike(a: Contest, b: Contest, count: Int) -> Bool {
  a.region == b.region
    and a.gap == b.gap
    and count <= a.entries.size
    and count <= b.entries.size
    and every rank in 0..count { identical(a.entries[rank], b.entries[rank]) }
}

pub spec fn end_alike(a: Contest, b: Contest, rank: Int) -> Bool {
  if a.has_decided(rank) and b.has_decided(rank) {
    a.shape_of(rank) == b.shape_of(rank)
      and (a.verdicts[rank] is :blocked(_, _)) == (b.verdicts[rank] is :blocked(_, _))
  }
}

// Whether and where a label is placed depends on the more important labels and nothing else.
pub proof fn contests_agree(a: Contest, b: Contest, rank: Int) {
  claim if start_alike(a, b, rank + 1) { end_alike(a, b, rank) }

  decreases rank

  if not (start_alike(a, b, rank + 1) and a.has_decided(rank) and b.has_decided(rank)) { return }
  prove every earlier in 0..rank { end_alike(a, b, earlier) } by { contests_agree(a, b, earlier) }

  // A repeat's first name ranks above it, so both contests have done the same with that.
  both_try_or_neither(a, b, rank)
  if a.verdicts[rank] is :needless { return }
  tries_no_further(a, b, rank)
  tries_no_further(b, a, rank)
}

proof fn both_try_or_neither(a: Contest, b: Contest, rank: Int) {
  require start_alike(a, b, rank + 1), a.has_decided(rank), b.has_decided(rank)
  require every earlier in 0..rank { end_alike(a, b, earlier) }
  claim (a.verdicts[rank] is :needless) == (b.verdicts[rank] is :needless)
}

// What's clear in one contest can't be blocked in the other.
proof fn tries_no_further(a: Contest, b: Contest, rank: Int) {
  require start_alike(a, b, rank + 1), a.has_decided(rank), b.has_decided(rank)
  require every earlier in 0..rank { end_alike(a, b, earlier) }
  require b.verdicts[rank] is not :needless

  claim if a.verdicts[rank] is :placed(_, mine) {
    b.verdicts[rank] is :placed(_, theirs) and theirs <= mine
  }
}

// A label is clear of every more important one, even if only another contest has decided that.
pub proof fn labels_are_clear(a: Contest, earlier: Int, b: Contest, later: Int) {
  claim if earlier < later
      and start_alike(a, b, earlier + 1)
      and a.shape_of(earlier) is some(first)
      and b.shape_of(later) is some(second) {
    not second.collides(first, least_space(b.entries[later], b.entries[earlier], b.gap))
  }

  contests_agree(a, b, earlier)
}
