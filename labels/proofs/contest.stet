// The rule that verdicts follow, and why it leaves only one answer.
part of contest

// A label takes its first position that no more important label is in the way of, and whose sheets
// they haven't filled.
spec fn follows_rule(
  entries: [Entry],
  verdicts: [Verdict],
  reaches: [Rect],
  gap: Int,
  limit: Limit?,
  rank: Int,
  verdict: Verdict,
  positions: Positions,
) -> Bool {
  if not (0 <= rank < verdicts.size and reaches.size == verdicts.size) { return false }
  match (verdict, positions) {
    (:placed(shape, position), :found(shapes)) => 0 <= position < shapes.size
      and shape == shapes[position]
      and reaches[rank].covers(shape.bounds)
      and (every i in 0..position { is_refused(entries, verdicts, gap, limit, rank, shapes[i]) })
      and is_clear(entries, verdicts, reaches, gap, rank, rank, shape)
      and has_room(limit, verdicts, reaches, rank, shape)
    (:sheet_full, :found(shapes)) => (every shape in shapes {
      is_refused(entries, verdicts, gap, limit, rank, shape)
    })
      and any shape in shapes {
        is_wholly_clear(entries, verdicts, reaches, gap, rank, shape)
      }
    (:blocked(blockers), :found(shapes)) => shapes.size <= blockers.size <= shapes.size + 1
      and are_blocked(entries, verdicts, gap, rank, shapes, blockers[..shapes.size])
      and if blockers.get(shapes.size) is some(own) {
        is_own_blocker(entries, verdicts, gap, rank, shapes, own)
      }
    (:misfit(given), :misfit(found)) => given == found
    (:needless, _) => true  // `is_tried` says when.
    else => false
  }
}

// The rank of the most important name of the same feature.
pub spec fn first_rank(entries: [Entry], rank: Int) -> Int {
  opaque

  claim if 0 <= rank < entries.size and entries[rank].feature.repeat is not none {
    0 <= result <= rank
      and are_kin(entries[result], entries[rank])
      and every earlier in 0..result { not are_kin(entries[earlier], entries[rank]) }
  }

  if not (0 <= rank < entries.size) { return rank }
  entries.find_where(entry => are_kin(entry, entries[rank])) else rank
}

// A first name is always tried. A repeat is if its first name is `blocked` or `sheet_full`, or is
// placed and isn't wholly on the repeat's sheet. It's none until that's known.
pub spec fn is_tried(entries: [Entry], verdicts: [Verdict], rank: Int) -> Bool? {
  if not (0 <= rank < entries.size and entries.size == verdicts.size) { return none }
  frame = entries[rank].sheet else return true
  first = first_rank(entries, rank)
  if not (0 <= first < rank) { return none }
  match verdicts[first] {
    :undecided | :needless => none
    :misfit(_) => false
    :blocked(_) | :sheet_full => true
    :placed(shape, _) => not frame.covers(shape.bounds)
  }
}

// A more important label is in the way of this shape of `rank`, or it touches a full sheet.
spec fn is_refused(
  entries: [Entry],
  verdicts: [Verdict],
  gap: Int,
  limit: Limit?,
  rank: Int,
  shape: Shape,
) -> Bool {
  opaque
  touches_full_sheet(limit, verdicts, rank, shape)
    or (rank < verdicts.size and entries.size == verdicts.size and any blocker in 0..rank {
      verdicts[blocker] is :placed(other, _)
        and shape.collides(other, least_space(entries[rank], entries[blocker], gap))
    })
}

spec fn is_wholly_clear(
  entries: [Entry],
  verdicts: [Verdict],
  reaches: [Rect],
  gap: Int,
  rank: Int,
  shape: Shape,
) -> Bool {
  opaque
  is_clear(entries, verdicts, reaches, gap, rank, rank, shape)
}

// Each of the first shapes collides with its blocker, which is placed and more important.
spec fn are_blocked(
  entries: [Entry],
  verdicts: [Verdict],
  gap: Int,
  rank: Int,
  shapes: [Shape],
  blockers: [Int],
) -> Bool {
  blockers.size <= shapes.size
    and 0 <= rank < verdicts.size
    and entries.size == verdicts.size
    and every i, blocker in blockers {
      0 <= blocker < rank
        and verdicts[blocker] is :placed(other, _)
        and shapes[i].collides(other, least_space(entries[rank], entries[blocker], gap))
    }
}

// `own` is a more important name of the same feature, and collides with one of the shapes.
spec fn is_own_blocker(
  entries: [Entry],
  verdicts: [Verdict],
  gap: Int,
  rank: Int,
  shapes: [Shape],
  own: Int,
) -> Bool {
  0 <= own < rank < verdicts.size
    and entries.size == verdicts.size
    and are_kin(entries[rank], entries[own])
    and verdicts[own] is :placed(other, _)
    and any shape in shapes {
      shape.collides(other, least_space(entries[rank], entries[own], gap))
    }
}

// No rank below `below` collides with this shape of `rank`, or can once it's decided.
spec fn is_clear(
  entries: [Entry],
  verdicts: [Verdict],
  reaches: [Rect],
  gap: Int,
  rank: Int,
  below: Int,
  shape: Shape,
) -> Bool {
  0 <= below <= rank < verdicts.size
    and reaches.size == verdicts.size
    and entries.size == verdicts.size
    and every rival in 0..below {
      needed = least_space(entries[rank], entries[rival], gap)
      match verdicts[rival] {
        :undecided => not are_near(shape.bounds, reaches[rival], needed)
        :placed(other, _) => not shape.collides(other, needed)
        :blocked(_) | :sheet_full | :misfit(_) | :needless => true
      }
    }
}

// What an attempt has found so far is true.
spec fn is_sound(contest: Contest, attempt: Attempt) -> Bool {
  Attempt { rank, shapes, position, blockers, checked, .. } = attempt
  (entries, verdicts, gap) = (contest.entries, contest.verdicts, contest.gap)
  0 <= checked <= rank < contest.verdicts.size
    and contest.verdicts[rank] is :undecided
    and is_tried(contest.entries, contest.verdicts, rank) == true
    and not shapes.is_empty()
    and (every shape in shapes {
      contest.reaches[rank].covers(shape.bounds) and shape.has_text_within(contest.region)
    })
    and blockers.size <= position <= shapes.size
    and (every i in 0..position {
      is_refused(entries, verdicts, gap, contest.limit, rank, shapes[i])
    })
    and (if blockers.size == position {
      are_blocked(entries, verdicts, gap, rank, shapes, blockers)
    } else {
      any shape in shapes {
        is_wholly_clear(entries, verdicts, contest.reaches, gap, rank, shape)
      }
    })
    and (position == shapes.size
      or is_clear(entries, verdicts, contest.reaches, gap, rank, checked, shapes[position]))
}

// It has no position left, or the one that it's trying is free.
spec fn is_finished(contest: Contest, attempt: Attempt) -> Bool {
  shape = attempt.shapes.get(attempt.position) else return true
  attempt.checked == attempt.rank
    and has_room(contest.limit, contest.verdicts, contest.reaches, attempt.rank, shape)
}

// The label is undecided, and any attempt that it has begun is sound and has its positions.
spec fn can_go_on(contest: Contest, label: Waiting) -> Bool {
  0 <= label.rank() < contest.entries.size
    and contest.verdicts[label.rank()] is :undecided
    and if label is :begun(attempt) {
      is_sound(contest, attempt)
        and contest.entries[attempt.rank].positions(contest.region) == :found(attempt.shapes)
    }
}

// The label of this rank can go on later, and its rival is more important and undecided.
spec fn is_true_wait(contest: Contest, wait: Wait, rank: Int) -> Bool {
  wait.label.rank() == rank
    and can_go_on(contest, wait.label)
    and 0 <= wait.rival < rank
    and contest.verdicts[wait.rival] is :undecided
}

spec fn Waiting.rank(self) -> Int {
  match self {
    :unbegun(rank) => rank
    :begun(attempt) => attempt.rank
  }
}

// No verdict has changed, and each new label is within its reach.
pub spec fn extends(after: [Verdict], before: [Verdict], reaches: [Rect]) -> Bool {
  after.size == before.size and reaches.size == before.size and every rank, verdict in before {
    if verdict is :undecided {
      if after[rank] is :placed(shape, _) { reaches[rank].covers(shape.bounds) }
    } else {
      identical(after[rank], verdict)
    }
  }
}

// It's the same contest, with more decided.
pub spec fn continues(after: Contest, before: Contest) -> Bool {
  identical(after.entries, before.entries)
    and identical(after.reaches, before.reaches)
    and after.region == before.region
    and after.gap == before.gap
    and after.limit == before.limit
    and extends(after.verdicts, before.verdicts, before.reaches)
}

// It's the same contest, and only its tallies may have changed.
spec fn only_counts(after: Contest, before: Contest) -> Bool {
  identical(after.entries, before.entries)
    and identical(after.reaches, before.reaches)
    and identical(after.verdicts, before.verdicts)
    and after.region == before.region
    and after.gap == before.gap
    and after.limit == before.limit
}

// What was found out about any position is still true after more is decided.
spec fn keeps_findings(
  entries: [Entry],
  after: [Verdict],
  before: [Verdict],
  reaches: [Rect],
  gap: Int,
  limit: Limit?,
) -> Bool {
  (every rank: Int, shape: Shape {
    if is_refused(entries, before, gap, limit, rank, shape) {
      is_refused(entries, after, gap, limit, rank, shape)
    }
  })
    and (every rank: Int, shape: Shape {
      if is_wholly_clear(entries, before, reaches, gap, rank, shape) {
        is_wholly_clear(entries, after, reaches, gap, rank, shape)
      }
    })
    and every rank: Int, shape: Shape {
      if has_room(limit, before, reaches, rank, shape) {
        has_room(limit, after, reaches, rank, shape)
      }
    }
}

spec fn keeps_findings_of(after: Contest, before: Contest) -> Bool {
  keeps_findings(
    after.entries, after.verdicts, before.verdicts, after.reaches, after.gap, after.limit,
  )
}

proof fn findings_last(
  entries: [Entry],
  after: [Verdict],
  before: [Verdict],
  reaches: [Rect],
  gap: Int,
  limit: Limit?,
) {
  require extends(after, before, reaches)
  claim keeps_findings(entries, after, before, reaches, gap, limit)
}

// It's the same contest, with just this rank newly decided.
spec fn settles(after: Contest, before: Contest, rank: Int) -> Bool {
  continues(after, before) and every other, verdict in after.verdicts {
    if other == rank {
      verdict is not :undecided
    } else {
      identical(verdict, before.verdicts[other])
    }
  }
}

pub spec fn Contest.shape_of(self, rank: Int) -> Shape? {
  if 0 <= rank < @verdicts.size and @verdicts[rank] is :placed(shape, _) { shape } else { none }
}

pub spec fn Contest.has_decided(self, rank: Int) -> Bool {
  0 <= rank < @verdicts.size and @verdicts[rank] is not :undecided
}

// The contests are on the same map, and have the same `count` most important labels. Each may have
// any others below those, and may have decided anything so far.
pub spec fn start_alike(a: Contest, b: Contest, count: Int) -> Bool {
  a.limit == b.limit and differ_only_in_limit(a, b, count)
}

pub spec fn differ_only_in_limit(a: Contest, b: Contest, count: Int) -> Bool {
  a.region == b.region
    and a.gap == b.gap
    and count <= a.entries.size
    and count <= b.entries.size
    and every rank in 0..count { identical(a.entries[rank], b.entries[rank]) }
}

pub spec fn end_alike(a: Contest, b: Contest, rank: Int) -> Bool {
  if a.has_decided(rank) and b.has_decided(rank) {
    a.shape_of(rank) == b.shape_of(rank)
      and (a.verdicts[rank] is :blocked(_)) == (b.verdicts[rank] is :blocked(_))
      and (a.verdicts[rank] is :sheet_full) == (b.verdicts[rank] is :sheet_full)
  }
}

// Whether and where a label is placed depends on the more important labels and nothing else.
pub proof fn contests_agree(a: Contest, b: Contest, rank: Int) {
  claim if start_alike(a, b, rank + 1) { end_alike(a, b, rank) }

  decreases rank

  if not (start_alike(a, b, rank + 1) and a.has_decided(rank) and b.has_decided(rank)) { return }
  prove every earlier in 0..rank { end_alike(a, b, earlier) } by { contests_agree(a, b, earlier) }

  prove every shape: Shape { not disagree_on_room(a, b, rank, shape) } by {
    agree_on_room(a, b, rank, shape)
  }

  prove every shape: Shape { not disagree_on_room(b, a, rank, shape) } by {
    agree_on_room(b, a, rank, shape)
  }

  verdicts_agree(a, b, rank)
}

// Both have decided this rank, and they agree on those above it.
spec fn agree_above(a: Contest, b: Contest, rank: Int) -> Bool {
  differ_only_in_limit(a, b, rank + 1)
    and a.has_decided(rank)
    and b.has_decided(rank)
    and every earlier in 0..rank { end_alike(a, b, earlier) }
}

// One has placed the label here, and the other says that this touches a full sheet.
spec fn disagree_on_room(a: Contest, b: Contest, rank: Int, shape: Shape) -> Bool {
  a.shape_of(rank) == shape and touches_full_sheet(b.limit, b.verdicts, rank, shape)
}

proof fn agree_on_room(a: Contest, b: Contest, rank: Int, shape: Shape) {
  require agree_above(a, b, rank), a.limit == b.limit
  claim not disagree_on_room(a, b, rank, shape)

  if a.shape_of(rank) != shape { return }
  limit = a.limit else return
  prove every frame: Rect {
    if limit.is_sheet(frame) {
      least_on(b.verdicts, frame, rank) <= most_on(a.verdicts, a.reaches, frame, rank)
    }
  } by {
    if limit.is_sheet(frame) { counts_agree(a, b, frame, rank) }
  }
}

// One contest has no more labels in a frame than the other allows for.
proof fn counts_agree(a: Contest, b: Contest, frame: Rect, below: Int) {
  require differ_only_in_limit(a, b, below), frame.left < frame.right, frame.top < frame.bottom
  require every earlier in 0..below { end_alike(a, b, earlier) }
  claim least_on(b.verdicts, frame, below) <= most_on(a.verdicts, a.reaches, frame, below)

  if below <= 0 { return }
  counts_agree(a, b, frame, below - 1)
}

proof fn verdicts_agree(a: Contest, b: Contest, rank: Int) {
  require agree_above(a, b, rank)
  require every shape: Shape { not disagree_on_room(a, b, rank, shape) }
  require every shape: Shape { not disagree_on_room(b, a, rank, shape) }
  claim end_alike(a, b, rank)

  // A repeat's first name ranks above it, so both contests have done the same with that.
  both_try_or_neither(a, b, rank)
  if a.verdicts[rank] is :needless { return }
  tries_no_further(a, b, rank)
  tries_no_further(b, a, rank)
}

proof fn both_try_or_neither(a: Contest, b: Contest, rank: Int) {
  require agree_above(a, b, rank)
  claim (a.verdicts[rank] is :needless) == (b.verdicts[rank] is :needless)
}

// What's free in one contest can't be refused in the other, and what's clear can't be blocked.
proof fn tries_no_further(a: Contest, b: Contest, rank: Int) {
  require agree_above(a, b, rank), b.verdicts[rank] is not :needless
  require every shape: Shape { not disagree_on_room(a, b, rank, shape) }

  claim if a.verdicts[rank] is :placed(_, mine) {
    b.verdicts[rank] is :placed(_, theirs) and theirs <= mine
  }

  claim if a.verdicts[rank] is :sheet_full { b.verdicts[rank] is not :blocked(_) }

  if a.verdicts[rank] is :placed(shape, _) {
    prove not disagree_on_room(a, b, rank, shape)
    prove not is_refused(b.entries, b.verdicts, b.gap, b.limit, rank, shape)
  }
}

// A label is clear of every more important one, even if only another contest has decided that.
pub proof fn labels_are_clear(a: Contest, earlier: Int, b: Contest, later: Int) {
  claim if earlier < later
      and start_alike(a, b, earlier + 1)
      and a.shape_of(earlier) is some(first)
      and b.shape_of(later) is some(second) {
    not second.collides(first, least_space(b.entries[later], b.entries[earlier], b.gap))
  }

  contests_agree(a, b, earlier)
}

// No sheet has more labels than the limit.
pub proof fn limit_is_kept(contest: Contest, limit: Limit, frame: Rect, below: Int) {
  require contest.limit == limit, limit.is_sheet(frame)
  claim least_on(contest.verdicts, frame, below) <= limit.max_labels

  if below <= 0 { return }
  limit_is_kept(contest, limit, frame, below - 1)
}

// No sheet of the contest can have more labels than this limit allows.
pub spec fn is_within_limit(contest: Contest, limit: Limit) -> Bool {
  every frame: Rect {
    if limit.is_sheet(frame) {
      most_on(contest.verdicts, contest.reaches, frame, contest.entries.size) <= limit.max_labels
    }
  }
}

// If no sheet would exceed a limit, then adding it moves and drops no label.
pub proof fn loose_limit_changes_nothing(
  plain: Contest,
  limited: Contest,
  limit: Limit,
  rank: Int,
) {
  require plain.limit is none, limited.limit == limit, is_within_limit(plain, limit)
  require plain.entries.size == limited.entries.size
  require differ_only_in_limit(plain, limited, plain.entries.size)
  claim end_alike(plain, limited, rank)

  decreases rank

  if not (plain.has_decided(rank) and limited.has_decided(rank)) { return }
  prove every earlier in 0..rank { end_alike(plain, limited, earlier) } by {
    loose_limit_changes_nothing(plain, limited, limit, earlier)
  }

  if plain.shape_of(rank) is some(shape) {
    // The label is itself one of those that each of its sheets has room for.
    prove every frame: Rect {
      if limit.is_sheet(frame) and shape.overlaps(frame) {
        least_on(limited.verdicts, frame, rank) < limit.max_labels
      }
    } by {
      if limit.is_sheet(frame) {
        counts_agree(plain, limited, frame, rank)
        limits.counts_rise(plain.verdicts, plain.reaches, frame, rank + 1, plain.entries.size)
      }
    }
  }

  verdicts_agree(plain, limited, rank)
}
