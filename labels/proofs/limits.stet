// What it means for a sheet to be full, and why a tally can be trusted.
part of limits

pub spec fn Limit.is_sheet(self, frame: Rect) -> Bool {
  opaque

  claim if result { has_area(frame) }

  @grid.has_sheet(@grid.all_sheets(), frame)
}

spec fn has_area(frame: Rect) -> Bool { frame.left < frame.right and frame.top < frame.bottom }

pub spec fn is_on(verdicts: [Verdict], rank: Int, frame: Rect) -> Bool {
  0 <= rank < verdicts.size and verdicts[rank] is :placed(shape, _) and shape.overlaps(frame)
}

// It's there, or it's undecided and its reach goes past the frame's edge.
pub spec fn may_be_on(verdicts: [Verdict], reaches: [Rect], rank: Int, frame: Rect) -> Bool {
  is_on(verdicts, rank, frame)
    or (0 <= rank < verdicts.size
      and rank < reaches.size
      and verdicts[rank] is :undecided
      and are_near(reaches[rank], frame, -1))
}

// How many labels that outrank `below` are known to be in the frame.
pub spec fn least_on(verdicts: [Verdict], frame: Rect, below: Int) -> Int {
  claim result >= 0

  if below <= 0 { return 0 }
  least_on(verdicts, frame, below - 1) + Int(is_on(verdicts, below - 1, frame))
}

// How many could be, once they're all decided.
pub spec fn most_on(verdicts: [Verdict], reaches: [Rect], frame: Rect, below: Int) -> Int {
  claim result >= least_on(verdicts, frame, below)

  if below <= 0 { return 0 }
  most_on(verdicts, reaches, frame, below - 1) + Int(may_be_on(verdicts, reaches, below - 1, frame))
}

// The labels above this rank can't fill any sheet that the shape touches.
pub spec fn has_room(
  limit: Limit?,
  verdicts: [Verdict],
  reaches: [Rect],
  rank: Int,
  shape: Shape,
) -> Bool {
  opaque
  given = limit else return true
  every frame: Rect {
    if given.is_sheet(frame) and shape.overlaps(frame) {
      most_on(verdicts, reaches, frame, rank) < given.max_labels
    }
  }
}

// They have filled one.
pub spec fn touches_full_sheet(
  limit: Limit?,
  verdicts: [Verdict],
  rank: Int,
  shape: Shape,
) -> Bool {
  opaque
  given = limit else return false
  any frame: Rect {
    given.is_sheet(frame)
      and shape.overlaps(frame)
      and least_on(verdicts, frame, rank) >= given.max_labels
  }
}

// `near` is in order, and has every rank under `below` that may be in the frame.
pub spec fn lists_all(
  near: [Int],
  verdicts: [Verdict],
  reaches: [Rect],
  frame: Rect,
  below: Int,
) -> Bool {
  are_rising(near) and every rank in 0..below {
    if may_be_on(verdicts, reaches, rank, frame) { near.has(rank) }
  }
}

// The rank after the first `seen` of the list.
pub spec fn end_of(near: [Int], seen: Int) -> Int {
  if 0 < seen <= near.size { near[seen - 1] + 1 } else { 0 }
}

// Just this many labels that outrank `below` are in the frame, whatever is decided later.
pub spec fn is_count(
  count: Int,
  verdicts: [Verdict],
  reaches: [Rect],
  frame: Rect,
  below: Int,
) -> Bool {
  most_on(verdicts, reaches, frame, below) <= count <= least_on(verdicts, frame, below)
}

spec fn Tally.is_true(
  self,
  max_labels: Int,
  verdicts: [Verdict],
  reaches: [Rect],
  frame: Rect,
  below: Int,
) -> Bool {
  has_area(frame)
    and 0 <= @seen <= @near.size
    and @count <= max_labels
    and lists_all(@near, verdicts, reaches, frame, below)
    and is_count(@count, verdicts, reaches, frame, end_of(@near, @seen))
    and most_on(verdicts, reaches, frame, end_of(@near, @seen) - 1) < max_labels
}

pub spec fn are_true(
  tallies: Map<Rect, Tally>,
  limit: Limit?,
  verdicts: [Verdict],
  reaches: [Rect],
) -> Bool {
  opaque
  given = limit else return true
  every frame, tally in tallies {
    tally.is_true(given.max_labels, verdicts, reaches, frame, verdicts.size)
  }
}

// The index has the space of each label that's placed or undecided.
pub spec fn Question.is_well_put(self) -> Bool {
  0 <= @rank < @verdicts.size
    and @reaches.size == @verdicts.size
    and every rank, verdict in @verdicts {
      (if verdict is :undecided { @spaces.rect_of(rank) == @reaches[rank] })
        and if verdict is :placed(shape, _) { @spaces.rect_of(rank) == shape.bounds }
    }
}

pub spec fn Question.can_trust(self, tallies: Map<Rect, Tally>) -> Bool {
  are_true(tallies, @limit, @verdicts, @reaches)
}

spec fn Question.can_wait_for(self, rival: Int) -> Bool {
  0 <= rival < @rank and rival < @verdicts.size and @verdicts[rival] is :undecided
}

spec fn Question.is_right_for(self, frame: Rect, room: Room) -> Bool {
  match room {
    :enough => most_on(@verdicts, @reaches, frame, @rank) < @limit.max_labels
    :full => least_on(@verdicts, frame, @rank) >= @limit.max_labels
    :depends_on(rival) => @can_wait_for(rival)
  }
}

spec fn Question.has_room_on(self, sheet: Rect) -> Bool {
  opaque
  if @shape.overlaps(sheet) {
    most_on(@verdicts, @reaches, sheet, @rank) < @limit.max_labels
  }
}

// What has room in a frame, or isn't in it, has room on each sheet that it covers.
proof fn room_in_part(question: Question, frame: Rect, sheet: Rect) {
  require has_area(sheet), frame.covers(sheet)
  claim if not question.shape.overlaps(frame) or question.is_right_for(frame, :enough) {
    question.has_room_on(sheet)
  }

  shapes.shape_overlaps_larger(question.shape, sheet, frame)
  part_has_fewer(question.verdicts, question.reaches, sheet, frame, question.rank)
}

proof fn part_has_fewer(
  verdicts: [Verdict],
  reaches: [Rect],
  sheet: Rect,
  frame: Rect,
  below: Int,
) {
  require has_area(sheet), frame.covers(sheet)
  claim most_on(verdicts, reaches, sheet, below) <= most_on(verdicts, reaches, frame, below)

  if below <= 0 { return }
  part_has_fewer(verdicts, reaches, sheet, frame, below - 1)
  if verdicts.get(below - 1) is some(:placed(shape, _)) {
    shapes.shape_overlaps_larger(shape, sheet, frame)
  }
}

pub proof fn counts_rise(verdicts: [Verdict], reaches: [Rect], frame: Rect, from: Int, to: Int) {
  claim if from <= to {
    least_on(verdicts, frame, from) <= least_on(verdicts, frame, to)
      and most_on(verdicts, reaches, frame, from) <= most_on(verdicts, reaches, frame, to)
  }

  decreases to - from

  if from < to { counts_rise(verdicts, reaches, frame, from, to - 1) }
}

// Only the ranks in `near[seen..end]` can add to the count before `below`.
pub proof fn only_listed_ranks_count(
  near: [Int],
  verdicts: [Verdict],
  reaches: [Rect],
  frame: Rect,
  seen: Int,
  end: Int,
  below: Int,
) {
  require lists_all(near, verdicts, reaches, frame, below)
  require 0 <= seen <= near.size, seen <= end, end >= near.size or near[end] >= below
  claim most_on(verdicts, reaches, frame, below)
    <= most_on(verdicts, reaches, frame, end_of(near, seen)) + end - seen

  decreases below

  if below <= 0 { return }
  if below <= end_of(near, seen) {
    // Every rank above `below` has been seen.
    counts_rise(verdicts, reaches, frame, below, end_of(near, seen))
  } else if near.find(below - 1) is some(at) {
    only_listed_ranks_count(near, verdicts, reaches, frame, seen, at, below - 1)
  } else {
    only_listed_ranks_count(near, verdicts, reaches, frame, seen, end, below - 1)
  }
}

// A count goes on to the next listed rank, once that's decided.
pub proof fn count_goes_on(
  near: [Int],
  verdicts: [Verdict],
  reaches: [Rect],
  frame: Rect,
  seen: Int,
  count: Int,
) {
  require 0 <= seen < near.size, 0 <= near[seen] < verdicts.size
  require verdicts[near[seen]] is not :undecided
  require lists_all(near, verdicts, reaches, frame, near[seen])
  require is_count(count, verdicts, reaches, frame, end_of(near, seen))
  claim is_count(count, verdicts, reaches, frame, near[seen])
  claim is_count(
    count + Int(is_on(verdicts, near[seen], frame)),
    verdicts,
    reaches,
    frame,
    near[seen] + 1,
  )

  // No rank between two listed ones changes either count.
  only_listed_ranks_count(near, verdicts, reaches, frame, seen, seen, near[seen])
  counts_rise(verdicts, reaches, frame, end_of(near, seen), near[seen])
}

// Deciding more labels only brings the two counts closer together.
proof fn counts_narrow(
  after: [Verdict],
  before: [Verdict],
  reaches: [Rect],
  frame: Rect,
  below: Int,
) {
  require extends(after, before, reaches), has_area(frame)
  claim least_on(before, frame, below) <= least_on(after, frame, below)
  claim most_on(after, reaches, frame, below) <= most_on(before, reaches, frame, below)

  if below > 0 { counts_narrow(after, before, reaches, frame, below - 1) }
}

pub proof fn tallies_last(
  tallies: Map<Rect, Tally>,
  limit: Limit?,
  after: [Verdict],
  before: [Verdict],
  reaches: [Rect],
) {
  require extends(after, before, reaches), are_true(tallies, limit, before, reaches)
  claim are_true(tallies, limit, after, reaches)

  given = limit else return
  prove every frame, tally in tallies {
    tally.is_true(given.max_labels, after, reaches, frame, after.size)
  } by {
    counts_narrow(after, before, reaches, frame, end_of(tally.near, tally.seen))
  }
}
