// Says whether the sheets that a position touches have room for one more label.
//
// That depends on the more important labels of those sheets, which may not be decided yet. As
// elsewhere, only those that could make a difference are asked for.
part proofs/limits

import ./contest { Verdict, extends }
import ./geometry { Rect, are_near }
import ./grids { Block, Grid }
import ./shapes { Shape }
import ./space_index { SpaceIndex, are_rising }

const quick_to_count = 8

pub type MaxLabels = Int where 1 <= it <= 1_000_000

pub data Limit { grid: Grid, max_labels: MaxLabels }

pub type Room =
  | enough
  | full
  | depends_on(rival: Int)  // This more important label has to be decided first.

// Counts the labels on a sheet, or on a block of sheets, from the most important down. `near` has
// the rank of each that may be there, in order. The first `seen` of those are decided, and `count`
// of them are there. It stops at the limit.
pub type Tally { near: List<Int>, seen: Int = 0, count: Int = 0 }

// One position of a label, and the contest as it stands.
pub data Question {
  limit: Limit,
  verdicts: [Verdict],
  reaches: [Rect],  // Only the claims need these.
  spaces: read SpaceIndex,
  rank: Int,
  shape: read Shape,
}

// `tallies` keeps the counting that's been done, by the frame that it's for.
pub fn Question.room(self, edit tallies: Map<Rect, Tally>) -> Room {
  proved require @is_well_put() and @can_trust(tallies)
  claim @can_trust(tallies)
  claim match result {
    :enough => has_room(@limit, @verdicts, @reaches, @rank, @shape)
    :full => touches_full_sheet(@limit, @verdicts, @rank, @shape)
    :depends_on(rival) => @can_wait_for(rival)
  }

  @room_in(@limit.grid.all_sheets(), edit tallies)
}

// A label can cover far too many sheets to ask about each, so the block is halved, and a small one
// is passed over if all its sheets together don't reach the limit.
fn Question.room_in(self, block: Block, edit tallies: Map<Rect, Tally>) -> Room {
  proved require @is_well_put() and @can_trust(tallies)
  proved require @limit.grid.has_block(block)
  claim @can_trust(tallies)
  claim match result {
    :enough => every sheet: Rect {
      if @limit.grid.has_sheet(block, sheet) { @has_room_on(sheet) }
    }
    :full => touches_full_sheet(@limit, @verdicts, @rank, @shape)
    :depends_on(rival) => @can_wait_for(rival)
  }

  frame = @limit.grid.frame_around(block)
  prove has_area(frame)
  prove if not @shape.overlaps(frame) or @is_right_for(frame, :enough) {
    every sheet: Rect {
      if @limit.grid.has_sheet(block, sheet) { @has_room_on(sheet) }
    }
  } by {
    prove every sheet: Rect {
      if @limit.grid.has_sheet(block, sheet) { @has_room_on(sheet) }
    } by {
      if @limit.grid.has_sheet(block, sheet) { room_in_part(self, frame, sheet) }
    }
  }

  prove if block.right == block.left + 1 and block.bottom == block.top + 1 {
    @limit.is_sheet(frame)
  }

  bounds = @shape.bounds
  if not bounds.meets(frame) { return :enough }

  // A side that's one sheet long can't be halved.
  across = if block.columns() > 1 { frame.width() } else { 0 }
  down = if block.rows() > 1 { frame.height() } else { 0 }
  if max(across, down) <= max(bounds.width(), bounds.height()) {
    if not @shape.touches(frame) { return :enough }
    room = @count_in(frame, edit tallies)
    if room is not :full or block.is_one_sheet() { return room }
  }

  (first, second) = block.split(if across >= down { :side_by_side } else { :stacked })
  room = @room_in(first, edit tallies)
  if room is :enough { @room_in(second, edit tallies) } else { room }
}

// Says whether the more important labels in the frame reach the limit.
fn Question.count_in(self, frame: Rect, edit tallies: Map<Rect, Tally>) -> Room {
  proved require @is_well_put() and @can_trust(tallies) and has_area(frame)
  claim @can_trust(tallies) and @is_right_for(frame, result)

  if edit tallies.get(frame) is some(kept) { return @count_on(frame, edit kept) }

  // Where sheets are tiny, two labels that lie side by side can have millions of frames between
  // them. So a tally is only kept if it would be slow to make again.
  var tally = @new_tally(frame, @rank)
  if tally.near.size <= quick_to_count { return @count_on(frame, edit tally) }

  tally = @new_tally(frame, @verdicts.size)
  room = @count_on(frame, edit tally)
  tallies[frame] = tally
  room
}

// The tally can answer for ranks up to `below`.
fn Question.new_tally(self, frame: Rect, below: Int) -> Tally {
  proved require @is_well_put() and has_area(frame)
  claim result.is_true(@limit.max_labels, @verdicts, @reaches, frame, below)

  // A label that only reaches the edge isn't in the frame.
  Tally { near: @spaces.all_meeting(frame.grown(-1), below) }
}

// Counts only as far as it takes to answer.
fn Question.count_on(self, frame: Rect, edit tally: Tally) -> Room {
  proved require @is_well_put()
  proved require tally.is_true(@limit.max_labels, @verdicts, @reaches, frame, @rank)
  claim tally.is_true(@limit.max_labels, @verdicts, @reaches, frame, @rank)
  claim tally.near == old tally.near and @is_right_for(frame, result)

  // `last` fills the frame, if all that aren't yet seen turn out to be in it.
  max_labels = @limit.max_labels
  while tally.near.get(tally.seen + max_labels - tally.count - 1) is some(last) and last < @rank {
    invariant tally.is_true(max_labels, @verdicts, @reaches, frame, @rank)

    if tally.count == max_labels { return :full }
    next = tally.near[tally.seen]
    if @verdicts[next] is :undecided { return :depends_on(next) }
    proof count_goes_on(tally.near, @verdicts, @reaches, frame, tally.seen, tally.count)
    if @verdicts[next] is :placed(shape, _) and shape.touches(frame) { tally.count += 1 }
    tally.seen += 1
  }

  // Either this label outranks the one that fills the frame, or too few are left above it.
  proof if tally.count == max_labels {
    counts_rise(@verdicts, @reaches, frame, @rank, end_of(tally.near, tally.seen) - 1)
  } else {
    spec end = tally.seen + max_labels - tally.count - 1
    only_listed_ranks_count(tally.near, @verdicts, @reaches, frame, tally.seen, end, @rank)
  }

  :enough
}
