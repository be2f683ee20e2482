// Decides which position each label gets.
//
// The rule is simple: going from the most important label to the least, each takes its first
// position that's clear of those before it, and touches no sheet that they've filled. Which sheet
// is being made doesn't come into that, which is why sheets agree.
//
// The work is lazy, though. To decide one label, only the more important ones that might be in its
// way or fill its sheets are decided, and so on for those, however far that leads. Every verdict
// is kept.
part chain, proofs/contest

import ./entries { Entry, Positions, are_kin, least_space }
import ./families { Family, are_names_of, families_of }
import ./geometry { Rect, are_near }
import ./limits { Limit, Question, Room, Tally, has_room, least_on, most_on, touches_full_sheet }
import ./shapes { Misfit, Shape }
import ./space_index { SpaceIndex, are_rising }

// A label's rank is its place in the order of importance, from 0. `blockers` has the ranks that a
// blocked label blames: the most important label in the way of each position, and then the most
// important of its feature's own names that's in the way of any, if one is.
pub type Verdict =
  | undecided
  | placed(shape: Shape, position: Int)
  | blocked(blockers: List<Int>)
  | sheet_full  // It has clear positions, but each touches a sheet that's full.
  | misfit(Misfit)
  | needless  // It's a repeat that its first name doesn't call for.

pub type Contest {
  pub readonly entries: List<Entry>,  // These three lists are by rank.
  pub readonly reaches: List<Rect>,
  pub readonly verdicts: List<Verdict>,
  pub readonly region: Rect,
  pub readonly gap: Size,
  pub readonly limit: Limit?,

  // The space that each label may still take: its reach until it's decided, and then its shape's
  // bounds, or nothing.
  spaces: SpaceIndex,

  // Every label's reach, whatever its verdict.
  reach_index: SpaceIndex,

  // The same spaces again, for each feature that repeats.
  families: Map<Text, Family>,

  // How far the labels in each frame have been counted. It stays empty if there's no limit.
  tallies: Map<Rect, Tally> = Map(),
}
  claim @reaches.size == @entries.size and @verdicts.size == @entries.size
  claim @spaces.size() == @entries.size and @reach_index.size() == @entries.size
  claim every rank, reach in @reaches { @reach_index.rect_of(rank) == reach }
  claim every rank, entry in @entries { @reaches[rank] == entry.reach() }
  claim every rank, entry in @entries { entry.is_reached_by(@reaches[rank]) }
  claim every rank, verdict in @verdicts { @spaces.rect_of(rank) == space(verdict, @reaches[rank]) }
  claim every verdict in @verdicts {
    if verdict is :placed(shape, _) { shape.has_text_within(@region) }
  }
  claim every verdict in @verdicts {
    if verdict is :blocked(blockers) { not blockers.is_empty() }
  }
  claim every rank, verdict in @verdicts {
    verdict is :undecided
      or follows_rule(
        @entries,
        @verdicts,
        @reaches,
        @gap,
        @limit,
        rank,
        verdict,
        @entries[rank].positions(@region),
      )
  }
  claim every rank, verdict in @verdicts {
    verdict is :undecided or is_tried(@entries, @verdicts, rank) == (verdict is not :needless)
  }
  claim every id, family in @families { are_names_of(family.ranks, id, @entries) }
  claim every _, family in @families {
    every i, rank in family.ranks { family.space_at(i) == space(@verdicts[rank], @reaches[rank]) }
  }
  claim limits.are_true(@tallies, @limit, @verdicts, @reaches)

// A label that's partway through its positions. The one being tried is `shapes[position]`, and it's
// known to be clear of every rank below `checked`. Each one before it has added to `blockers`,
// unless it was clear and touched a full sheet.
data Attempt { rank: Int, shapes: List<Shape>, position: Int, blockers: List<Int>, checked: Int }

// `entries` go from the most important to the least.
pub fn Contest.new(
  take entries: List<Entry>,
  region: Rect,
  gap: Size,
  limit: Limit? = none,
) -> Contest {
  claim identical(result.entries, old entries) and result.region == region and result.gap == gap
  claim result.limit == limit

  reaches = entries.map(entry => entry.reach())
  verdicts = List.filled(entries.size, Verdict.undecided)
  reach_index = SpaceIndex(reaches)
  families = families_of(entries, reaches)
  Contest {
    entries,
    reaches,
    verdicts,
    region,
    gap,
    limit,
    spaces: reach_index,
    reach_index,
    families,
  }
}

// Returns, in order, the ranks whose reaches meet the rectangle.
pub fn Contest.ranks_near(self, rect: Rect) -> List<Int> {
  claim are_rising(result) and every rank, reach in @reaches {
    if reach.meets(rect) { result.has(rank) }
  }

  @reach_index.all_meeting(rect, @entries.size)
}

// Gives this label a verdict, unless it has one.
pub fn Contest.decide(edit self, rank: Int) {
  require 0 <= rank < @entries.size
  claim @verdicts[rank] is not :undecided
  claim continues(self, old self)

  if @verdicts[rank] is not :undecided { return }

  var chain = Chain(rank, @entries.size)
  while chain.pop() is some(label) {
    invariant continues(self, old self)
    invariant if chain.waiting.is_empty() {
      @verdicts[rank] is not :undecided
    } else {
      chain.waiting[0].rank() == rank
    }

    invariant every i, later in chain.waiting {
      every earlier in chain.waiting[..i] { later.rank() < earlier.rank() }
    }

    invariant every held in chain.waiting { can_go_on(self, held) }

    if @work_on(label) is some(wait) { chain.push(wait) }
  }
}

// Gives the label its verdict, or else says what it has to wait for.
fn Contest.work_on(edit self, take label: Waiting) -> Wait? {
  proved require can_go_on(self, label)
  claim if result is some(wait) {
    only_counts(self, old self) and is_true_wait(self, wait, (old label).rank())
  } else {
    settles(self, old self, (old label).rank()) and keeps_findings_of(self, old self)
  }

  var attempt = match take label {
    :begun(begun) => begun
    :unbegun(rank) => {
      if @first_name_to_wait_for(rank) is some(rival) {
        return Wait { label: :unbegun(rank), rival }
      }

      try @begin(rank)
    }
  }

  if @advance(edit attempt) is some(rival) { return Wait { label: :begun(attempt), rival } }
  @conclude(attempt)
}

// Whether a sheet needs a repeat depends on the first name, so that has to be decided before it.
fn Contest.first_name_to_wait_for(self, rank: Int) -> Int? {
  first = @first_name_of(rank)
  if first != rank and @verdicts[first] is :undecided { first } else { none }
}

// Returns the rank of the feature's first name.
fn Contest.first_name_of(self, rank: Int) -> Int {
  claim 0 <= result <= rank
  claim if @entries[rank].sheet is not none { result == first_rank(@entries, rank) }

  if @entries[rank].sheet is none { rank } else { @family_of(rank).ranks[0] }
}

fn Contest.family_of(self, rank: Int) -> read Family {
  @families.get(@entries[rank].feature.id) else panic("a feature that repeats has no family")
}

// Starts on a label, or gives it its verdict at once if it's needless or has no positions.
fn Contest.begin(edit self, rank: Int) -> Attempt? {
  proved require 0 <= rank < @entries.size and @verdicts[rank] is :undecided
  claim if result is some(attempt) {
    identical(self, old self)
      and attempt.rank == rank
      and is_sound(self, attempt)
      and @entries[rank].positions(@region) == :found(attempt.shapes)
  } else {
    settles(self, old self, rank) and keeps_findings_of(self, old self)
  }

  if @entries[rank].sheet is some(frame)
      and not calls_for_repeat(@verdicts[@first_name_of(rank)], frame) {
    @record(rank, :needless)
    return none
  }

  match take @entries[rank].positions(@region) {
    :found(shapes) => {
      // The index would hide a label that strayed beyond its reach from the labels that it's near.
      if not shapes.all(shape => @reaches[rank].covers(shape.bounds)) {
        panic("a position is outside its label's reach")
      }

      Attempt { rank, shapes, position: 0, blockers: [], checked: 0 }
    }
    :misfit(misfit) => {
      @record(rank, :misfit(misfit))
      none
    }
  }
}

// Whether a sheet tries for a repeat, given what became of the first name.
fn calls_for_repeat(first: Verdict, frame: Rect) -> Bool {
  match first {
    :placed(shape, _) => not frame.covers(shape.bounds)
    :blocked(_) | :sheet_full => true
    :misfit(_) => false
    :undecided | :needless => panic("a repeat was begun before its first name was decided")
  }
}

// Goes on until a position is free or none is left. If it meets a more important label that has to
// be decided first, it stops and returns that one's rank.
fn Contest.advance(edit self, edit attempt: Attempt) -> Int? {
  proved require is_sound(self, attempt)
  claim only_counts(self, old self) and is_sound(self, attempt)
  claim attempt.rank == old attempt.rank and identical(attempt.shapes, old attempt.shapes)
  claim if result is some(rival) {
    0 <= rival < attempt.rank and @verdicts[rival] is :undecided
  } else {
    is_finished(self, attempt)
  }

  while attempt.position < attempt.shapes.size {
    invariant only_counts(self, old self) and is_sound(self, attempt)

    shape = attempt.shapes[attempt.position]
    match @next_rival(attempt.rank, shape.bounds, attempt.checked) {
      some(rival) if @verdicts[rival] is :undecided => return rival
      some(rival) if @is_in_the_way(rival, attempt.rank, shape) => {
        attempt.blockers.push(rival)
        attempt.move_on()
      }
      some(rival) => attempt.checked = rival + 1
      none => {
        attempt.checked = attempt.rank
        match @room_for(attempt.rank, shape) {
          :enough => return none
          :full => attempt.move_on()
          :depends_on(other) => return other
        }
      }
    }
  }

  none
}

// Returns the most important label, from the rank `from` on, that outranks this one and may be too
// close to `rect`. That's any label within the gap, or one of its feature's names within `apart`.
fn Contest.next_rival(self, rank: Int, rect: Rect, from: Int) -> Int? {
  nearest = @spaces.first_meeting(rect.grown(@gap), from, rank)
  if @own_name_near(rank, rect, from, nearest) is some(own) { return own }
  if nearest < rank { nearest } else { none }
}

// Records the verdict on an attempt that has gone as far as it can, unless it's blocked and has to
// wait to know whether one of its feature's own names is in its way too.
fn Contest.conclude(edit self, take attempt: Attempt) -> Wait? {
  proved require can_go_on(self, :begun(attempt)) and is_finished(self, attempt)
  claim if result is some(wait) {
    identical(self, old self) and is_true_wait(self, wait, (old attempt).rank)
  } else {
    settles(self, old self, (old attempt).rank) and keeps_findings_of(self, old self)
  }

  rank = attempt.rank
  if attempt.shapes.get(attempt.position) is some(shape) {
    @record(rank, :placed(shape, attempt.position))
  } else if attempt.blockers.size < attempt.shapes.size {
    @record(rank, :sheet_full)
  } else {
    if @own_name_in_the_way(rank, attempt.shapes) is some(own) {
      if @verdicts[own] is :undecided { return Wait { label: :begun(attempt), rival: own } }
      attempt.blockers.push(own)
    }

    @record(rank, :blocked(attempt.blockers))
  }

  none
}

fn Attempt.move_on(edit self) {
  @position += 1
  @checked = 0
}

fn Contest.room_for(edit self, rank: Int, shape: Shape) -> Room {
  proved require 0 <= rank < @entries.size
  claim only_counts(self, old self)
  claim match result {
    :enough => has_room(@limit, @verdicts, @reaches, rank, shape)
    :full => touches_full_sheet(@limit, @verdicts, rank, shape)
    :depends_on(rival) => 0 <= rival < rank and @verdicts[rival] is :undecided
  }

  limit = @limit else return :enough
  Question { limit, verdicts: @verdicts, reaches: @reaches, spaces: @spaces, rank, shape }.room(
    edit @tallies
  )
}

fn Contest.is_in_the_way(self, rival: Int, rank: Int, shape: Shape) -> Bool {
  @verdicts[rival] is :placed(other, _)
    and shape.clashes(other, @entries[rank].gap_to(@entries[rival], @gap))
}

// Returns the most important of the feature's own names that's in the way of any of the shapes, or
// that's undecided and may be.
fn Contest.own_name_in_the_way(self, rank: Int, shapes: [Shape]) -> Int? {
  claim if result is some(own) {
    0 <= own < rank
      and (@verdicts[own] is :undecided
        or is_own_blocker(@entries, @verdicts, @gap, rank, shapes, own))
  }

  var from = 0
  loop {
    own = try @own_name_near(rank, @reaches[rank], from, rank)
    if @verdicts[own] is :undecided or shapes.any(shape => @is_in_the_way(own, rank, shape)) {
      return own
    }

    from = own + 1
  }
}

// Returns the lowest rank in `from..below` that names the same feature as `rank` does, and may be
// too close to `rect`.
fn Contest.own_name_near(self, rank: Int, rect: Rect, from: Int, below: Int) -> Int? {
  claim if result is some(own) {
    from <= own < below and 0 <= own < @entries.size and are_kin(@entries[rank], @entries[own])
  }

  claim every other, entry in @entries {
    if from <= other < (result else below)
        and are_kin(@entries[rank], entry)
        and space(@verdicts[other], @reaches[other]) is some(held) {
      not are_near(rect, held, least_space(@entries[rank], entry, @gap))
    }
  }

  repeat = try @entries[rank].feature.repeat
  @family_of(rank).first_meeting(rect.grown(max(@gap, repeat.apart)), from, below)
}

fn Contest.record(edit self, rank: Int, take verdict: Verdict) {
  proved require 0 <= rank < @entries.size and @verdicts[rank] is :undecided
  proved require is_tried(@entries, @verdicts, rank) == (verdict is not :needless)
  proved require follows_rule(
    @entries,
    @verdicts,
    @reaches,
    @gap,
    @limit,
    rank,
    verdict,
    @entries[rank].positions(@region),
  )
  proved require if verdict is :placed(shape, _) { shape.has_text_within(@region) }
  proved require if verdict is :blocked(blockers) { not blockers.is_empty() }
  claim settles(self, old self, rank)
  claim keeps_findings_of(self, old self)

  taken = space(verdict, @reaches[rank])
  @spaces.put(rank, taken)
  feature = @entries[rank].feature
  if feature.repeat is not none and edit @families.get(feature.id) is some(family) {
    family.put(rank, taken)
  }

  spec before = @verdicts
  @verdicts[rank] = verdict
  proof limits.tallies_last(@tallies, @limit, @verdicts, before, @reaches)
  proof findings_last(@entries, @verdicts, before, @reaches, @gap, @limit)
}

fn space(verdict: Verdict, reach: Rect) -> Rect? {
  match verdict {
    :undecided => reach
    :placed(shape, _) => shape.bounds
    :blocked(_) | :sheet_full | :misfit(_) | :needless => none
  }
}
