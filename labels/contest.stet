// Decides which position each label gets.
//
// The rule is simple: going from the most important label to the least, each takes its first
// position that's clear of those before it. No sheet comes into that, which is why sheets agree.
//
// The work is lazy, though. To decide one label, only the more important ones that might be in its
// way are decided, and those in their way, however far that leads. Every verdict is kept.
import ./entries { Entry }
import ./geometry { Rect }
import ./shapes { Misfit, Shape }
import ./space_index { SpaceIndex }

// A label's rank is its place in the order of importance, from 0. `blockers` has a rank for each
// position that was refused: that of the most important label in its way.
pub type Verdict =
  | undecided
  | placed(shape: Shape, blockers: List<Int>)
  | blocked(blockers: List<Int>)
  | misfit(Misfit)

pub type Contest {
  pub readonly entries: List<Entry>,  // These three lists are by rank.
  pub readonly reaches: List<Rect>,
  pub readonly verdicts: List<Verdict>,
  pub readonly region: Rect,
  pub readonly gap: Size,

  // The space that each label may still take: its reach until it's decided, and then its shape's
  // bounds, or nothing.
  spaces: SpaceIndex,
}

// A label that's partway through its positions. The one being tried is `shapes[blockers.size]`, and
// it's known to be clear of every rank below `checked`.
data Attempt { rank: Int, shapes: List<Shape>, blockers: List<Int>, checked: Int }

// `entries` go from the most important to the least.
pub fn Contest.new(take entries: List<Entry>, region: Rect, gap: Size) -> Contest {
  reaches = entries.map(entry => entry.reach())
  verdicts = List.filled(entries.size, Verdict.undecided)
  spaces = SpaceIndex(reaches)
  Contest { entries, reaches, verdicts, region, gap, spaces }
}

// Gives this label a verdict, unless it has one.
pub fn Contest.decide(edit self, rank: Int) {
  if @verdicts[rank] is not :undecided { return }

  // Each attempt waits for the one after it. This isn't recursion, because a chain of conflicts can
  // be as long as the map has labels.
  var waiting = List<Attempt>()
  if @begin(rank) is some(attempt) { waiting.push(attempt) }
  while waiting.pop() is some(popped) {
    var attempt = popped
    if @advance(edit attempt) is some(rival) {
      waiting.push(attempt)
      if @begin(rival) is some(next) { waiting.push(next) }
    } else {
      @finish(attempt)
    }
  }
}

// Starts on a label, or gives it its verdict at once if it has no positions.
fn Contest.begin(edit self, rank: Int) -> Attempt? {
  match take @entries[rank].positions(@region) {
    :found(shapes) => {
      // The index would hide a label that strayed beyond its reach from the labels that it's near.
      if not shapes.all(shape => @reaches[rank].covers(shape.bounds)) {
        panic("a position is outside its label's reach")
      }

      Attempt { rank, shapes, blockers: [], checked: 0 }
    }
    :misfit(misfit) => {
      @verdicts[rank] = :misfit(misfit)
      @spaces.put(rank, none)
      none
    }
  }
}

// Goes on until a position is clear or none is left. If it meets a more important label that has to
// be decided first, it stops and returns that one's rank.
fn Contest.advance(self, edit attempt: Attempt) -> Int? {
  while attempt.blockers.size < attempt.shapes.size {
    shape = attempt.shapes[attempt.blockers.size]
    rival = @spaces.first_meeting(shape.bounds.grown(@gap), attempt.checked, attempt.rank)
    if rival == attempt.rank { return none }
    if @verdicts[rival] is :undecided { return rival }

    if @verdicts[rival] is :placed(other, _) and shape.clashes(other, @gap) {
      attempt.blockers.push(rival)
      attempt.checked = 0
    } else {
      attempt.checked = rival + 1
    }
  }

  none
}

fn Contest.finish(edit self, take attempt: Attempt) {
  Attempt { rank, shapes, blockers, .. } = take attempt
  if shapes.get(blockers.size) is some(shape) {
    @spaces.put(rank, shape.bounds)
    @verdicts[rank] = :placed(shape, blockers)
  } else {
    @spaces.put(rank, none)
    @verdicts[rank] = :blocked(blockers)
  }
}
