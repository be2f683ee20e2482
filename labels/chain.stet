// The labels that are waiting for each other while one is decided. They're kept in a list, and not
// by recursion, because a chain of conflicts can be as long as the map has labels.
part of contest

const least_depth_kept = 16  // In a chain up to this long, no work is done twice.

// A label that isn't decided yet.
type Waiting = unbegun(rank: Int) | begun(Attempt)

// `label` can't go on until `rival`, which is more important, is decided.
data Wait { label: Waiting, rival: Int }

// Each label waits for the one after it.
//
// A long chain's positions wouldn't fit in memory, so only its last `depth_kept` labels keep
// theirs, and the others start again when their turn comes. So that no label is begun more than
// twice, those that have restarted keep theirs too. Each of those saw `depth_kept` others decided
// meanwhile, so a square root of the number of labels keeps both kinds few.
type Chain { waiting: List<Waiting>, depth_kept: Int, restarted: Set<Int> = Set() }

fn Chain.new(rank: Int, label_count: Size) -> Chain {
  Chain { waiting: [:unbegun(rank)], depth_kept: max(least_depth_kept, label_count.isqrt() / 2) }
}

fn Chain.push(edit self, take wait: Wait) {
  Wait { label, rival } = take wait
  @waiting.push(label)
  @waiting.push(:unbegun(rival))
}

// Removes the last label, which waits for no other.
fn Chain.pop(edit self) -> Waiting? {
  last = try @waiting.pop()
  if @waiting.size >= @depth_kept { @forget_positions(@waiting.size - @depth_kept) }
  last
}

fn Chain.forget_positions(edit self, at: Int) {
  if @waiting[at] is :begun(attempt) and @restarted.add(attempt.rank) {
    @waiting[at] = :unbegun(attempt.rank)
  }
}
