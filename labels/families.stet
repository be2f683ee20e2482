// Keeps together all the names of a feature that repeats. They may have to be far apart, so they
// get an index of their own, and a search among them skips all the other labels in between.
import ./entries { Entry }
import ./geometry { Rect }
import ./space_index { SpaceIndex }

// The ranks are in order, so they begin with the first name's. `spaces` goes by position in them.
pub type Family { pub readonly ranks: List<Int>, spaces: SpaceIndex }

// Returns the family of each feature that repeats, by its id. Each name's space is its reach.
pub fn families_of(entries: [Entry], reaches: [Rect]) -> Map<Text, Family> {
  var members = Map<Text, List<Int>>()
  for rank, entry in entries {
    if entry.feature.repeat is not none { members.get_or_insert(entry.feature.id, []).push(rank) }
  }

  var families = Map<Text, Family>()
  for id, ranks in members {
    families[id] = Family { ranks, spaces: SpaceIndex(ranks.map(rank => reaches[rank])) }
  }

  families
}

// Replaces a name's space, or removes it.
pub fn Family.put(edit self, rank: Int, space: Rect?) { @spaces.put(@count_below(rank), space) }

// Returns the lowest rank in `from..below` whose space meets `rect`, or else `below`.
pub fn Family.first_meeting(self, rect: Rect, from: Int, below: Int) -> Int {
  end = @count_below(below)
  found = @spaces.first_meeting(rect, @count_below(from), end)
  if found == end { below } else { @ranks[found] }
}

fn Family.count_below(self, rank: Int) -> Int { @ranks.partition_point(member => member < rank) }
