// Keeps together all the names of a feature that repeats. They may have to be far apart, so they
// get an index of their own, and a search among them skips all the other labels in between.
import ./entries { Entry }
import ./geometry { Rect }
import ./space_index { SpaceIndex, are_rising }

// The ranks are in order, so they begin with the first name's. `spaces` goes by position in them.
pub type Family { pub readonly ranks: List<Int>, spaces: SpaceIndex }
  claim @spaces.size() == @ranks.size and are_rising(@ranks)

pub spec fn Family.space_at(self, position: Int) -> Rect? { @spaces.rect_of(position) }

// The ranks are those of the names that have this id and repeat.
pub spec fn are_names_of(ranks: [Int], id: Str, entries: [Entry]) -> Bool {
  (every rank in ranks { 0 <= rank < entries.size and is_name_of(entries[rank], id) })
    and every rank, entry in entries {
      if is_name_of(entry, id) { ranks.has(rank) }
    }
}

pub spec fn is_name_of(entry: Entry, id: Str) -> Bool {
  entry.feature.repeat is not none and entry.feature.id == id
}

// Returns the family of each feature that repeats, by its id. Each name's space is its reach.
pub fn families_of(entries: [Entry], reaches: [Rect]) -> Map<Text, Family> {
  claim every id, family in result {
    are_names_of(family.ranks, id, entries) and every i, rank in family.ranks {
      0 <= rank < reaches.size and family.space_at(i) == reaches[rank]
    }
  }

  var members = Map<Text, List<Int>>()
  for rank, entry in entries {
    invariant every id, ranks in members {
      are_rising(ranks)
        and every member in ranks { 0 <= member < rank and is_name_of(entries[member], id) }
    }

    invariant every done in 0..rank {
      if entries[done].feature.repeat is not none {
        members.get(entries[done].feature.id) is some(ranks) and ranks.has(done)
      }
    }

    if entry.feature.repeat is not none { members.get_or_insert(entry.feature.id, []).push(rank) }
  }

  var families = Map<Text, Family>()
  for id, ranks in members {
    families[id] = Family { ranks, spaces: SpaceIndex(ranks.map(rank => reaches[rank])) }
  }

  families
}

// Replaces a name's space, or removes it.
pub fn Family.put(edit self, rank: Int, space: Rect?) {
  proved require @ranks.has(rank)
  claim @ranks == old @ranks
  claim every i, member in @ranks {
    @space_at(i) == if member == rank { space } else { (old self).space_at(i) }
  }

  @spaces.put(@count_below(rank), space)
}

// Returns the lowest rank in `from..below` whose space meets `rect`.
pub fn Family.first_meeting(self, rect: Rect, from: Int, below: Int) -> Int? {
  claim if result is some(found) { from <= found < below and @ranks.has(found) }
  claim every i, rank in @ranks {
    if from <= rank < (result else below) { not (@space_at(i) is some(held) and held.meets(rect)) }
  }

  end = @count_below(below)
  found = @spaces.first_meeting(rect, @count_below(from), end)
  if found == end { none } else { @ranks[found] }
}

fn Family.count_below(self, rank: Int) -> Int {
  claim 0 <= result <= @ranks.size and every i, member in @ranks { (member < rank) == (i < result) }

  @ranks.partition_point(member => member < rank)
}
