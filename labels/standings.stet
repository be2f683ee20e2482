// The order of importance. The proofs state it again, in `is_ranked` and `is_lined_up`, to check
// it.
import ./features { Feature }
import ./geometry { Rect }

// All that a name's rank depends on. A repeat has the frame of its sheet, and a first name has
// none.
pub data Standing { priority: Int, id: Str, sheet: Rect? }

// A long list of first names sorts faster by this than by `Entry.standing`.
pub fn Standing.of_first_name(feature: Feature) -> Standing {
  Standing { priority: feature.priority, id: feature.id, sheet: none }
}

// Ids break ties, and are unique, so the order in which features were listed doesn't matter.
pub inline fn Standing.outranks(self, other: Standing) -> Bool {
  if @priority != other.priority { return @priority > other.priority }
  match (@sheet, other.sheet) {
    (none, none) => @id < other.id
    (none, some(_)) => true
    (some(_), none) => false
    (some(mine), some(theirs)) => (@id, mine.top, mine.left) < (other.id, theirs.top, theirs.left)
  }
}
