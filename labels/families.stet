// Keeps together all the names of a feature that repeats.
import ./entries { Entry }

// The ranks are in order, so they begin with the first name's.
pub type Family { pub readonly ranks: List<Int> }

// Returns the family of each feature that repeats, by its id.
pub fn families_of(entries: [Entry]) -> Map<Text, Family> {
  var families = Map<Text, Family>()
  for rank, entry in entries {
    if entry.feature.repeat is none { continue }
    families.get_or_insert(entry.feature.id, Family { ranks: [] }).ranks.push(rank)
  }

  families
}
