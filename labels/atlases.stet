// What the user gives, and the ranked first names that follow from it.
import ./entries { Entry }
import ./features { Feature }
import ./fonts { Font, Length }
import ./grids { Grid }
import ./limits { MaxLabels }
import ./standings { Standing }

const max_sheets_with_repeats = 100_000

pub data Atlas {
  grid: Grid,
  gap: Length = 0,                // the least space between two labels
  max_labels: MaxLabels? = none,  // the most labels that any one sheet may have
  fonts: Map<Text, Font>,
  features: List<Feature>,
}

pub type AtlasError =
  | duplicate_id(Text)
  | unknown_font(id: Text, font: Text)
  | repeat_on_point(id: Text)
  | repeat_priority_too_high(id: Text)
  | too_many_sheets_to_repeat(id: Text)

AtlasError is Shown {
  fn text(self) -> Text {
    match self {
      :duplicate_id(id) => "two features have the id \"{id}\""
      :unknown_font(id, font) => "feature \"{id}\": there's no font \"{font}\""
      :repeat_on_point(id) => "feature \"{id}\": only a road or an area can repeat"
      :repeat_priority_too_high(id) =>
        "feature \"{id}\": a repeat's priority can't be higher than the feature's"
      :too_many_sheets_to_repeat(id) => {
        limit = max_sheets_with_repeats.with_commas()
        "feature \"{id}\": a name can't repeat on a grid of more than {limit} sheets"
      }
    }
  }
}

fn check_repeat(feature: Feature, grid: Grid) fails AtlasError {
  repeat = feature.repeat else return
  if feature.site is :point(_, _) { fail :repeat_on_point(feature.id) }
  if repeat.priority is some(priority) and priority > feature.priority {
    fail :repeat_priority_too_high(feature.id)
  }

  if grid.columns > max_sheets_with_repeats / grid.rows {
    fail :too_many_sheets_to_repeat(feature.id)
  }
}

// Higher priorities come first, and equal ones go by id. No id is repeated. They're all first
// names, and none is outranked by its own repeats.
pub spec fn is_ranked(entries: [Entry]) -> Bool {
  every rank, entry in entries {
    is_first_name(entry) and every earlier in entries[..rank] {
      (a, b) = (earlier.feature, entry.feature)
      a.id != b.id and a.priority >= b.priority and if a.priority == b.priority { a.id < b.id }
    }
  }
}

spec fn is_first_name(entry: Entry) -> Bool {
  entry.sheet is none
    and if entry.feature.repeat is some(repeat) and repeat.priority is some(priority) {
      priority <= entry.feature.priority
    }
}

// The entry is one of the atlas's features, with the font that it names.
pub spec fn is_from(entry: Entry, atlas: Atlas) -> Bool {
  (any feature in atlas.features { identical(entry.feature, feature) })
    and atlas.fonts.get(entry.feature.font) is some(font)
    and identical(entry.font, Frozen.of(font))
}

// Returns the features with their fonts, from the most important to the least.
pub fn ranked_entries(atlas: Atlas) -> List<Entry> fails AtlasError {
  claim if succeeds { result.size == atlas.features.size }
  claim if succeeds {
    every feature in atlas.features {
      any entry in result { identical(entry.feature, feature) }
    }
  }

  claim if succeeds { is_ranked(result) }
  claim if succeeds {
    every entry in result { is_from(entry, atlas) }
  }

  var fonts = Map<Text, Frozen<Font>>()
  for name, font in atlas.fonts {
    invariant every copied, frozen in fonts {
      atlas.fonts.get(copied) is some(given) and identical(frozen, Frozen.of(given))
    }

    fonts[name] = Frozen.of(font)
  }

  var entries = List<Entry>(), ids = Set<Text>()
  for at, feature in atlas.features {
    invariant entries.size == at
    invariant every i in 0..at { identical(entries[i].feature, atlas.features[i]) }
    invariant every entry in entries {
      ids.has(entry.feature.id) and is_from(entry, atlas) and is_first_name(entry)
    }

    invariant every i, entry in entries {
      every earlier in entries[..i] { earlier.feature.id != entry.feature.id }
    }

    if not ids.add(feature.id) { fail :duplicate_id(feature.id) }
    font = fonts.get(feature.font) else fail :unknown_font(feature.id, feature.font)
    check_repeat(feature, atlas.grid)
    entries.push(Entry(copy feature, font))
  }

  entries.sort_with(
    (a, b) => Standing.of_first_name(a.feature).outranks(Standing.of_first_name(b.feature))
  )
  entries
}

// A first name is fixed by its feature and the fonts.
pub proof fn entries_are_shared(a: [Entry], of_a: Atlas, b: [Entry], of_b: Atlas) {
  require identical(of_a.fonts, of_b.fonts), is_permutation(of_a.features, of_b.features)
  require every entry in a { entry.sheet is none and is_from(entry, of_a) }
  require every entry in b { entry.sheet is none and is_from(entry, of_b) }
  require every feature in of_b.features {
    any entry in b { identical(entry.feature, feature) }
  }

  claim every entry in a {
    any other in b { identical(entry, other) }
  }

  // The search is slow without this halfway point.
  prove every entry in a {
    any other in b { identical(entry.feature, other.feature) }
  }
}

// The same entries can be ranked in only one way.
pub proof fn ranking_is_unique(a: [Entry], b: [Entry]) {
  require is_ranked(a), is_ranked(b)
  require every entry in a {
    any other in b { identical(entry, other) }
  }

  require every entry in b {
    any other in a { identical(entry, other) }
  }

  claim identical(a, b)

  same_members_sorted(a, b, (x, y) => x.standing().outranks(y.standing()))
}
