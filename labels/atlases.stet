// What the user gives, and the order of importance that follows from it.
import ./entries { Entry }
import ./features { Feature }
import ./fonts { Font, Length }
import ./grids { Grid }

pub data Atlas {
  grid: Grid,
  gap: Length = 0,  // the least space between two labels
  fonts: Map<Text, Font>,
  features: List<Feature>,
}

pub type AtlasError = duplicate_id(Text) | unknown_font(id: Text, font: Text)

AtlasError is Shown {
  fn text(self) -> Text {
    match self {
      :duplicate_id(id) => "two features have the id \"{id}\""
      :unknown_font(id, font) => "feature \"{id}\": there's no font \"{font}\""
    }
  }
}

// Ids break ties, and are unique, so the order in which features were listed doesn't matter.
pub fn outranks(a: Feature, b: Feature) -> Bool {
  a.priority > b.priority or (a.priority == b.priority and a.id < b.id)
}

// Returns the features with their fonts, from the most important to the least.
pub fn ranked_entries(atlas: Atlas) -> List<Entry> fails AtlasError {
  claim if succeeds { result.size == atlas.features.size }
  claim if succeeds {
    every feature in atlas.features {
      any entry in result { identical(entry.feature, feature) }
    }
  }

  claim if succeeds {
    every rank, entry in result {
      every earlier in result[..rank] { earlier.feature.priority >= entry.feature.priority }
    }
  }

  var fonts = Map<Text, Frozen<Font>>()
  for name, font in atlas.fonts { fonts[name] = Frozen.of(font) }

  var entries = List<Entry>(), ids = Set<Text>()
  for at, feature in atlas.features {
    invariant entries.size == at
    invariant every i in 0..at { identical(entries[i].feature, atlas.features[i]) }

    if not ids.add(feature.id) { fail :duplicate_id(feature.id) }
    font = fonts.get(feature.font) else fail :unknown_font(feature.id, feature.font)
    entries.push(Entry { feature, font })
  }

  entries.sort_with((a, b) => outranks(a.feature, b.feature))
  entries
}
