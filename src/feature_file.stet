// Reads a feature file, which is JSON. README.md describes it.
import json { Json }
import labels {
  Atlas, Coordinate, Extent, Feature, Font, Grid, Height, Length, MaxLabels, Repeat, Site, Vertex,
}

pub data InvalidFile { message: Text }

data File {
  grid: FileGrid,
  gap: Length = 0,
  max_labels: MaxLabels?,
  fonts: Map<Text, FileFont>,
  features: List<FileFeature>,
}

File is Json { null_is_none = false }

data FileGrid is Json { columns: Extent, rows: Extent, sheet_width: Extent, sheet_height: Extent }

// Each key of `widths` lists the characters that have that width.
data FileFont is Json { height: Height, widths: Map<Text, Length> = Map(), default_width: Length? }

type Pair = (Coordinate, Coordinate)
type Line = List<Pair> where it.size >= 2, "needs at least 2 vertices"
type Ring = List<Pair> where it.size >= 3, "needs at least 3 vertices"
type Rings = List<Ring> where it.size >= 1, "needs at least 1 ring"

data FileFeature is Json {
  id: Text,
  label: Text,
  priority: Int,
  font: Text,
  point: Pair?,
  radius: Length?,
  road: Line?,
  area: Rings?,
  repeat: FileRepeat??,  // This tells a null, which is refused, from a missing key.
}

data FileRepeat { apart: Length = 0, priority: Int? }

FileRepeat is Json { null_is_none = false }

pub fn parse(source: [u8]) -> Atlas fails InvalidFile {
  file = json.decode_strict<File>(source) catch e { fail InvalidFile { message: "{e}" } }

  var fonts = Map<Text, Font>()
  for name, font in file.fonts { fonts[name] = font_of(name, font) }

  features = file.features.map(feature => Feature {
    id: feature.id,
    label: feature.label,
    priority: feature.priority,
    font: feature.font,
    site: site_of(feature),
    repeat: repeat_of(feature),
  })

  Atlas { grid: grid_of(file.grid), gap: file.gap, max_labels: file.max_labels, fonts, features }
}

fn grid_of(grid: FileGrid) -> Grid {
  FileGrid { columns, rows, sheet_width, sheet_height } = grid
  if columns > labels.max_coordinate / sheet_width or rows > labels.max_coordinate / sheet_height {
    fail InvalidFile {
      message: "the map is over {labels.max_coordinate.with_commas()} units across",
    }
  }

  Grid { columns, rows, sheet_width, sheet_height }
}

fn font_of(name: Str, font: FileFont) -> Font {
  var widths = Map<Char, Length>()
  for characters, width in font.widths {
    for char in characters.chars {
      if widths.get_or_insert(char, width) != width {
        fail InvalidFile { message: "font \"{name}\": '{char}' has two widths" }
      }
    }
  }

  Font { height: font.height, widths, default_width: font.default_width }
}

fn site_of(feature: FileFeature) -> Site {
  match (feature.point, feature.radius, feature.road, feature.area) {
    (some((x, y)), radius, none, none) => :point(Vertex { x, y }, radius else 0)
    (none, none, some(line), none) => :road(vertices(line))
    (none, none, none, some(rings)) => :area(rings.map(ring => vertices(ring)))
    else => fail InvalidFile {
      message: "feature \"{feature.id}\": give one of point, road and area, and a radius only for a point",
    }
  }
}

fn repeat_of(feature: FileFeature) -> Repeat? {
  given = try feature.repeat
  repeat = given else fail InvalidFile { message: "feature \"{feature.id}\": repeat can't be null" }
  Repeat { apart: repeat.apart, priority: repeat.priority }
}

fn vertices(pairs: [Pair]) -> List<Vertex> { pairs.map(((x, y)) => Vertex { x, y }) }
