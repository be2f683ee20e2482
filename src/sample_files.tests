// Writes feature files for tests. The keys that tests give wrong values hold JSON as it's written.
import json

pub type Pair = (Int, Int)

pub type Site = point(Pair, radius: Int) | road(List<Pair>) | area(List<List<Pair>>)

pub data Feature {
  id: Text,
  label: Text,
  site: Site,
  priority: Int = 5,
  font: Text = "f",
  repeat: Text? = none,
}

pub data Font { height: Int = 400, default_width: Int = 200, widths: List<(Text, Int)> = [] }

// Its sheets are 8,000 high, and the font "f" is always there.
pub data County {
  features: List<Feature>,
  columns: Int = 1,
  rows: Int = 1,
  sheet_width: Int = 10_000,
  max_labels: Text? = none,
  font: Font = Font {},
  other_fonts: List<(Text, Font)> = [],
}

pub fn town(id: Str, label: Str, priority: Int, at: Pair, radius: Int = 50) -> Feature {
  Feature { id, label, priority, site: :point(at, radius) }
}

pub fn road(label: Str, vertices: [Pair], repeat: Str? = none) -> Feature {
  Feature { id: "r", label, site: :road(vertices), repeat }
}

pub fn lake(label: Str, rings: [List<Pair>], repeat: Str? = none) -> Feature {
  Feature { id: "a", label, site: :area(rings), repeat }
}

pub fn box(left: Int, top: Int, right: Int, bottom: Int) -> List<Pair> {
  [(left, top), (right, top), (right, bottom), (left, bottom)]
}

pub fn County.file(self) -> Text {
  grid = object([
    member("columns", "{@columns}"),
    member("rows", "{@rows}"),
    member("sheet_width", "{@sheet_width}"),
    member("sheet_height", "8000"),
  ])
  fonts = [member("f", @font.json())].list()
    + @other_fonts.map(((name, font)) => member(name, font.json()))
  var members: List<Text> = [member("grid", grid), member("fonts", object(fonts))]
  if @max_labels is some(given) { members.push(member("max_labels", given)) }
  members.push(member("features", "[{@features.map(it => it.json()).join(", ")}]"))
  object(members)
}

fn Font.json(self) -> Text {
  object([
    member("height", "{@height}"),
    member("default_width", "{@default_width}"),
    member("widths", object(@widths.map(((characters, width)) => member(characters, "{width}")))),
  ])
}

fn Feature.json(self) -> Text {
  var members: List<Text> = [
    member("id", json.encode(@id)),
    member("label", json.encode(@label)),
    member("priority", "{@priority}"),
    member("font", json.encode(@font)),
  ]
  match @site {
    :point(at, radius) =>
      members.extend([member("point", json.encode(at)), member("radius", "{radius}")])
    :road(vertices) => members.push(member("road", json.encode(vertices)))
    :area(rings) => members.push(member("area", json.encode(rings)))
  }

  if @repeat is some(given) { members.push(member("repeat", given)) }
  object(members)
}

fn member(key: Text, value: Str) -> Text { "{json.encode(key)}: {value}" }

// Each member has a line of its own, since a refusal may give a line and a column.
fn object(members: [Text]) -> Text { "\{\n{members.join(",\n")}\n}" }
