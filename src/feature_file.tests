import tasks

const sample = """
  \{"grid": \{"columns": 2, "rows": 1, "sheet_width": 100, "sheet_height": 50}, "gap": 1,
   "fonts": \{"f": \{"height": 10, "widths": \{"il": 2, "é": 5}, "default_width": 6}},
   "features": [
    \{"id": "p", "label": "Ely", "priority": 3, "font": "f", "point": [90, 20], "radius": 2},
    \{"id": "r", "label": "A1", "priority": 2, "font": "f", "road": [[0, 40], [90, 40]]},
    \{"id": "a", "label": "Mere", "priority": -1, "font": "f", "area": [[[0, 0], [80, 0], [0, 30]]]}]}
  """

fn refusal(was: Str, now: Str) -> Text {
  _ = parse(sample.replace(was, now)) catch e { return e.message }
  "accepted"
}

test "every part of a file is read" {
  atlas = parse(sample)
  expect atlas.grid == Grid { columns: 2, rows: 1, sheet_width: 100, sheet_height: 50 }
  expect atlas.gap == 1
  widths: Map<Char, Length> = Map.of_pairs([('i', 2), ('l', 2), ('é', 5)])
  expect atlas.fonts.get("f") == Font { height: 10, widths, default_width: 6 }
  expect atlas.features[0] == Feature {
    id: "p",
    label: "Ely",
    priority: 3,
    font: "f",
    site: :point(Vertex { x: 90, y: 20 }, 2),
  }

  expect atlas.features[1].site == :road(vertices([(0, 40), (90, 40)]))
  expect atlas.features[2].site == :area([vertices([(0, 0), (80, 0), (0, 30)])])
}

test "a mistake is refused, with its place" {
  expect refusal(`"radius"`, `"radios"`)
    == `"features[0]": line 4: radios isn't allowed here. Did you mean radius?`
  expect refusal("[90, 20]", "[90.5, 20]").starts_with(`"features[0].point[0]"`)
  expect refusal("[90, 20]", "[1000000000001, 20]").starts_with(`"features[0].point[0]"`)
  expect refusal("[0, 40], ", "") == `"features[1].road": needs at least 2 vertices`
  expect refusal(`"é"`, `"éi"`) == `font "f": 'i' has two widths`
  expect refusal(`"columns": 2`, `"columns": 10000000001`)
    == "the map is over 1,000,000,000,000 units across"
  expect refusal(`"road"`, each(`"radius": 1, "road"`, `"point": [1, 1], "road"`))
    == `feature "r": give one of point, road and area, and a radius only for a point`
}

fn repeat_read_from(given: Str) -> Repeat? {
  parse(sample.replace(`"road"`, `"repeat": ` + given + `, "road"`)).features[1].repeat
}

test "a repeat is read, and each of its keys is optional" {
  expect parse(sample).features[1].repeat is none
  expect repeat_read_from(`{}`) == Repeat { apart: 0, priority: none }
  expect repeat_read_from(`{"apart": 1000000, "priority": -4}`)
    == Repeat { apart: 1_000_000, priority: -4 }
}

test "anything else as a repeat is refused" {
  expect repeat_read_from(each("null", "true", "0", "[]", `"yes"`)) fails InvalidFile { .. }
  expect repeat_read_from(
    "\{\"{each("apart", "priority")}\": {each("null", "1.5", `"1"`)}}"
  ) fails InvalidFile { .. }
}

test "a limit is read, and there's none without the key" {
  expect parse(sample).max_labels is none
  given = each(1, 1_000_000)
  expect parse(sample.replace(`"gap": 1`, "\"max_labels\": {given}")).max_labels == given
}

test "a null still means no default width, and no radius" {
  expect refusal(`"default_width": 6`, `"default_width": null`) == "accepted"
  expect refusal(`"radius": 2`, `"radius": null`) == "accepted"
}

test "a damaged file is refused or placed, and never panics or hangs" (position: u16, byte: u8?) {
  var source = copy sample.bytes
  index = Int(position) % source.size
  if byte is some(new) { source[index] = new } else { source.truncate(index) }
  _ = tasks.isolated(limits: tasks.Limits { cpu: :total(1s), memory: 1 << 28 }, () => {
    var placer = labels.Placer(parse(source)) catch _ { return 0 }
    placer.whole_map().labels.size
  })
}
