import ./sample_sites { area_of, box, road_through }

fn town(id: Str, priority: Int, x: Int, y: Int, label: Str = "Ely") -> Feature {
  Feature { id, label, priority, font: "plain", site: :point(Vertex { x, y }, 0) }
}

// A row of sheets so low that a label can only go to the right or the left of its town.
fn strip(take features: List<Feature>) -> Atlas {
  widths: Map<Char, Length> = Map.of_pairs([('E', 10), ('l', 10), ('y', 10)])
  Atlas {
    grid: Grid { columns: 10, rows: 1, sheet_width: 100, sheet_height: 12 },
    fonts: Map.of_pairs([("plain", Font { height: 12, widths })]),
    features,
  }
}

fn named(id: Str, take site: Site) -> Feature {
  Feature { id, label: "Ely", priority: 0, font: "plain", site }
}

fn sheet_alone(atlas: Atlas, column: Int) -> Sheet {
  var placer = Placer(atlas)
  placer.sheet(column, 1) else panic("no such sheet")
}

fn lefts(sheet: Sheet) -> Text {
  sheet.labels.map(label => "{label.id}@{label.shape.bounds.left}").join(" ")
}

test "a label that crosses an edge is the same on both sheets" {
  atlas = strip([town("a", 1, 90, 6)])
  expect lefts(sheet_alone(atlas, 1)) == "a@92"
  expect sheet_alone(atlas, 2).labels == sheet_alone(atlas, 1).labels
  expect sheet_alone(atlas, 3).labels == []
}

test "a label that only reaches an edge isn't on the next sheet" {
  expect sheet_alone(strip([town("a", 1, 68, 6)]), 2).labels == []
}

test "priority decides, and then the id" {
  sheet = sheet_alone(strip([town("c", 1, 50, 6), town("b", 1, 50, 6), town("z", 2, 50, 6)]), 1)
  expect lefts(sheet) == "z@52 b@18"
  expect sheet.left_off == [LeftOff { id: "c", reason: :blocked(["z", "b"]) }]
}

test "a tie nine sheets away moves a label" {
  chain = List.filled_by(24, i => town("t{i.zero_pad(2)}", 0, 960 - 40 * i, 6))
  expect lefts(sheet_alone(strip(chain), 1)) == "t22@82 t23@42"

  pushed = strip([town("a", 0, 1000, 6)].list() + chain)
  expect lefts(sheet_alone(pushed, 1)) == "t21@88 t22@48 t23@8"
}

test "a lake's name keeps off its island, and goes to a part that has room" {
  with_island = named("a", area_of([box(0, 0, 100, 12), box(20, 0, 70, 12)]))
  expect lefts(sheet_alone(strip([with_island]), 1)) == "a@70"

  in_two_parts = named("a", area_of([box(0, 0, 20, 12), box(50, 0, 80, 12)]))
  expect lefts(sheet_alone(strip([in_two_parts]), 1)) == "a@50"
}

test "a lake's or a road's name moves aside for a more important one" {
  lake = named("b", area_of([box(0, 0, 100, 12)]))
  expect lefts(sheet_alone(strip([lake]), 1)) == "b@35"
  expect lefts(sheet_alone(strip([lake, town("a", 1, 48, 6)]), 1)) == "a@50 b@19"

  road = named("b", road_through([(0, 6), (100, 6)]))
  expect lefts(sheet_alone(strip([road]), 1)) == "b@35"
  expect lefts(sheet_alone(strip([road, town("a", 1, 48, 6)]), 1)) == "a@50 b@11"
}

test "a lake's name still moves aside if the lake has a tiny part far away" {
  lake = named("b", area_of([box(0, 0, 100, 12), box(990, 0, 992, 12)]))
  expect lefts(sheet_alone(strip([lake, town("a", 1, 48, 6)]), 1)) == "a@50 b@19"
}

test "each feature on the sheet that has no label there has a reason" {
  atlas = strip([
    town("a", 0, 99, 6),
    town("b", 0, 20, 6, ""),
    town("c", 0, 20, 6, "Eye"),
    town("d", 0, 20, 6, "E".repeat(101)),
    town("e", 0, 101, 6, ""),
  ])
  expect sheet_alone(atlas, 1).left_off == [
    LeftOff { id: "a", reason: :elsewhere },
    LeftOff { id: "b", reason: :misfit(:no_text) },
    LeftOff { id: "c", reason: :misfit(:unknown_character('e')) },
    LeftOff { id: "d", reason: :misfit(:off_map) },
  ]
}

// Returns the columns of the sheets that list a feature that has no label.
fn columns_listing(take site: Site) -> List<Int> {
  atlas = strip([Feature { ..named("a", site), label: "" }])
  List
    .filled_by(10, i => i + 1)
    .filter(column => not sheet_alone(atlas, column).left_off.is_empty())
}

test "a road is listed on each sheet that it's on, and not where it's beyond the map" {
  road = road_through([(50, 6), (50, -20), (350, -20), (350, 6), (500, 6)])
  expect columns_listing(road) == [1, 4, 5, 6]
}

test "an area is listed on a sheet that it surrounds, and not in a hole or between its parts" {
  shore = box(50, -20, 650, 30)
  island = box(250, -10, 450, 20)
  expect columns_listing(area_of([shore, island, box(850, 0, 860, 12)])) == [1, 2, 3, 5, 6, 7, 9]
}

test "an atlas with a repeated id or a missing font is refused" {
  expect Placer(strip([town("a", 1, 0, 0), town("a", 2, 9, 9)])) fails :duplicate_id("a")
  expect Placer(strip([Feature { ..town("a", 1, 0, 0), font: "x" }])) fails :unknown_font("a", "x")
}

fn repeating_road(id: Str, from: Int, to: Int, apart: Length = 0) -> Feature {
  Feature { ..named(id, road_through([(from, 6), (to, 6)])), repeat: Repeat { apart } }
}

// The first name is from 145 to 175. The repeat's one place is from 65 to 95, under the town's
// name.
test "a blocked repeat names its own feature if that's in its way too, and only then" {
  town = town("t", 9, 58, 6)
  expect sheet_alone(strip([town, repeating_road("r", 60, 260, 51)]), 1).left_off
    == [LeftOff { id: "r", reason: :blocked(["t", "r"]) }]
  expect sheet_alone(strip([town, repeating_road("r", 60, 260, 50)]), 1).left_off
    == [LeftOff { id: "r", reason: :blocked(["t"]) }]
}

test "a label that's blocked by two names of one feature gives its id once" {
  lane = Feature { ..named("lane", road_through([(40, 6), (125, 6)])), priority: -1 }
  sheet = sheet_alone(strip([repeating_road("r", 0, 200), lane]), 1)
  expect lefts(sheet) == "r@85 r@35"
  expect sheet.left_off == [LeftOff { id: "lane", reason: :blocked(["r"]) }]
}

// The first name's places start at 67, 79 and 91, and the repeats' at 64 and 100.
test "a blocked first name has repeats, and the whole map only lists it if they all fail" {
  road = repeating_road("r", 58, 130)
  blocked = LeftOff { id: "r", reason: :blocked(["t"]) }
  var placer = Placer(strip([town("t", 9, 93, 6), road]))
  expect lefts(placer.whole_map()) == "t@95 r@64" and placer.whole_map().left_off == []
  expect placer.sheet(1, 1)?.left_off == [] and placer.sheet(2, 1)?.left_off == [blocked]

  placer = Placer(strip([town("t", 9, 91, 6), road]))
  expect lefts(placer.whole_map()) == "t@93" and placer.whole_map().left_off == [blocked]
}

test "repeats are refused by the number of sheets, however they're laid out" {
  lake = Feature { ..named("a", area_of([box(0, 0, 100, 12)])), repeat: Repeat {} }
  (columns, rows, is_accepted) = each(
    (250, 400, true),
    (1, 100_000, true),
    (11, 9091, false),
    (max_coordinate, max_coordinate, false),
  )
  grid = Grid { columns, rows, sheet_width: 1, sheet_height: 1 }
  if is_accepted {
    expect Placer(Atlas { ..strip([lake]), grid }) succeeds
  } else {
    expect Placer(Atlas { ..strip([lake]), grid }) fails :too_many_sheets_to_repeat("a")
  }
}

fn limited(max_labels: MaxLabels, take features: List<Feature>) -> Atlas {
  Atlas { ..strip(features), max_labels }
}

fn crowded_out(id: Str) -> LeftOff { LeftOff { id, reason: :sheet_full } }

test "a label that crosses an edge counts on both sheets" {
  atlas = limited(1, [town("a", 2, 90, 6), town("b", 1, 10, 6), town("c", 1, 160, 6)])
  (first, second) = (sheet_alone(atlas, 1), sheet_alone(atlas, 2))
  expect lefts(first) == "a@92" and first.left_off == [crowded_out("b")]
  expect lefts(second) == "a@92" and second.left_off == [crowded_out("c")]
}

test "a label that would cross onto a full sheet moves, or is left off a sheet that has room" {
  filler = town("a", 2, 160, 6)
  expect lefts(sheet_alone(limited(1, [filler, town("b", 1, 90, 6)]), 1)) == "b@58"

  dotted = Feature { ..town("b", 1, 99, 6), site: :point(Vertex { x: 99, y: 6 }, 2) }
  sheet = sheet_alone(limited(1, [filler, dotted, town("c", 0, 60, 6)]), 1)
  expect lefts(sheet) == "c@62" and sheet.left_off == [crowded_out("b")]
}

test "a label that only reaches an edge needs no room on the next sheet, and takes none" {
  atlas = limited(1, [town("a", 1, 68, 6), town("b", each(0, 2), 160, 6)])
  expect lefts(sheet_alone(atlas, 1)) == "a@70" and lefts(sheet_alone(atlas, 2)) == "b@162"
}

test "a road's name moves off a full sheet, and is kept before a lesser one" {
  road = named("r", road_through([(58, 6), (130, 6)]))
  atlas = limited(1, [town("t", 9, 160, 6), road, town("u", -1, 10, 6)])
  (first, second) = (sheet_alone(atlas, 1), sheet_alone(atlas, 2))
  expect lefts(first) == "r@67" and first.left_off == [crowded_out("u")]
  expect lefts(second) == "t@162" and second.left_off == [LeftOff { id: "r", reason: :elsewhere }]
}

// Every place of the first name crosses onto the second sheet.
test "a first name that's left off for the limit still has repeats" {
  var placer = Placer(limited(1, [town("t", 9, 160, 6), repeating_road("r", 69, 139)]))
  sheet = placer.sheet(1, 1) else panic("no such sheet")
  expect sheet.labels.map(label => label.is_repeat) == [true] and sheet.left_off == []
  expect placer.sheet(2, 1)?.left_off == [crowded_out("r")] and placer.whole_map().left_off == []
}

// Each town is on an edge, so its dot takes all the room on two sheets.
test "a full sheet eight sheets away decides whether a label is kept" {
  chain = List.filled_by(9, i => named("t{i}", :point(Vertex { x: 900 - 100 * i, y: 6 }, 2)))
  expect lefts(sheet_alone(limited(1, chain), 1)) == "t8@98"

  sheet = sheet_alone(limited(1, [town("a", 0, 950, 6)].list() + chain), 1)
  expect sheet.labels == [] and sheet.left_off == [crowded_out("t8")]
}

test "a label may cover a million million sheets" {
  far = max_coordinate
  atlas = Atlas {
    grid: Grid { columns: far, rows: far, sheet_width: 1, sheet_height: 1 },
    max_labels: each(1, 2, 1_000_000),
    fonts: Map.of_pairs([("plain", Font { height: 1_000_000, default_width: 1_000_000 })]),
    features: [town("a", 1, 5_000_000, 5_000_000), town("b", 0, 9_000_000, 5_000_000)],
  }

  var placer = Placer(atlas)
  expect lefts(placer.whole_map()) == "a@5166667 b@9166667"
}

test "there's no sheet outside the grid" {
  var placer = Placer(strip([]))
  expect placer.sheet(11, 1) is none
}

test "a name keeps the spaces inside it, and any other blank at its ends" {
  label = each("E  y", "\tEly\n", "\u{a0}Ely\u{3000}", "\r Ely \t")
  var atlas = strip([town("a", 1, 10, 6, label)])
  atlas.fonts["plain"] = Font { height: 12, default_width: 10 }
  expect sheet_alone(atlas, 1).labels[0].shape.pieces
    == [Piece { mark: :text(label), cell: Cell.upright(12, 0, 10 * label.char_count(), 12) }]
}
