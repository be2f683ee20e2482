// These tests run the real main on a simulated machine.
import json { Json }
import server/scenarios { CommandResult, run_command }
import ./sample_files { County, Feature, Font, box, lake, road, town }

const two_sheets: Str = embed "../test/two_sheets.json"
const four_sheets: Str = embed "../test/four_sheets.json"
const readme: Str = embed "../README.md"
const readme_map: Str = embed "../demo/ely.json"

fn with_tool(scene: fn()) {
  scenarios.run(main, autostart: false, files: [("map.json", two_sheets)], scene)
}

fn refused(message: Str) -> CommandResult {
  CommandResult { exit_code: 2, stderr: "maplabel: {message}\n" }
}

fn run_place(county: County, sheets: Str = "") -> CommandResult {
  run_command("place - {sheets}", input: county.file())
}

fn picture_of(county: County, sheet: Str = "") -> Text {
  run_command("preview - {sheet}", input: county.file()).stdout
}

data LeftOffRecord is Json { id: Text, reason: Text, by: List<Text>? }

// Returns a line for each sheet, with each label's first corner and each reason. A repeat has a +.
fn summary(county: County, sheets: Str = "") -> List<Text> {
  printed = run_place(county, sheets).stdout
  printed.lines().map(line => {
    sheet = json.parse(line)
    var words = List<Text>()
    for label in sheet.at("labels").items() {
      mark = if label.at("repeat").opt_bool() == true { "+" } else { "" }
      corner = label.at("pieces").item(0).at("corner")
      words.push("{label.at("id").text()}{mark}@{corner.item(0).int()},{corner.item(1).int()}")
    }

    for listed in sheet.at("left_off").items() {
      LeftOffRecord { id, reason, by } = listed.decode<LeftOffRecord>()
      words.push(if by is some(ids) { "{id}:{reason}({ids.join(",")})" } else { "{id}:{reason}" })
    }

    words.join(" ")
  })
}

data PieceRecord is Json { text: Text?, corner: [Int; 2], along: [Int; 2], down: [Int; 2] }

// Returns the pieces of all the labels on a map of one sheet.
fn pieces_of(county: County) -> List<PieceRecord> {
  sheet = json.parse(run_place(county).stdout)
  var pieces = List<PieceRecord>()
  for label in sheet.at("labels").items() {
    pieces.append(label.at("pieces").decode<List<PieceRecord>>())
  }

  pieces
}

// The maps that several tests share, and what's printed for them.

fn row_of(columns: Int, features: [Feature], max_labels: Str? = none) -> County {
  County { columns, features, max_labels }
}

fn mill_lane(from: Int, to: Int, repeat: Str? = `{}`) -> Feature {
  road("Mill Lane", [(from, 4000), (to, 4000)], repeat)
}

fn ely(priority: Int) -> Feature { town("v", "Ely", priority, (4500, 4200), radius: 0) }

fn three_towns() -> List<Feature> {
  [
    town("a", "Ely", 9, (1000, 1000)),
    town("b", "Bath", 7, (4000, 1000)),
    town("c", "Wells", 5, (7000, 1000)),
  ]
}

const thinned_sheet = `{"column":1,"row":1,"frame":[0,0,10000,8000],"labels":[`
  + `{"id":"a","pieces":[{"text":"Ely","corner":[1117,600],"along":[600,0],"down":[0,400]},`
  + `{"corner":[950,950],"along":[100,0],"down":[0,100]}]},`
  + `{"id":"b","pieces":[{"text":"Bath","corner":[4117,600],"along":[800,0],"down":[0,400]},`
  + `{"corner":[3950,950],"along":[100,0],"down":[0,100]}]}],`
  + `"left_off":[{"id":"c","reason":"sheet_full"}]}`
  + "\n"

const ring_for_wells =
  "<g fill='none' stroke='#d0604c'><circle cx='7000' cy='1000' r='50' stroke-width='20'/>\n</g>"

const crossing =
  `{"id":"city","pieces":[{"text":"R&D","corner":[94,10],"along":[18,0],"down":[0,10]},`
    + `{"corner":[88,18],"along":[4,0],"down":[0,4]}]}`

const first_sheet = `{"column":1,"row":1,"frame":[0,0,100,50],"labels":[`
  + crossing
  + `],"left_off":[`
  + `{"id":"suburb","reason":"blocked","by":["city"]},`
  + `{"id":"lane","reason":"road_too_short"},`
  + `{"id":"mill","reason":"unknown_character","character":"?"},`
  + `{"id":"pond","reason":"area_too_small"},`
  + `{"id":"road","reason":"elsewhere"}]}`
  + "\n"

const second_sheet = `{"column":2,"row":1,"frame":[100,0,200,50],"labels":[`
  + crossing
  + `,`
  + `{"id":"road","pieces":[{"text":"D","corner":[137,35],"along":[6,0],"down":[0,10]}]}],`
  + `"left_off":[]}`
  + "\n"

test "place prints the sheets that are named, or all of them" with scenarios {
  with_tool(() => {
    expect run_command("place map.json") == CommandResult { stdout: first_sheet + second_sheet }
    expect run_command("place map.json 2,1 1,1")
      == CommandResult { stdout: second_sheet + first_sheet }
    expect run_command("place - 2,1", input: two_sheets) == CommandResult { stdout: second_sheet }
  })
}

test "the README shows its example's file, and all that place prints for it" with scenarios {
  with_tool(() => {
    for shown in [readme_map, run_command("place -", input: readme_map).stdout] {
      expect readme.contains("```json\n{shown}```")
    }
  })
}

test "place goes row by row, and prints a turned letter and everything that's in a label's way"
    with scenarios {
  with_tool(() => {
    printed = run_command("place -", input: four_sheets).stdout
    [first, second, third, last] = printed.lines() else panic("there are four sheets")
    expect first.starts_with(`{"column":1,"row":1,`) and second.starts_with(`{"column":2,"row":1,`)
    expect third.starts_with(`{"column":1,"row":2,`)
    expect last
      == `{"column":2,"row":2,"frame":[100,100,200,200],"labels":[`
        + `{"id":"road","pieces":[{"text":"R","corner":[133,151],"along":[6,-8],"down":[8,6]}]},`
        + `{"id":"lake","pieces":[{"text":"L","corner":[120,110],"along":[10,0],"down":[0,10]}]},`
        + `{"id":"town","pieces":[{"text":"T","corner":[184,180],"along":[10,0],"down":[0,10]},`
        + `{"corner":[178,188],"along":[4,0],"down":[0,4]}]},`
        + `{"id":"farm","pieces":[{"text":"F","corner":[158,190],"along":[10,0],"down":[0,10]}]}],`
        + `"left_off":[{"id":"lane","reason":"blocked","by":["town","farm"]}]}`
  })
}

test "a name that would cross the map's edge is off the map, and a blank one has no text"
    with scenarios {
  with_tool(() => {
    features: List<Feature> = [
      Feature { ..road("Mill Lane", [(-90_000, 1000), (300, 1000)]), priority: 3 },
      Feature { ..lake("Mill Lane", [box(-90_000, -90_000, 300, 300)]), priority: 2 },
      Feature {
        ..road("Mill Lane", [(1000, 1000), (2100, 1000), (1000, 1100)]),
        id: "w",
        priority: 1,
      },
      town("p", " ", 0, (500, 500), radius: 0),
    ]
    expect run_place(County { features, font: Font { default_width: 210 } }).stdout
      == `{"column":1,"row":1,"frame":[0,0,10000,8000],"labels":[],"left_off":[`
        + `{"id":"r","reason":"off_map"},{"id":"a","reason":"off_map"},`
        + `{"id":"w","reason":"road_too_winding"},{"id":"p","reason":"no_text"}]}`
        + "\n"
  })
}

test "a mistake prints nothing but its message" with scenarios {
  with_tool(() => {
    expect run_command("place x") == refused(`"x": no such file or folder`)
    expect run_command("place map.json 1,1 1,2")
      == refused("there's no sheet 1,2: they go from 1,1 to 2,1")
    expect run_command("place map.json B1").stderr.contains("must be COLUMN,ROW")
    expect run_command("place -", input: two_sheets.replace("suburb", "city"))
      == refused(`two features have the id "city"`)
    expect run_command("place -", input: two_sheets.replace(`"road":`, `"area":`)).exit_code == 2
  })
}

test "a preview draws a crossing label on both sheets, one sheet's width apart" with scenarios {
  with_tool(() => {
    matrix = "matrix(0.10000 0.00000 0.00000 0.10000"
    first = run_command("preview map.json 1,1").stdout
    expect first.contains("{matrix} 94 10)") and first.contains(">R&amp;D</text>")
    expect run_command("preview map.json 2,1").stdout.contains("{matrix} -6 10)")
    expect run_command("preview map.json").stdout.count("<text") == 2
    expect run_command("preview map.json 3,1")
      == refused("there's no sheet 3,1: they go from 1,1 to 2,1")
  })
}

test "a preview draws letters, dots, roads and islands from the sheet's own corner" with scenarios {
  with_tool(() => {
    picture = run_command("preview - 2,2", input: four_sheets).stdout
    expect picture.contains("matrix(0.06000 -0.08000 0.08000 0.06000 33 51)")
    expect picture.contains("<circle cx='80' cy='90' r='2'/>")
    expect picture.contains("d='M10 90 70 10'")
    expect picture.contains("d='M0 10 30 10 30 20 0 20ZM0 10 20 10 20 20 0 20Z'")
  })
}

test "a preview rings the towns that were dropped, and not one that's labeled next door"
    with scenarios {
  with_tool(() => {
    expect run_command("preview map.json 1,1").stdout.count("stroke-width='0.5'") == 2
    moved = two_sheets.replace(`"R?"`, `"R"`).replace("[10, 20]", "[99, 32]")
    expect run_command("place - 1,1", input: moved).stdout.contains(`"mill","reason":"elsewhere"`)
    expect run_command("preview - 1,1", input: moved).stdout.count("stroke-width='0.5'") == 1
  })
}

test "a repeat that isn't allowed is refused, with what's wrong" with scenarios {
  with_tool(() => {
    expect run_place(row_of(3, [Feature { ..ely(3), repeat: `{}` }]), "1,1")
      == refused(`feature "v": only a road or an area can repeat`)
    expect run_place(row_of(3, [mill_lane(0, 30_000, `{"priority": 6}`)]), "1,1")
      == refused(`feature "r": a repeat's priority can't be higher than the feature's`)
    for repeat in [`{"apart": -1}`, `{"apart": 1000001}`] {
      expect run_place(row_of(3, [mill_lane(0, 30_000, repeat)]), "1,1")
        == refused(`"features[0].repeat.apart": must be 0 to 1000000`)
    }

    expect run_place(row_of(3, [mill_lane(0, 30_000, `{"every": 2}`)]), "1,1")
      == refused(`"features[0].repeat": line 23: the name at column 12 isn't allowed here`)
    expect run_place(row_of(100_001, [mill_lane(0, 30_000)]), "1,1")
      == refused(`feature "r": a name can't repeat on a grid of more than 100,000 sheets`)
    expect run_place(row_of(100_000, [mill_lane(0, 30_000, `{"priority": 5}`)]), "1,1").exit_code
      == 0
  })
}

test "a road that repeats is named on each of its sheets" with scenarios {
  with_tool(() => {
    lane = mill_lane(0, 30_000)
    expect summary(row_of(3, [lane])) == ["r+@4100,3800", "r@14100,3800", "r+@24100,3800"]
    expect summary(row_of(3, [Feature { ..lane, repeat: none }]))
      == ["r:elsewhere", "r@14100,3800", "r:elsewhere"]
    expect summary(row_of(2, [mill_lane(0, 20_000)]))
      == ["r@9100,3800 r+@4100,3800", "r@9100,3800 r+@14100,3800"]

    expect run_place(row_of(3, [lane]), "1,1").stdout
      .contains(`[{"id":"r","repeat":true,"pieces":[`)
    expect not run_place(row_of(3, [lane]), "2,1").stdout.contains("repeat")
    expect picture_of(row_of(3, [lane])).count(">M</text>") == 3
    expect picture_of(row_of(3, [lane]), "3,1").contains(" 4100 3800)")
  })
}

test "a repeat competes at its own priority, and after a first name that ties" with scenarios {
  with_tool(() => {
    lane = mill_lane(0, 30_000)
    expect summary(row_of(3, [lane, ely(3)]), "1,1") == ["r+@4100,3800 v@4567,4200"]
    expect summary(row_of(3, [lane, ely(5)]), "1,1") == ["v@4567,3800 r+@5300,3800"]
    expect summary(row_of(3, [mill_lane(0, 30_000, `{"priority": 1}`), ely(3)]), "1,1")
      == ["v@4567,3800 r+@5300,3800"]
  })
}

test "repeats keep apart from a first name that's cut, or are blocked by it" with scenarios {
  with_tool(() => {
    expect summary(row_of(2, [mill_lane(0, 20_000, `{"apart": 6000}`)]))
      == ["r@9100,3800 r+@1300,3800", "r@9100,3800 r+@16900,3800"]
    expect summary(row_of(2, [mill_lane(0, 20_000, `{"apart": 8000}`)]))
      == ["r@9100,3800 r:blocked(r)", "r@9100,3800 r:blocked(r)"]
  })
}

test "repeats keep apart from each other, even on a sheet that's made alone" with scenarios {
  with_tool(() => {
    lane = mill_lane(0, 50_000, `{"apart": 9000}`)
    expect summary(row_of(5, [lane]))
      == ["r+@4100,3800", "r:blocked(r)", "r@24100,3800", "r+@34900,3800", "r+@45700,3800"]
    expect summary(row_of(5, [lane]), "5,1") == ["r+@45700,3800"]
  })
}

test "a sheet may have no room for a repeat, and a name that fits nowhere has none" with scenarios {
  with_tool(() => {
    expect summary(row_of(3, [mill_lane(0, 11_000)])) == ["r@4600,3800", "r:no_room_on_sheet", ""]
    expect summary(row_of(3, [mill_lane(9500, 10_500)]))
      == ["r:road_too_short", "r:road_too_short", ""]
  })
}

test "a lake that repeats is named on each of its sheets" with scenarios {
  with_tool(() => {
    mere = lake("Black Mere", [box(1000, 1000, 29_000, 7000)], `{}`)
    expect summary(row_of(3, [mere])) == ["a+@4500,3800", "a@14000,3800", "a+@23500,3800"]
  })
}

test "a limit keeps a sheet's most important names, and a preview rings the rest" with scenarios {
  with_tool(() => {
    county = row_of(1, three_towns(), "2")
    expect run_place(county) == CommandResult { stdout: thinned_sheet }
    expect picture_of(county, "1,1").contains(ring_for_wells)

    all = "a@1117,600 b@4117,600 c@7117,600"
    expect summary(row_of(1, three_towns(), max_labels: "3")) == [all]
    expect summary(row_of(1, three_towns())) == [all]
  })
}

test "under a limit, a tie goes by id and not by the order of the file" with scenarios {
  with_tool(() => {
    tied = [
      town("c", "Wells", 5, (7000, 1000)),
      town("b", "Bath", 5, (4000, 1000)),
      town("a", "Ely", 5, (1000, 1000)),
    ]
    expect run_place(row_of(1, tied, "2")).stdout == thinned_sheet
  })
}

test "the limit is for each sheet, so the whole map may have more" with scenarios {
  with_tool(() => {
    towns = three_towns() + [town("d", "Rye", 1, (15_000, 4000))]
    county = row_of(2, towns, "2")
    expect run_place(county, "1,1").stdout == thinned_sheet
    expect summary(county, "2,1") == ["d@15117,3600"]

    picture = picture_of(county)
    expect picture.count("<text") == 3 and picture.contains(ring_for_wells)
  })
}

test "on a full sheet, a name that's blocked or blank keeps its reason" with scenarios {
  with_tool(() => {
    towns = three_towns() + [
      town("e", "Ash", 8, (1000, 1000)),
      town("f", "Ash", 2, (1000, 1000)),
      town("g", "", 1, (1000, 5000)),
    ]
    expect summary(row_of(1, towns, max_labels: "2"))
      == ["a@1117,600 b@4117,600 e:blocked(a) c:sheet_full f:blocked(a) g:no_text"]
  })
}

test "a repeat counts toward the limit, and can be left off for it" with scenarios {
  with_tool(() => {
    for (repeat, first_sheet_has) in [
      (`{}`, "a@1117,600 r+@4100,3800 b:sheet_full"),
      (`{"priority": 1}`, "a@1117,600 b@4117,600 r:sheet_full"),
    ] {
      lane = Feature { ..mill_lane(0, 30_000, repeat), priority: 8 }
      expect summary(row_of(3, three_towns()[..2] + [lane], max_labels: "2"))
        == [first_sheet_has, "r@14100,3800", "r+@24100,3800"]
    }
  })
}

test "a limit is a whole number from 1 to 1,000,000" with scenarios {
  with_tool(() => {
    for given in ["0", "-1", "1000001", "2.5", `"2"`, "null", "true", "[2]", "1e30"] {
      ended = run_place(row_of(1, three_towns(), given))
      expect ended.exit_code == 2 and ended.stdout == "" and ended.stderr.contains("max_labels")
    }

    expect summary(row_of(1, three_towns(), max_labels: "1"))
      == ["a@1117,600 b:sheet_full c:sheet_full"]
    expect summary(row_of(1, three_towns(), max_labels: "1000000"))
      == summary(row_of(1, three_towns()))
  })
}

test "a road with a small overshoot has its letters in order" with scenarios {
  with_tool(() => {
    eastward = [(1000, 4000), (4200, 4000), (4050, 4000), (9000, 4000)].list()
    for vertices in [eastward, eastward.reversed()] {
      font = Font { widths: [("Iil", 100)] }
      pieces = pieces_of(County { features: [road("Ilford Road", vertices)], font })
      expect pieces.filter_map(it => it.text).join("") == "Ilford Road"
      expect pieces.all(it => it.along[1] == 0)
      for i in 1..pieces.size {
        expect pieces[i].corner[0] >= pieces[i - 1].corner[0] + pieces[i - 1].along[0]
      }
    }
  })
}

test "a name that's padded with spaces is placed as if it weren't" with scenarios {
  with_tool(() => {
    features = [
      town("a", "Ely".pad_end(30), 5, (9000, 1000)),
      road("Mill Lane".pad_end(30), [(1000, 4000), (6000, 4000)]),
    ]
    expect summary(row_of(1, features)) == ["a@9117,600 r@2600,3800"]
    pieces = pieces_of(row_of(1, features))
    expect pieces[0].along == [600, 0]
    expect pieces.filter_map(it => it.text) == ["Ely", "M", "i", "l", "l", " ", "L", "a", "n", "e"]
  })
}

test "an area's padded name breaks where it would, and only spaces are no text" with scenarios {
  with_tool(() => {
    mere = lake("  Black Mere   ", [box(1000, 1000, 2400, 3000)])
    pieces = pieces_of(row_of(1, [mere]))
    expect pieces.filter_map(it => it.text) == ["Black", "Mere"]
    expect pieces.map(it => it.corner) == [[1200, 1500], [1300, 1900]]
    expect summary(row_of(1, [Feature { ..mere, label: "   " }])) == ["a:no_text"]
  })
}

test "a long name is placed on a winding road's one straight" with scenarios {
  with_tool(() => {
    zigzag = List.filled_by(81, i => (12_800 + 600 * i, 1000 + 2400 * (i % 2)))
    avenue = road(
      "Avenida Presidente Juscelino Kubitschek de Oliveira",
      [(1000, 6300), (1600, 1000)].list() + zigzag,
    )
    pieces = pieces_of(County { features: [avenue], sheet_width: 100_000 })
    expect pieces.size == 51
    expect pieces.all(it => it.along == [200, 0] and it.corner[1] == 800)
    expect pieces.all(it => 1600 <= it.corner[0] <= 12_600)
  })
}

test "a preview keeps a direction mark, and replaces what XML can't hold" with scenarios {
  with_tool(() => {
    for (mark, shown) in [
      ("\u{200e}", "\u{200e}"),
      ("\u{200f}", "\u{200f}"),
      ("\u{61c}", "\u{61c}"),
      ("\u{202a}", "\u{202a}"),
      ("\u{2066}", "\u{2066}"),
      ("\u{1}", "\u{fffd}"),
      ("\u{ffff}", "\u{fffd}"),
    ] {
      county = County {
        features: [town("a", "Ely{mark}", 5, (1000, 1000))],
        font: Font { widths: [(mark, 0)] },
      }

      expect picture_of(county).contains(">Ely{shown}</text>")
    }
  })
}

test "a lake is too small if it's given as two tiles, or if its ring is given twice"
    with scenarios {
  with_tool(() => {
    square = box(1000, 1000, 4000, 4000)
    expect summary(row_of(1, [lake("Windermere", [square])])) == ["a@1500,2300"]
    for rings in [[box(1000, 1000, 2500, 4000), box(2500, 1000, 4000, 4000)], [square, square]] {
      expect summary(row_of(1, [lake("Windermere", rings)])) == ["a:area_too_small"]
    }
  })
}

test "a name doesn't run across the start of a loop" with scenarios {
  with_tool(() => {
    bends = [(4500, 4000), (4500, 5000), (3500, 4500), (2500, 5500), (1500, 5000), (1500, 4000)]
    mid_straight = [(3000, 4000)].list()
    expect summary(row_of(1, [road("Mill Lane", mid_straight + bends + mid_straight)]))
      == ["r:road_too_winding"]

    pieces = pieces_of(row_of(1, [road("Mill Lane", bends.list() + mid_straight + bends[..1])]))
    expect pieces.size == 9 and pieces.all(it => it.along == [200, 0] and it.corner[1] == 3800)
  })
}

test "a road along a sheet edge doesn't repeat" with scenarios {
  with_tool(() => {
    lane = road("Mill Lane", [(10_000, 0), (10_000, 24_000)], `{}`)
    (unnamed, named) = ("r:no_room_on_sheet", "r@9800,12900 r:no_room_on_sheet")
    expect summary(County { features: [lane], columns: 2, rows: 3 })
      == [unnamed, unnamed, named, named, unnamed, unnamed]
  })
}

test "a first name that's cut can fill both of its sheets, and leave no room for a repeat"
    with scenarios {
  with_tool(() => {
    expect summary(row_of(2, [mill_lane(0, 20_000)], max_labels: "1"))
      == ["r@9100,3800 r:sheet_full", "r@9100,3800 r:sheet_full"]
  })
}

test "a road's letters run from left to right, each with its accent" with scenarios {
  with_tool(() => {
    for letters in [["\u{5d4}", "\u{5e8}", "\u{5e6}", "\u{5dc}"], ["C", "a", "f", "e\u{301}"]] {
      pieces = pieces_of(County {
        features: [road(letters.join(""), [(1000, 4000), (9000, 4000)])],
        font: Font { widths: [("\u{301}", 0)] },
      })

      expect pieces.filter_map(it => it.text).join("|") == letters.join("|")
      expect pieces.map(it => it.corner) == [[4600, 3800], [4800, 3800], [5000, 3800], [5200, 3800]]
    }
  })
}

// A feature that's on more than four sheets is surveyed, and a smaller one isn't.
test "a sheet has the same repeats whether its features are on four sheets or five" with scenarios {
  with_tool(() => {
    for columns in [4, 5] {
      lane = road("Mill Lane", [(0, 1000), (10_000 * columns, 1000)], `{}`)
      mere = lake("Black Mere", [box(1000, 3000, 10_000 * columns - 1000, 7000)], `{}`)
      expect summary(row_of(columns, [lane, mere]), "1,1") == ["a+@4500,4800 r+@4100,800"]
    }
  })
}

test "a road that has other places can be blocked while one of its straights is free"
    with scenarios {
  with_tool(() => {
    cover = Feature { ..lake("A", [box(0, 3000, 82_000, 5000)]), priority: 6, font: "huge" }
    winding = List.filled_by(601, i => (81_000 + 300 * i, 4000 + 900 * (i % 2)))
      + List.filled_by(100, i => (263_800 + 300 * i, 4000 + 900 * (i % 2)))
    for (vertices, answer) in [
      ([(1000, 4000)].list() + winding, "a@0,3000 r:blocked(a)"),
      (winding, "a@0,3000 r@261455,3800"),
    ] {
      county = County {
        features: [road("Mill Lane", vertices), cover],
        sheet_width: 300_000,
        other_fonts: [("huge", Font { height: 2000, default_width: 82_000 })],
      }

      expect summary(county) == [answer]
    }
  })
}

test "an area with no ring or a short one, an unknown font and too large a map are refused"
    with scenarios {
  with_tool(() => {
    expect run_place(row_of(1, [lake("Tarn", [])]))
      == refused(`"features[0].area": needs at least 1 ring`)
    expect run_place(row_of(1, [lake("Tarn", [[(0, 0), (1000, 1000)]])]))
      == refused(`"features[0].area[0]": needs at least 3 vertices`)
    expect run_place(row_of(1, [Feature { ..ely(5), id: "a", font: "bold" }]))
      == refused(`feature "a": there's no font "bold"`)
    expect run_place(County { features: [], rows: 125_000_001 })
      == refused("the map is over 1,000,000,000,000 units across")
    expect run_place(County { features: [], rows: 125_000_000 }, "1,125000000").stdout
      == `{"column":1,"row":125000000,"frame":[0,999999992000,10000,1000000000000],`
        + `"labels":[],"left_off":[]}`
        + "\n"
  })
}
