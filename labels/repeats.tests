import ./features { Feature, Repeat, Site }
import ./fonts { Font }
import ./sample_sites { area_of, box, road_through }

const grid = Grid { columns: 3, rows: 3, sheet_width: 100, sheet_height: 100 }

fn first_name(id: Str, priority: Int, take site: Site, repeat: Repeat? = Repeat {}) -> Entry {
  feature = Feature { id, label: "A1", priority, font: "", site, repeat }
  Entry(feature, Frozen.of(Font { height: 10, default_width: 6 }))
}

// A repeat is written with its column and row.
fn lineup(take firsts: List<Entry>) -> Text {
  with_repeats(firsts, grid)
    .map(entry => match entry.sheet {
      none => entry.feature.id
      some(frame) => "{entry.feature.id}{frame.right / 100}{frame.bottom / 100}"
    })
    .join(" ")
}

test "a feature has a repeat on each sheet that it's on, even at an edge, row by row" {
  road = road_through([(250, -500), (250, 150), (200, 150), (50, 150), (50, 200)])
  expect lineup([first_name("r", 0, road)]) == "r r31 r12 r22 r32 r13"
  expect lineup([first_name("a", 0, area_of([box(-50, -50, 350, 350), box(90, 90, 210, 210)]))])
    == "a a11 a21 a31 a12 a32 a13 a23 a33"
  expect lineup([first_name("a", 0, area_of([box(400, 400, 500, 500)]))]) == "a"
}

test "a repeat ranks by its own priority, after the first names that tie with it, and then by id" {
  site = road_through([(50, 50), (150, 50)])
  firsts: List<Entry> = [
    first_name("z", 5, site, Repeat { priority: 3 }),
    first_name("y", 4, site),
    first_name("a", 3, site),
    first_name("zz", 3, site, none),
    first_name("b", 2, site, none),
  ]
  expect lineup(firsts) == "z y y11 y21 a zz a11 a21 z11 z21 b"
}
