# Map label placer

A library, with a small command, that places the names of points, roads and areas on a map that's
printed as a grid of sheets. Labels go by priority and never overlap. One that crosses an edge is
identical on each sheet that it touches, even if the sheets are made separately. A long road or a
large lake can repeat its name on each of its sheets, and a limit can thin the crowded ones.

The rule is that each label, from the most important down, takes its best position that's still
free. To make one sheet, the library decides only the labels that could affect it, and follows a
chain of conflicts as far as it goes. A file of a million mixed features takes a second or two for
one sheet, and about 20 seconds for all 1,369 of them, in about 1 GB. A sea with a shore of 200,000
vertices takes about 6 seconds to name on 400 sheets, and longer if its edges are many sheets long.
A limit that drops most of the names can make a whole map take several times as long, if it's mostly
areas. One sheet needs memory on the order of the whole map's. To keep to that at the end of a long
chain, it works out the positions of some labels twice.

## The command

    stet build                                               # writes tmp/main
    tmp/main preview demo/valley.json > tmp/valley.svg       # a picture of the whole map
    tmp/main preview demo/valley.json 2,1 > tmp/sheet.svg    # or of column 2, row 1
    tmp/main place demo/valley.json 2,1 3,1                  # a line of JSON for each sheet
    tmp/main place demo/valley.json                          # or for all of them

In a preview, a red ring is a point whose label was dropped. A file named `-` is standard input.
The exit code is 2 for a mistake in the arguments or the file, and 3 if output was lost.

### The feature file

```json
{
  "grid": {"columns": 2, "rows": 1, "sheet_width": 10000, "sheet_height": 8000},
  "gap": 40,
  "max_labels": 60,
  "fonts": {"plain": {"height": 400, "widths": {"il ": 100, "mM": 320}, "default_width": 210}},
  "features": [
    {"id": "t1", "label": "Ely", "priority": 9, "font": "plain", "point": [9700, 2000], "radius": 70},
    {"id": "r1", "label": "Mill Lane", "priority": 5, "font": "plain",
     "road": [[1000, 6000], [4000, 5000], [18000, 5500]], "repeat": {"apart": 3000, "priority": 2}},
    {"id": "a1", "label": "Black Mere", "priority": 7, "font": "plain",
     "area": [[[12000, 3000], [17000, 3500], [16000, 7000], [12500, 6000]]]}
  ]
}
```

- Numbers are whole, and all in one unit of your choice. Choose a fine one, such as a hundredth of a
  millimeter on paper, since turned letters are rounded to it. Coordinates go up to ±10¹², and
  character sizes, radii and the gap up to 10⁶.
- (0, 0) is the top left of sheet 1,1, and y grows downward. Features may run beyond the map.
- Ids are unique. A higher priority is more important, and a tie goes to the id that sorts first,
  byte by byte.
- Spaces (U+0020) at the start or end of a `label` are no part of the name, here or in the library.
- Each key of `widths` lists the characters of that width, and `default_width` covers the rest.
- `radius` keeps room for a point's symbol, and `gap` is the least space between labels. Both
  default to 0.
- `max_labels`, from 1 to 1,000,000, is the most labels that any one sheet has. Without it there's no
  limit. Labels go in their usual order, so the most important are kept. A name with its dot counts as
  one, and so does a repeat. One that crosses an edge counts on each sheet that it touches. A name
  passes over a place that touches a full sheet, and takes its next one. The whole map may have more.
- An area is a list of rings. A ring inside another is a hole, and one beside it is another part.
- A road or an area with `repeat` tries for one more name on each sheet that it's on, unless the
  whole of its first name is there. `apart`, from 0 to 10⁶, is the least space between any two of its
  names, and defaults to 0. `priority` is that of the repeats. It defaults to the feature's own and
  can't be higher, and a first name wins a tie. The grid may have up to 100,000 sheets.

### What `place` prints

Each sheet has its `column`, `row`, `frame` (left, top, right, bottom), `labels` and `left_off`.
A label is a list of straight pieces, in the map's coordinates: a line of text, one letter on a road,
or, with no `text`, a point's symbol. `corner` is a piece's top left, and `along` and `down` are its
sides. A repeat has its feature's id and `"repeat": true`, and is wholly on its sheet.

    {"id":"t1","pieces":[{"text":"Ely","corner":[9837,1600],"along":[520,0],"down":[0,400]},…]}

`left_off` lists each feature that's on the sheet while its label isn't, with a `reason`:

| Reason | Meaning |
|-|-|
| `blocked` | Each place where it fits is taken by a label that outranks it. `by` lists their ids, once each. A repeat's own id is there if one of its feature's names is in the way. |
| `sheet_full` | It has places that are clear of the labels that outrank it, but each touches a sheet that already has `max_labels` of those. That may be a neighboring sheet. |
| `elsewhere` | It's placed, on another sheet, and doesn't repeat. |
| `no_room_on_sheet` | Its repeat has no place on this sheet. |
| `off_map` | The label fits its feature, but only across or beyond the outer edge of the map. |
| `road_too_short`, `road_too_winding`, `area_too_small` | It doesn't fit its own feature, on the map or beyond it. |
| `unknown_character` | The font has no width for `character`. |
| `no_text` | The label is blank. |

A sheet whose repeat can't be placed lists the feature, even if part of its first name shows there.

Reasons are about the places that were tried, which NOTES.md lists. Room between them can be missed,
most often where a label only just fits.

## The library

It's the folder labels/, and labels/labels.stet lists all that it offers. It reads no files. Add it to
a program with `stet add PATH/labels local/labels`.

```stet
import local/labels { Atlas, Feature, Font, Grid, Placer, Vertex }

fn main() {
  town = Feature {
    id: "t1",
    label: "Ely",
    priority: 9,
    font: "plain",
    site: :point(Vertex { x: 9700, y: 2000 }, 70),
  }
  var placer = Placer(Atlas {
    grid: Grid { columns: 2, rows: 1, sheet_width: 10_000, sheet_height: 8000 },
    fonts: Map.of_pairs([("plain", Font { height: 400, default_width: 210 })]),
    features: [town],
  })

  // This prints the same on both sheets.
  for column in [2, 1] {
    sheet = placer.sheet(column, 1) else panic("no such sheet")
    for label in sheet.labels { Console.print("{label.id} starts at {label.shape.bounds.left}") }
  }
}
```

To repeat a name, give its feature `repeat: Repeat { apart: 3000 }`, and read `label.is_repeat`.
`placer.whole_map()` has every repeat, and only lists the features that have no name at all.
To limit each sheet, give the atlas `max_labels: 60`. A name that's lost to it has the reason
`:sheet_full`.

## What's proved, and what's tested

These are proved of the library, for every call that returns. A repeat counts as a label. The whole
map counts as a sheet, except that it has no limit. A label's positions are the places that are
tried for it.

- **Sheets line up.** A label that reaches onto another sheet is on that one too, with the same
  position and shape. That holds even if the sheets are made separately from the same atlas, and
  whatever was asked for before. Every sheet of the grid can be made, and together they tile the map.
- **Labels don't overlap.** No two labels, on the same sheet or different ones, overlap or come
  closer than the gap. No two names of one feature are closer than its `apart`.
- **Priority is respected.** A label takes its first position that's clear of the labels ranked above
  it, and that touches no sheet that they've filled. Labels ranked below it make no difference.
  Ranks go by priority, then first names before repeats, and then by id, row and column, so the order
  of the features doesn't matter.
- **No sheet has more labels than `max_labels`.** A limit that no sheet would exceed anyway moves,
  drops and adds no label.
- **Nothing goes missing silently.** If a feature's point, or any of its road or shore, is on a
  sheet, then the sheet has its label or lists it in `left_off`.
- **Three of the reasons are true.**
  - `elsewhere`: the label is placed, and isn't on this sheet.
  - `blocked`: each of its positions is taken by a label that outranks it and is named in `by`.
    `by` isn't empty, and names nothing that isn't in the way.
  - `sheet_full`: it has positions that are clear of the labels above it, but each of those touches
    a sheet that they've filled.
- **A repeating feature is named or listed on each of its sheets.** Each single sheet that its road
  or shore is on has its whole name, or lists it with a reason other than `elsewhere`. The sheet
  tries for a repeat just when the first name is `blocked`, is `sheet_full`, or is placed but isn't
  wholly on that sheet.
- **The map's edge cuts no text.** A point's symbol may cross it.

Those rely on each position being inside the rectangle that was reserved for its label, which is
checked on every call. So is the rule that **each letter of a road's name lies ahead of the one
before it**: it's proved that no position on a road, for a first name or a repeat, skips that check.

These are only tested:

- Which positions a label has, and their order. That they're beside the point, along the road or
  wholly inside the area, with the right text and size, and that a road's letters keep to their
  angles and don't overlap each other. That the check of their order is itself right.
- That a road or an area with room for its name gets a position, as on a straight with two text
  heights to spare. The proofs would allow any label to be left off as not fitting.
- That spaces around a name change no answer.
- That a label is never taken to clash with another, or to touch a sheet, when it doesn't. It's only
  proved that no real clash or touch is missed.
- That no sheet edge cuts a repeat. It's proved to stay inside the frame that it's given, but not
  that this frame is a single sheet's.
- That a repeat has the positions that its name would have if its sheet were the whole map, and the
  priority that was asked for.
- That an area is listed, or repeated, on a sheet that's wholly inside it.
- That a sheet lists or repeats a feature at most once, and only if the feature is on it. That it
  doesn't list a feature whose whole name it has.
- That `by` has a repeat's own id whenever one of its names is in the way.
- That `left_off` is exactly the same when a sheet is made alone, and under a limit that no sheet
  would exceed.
- That the other reasons are true.
- That a valid atlas is accepted and a wrong `repeat` refused, that placing ends and doesn't panic,
  and all of the command.

The tests compare the library with a plain placer and with separate geometry, on generated maps of
points, roads, and areas with islands and several parts, with and without repeats and limits. The
plain placer gets its positions from the same code, so those have tests of their own. test/large.py
checks the built command, with up to 200,000 features, with repeats on up to 100,000 sheets and with
limits, and test/growth.py that its time goes by the size of a map without repeats or a limit.
test/memory.py checks the memory of one sheet at the end of a chain, and test/preview_text.py a
preview's text for every character.
