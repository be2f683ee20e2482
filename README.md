# Map label placer

This program decides where the names go on a map that's printed as a grid of separate sheets. You
give it your towns, roads and lakes, each with a name and a priority, and the sizes of your
characters. For any sheet, it tells you where each name goes, and why any others were left off.

Each label, from the most important down, takes its best position that's still free, so labels never
overlap. One that crosses a sheet's edge is identical on each sheet that it touches, even if the
sheets are made separately, so the names line up when the sheets are laid together. A long road or a
large lake can repeat its name on each of its sheets, and a limit can thin the crowded ones.

It's a library, with a small command that drives it.

## Try it

The file demo/ely.json is a map of two sheets, with a town, a pond and a road:

```json
{
  "grid": {"columns": 2, "rows": 1, "sheet_width": 10000, "sheet_height": 8000},
  "gap": 40,
  "max_labels": 60,
  "fonts": {"plain": {"height": 400, "widths": {"il ": 100, "mM": 320}, "default_width": 210}},
  "features": [
    {"id": "town", "label": "Ely", "priority": 9, "font": "plain", "point": [9700, 2000], "radius": 70},
    {"id": "pond", "label": "Black Mere", "priority": 7, "font": "plain",
     "area": [[[12000, 3000], [12800, 3000], [12800, 3600], [12000, 3600]]]},
    {"id": "road", "label": "A1", "priority": 5, "font": "plain",
     "road": [[1000, 6000], [15000, 6000]], "repeat": {"apart": 3000, "priority": 2}}
  ]
}
```

From this folder, build the command and place the names:

    stet build
    tmp/main place demo/ely.json

The second command prints one line for each sheet:

```json
{"column":1,"row":1,"frame":[0,0,10000,8000],"labels":[{"id":"town","pieces":[{"text":"Ely","corner":[9837,1600],"along":[520,0],"down":[0,400]},{"corner":[9630,1930],"along":[140,0],"down":[0,140]}]},{"id":"road","pieces":[{"text":"A","corner":[7790,5800],"along":[210,0],"down":[0,400]},{"text":"1","corner":[8000,5800],"along":[210,0],"down":[0,400]}]}],"left_off":[]}
{"column":2,"row":1,"frame":[10000,0,20000,8000],"labels":[{"id":"town","pieces":[{"text":"Ely","corner":[9837,1600],"along":[520,0],"down":[0,400]},{"corner":[9630,1930],"along":[140,0],"down":[0,140]}]},{"id":"road","repeat":true,"pieces":[{"text":"A","corner":[12290,5800],"along":[210,0],"down":[0,400]},{"text":"1","corner":[12500,5800],"along":[210,0],"down":[0,400]}]}],"left_off":[{"id":"pond","reason":"area_too_small"}]}
```

"Ely" crosses the edge at x = 10000, so both sheets have it, in the same place. The road's name is on
the first sheet, and is repeated on the second. The pond is too small for its name, and the second
sheet says so.

## The command

`place` prints all the sheets, or just those that you name as COLUMN,ROW. `preview` draws the whole
map, or one sheet, as an SVG picture. These commands use a larger map:

    tmp/main place demo/valley.json 2,1 3,1
    tmp/main preview demo/valley.json > tmp/valley.svg
    tmp/main preview demo/valley.json 2,1 > tmp/sheet.svg

In a preview, a red ring is a point whose label was dropped. A file named `-` is standard input.
The exit code is 2 for a mistake in the arguments or the file, and 3 if output was lost.

### The feature file

The file is JSON, like the example above. Each feature has one of `point`, `road` and `area`.

- Numbers are whole, and all in one unit of your choice. Choose a fine one, such as a hundredth of a
  millimeter on paper, since turned letters are rounded to it.
- (0, 0) is the top left of sheet 1,1, and y grows downward. Features may run beyond the map.
- Ids are unique. A higher priority is more important, and a tie goes to the id that sorts first,
  byte by byte.
- Spaces (U+0020) at the start or end of a `label` are no part of the name, here or in the library.
- Each key of `widths` lists the characters of that width, and `default_width` covers the rest.
- `radius` keeps room for a point's symbol, and `gap` is the least space between labels. Both
  default to 0.
- `max_labels` is the most labels that any one sheet has. Without it there's no limit. Labels go in
  their usual order, so the most important are kept. A name with its dot counts as one, and so does a
  repeat. One that crosses an edge counts on each sheet that it touches. A name passes over a place
  that touches a full sheet, and takes its next one. The whole map may have more.
- An area is a list of rings. A ring inside another is a hole, and one beside it is another part.
- A road or an area with `repeat` tries for one more name on each sheet that it's on, unless the
  whole of its first name is there. `apart` is the least space between any two of its names, and
  defaults to 0. `priority` is that of the repeats. It defaults to the feature's own and can't be
  higher, and a first name wins a tie.

### What `place` prints

Each sheet has its `column`, `row`, `frame` (left, top, right, bottom), `labels` and `left_off`.
A label is a list of straight pieces, in the map's coordinates: a line of text, one letter on a road,
or, with no `text`, a point's symbol. `corner` is a piece's top left, and `along` and `down` are its
sides. A repeat has its feature's id and `"repeat": true`, and is wholly on its sheet.

`left_off` lists each feature that's on the sheet while its label isn't, with a `reason`:

| Reason | Meaning |
|-|-|
| `blocked` | Each place where it fits is taken by a label that outranks it. `by` lists their ids, once each. A repeat's own id is there if one of its feature's names is in the way. |
| `sheet_full` | It has places that are clear of the labels that outrank it, but each touches a sheet that already has `max_labels` of those. That may be a neighboring sheet. |
| `elsewhere` | It's placed, on another sheet, and doesn't repeat. |
| `no_room_on_sheet` | Its repeat has no place on this sheet. |
| `off_map` | The label fits its feature, but only across or beyond the outer edge of the map. |
| `road_too_short`, `road_too_winding`, `area_too_small` | It doesn't fit its own feature, on the map or beyond it. |
| `unknown_character` | The font has no width for `character`. |
| `no_text` | The label is blank. |

A sheet whose repeat can't be placed lists the feature, even if part of its first name shows there.

## The library

It's the folder labels/, and labels/labels.stet lists all that it offers. It reads no files. Add it to
a program with `stet add PATH/labels local/labels`.

```stet
import local/labels { Atlas, Feature, Font, Grid, Placer, Vertex }

fn main() {
  town = Feature {
    id: "t1",
    label: "Ely",
    priority: 9,
    font: "plain",
    site: :point(Vertex { x: 9700, y: 2000 }, 70),
  }
  var placer = Placer(Atlas {
    grid: Grid { columns: 2, rows: 1, sheet_width: 10_000, sheet_height: 8000 },
    fonts: Map.of_pairs([("plain", Font { height: 400, default_width: 210 })]),
    features: [town],
  })

  // This prints the same on both sheets.
  for column in [2, 1] {
    sheet = placer.sheet(column, 1) else panic("no such sheet")
    for label in sheet.labels { Console.print("{label.id} starts at {label.shape.bounds.left}") }
  }
}
```

That program prints:

    t1 starts at 9630
    t1 starts at 9630

To repeat a name, give its feature `repeat: Repeat { apart: 3000 }`, and read `label.is_repeat`.
`placer.whole_map()` has every repeat, and only lists the features that have no name at all.
To limit each sheet, give the atlas `max_labels: 60`. A name that's lost to it has the reason
`:sheet_full`.

## Limits

**Sizes.** A file is refused if it goes past one of these.

- Coordinates go up to ±10¹², and the map may be up to 10¹² units each way.
- Character sizes, radii, `gap` and `apart` go up to 10⁶, and `max_labels` goes from 1 to 1,000,000.
- If any feature repeats, the grid may have up to 100,000 sheets.

**Names that are missed, or come out wrong.**

- Letters on a road run from left to right in the order given, so a Hebrew road name comes out
  backward.
- A road that lies along a sheet edge doesn't repeat, since no place on it is wholly on one sheet.
  Its sheets list it as `no_room_on_sheet`.
- Only some of a feature's places are tried, and the reasons are about those. Room between them can
  be missed, most often where a label only just fits. NOTES.md says which places are tried.

**Time and memory.** A file of a million mixed features usually takes a second or two for one sheet,
and about 20 seconds for all 1,369 of them, in about 1 GB. Some maps take much longer.

- One sheet can cost as much as the whole map. Only the labels that could affect it are decided, but
  a chain of conflicts is followed as far as it goes. The last of 100,000 sheets of a sea with a
  large `apart` took 5 minutes and 1.5 GB.
- One sheet needs memory on the order of the whole map's. To keep to that at the end of a long chain,
  the positions of some labels are worked out twice.
- A repeating river's time grows as the square of its length. One took 17 seconds on 400 sheets, and
  68 seconds on 800.
- A repeating coast of a million vertices took 107 seconds on four sheets. A sea with a shore of
  200,000 vertices takes about 6 seconds to name on 400 sheets, and longer if its edges are many
  sheets long.
- A `max_labels` that drops most of the names can make a whole map take several times as long, if
  it's mostly areas.

## What's proved, and what's tested

These are proved of the library, for every call that returns. A repeat counts as a label. The whole
map counts as a sheet, except that it has no limit. A label's positions are the places that are
tried for it.

- **Sheets line up.** A label that reaches onto another sheet is on that one too, with the same
  position and shape. That holds even if the sheets are made separately from the same atlas, and
  whatever was asked for before. Every sheet of the grid can be made, and together they tile the map.
- **Labels don't overlap.** No two labels, on the same sheet or different ones, overlap or come
  closer than the gap. No two names of one feature are closer than its `apart`.
- **Priority is respected.** A label takes its first position that's clear of the labels ranked above
  it, and that touches no sheet that they've filled. Labels ranked below it make no difference.
  Ranks go by priority, then first names before repeats, and then by id, row and column, so the order
  of the features doesn't matter.
- **No sheet has more labels than `max_labels`.** A limit that no sheet would exceed anyway moves,
  drops and adds no label.
- **Nothing goes missing silently.** If a feature's point, or any of its road or shore, is on a
  sheet, then the sheet has its label or lists it in `left_off`.
- **Three of the reasons are true.**
  - `elsewhere`: the label is placed, and isn't on this sheet.
  - `blocked`: each of its positions is taken by a label that outranks it and is named in `by`.
    `by` isn't empty, and names nothing that isn't in the way.
  - `sheet_full`: it has positions that are clear of the labels above it, but each of those touches
    a sheet that they've filled.
- **A repeating feature is named or listed on each of its sheets.** Each single sheet that its road
  or shore is on has its whole name, or lists it with a reason other than `elsewhere`. The sheet
  tries for a repeat just when the first name is `blocked`, is `sheet_full`, or is placed but isn't
  wholly on that sheet.
- **The map's edge cuts no text.** A point's symbol may cross it.

Those rely on each position being inside the rectangle that was reserved for its label, which is
checked on every call. So is the rule that **each letter of a road's name lies ahead of the one
before it**: it's proved that no position on a road, for a first name or a repeat, skips that check.

The rest is only tested, and not proved:

- A label has the positions that NOTES.md describes, in that order. They're beside the point, along
  the road or wholly inside the area, with the right text and size. A road's letters keep to their
  angles and don't overlap each other, and the check of their order is itself right.
- A road or an area with room for its name gets a position, as on a straight with two text heights
  to spare. The proofs would allow any label to be left off as not fitting.
- Spaces around a name change no answer.
- A label is never taken to clash with another, or to touch a sheet, when it doesn't. It's only
  proved that no real clash or touch is missed.
- No sheet edge cuts a repeat. It's proved to stay inside the frame that it's given, but not that
  this frame is a single sheet's.
- A repeat has the positions that its name would have if its sheet were the whole map, and the
  priority that was asked for.
- An area is listed, or repeated, on a sheet that's wholly inside it.
- A sheet lists or repeats a feature at most once, and only if the feature is on it. It doesn't list
  a feature whose whole name it has.
- `by` has a repeat's own id whenever one of its names is in the way.
- `left_off` is exactly the same when a sheet is made alone, and under a limit that no sheet would
  exceed.
- The other reasons are true.
- A valid atlas is accepted, and a wrong `repeat` is refused. Placing ends, and doesn't panic.
- The command reads its file and prints its answers as this page says.

The tests compare the library with a plain placer and with separate geometry, on generated maps of
points, roads, and areas with islands and several parts, with and without repeats and limits. The
plain placer gets its positions from the same code, so those have tests of their own. test/large.py
checks the built command, with up to 200,000 features, with repeats on up to 100,000 sheets and with
limits, and test/growth.py that its time goes by the size of a map without repeats or a limit.
test/memory.py checks the memory of one sheet at the end of a chain, and test/preview_text.py a
preview's text for every character.

To check all of this yourself, run `stet prove --thorough` and `stet test --thorough --scripts`.
