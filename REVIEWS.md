# Reviews

## 2027-01-06, after `max_labels`

Three bugs: one of time, one of memory and one wrong reason. No overlap, mismatch between sheets,
exceeded limit or panic was found.

### What was tried

- 17,000 generated maps through the built command, with ties, repeats, limits, features on edges
  and corners, and sizes from 1 to the largest. Separate geometry checked overlaps, edges, the limit
  and what's listed. Each map was also run shuffled, one sheet alone, in reverse, with a limit that
  it just meets, and as a preview. Maps of points were compared with a separate placer.
- 1,200 repeats against the same feature on a map of that one sheet, and 4,000 roads and lakes that
  were built to have just enough room.
- Odd values of `max_labels`, doubled keys, files that are cut short, doubled or linked, markup and
  control characters in names, odd sheet names, and a full disk.
- Time and memory on towns of 100,000 streets, 3,000 long repeating roads, rivers and long chains.

### Bugs, worst first

Each input has no gap, and one font that's 400 high with every character 200 wide.

**1. A narrow river that repeats along a row of sheets takes minutes.**

- Input: one row of N sheets, each 40,000 wide and 30,000 high. One area, "River Severn", with
  `"repeat": {}` and one ring. For x = 0, 160, 320 and so on below 40,000 N, its upper bank is at
  y = round(15000 + 9000 sin(x / 6000)) - 500, and its lower bank is 1,000 below that. Run `place`.
- Right answer: a name on each sheet, in seconds, since every sheet has the same 500 vertices. At
  N = 1,600, the same shore takes 12 s if it's cut into 40 features.
- What it did: it named every sheet, but took 13 s for N = 400, 52 s for 800 and 225 s for 1,600
  (a 15 MB file). So twice the river takes four times as long.

**2. One sheet at the end of a long chain takes gigabytes, while all the sheets take 50 MB.**

- Input: one row of N sheets, each 60,000 wide and 8,000 high, with `"max_labels": 1`. For each i
  from 0 to N - 1, the road "Great North Road" runs from (60000 i, 4000) to (60000 (i + 1), 4000).
  All have one priority, and the ids are `r000000`, `r000001` and so on. Run `place FILE N,1`.
- It needs no limit: N such roads from (1000, 1000 + 1500 i) to (59000, 1000 + 1500 i), on one
  column of 60,000 by 40,000 sheets, do the same when the last sheet is asked for.
- Right answer: about the memory that all the sheets take. SPEC.md asks for a sheet alone with ties
  and chains, and README.md gives about 1 GB for a million features.
- What it did: it finished, but took 1 GB for N = 5,000, 2 GB for 10,000 and 4 GB for 20,000 (a
  2.5 MB file). `place FILE` took 16, 25 and 50 MB. Larger ones weren't run.

**3. A long name is `road_too_winding` on a straight with 2.5 text heights to spare.**

- Input: one sheet, 100,000 wide and 8,000 high. The road "Avenida Presidente Juscelino Kubitschek
  de Oliveira" goes through (1000, 6300), (1600, 1000), and then (12800 + 600 i, 1000 + 2400 (i mod
  2)) for i from 0 to 80. The name is 10,200 wide, and the straight is 11,200 long.
- Right answer: it's placed on the straight. NOTES.md says that a straight can be missed if it has
  less than two text heights to spare. (Its later line on places an eighth of the name apart allows
  this miss, so the two lines disagree.)
- What it did: `road_too_winding`. It's placed if the road is cut to its first 10 vertices. Names of
  60 letters with two heights to spare were missed about 4 times in 10, and those of up to 16 never.

### For the owner to decide

These all follow NOTES.md, but could hurt a user. Sheets are 10,000 wide and 8,000 high.

- **A thinned sheet can push a name off a quiet one** (the open question). Take two sheets and a
  limit of 1, with a town of priority 9 on the first and one of priority 1 on the second. A road of
  priority 8 from (0, 4000) to (13000, 4000) moves its name to the second, whose town is dropped.
- **A sheet can keep a village and drop its city.** With that limit and sheet 1,1 full, a city at
  (10020, 4000) with radius 50 is `sheet_full`, as its dot crosses the edge. Sheet 2,1 then gives
  its one label to a town of lower priority.
- **A limit can leave a repeating road with no whole name on any sheet.** "Mill Lane" from
  (0, 4000) to (20000, 4000), with a limit of 1, has half its name on each of two sheets, and both
  repeats are `sheet_full`.
- **A road along a sheet edge never repeats.** One on x = 10,000 is `no_room_on_sheet` on all its
  sheets. Roads that follow a survey grid may do that.
- **A roomy lake can be `area_too_small`** if it's given as two tiles, or if its ring is given
  twice. Nothing points to the data as the cause.
- **A loop that starts in the middle of its only straight is `road_too_winding`.** The same loop is
  named if it starts at a corner.
- **One sheet can cost nearly as much as the whole map,** though README.md says a second or two. With
  100,000 streets of one priority whose ids go from west to east, a sheet on the east side took 11 s
  and all 400 took 13 s. With ids in random order, that sheet took 0.4 s.

### What's called proved

README.md said that no sheet edge cuts a repeat. The claims keep a repeat inside the frame that it
was given, but don't say that this is one sheet's. A copy that also gave repeats to pairs of sheets
proved all 208 claims, and printed a repeat across an edge. The committed program never did.

## 2027-01-06, a second look

Three more bugs: a misspelled road name, a slow limit and a stray character in previews. The code
hasn't changed since the review above, whose bugs weren't tried again.

### What was tried

- The order of the letters on about 130,000 roads that overshoot, jitter, wander, climb in steps or
  go out and back, with narrow letters and tiny fonts.
- The library from another project, added as README.md says. Its example works. On 1,000 generated
  maps with extreme priorities, placers that were copied midway agreed with the command, and
  `whole_map` with the sheets. Reversing and closing rings, and doubling a road's vertices, changed
  no answer.
- Invisible, right-to-left and padded names, a byte order mark, other encodings, and odd numbers.
- Time on parcels, contours, islands, 200,000 points on one spot, 500 routes on one road, a small
  map of a long coast, and a sea on 100,000 sheets.

### Bugs, worst first

Unless it says otherwise, each input has one sheet that's 10,000 wide and 8,000 high, no gap, and a
font that's 400 high with every character 200 wide.

**1. A road's name can be printed with two letters swapped, and no warning.**

- Input: the font also has `"widths": {"Iil": 100}`. The road "Ilford Road" goes through
  (1000, 4000), (4200, 4000), (4050, 4000) and (9000, 4000). So it's straight, with a small
  overshoot, as where two surveyed lines were joined.
- Right answer: "Ilford Road", since NOTES.md says that a road's letters read from left to right.
  The name is 2,000 wide, and fits on either side of the overshoot.
- What it did: it put "l" at x = 4050, "I" at 4150 and "f" at 4250, which reads "lIford Road".
- It's rare. With the road font of demo/valley.json and a random overshoot of 10 to 400, that name
  was swapped on 29 roads of 10,000, "Jim Lane" on 15, "I-95" on 8 and "Lime Street" on 2.

**2. A limit makes a map of areas take up to seven times as long.**

- Input: 80 columns and 67 rows of sheets, each 40,000 wide and 30,000 high. For each i below
  100,000, the area with the id `a` and then i is a square of side 8,000, whose top left corner is
  (8000 (i mod 400), 8000 floor(i / 400)). All are "Lot 12", of one priority. Run `place`.
- Right answer: about 35 s at most. It takes 21 s without a limit, and README.md says that one that
  drops most of the names adds "up to about 60%".
- What it did: it took 73 s with `"max_labels": 10`, and 149 s with 2. A map of 10,000 long roads
  went from 13 s to 27 s with a limit of 1.

**3. A preview draws an invisible direction mark as a replacement character.**

- Input: the font also has `"widths": {"\u200e": 0}`. A point at (1000, 1000) has the label
  `"Ely\u200e"`. Names that were pasted from web pages often end in this mark. Run `preview`.
- Right answer: it shows "Ely". The mark is valid in SVG, and the font gives it no width.
- What it did: the SVG's text is "Ely" and then U+FFFD, all squeezed into the width of three
  letters. U+200F in a Hebrew name is replaced too. `place` keeps the text as it was given.

### For the owner to decide

None of these breaks a rule in NOTES.md, but each could hurt a user.

- **A Hebrew road name comes out backward.** "הרצל" on a level road has its first letter at the
  left, while a point's name is one piece that a viewer can set properly. README.md doesn't warn of
  it.
- **A lake can be `blocked` with more than a text height to spare.** "Windermere" is the rectangle
  from (1000, 1000) to (3990, 1500), and "Ely" at (850, 1450) outranks it. Ely's name ends at
  x = 1517, which leaves 2,473 for a name that's 2,000 wide.
- **Trailing spaces count as part of a name.** If it's padded to 30 characters, as from a table with
  fixed columns, "Ely" at (9000, 1000) with radius 50 starts at x = 2883, far from its dot. A padded
  "Mill Lane" is `road_too_short` on a straight of 5,000.
- **One sheet of a sea with four vertices can take minutes.** "North Sea" covers 400 by 250 sheets
  of 40,000 by 30,000, and repeats with `apart` 100,000. Sheet 400,250 alone took 255 s and 1.5 GB.
  Sheet 1,1 took 0.2 s, and without `apart`, sheet 400,250 took 0.3 s.
- **Four sheets of a long coast take four times as long as six.** A repeating "North Sea" is a
  circle of radius 10,000,000 around (-9930000, 30000), with a million vertices. On sheets of 40,000
  by 30,000, a grid of 2 by 2 took 83 s, and one of 2 columns and 3 rows took 20 s.
