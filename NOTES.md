# Notes

## Rules that must always hold
1. No two labels overlap, whether they're on one sheet or on two.
2. No label is dropped, or even moved, for a less important one. If any of the positions that are tried for a label is free, it's placed. A position is free if it's clear of the labels above it, and they haven't filled a sheet that it touches.
3. A sheet is exactly the same whichever sheets were asked for before it, or none. A label that crosses a sheet edge is on every sheet that it touches, with the same position and shape. Ties and long chains of conflicts make no difference.
4. Nothing goes missing silently. Every feature on a sheet either has its label there, or is listed with a true reason. For a feature that repeats, only a whole name counts.
5. A label belongs to its feature: it's beside its point, along its road with its letters in order, or wholly inside its area. Its text is never cut by the outer edge of the map.
6. A repeat obeys every rule that other labels do, and no sheet edge cuts it. No two names of one feature are closer than `apart`, on one sheet or on two.
7. No sheet has more labels than `max_labels`, and a limit that no sheet would exceed without it changes no answer.
8. Spaces (U+0020) around a name never change an answer.
9. One sheet needs memory on the order of the whole map's, however long its chains of conflicts, with or without `max_labels`.
10. A straight with two text heights or more to spare always gives its road a place, however long the name. The promise is that the road gets a place, and not that every straight is tried, so a name whose other places are taken can be `blocked` or `sheet_full` while such a straight is free. The one exception is a slant, for letters so small that whole units can't follow it: about 1 wide, in a font up to about 3 high.

## Other rules

### Any label
- Only placed labels and their symbols are in a label's way, so it may cover a road's line or a shore. A name that's left off takes no space, and none of a sheet's limit.
- A more important label takes its best position even if another would have left room for a lesser one. That includes room under `max_labels`: a name that moves off a full sheet uses some of the next one's limit, and the full sheet lists it as `elsewhere`.
- A label is on a sheet if some of its area is, even just its dot, so one that only reaches the edge isn't. A feature that's exactly on an edge is on both sheets.
- The gap and `apart` are measured across and down, so labels that meet corner to corner are kept up to 1.4 times as far apart. Two names of one feature need the greater of the two, and other labels need only the gap.
- If a name doesn't fit the part of its road or area that's on the map, or on a repeat's sheet, the whole feature is tried, and the places that are on the map or the sheet are kept. A first name that has none is `off_map` if it fits across or beyond the edge, however far away, and otherwise gets the reason that it would on a map with no edges.

### Text
- A character of width 0, such as a combining accent, stays with the letter before it. There's no kerning or shaping.
- A line break in a label is measured like any other character, and doesn't start a new line.
- A preview gives each piece the text that `place` does, except that control characters (U+0000 to U+001F and U+007F to U+009F), U+2028, U+2029, U+FFFE and U+FFFF become U+FFFD.

### Points
- A point's label is tried at the upper right, lower right, upper left, lower left, right, left, top and bottom, in that order. A point outside the map gets no label.
- A town's dot is placed or left off together with its name, so no name is printed over a dot that's drawn.

### Roads
- A road's places are tried in up to three passes, and the straight and central ones come first. If none fits, the reason given is that of the middle one. A straight with less than two text heights to spare on the map can be missed.
  1. Places are spread along the road, one text height apart, or further on a long road so that there are about 128.
  2. If fewer than 8 of those fit, places are tried around each bend too, a text height or an eighth of the name apart, whichever is more.
  3. If nothing fits yet, or if fewer than 8 fit in the first pass and the name is more than 16 text heights wide, a place is tried one text height from each end of each straight that has two to spare. Its letters are set edge to edge. A straight is measured from end to end. It may have any number of vertices that were rounded to whole units, but may not turn back.
- A road's letters are centered on it, and read upward where it runs straight up the sheet. They turn by at most 35° from one to the next, are never more than 110° from level, and spread on a bend so as not to overlap. A name whose spread letters would run past one end of its road may start at the other end instead.
- A letter is in order if its center is ahead of the one before it, in the direction that each of the two reads. A place where one isn't counts as too winding, and the name takes its next place.
- A name doesn't run across the start of a road that's a closed loop, so a loop that starts in the middle of its only straight can be `road_too_winding`.

### Areas
- An area's label is level. Places with the most room come first, and all those on one line before those on two, which break at the space that makes the text narrowest.
- Rows are tried a quarter of the text's height apart, or further in a large area, so that there are about 64. If fewer than 8 of those have room, rows a quarter of the text's height apart are tried around each corner of the shore too. A row's 8 widest stretches are tried, at places a quarter of the name apart, or further so that there are about 16. So room can be missed if it has less than a quarter of a text height to spare, or is between places at which rings cross.
- A name doesn't cross the line between two parts of an area that touch, so a lake that's given as two tiles can be `area_too_small`. Where parts overlap, or a ring is given twice, the overlap is a hole.

### What's listed and refused
- A sheet whose repeat isn't placed lists the feature once, in the repeat's order and with the repeat's reason. A feature whose first name has no position at all is listed as if it didn't repeat. The whole map always gives the first name's reason.
- `by` goes from the most important label to the least. It has a repeat's own id whenever one of its feature's names is in the way of any place, even if a more important label is there too.
- A `null` is refused for `max_labels`, for `repeat` and for either of a repeat's keys.
