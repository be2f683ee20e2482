# Notes

## Open questions
- **Should every straight with two text heights to spare give a place, even on a road that has others?** Here the promise is that the road has a place. So a name can still be `blocked` or `sheet_full` with such a straight untried, if 8 or more of its road's 128 places fit or, rarely, if it's at most 16 text heights wide and any does. Trying them all would change answers for short names, and slow long roads down.

## Rules that must always hold
1. No two labels overlap, whether they're on one sheet or on two.
2. No label is dropped, or even moved, for a less important one. If any of the positions that are tried for a label is free, it's placed. A position is free if it's clear of the labels above it, and they haven't filled a sheet that it touches.
3. A label that crosses a sheet edge is on every sheet that it touches, with exactly the same position and shape, whichever sheets were asked for before, or none. Ties and long chains of conflicts make no difference.
4. Nothing goes missing silently. Every feature on a sheet either has its label there, or is listed with a true reason.
5. A label belongs to its feature: it's beside its point, along its road or wholly inside its area. Its text is never cut by the outer edge of the map.
6. Every sheet that a repeating feature is on has its whole name, or a true reason why not. No two of its names are closer than `apart`, on one sheet or on two.
7. A repeat obeys every rule that other labels do, and no sheet edge cuts it. A sheet that's made alone is exactly what it is when it's made with the others.
8. No sheet has more labels than `max_labels`.
9. A `max_labels` that no sheet would exceed without it changes no answer.
10. A road's name, or its repeat, is always printed with its letters in order.
11. Spaces (U+0020) around a name never change an answer.
12. One sheet needs memory on the order of the whole map's, however long its chains of conflicts, with or without `max_labels`.
13. A straight with two text heights or more to spare always gives its road a place, however long the name. The one exception is a slant, for letters so small that whole units can't follow it: about 1 wide, in a font up to about 3 high.

## Other rules
- Of two equal priorities, the id that comes first wins, byte by byte, so the order of the file doesn't matter.
- A town's dot is placed or left off together with its name, so no name is printed over a dot that's drawn.
- A label may cover a road's line or a shore. Only other labels and their symbols are in its way.
- Places are sampled, so an area with less than a quarter of a text height to spare, or a straight with less than two on the map, can be called too small or too winding.
- A name doesn't cross the line between two parts of an area that touch, so a lake that's given as two tiles can be `area_too_small`. Where parts overlap, or a ring is given twice, the overlap is a hole.
- A name doesn't run across the start of a road that's a closed loop, so a loop that starts in the middle of its only straight can be `road_too_winding`.
- A line break in a label is measured like any other character, and doesn't start a new line.
- A preview gives each piece the text that `place` does, except that control characters (U+0000 to U+001F and U+007F to U+009F), U+2028, U+2029, U+FFFE and U+FFFF become U+FFFD.
- A character of width 0, such as a combining accent, stays with the letter before it. There's no kerning or shaping, and text runs from left to right in the order given.
- A point's label is tried at the upper right, lower right, upper left, lower left, right, left, top and bottom, in that order. A point outside the map gets no label. Its symbol may cross the map's edge.
- A label is on a sheet if some of its area is, so one that only reaches the edge isn't. A feature that's exactly on an edge is on both sheets.
- The gap is measured across and down, so labels that meet corner to corner are kept up to 1.4 times as far apart.
- A more important label takes its best position even if another would have left room for a lesser one.
- A road's letters are centered on it, and read from left to right or upward. They turn by at most 35° from one to the next, are never more than 110° from level, and spread on a bend so as not to overlap. Straight and central places come first. A name whose spread letters would run past one end of its road may start at the other end instead.
- A letter is in order if its center is ahead of the one before it, in the direction that each of the two reads. A place where one isn't counts as too winding, and the name takes its next place.
- Places along a road are one text height apart, or further on a long road, so that there are about 128. If fewer than 8 of those fit, places are tried around each bend too, a text height or an eighth of the name apart, whichever is more. If none fits, the reason given is that of the middle one.
- A place is also tried one text height from each end of each straight that has two to spare: for any name if nothing else fits, and for one more than 16 text heights wide if fewer than 8 of the 128 do. Its letters are set edge to edge. A straight is measured from end to end. It may have any number of vertices that were rounded to whole units, but may not turn back.
- If a label doesn't fit the part of its road or area that's on the map, the whole feature is tried. The reason is `off_map` if it fits only across or beyond the edge, however far away, and otherwise it's the one that the feature would get on a map with no edges.
- An area's label is level. Places with the most room come first, and all those on one line before those on two, which break at the space that makes the text narrowest. Rows are tried a quarter of the text's height apart, or further in a large area, so that there are about 64. If fewer than 8 of those have room, rows a quarter of the text's height apart are tried around each corner of the shore too. A row's 8 widest stretches are tried, at places a quarter of the name apart, or further so that there are about 16. Room may still be missed where the label only just fits, or where it's between places at which rings cross.

## Repeats
- Only a road or an area may have `repeat`, and only on a grid of at most 100,000 sheets. Its priority can't be above the feature's. A `null` is refused, for `repeat` or for either of its keys.
- Each sheet that the feature is on, even just at an edge, tries for one repeat, unless it holds the whole of the first name. A first name that's `blocked` or `sheet_full` has repeats. One that's left off for another reason has none, and is listed as if it didn't repeat.
- A repeat has the places that its name would have if the sheet were the whole map, in the map's own coordinates. So if none is found on the part that's on the sheet, the whole feature is tried, and the places that are on the sheet are kept.
- At equal priority, all first names come before all repeats. Repeats go by id, then row, then column.
- `apart` is measured as the gap is, and the greater of the two applies. Other features' labels need only the gap.
- A sheet whose repeat isn't placed lists the feature once, in the repeat's order and with the repeat's reason, even if part of the first name shows there. A repeating feature is never `elsewhere`.
- `by` gives each id once, from the most important label to the least. It has a repeat's own id whenever one of its feature's names is in the way of any place, even if a more important label is there too.
- The whole map has every repeat. It lists a feature only if it has no name at all, with its first name's reason.

## The limit on a sheet's labels
- `max_labels` is a whole number from 1 to 1,000,000, and `null` is refused. It's for each sheet of the grid, so the whole map may have more.
- A name with its dot counts as one, and so does a repeat. A label that crosses an edge counts on every sheet that it's on, even if only its dot is there, and needs room on all of them. So a sheet with room to spare can list a name as `sheet_full`.
- A name whose best clear place touches a full sheet moves to its next clear place that has room. So a long road's name can leave a crowded sheet, which lists it as `elsewhere`, and use some of a quieter sheet's limit.
- `sheet_full` is only for a name that has a place clear of the labels above it. One that doesn't fit keeps that reason, and one whose every place is taken is `blocked`, even on a full sheet.
- A name that's left off uses none of the limit, and is in no other label's way.
