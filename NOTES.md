# Notes

## Open questions
- **Does a town's dot need room too?** The spec speaks only of labels. Here the dot is placed or left off together with its name, so no name is printed over a dot that's drawn. Reserving every dot beforehand would let a village push a city's name off the map, which rule 2 forbids.
- **Should a long road or a large lake be named on every sheet that it crosses?** Here each feature has one label on the whole map, and its other sheets report it as `elsewhere`. To repeat a name, give the road as several features.
- **Which of two equal priorities wins?** The one whose id comes first, byte by byte, so that the order of the file doesn't matter.
- **May a label cover a road's line or a shore?** Here it may. Only other labels and their symbols are in its way.
- **Should a name that only just fits be searched for exactly?** Here places are sampled, so an area with less than a quarter of a text height to spare, or a straight with less than two, can be called too small or too winding. An exact search would be slower, and would put such names right against the shore or the bend.
- **May a name cross the line between two parts of an area that touch?** Here it may not, so a lake that's given as two tiles can be `area_too_small`. Where parts overlap, or a ring is given twice, the overlap is a hole. Merge such parts first.
- **May a name run across the start of a road that's a closed loop?** Here it may not, so a loop that starts in the middle of its only straight can be `road_too_winding`. Start it at a corner.
- **Should a line break in a label start a new line?** Here it's measured like any other character, so a font with a `default_width` sets the label on one line.

## Rules that must always hold
1. No two labels overlap, whether they're on one sheet or on two.
2. No label is dropped, or even moved, for a less important one. If any of the positions that are tried for a label is free, it's placed.
3. A label that crosses a sheet edge is on every sheet that it touches, with exactly the same position and shape, whichever sheets were asked for before, or none. Ties and long chains of conflicts make no difference.
4. Nothing goes missing silently. Every feature on a sheet either has its label there, or is listed with a true reason.
5. A label belongs to its feature: it's beside its point, along its road or wholly inside its area. Its text is never cut by the outer edge of the map.

## Other rules
- A character of width 0, such as a combining accent, stays with the letter before it. There's no kerning or shaping, and text runs from left to right in the order given.
- A point's label is tried at the upper right, lower right, upper left, lower left, right, left, top and bottom, in that order. A point outside the map gets no label. Its symbol may cross the map's edge.
- A label is on a sheet if some of its area is, so one that only reaches the edge isn't. A feature that's exactly on an edge is on both sheets.
- The gap is measured across and down, so labels that meet corner to corner are kept up to 1.4 times as far apart.
- A more important label takes its best position even if another would have left room for a lesser one.
- A road's letters are centered on it, and read from left to right or upward. They turn by at most 35° from one to the next, are never more than 110° from level, and spread on a bend so as not to overlap. Straight and central places come first. A name whose spread letters would run past one end of its road may start at the other end instead.
- Places along a road are one text height apart, or further on a long road, so that there are about 128. If fewer than 8 of those fit, places are tried around each bend too, a text height or an eighth of the name apart, whichever is more. If none fits, the reason given is that of the middle one.
- If a label doesn't fit the part of its road or area that's on the map, the whole feature is tried. The reason is `off_map` if it fits only across or beyond the edge, however far away, and otherwise it's the one that the feature would get on a map with no edges.
- An area's label is level. Places with the most room come first, and all those on one line before those on two, which break at the space that makes the text narrowest. Rows are tried a quarter of the text's height apart, or further in a large area, so that there are about 64. If fewer than 8 of those have room, rows a quarter of the text's height apart are tried around each corner of the shore too. A row's 8 widest stretches are tried, at places a quarter of the name apart, or further so that there are about 16. Room may still be missed where the label only just fits, or where it's between places at which rings cross.
