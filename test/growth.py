#!/usr/bin/env python3
# Checks that the built program, $PROGRAM, takes time in proportion to the map. It compares CPU
# times with each other, so it doesn't matter how fast the machine is.
import math
import random

from program import Run, feature, save

SHEET = 10_000
SMALL, LARGE = 20_000, 160_000  # Each map has this many vertices, and a sheet for every ten.
MOST_GROWTH = 24  # It's 8 if time goes by the size, and 64 if it goes by the size squared.

rng = random.Random(1)


def sheets_across(count):
    return math.isqrt(count // 10)


def anywhere(count):
    return [rng.randrange(sheets_across(count) * SHEET) for _ in "xy"]


def towns(count):
    return [{"point": anywhere(count)} for _ in range(count)]


def diamond(x, y, size):
    return [[x - 2 * size, y], [x, y - size], [x + 2 * size, y], [x, y + size]]


def streets(count):
    return [{"road": diamond(*anywhere(count), 1000)} for _ in range(count // 4)]


def ponds(count):
    return [{"area": [diamond(*anywhere(count), 600)]} for _ in range(count // 4)]


def islands(count):
    return [{"area": [diamond(*anywhere(count), 300) for _ in range(count // 4)]}]


def shore(count):
    middle = sheets_across(count) * SHEET // 2
    turns = [i * math.tau / count for i in range(count)]
    radii = [middle * (0.9 + 0.05 * math.sin(37 * turn)) for turn in turns]
    return [[middle + int(r * math.cos(t)), middle + int(r * math.sin(t))] for r, t in zip(radii, turns)]


def sea(count):
    return [{"area": [shore(count)]}]


def coast_road(count):
    return [{"road": shore(count)}]


# It's too winding for its name, and most of it is beyond the map.
def mountain_road(count):
    return [{"road": [[5000 + 600 * (i % 2), 300 * i] for i in range(count)]}]


# It's too narrow for its name, and most of it is beyond the map.
def river(count):
    west = [[5000 + rng.randrange(100), 2000 * i] for i in range(count // 2)]
    return [{"area": [west + [[x + 200, y] for x, y in reversed(west)]]}]


def seconds_for(sites, count, is_cut):
    across, size = (sheets_across(count), SHEET) if is_cut else (1, sheets_across(count) * SHEET)
    features = [feature(i, "Long Water", i % 3, **site) for i, site in enumerate(sites(count))]
    save(features, columns=across, rows=across, sheet_width=size, sheet_height=size)
    run = Run("place", piped=True)
    assert run.printed().count(b"\n") == across * across
    return run.seconds


# Each kind of feature comes as many small ones and as one large one. Those that are many also come
# all on one sheet.
many, single = [towns, streets, ponds], [sea, islands, river, coast_road, mountain_road]
too_slow = []
for sites, is_cut in [(sites, True) for sites in many + single] + [(sites, False) for sites in many]:
    name = sites.__name__ + ("" if is_cut else " on one sheet")
    small, large = seconds_for(sites, SMALL, is_cut), seconds_for(sites, LARGE, is_cut)
    print(f"{name}: {small:.2f} s, and then {large:.2f} s")

    # A run of a few milliseconds is too short to measure by.
    if large > MOST_GROWTH * max(small, 0.05):
        too_slow.append(name)
assert not too_slow, f"time grows faster than the map for {too_slow}"
