#!/usr/bin/env python3
# Runs the built program, $PROGRAM, on large maps, and judges its output with geometry of its own.
import itertools
import math
import os
import random
from collections import defaultdict
from xml.etree import ElementTree

from program import Run, feature, save

rng = random.Random(1)


def place(*sheets):
    return Run("place", *sheets).sheets()


def random_site(side):
    x, y, kind = rng.randrange(side), rng.randrange(side), rng.randrange(20)
    if kind == 0:
        turns = [i * math.tau / 12 for i in range(12)]
        ring = [[x + int(rng.uniform(1200, 2000) * math.cos(t)), y + int(900 * math.sin(t))] for t in turns]
        return {"area": [ring]}
    if kind <= 2:
        road, heading = [], rng.uniform(0, math.tau)
        for _ in range(12):
            road.append([x, y])
            heading += rng.gauss(0, 0.3)
            x, y = x + int(600 * math.cos(heading)), y + int(600 * math.sin(heading))
        return {"road": road}
    return {"point": [x, y], "radius": 40}


def corners(piece):
    (x, y), (ax, ay), (dx, dy) = piece["corner"], piece["along"], piece["down"]
    return [(x, y), (x + ax, y + ay), (x + ax + dx, y + ay + dy), (x + dx, y + dy)]


def is_beyond_a_side(a, b):
    sides = zip(a, a[1:] + a[:1])
    return any(all((x2 - x1) * (y - y1) <= (y2 - y1) * (x - x1) for x, y in b) for (x1, y1), (x2, y2) in sides)


def overlap(a, b):
    return not is_beyond_a_side(a, b) and not is_beyond_a_side(b, a)


def squares_under(outline, size):
    xs, ys = zip(*outline)
    return itertools.product(range(min(xs) // size, max(xs) // size + 1), range(min(ys) // size, max(ys) // size + 1))


def crowded_map(max_labels=None):
    count, size = 40_000, 30_000
    names = ["Ely", "Wells", "Long Water", "St Just \x00\uffff<"]
    features = [feature(i, priority=rng.randrange(3), label=rng.choice(names), **random_site(8 * size)) for i in range(count)]
    save(features, max_labels, columns=8, rows=8, sheet_width=size, sheet_height=size)
    sheets = place()
    for column, row in [(1, 1), (4, 5), (5, 5), (8, 8)]:
        assert place(f"{column},{row}") == [sheets[(row - 1) * 8 + column - 1]]

    labels, shown_on = {}, defaultdict(set)
    for sheet in sheets:
        for label in sheet["labels"]:
            assert labels.setdefault(label["id"], label) == label
            shown_on[label["id"]].add((sheet["column"] - 1, sheet["row"] - 1))
    crossing = sum(len(on) > 1 for on in shown_on.values())
    if max_labels:
        assert {len(sheet["labels"]) for sheet in sheets} == {max_labels} and crossing > 200
    else:
        assert len(labels) > count / 2 and crossing > 500
    assert len(labels.keys() | {left["id"] for sheet in sheets for left in sheet["left_off"]}) == count

    nearby = defaultdict(list)
    for name, label in labels.items():
        touched = set()
        for outline in map(corners, label["pieces"]):
            for x, y in squares_under(outline, size):
                frame = corners({"corner": (x * size, y * size), "along": (size, 0), "down": (0, size)})
                if 0 <= x < 8 and 0 <= y < 8 and overlap(outline, frame):
                    touched.add((x, y))
            for square in squares_under(outline, 500):
                assert not any(overlap(outline, other) for other in nearby[square]), name
                nearby[square].append(outline)
        assert touched == shown_on[name], name

    picture = ElementTree.fromstring(Run("preview").printed())
    texts = sum("text" in piece for label in labels.values() for piece in label["pieces"])
    assert len(picture.findall(".//{*}text")) == texts


# On a strip this low, each label can only go right or left, and one at the far end pushes them all.
def long_chain():
    count = 200_000
    towns = [feature(i, "Wells", point=[1000 * (count - i), 150]) for i in range(count)]
    for columns, left in [(count // 10 + 1, 1050), (count // 10, 100)]:
        save(towns, columns=columns, rows=1, sheet_width=10_000, sheet_height=300)
        assert place("1,1")[0]["labels"][-1]["pieces"][0]["corner"] == [left, 0]


def one_pile():
    count = 100_000
    towns = [feature(i, "Wells", i, point=[5000, 5000]) for i in range(count)]
    save(towns, columns=1, rows=1, sheet_width=10_000, sheet_height=10_000)
    [sheet] = place()
    assert [label["id"] for label in sheet["labels"]] == [town["id"] for town in towns[:-5:-1]]
    assert len(sheet["left_off"]) == count - 4


# Only one pool, halfway down a long, ragged and narrow river, has room for its name.
def long_river():
    count, pool = 100_000, range(50_300, 50_320)
    west = [[5000 + rng.randrange(100), 100 * i] for i in range(count)]
    east = [[x + (3000 if i in pool else 300), y] for i, (x, y) in enumerate(west)]
    save([feature(0, "Long Water", area=[west + east[::-1]])], columns=1, rows=1, sheet_width=10_000, sheet_height=100 * count)
    [piece] = place()[0]["labels"][0]["pieces"]
    assert all(5000 <= x < 8100 and 100 * pool[0] <= y <= 100 * pool[-1] for x, y in corners(piece))


def check_repeats(sheets):
    for sheet in sheets:
        left, top, right, bottom = sheet["frame"]
        whole = [
            label
            for label in sheet["labels"]
            if all(left <= x <= right and top <= y <= bottom for piece in label["pieces"] for x, y in corners(piece))
        ]
        assert all(label in whole for label in sheet["labels"] if "repeat" in label)
        assert len(whole) + len(sheet["left_off"]) == 1, sheet


# Its ragged shore is on each of the outer sheets. On some of those, it leaves no room for the name.
def repeated_sea():
    count, size, far = 200_000, 10_000, 200_000
    along = range(0, far, far * 4 // count)
    depths = [int(4900 + 4900 * math.sin(at / 30_000)) + rng.randrange(100) for at in along]
    north = [[size + at * 9 // 10, depth] for at, depth in zip(along, depths)]
    east = [[far - y, x] for x, y in north]
    shore = north + east + [[far - x, far - y] for x, y in north + east]
    save([feature(0, "North Sea", area=[shore], repeat={})], columns=20, rows=20, sheet_width=size, sheet_height=size)

    run = Run("place")
    assert run.seconds < 60
    sheets = run.sheets()
    check_repeats(sheets)
    assert all(sheet["labels"] for sheet in sheets if 1 < sheet["column"] < 20 and 1 < sheet["row"] < 20)
    assert {left["reason"] for sheet in sheets for left in sheet["left_off"]} == {"no_room_on_sheet"}
    assert place("20,7") == [sheets[6 * 20 + 19]]


# Each repeat is pushed along by the one before it, so the last sheet depends on all the others.
def most_sheets():
    columns, width, apart = 100_000, 3000, 2600
    road = [[0, 150], [columns * width, 150]]
    save([feature(0, "A12", road=road, repeat={"apart": apart})], columns=columns, rows=1, sheet_width=width, sheet_height=300)
    sheets = place()
    check_repeats(sheets)
    starts = sorted({label["pieces"][0]["corner"][0] for sheet in sheets for label in sheet["labels"]})
    assert len(starts) > columns / 2 and all(b - a >= 3 * 170 + apart for a, b in zip(starts, starts[1:]))
    assert place(f"{columns},1") == sheets[-1:]


# Made alone, the last sheet has to follow the lake's repeats back to its first name.
def long_chain_of_repeats():
    columns, size = 3000, 10_000
    shore = [[0, 0], [columns * size, 0], [columns * size, size], [0, size]]
    save([feature(0, "Long Water", area=[shore], repeat={"apart": 9000})], columns=columns, rows=1, sheet_width=size, sheet_height=size)
    assert place(f"{columns},1") == place()[-1:]


# Counting a sheet's labels afresh for each new one would take far too long.
def large_limit():
    count, limit = 200_000, 150_000
    towns = [feature(i, "Ely", point=[1000 * (i % 500 + 1), 1000 * (i // 500 + 1)]) for i in range(count)]
    save(towns, limit, columns=1, rows=1, sheet_width=10**6, sheet_height=10**6)
    run = Run("place")
    assert run.seconds < 20
    [sheet] = run.sheets()
    assert [label["id"] for label in sheet["labels"]] == [town["id"] for town in towns[:limit]]
    assert sheet["left_off"] == [{"id": town["id"], "reason": "sheet_full"} for town in towns[limit:]]


# Each dot is on an edge and fills two sheets, so every other town is kept, from the far end.
def long_chain_of_full_sheets():
    for count, kept in [(50_001, 1), (50_000, 0)]:
        towns = [feature(i, "Ely", point=[10_000 * (count - i), 500], radius=40) for i in range(count)]
        save(towns, 1, columns=count + 1, rows=1, sheet_width=10_000, sheet_height=1000)
        [sheet] = place("1,1")
        assert (len(sheet["labels"]), len(sheet["left_off"])) == (kept, 1 - kept)


# Four names lie side by side, and each covers 255,000 sheets that it shares with no other.
def pile_on_tiny_sheets():
    towns = [feature(i, "Wells", point=[5001, 5001]) for i in range(100_000)]
    save(towns, 1, columns=10**12, rows=10**12, sheet_width=1, sheet_height=1)
    run = Run("preview")
    assert run.printed().count(b"<text") == 4
    assert run.seconds < 5


def largest_numbers():
    far, top = 10**12, 2**63 - 1
    features = [
        feature(0, "Lake", top, area=[[[-far, -far], [far, -far], [far, far], [-far, far]]]),
        feature(1, "Road", -top - 1, road=[[-far, -far], [far, far]]),
        feature(2, "Town", point=[far, far], radius=10**6),
    ]
    save(features, columns=1, rows=1, sheet_width=far, sheet_height=far)
    assert len(place()[0]["labels"]) == 3
    ElementTree.fromstring(Run("preview").printed())


def lost_output():
    save([feature(0, "Ely", point=[500, 500])], columns=1, rows=1, sheet_width=1000, sheet_height=1000)
    for command in ["place", "preview"]:
        assert b"the output is incomplete" in Run(command, output="/dev/full", exit_code=3).errors


crowded_map()
crowded_map(max_labels=200)
long_chain()
one_pile()
long_river()
repeated_sea()
most_sheets()
long_chain_of_repeats()
large_limit()
long_chain_of_full_sheets()
pile_on_tiny_sheets()
largest_numbers()
if os.path.exists("/dev/full"):
    lost_output()
