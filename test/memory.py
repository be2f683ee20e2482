#!/usr/bin/env python3
# Checks that the built program, $PROGRAM, can make the sheet at the end of a chain of conflicts in
# about the memory that it takes to make all the sheets.
import json
import os
import subprocess
import sys

WIDTH = 60_000


def save(sites, columns, rows, sheet_height, **limit):
    grid = {"columns": columns, "rows": rows, "sheet_width": WIDTH, "sheet_height": sheet_height}
    fonts = {"f": {"height": 400, "default_width": 200}}
    features = [
        {"id": f"r{i:06}", "label": "Great North Road", "priority": 0, "font": "f", **site}
        for i, site in enumerate(sites)
    ]
    with open("map.json", "w") as file:
        json.dump({"grid": grid, **limit, "fonts": fonts, "features": features}, file)


# Returns the last sheet that's printed, and the program's peak memory in MB. That can't read lower
# than this script's own, so the script keeps no other sheet.
def place(*sheets):
    child = subprocess.Popen([os.environ["PROGRAM"], "place", "map.json", *sheets], stdout=subprocess.PIPE)
    for line in child.stdout:
        last = line
    _, status, usage = os.wait4(child.pid, 0)
    assert status == 0
    return json.loads(last), usage.ru_maxrss * (1 if sys.platform == "darwin" else 1024) / 10**6


def last_sheet(name):
    sheet, whole = place()
    alone, peak = place(f"{sheet['column']},{sheet['row']}")
    print(f"{name}: {peak:.0f} MB alone, and {whole:.0f} MB for all the sheets")
    assert alone == sheet
    if peak >= min(100, 4 * whole):
        too_large.append(name)
    return sheet


def road_across(column):
    return {"road": [[WIDTH * column, 4000], [WIDTH * (column + 1), 4000]]}


def roads_end_to_end():
    save([road_across(i) for i in range(5000)], 5000, 1, 8000, max_labels=1)
    [label] = last_sheet("roads end to end")["labels"]
    assert (label["id"], label["pieces"][0]["corner"]) == ("r004999", [299_968_400, 3800])


def roads_side_by_side():
    save([{"road": [[1000, 1000 + 1500 * i], [59_000, 1000 + 1500 * i]]} for i in range(4000)], 1, 150, 40_000)
    labels = last_sheet("roads side by side")["labels"]
    assert [(label["id"], label["pieces"][0]["corner"]) for label in labels] == [
        (f"r{i:06}", [28_400, 800 + 1500 * i]) for i in range(3973, 4000)
    ]


def lake_across(column):
    left, right = WIDTH * column, WIDTH * (column + 1)
    return {"area": [[[left, 0], [right + 100, 0], [right + 100, 8000], [left, 8000]]]}


# Each link reaches onto the next sheet, so it might fill that one.
def chains_of_each_kind():
    links = {
        "lakes": lambda i: [lake_across(i)],
        "long names": lambda i: [{**road_across(i), "label": "n" * 40}],
        "roads and lakes": lambda i: [lake_across(i) if i % 2 else road_across(i)],
        "roads that first wait for a town": lambda i: [
            road_across(i),
            {"point": [WIDTH * i + 30_000, 4000], "label": "", "priority": 1},
        ],
    }
    for name, link in links.items():
        save([site for i in range(1000) for site in link(i)], 1000, 1, 8000, max_labels=1)
        last_sheet(name)


# Each road's first name is in the first column, and its repeat is beside the last road's repeat.
def chain_of_repeats():
    roads = [[[0, 1000 + 1500 * i], [110_000, 1000 + 1500 * i]] for i in range(800)]
    save([{"road": road, "repeat": {}} for road in roads], 2, 30, 40_000)
    assert all("repeat" in label for label in last_sheet("repeats of many roads")["labels"])

    save([{"road": [[0, 4000], [1000 * WIDTH, 4000]], "repeat": {"apart": 40_000}}], 1000, 1, 8000)
    last_sheet("repeats of one road")


too_large = []
roads_end_to_end()
roads_side_by_side()
chains_of_each_kind()
chain_of_repeats()
assert not too_large, f"one sheet takes too much memory for {too_large}"
