#!/usr/bin/env python3
# Checks that the built program, $PROGRAM, can make the sheet at the end of a chain of conflicts in
# about the memory that it takes to make all the sheets.
from program import Run, feature, save

WIDTH = 60_000


def save_chain(sites, columns, rows, sheet_height, max_labels=None):
    features = [feature(i, **{"label": "Great North Road", **site}) for i, site in enumerate(sites)]
    save(features, max_labels, (400, 200), columns=columns, rows=rows, sheet_width=WIDTH, sheet_height=sheet_height)


def last_sheet(name):
    whole = Run("place")
    sheet = whole.last_sheet()
    alone = Run("place", f"{sheet['column']},{sheet['row']}")
    print(f"{name}: {alone.megabytes:.0f} MB alone, and {whole.megabytes:.0f} MB for all the sheets")
    assert alone.last_sheet() == sheet
    if alone.megabytes >= min(100, 4 * whole.megabytes):
        too_large.append(name)
    return sheet


def road_across(column):
    return {"road": [[WIDTH * column, 4000], [WIDTH * (column + 1), 4000]]}


def roads_end_to_end():
    save_chain([road_across(i) for i in range(5000)], 5000, 1, 8000, max_labels=1)
    [label] = last_sheet("roads end to end")["labels"]
    assert (label["id"], label["pieces"][0]["corner"]) == ("f0004999", [299_968_400, 3800])


def roads_side_by_side():
    save_chain([{"road": [[1000, 1000 + 1500 * i], [59_000, 1000 + 1500 * i]]} for i in range(4000)], 1, 150, 40_000)
    labels = last_sheet("roads side by side")["labels"]
    assert [(label["id"], label["pieces"][0]["corner"]) for label in labels] == [
        (f"f{i:07}", [28_400, 800 + 1500 * i]) for i in range(3973, 4000)
    ]


def lake_across(column):
    left, right = WIDTH * column, WIDTH * (column + 1)
    return {"area": [[[left, 0], [right + 100, 0], [right + 100, 8000], [left, 8000]]]}


# Each link reaches onto the next sheet, so it might fill that one.
def chains_of_each_kind():
    links = {
        "lakes": lambda i: [lake_across(i)],
        "long names": lambda i: [{**road_across(i), "label": "n" * 40}],
        "roads and lakes": lambda i: [lake_across(i) if i % 2 else road_across(i)],
        "roads that first wait for a town": lambda i: [
            road_across(i),
            {"point": [WIDTH * i + 30_000, 4000], "label": "", "priority": 1},
        ],
    }
    for name, link in links.items():
        save_chain([site for i in range(1000) for site in link(i)], 1000, 1, 8000, max_labels=1)
        last_sheet(name)


# Each road's first name is in the first column, and its repeat is beside the last road's repeat.
def chain_of_repeats():
    roads = [[[0, 1000 + 1500 * i], [110_000, 1000 + 1500 * i]] for i in range(800)]
    save_chain([{"road": road, "repeat": {}} for road in roads], 2, 30, 40_000)
    assert all("repeat" in label for label in last_sheet("repeats of many roads")["labels"])

    save_chain([{"road": [[0, 4000], [1000 * WIDTH, 4000]], "repeat": {"apart": 40_000}}], 1000, 1, 8000)
    last_sheet("repeats of one road")


too_large = []
roads_end_to_end()
roads_side_by_side()
chains_of_each_kind()
chain_of_repeats()
assert not too_large, f"one sheet takes too much memory for {too_large}"
