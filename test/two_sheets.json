{
  "grid": {"columns": 2, "rows": 1, "sheet_width": 100, "sheet_height": 50},
  "fonts": {"f": {"height": 10, "widths": {"R&D": 6}}},
  "features": [
    {"id": "city", "label": "R&D", "priority": 2, "font": "f", "point": [90, 20], "radius": 2},
    {"id": "suburb", "label": "R", "priority": 1, "font": "f", "point": [91, 21], "radius": 1},
    {"id": "mill", "label": "R?", "priority": 0, "font": "f", "point": [10, 20]},
    {"id": "road", "label": "D", "priority": 0, "font": "f", "road": [[80, 40], [200, 40]]},
    {"id": "lane", "label": "DD", "priority": 0, "font": "f", "road": [[0, 40], [10, 40]]},
    {"id": "pond", "label": "DD", "priority": 0, "font": "f", "area": [[[30, 30], [40, 30], [30, 40]]]}
  ]
}
