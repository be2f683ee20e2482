{
  "grid": {"columns": 2, "rows": 2, "sheet_width": 100, "sheet_height": 100},
  "fonts": {"f": {"height": 10, "default_width": 10}},
  "features": [
    {"id": "road", "label": "R", "priority": 4, "font": "f", "road": [[110, 190], [170, 110]]},
    {"id": "lake", "label": "L", "priority": 3, "font": "f", "area": [
      [[100, 110], [130, 110], [130, 120], [100, 120]],
      [[100, 110], [120, 110], [120, 120], [100, 120]]]},
    {"id": "town", "label": "T", "priority": 2, "font": "f", "point": [180, 190], "radius": 2},
    {"id": "farm", "label": "F", "priority": 1, "font": "f", "point": [170, 200]},
    {"id": "lane", "label": "NN", "priority": 0, "font": "f", "road": [[150, 191], [190, 191]]}
  ]
}
