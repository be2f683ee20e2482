{
  "grid": {"columns": 2, "rows": 1, "sheet_width": 10000, "sheet_height": 8000},
  "gap": 40,
  "max_labels": 60,
  "fonts": {"plain": {"height": 400, "widths": {"il ": 100, "mM": 320}, "default_width": 210}},
  "features": [
    {"id": "town", "label": "Ely", "priority": 9, "font": "plain", "point": [9700, 2000], "radius": 70},
    {"id": "pond", "label": "Black Mere", "priority": 7, "font": "plain",
     "area": [[[12000, 3000], [12800, 3000], [12800, 3600], [12000, 3600]]]},
    {"id": "road", "label": "A1", "priority": 5, "font": "plain",
     "road": [[1000, 6000], [15000, 6000]], "repeat": {"apart": 3000, "priority": 2}}
  ]
}
