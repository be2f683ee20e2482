{
  "grid": {"columns": 3, "rows": 2, "sheet_width": 10000, "sheet_height": 10000},
  "gap": 40,
  "fonts": {
    "city": {"height": 650, "widths": {"'": 150, "ijl": 155, "IJ": 165, " .": 175, "f": 195, "-": 200, "t": 215, "r": 225, "sz": 290, "c": 305, "L": 310, "kF": 320, "vxy": 325, "PTY": 335, "aeo": 340, "bdghnpquES0123456789": 350, "K": 360, "ABVXZ": 380, "CR": 385, "U": 405, "HN": 415, "D": 425, "G": 430, "OQ": 435, "w": 450, "M": 475, "m": 540, "W": 545}},
    "water": {"height": 520, "widths": {"'": 120, "ijl": 125, "IJ": 130, " .": 140, "f": 155, "-": 160, "t": 175, "r": 180, "sz": 230, "cL": 245, "kF": 255, "vxy": 260, "P": 265, "aeoTY": 270, "bdghnpquES0123456789": 280, "K": 290, "AV": 300, "BRXZ": 305, "C": 310, "U": 325, "HN": 330, "D": 340, "G": 345, "OQ": 350, "w": 360, "M": 380, "m": 430, "W": 435}},
    "road": {"height": 400, "widths": {"ijl'": 95, "IJ": 100, " .": 110, "f": 120, "-": 125, "t": 135, "r": 140, "s": 175, "z": 180, "c": 185, "L": 190, "kF": 195, "vxy": 200, "P": 205, "aeoTY": 210, "bdghnpquES0123456789": 215, "K": 225, "ABCRVXZ": 235, "U": 250, "HN": 255, "D": 260, "G": 265, "OQ": 270, "w": 280, "M": 295, "m": 330, "W": 335}},
    "village": {"height": 420, "widths": {"ijl'": 100, "IJ": 105, " .": 115, "f": 125, "-": 130, "t": 140, "r": 145, "sz": 185, "c": 195, "L": 200, "kF": 205, "vxy": 210, "P": 215, "aeoTY": 220, "bdghnpquES0123456789": 225, "K": 235, "ABVXZ": 245, "CR": 250, "U": 260, "N": 265, "H": 270, "DG": 275, "OQ": 280, "w": 290, "M": 310, "m": 350, "W": 355}}
  },
  "features": [
    {"id": "kingsbridge", "label": "Kingsbridge", "priority": 100, "font": "city", "point": [9100, 8400], "radius": 140},
    {"id": "eastmouth", "label": "Eastmouth", "priority": 100, "font": "city", "point": [24800, 13600], "radius": 140},
    {"id": "harrowgate", "label": "Harrowgate", "priority": 100, "font": "city", "point": [18900, 3200], "radius": 140},
    {"id": "long-water", "label": "Long Water", "priority": 80, "font": "water", "area": [[[23650, 11380], [23480, 11730], [23040, 11990], [22460, 12160], [21810, 12270], [21140, 12310], [20430, 12270], [19720, 12150], [19070, 11960], [18510, 11750], [18040, 11610], [17550, 11540], [16950, 11530], [16180, 11500], [15330, 11370], [14550, 11120], [14010, 10780], [13760, 10400], [13730, 10040], [13800, 9710], [13890, 9410], [13980, 9110], [14150, 8820], [14480, 8590], [14980, 8440], [15580, 8370], [16200, 8360], [16800, 8350], [17400, 8350], [18020, 8370], [18670, 8470], [19290, 8670], [19800, 8940], [20170, 9240], [20490, 9510], [20890, 9730], [21460, 9950], [22180, 10220], [22910, 10570], [23450, 10970]], [[17030, 9900], [16920, 10170], [16610, 10300], [16300, 10220], [16020, 10260], [15730, 10150], [15680, 9900], [15730, 9650], [16000, 9510], [16300, 9440], [16540, 9590], [16750, 9710]]]},
    {"id": "little-heron-mere", "label": "Little Heron Mere", "priority": 80, "font": "water", "area": [[[5550, 15800], [5740, 16080], [5970, 16470], [5990, 16930], [5700, 17290], [5220, 17460], [4690, 17500], [4200, 17440], [3770, 17290], [3450, 17030], [3250, 16740], [3060, 16520], [2770, 16340], [2410, 16120], [2170, 15800], [2220, 15440], [2480, 15150], [2770, 14900], [3010, 14620], [3300, 14330], [3720, 14130], [4200, 14100], [4660, 14220], [5060, 14380], [5410, 14600], [5630, 14900], [5650, 15250], [5550, 15560]]]},
    {"id": "mill-pond", "label": "Mill Pond", "priority": 80, "font": "water", "area": [[[27220, 5200], [26990, 5390], [26800, 5550], [26500, 5580], [26240, 5500], [25990, 5390], [25840, 5200], [25830, 4940], [26230, 4880], [26500, 4910], [26780, 4880], [27080, 4980]]]},
    {"id": "great-north-road", "label": "Great North Road", "priority": 60, "font": "road", "road": [[9100, 8400], [9220, 8170], [9380, 7840], [9570, 7450], [9780, 7020], [10010, 6600], [10260, 6200], [10530, 5850], [10800, 5600], [11090, 5440], [11410, 5360], [11760, 5340], [12110, 5340], [12470, 5350], [12830, 5340], [13170, 5300], [13500, 5200], [13800, 5030], [14080, 4810], [14360, 4560], [14620, 4290], [14900, 4020], [15180, 3770], [15480, 3560], [15800, 3400], [16170, 3300], [16590, 3230], [17040, 3200], [17490, 3190], [17930, 3190], [18320, 3200], [18660, 3200], [18900, 3200]]},
    {"id": "coast-road", "label": "Coast Road", "priority": 60, "font": "road", "road": [[18900, 3200], [19190, 3260], [19590, 3330], [20070, 3410], [20590, 3500], [21120, 3620], [21640, 3770], [22110, 3960], [22500, 4200], [22810, 4500], [23090, 4850], [23330, 5250], [23540, 5680], [23740, 6130], [23930, 6570], [24110, 7000], [24300, 7400], [24500, 7770], [24710, 8140], [24920, 8490], [25110, 8840], [25290, 9200], [25430, 9550], [25540, 9920], [25600, 10300], [25580, 10690], [25490, 11090], [25340, 11500], [25180, 11920], [25010, 12340], [24870, 12760], [24790, 13180], [24800, 13600], [24880, 14030], [25010, 14490], [25180, 14950], [25380, 15410], [25620, 15860], [25890, 16280], [26180, 16670], [26500, 17000], [26880, 17290], [27330, 17540], [27830, 17770], [28360, 17960], [28860, 18130], [29330, 18280], [29720, 18400], [30000, 18500]]},
    {"id": "old-drovers-way", "label": "Old Drovers' Way", "priority": 60, "font": "road", "road": [[9100, 8400], [9170, 8700], [9250, 9100], [9340, 9580], [9440, 10110], [9580, 10670], [9740, 11220], [9950, 11740], [10200, 12200], [10510, 12640], [10880, 13090], [11290, 13540], [11730, 13980], [12190, 14370], [12640, 14720], [13090, 15000], [13500, 15200], [13890, 15280], [14260, 15250], [14620, 15140], [14990, 14980], [15350, 14810], [15720, 14670], [16100, 14590], [16500, 14600], [16900, 14730], [17310, 14970], [17720, 15260], [18140, 15580], [18570, 15880], [19020, 16130], [19500, 16280], [20000, 16300], [20570, 16150], [21220, 15870], [21920, 15490], [22620, 15060], [23290, 14610], [23910, 14190], [24420, 13840], [24800, 13600]]},
    {"id": "switchback-lane", "label": "Switchback Lane", "priority": 60, "font": "road", "road": [[0, 4000], [140, 3920], [320, 3790], [530, 3640], [780, 3480], [1030, 3320], [1290, 3200], [1550, 3120], [1800, 3100], [2040, 3160], [2290, 3290], [2540, 3470], [2800, 3670], [3060, 3870], [3310, 4060], [3560, 4210], [3800, 4300], [4040, 4310], [4270, 4250], [4510, 4150], [4740, 4030], [4960, 3920], [5180, 3850], [5400, 3830], [5600, 3900], [5790, 4060], [5960, 4290], [6120, 4570], [6280, 4890], [6440, 5230], [6610, 5570], [6790, 5900], [7000, 6200], [7240, 6490], [7520, 6810], [7830, 7130], [8140, 7440], [8440, 7740], [8710, 8010], [8930, 8230], [9100, 8400]]},
    {"id": "ferry-hill", "label": "Ferry Hill", "priority": 60, "font": "road", "road": [[10200, 12200], [10050, 12370], [9820, 12600], [9560, 12870], [9270, 13180], [8990, 13500], [8730, 13840], [8530, 14170], [8400, 14500], [8360, 14830], [8400, 15170], [8490, 15520], [8610, 15880], [8730, 16240], [8830, 16600], [8900, 16950], [8900, 17300], [8830, 17660], [8710, 18050], [8560, 18440], [8380, 18820], [8200, 19190], [8040, 19520], [7900, 19790], [7800, 20000]]},
    {"id": "ashby", "label": "Ashby", "priority": 20, "font": "village", "point": [2500, 7600], "radius": 70},
    {"id": "birchover", "label": "Birchover", "priority": 20, "font": "village", "point": [5200, 9900], "radius": 70},
    {"id": "cold-norton", "label": "Cold Norton", "priority": 20, "font": "village", "point": [6600, 1500], "radius": 70},
    {"id": "dunwich", "label": "Dunwich", "priority": 20, "font": "village", "point": [12400, 2000], "radius": 70},
    {"id": "elmsett", "label": "Elmsett", "priority": 20, "font": "village", "point": [13300, 7700], "radius": 70},
    {"id": "fenwick", "label": "Fenwick", "priority": 20, "font": "village", "point": [27200, 2100], "radius": 70},
    {"id": "glaisdale", "label": "Glaisdale", "priority": 20, "font": "village", "point": [27600, 9300], "radius": 70},
    {"id": "hawes", "label": "Hawes", "priority": 20, "font": "village", "point": [22000, 18300], "radius": 70},
    {"id": "ilam", "label": "Ilam", "priority": 20, "font": "village", "point": [15500, 18200], "radius": 70},
    {"id": "jevington", "label": "Jevington", "priority": 20, "font": "village", "point": [11600, 17600], "radius": 70},
    {"id": "kettlewell", "label": "Kettlewell", "priority": 20, "font": "village", "point": [1500, 11900], "radius": 70},
    {"id": "lacock", "label": "Lacock", "priority": 20, "font": "village", "point": [19500, 6500], "radius": 70},
    {"id": "mells", "label": "Mells", "priority": 20, "font": "village", "point": [19400, 13700], "radius": 70},
    {"id": "newbiggin", "label": "Newbiggin", "priority": 20, "font": "village", "point": [29500, 14700], "radius": 70},
    {"id": "oare", "label": "Oare", "priority": 20, "font": "village", "point": [8400, 9000], "radius": 70},
    {"id": "pott-row", "label": "Pott Row", "priority": 20, "font": "village", "point": [9500, 9300], "radius": 70},
    {"id": "quarley", "label": "Quarley", "priority": 20, "font": "village", "point": [9900, 8000], "radius": 70},
    {"id": "rievaulx", "label": "Rievaulx", "priority": 20, "font": "village", "point": [8200, 7900], "radius": 70},
    {"id": "slad", "label": "Slad", "priority": 20, "font": "village", "point": [10100, 8900], "radius": 70},
    {"id": "tarvin", "label": "Tarvin", "priority": 20, "font": "village", "point": [25500, 13200], "radius": 70},
    {"id": "ulverby", "label": "Ulverby", "priority": 20, "font": "village", "point": [24000, 14300], "radius": 70},
    {"id": "veryan", "label": "Veryan", "priority": 20, "font": "village", "point": [25300, 14400], "radius": 70},
    {"id": "wark", "label": "Wark", "priority": 20, "font": "village", "point": [19500, 2500], "radius": 70},
    {"id": "yarm", "label": "Yarm", "priority": 20, "font": "village", "point": [23000, 1300], "radius": 70},
    {"id": "zennor", "label": "Zennor", "priority": 20, "font": "village", "point": [2000, 18900], "radius": 70},
    {"id": "upper-slad", "label": "Upper Slad", "priority": 20, "font": "village", "point": [10300, 9500], "radius": 70}
  ]
}
