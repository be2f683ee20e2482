// Makes small, crowded maps with many ties, and features that run over the edges.
import random
import ./labels { Atlas, Feature, Font, Grid, Repeat, Site, Vertex, max_coordinate }

const grid = Grid { columns: 3, rows: 2, sheet_width: 60, sheet_height: 50 }

fn anywhere(edit rng: random.Rng) -> Vertex {
  Vertex { x: rng.between(-5, 185), y: rng.between(-5, 105) }
}

fn wander(edit rng: random.Rng, count: Int) -> List<Vertex> {
  var vertices: List<Vertex> = [anywhere(edit rng)]
  for i in 0..count - 1 {
    last = vertices[i]
    vertices.push(Vertex { x: last.x + rng.between(-50, 50), y: last.y + rng.between(-40, 40) })
  }

  vertices
}

// Returns a ring with a vertex in each quarter, from `near` to `far` away both across and down.
fn ring_around(edit rng: random.Rng, center: Vertex, near: Int, far: Int) -> List<Vertex> {
  var ring = List<Vertex>()
  for (across, down) in [(-1, -1), (1, -1), (1, 1), (-1, 1)] {
    ring.push(Vertex {
      x: center.x + across * rng.between(near, far),
      y: center.y + down * rng.between(near, far),
    })
  }

  ring
}

// Some lakes surround a whole sheet, and some of their islands do too.
fn lake_with_island(edit rng: random.Rng) -> Site {
  (center, size) = (anywhere(edit rng), rng.between(5, 50))
  shore = ring_around(edit rng, center, size + 5, size + 25)
  :area([shore, ring_around(edit rng, center, size - 4, size)])
}

fn lake_in_two_parts(edit rng: random.Rng) -> Site {
  (first, second) = (anywhere(edit rng), anywhere(edit rng))
  :area([ring_around(edit rng, first, 2, 20), ring_around(edit rng, second, 2, 20)])
}

fn random_site(edit rng: random.Rng) -> Site {
  vertex_count = rng.between(2, 5)
  match rng.below(12) {
    0..=2 => :road(wander(edit rng, vertex_count))
    3 | 4 => :area([wander(edit rng, vertex_count + 1)])
    5 => lake_with_island(edit rng)
    6 => lake_in_two_parts(edit rng)
    else => :point(anywhere(edit rng), rng.below(3))
  }
}

pub fn random_atlas(edit rng: random.Rng) -> Atlas {
  var features = List<Feature>()
  for i in 0..rng.below(30) {
    features.push(Feature {
      id: "f{i}",
      label: ["Ely", "A 1", "Wells"][rng.below(3)],
      priority: rng.below(3),
      font: ["plain", "tall"][rng.below(2)],
      site: random_site(edit rng),
    })
  }

  widths: Map<Char, labels.Length> = Map.of_pairs([('l', 3), ('W', 11)])
  fonts: Map<Text, Font> = Map.of_pairs([
    ("plain", Font { height: 10, default_width: 6 }),
    ("tall", Font { height: 14, widths, default_width: 7 }),
  ])
  Atlas { grid, gap: rng.below(3), fonts, features }
}

// Most of its roads and areas repeat, and some of them run across the map.
pub fn repeating_atlas(edit rng: random.Rng) -> Atlas {
  var atlas = random_atlas(edit rng)
  atlas.features.truncate(12)
  for edit feature in atlas.features {
    if rng.chance(0.2) {
      feature.site = :road([anywhere(edit rng), anywhere(edit rng)])
    }

    if feature.site is :point(_, _) or rng.chance(0.2) { continue }
    feature.repeat = Repeat {
      apart: rng.below([1, 10, 60, 200][rng.below(4)]),
      priority: if rng.chance(0.5) { feature.priority - rng.below(3) } else { none },
    }
  }

  atlas
}

// Its limit thins some of its sheets. They may be so small that one label covers several.
pub fn limited_atlas(edit rng: random.Rng) -> Atlas {
  var atlas = if rng.chance(0.5) { repeating_atlas(edit rng) } else { random_atlas(edit rng) }
  atlas.max_labels = rng.between(1, 5)
  if rng.chance(0.3) {
    atlas.grid = Grid { columns: 12, rows: 5, sheet_width: 15, sheet_height: 20 }
    atlas.max_labels = rng.between(1, 3)
  }

  atlas
}

// Returns a number that's tiny, at the limit or of any order of magnitude in between.
fn any_size(edit rng: random.Rng, limit: Int) -> Int {
  match rng.below(4) {
    0 => rng.between(1, 3)
    1 => limit - rng.below(2)
    else => rng.between(1, max(limit >> rng.below(40), 1))
  }
}

fn scattered(edit rng: random.Rng, count: Int) -> List<Vertex> {
  var vertices = List<Vertex>()
  for _ in 0..count {
    (x, y) = (any_size(edit rng, max_coordinate), any_size(edit rng, max_coordinate))
    vertices.push(Vertex {
      x: if rng.chance(0.2) { -x } else { x },
      y: if rng.chance(0.2) { -y } else { y },
    })
  }

  vertices
}

// Returns a map of one sheet, with a feature of each kind, whose numbers go to all the limits.
pub fn extreme_atlas(edit rng: random.Rng) -> Atlas {
  sites: List<Site> = [
    :point(scattered(edit rng, 1)[0], any_size(edit rng, 1_000_000)),
    :road(scattered(edit rng, 4)),
    :area([scattered(edit rng, 4), scattered(edit rng, 3)]),
  ]
  font = Font {
    height: any_size(edit rng, 1_000_000),
    default_width: any_size(edit rng, 1_000_000),
  }

  (sheet_width, sheet_height) =
    (any_size(edit rng, max_coordinate), any_size(edit rng, max_coordinate))
  Atlas {
    grid: Grid { columns: 1, rows: 1, sheet_width, sheet_height },
    gap: any_size(edit rng, 1_000_000),
    fonts: Map.of_pairs([("plain", font)]),
    features: List.filled_by(3, i => Feature {
      id: "f{i}",
      label: "A 1",
      priority: 0,
      font: "plain",
      site: sites[i],
    }),
  }
}

// Returns such a map cut into four sheets, on which the road and the area repeat.
pub fn extreme_repeating_atlas(edit rng: random.Rng) -> Atlas {
  var atlas = extreme_atlas(edit rng)
  (width, height) = (atlas.grid.sheet_width, atlas.grid.sheet_height)
  atlas.grid = Grid {
    columns: 2,
    rows: 2,
    sheet_width: width.ceil_div(2),
    sheet_height: height.ceil_div(2),
  }

  for edit feature in atlas.features[1..] {
    feature.repeat = Repeat { apart: any_size(edit rng, 1_000_000), priority: Int.min_value() }
  }

  atlas
}
