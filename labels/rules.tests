// Tries the rules of NOTES.md through the public interface, on crowded maps with many ties.
import random
import ./labels { Atlas, Cell, Feature, Font, Grid, Label, Placer, Rect, Sheet, Site, Vertex }
import ./plain_geometry
import ./plain_placer { Outcome, map_of, plain_points }
import ./sample_maps { extreme_atlas, random_atlas }

fn whole_map(atlas: Atlas) -> Sheet {
  var placer = Placer(atlas)
  placer.whole_map()
}

fn covers_some_of(label: Label, cell: Cell) -> Bool {
  label.shape.pieces.any(piece => plain_geometry.overlap(piece.cell, cell))
}

fn shows_in(label: Label, frame: Rect) -> Bool {
  covers_some_of(label, Cell.upright(frame.left, frame.top, frame.width(), frame.height()))
}

fn feature_of(atlas: Atlas, id: Str) -> Feature {
  atlas.features.first_where(feature => feature.id == id) else panic("no such feature")
}

fn priority_of(atlas: Atlas, id: Str) -> Int { feature_of(atlas, id).priority }

test "no two labels overlap" (seed: u32) {
  var rng = random.new(seed)
  labels = whole_map(random_atlas(edit rng)).labels
  for i, label in labels {
    for other in labels[..i] {
      expect not other.shape.pieces.any(piece => covers_some_of(label, piece.cell))
    }
  }
}

test "every kind of label takes its first free position, as a plain placer's does" (seed: u32) {
  var rng = random.new(seed)
  atlas = random_atlas(edit rng)
  all = whole_map(atlas)
  for id, expected in plain_placer.outcomes(atlas) {
    outcome: Outcome = if all.labels.first_where(it => it.id == id) is some(label) {
      :placed(label.shape)
    } else if all.left_off.first_where(it => it.id == id)?.reason is some(:blocked(by)) {
      :blocked(by)
    } else {
      :no_position
    }

    expect outcome == expected
  }
}

test "taking the less important features away changes nothing for the rest" (seed: u32) {
  var rng = random.new(seed)
  atlas = random_atlas(edit rng)
  least = rng.between(1, 2)
  all = whole_map(atlas)
  rest = whole_map(Atlas { ..atlas, features: atlas.features.filter(it => it.priority >= least) })
  expect rest.labels == all.labels.filter(it => priority_of(atlas, it.id) >= least)
  expect rest.left_off == all.left_off.filter(it => priority_of(atlas, it.id) >= least)
}

test "a sheet is its part of the whole map, alone or after others, in any file order" (seed: u32) {
  var rng = random.new(seed)
  atlas = random_atlas(edit rng)
  all = whole_map(atlas)
  var shuffled = copy atlas, order = [(1, 1), (2, 1), (3, 1), (1, 2), (2, 2), (3, 2)]
  rng.shuffle(edit shuffled.features)
  rng.shuffle(edit order)

  var in_turn = Placer(shuffled)
  for (column, row) in order {
    var alone = Placer(atlas)
    sheet = alone.sheet(column, row) else panic("no such sheet")
    expect sheet.labels == all.labels.filter(label => shows_in(label, sheet.frame))
    expect in_turn.sheet(column, row) == sheet
  }
}

fn is_on(feature: Feature, frame: Rect) -> Bool {
  page = plain_geometry.box(frame)
  match feature.site {
    :point(at, _) => frame.left <= at.x <= frame.right and frame.top <= at.y <= frame.bottom
    :road(line) => plain_geometry.line_meets(plain_points(line), page)
    :area(given) => {
      rings = given.map(ring => plain_points(ring))
      plain_geometry.shore_meets(rings, page) or plain_geometry.is_inside(page[0], rings)
    }
  }
}

fn check_left_off(sheet: Sheet, atlas: Atlas, placed: [Text]) {
  listed = sheet.labels.map(it => it.id) + sheet.left_off.map(it => it.id)
  for feature in atlas.features {
    if is_on(feature, sheet.frame) {
      expect listed.count(id => id == feature.id) == 1
    } else {
      expect not sheet.left_off.any(it => it.id == feature.id)
    }
  }

  for left_off in sheet.left_off {
    expect placed.has(left_off.id) == (left_off.reason is :elsewhere)
    :blocked(by) = left_off.reason else continue
    expect not by.is_empty()
    expect by.all(
      id => placed.has(id) and priority_of(atlas, id) >= priority_of(atlas, left_off.id)
    )
  }
}

test "each feature on a sheet is there once, with its label or a true reason" (seed: u32) {
  var rng = random.new(seed)
  atlas = random_atlas(edit rng)
  all = whole_map(atlas)
  placed = all.labels.map(label => label.id)
  check_left_off(all, atlas, placed)
  for row in 1..=atlas.grid.rows {
    for column in 1..=atlas.grid.columns {
      var placer = Placer(atlas)
      check_left_off(placer.sheet(column, row) else panic("no such sheet"), atlas, placed)
    }
  }
}

// Returns the atlas with just this feature, in the middle of a map so large that no edge is near.
fn without_edges(feature: Feature, atlas: Atlas) -> Atlas {
  site: Site = match feature.site {
    :point(at, radius) => :point(moved([at])[0], radius)
    :road(line) => :road(moved(line))
    :area(rings) => :area(rings.map(ring => moved(ring)))
  }

  grid = Grid { columns: 1, rows: 1, sheet_width: 2000, sheet_height: 2000 }
  Atlas { ..atlas, grid, features: [Feature { ..feature, site }] }
}

fn moved(vertices: [Vertex]) -> List<Vertex> {
  vertices.map(vertex => Vertex { x: vertex.x + 1000, y: vertex.y + 1000 })
}

test "a label that's said not to fit its feature doesn't fit on a larger map either" (seed: u32) {
  var rng = random.new(seed)
  atlas = random_atlas(edit rng)
  for left_off in whole_map(atlas).left_off {
    if left_off.reason is :misfit(:road_too_short | :road_too_winding | :area_too_small) {
      expect whole_map(without_edges(feature_of(atlas, left_off.id), atlas)).left_off == [left_off]
    }
  }
}

test "a feature that's all on the map and far from its edge is never off the map" (seed: u32) {
  var rng = random.new(seed)
  atlas = random_atlas(edit rng)
  for feature in atlas.features {
    expect whole_map(without_edges(feature, atlas)).left_off
      .all(it => it.reason != :misfit(:off_map))
  }
}

// Returns an upright cell's rectangle, or none if it's turned.
fn level_rect(cell: Cell) -> Rect? {
  if cell.along.y != 0 or cell.down.x != 0 or cell.along.x < 0 { return none }
  (left, top) = (cell.corner.x, cell.corner.y)
  Rect { left, top, right: left + cell.along.x, bottom: top + cell.down.y }
}

fn belongs_to(feature: Feature, cell: Cell, font: Font) -> Bool {
  match feature.site {
    :point(at, radius) => {
      rect = level_rect(cell) else return false
      distance =
        max(max(rect.left - at.x, at.x - rect.right), max(rect.top - at.y, at.y - rect.bottom))
      radius < distance <= radius + font.height / 4
    }
    :road(line) =>
      plain_geometry.distance_to_line(plain_geometry.center(cell), plain_points(line)) < 1.5
    :area(rings) => level_rect(cell) is some(rect)
      and plain_geometry.is_wholly_inside(rect, rings.map(ring => plain_points(ring)))
  }
}

fn has_size_of(text: Str, cell: Cell, font: Font) -> Bool {
  width = text.char_list().sum(char => Int(font.widths.get(char) else font.default_width else 0))
  (F64(cell.along.x).hypot(F64(cell.along.y)) - F64(width)).abs() < 1.0
    and (F64(cell.down.x).hypot(F64(cell.down.y)) - F64(font.height)).abs() < 1.0
}

test "a label is its feature's text, in its font, at its feature and on the map" (seed: u32) {
  var rng = random.new(seed)
  atlas = random_atlas(edit rng)
  map = map_of(atlas)
  for label in whole_map(atlas).labels {
    feature = feature_of(atlas, label.id)
    font = atlas.fonts.get(feature.font) else panic("no such font")
    var texts = List<Text>(), symbols = List<Cell>()
    for piece in label.shape.pieces {
      :text(text) = piece.mark else {
        symbols.push(piece.cell)
        continue
      }

      texts.push(text)
      expect belongs_to(feature, piece.cell, font) and has_size_of(text, piece.cell, font)
      expect plain_geometry.corners(piece.cell)
        .all(it => 0 <= it.x <= map.right and 0 <= it.y <= map.bottom)
    }

    expect texts.join(if feature.site is :area(_) { " " } else { "" }) == feature.label
    if feature.site is :point(at, radius) and radius > 0 {
      expect symbols == [Cell.upright(at.x - radius, at.y - radius, 2 * radius, 2 * radius)]
    } else {
      expect symbols == []
    }
  }
}

test "at the limits of every number, placing doesn't panic, and labels keep their size" (
  seed: u32,
) {
  var rng = random.new(seed)
  for _ in 0..5 {
    atlas = extreme_atlas(edit rng)
    font = atlas.fonts.get("plain") else panic("no such font")
    for label in whole_map(atlas).labels {
      expect label.shape.pieces.all(
        it => it.mark is not :text(text) or has_size_of(text, it.cell, font)
      )
    }
  }
}
