// Tries the rules of NOTES.md through the public interface, on crowded maps with many ties.
import random
import ./labels {
  Atlas, Cell, Feature, Font, Grid, Label, LeftOff, Placer, Rect, Sheet, Site, Vertex,
}
import ./plain_geometry
import ./plain_placer { Name, Outcome, frames_of, is_on, is_whole_in, map_of, plain_points }
import ./sample_maps {
  extreme_atlas, extreme_repeating_atlas, limited_atlas, random_atlas, repeating_atlas,
}

fn whole_map(atlas: Atlas) -> Sheet {
  var placer = Placer(atlas)
  placer.whole_map()
}

fn covers_some_of(label: Label, cell: Cell) -> Bool {
  label.shape.pieces.any(piece => plain_geometry.overlap(piece.cell, cell))
}

fn shows_in(label: Label, frame: Rect) -> Bool {
  covers_some_of(label, Cell.upright(frame.left, frame.top, frame.width(), frame.height()))
}

fn feature_of(atlas: Atlas, id: Str) -> Feature {
  atlas.features.first_where(feature => feature.id == id) else panic("no such feature")
}

fn priority_of(atlas: Atlas, id: Str) -> Int { feature_of(atlas, id).priority }

fn any_atlas(edit rng: random.Rng) -> Atlas {
  match each(0..3) {
    0 => random_atlas(edit rng)
    1 => repeating_atlas(edit rng)
    else => limited_atlas(edit rng)
  }
}

test "no two labels overlap" (seed: u32) {
  var rng = random.new(seed)
  labels = whole_map(any_atlas(edit rng)).labels
  for i, label in labels {
    for other in labels[..i] {
      expect not other.shape.pieces.any(piece => covers_some_of(label, piece.cell))
    }
  }
}

test "every kind of label takes its first free position, as a plain placer's does" (seed: u32) {
  var rng = random.new(seed)
  atlas = random_atlas(edit rng)
  all = whole_map(atlas)
  for name in plain_placer.outcomes(atlas) {
    id = name.feature.id
    outcome: Outcome = if all.labels.first_where(it => it.id == id) is some(label) {
      :placed(label.shape)
    } else if all.left_off.first_where(it => it.id == id)?.reason is some(:blocked(by)) {
      :blocked(by)
    } else {
      :no_position
    }

    expect outcome == name.outcome
  }
}

test "taking the less important features away changes nothing for the rest" (seed: u32) {
  var rng = random.new(seed)
  atlas = Atlas { ..random_atlas(edit rng), max_labels: each(none, some(2)) }
  least = rng.between(1, 2)
  all = whole_map(atlas)
  rest = whole_map(Atlas { ..atlas, features: atlas.features.filter(it => it.priority >= least) })
  expect rest.labels == all.labels.filter(it => priority_of(atlas, it.id) >= least)
  expect rest.left_off == all.left_off.filter(it => priority_of(atlas, it.id) >= least)
}

test "a sheet is its part of the whole map, alone or after others, in any file order" (seed: u32) {
  var rng = random.new(seed)
  atlas = any_atlas(edit rng)
  all = whole_map(atlas)
  var shuffled = copy atlas, order = frames_of(atlas)
  rng.shuffle(edit shuffled.features)
  rng.shuffle(edit order)

  var in_turn = Placer(shuffled)
  for frame in order {
    (column, row) = (frame.right / frame.width(), frame.bottom / frame.height())
    var alone = Placer(atlas)
    sheet = alone.sheet(column, row) else panic("no such sheet")
    expect sheet.labels == all.labels.filter(label => shows_in(label, sheet.frame))
    expect in_turn.sheet(column, row) == sheet
  }
}

fn check_left_off(sheet: Sheet, atlas: Atlas, placed: [Text]) {
  listed = sheet.labels.map(it => it.id) + sheet.left_off.map(it => it.id)
  for feature in atlas.features {
    if is_on(feature, sheet.frame) {
      expect listed.count(id => id == feature.id) == 1
    } else {
      expect not sheet.left_off.any(it => it.id == feature.id)
    }
  }

  for left_off in sheet.left_off {
    expect placed.has(left_off.id) == (left_off.reason is :elsewhere)
    :blocked(by) = left_off.reason else continue
    expect not by.is_empty()
    expect by.all(
      id => placed.has(id) and priority_of(atlas, id) >= priority_of(atlas, left_off.id)
    )
  }
}

test "each feature on a sheet is there once, with its label or a true reason" (seed: u32) {
  var rng = random.new(seed)
  atlas = random_atlas(edit rng)
  all = whole_map(atlas)
  placed = all.labels.map(label => label.id)
  check_left_off(all, atlas, placed)
  for row in 1..=atlas.grid.rows {
    for column in 1..=atlas.grid.columns {
      var placer = Placer(atlas)
      check_left_off(placer.sheet(column, row) else panic("no such sheet"), atlas, placed)
    }
  }
}

fn all_sheets(atlas: Atlas) -> List<Sheet> {
  var placer = Placer(atlas)
  frames_of(atlas).map(frame => {
    placer.sheet(frame.right / frame.width(), frame.bottom / frame.height())
      else panic("no such sheet")
  })
}

fn labels_of(names: [Name]) -> List<Label> {
  names.filter_map(name => {
    :placed(shape) = name.outcome else return none
    Label { id: name.feature.id, shape, is_repeat: name.sheet is not none }
  })
}

// `whole` is where a first name's reason for having no position comes from, which is tested below.
fn listing_of(name: Name, whole: Sheet) -> LeftOff {
  id = name.feature.id
  match name.outcome {
    :placed(_) => LeftOff { id, reason: :elsewhere }
    :blocked(by) => LeftOff { id, reason: :blocked(by) }
    :sheet_full => LeftOff { id, reason: :sheet_full }
    :no_position if name.sheet is not none => LeftOff { id, reason: :misfit(:no_room_on_sheet) }
    :no_position => whole.left_off.first_where(it => it.id == id) else panic("it isn't listed")
  }
}

fn check_against_plain_placer(atlas: Atlas) {
  (names, all) = (plain_placer.outcomes(atlas), whole_map(atlas))
  expect all.labels == labels_of(names)
  unnamed = names.filter(name => {
    name.sheet is none
      and is_on(name.feature, all.frame)
      and not all.labels.any(label => label.id == name.feature.id)
  })

  expect all.left_off == unnamed.map(name => listing_of(name, all))

  for sheet in all_sheets(atlas) {
    expect sheet.labels == all.labels.filter(label => shows_in(label, sheet.frame))
    listed = names.filter(name => {
      if name.sheet is some(frame) {
        return frame == sheet.frame and name.outcome is not :placed(_)
      }

      is_on(name.feature, sheet.frame)
        and not sheet.labels.any(label => label.id == name.feature.id)
        and (name.feature.repeat is none or name.outcome is :no_position)
    })

    expect sheet.left_off == listed.map(name => listing_of(name, all))
  }
}

test "with repeats, every sheet and the whole map are what a plain placer makes" (seed: u32) {
  var rng = random.new(seed)
  check_against_plain_placer(repeating_atlas(edit rng))
}

test "with a limit, every sheet and the whole map are what a plain placer makes" (seed: u32) {
  var rng = random.new(seed)
  check_against_plain_placer(limited_atlas(edit rng))
}

test "no sheet has more labels than the limit" (seed: u32) {
  var rng = random.new(seed)
  atlas = limited_atlas(edit rng)
  max_labels = atlas.max_labels else panic("it has a limit")
  expect all_sheets(atlas).all(sheet => sheet.labels.size <= max_labels)
}

test "a limit that the fullest sheet just meets changes nothing" (seed: u32) {
  var rng = random.new(seed)
  atlas = Atlas { ..limited_atlas(edit rng), max_labels: none }
  sheets = all_sheets(atlas)
  fullest = sheets.map(sheet => sheet.labels.size).max() else panic("there are sheets")
  limited = Atlas { ..atlas, max_labels: max(fullest, 1) }
  expect all_sheets(limited) == sheets and whole_map(limited) == whole_map(atlas)
}

test "each sheet that a repeating feature is on has one whole name, or else one reason" (
  seed: u32,
) {
  var rng = random.new(seed)
  atlas = Atlas { ..repeating_atlas(edit rng), max_labels: each(none, some(2)) }
  for sheet in all_sheets(atlas) {
    expect sheet.labels.all(label => not label.is_repeat or is_whole_in(label.shape, sheet.frame))
    for feature in atlas.features {
      if feature.repeat is none or not is_on(feature, sheet.frame) { continue }
      whole = sheet.labels.count(it => it.id == feature.id and is_whole_in(it.shape, sheet.frame))
      reasons = sheet.left_off.filter(it => it.id == feature.id).map(it => it.reason)
      expect whole + reasons.size == 1 and not reasons.has(:elsewhere)
    }
  }
}

test "no two names of a feature are closer than it asks, or than the gap" (seed: u32) {
  var rng = random.new(seed)
  atlas = repeating_atlas(edit rng)
  labels = whole_map(atlas).labels
  for i, label in labels {
    repeat = feature_of(atlas, label.id).repeat else continue
    for other in labels[..i].filter(it => it.id == label.id) {
      expect not plain_placer.are_closer_than(
        label.shape,
        other.shape,
        max(repeat.apart, atlas.gap),
      )
    }
  }
}

test "repeats change nothing for a first name that's at least as important" (seed: u32) {
  var rng = random.new(seed)
  atlas = repeating_atlas(edit rng)
  top = atlas.features.filter_map(it => (try it.repeat).priority else it.priority).max() else return
  plain = Atlas { ..atlas, features: atlas.features.map(it => Feature { ..it, repeat: none }) }
  expect whole_map(atlas).labels.filter(it => not it.is_repeat and priority_of(atlas, it.id) >= top)
    == whole_map(plain).labels.filter(it => priority_of(atlas, it.id) >= top)
}

// A font needn't have a width for a space that isn't inside a name.
test "spaces around names change no answer" (seed: u32) {
  var rng = random.new(seed), atlas = any_atlas(edit rng)
  if rng.chance(0.5) {
    widths = Map.of("ElyA1Wes".char_list(), char => (char, labels.Length(6)))
    atlas.fonts["plain"] = Font { height: 10, widths }
  }

  var padded = copy atlas
  for edit feature in padded.features {
    feature.label = " ".repeat(rng.below(3)) + feature.label + " ".repeat(rng.below(20))
  }

  expect all_sheets(padded) == all_sheets(atlas) and whole_map(padded) == whole_map(atlas)
}

// Returns the atlas with just this feature, in the middle of a map so large that no edge is near.
fn without_edges(feature: Feature, atlas: Atlas) -> Atlas {
  site: Site = match feature.site {
    :point(at, radius) => :point(moved([at])[0], radius)
    :road(line) => :road(moved(line))
    :area(rings) => :area(rings.map(ring => moved(ring)))
  }

  grid = Grid { columns: 1, rows: 1, sheet_width: 2000, sheet_height: 2000 }
  Atlas { ..atlas, grid, features: [Feature { ..feature, site }] }
}

fn moved(vertices: [Vertex]) -> List<Vertex> {
  vertices.map(vertex => Vertex { x: vertex.x + 1000, y: vertex.y + 1000 })
}

test "a label that's said not to fit its feature doesn't fit on a larger map either" (seed: u32) {
  var rng = random.new(seed)
  atlas = random_atlas(edit rng)
  for left_off in whole_map(atlas).left_off {
    if left_off.reason is :misfit(:road_too_short | :road_too_winding | :area_too_small) {
      expect whole_map(without_edges(feature_of(atlas, left_off.id), atlas)).left_off == [left_off]
    }
  }
}

test "a feature that's all on the map and far from its edge is never off the map" (seed: u32) {
  var rng = random.new(seed)
  atlas = random_atlas(edit rng)
  for feature in atlas.features {
    expect whole_map(without_edges(feature, atlas)).left_off
      .all(it => it.reason != :misfit(:off_map))
  }
}

// Returns an upright cell's rectangle, or none if it's turned.
fn level_rect(cell: Cell) -> Rect? {
  if cell.along.y != 0 or cell.down.x != 0 or cell.along.x < 0 { return none }
  (left, top) = (cell.corner.x, cell.corner.y)
  Rect { left, top, right: left + cell.along.x, bottom: top + cell.down.y }
}

fn belongs_to(feature: Feature, cell: Cell, font: Font) -> Bool {
  match feature.site {
    :point(at, radius) => {
      rect = level_rect(cell) else return false
      distance =
        max(max(rect.left - at.x, at.x - rect.right), max(rect.top - at.y, at.y - rect.bottom))
      radius < distance <= radius + font.height / 4
    }
    :road(line) =>
      plain_geometry.distance_to_line(plain_geometry.center(cell), plain_points(line)) < 1.5
    :area(rings) => level_rect(cell) is some(rect)
      and plain_geometry.is_wholly_inside(rect, rings.map(ring => plain_points(ring)))
  }
}

fn has_size_of(text: Str, cell: Cell, font: Font) -> Bool {
  width = text.char_list().sum(char => Int(font.widths.get(char) else font.default_width else 0))
  (F64(cell.along.x).hypot(F64(cell.along.y)) - F64(width)).abs() < 1.0
    and (F64(cell.down.x).hypot(F64(cell.down.y)) - F64(font.height)).abs() < 1.0
}

test "a label is its feature's text, in its font, at its feature and on the map" (seed: u32) {
  var rng = random.new(seed)
  atlas = any_atlas(edit rng)
  map = map_of(atlas)
  for label in whole_map(atlas).labels {
    feature = feature_of(atlas, label.id)
    font = atlas.fonts.get(feature.font) else panic("no such font")
    var texts = List<Text>(), symbols = List<Cell>()
    for piece in label.shape.pieces {
      :text(text) = piece.mark else {
        symbols.push(piece.cell)
        continue
      }

      texts.push(text)
      expect belongs_to(feature, piece.cell, font) and has_size_of(text, piece.cell, font)
      expect plain_geometry.corners(piece.cell)
        .all(it => 0 <= it.x <= map.right and 0 <= it.y <= map.bottom)
    }

    expect texts.join(if feature.site is :area(_) { " " } else { "" }) == feature.label
    if feature.site is :point(at, radius) and radius > 0 {
      expect symbols == [Cell.upright(at.x - radius, at.y - radius, 2 * radius, 2 * radius)]
    } else {
      expect symbols == []
    }
  }
}

test "at the limits of every number, placing doesn't panic, and labels keep their size" (
  seed: u32,
) {
  var rng = random.new(seed)
  for round in 0..7 {
    atlas = if round < 5 { extreme_atlas(edit rng) } else { extreme_repeating_atlas(edit rng) }
    font = atlas.fonts.get("plain") else panic("no such font")
    for label in whole_map(atlas).labels {
      expect label.shape.pieces.all(
        it => it.mark is not :text(text) or has_size_of(text, it.cell, font)
      )
    }
  }
}
