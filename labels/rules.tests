// Tries the rules of NOTES.md through the public interface, on crowded maps with many ties.
import random
import ./labels { Atlas, Cell, Label, Placer, Rect, Sheet }
import ./plain_geometry
import ./plain_placer { Outcome }
import ./sample_maps { random_atlas }

fn whole_map(atlas: Atlas) -> Sheet {
  var placer = Placer(atlas)
  placer.whole_map()
}

fn covers_some_of(label: Label, cell: Cell) -> Bool {
  label.shape.pieces.any(piece => plain_geometry.overlap(piece.cell, cell))
}

fn shows_in(label: Label, frame: Rect) -> Bool {
  covers_some_of(label, Cell.upright(frame.left, frame.top, frame.width(), frame.height()))
}

fn priority_of(atlas: Atlas, id: Str) -> Int {
  atlas.features.first_where(feature => feature.id == id)?.priority else panic("no such feature")
}

test "no two labels overlap" (seed: u32) {
  var rng = random.new(seed)
  labels = whole_map(random_atlas(edit rng)).labels
  for i, label in labels {
    for other in labels[..i] {
      expect not other.shape.pieces.any(piece => covers_some_of(label, piece.cell))
    }
  }
}

test "every kind of label takes its first free position, as a plain placer's does" (seed: u32) {
  var rng = random.new(seed)
  atlas = random_atlas(edit rng)
  all = whole_map(atlas)
  for id, expected in plain_placer.outcomes(atlas) {
    outcome: Outcome = if all.labels.first_where(it => it.id == id) is some(label) {
      :placed(label.shape)
    } else if all.left_off.first_where(it => it.id == id)?.reason is some(:blocked(by)) {
      :blocked(by)
    } else {
      :no_position
    }

    expect outcome == expected
  }
}

test "taking the less important features away changes nothing for the rest" (seed: u32) {
  var rng = random.new(seed)
  atlas = random_atlas(edit rng)
  least = rng.between(1, 2)
  all = whole_map(atlas)
  rest = whole_map(Atlas { ..atlas, features: atlas.features.filter(it => it.priority >= least) })
  expect rest.labels == all.labels.filter(it => priority_of(atlas, it.id) >= least)
  expect rest.left_off == all.left_off.filter(it => priority_of(atlas, it.id) >= least)
}

test "a sheet is its part of the whole map, alone or after others, in any file order" (seed: u32) {
  var rng = random.new(seed)
  atlas = random_atlas(edit rng)
  all = whole_map(atlas)
  var shuffled = copy atlas, order = [(1, 1), (2, 1), (3, 1), (1, 2), (2, 2), (3, 2)]
  rng.shuffle(edit shuffled.features)
  rng.shuffle(edit order)

  var in_turn = Placer(shuffled)
  for (column, row) in order {
    var alone = Placer(atlas)
    sheet = alone.sheet(column, row) else panic("no such sheet")
    expect sheet.labels == all.labels.filter(label => shows_in(label, sheet.frame))
    expect in_turn.sheet(column, row) == sheet
  }
}

test "each town on a sheet is there once, with its label or a true reason" (seed: u32) {
  var rng = random.new(seed)
  atlas = random_atlas(edit rng)
  placed = whole_map(atlas).labels.map(label => label.id)
  var placer = Placer(atlas)
  sheet = placer.sheet(rng.between(1, 3), rng.between(1, 2)) else panic("no such sheet")
  frame = sheet.frame

  listed = sheet.labels.map(it => it.id) + sheet.left_off.map(it => it.id)
  for feature in atlas.features {
    :point(at, _) = feature.site else continue
    if frame.left <= at.x <= frame.right and frame.top <= at.y <= frame.bottom {
      expect listed.count(id => id == feature.id) == 1
    } else {
      expect not sheet.left_off.any(it => it.id == feature.id)
    }
  }

  for left_off in sheet.left_off {
    expect placed.has(left_off.id) == (left_off.reason is :elsewhere)
    :blocked(by) = left_off.reason else continue
    expect not by.is_empty()
    expect by.all(
      id => placed.has(id) and priority_of(atlas, id) >= priority_of(atlas, left_off.id)
    )
  }
}
