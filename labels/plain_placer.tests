// A slow and obvious placer, for tests to judge the library by. It takes its positions straight
// from the modules that make them, and shares nothing else with the library.
import ./areas
import ./labels { Atlas, Cell, Feature, Point, Rect, Shape, Vertex }
import ./outlines { Outline }
import ./plain_geometry
import ./points
import ./roads

pub type Outcome = placed(Shape) | blocked(by: List<Text>) | sheet_full | no_position

// A feature's first name, or its repeat on one sheet.
pub data Name { feature: Feature, sheet: Rect?, outcome: Outcome }

pub fn plain_points(vertices: [Vertex]) -> List<Point> {
  vertices.map(vertex => Point { x: vertex.x, y: vertex.y })
}

pub fn map_of(atlas: Atlas) -> Rect {
  grid = atlas.grid
  Rect {
    left: 0,
    top: 0,
    right: grid.columns * grid.sheet_width,
    bottom: grid.rows * grid.sheet_height,
  }
}

// Returns the sheets' frames, row by row.
pub fn frames_of(atlas: Atlas) -> List<Rect> {
  (columns, width, height) = (atlas.grid.columns, atlas.grid.sheet_width, atlas.grid.sheet_height)
  List.filled_by(columns * atlas.grid.rows, i => {
    (left, top) = (i % columns * width, i / columns * height)
    Rect { left, top, right: left + width, bottom: top + height }
  })
}

pub fn is_on(feature: Feature, frame: Rect) -> Bool {
  page = plain_geometry.box(frame)
  match feature.site {
    :point(at, _) => frame.left <= at.x <= frame.right and frame.top <= at.y <= frame.bottom
    :road(line) => plain_geometry.line_meets(plain_points(line), page)
    :area(given) => {
      rings = given.map(ring => plain_points(ring))
      plain_geometry.shore_meets(rings, page) or plain_geometry.is_inside(page[0], rings)
    }
  }
}

pub fn is_whole_in(shape: Shape, frame: Rect) -> Bool {
  shape.pieces
    .flat_map(piece => plain_geometry.corners(piece.cell))
    .all(it => frame.left <= it.x <= frame.right and frame.top <= it.y <= frame.bottom)
}

fn positions_of(feature: Feature, atlas: Atlas, map: Rect) -> List<Shape> {
  font = atlas.fonts.get(feature.font) else panic("no such font")
  text = feature.label.trim_chars(" ")
  match feature.site {
    :point(at, radius) => points.positions(Point { x: at.x, y: at.y }, radius, text, font, map)
    :road(line) => roads.positions(plain_points(line), text, font, map)
    :area(rings) => areas.positions(Outline(rings.map(it => plain_points(it))), text, font, map)
  }
}

pub fn are_closer_than(a: Shape, b: Shape, gap: Int) -> Bool {
  a.pieces.any(mine => b.pieces.any(theirs => plain_geometry.crowd(mine.cell, theirs.cell, gap)))
}

fn is_in_the_way(other: Name, feature: Feature, shape: Shape, gap: Int) -> Bool {
  :placed(taken) = other.outcome else return false
  are_closer_than(shape, taken, gap)
    or (other.feature.id == feature.id
      and are_closer_than(shape, taken, feature.repeat?.apart else 0))
}

fn is_printed_on(shape: Shape, frame: Rect) -> Bool {
  page = Cell.upright(frame.left, frame.top, frame.right - frame.left, frame.bottom - frame.top)
  shape.pieces.any(piece => plain_geometry.overlap(piece.cell, page))
}

fn would_pass_limit(shape: Shape, earlier: [Name], atlas: Atlas) -> Bool {
  max_labels = atlas.max_labels else return false
  frames_of(atlas).any(frame => {
    is_printed_on(shape, frame)
      and earlier.count(it => it.outcome is :placed(other) and is_printed_on(other, frame))
        >= max_labels
  })
}

fn first_free(feature: Feature, shapes: [Shape], earlier: [Name], atlas: Atlas) -> Outcome {
  gap = atlas.gap
  var blockers = Set<Int>(), has_clear_place = false
  for shape in shapes {
    if earlier.find_where(other => is_in_the_way(other, feature, shape, gap)) is some(blocker) {
      blockers.add(blocker)
    } else if would_pass_limit(shape, earlier, atlas) {
      has_clear_place = true
    } else {
      return :placed(shape)
    }
  }

  if has_clear_place { return :sheet_full }

  own_name = earlier.find_where(other => {
    other.feature.id == feature.id
      and shapes.any(shape => is_in_the_way(other, feature, shape, gap))
  })

  var by = List<Text>()
  for at, other in earlier {
    if blockers.has(at) or own_name == at { by.push_unique(other.feature.id) }
  }

  :blocked(by)
}

fn needs_repeat(feature: Feature, frame: Rect, earlier: [Name]) -> Bool {
  first = earlier.first_where(it => it.feature.id == feature.id) else panic("no first name")
  is_on(feature, frame) and match first.outcome {
    :placed(shape) => not is_whole_in(shape, frame)
    :blocked(_) | :sheet_full => true
    :no_position => false
  }
}

// Returns what becomes of each name that's tried, from the most important to the least.
pub fn outcomes(atlas: Atlas) -> List<Name> {
  frames = frames_of(atlas)
  var turns = List<(Int, Bool, Text, Int)>()
  for feature in atlas.features {
    turns.push((-feature.priority, false, feature.id, 0))
    repeat = feature.repeat else continue
    for at in 0..frames.size {
      turns.push((-(repeat.priority else feature.priority), true, feature.id, at))
    }
  }

  var names = List<Name>()
  for (_, is_repeat, id, at) in turns.sorted() {
    feature = atlas.features.first_where(it => it.id == id) else panic("no such feature")
    sheet: Rect? = if is_repeat { frames[at] } else { none }
    if is_repeat and not needs_repeat(feature, frames[at], names) { continue }
    shapes = positions_of(feature, atlas, sheet else map_of(atlas)) catch _ { [] }
    outcome: Outcome = if shapes.is_empty() {
      :no_position
    } else {
      first_free(feature, shapes, names, atlas)
    }

    names.push(Name { feature, sheet, outcome })
  }

  names
}
