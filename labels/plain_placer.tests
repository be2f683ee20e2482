// A slow and obvious placer, for tests to judge the library by. It takes its positions straight
// from the modules that make them, and shares nothing else with the library.
import ./areas
import ./labels { Atlas, Feature, Label, Point, Rect, Shape, Vertex }
import ./outlines { Outline }
import ./plain_geometry
import ./points
import ./roads

pub type Outcome = placed(Shape) | blocked(by: List<Text>) | no_position

pub fn plain_points(vertices: [Vertex]) -> List<Point> {
  vertices.map(vertex => Point { x: vertex.x, y: vertex.y })
}

pub fn map_of(atlas: Atlas) -> Rect {
  grid = atlas.grid
  Rect {
    left: 0,
    top: 0,
    right: grid.columns * grid.sheet_width,
    bottom: grid.rows * grid.sheet_height,
  }
}

fn positions_of(feature: Feature, atlas: Atlas) -> List<Shape> {
  font = atlas.fonts.get(feature.font) else panic("no such font")
  (text, map) = (feature.label, map_of(atlas))
  match feature.site {
    :point(at, radius) => points.positions(Point { x: at.x, y: at.y }, radius, text, font, map)
    :road(line) => roads.positions(plain_points(line), text, font, map)
    :area(rings) => areas.positions(Outline(rings.map(it => plain_points(it))), text, font, map)
  }
}

fn is_in_the_way(a: Shape, b: Shape, gap: Int) -> Bool {
  a.pieces.any(mine => b.pieces.any(theirs => plain_geometry.crowd(mine.cell, theirs.cell, gap)))
}

fn first_free(shapes: [Shape], placed: [Label], gap: Int) -> Outcome {
  var blockers = Set<Text>()
  for shape in shapes {
    blocker =
      placed.first_where(label => is_in_the_way(shape, label.shape, gap)) else return :placed(shape)
    blockers.add(blocker.id)
  }

  :blocked(placed.map(label => label.id).filter(id => blockers.has(id)))
}

// Returns what becomes of each feature's label, by id, from the most important to the least.
pub fn outcomes(atlas: Atlas) -> Map<Text, Outcome> {
  var outcomes = Map<Text, Outcome>(), placed = List<Label>()
  for feature in atlas.features.sorted_by(it => (-it.priority, it.id[..])) {
    shapes = positions_of(feature, atlas) catch _ {
      outcomes[feature.id] = :no_position
      continue
    }

    outcome = first_free(shapes, placed, atlas.gap)
    if outcome is :placed(shape) { placed.push(Label { id: feature.id, shape }) }
    outcomes[feature.id] = outcome
  }

  outcomes
}
