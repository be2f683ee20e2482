// Draws a sheet as SVG. Coordinates are taken from the frame's corner, since viewers round large
// ones.
import labels { Atlas, Cell, Feature, Grid, Piece, Point, Rect, Sheet, Vertex }
import markup

const longer_side_pixels = 1400

// Draws each feature that the sheet lists. A point whose label was dropped is a hollow red ring.
pub fn svg(atlas: Atlas, sheet: Sheet) -> Text {
  frame = sheet.frame
  listed = Set.of(sheet.labels.map(it => it.id) + sheet.left_off.map(it => it.id))
  dropped = Set.of(sheet.left_off.filter(it => it.reason is not :elsewhere).map(it => it.id))

  var areas = List<Html>(), roads = List<Html>(), rings = List<Html>()
  for feature in atlas.features {
    if not listed.has(feature.id) { continue }
    height = F64(text_height(atlas, feature))
    match feature.site {
      :area(outline) => {
        path = outline.map(ring => path_through(ring, frame) + "Z").join("")
        areas.push("<path d='{path}' stroke-width='{height / 12.0}'/>\n")
      }
      :road(line) => roads.push("<path d='{path_through(line, frame)}' stroke-width='{height}'/>\n")
      :point(at, radius) => if dropped.has(feature.id) {
        (x, y, r) = (at.x - frame.left, at.y - frame.top, max(F64(radius), height / 8.0))
        rings.push("<circle cx='{x}' cy='{y}' r='{r}' stroke-width='{height / 20.0}'/>\n")
      }
    }
  }

  pieces = sheet.labels.flat_map(label => label.shape.pieces.map(piece => drawn(piece, frame)))
  (width, height) = (frame.width(), frame.height())
  pixel = F64(max(width, height)) / F64(longer_side_pixels)
  picture: Html = """
    <svg xmlns='http://www.w3.org/2000/svg' viewBox='0 0 {width} {height}' width='{(F64(width) / pixel).ceil()}' height='{(F64(height) / pixel).ceil()}'>
    <rect width='{width}' height='{height}' fill='#f7f4ea'/>
    <g fill='#c3e0f0' fill-rule='evenodd' stroke='#86b6d3' stroke-linejoin='round'>{areas}</g>
    <g fill='none' stroke='#f3d9a0' stroke-linejoin='round' stroke-linecap='round'>{roads}</g>
    {sheet_edges(atlas.grid, frame, pixel)}
    <g fill='none' stroke='#d0604c'>{rings}</g>
    <g fill='#26303a' font-family='DejaVu Sans, Verdana, sans-serif' font-size='85' xml:space='preserve'>{pieces}</g>
    </svg>
    """
  picture.xml() + "\n"
}

fn text_height(atlas: Atlas, feature: Feature) -> Int {
  atlas.fonts.get(feature.font)?.height else panic("the placer checked the fonts")
}

fn path_through(vertices: [Vertex], frame: Rect) -> Text {
  "M" + vertices.map(vertex => "{vertex.x - frame.left} {vertex.y - frame.top}").join(" ")
}

fn sheet_edges(grid: Grid, frame: Rect, pixel: F64) -> Html {
  (width, height) = (grid.sheet_width, grid.sheet_height)
  """
    <pattern id='sheet' patternUnits='userSpaceOnUse' width='{width}' height='{height}'><rect width='{width}' height='{height}' fill='none' stroke='#9a968a' stroke-width='{pixel}'/></pattern>
    <rect width='{frame.width()}' height='{frame.height()}' fill='url(#sheet)'/>
    """
}

// Text is fitted to its cell, so the preview shows the user's sizes in whatever font the viewer
// has.
fn drawn(piece: Piece, frame: Rect) -> Html {
  Cell { corner, along, down } = piece.cell
  (x, y) = (corner.x - frame.left, corner.y - frame.top)
  match piece.mark {
    :symbol => "<circle cx='{x + along.x / 2}' cy='{y + down.y / 2}' r='{along.x / 2}'/>\n"
    :text(text) => {
      // In the text's own coordinates, the cell is 100 high.
      width = 100.0 * length(along) / length(down)
      matrix = "{shrunk(along, width)} {shrunk(down, 100.0)} {x} {y}"
      shown = without_controls(text)
      "<text transform='matrix({matrix})' y='78' textLength='{width.to_fixed(2)}' lengthAdjust='spacingAndGlyphs'>{shown}</text>\n"
    }
  }
}

// Replaces control characters and line separators. `Html.xml` replaces the rest that XML forbids.
fn without_controls(text: Str) -> Text {
  var shown = ""
  for char in text.chars {
    is_control = Int(char) is 0..=0x1f | 0x7f..=0x9f | 0x2028 | 0x2029
    shown.push_char(if is_control { '\u{fffd}' } else { char })
  }

  shown
}

fn length(side: Point) -> F64 { F64(side.x).hypot(F64(side.y)) }

fn shrunk(side: Point, by: F64) -> Text {
  "{(F64(side.x) / by).to_fixed(5)} {(F64(side.y) / by).to_fixed(5)}"
}
