// Positions inside an area: level text on one line, or else on two.
import ./fonts { Font }
import ./geometry { Cell, Point, Rect }
import ./outlines { Outline, Span }
import ./shapes { Misfit, Piece, Shape }
import ./vectors { Vector }

// These keep the work on a very large or ragged area in proportion to its outline.
const rows_per_area = 64
const columns_per_row = 16
const spans_per_row = 8
const rows_per_batch = 256

// If fewer rows than this have room, closer ones are tried.
const enough_rows = 8

data TextLine { text: Str, width: Int }

// The part of an area that's in a region.
data Patch {
  region: Rect,

  // Room is measured to this. It only has to be right inside the region, so it may be cut to that.
  shore: read Outline,

  // Rows are chosen by this, as a corner that's beside the region counts too.
  whole: read Outline,
}

fn Patch.new(outline: Outline, region: Rect) -> Patch {
  Patch { region, shore: outline, whole: outline }
}

// Returns the positions that are wholly inside both the area and the map, the roomiest first.
pub fn positions(outline: Outline, text: Str, font: Font, region: Rect) -> List<Shape> {
  claim if succeeds {
    not result.is_empty() and every shape in result { shape.has_text_within(region) }
  }

  layouts = layouts_of(text, font)
  if not outline.meets(region) { fail Misfit.off_map }

  // The map's edge may be to blame, so the area is only too small if no part of it has room.
  var shapes = Patch(outline, region).positions(layouts, font)
  if shapes.is_empty() and not region.covers(outline.bounds) {
    shapes = Patch(outline, outline.bounds).positions(layouts, font)
  }

  if shapes.is_empty() { fail Misfit.area_too_small }
  shapes.retain(shape => region.covers(shape.bounds))
  if shapes.is_empty() { fail Misfit.off_map }
  shapes
}

// What's worked out once for an area that's named on many sheets. `boxes` has the places that each
// layout gets when the whole area is tried.
pub type Survey {
  outline: Frozen<Outline>,
  text: Text,
  font: Frozen<Font>,
  boxes: List<List<Rect>>,
}

pub fn Survey.new(take outline: Frozen<Outline>, text: Str, take font: Frozen<Font>) -> Survey {
  boxes =
    layouts_of(text, font).map(lines => Patch(outline, outline.bounds).boxes(lines, font.height))
  Survey { outline, text, font, boxes }
}

// Returns what `positions` does for a sheet that the area is on, and fails when it does, though
// maybe for another reason. It only looks at the shore near the sheet.
pub fn Survey.positions(self, frame: Rect) -> List<Shape> {
  claim if succeeds {
    not result.is_empty() and every shape in result { shape.has_text_within(frame) }
  }

  layouts = layouts_of(@text, @font)
  shore = @outline.cut_to(frame)
  var shapes = Patch { region: frame, shore, whole: @outline }.positions(layouts, @font)
  if shapes.is_empty() {
    everywhere = Patch(@outline, @outline.bounds)
    for i, lines in layouts {
      boxes = @boxes[i].filter(box => frame.covers(box))
      shapes.append(everywhere.roomiest_first(boxes, lines, @font.height))
    }
  }

  shapes.retain(shape => frame.covers(shape.bounds))
  if shapes.is_empty() { fail Misfit.area_too_small }
  shapes
}

// Returns the positions of each layout in turn.
fn Patch.positions(self, layouts: [List<TextLine>], font: Font) -> List<Shape> {
  layouts.flat_map(lines => @roomiest_first(@boxes(lines, font.height), lines, font.height))
}

// Returns the text on one line, and then on two if it can be broken.
fn layouts_of(text: Str, font: Font) -> List<List<TextLine>> {
  var layouts: List<List<TextLine>> = [[TextLine { text, width: font.measure(text) }]]
  if wrapped(text, font) is some(lines) { layouts.push(lines.list()) }
  layouts
}

// Breaks text at the space that makes it narrowest. Returns none if no space has text on both
// sides.
fn wrapped(text: Str, font: Font) -> [TextLine; 2]? {
  var best: [TextLine; 2]? = none
  for at, byte in text.bytes {
    if byte != ' ' { continue }
    (first, second) = (text[..at].trim_end(), text[at..].trim_start())
    lines = [
      TextLine { text: first, width: font.measure(first) },
      TextLine { text: second, width: font.measure(second) },
    ] catch :no_text {
      continue
    }

    if best is not some(other) or widest(lines) < widest(other) { best = lines }
  }

  best
}

fn widest(lines: [TextLine]) -> Int { lines.map(line => line.width).max() else panic("no lines") }

// Returns the places where these lines fit, one above the other.
fn Patch.boxes(self, lines: [TextLine], line_height: Int) -> List<Rect> {
  (width, height) = (widest(lines), lines.size * line_height)
  visible = @whole.bounds.cut_to(@region)
  fine_step = line_height.ceil_div(4)
  row_step = max(fine_step, visible.height() / rows_per_area)
  rows = outward(visible.top, visible.bottom - height, row_step)
  var boxes = boxes_on(rows, @shore, width, height, visible)

  // Rows that are far apart can miss most of the room, as in a small lake with a long outlet.
  if row_step > fine_step and Set.of(boxes.map(box => box.top)).size < enough_rows {
    worth_trying = rows_worth_trying(@whole, height, fine_step, visible)
    closer = rows_with_room(worth_trying, @shore, width, height, visible)
    boxes.append(boxes_on(closer, @shore, width, height, visible))
  }

  boxes
}

fn Patch.roomiest_first(self, boxes: [Rect], lines: [TextLine], line_height: Int) -> List<Shape> {
  // The sort is stable, so of those that are equally roomy the most central comes first.
  var ranked = boxes.map(box => (room_around(box, @shore, @region), box))
  ranked.sort_by(((room, _)) => -room)
  ranked.map(((_, box)) => stacked(lines, line_height, box))
}

fn boxes_on(rows: [Int], outline: Outline, width: Int, height: Int, visible: Rect) -> List<Rect> {
  var boxes = List<Rect>()
  for top in rows {
    spans = roomy_spans(outline, top, width, height, visible)
    column_step =
      max(width.ceil_div(4), spans.sum(span => span.right - span.left) / columns_per_row)
    for span in spans {
      for left in outward(span.left, span.right - width, column_step) {
        boxes.push(Rect { left, top, right: left + width, bottom: top + height })
      }
    }
  }

  boxes
}

// Returns some of the rows where a box fits, from the middle outward, if it fits on any.
fn rows_with_room(
  rows: [Int],
  outline: Outline,
  width: Int,
  height: Int,
  visible: Rect,
) -> List<Int> {
  var found = List<Int>()
  for batch in rows.chunks(rows_per_batch) {
    nearby = outline.cut_to_band(batch[0], batch[batch.size - 1] + height)
    found.append(
      batch.filter(top => not roomy_spans(nearby, top, width, height, visible).is_empty())
    )
  }

  if found.is_empty() { return [] }
  middle = (found[0] + found[found.size - 1]) / 2
  kept = found.chunks(found.size.ceil_div(rows_per_area)).map(run => run[run.size / 2])
  kept.sorted_by(top => (top - middle).abs())
}

// Between one bend of the shore and the next, a span only widens or only narrows. So the widest
// rows are those around the bends. Rows 1, 2, 4 and so on from those show how far the room goes,
// and the row midway is added as it's furthest from them.
fn rows_worth_trying(outline: Outline, height: Int, step: Int, visible: Rect) -> List<Int> {
  bends = outline.bends(visible).map(y => y - visible.top)
  var rows = List<Int>()
  for i, y in bends {
    first = (y - height).floor_div(step)
    for row in first..=y.ceil_div(step) { rows.push(row) }
    if i == 0 { continue }

    rows.push((bends[i - 1] + y - height) / 2 / step)
    last = bends[i - 1].ceil_div(step)
    var away = 1
    while 2 * away < first - last {
      rows.extend([last + away, first - away])
      away *= 2
    }
  }

  rows.sort()
  rows.dedup()
  rows
    .map(row => visible.top + row * step)
    .filter(top => visible.top <= top <= visible.bottom - height)
}

// Returns numbers from `low` to `high` that are `step` apart, from the middle outward.
fn outward(low: Int, high: Int, step: Int) -> List<Int> {
  if low > high { return [] }
  middle = low + (high - low) / 2
  var numbers: List<Int> = [middle]
  for i in 1..=(middle - low) / step { numbers.extend([middle - i * step, middle + i * step]) }
  numbers
}

// Returns the widest few spans of the row in which a box fits.
fn roomy_spans(outline: Outline, top: Int, width: Int, height: Int, region: Rect) -> List<Span> {
  var spans = outline.spans(top, top + height)
    .map(span => Span { left: max(span.left, region.left), right: min(span.right, region.right) })
  spans.retain(span => span.right - span.left >= width)
  spans.sort_by_int(span => span.left - span.right)
  spans.truncate(spans_per_row)
  spans
}

// Returns how far the box's center is from the nearest shore or edge of the map.
fn room_around(box: Rect, outline: Outline, region: Rect) -> F64 {
  low = seen_from(box, Point { x: region.left, y: region.top })
  high = seen_from(box, Point { x: region.right, y: region.bottom })
  var room = min(min(-low.x, -low.y), min(high.x, high.y))
  for edge in outline.edges {
    room = min(room, distance_to_segment(seen_from(box, edge.upper), seen_from(box, edge.lower)))
  }

  room
}

// Measures from the box's center, in units of the box with a margin around it. So a long name looks
// for a long space, and the margin keeps it from hugging a shore to gain a little width.
fn seen_from(box: Rect, point: Point) -> Vector {
  (width, height) = (F64(box.width()), F64(box.height()))
  margins = width / 2.0
  Vector {
    x: (F64(point.x - box.left) - width / 2.0) / (width + margins),
    y: (F64(point.y - box.top) - height / 2.0) / (height + margins),
  }
}

// Returns the distance from (0, 0).
fn distance_to_segment(from: Vector, to: Vector) -> F64 {
  direction = to.minus(from)
  if from.dot(direction) >= 0.0 { return from.length() }
  if to.dot(direction) <= 0.0 { return to.length() }
  from.dot(direction.turned()).abs() / direction.length()
}

fn stacked(lines: [TextLine], line_height: Int, box: Rect) -> Shape {
  var pieces = List<Piece>()
  for i, line in lines {
    (left, top) = (box.left + (box.width() - line.width) / 2, box.top + i * line_height)
    pieces.push(Piece {
      mark: :text(line.text),
      cell: Cell.upright(left, top, line.width, line_height),
    })
  }

  Shape(pieces)
}
