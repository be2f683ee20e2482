// Sets a name along a road. Each letter is centered on the road, and turned to follow it.
import ./fonts { Font, Letter }
import ./geometry { Cell, Rect }
import ./shapes { Misfit, Piece, Shape }
import ./tracks { Track }
import ./vectors { Vector }

const sharpest_turn = 0.82    // The cosine of 35°, between one letter and the next.
const furthest_over = -0.34   // The cosine of 110°. A letter that's turned further is upside down.
const rounding_overlap = 3.0  // Rounding can't push two letters further into each other than this.

pub data Name { letters: List<Letter>, width: F64, height: F64 }

pub fn Name.new(text: Str, font: Font) -> Name {
  Name { width: F64(font.measure(text)), letters: font.letters(text), height: F64(font.height) }
}

// Text reads from left to right, or else upward, whichever way the road was drawn. Returns 1 if
// that's with the direction, and -1 if it's against it.
pub fn reading_way(direction: Vector) -> F64 {
  if direction.x > 0.0 or (direction.x == 0.0 and direction.y < 0.0) { 1.0 } else { -1.0 }
}

// Sets the letters around `middle`. Returns their shape, and about how many radians they turn by.
pub fn follow(track: Track, middle: F64, name: Name) -> (Shape, F64) {
  Name { letters, width, height } = name
  chord = track.point_at(middle + width / 2.0).minus(track.point_at(middle - width / 2.0))
  way = reading_way(chord)

  // Letters that spread may run past the road's far end, while there's road left behind them.
  (start, near_end) = (middle - way * width / 2.0, if way > 0.0 { 0.0 } else { track.length() })
  set_letters(track, start, way, letters, height) catch :road_too_short {
    if (start - near_end).abs() >= height { fail Misfit.road_too_short }
    set_letters(track, near_end, way, letters, height)
  }
}

// The letters that are set so far. `extents[i]` covers `pieces[i]` and all before it.
data Setting { pieces: List<Piece> = [], extents: List<Rect> = [] }

fn Setting.new(letter_count: Size) -> Setting {
  var setting = Setting {}
  setting.pieces.reserve(letter_count)
  setting.extents.reserve(letter_count)
  setting
}

fn Setting.add(edit self, text: Str, cell: Cell) {
  @pieces.push(Piece { mark: :text(text), cell })
  bounds = cell.bounds()
  @extents.push(if @extents.last() is some(last) { last.joined(bounds) } else { bounds })
}

fn Setting.clashes(self, cell: Cell) -> Bool {
  bounds = cell.bounds()
  for i, piece in reverse @pieces {
    if not @extents[i].meets(bounds) { break }
    if piece.cell.clashes(cell, 0) { return true }
  }

  false
}

fn set_letters(track: Track, from: F64, way: F64, letters: [Letter], height: F64) -> (Shape, F64) {
  var setting = Setting(letters.size), start = from
  var last_heading: Vector? = none, bend = 0.0
  for letter in letters {
    (cell, heading, end) = set_letter(track, start, way, F64(letter.width), height, setting)
    if heading.x < furthest_over { fail Misfit.road_too_winding }
    if last_heading is some(last) {
      if heading.dot(last) < sharpest_turn { fail Misfit.road_too_winding }
      bend += heading.minus(last).length()
    }

    setting.add(letter.text, cell)
    last_heading = heading
    start = end
  }

  (Shape(setting.pieces), bend)
}

// Sets a letter from `start`, or a little further on if it would run into one that's already set,
// as on the inside of a bend. Returns its cell, its direction and where along the track it ends.
fn set_letter(
  track: Track,
  start: F64,
  way: F64,
  width: F64,
  height: F64,
  earlier: Setting,
) -> (Cell, Vector, F64) {
  var spacing = 0.0
  while spacing <= max(height / 2.0, 2.0) {
    end = start + way * (spacing + width)
    if not (-0.5 <= end <= track.length() + 0.5) { fail Misfit.road_too_short }

    middle = end - way * width / 2.0
    heading = heading_at(track, middle, way * max(width, height))
    cell = cell_at(track.point_at(middle), heading.times(width), heading.turned().times(height))
    if not earlier.clashes(cell) { return (cell, heading, end) }
    spacing = wider(spacing, height)
  }

  fail Misfit.road_too_winding
}

// Returns the next spacing to try. They go by a fiftieth of the height, after a few single units
// for letters on a straight slant, which only overlap because they're rounded.
fn wider(spacing: F64, height: F64) -> F64 {
  stride = max(height / 50.0, 0.5)
  if spacing >= stride { return spacing + stride }
  if spacing < rounding_overlap { min(spacing + 1.0, stride) } else { stride }
}

// Returns the road's direction over a span, so that narrow letters don't follow every small kink.
fn heading_at(track: Track, middle: F64, span: F64) -> Vector {
  chord = track.point_at(middle + span / 2.0).minus(track.point_at(middle - span / 2.0))
  if chord.length() == 0.0 { fail Misfit.road_too_winding }
  chord.times(1.0 / chord.length())
}

fn cell_at(center: Vector, along: Vector, down: Vector) -> Cell {
  corner = center.minus(along.plus(down).times(0.5))
  Cell { corner: corner.rounded(), along: along.rounded(), down: down.rounded() }
}
