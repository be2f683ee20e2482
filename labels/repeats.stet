// Which repeats a map has, and where they rank among its first names.
import ./entries { Entry }
import ./geometry { Rect }
import ./grids { Grid }

// Higher priorities come first. Of equal ones, first names go by id, and then repeats go by id, row
// and column. An id belongs to one feature, and every name of it but the earliest is a repeat.
pub spec fn is_lined_up(entries: [Entry]) -> Bool {
  every rank, b in entries {
    every a in entries[..rank] {
      a.priority() >= b.priority()
        and (if a.priority() == b.priority() { tie_is_in_order(a, b) })
        and if a.feature.id == b.feature.id {
          identical(a.feature, b.feature) and b.sheet is not none
        }
    }
  }
}

spec fn tie_is_in_order(a: Entry, b: Entry) -> Bool {
  theirs = b.sheet else return a.sheet is none and a.feature.id < b.feature.id
  mine = a.sheet else return true
  if a.feature.id != b.feature.id { return a.feature.id < b.feature.id }
  mine.top < theirs.top or (mine.top == theirs.top and mine.left <= theirs.left)
}

// Adds a repeat for each sheet that a repeating feature is on. Whether that sheet needs it depends
// on where the first name goes, which the contest decides later. `firsts` are ranked already.
pub fn with_repeats(take firsts: List<Entry>, grid: Grid) -> List<Entry> {
  var repeats = List<Entry>()
  for first in firsts {
    if first.feature.repeat is none { continue }
    var frames = List<Rect>()
    add_frames(
      first,
      grid,
      Rect { left: 0, top: 0, right: grid.columns, bottom: grid.rows },
      edit frames,
    )
    repeats.append(first.repeats_on(frames))
  }

  if repeats.is_empty() { return firsts }
  firsts.append(repeats)
  firsts.sort_with((a, b) => comes_before(a, b))
  firsts
}

fn comes_before(a: Entry, b: Entry) -> Bool {
  if a.priority() != b.priority() { return a.priority() > b.priority() }
  match (a.sheet, b.sheet) {
    (none, none) => a.feature.id < b.feature.id
    (none, some(_)) => true
    (some(_), none) => false
    (some(mine), some(theirs)) =>
      (a.feature.id[..], mine.top, mine.left) < (b.feature.id[..], theirs.top, theirs.left)
  }
}

// Adds the frame of each sheet in the block that the feature is on. The block is measured in
// sheets, and it's halved so that a long road doesn't ask about every sheet within its bounds.
fn add_frames(entry: Entry, grid: Grid, block: Rect, edit frames: List<Rect>) {
  frame = grid.frame_around(block)
  if not entry.lies_on(frame) { return }
  if block.width() == 1 and block.height() == 1 { return frames.push(frame) }

  if block.width() >= block.height() {
    middle = block.left + block.width() / 2
    add_frames(entry, grid, Rect { ..block, right: middle }, edit frames)
    add_frames(entry, grid, Rect { ..block, left: middle }, edit frames)
  } else {
    middle = block.top + block.height() / 2
    add_frames(entry, grid, Rect { ..block, bottom: middle }, edit frames)
    add_frames(entry, grid, Rect { ..block, top: middle }, edit frames)
  }
}
