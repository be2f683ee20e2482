// Which repeats a map has, and where they rank among its first names.
import ./atlases
import ./entries { Entry }
import ./features { site_shows_in_larger }
import ./geometry { Rect }
import ./grids { Block, Grid }

// Higher priorities come first. Of equal ones, first names go by id, and then repeats go by id, row
// and column. An id belongs to one feature, and every name of it but the earliest is a repeat.
pub spec fn is_lined_up(entries: [Entry]) -> Bool {
  every rank, b in entries {
    every a in entries[..rank] {
      a.priority() >= b.priority()
        and (if a.priority() == b.priority() { tie_is_in_order(a, b) })
        and if a.feature.id == b.feature.id {
          identical(a.feature, b.feature) and b.sheet is not none
        }
    }
  }
}

spec fn tie_is_in_order(a: Entry, b: Entry) -> Bool {
  theirs = b.sheet else return a.sheet is none and a.feature.id < b.feature.id
  mine = a.sheet else return true
  if a.feature.id != b.feature.id { return a.feature.id < b.feature.id }
  mine.top < theirs.top or (mine.top == theirs.top and mine.left <= theirs.left)
}

// A feature that repeats has a repeat for each sheet that its road or shore is on.
pub spec fn has_all_repeats(entries: [Entry], grid: Grid) -> Bool {
  every first in entries {
    if first.sheet is none and first.feature.repeat is not none {
      has_repeats_of(entries, first, grid)
    }
  }
}

pub spec fn has_repeats_of(entries: [Entry], first: Entry, grid: Grid) -> Bool {
  every frame: Rect {
    if grid.has_sheet(grid.all_sheets(), frame) and first.feature.site.shows_in(frame) {
      any repeat in entries {
        repeat.sheet == frame and identical(repeat.feature, first.feature)
      }
    }
  }
}

spec fn is_name_of_any(entry: Entry, firsts: [Entry]) -> Bool {
  any first in firsts {
    identical(entry.feature, first.feature) and identical(entry.font, first.font)
  }
}

// Adds a repeat for each sheet that a repeating feature is on. Whether that sheet needs it depends
// on where the first name goes, which the contest decides later. `firsts` are ranked already.
pub fn with_repeats(take firsts: List<Entry>, grid: Grid) -> List<Entry> {
  proved require atlases.is_ranked(firsts)
  claim is_lined_up(result) and has_all_repeats(result, grid)
  claim every first in old firsts {
    any entry in result { identical(entry, first) }
  }

  claim every entry in result { is_name_of_any(entry, old firsts) }

  var repeats = List<Entry>()
  for at, first in firsts {
    invariant every repeat in repeats {
      repeat.sheet is not none and is_name_of_any(repeat, firsts)
    }

    invariant every done in firsts[..at] {
      if done.feature.repeat is not none { has_repeats_of(repeats, done, grid) }
    }

    if first.feature.repeat is none { continue }
    var frames = List<Rect>()
    add_frames(first, grid, grid.all_sheets(), edit frames)
    repeats.append(first.repeats_on(frames))
  }

  if repeats.is_empty() { return firsts }
  firsts.append(repeats)
  firsts.sort_with((a, b) => a.standing().outranks(b.standing()))
  firsts
}

// Adds the frame of each sheet in the block that the feature is on. The block is halved, so
// that a long road doesn't ask about every sheet within its bounds.
fn add_frames(entry: Entry, grid: Grid, block: Block, edit frames: List<Rect>) {
  claim every frame in old frames { frames.has(frame) }
  claim every sheet: Rect {
    if grid.has_sheet(block, sheet) and entry.feature.site.shows_in(sheet) { frames.has(sheet) }
  }

  frame = grid.frame_around(block)
  prove every sheet: Rect {
    if grid.has_sheet(block, sheet) and entry.feature.site.shows_in(sheet) {
      entry.feature.site.shows_in(frame)
    }
  } by {
    site_shows_in_larger(entry.feature.site, sheet, frame)
  }

  if not entry.lies_on(frame) { return }
  if block.is_one_sheet() { return frames.push(frame) }

  (first, second) =
    block.split(if block.columns() >= block.rows() { :side_by_side } else { :stacked })
  add_frames(entry, grid, first, edit frames)
  add_frames(entry, grid, second, edit frames)
}
