// Places the labels of a map that's printed as a grid of sheets. Make a Placer from an Atlas, and
// ask it for any sheets in any order.

pub module

part proofs/labels

import ./atlases
import ./contest {
  Contest, contests_agree, continues, first_rank, labels_are_clear, limit_is_kept, start_alike,
}
import ./entries { Entry, least_space }
import ./features { site_that_shows_is_near }
import ./fonts
import ./geometry
import ./grids
import ./limits { Limit, end_of, is_count, least_on, lists_all }
import ./repeats
import ./shapes
import ./space_index { are_rising }

pub const max_coordinate = features.max_coordinate

pub type Atlas = atlases.Atlas
pub type AtlasError = atlases.AtlasError
pub type MaxLabels = limits.MaxLabels
pub type Grid = grids.Grid
pub type Extent = grids.Extent
pub type Font = fonts.Font
pub type Length = fonts.Length
pub type Height = fonts.Height
pub type Feature = features.Feature
pub type Repeat = features.Repeat
pub type Site = features.Site
pub type Line = features.Line
pub type Ring = features.Ring
pub type Rings = features.Rings
pub type Vertex = features.Vertex
pub type Coordinate = features.Coordinate

pub type Shape = shapes.Shape
pub type Piece = shapes.Piece
pub type Mark = shapes.Mark
pub type Misfit = shapes.Misfit
pub type Cell = geometry.Cell
pub type Point = geometry.Point
pub type Rect = geometry.Rect

// Both lists go from the most important name to the least. Coordinates are the map's, and a
// label that crosses the frame is given whole.
pub data Sheet { frame: Rect, labels: List<Label>, left_off: List<LeftOff> }

pub data Label { id: Text, shape: Shape, is_repeat: Bool = false }

// A feature that's on the sheet, though its label isn't, or whose repeat there couldn't be placed.
pub data LeftOff { id: Text, reason: Reason }

pub type Reason =
  | blocked(by: List<Text>)  // Each position is taken by one of these features' labels.
  | sheet_full  // It has positions that aren't taken, but each touches a sheet that's full.
  | elsewhere  // It's placed, but on another sheet.
  | misfit(Misfit)

// Remembers what it has decided, which makes later sheets quicker and never changes them.
pub type Placer { pub readonly grid: Grid, contest: Contest }
  claim @grid.is_block(@contest.region, 0, 0, @grid.columns, @grid.rows)
  claim if @contest.limit is some(limit) { limit.grid == @grid }
  claim repeats.is_lined_up(@contest.entries)
  claim repeats.has_all_repeats(@contest.entries, @grid)

pub fn Placer.new(atlas: Atlas) -> Placer fails AtlasError {
  claim if succeeds {
    result.grid == atlas.grid
      and result.contest.gap == atlas.gap
      and result.contest.limit?.max_labels == atlas.max_labels
  }

  claim if succeeds {
    every feature in atlas.features {
      any entry in result.contest.entries {
        entry.sheet is none and identical(entry.feature, feature)
      }
    }
  }

  claim if succeeds {
    every entry in result.contest.entries { atlases.is_from(entry, atlas) }
  }

  claim if succeeds {
    identical(
      result.contest.entries,
      repeats.with_repeats(atlases.ranked_entries(atlas), atlas.grid),
    )
  }

  entries = repeats.with_repeats(atlases.ranked_entries(atlas), atlas.grid)
  limit = atlas.max_labels.map(max_labels => Limit { grid: atlas.grid, max_labels })
  Placer { grid: atlas.grid, contest: Contest(entries, atlas.grid.region(), atlas.gap, limit) }
}

// Columns and rows count from 1. Returns none if the grid has no such sheet.
pub fn Placer.sheet(edit self, column: Int, row: Int) -> Sheet? {
  claim continues(@contest, old @contest)
  claim (result is not none) == (1 <= column <= @grid.columns and 1 <= row <= @grid.rows)
  claim if result is some(sheet) {
    @grid.is_block(sheet.frame, column - 1, row - 1, column, row)
      and is_on_map(sheet, @contest.region)
      and accounts_for_features(sheet, @contest)
      and accounts_for_repeats(sheet, @contest)
      and has_labels_of(sheet, @contest)
      and is_count_of(sheet.labels.size, @contest, sheet.frame)
  }

  claim if result is some(sheet) and @contest.limit is some(limit) {
    sheet.labels.size <= limit.max_labels
  }

  frame = try @grid.frame(column, row)
  prove @grid.is_block(frame, column - 1, row - 1, column, row)
  near = decide_near(edit @contest, frame)
  proof if @contest.limit is some(limit) {
    limit_is_kept(@contest, limit, frame, @contest.entries.size)
  }

  sheet_of(@contest, near, frame)
}

// Returns all the sheets laid together. It only lists the features that have no name at all.
pub fn Placer.whole_map(edit self) -> Sheet {
  claim continues(@contest, old @contest)
  claim result.frame == @contest.region and is_on_map(result, @contest.region)
  claim accounts_for_features(result, @contest) and has_labels_of(result, @contest)

  frame = @grid.region()
  near = decide_near(edit @contest, frame)
  whole_map_of(@contest, near, frame)
}

fn sheet_of(contest: Contest, near: [Int], frame: Rect) -> Sheet {
  require frame.left < frame.right and frame.top < frame.bottom
  proved require are_decided_near(contest, near, frame)
  proved require repeats.is_lined_up(contest.entries)
  proved require every first in contest.entries {
    if first.sheet is none
        and first.feature.repeat is not none
        and first.feature.site.shows_in(frame) {
      any repeat in contest.entries {
        repeat.sheet == frame and identical(repeat.feature, first.feature)
      }
    }
  }

  claim result.frame == frame and has_labels_of(result, contest)
  claim accounts_for_features(result, contest) and accounts_for_repeats(result, contest)
  claim is_count_of(result.labels.size, contest, frame)

  listed = near.filter(rank => is_left_off_sheet(contest, rank, frame))
  sheet = Sheet {
    frame,
    labels: labels_in(contest, near, frame),
    left_off: reasons_for(contest, listed),
  }

  prove lists_what_it_should(sheet, contest, near)
  prove every rank, entry in contest.entries {
    if entry.sheet == frame and entry.feature.site.shows_in(frame) {
      names_or_lists(sheet, entry.feature.id)
    }
  } by {
    repeat_is_accounted_for(sheet, contest, near, rank)
  }

  prove every rank, entry in contest.entries {
    if entry.sheet is none and entry.feature.repeat is none and entry.feature.site.shows_in(frame) {
      mentions(sheet.labels, sheet.left_off, entry.feature.id)
    }
  } by {
    site_that_shows_is_near(entry.feature.site, frame, contest.reaches[rank])
  }

  sheet
}

fn whole_map_of(contest: Contest, near: [Int], frame: Rect) -> Sheet {
  require frame.left < frame.right and frame.top < frame.bottom
  proved require are_decided_near(contest, near, frame)
  claim result.frame == frame and has_labels_of(result, contest)
  claim accounts_for_features(result, contest)

  labels = labels_in(contest, near, frame)
  repeated = Set.of(labels.filter(label => label.is_repeat).map(label => label.id))
  listed = near.filter(rank => {
    entry = contest.entries[rank]
    entry.sheet is none and is_missing(contest, rank, frame) and not repeated.has(entry.feature.id)
  })

  left_off = reasons_for(contest, listed)
  prove every id in repeated {
    any label in labels { label.id == id }
  }

  prove every rank, entry in contest.entries {
    if entry.sheet is none and entry.feature.site.shows_in(frame) {
      mentions(labels, left_off, entry.feature.id)
    }
  } by {
    site_that_shows_is_near(entry.feature.site, frame, contest.reaches[rank])
    prove near.has(rank)
  }

  Sheet { frame, labels, left_off }
}

// Decides every label that could touch the frame, and returns their ranks in order.
fn decide_near(edit contest: Contest, frame: Rect) -> List<Int> {
  claim continues(contest, old contest)
  claim are_decided_near(contest, result, frame)

  near = contest.ranks_near(frame)
  for at, rank in near {
    invariant every done in near[..at] { contest.has_decided(done) }

    contest.decide(rank)
  }

  near
}

// Returns just those of the labels that touch the frame.
fn labels_in(contest: Contest, ranks: [Int], frame: Rect) -> List<Label> {
  require frame.left < frame.right and frame.top < frame.bottom
  proved require are_decided_near(contest, ranks, frame)
  claim is_count_of(result.size, contest, frame)
  claim every label in result {
    label.shape.overlaps(frame)
      and any rank in 0..contest.entries.size { is_label_of(contest, rank, label) }
  }

  claim every rank in ranks {
    if contest.shape_of(rank) is some(shape) and shape.overlaps(frame) {
      result.has(label_for(contest.entries[rank], shape))
    }
  }

  spec (verdicts, reaches) = (contest.verdicts, contest.reaches)
  prove lists_all(ranks, verdicts, reaches, frame, verdicts.size)
  var labels = List<Label>()
  for at, rank in ranks {
    // `labels` has those seen so far that touch the frame, and no more.
    invariant is_count(labels.size, verdicts, reaches, frame, end_of(ranks, at))
    invariant every done in ranks[..at] {
      if contest.shape_of(done) is some(shape) and shape.overlaps(frame) {
        labels.has(label_for(contest.entries[done], shape))
      }
    }

    proof limits.count_goes_on(ranks, verdicts, reaches, frame, at, labels.size)
    if contest.verdicts[rank] is :placed(shape, _) and shape.touches(frame) {
      labels.push(label_for(contest.entries[rank], shape))
    }
  }

  proof limits.only_listed_ranks_count(
    ranks, verdicts, reaches, frame, ranks.size, ranks.size, verdicts.size,
  )
  proof limits.counts_rise(verdicts, reaches, frame, end_of(ranks, ranks.size), verdicts.size)
  labels
}

fn label_for(entry: Entry, take shape: Shape) -> Label {
  Label { id: entry.feature.id, shape, is_repeat: entry.sheet is not none }
}

// Whether the feature is in the frame, while this name of it isn't.
fn is_missing(contest: Contest, rank: Int, frame: Rect) -> Bool {
  require frame.left < frame.right and frame.top < frame.bottom
  claim if shows(contest, rank, frame) {
    not result
  } else if contest.entries[rank].feature.site.shows_in(frame) {
    result
  }

  if contest.verdicts[rank] is :placed(shape, _) and shape.touches(frame) { return false }
  contest.entries[rank].lies_on(frame)
}

// A sheet that tried for a repeat says what became of that, and not of the first name.
fn is_left_off_sheet(contest: Contest, rank: Int, frame: Rect) -> Bool {
  claim if result {
    may_be_listed(contest, rank, frame)
  } else {
    not must_be_listed(contest, rank, frame)
  }

  entry = contest.entries[rank]
  if entry.sheet is some(own) {
    return own == frame and contest.verdicts[rank] is :blocked(_) | :sheet_full | :misfit(_)
  }

  has_repeats = entry.feature.repeat is not none and contest.verdicts[rank] is not :misfit(_)
  not has_repeats and is_missing(contest, rank, frame)
}

fn reasons_for(contest: Contest, ranks: [Int]) -> List<LeftOff> {
  claim result.size == ranks.size and every i, rank in ranks {
    explains(contest, rank, result[i].reason) and result[i].id == contest.entries[rank].feature.id
  }

  ranks.map(rank => LeftOff {
    id: contest.entries[rank].feature.id,
    reason: reason_for(contest, rank),
  })
}

fn reason_for(contest: Contest, rank: Int) -> Reason {
  claim explains(contest, rank, result)

  match contest.verdicts[rank] {
    :placed(_, _) => :elsewhere
    :blocked(blockers) => {
      var ranks = blockers.sorted()
      ranks.dedup()
      prove every blocker in blockers { ranks.has(blocker) }
      prove every kept in ranks { blockers.has(kept) and 0 <= kept < rank }

      ids = ranks.map(blocker => contest.entries[blocker].feature.id)
      prove every kept in ranks { ids.has(contest.entries[kept].feature.id) }
      prove every id in ids {
        any kept in ranks { contest.entries[kept].feature.id == id }
      }

      :blocked(each_once(ids))
    }
    :sheet_full => :sheet_full
    :misfit(misfit) => :misfit(misfit)
    :undecided | :needless => panic("a label that wasn't tried is listed as left off")
  }
}

// Several names of one feature may be in a label's way.
fn each_once(ids: [Text]) -> List<Text> {
  claim (every id in ids { result.has(id) }) and every id in result { ids.has(id) }
  claim every i, id in result { not result[..i].has(id) }

  Set.of(ids).keys()
}
