// Places the labels of a map that's printed as a grid of sheets. Make a Placer from an Atlas, and
// ask it for any sheets in any order.

pub module

part proofs/labels

import ./atlases
import ./contest { Contest, contests_agree, continues, labels_are_clear, start_alike }
import ./features { site_that_shows_is_near }
import ./fonts
import ./geometry
import ./grids
import ./shapes

pub const max_coordinate = features.max_coordinate

pub type Atlas = atlases.Atlas
pub type AtlasError = atlases.AtlasError
pub type Grid = grids.Grid
pub type Extent = grids.Extent
pub type Font = fonts.Font
pub type Length = fonts.Length
pub type Height = fonts.Height
pub type Feature = features.Feature
pub type Repeat = features.Repeat
pub type Site = features.Site
pub type Line = features.Line
pub type Ring = features.Ring
pub type Rings = features.Rings
pub type Vertex = features.Vertex
pub type Coordinate = features.Coordinate

pub type Shape = shapes.Shape
pub type Piece = shapes.Piece
pub type Mark = shapes.Mark
pub type Misfit = shapes.Misfit
pub type Cell = geometry.Cell
pub type Point = geometry.Point
pub type Rect = geometry.Rect

// Both lists go from the most important feature to the least. Coordinates are the map's, and a
// label that crosses the frame is given whole.
pub data Sheet { frame: Rect, labels: List<Label>, left_off: List<LeftOff> }

pub data Label { id: Text, shape: Shape }

// A feature that's on the sheet, though its label isn't.
pub data LeftOff { id: Text, reason: Reason }

pub type Reason =
  | blocked(by: List<Text>)  // Each position is taken by one of these features' labels.
  | elsewhere                // It's placed, but on another sheet.
  | misfit(Misfit)

// Remembers what it has decided, which makes later sheets quicker and never changes them.
pub type Placer { pub readonly grid: Grid, contest: Contest }
  claim @grid.is_block(@contest.region, 0, 0, @grid.columns, @grid.rows)
  claim atlases.is_ranked(@contest.entries)

pub fn Placer.new(atlas: Atlas) -> Placer fails AtlasError {
  claim if succeeds {
    result.grid == atlas.grid and result.contest.gap == atlas.gap
  }

  claim if succeeds {
    every feature in atlas.features {
      any entry in result.contest.entries { identical(entry.feature, feature) }
    }
  }

  claim if succeeds {
    every entry in result.contest.entries { atlases.is_from(entry, atlas) }
  }

  entries = atlases.ranked_entries(atlas)
  Placer { grid: atlas.grid, contest: Contest(entries, atlas.grid.region(), atlas.gap) }
}

// Columns and rows count from 1. Returns none if the grid has no such sheet.
pub fn Placer.sheet(edit self, column: Int, row: Int) -> Sheet? {
  claim continues(@contest, old @contest)
  claim (result is not none) == (1 <= column <= @grid.columns and 1 <= row <= @grid.rows)
  claim if result is some(sheet) {
    @grid.is_block(sheet.frame, column - 1, row - 1, column, row)
      and is_on_map(sheet, @contest.region)
      and accounts_for_features(sheet, @contest)
  }

  sheet_in(edit @contest, try @grid.frame(column, row))
}

// Returns all the sheets laid together.
pub fn Placer.whole_map(edit self) -> Sheet {
  claim continues(@contest, old @contest)
  claim result.frame == @contest.region and is_on_map(result, @contest.region)
  claim accounts_for_features(result, @contest)

  sheet_in(edit @contest, @grid.region())
}

fn sheet_in(edit contest: Contest, frame: Rect) -> Sheet {
  require frame.left < frame.right and frame.top < frame.bottom
  claim continues(contest, old contest) and result.frame == frame

  // The sheet has decided every label that could touch it, and has just those that do.
  claim every rank, reach in contest.reaches {
    if reach.meets(frame) { contest.has_decided(rank) }
  }

  claim every label in result.labels {
    label.shape.overlaps(frame)
      and any rank in 0..contest.entries.size { is_label_of(contest, rank, label) }
  }

  claim every rank, entry in contest.entries {
    if contest.shape_of(rank) is some(shape) and shape.overlaps(frame) {
      result.labels.has(Label { id: entry.feature.id, shape })
    }
  }

  claim accounts_for_features(result, contest)

  var labels = List<Label>(), left_off = List<LeftOff>()
  near = contest.ranks_near(frame)
  for at, rank in near {
    invariant every done in near[..at] { contest.has_decided(done) }

    invariant every done in near[..at] {
      entry = contest.entries[done]
      if contest.shape_of(done) is some(shape) and shape.overlaps(frame) {
        labels.has(Label { id: entry.feature.id, shape })
      } else {
        not entry.feature.site.shows_in(frame) or mentions(labels, left_off, entry.feature.id)
      }
    }

    invariant every listed in left_off {
      any done in 0..contest.entries.size { is_true_of(contest, done, listed, frame) }
    }

    contest.decide(rank)

    entry = contest.entries[rank]
    if contest.verdicts[rank] is :placed(shape, _) and shape.touches(frame) {
      labels.push(Label { id: entry.feature.id, shape })
    } else if entry.lies_on(frame) {
      left_off.push(LeftOff { id: entry.feature.id, reason: reason_for(contest, rank) })
    }
  }

  prove every rank, entry in contest.entries {
    if entry.feature.site.shows_in(frame) { near.has(rank) }
  } by {
    site_that_shows_is_near(entry.feature.site, frame, contest.reaches[rank])
  }

  Sheet { frame, labels, left_off }
}

fn reason_for(contest: Contest, rank: Int) -> Reason {
  claim explains(contest, rank, result)

  match contest.verdicts[rank] {
    :placed(_, _) => :elsewhere
    :blocked(blockers) => {
      var ranks = blockers.sorted()
      ranks.dedup()
      prove every blocker in blockers { ranks.has(blocker) }
      prove every kept in ranks { blockers.has(kept) and 0 <= kept < rank }
      :blocked(ranks.map(blocker => contest.entries[blocker].feature.id))
    }
    :misfit(misfit) => :misfit(misfit)
    :undecided => panic("a label has no verdict after it was decided")
  }
}
