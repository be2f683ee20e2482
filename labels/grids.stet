// How the map is cut into sheets.
import ./features { max_coordinate }
import ./geometry { Rect }

pub type Extent = Int where 1 <= it <= max_coordinate

// The map's top left corner is at (0, 0), in the sheet at column 1 and row 1.
pub data Grid { columns: Extent, rows: Extent, sheet_width: Extent, sheet_height: Extent }
  where columns <= max_coordinate / sheet_width and rows <= max_coordinate / sheet_height,
    "the map is over 1,000,000,000,000 units across"

// A rectangle of whole sheets. Its sides are counted in sheets from the map's top left corner,
// while those of a frame, which is a Rect, are in the map's units.
internal data Block { left: Int, top: Int, right: Int, bottom: Int }

internal type Halves = side_by_side | stacked

internal fn Block.columns(self) -> Int { @right - @left }
internal fn Block.rows(self) -> Int { @bottom - @top }
internal fn Block.is_one_sheet(self) -> Bool { @columns() == 1 and @rows() == 1 }

// The left or upper half comes first.
internal fn Block.split(self, halves: Halves) -> (Block, Block) {
  match halves {
    :side_by_side => {
      middle = @left + @columns() / 2
      (Block { ..self, right: middle }, Block { ..self, left: middle })
    }
    :stacked => {
      middle = @top + @rows() / 2
      (Block { ..self, bottom: middle }, Block { ..self, top: middle })
    }
  }
}

// The block has at least one sheet, and no sheet that the grid doesn't.
internal spec fn Grid.has_block(self, block: Block) -> Bool {
  0 <= block.left < block.right <= @columns and 0 <= block.top < block.bottom <= @rows
}

// The rectangle's sides are these many sheets from the map's top left corner.
internal spec fn Grid.is_block(
  self,
  rect: Rect,
  left: Int,
  top: Int,
  right: Int,
  bottom: Int,
) -> Bool {
  rect.left == left * @sheet_width
    and rect.right == right * @sheet_width
    and rect.top == top * @sheet_height
    and rect.bottom == bottom * @sheet_height
}

// The frame is that of one of the block's sheets.
internal spec fn Grid.has_sheet(self, block: Block, frame: Rect) -> Bool {
  any column in block.left..block.right {
    any row in block.top..block.bottom { @is_block(frame, column, row, column + 1, row + 1) }
  }
}

internal fn Grid.all_sheets(self) -> Block {
  Block { left: 0, top: 0, right: @columns, bottom: @rows }
}

pub fn Grid.region(self) -> Rect { @frame_around(@all_sheets()) }

// Returns the part of the map that a block shows.
internal fn Grid.frame_around(self, block: Block) -> Rect {
  claim @is_block(result, block.left, block.top, block.right, block.bottom)
  claim every frame: Rect {
    if @has_sheet(block, frame) { result.covers(frame) }
  }

  Rect {
    left: block.left * @sheet_width,
    top: block.top * @sheet_height,
    right: block.right * @sheet_width,
    bottom: block.bottom * @sheet_height,
  }
}

// Returns the part of the map that a sheet shows, or none if there's no such sheet.
pub fn Grid.frame(self, column: Int, row: Int) -> Rect? {
  if not (1 <= column <= @columns and 1 <= row <= @rows) { return none }
  @frame_around(Block { left: column - 1, top: row - 1, right: column, bottom: row })
}

test "sheets are counted from 1, and tile the map" {
  grid = Grid { columns: 3, rows: 2, sheet_width: 100, sheet_height: 50 }
  expect grid.region() == Rect { left: 0, top: 0, right: 300, bottom: 100 }
  expect grid.frame(3, 2) == Rect { left: 200, top: 50, right: 300, bottom: 100 }
  expect grid.frame(each(0, 4), 1) is none and grid.frame(1, each(0, 3)) is none
}

test "a block splits into halves, and the second has any odd sheet" {
  block = Block { left: 2, top: 1, right: 5, bottom: 5 }
  expect block.split(:side_by_side) == (Block { ..block, right: 3 }, Block { ..block, left: 3 })
  expect block.split(:stacked) == (Block { ..block, bottom: 3 }, Block { ..block, top: 3 })
}
