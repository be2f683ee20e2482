// Writes a sheet as one line of JSON.
import json { Json }
import labels { Label, LeftOff, Misfit, Piece, Point, Sheet }

data SheetRecord is Json {
  column: Int,
  row: Int,
  frame: [Int; 4],
  labels: List<LabelRecord>,
  left_off: List<LeftOffRecord>,
}

data LabelRecord is Json { id: Text, repeat: Bool?, pieces: List<PieceRecord> }

// A piece with no text is a point's symbol.
data PieceRecord is Json { text: Text?, corner: [Int; 2], along: [Int; 2], down: [Int; 2] }

data LeftOffRecord is Json {
  id: Text,
  reason: Text,
  by: List<Text>? = none,
  character: Text? = none,
}

pub fn line(column: Int, row: Int, sheet: Sheet) -> Text {
  record = SheetRecord {
    column,
    row,
    frame: [sheet.frame.left, sheet.frame.top, sheet.frame.right, sheet.frame.bottom],
    labels: sheet.labels.map(label => label_record(label)),
    left_off: sheet.left_off.map(left_off => left_off_record(left_off)),
  }

  json.encode(record) + "\n"
}

fn label_record(label: Label) -> LabelRecord {
  LabelRecord {
    id: label.id,
    repeat: if label.is_repeat { true } else { none },
    pieces: label.shape.pieces.map(piece => piece_record(piece)),
  }
}

fn piece_record(piece: Piece) -> PieceRecord {
  PieceRecord {
    text: match piece.mark {
      :text(text) => text
      :symbol => none
    },
    corner: pair(piece.cell.corner),
    along: pair(piece.cell.along),
    down: pair(piece.cell.down),
  }
}

fn pair(point: Point) -> [Int; 2] { [point.x, point.y] }

fn left_off_record(left_off: LeftOff) -> LeftOffRecord {
  id = left_off.id
  match left_off.reason {
    :blocked(by) => LeftOffRecord { id, reason: "blocked", by }
    :sheet_full => LeftOffRecord { id, reason: "sheet_full" }
    :elsewhere => LeftOffRecord { id, reason: "elsewhere" }
    :misfit(misfit) => LeftOffRecord {
      id,
      reason: misfit_name(misfit),
      character: if misfit is :unknown_character(char) { "{char}" } else { none },
    }
  }
}

table misfit_name(misfit: Misfit) -> Str {
  :no_text              => "no_text"
  :unknown_character(_) => "unknown_character"
  :off_map              => "off_map"
  :road_too_short       => "road_too_short"
  :road_too_winding     => "road_too_winding"
  :area_too_small       => "area_too_small"
  :no_room_on_sheet     => "no_room_on_sheet"
}
