// The command, which reads a feature file and prints what the library makes of it.
import cli
import io
import labels { Atlas, Grid, Placer, Sheet }
import system
import ./feature_file
import ./preview
import ./report

// Places the labels of a map that's printed as a grid of sheets. A sheet is named COLUMN,ROW, and
// 1,1 is at the top left.
type Command =
  | place(Place)      // print a line of JSON for each sheet that's named, or for all of them
  | preview(Preview)  // print an SVG picture of one sheet, or of the whole map

data Place { file: cli.FileOrDash, sheets: List<SheetName> }
data Preview { file: cli.FileOrDash, sheet: SheetName? }

Command is cli.Cli
Place is cli.Cli { file as "FILE", sheets as "SHEET" }
Preview is cli.Cli { file as "FILE", sheet as "SHEET" }

data SheetName { column: Int, row: Int }

SheetName is Shown {
  fn text(self) -> Text { "{@column},{@row}" }
}

SheetName is FromText {
  misfit = "must be COLUMN,ROW, such as 2,1"

  fn read(text: Str) -> SheetName? {
    (column, row) = text.cut(',')
    SheetName { column: try column.to_int(), row: try (try row).to_int() }
  }
}

// Each case holds the message for the user.
type Failure = bad_input(Text) | output_lost(Text)

fn read_atlas(file: cli.FileOrDash) -> Atlas {
  source = io.reader_or_stdin(file.path()).read_all() catch e { fail Failure.bad_input("{e}") }
  feature_file.parse(source) catch e { fail Failure.bad_input(e.message) }
}

fn placer_for(atlas: Atlas) -> Placer {
  Placer(atlas) catch e { fail Failure.bad_input("{e}") }
}

fn check_exists(name: SheetName, grid: Grid) {
  if grid.frame(name.column, name.row) is none {
    fail Failure.bad_input(
      "there's no sheet {name}: they go from 1,1 to {grid.columns},{grid.rows}"
    )
  }
}

fn print(text: Str) {
  io.write_stdout(text) catch e { fail Failure.output_lost("the output is incomplete: {e}") }
}

fn sheet_at(edit placer: Placer, column: Int, row: Int) -> Sheet {
  placer.sheet(column, row) else panic("the sheet was checked")
}

fn print_sheet(edit placer: Placer, column: Int, row: Int) {
  print(report.line(column, row, sheet_at(edit placer, column, row)))
}

fn place(options: Place) {
  var placer = placer_for(read_atlas(options.file))
  grid = placer.grid
  for name in options.sheets { check_exists(name, grid) }
  for name in options.sheets { print_sheet(edit placer, name.column, name.row) }

  if options.sheets.is_empty() {
    for row in 1..=grid.rows {
      for column in 1..=grid.columns { print_sheet(edit placer, column, row) }
    }
  }
}

fn draw(options: Preview) {
  atlas = read_atlas(options.file)
  var placer = placer_for(atlas)
  sheet = if options.sheet is some(name) {
    check_exists(name, atlas.grid)
    sheet_at(edit placer, name.column, name.row)
  } else {
    placer.whole_map()
  }

  print(preview.svg(atlas, sheet))
}

fn run(command: Command) {
  match command {
    :place(options) => place(options)
    :preview(options) => draw(options)
  }
}

fn main() -> u8 {
  command = cli.read<Command>("maplabel") catch e { return cli.report(e) }
  run(command) catch failure {
    return match failure {
      :bad_input(message) => io.report(2, "maplabel: {system.unquoted_line(message)}")
      :output_lost(message) => io.report(3, "maplabel: {system.unquoted_line(message)}")
    }
  }

  0
}
