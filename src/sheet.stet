// Reads the readings in a spreadsheet, whether it was saved as CSV or pasted.
import calls
import csv
import time { Date }
import unicode
import ../share/condenser { Line, Millimeters, Wall }
import ../share/entry { Entry }

pub const max_readings = 10_000

pub type Content = entry(Entry) | unreadable(Text)

// `number` is the line's place in the sheet, where the header is 1.
pub data SheetLine { number: Int, content: Content }

// Where each column is in a line.
data Layout { row: Size, column: Size, wall: Size, date: Size? }

fn Layout.ignores(self, place: Int) -> Bool {
  place != @row and place != @column and place != @wall and place != @date
}

// `usual_date` is for the lines that have no date of their own.
pub fn read(text: Str, usual_date: Date?) -> List<SheetLine> {
  // Blank lines are kept so that the numbers are right, and that reader keeps a byte-order mark
  // too.
  body = text.strip_prefix("\u{feff}") else text
  separator = csv.guess_separator(body)
  var reader = csv.reader_with_blank_lines(body, separator)
  rows = reader.read_all() catch e { fail refusal("That can't be read as a sheet: {e}") }
  if rows.find_where(cells => cells.any(it => hides_a_line(it, separator))) is some(i) {
    fail refusal(
      "Line {i + 1} has a quote (\") that runs on into the next line, and may hide a reading. Remove the quote."
    )
  }

  start = rows.find_where(cells => not is_blank(cells)) else fail no_readings()
  layout = layout_of(rows[start]) else fail refusal(
    "The first line has to name the columns: row, column and wall, and date if it varies."
  )

  // This comes first, since the next refusal would advise removing that column.
  check_one_condenser(rows[start..])
  if layout.date is none and find_stray_column(rows[start..], layout) is some(place) {
    fail refuse_column(rows[start][place].trim(), place)
  }

  var lines = List<SheetLine>()
  for i, cells in rows {
    if i <= start or is_blank(cells) { continue }
    lines.push(SheetLine {
      number: i + 1,
      content: read_line(cells, layout, rows[start].size, separator, usual_date),
    })
  }

  if lines.is_empty() { fail no_readings() }
  if lines.size > max_readings {
    fail refusal("Import up to {max_readings.with_commas()} readings at a time.")
  }

  lines
}

pub fn refusal(message: Str) -> calls.CallError { calls.invalid(message, field: "text") }

fn no_readings() -> calls.CallError { refusal("There are no readings in that.") }

fn is_blank(cells: [Text]) -> Bool { cells.all(cell => cell.is_blank()) }

// A ditto mark opens a quoted cell, which takes in the lines up to the next one. Such a cell has a
// row and a column among its separators, unlike a note of several lines.
fn hides_a_line(text: Str, separator: csv.Separator) -> Bool {
  if not text.has('\n') { return false }
  pieces = text.lines().flat_map(line => line.split(separator).list())
  pieces.count(it => read_place(it.trim()) is not none) >= 2
}

// It's none if a column is missing, and it fails if one is there twice.
fn layout_of(header: [Text]) -> Layout? {
  names = header.map(name => name.trim().lower_ascii())
  Layout {
    row: try find_column(names, ["row"]),
    column: try find_column(names, ["column", "col"]),
    wall: try find_column(names, ["wall", "wall (mm)", "thickness", "thickness (mm)"]),
    date: find_column(names, ["date"]),
  }
}

fn find_column(names: [Text], spellings: [Str]) -> Size? {
  if names.count(name => spellings.has(name)) > 1 {
    fail refusal(
      "The first line names the {spellings[0]} more than once. Give each reading a line of its own, and remove the other columns."
    )
  }

  names.find_where(name => spellings.has(name))
}

// `rows` begins with the header.
fn check_one_condenser(rows: [List<Text>]) {
  for place, heading in rows[0] {
    if folded(heading) is not "unit" | "condenser" { continue }
    names = rows[1..].map(cells => folded(cell(cells, place))).filter(name => not name.is_empty())
    if names.any(name => name != names[0]) {
      fail refusal(
        "The column \"{unicode.trim(heading)}\" names more than one condenser. Import one condenser at a time."
      )
    }
  }
}

// Without its case, or the spaces around it.
fn folded(text: Str) -> Text { unicode.fold_full(unicode.trim(text)) }

// A column that has a name or anything in it, and is neither read nor for notes. `rows` begins with
// the header.
fn find_stray_column(rows: [List<Text>], layout: Layout) -> Size? {
  are_notes =
    rows[0].map(name => name.trim().lower_ascii() is "note" | "notes" | "comment" | "comments")
  for cells in rows {
    for place, text in cells.first_items(are_notes.size) {
      if layout.ignores(place) and not are_notes[place] and not text.is_blank() { return place }
    }
  }

  none
}

// It may hold the dates, and its readings would then be saved under the usual one.
fn refuse_column(name: Str, place: Size) -> calls.CallError {
  which: Text = if name.is_empty() {
    "column {place + 1} has no name"
  } else {
    "the column \"{name}\" isn't one that we know"
  }

  refusal(
    "The sheet has no \"date\" column, and {which}. If it holds the dates, name it \"date\". Otherwise name it \"notes\", or remove it."
  )
}

fn read_line(
  cells: [Text],
  layout: Layout,
  width: Size,
  separator: csv.Separator,
  usual_date: Date?,
) -> Content {
  // With commas between cells, a wall of 1,15 would be read as 1 but for these two checks.
  if separator == ',' and may_be_split(cells, layout, width) {
    return :unreadable(
      "A comma may have split its wall. Write the wall with a point, as in 0.85 or 1.0."
    )
  }

  if cells.size > width { return :unreadable("It has more cells than the first line.") }

  row = read_place(cell(cells, layout.row))
    else return :unreadable("The row has to be a number from 1 to 300.")
  column = read_place(cell(cells, layout.column))
    else return :unreadable("The column has to be a number from 1 to 300.")
  wall = read_wall(cell(cells, layout.wall))
    else return :unreadable("The wall has to be from 0 to 10 mm, with up to three decimals.")
  written = cell(cells, layout.date)
  date = (if written.is_empty() { usual_date } else { Date.parse(written) })
    else return :unreadable("It needs a date, written as 2026-10-31.")

  :entry(Entry { date, row, column, wall })
}

// The wall is a whole number, and what would be its decimals are in a column that's ignored.
fn may_be_split(cells: [Text], layout: Layout, width: Size) -> Bool {
  next = layout.wall + 1
  next < width
    and layout.ignores(next)
    and is_digits(cell(cells, layout.wall))
    and is_digits(cell(cells, next))
}

fn is_digits(text: Str) -> Bool { not text.is_empty() and text.bytes.all(it => it.is_digit()) }

fn cell(cells: [Text], place: Size?) -> Text {
  if place is some(i) and i < cells.size { cells[i].trim() } else { "" }
}

fn read_place(text: Str) -> Line? { Line.of(try text.to_int()) }

fn read_wall(text: Str) -> Wall? { Wall.of(try Millimeters.read(text.replace(",", "."))) }
