import unicode
import ../share/wear { day }
import ./helpers { entry }

fn contents(text: Str) -> List<Content> { read(text, day("2027-02-01")).map(line => line.content) }

test "a sheet may be saved or pasted, with its columns in any order" {
  text = each(
    "row,column,wall\n3,12,0.95",
    "\u{feff}Wall (mm);Col;Row;Note\r\n0,95;12;3;pitted\r\n\r\n",
    "\nRow\tColumn\tDate\tThickness\n 3\t12\t2027-02-01\t0.950\n",
  )
  expect contents(text) == [:entry(entry("2027-02-01", 3, 12, 0.95))]
}

test "a line's own date comes before the usual one" {
  expect contents("row,column,wall,date\n1,1,1,2020-01-01\n1,1,1,")
    == [:entry(entry("2020-01-01", 1, 1, 1.0)), :entry(entry("2027-02-01", 1, 1, 1.0))]
  expect read("row,column,wall\n1,1,1", none)[0].content is :unreadable(_)
}

test "a line that isn't a reading is never guessed at" {
  line = each("0,1,1", "1,x,1", "1,1,", "1,1", "1,1,-1", "1,1,0.9005", "1,1,1,15")
  expect read("row,column,wall\n\n{line}", day("2027-02-01"))
    is [SheetLine { number: 3, content: :unreadable(_) }]
}

test "a whole wall is refused just when digits follow it, in a column that's ignored" {
  split = each(
    "row,column,wall,note\n3,12,0, 85",
    "row,column,wall,note\n3,12,0,85,pit",
    "date,row,column,wall,volts\n2027-02-01,3,12,1,3",
    "wall,,row,column,date\n1,15,3,12,2027-02-01",
  )
  expect contents(split) is [:unreadable(reason)] and reason.contains("Write the wall with a point")

  whole = each(
    "row,column,wall,note\n3,12,1,",
    "row,column,wall,note\n3,12,1,8 pits",
    "row,column,wall,note\n3,12,\"1,0\",85",
    "row,wall,column,note\n3,1,12,85",
    "row\tcolumn\twall\tnote\n3\t12\t1\t85",
  )
  expect contents(whole) == [:entry(entry("2027-02-01", 3, 12, 1.0))]
}

test "a reading between two ditto marks isn't taken for a note" {
  expect contents(
    "row\tcolumn\twall\tnote\n1\t1\t1.1\tpitted\n1\t2\t1.0\t\"\n1\t3\t0.4\t\""
  ) fails e and e.message.starts_with("Line 3 has a quote")
}

test "a sheet with two inspections side by side, or two kinds of wall, isn't half read" {
  (text, named) = each(
    ("row,column,date,wall,date,wall\n1,1,2026-01-01,1.1,2027-01-01,0.5", "wall"),
    ("row,column,wall,thickness\n1,1,1.2,0.5", "wall"),
    ("row,column,wall,row,column,wall\n1,1,1.2,2,2,0.5", "row"),
  )
  expect contents(text) fails e and e.message.starts_with("The first line names the {named} more")
}

test "a sheet with no dates is refused for a column that isn't notes, which is named" {
  (text, which) = each(
    (
      "row,column,wall, Date read\n1,1,1.2,2024-10-01",
      `the column "Date read" isn't one that we know`,
    ),
    ("Volts,row,column,wall,note\n,1,1,1.2,", `the column "Volts" isn't one that we know`),
    ("\nrow,column,wall,,\n1,1,1.2,,\n1,2,1.2,,x", "column 5 has no name"),
  )
  expect contents(text) fails e
    and e.message
      == "The sheet has no \"date\" column, and {which}. If it holds the dates, name it \"date\"."
        + ` Otherwise name it "notes", or remove it.`
}

test "notes and empty columns are ignored, and so are any others beside a date column" {
  text = each(
    ",row,column,Comment,wall, ,NOTES\n,3,12,pit,0.95, ,deep",
    "row,column,wall,date,Date read,\n3,12,0.95,2027-02-01,2024-10-01,x",
  )
  expect contents(text) == [:entry(entry("2027-02-01", 3, 12, 0.95))]
}

test "a sheet needs a header, and from 1 to 10,000 readings" {
  expect contents("1,1,0.9") fails e and e.message.starts_with("The first line has to name")
  expect contents(each("", "row,column,wall\n")) fails e
    and e.message == "There are no readings in that."
  expect contents("row,column,wall\n" + "1,1,1\n".repeat(10_001)) fails e
    and e.message == "Import up to 10,000 readings at a time."
}

test "any text is read or refused" (text: Text) {
  _ = contents("row,column,wall\n{text}") catch _ { return }
}

// ## Sheets that are written from known readings

type Remark = blank | word | list | ditto | inches | opened | two_lines

table Remark.text(self) -> Str {
  :blank     => ""
  :word      => "pitted"
  :list      => "pits; 3 deep, near the inlet"
  :ditto     => "\""
  :inches    => "at 3\""
  :opened    => "\"pitted"
  :two_lines => "pitted, 2 places\nread it again"
}

type NotePlace = Int where 0 <= it <= 3
type Remarks = List<Remark> where 1 <= it.size <= 6

// Each line has a tube and a wall of its own, so cells from two lines don't make a right answer.
fn nth_entry(n: Int) -> Entry {
  entry("2027-02-01", n + 1, n + 11, Millimeters.units(901 + n))
}

fn cells_with(notes: [Text], place: NotePlace) -> List<List<Text>> {
  var rows: List<List<Text>> = [["row", "column", "wall"]]
  rows[0].insert(place, "note")
  for n, note in notes {
    it = nth_entry(n)
    rows.push(["{it.row}", "{it.column}", "{it.wall}"])
    rows[n + 1].insert(place, note)
  }

  rows
}

fn all_entries(count: Size) -> List<Content> {
  List.filled_by(count, n => Content.entry(nth_entry(n)))
}

// It's none if an import would save nothing.
fn imported(text: Str) -> List<Content>? {
  lines = contents(text) catch _ { return none }
  if lines.all(it => it is :entry(_)) { lines } else { none }
}

test "whatever is typed in its notes, a sheet is read whole or not at all" (
  remarks: Remarks,
  place: NotePlace,
) {
  separator = each(",", ";", "\t")
  rows = cells_with(remarks.map(it => "{it.text()}"), place)
  lines = imported(rows.map(cells => cells.join(separator)).join("\n")) else return
  expect lines == all_entries(remarks.size)
}

test "notes that a spreadsheet has quoted don't stop an import" (
  remarks: Remarks,
  place: NotePlace,
) {
  var sheet = csv.Writer.for_programs(each(',', ';', '\t'))
  for cells in cells_with(remarks.map(it => "{it.text()}"), place) { sheet.write_row(cells) }
  expect imported(sheet.take_text()) == all_entries(remarks.size)
}

type Header = row | column | col | wall | thickness | date | note
type MoreHeaders = List<Header> where it.size <= 3

// If it did, the portal would be choosing between two columns that say different things.
test "the order of a sheet's columns makes no difference to what's read" (more: MoreHeaders) {
  // Between commas, a whole wall is refused before a note that's a number, and not after one.
  (separator, decimals) = each((",", ".0"), (";", ""))
  var names = List<Text>(), cells = List<Text>()
  for i, header in [Header.row, Header.column, Header.wall][..] + more {
    names.push(header.name)
    cells.push(match header {
      :date => "2027-01-0{i + 1}"
      :wall | :thickness => "{i + 1}{decimals}"
      else => "{i + 1}"
    })
  }

  expect imported("{names.join(separator)}\n{cells.join(separator)}")
    == imported("{names.reversed().join(separator)}\n{cells.reversed().join(separator)}")
}

// Only the last reading has a date, so that the whole of its column has to be looked at.
fn with_dates_under(heading: Str, place: NotePlace, separator: csv.Separator) -> Text {
  var rows = cells_with(["", "", "2024-10-01"], place), sheet = csv.Writer.for_programs(separator)
  rows[0][place] = heading
  for cells in rows { sheet.write_row(cells) }
  sheet.take_text()
}

test "whatever its heading, a column of dates is used or refused, unless it's called a note" (
  drawn: Text,
  place: NotePlace,
) {
  heading =
    each(drawn[..], "", "Date read", "Datum", " DATE", "Note", "NOTES", "comment", "Comments")
  lines = imported(with_dates_under(heading, place, each(',', ';', '\t')))
  dated = Content.entry(Entry { ..nth_entry(2), date: day("2024-10-01") })
  match heading.trim().lower_ascii() {
    "date" => expect lines == all_entries(2) + [dated]
    "note" | "notes" | "comment" | "comments" => expect lines == all_entries(3)
    else => expect lines is none
  }
}

type Micrometers = Int where 0 <= it <= 1_500
type Extra = note | comments | volts | unnamed | date
type Extras = List<(Extra, NotePlace)> where it.size <= 3

// The wall comes after the row and the column, since a half of it can't be told from one of those.
// A line stops at its last cell that isn't empty, as one that's typed does.
fn typed_sheet(wall: Str, extras: Extras, separator: Str) -> Text {
  var columns: List<(Text, Text)> = [("row", "3"), ("column", "12"), ("wall", wall)]
  for (extra, from_end) in extras {
    name = if extra is :unnamed { "" } else { extra.name }
    columns.insert(columns.size - from_end, (name, if extra is :date { "2027-02-01" } else { "" }))
  }

  last = columns.find_last_where(it => not it.1.is_empty()) else never
  "{columns.map(it => it.0).join(separator)}\n{columns[..=last].map(it => it.1).join(separator)}"
}

test "a wall that's typed with a decimal comma is read whole, or else refused" (
  units: Micrometers,
  extras: Extras,
) {
  (wall, separator) = (Millimeters.units(units), each(",", ";", "\t"))
  with_point = imported(typed_sheet("{wall}", extras, separator))
  with_comma = imported(typed_sheet("{wall}".replace(".", ","), extras, separator))
  expect with_comma == if separator == "," { none } else { with_point }
  if with_point is some(lines) { expect lines == [:entry(entry("2027-02-01", 3, 12, wall))] }
}

// ## Sheets that name their condensers

test "with no date column, two condensers are refused as such, and one as any other column is" {
  expect contents("row,column,wall,Unit\n1,1,1.2,A\n1,2,1.2,B") fails e
    and e.message
      == `The column "Unit" names more than one condenser. Import one condenser at a time.`
  expect contents("row,column,wall,Unit\n1,1,1.2,A\n1,2,1.2,A") fails e
    and e.message.contains(`the column "Unit" isn't one that we know`)
}

// Those with the same `unit` are one condenser, however they're written.
table UnitCell | text: Str     | unit: Int? {
  empty        | ""            | none
  spaces       | " \u{a0}"     | none
  first        | "Süd 1"       | 1
  shouted      | " SÜD 1 "     | 1
  pasted       | "süd 1\u{a0}" | 1
  second       | "Süd 2"       | 2
  run_on       | "Süd1"        | 3
}

table Title | text: Str     | names_a_unit: Bool {
  unit      | "unit"        | true
  padded    | " UNIT\u{a0}" | true
  condenser | "Condenser"   | true
  units     | "units"       | false
  note      | "note"        | false
}

type UnitColumns = List<(Title, NotePlace, (UnitCell, UnitCell, UnitCell))> where it.size <= 2

fn with_unit_columns(columns: UnitColumns, separator: csv.Separator) -> Text {
  var rows = cells_with(["", "", ""], 3), sheet = csv.Writer.for_programs(separator)
  rows[0][3] = "date"
  for (title, place, (a, b, c)) in columns {
    for i, text in [title.text, a.text, b.text, c.text] { rows[i].insert(place, text) }
  }

  for cells in rows { sheet.write_row(cells) }
  sheet.take_text()
}

test "a sheet is refused just if one column names two condensers, and is otherwise read whole" (
  columns: UnitColumns,
) {
  text = with_unit_columns(columns, each(',', ';', '\t'))
  mixed = columns.filter(((title, _, (a, b, c))) => {
    title.names_a_unit and Set.of([a, b, c].filter_map(it => it.unit)).size > 1
  })

  if mixed.is_empty() {
    expect contents(text) == all_entries(3)
  } else {
    expect contents(text) fails e
      and e.message.ends_with("Import one condenser at a time.")
      and mixed.any(it => e.message.contains("\"{unicode.trim(it.0.text)}\""))
  }
}
