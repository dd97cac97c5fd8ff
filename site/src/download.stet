// Tubes as a spreadsheet, for the crew or for the station's own records.
import browser
import csv
import icons { Icon }
import ../../src/condensers { Heading }
import ./tube_rows { TubeRow, shows_margins }

pub view DownloadButton(
  rows: List<TubeRow>,
  file_name: Text,
  heading: Heading,
  with_replacements: Bool = false,
) {
  <button
    on.click={Files.download(File([as_csv(rows, heading, with_replacements)], "{file_name}.csv"))}
  >
    <Icon name={icons.download}/>"Download"
  </button>
}

fn as_csv(rows: [TubeRow], heading: Heading, with_replacements: Bool) -> Text {
  columns = Column.all.filter(it => it.is_wanted(heading, with_replacements))
  var sheet = csv.Writer.for_people(',')
  sheet.write_row(columns.map(it => Text(it.label)))
  for row in rows { sheet.write_row(columns.map(it => it.cell(row))) }

  sheet.take_text()
}

// Every column that a download may have, in order.
table Column    | label: Str {
  row           | "Row"
  column        | "Column"
  standing      | "Standing"
  reading_count | "Readings"
  last_read     | "Last read"
  wall          | "Thinnest wall (mm)"
  rate          | "Wear (mm a year)"
  at_shutdown   | "At shutdown (mm)"
  today         | "Today (mm)"
  margin        | "Margin (mm)"
  too_thin_from | "Too thin from"
  rate_note     | "Note on the rate"
  replaced_on   | "Replaced on"
}

fn Column.is_wanted(self, heading: Heading, with_replacements: Bool) -> Bool {
  match self {
    // Once the shutdown has passed, walls are only projected to today.
    :at_shutdown => not heading.has_expired
    :today => heading.has_expired
    :margin => shows_margins(heading)
    :replaced_on => with_replacements
    else => true
  }
}

fn Column.cell(self, row: TubeRow) -> Text {
  match self {
    :row => "{row.position.row}"
    :column => "{row.position.column}"
    :standing => row.standing.label
    :reading_count => "{row.reading_count}"
    :last_read => row.last_read.map(it => "{it}") else ""
    :wall => row.wall.map(it => "{it}") else ""
    :rate => row.rate.map(it => "{it}") else ""
    :at_shutdown | :today => row.projected.map(it => "{it}") else ""
    :margin => row.margin.map(it => "{it}") else ""
    :too_thin_from if row.is_too_thin => "Already"
    :too_thin_from => row.too_thin_from.map(it => "{it}") else ""
    :rate_note => if row.is_rough { "Rough" } else { "" }
    :replaced_on => row.replaced_on.map(it => "{it}") else ""
  }
}
