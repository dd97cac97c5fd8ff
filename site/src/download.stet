// Tubes as a spreadsheet, for the crew or for the station's own records.
import browser
import csv
import icons { Icon }
import ../../src/condensers { Heading }
import ./tube_rows { TubeRow }

// Once the shutdown has passed, walls are only projected to today.
pub view DownloadButton(
  rows: List<TubeRow>,
  file_name: Text,
  heading: Heading,
  with_replacements: Bool = false,
) {
  <button
    on.click={Files.download(File([as_csv(rows, heading, with_replacements)], "{file_name}.csv"))}
  >
    <Icon name={icons.download}/>"Download"
  </button>
}

fn as_csv(rows: [TubeRow], heading: Heading, with_replacements: Bool) -> Text {
  projected = if heading.has_expired { "Today (mm)" } else { "At shutdown (mm)" }
  var sheet = csv.Writer.for_people(',')
  sheet.write_row(cells_for(heading, with_replacements, [
    "Row", "Column", "Standing", "Readings", "Last read", "Thinnest wall (mm)", "Wear (mm a year)",
    projected, "Margin (mm)", "Too thin from", "Note on the rate", "Replaced on",
  ]))
  for row in rows {
    sheet.write_row(cells_for(heading, with_replacements, [
      "{row.position.row}",
      "{row.position.column}",
      row.standing.label,
      "{row.reading_count}",
      row.last_read.map(it => "{it}") else "",
      row.wall.map(it => "{it}") else "",
      row.rate.map(it => "{it}") else "",
      row.projected.map(it => "{it}") else "",
      row.margin.map(it => "{it}") else "",
      if row.is_too_thin { "Already" } else { row.too_thin_from.map(it => "{it}") else "" },
      if row.is_rough { "Rough" } else { "" },
      row.replaced_on.map(it => "{it}") else "",
    ]))
  }

  sheet.take_text()
}

const margin_column = 8

// Leaves out the margin if there's no probe error, and the day of replacement unless it's asked
// for.
fn cells_for(heading: Heading, with_replacements: Bool, take cells: List<Text>) -> List<Text> {
  if not with_replacements { _ = cells.pop() }
  if heading.probe_error == 0 { _ = cells.remove(margin_column) }
  cells
}
