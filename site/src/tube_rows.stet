// A tube as a row of a table, which several screens list.
import fields
import locale
import time { Date }
import extra/data_table { Column }
import ../../share/condenser { Millimeters, Position, Wall }
import ../../share/report { Report, Standing, Tube }
import ../../share/wear { Doubt }
import ../../src/condensers { Heading }

// A tube that's plugged may have no readings, so most of these are optional.
pub data TubeRow {
  tube: Text,
  position: Position,
  standing: Standing,
  rank: Int? = none,
  since: Date? = none,
  replaced_on: Date? = none,  // Only a tube that has a plug or an approval is given this.
  reading_count: Int = 0,
  last_read: Date? = none,
  wall: Wall? = none,
  rate: Millimeters? = none,
  is_rough: Bool = false,
  projected: Wall? = none,
  margin: Millimeters? = none,
  too_thin_from: Date? = none,
  is_too_thin: Bool = false,
  doubt: Doubt? = none,
}

pub TubeRow is fields.Fields

pub fn TubeRow.new(tube: Tube, standing: Standing) -> TubeRow {
  is_too_thin = tube.forecast?.verdict == :too_thin
  TubeRow {
    tube: tube.position.label(),
    position: tube.position,
    standing,
    reading_count: tube.wear.reading_count,
    last_read: tube.wear.latest.date,
    wall: tube.wear.wall,
    rate: tube.wear.rate?.per_year(),
    is_rough: tube.wear.rate?.is_rough() else false,
    projected: tube.forecast?.projected,
    margin: tube.forecast?.margin,

    // A blank would sort last, and these tubes are the most urgent. Their cell says "Already".
    too_thin_from: if is_too_thin { tube.wear.latest.date } else { tube.forecast?.too_thin_from },
    is_too_thin,
    doubt: if tube.forecast?.verdict is some(:unknown(doubt)) { doubt } else { none },
  }
}

// Every tube that has a reading or a plug, by row and then column.
pub fn all_rows(report: Report) -> List<TubeRow> {
  standings = report.standings()
  var rows = Map.of(report.tubes, it => (it.position, TubeRow(it, standings[it.position])))
  for (position, plug) in report.plugs {
    unread = TubeRow { tube: position.label(), position, standing: standings[position] }
    rows.get_or_insert(position, unread).since = plug.since
  }

  for (position, day) in report.replaced { rows[position].replaced_on = day }

  rows.values().sorted_by(row => row.position)
}

pub fn has_replacements(rows: [TubeRow]) -> Bool { rows.any(row => row.replaced_on is not none) }

// With no probe error every margin is 0, so no screen or download gives them.
pub fn shows_margins(heading: Heading) -> Bool { heading.probe_error > 0 }

pub fn tube_column() -> Column { data_table.column("tube", "Tube") }

pub fn wear_columns(heading: Heading) -> List<Column> {
  var columns = List<Column>()
  columns.push(data_table.column("wall", "Wall (mm)"))
  columns.push(data_table.column("rate", "Wear (mm a year)"))
  columns.push(data_table.column("projected", "At shutdown (mm)"))
  if shows_margins(heading) { columns.push(data_table.column("margin", "Margin (mm)")) }
  columns.push(data_table.column("too_thin_from", "Too thin from"))
  columns.push(data_table.column("last_read", "Last read", cell_class: "wide-only"))
  columns
}

pub fn tube_address(id: Str, position: Position) -> Href {
  "/condensers/{id}/tubes/{position.row}/{position.column}"
}

// `text` is how the table would show this field by itself.
pub view TubeCell(id: Text, row: TubeRow, field: Text, text: Text) {
  match field {
    "tube" => <a href={tube_address(id, row.position)}>{row.tube}</a>
    "standing" => <StandingBadge standing={row.standing}/>
    "rate" if row.reading_count == 1 => <span class="muted">"No rate"</span>
    "rate" if row.is_rough => {
      <span class="badge warning" data-tip="From readings under 30 days apart">"Rough"</span>
      " {text}"
    }
    "too_thin_from" if row.is_too_thin => <strong class="danger">"Already"</strong>
    "too_thin_from" if row.too_thin_from is some(day) => "{locale.date(day)}"
    "last_read" if row.last_read is some(day) => "{locale.date(day)}"
    "since" if row.since is some(day) => "{locale.date(day)}"
    "replaced_on" if row.replaced_on is some(day) => <strong class="replaced-on danger">
      {locale.date(day)}
    </strong>
    else => if text.is_empty() { <span class="muted">"–"</span> } else { "{text}" }
  }
}

pub view StandingBadge(standing: Standing) {
  <span class="standing"><i class="mark is-{standing.name}"></i>{standing.label}</span>
}
