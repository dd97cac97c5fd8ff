// A condenser's readings, a day at a time. The firm enters them here.
import calls
import locale
import time { Date }
import extra/data_table
import widgets/dialog
import ../../share/entry { Entry }
import ../../src/condensers { Heading }
import ../../src/readings
import ./condenser_frame { CondenserFrame }
import ./layout { Shell }
import ./reading_form { NewReadingForm }
import ./tube_rows { tube_address }

view ReadingsScreen(id: Text, edit date: Date? = none) at "/condensers/{id}/readings" in Shell {
  live heading = await Server.condensers.heading(id)
  live log = await Server.readings.log(id, @date)

  <CondenserFrame heading={@heading} current={:readings}>
    if @heading.may_inspect {
      <NewReadingForm id={id} on.save={@date = value}/>
    } else {
      <p class="muted">
        "The inspection firm enters these. If one looks wrong, ask them to check it."
      </p>
    }
    if @log.shown is some(shown) {
      <div class="log">
        <nav aria-label="Inspections" class="days">
          for inspection in @log.inspections {
            <a
              href="/condensers/{id}/readings?date={inspection.date}"
              aria-current={if inspection.date == shown { "true" }}
            >
              <strong>{locale.date(inspection.date)}</strong>
              <small>{inspection.reading_count.with_noun("reading", "readings")}</small>
            </a>
          }
        </nav>
        <Day heading={@heading} date={shown} entries={@log.entries} key={shown}/>
      </div>
    } else {
      <p class="empty">"There are no readings yet."</p>
    }
  </CondenserFrame>
}

view Day(heading: Heading, date: Date, entries: List<Entry>) {
  live columns = [
    data_table.column("tube", "Tube", has_data: false),
    data_table.column("wall", "Wall (mm)"),
    data_table.column("share", "Of a new tube's wall", numeric: true, has_data: false),
  ]
  live table = data_table.table(entries, entry => entry.position().label(), @columns)
  live decision = calls.deciding_on(entries)

  action remove_all() {
    skip if running

    title: Text = "Remove the readings of {locale.date(date)}?"
    detail: Text = "{entries.size.with_noun("tube", "tubes")} will be judged without them."
    if await dialog.confirm(title, detail, accept: "Remove", is_destructive: true) {
      await Server.readings.remove(heading.id, @decision.seen)
    }
  }

  <div class="stack">
    <header class="row">
      <h2>"Readings of {locale.date(date)}"</h2>
      if heading.may_inspect {
        <button class="ghost small end" on.click={remove_all()}>"Remove this day"</button>
      }
    </header>
    <data_table.Table table={@table} label="Readings" cards={false}>
      view cell(entry, field) {
        match field {
          "tube" => <a href={tube_address(heading.id, entry.position())}>
            {entry.position().label()}
          </a>
          "share" => <WallShare share={F64(entry.wall.units) / F64(heading.design.new_wall.units)}/>
          else => "{@table.cell_text(entry, field)}"
        }
      }
    </data_table.Table>
    <data_table.Footer table={@table}/>
  </div>
}

view WallShare(share: F64) {
  <span class="gauge wide-only" aria-hidden="true">
    <span style.width="{min(100.0, 100.0 * share)}%"></span>
  </span>
  {locale.percent(share)}
}
