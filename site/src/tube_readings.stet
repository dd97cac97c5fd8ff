// One tube's readings, newest first, which the firm can correct or remove.
import calls
import editing { Draft }
import icons { Icon }
import locale
import widgets/dialog
import ../../share/condenser { Position }
import ../../share/entry { Entry }
import ../../share/wear { Reading }
import ../../src/readings
import ../../src/reports { TubeDetail }
import ./millimeters { WallInput }

pub view TubeReadings(id: Text, position: Position, detail: TubeDetail, may_edit: Bool) {
  <ul class="list readings" tabindex="-1">
    for reading in (detail.old_readings + detail.readings).reversed() key reading.date {
      <ReadingRow
        id={id}
        position={position}
        reading={reading}
        is_old={reading.is_of_old_tube(detail.replaced_on)}
        may_edit={may_edit}
      />
    }
  </ul>
}

view ReadingRow(id: Text, position: Position, reading: Reading, is_old: Bool, may_edit: Bool) {
  live day = locale.date(reading.date)
  live entries: List<Entry> = [
    Entry { date: reading.date, row: position.row, column: position.column, wall: reading.wall },
  ]
  live decision = calls.deciding_on(@entries)
  var is_editing = false

  fn remove() {
    if await dialog.confirm(
      "Remove the reading of {@day}?",
      accept: "Remove",
      is_destructive: true,
    ) {
      await Server.readings.remove(id, @decision.seen)
    }
  }

  <li tabindex="-1">
    <div>
      {@day}
      if is_old { " " <span class="badge">"Old tube"</span> }
    </div>
    if @is_editing {
      <WallEditor id={id} position={position} reading={reading} on.close={@is_editing = false}/>
    } else {
      <strong class="number">"{reading.wall} mm"</strong>
      if may_edit {
        <button
          class="ghost icon small"
          aria-label="Correct {@day}"
          data-tip="Correct"
          on.click={@is_editing = true}
        >
          <Icon name={icons.pencil}/>
        </button>
        <button
          class="ghost icon small"
          aria-label="Remove {@day}"
          data-tip="Remove"
          on.click={await remove()}
        >
          <Icon name={icons.trash}/>
        </button>
      }
    }
  </li>
}

view WallEditor(id: Text, position: Position, reading: Reading, on.close) {
  var draft = Draft.of(reading.wall)

  <form
    class="row"
    edits={edit @draft}
    key={reading.date}
    on.submit={
      await Server.readings.correct(id, position, reading.date, form)
      await on.close()
    }
  >
    <div><WallInput aria-label="Wall (mm)" part={edit @draft} size="6" autofocus/></div>
    <button class="primary">"Save"</button>
    <button type="button" on.click={on.close()}>"Cancel"</button>
  </form>
}
