// The firm's form for entering readings by hand.
import icons { Icon }
import json { Json }
import locale
import router
import storage
import time { Date }
import ../../share/condenser { Line }
import ../../share/entry { Entry }
import ../../src/readings
import ./import_form { ImportDialog }
import ./layout { Field }
import ./millimeters { TypedWall, wall_of }

// The date that a tab is entering a condenser's readings under. `used_on` is the day that it was
// last chosen, or had a reading saved under it.
data KeptDate { date: Date, used_on: Date? }

KeptDate is Json

fn today() -> Date? { locale.local_date(Clock.now()) }

// Someone who comes by a link on a later day is starting afresh.
fn is_still_wanted(kept: KeptDate) -> Bool {
  kept.used_on == today() or router.arrival is :loaded | :back_forward
}

// An inspector enters many readings in a row, so the date stays, and the focus goes back to Row.
pub view NewReadingForm(id: Text, on.save: Date) {
  live kept = storage.slot<KeptDate?>("reading date {id}", none, area: :session)
  var first_date = if @kept.value is some(it) and is_still_wanted(it) {
    some(it.date)
  } else {
    today()
  }

  var date = @first_date
  var last_saved = ""
  var is_importing = false

  task forget_old_date {
    if @kept.value is some(it) and not is_still_wanted(it) { @kept.set(none) }
  }

  // The field's own handler calls this, which also stops Stet from putting back a date that was
  // typed in a tab that has closed.
  fn keep_date() {
    @kept.set(@date.map(it => KeptDate { date: it, used_on: today() }))
  }

  fn save(date: Date, row: Line, column: Line, wall: TypedWall) {
    entry = Entry { date, row, column, wall: wall_of(wall) }
    keep_date()
    @last_saved = ""
    await Server.readings.add(id, entry)
    @last_saved = "Saved {entry.wall} mm for {entry.position().label()}."
    await on.save(entry.date)
  }

  <div class="card stack">
    <div class="row">
      <h2>"Enter a reading"</h2>
      <button class="end" on.click={@is_importing = true}>
        <Icon name={icons.upload}/>"Import a sheet"
      </button>
    </div>
    // The key stops Stet from putting a half-typed reading back under another date.
    <form
      class="fields"
      key={@first_date}
      on.submit={
        await save(form)
        form.reset()
        Window.focus("row")
      }
    >
      <Field
        label="Date"
        name="date"
        type="date"
        value={edit @date}
        on.input={keep_date()}
        required
      />
      <Field label="Row" name="row" id="row" inputmode="numeric" autocomplete="off" required/>
      <Field label="Column" name="column" inputmode="numeric" autocomplete="off" required/>
      <Field label="Wall (mm)" name="wall" inputmode="decimal" autocomplete="off" required/>
      <button class="primary">"Save reading"</button>
    </form>
    <p role="status" class="success">{@last_saved}</p>
  </div>
  if @is_importing {
    <ImportDialog id={id} on.save={on.save(value)} on.close={@is_importing = false}/>
  }
}
