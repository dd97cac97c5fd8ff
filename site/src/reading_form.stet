// The firm's form for entering readings by hand.
import icons { Icon }
import time { Date }
import ../../share/condenser { Line }
import ../../share/entry { Entry }
import ../../src/readings
import ./import_form { ImportDialog }
import ./layout { Field }
import ./millimeters { TypedWall, wall_of }
import ./reading_date { reading_date }

// An inspector enters many readings in a row, so the date stays, and the focus goes back to Row.
pub view NewReadingForm(id: Text, on.save: Date) {
  live kept_date = reading_date(id)
  var date = @kept_date.first
  var last_saved = ""
  var is_importing = false

  fn save(date: Date, row: Line, column: Line, wall: TypedWall) {
    entry = Entry { date, row, column, wall: wall_of(wall) }
    @kept_date.keep(@date)
    @last_saved = ""
    await Server.readings.add(id, entry)
    @last_saved = "Saved {entry.wall} mm for {entry.position().label()}."
    await on.save(entry.date)
  }

  <div class="card stack">
    <div class="row">
      <h2>"Enter a reading"</h2>
      <button class="end" on.click={@is_importing = true}>
        <Icon name={icons.upload}/>"Import a sheet"
      </button>
    </div>
    // The key stops Stet from putting a half-typed reading back under another date.
    <form
      class="fields"
      key={@kept_date.first}
      on.submit={
        await save(form)
        form.reset()
        Window.focus("row")
      }
    >
      // Keeping it in the field's own handler stops Stet from putting back a closed tab's date.
      <Field
        label="Date"
        name="date"
        type="date"
        value={edit @date}
        on.input={@kept_date.keep(@date)}
        required
      />
      <Field label="Row" name="row" id="row" inputmode="numeric" autocomplete="off" required/>
      <Field label="Column" name="column" inputmode="numeric" autocomplete="off" required/>
      <Field label="Wall (mm)" name="wall" inputmode="decimal" autocomplete="off" required/>
      <button class="primary">"Save reading"</button>
    </form>
    <p role="status" class="success">{@last_saved}</p>
  </div>
  if @is_importing {
    <ImportDialog id={id} on.save={on.save(value)} on.close={@is_importing = false}/>
  }
}
