// The firm's form for a whole inspection at once.
import icons { Icon }
import time { Date }
import uploads
import widgets/dialog { Dialog }
import widgets/toasts
import ../../src/readings
import ./layout { Field, FormButtons }

// `on.save` gets the latest date in the sheet.
pub view ImportDialog(id: Text, on.save: Date, on.close) {
  var pasted = ""

  action open_file(files: List<File>) {
    queue if running

    [file] = files else {
      toasts.show("Import one file at a time.", kind: :error)
      return
    }

    if await Files.read_text(file) is some(text) {
      @pasted = text
    } else {
      toasts.show("That file isn't text. Save it as CSV, in UTF-8.", kind: :error)
    }
  }

  fn save(text: Text, date: Date?) {
    outcome = await Server.readings.add_sheet(id, text, date)
    repeats: Text = if outcome.repeated > 0 {
      " Skipped {outcome.repeated} already on record."
    } else {
      ""
    }

    toasts.show(
      "Imported {outcome.added.with_noun("reading", "readings")}.{repeats}",
      kind: :success,
    )
    await on.save(outcome.latest)
  }

  <Dialog aria-label="Import readings" on.close={on.close()}>
    <h2>"Import readings"</h2>
    <p class="muted">
      "Paste from a spreadsheet, or open a CSV file. Its first line names the columns: row, column,"
      " wall in millimeters, and date if that varies. If any line is wrong, nothing is saved."
    </p>
    <p class="muted">
      "With no date column, any others have to be named note, notes, comment or comments."
      " With commas between cells, write walls with a point, as in 0.85 or 1.0. A line is refused if"
      " its wall and the next cell are both only digits, and that cell's column is ignored."
    </p>
    <form
      on.submit={
        await save(form)
        await on.close()
      }
    >
      <uploads.DropZone class="stack" on.files={open_file(value)}>
        <div>
          <label>
            "Sheet"
            <textarea
              name="text"
              placeholder="row,column,wall"
              value={edit @pasted}
              required
            ></textarea>
          </label>
        </div>
        <div>
          <uploads.FileButton accept=".csv,.tsv,.txt" multiple={false} on.files={open_file(value)}>
            <Icon name={icons.file_up}/>"Open a file"
          </uploads.FileButton>
        </div>
      </uploads.DropZone>
      <Field label="Date, for lines that have none" name="date" type="date"/>
      <FormButtons label="Import" on.cancel={on.close()}/>
    </form>
  </Dialog>
}
