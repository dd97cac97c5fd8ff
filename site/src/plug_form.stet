// The engineer's form for plugs that are already in place.
import calls
import widgets/dialog { Dialog }
import ../../share/condenser { Position }
import ../../src/plugs
import ./layout { FormButtons }

pub view RecordPlugsDialog(id: Text, on.close) {
  fn record(tubes: Text) {
    var positions = List<Position>()
    for i, line in tubes.lines() {
      if line.is_blank() { continue }
      position = Position.read(line)
        else fail calls.invalid("Line {i + 1} isn't a row and a column.", field: "tubes")
      positions.push(position)
    }

    await Server.plugs.record(id, positions)
    await on.close()
  }

  <Dialog aria-label="Plugs already in place" on.close={on.close()}>
    <h2>"Plugs already in place"</h2>
    <p class="muted">
      "For tubes that were plugged earlier, or for a leak. They count against the limit."
    </p>
    <form on.submit={await record(form)}>
      <div>
        <label>
          "Row and column, one tube to a line"
          <textarea name="tubes" rows="6" placeholder="12, 40" required autofocus></textarea>
        </label>
      </div>
      <FormButtons label="Record as plugged" on.cancel={on.close()}/>
    </form>
  </Dialog>
}
