// When a tube was replaced, which the firm can record, change or remove.
import calls
import editing { Draft }
import icons { Icon }
import locale
import time { Date }
import widgets/dialog { Dialog }
import ../../share/condenser { Position }
import ../../src/replacements
import ../../src/reports { TubeDetail }
import ./layout { Field, FormButtons }

pub view Replacement(id: Text, position: Position, detail: TubeDetail, may_edit: Bool) {
  var is_editing = false

  if detail.replaced_on is none and not may_edit { return }
  <div class="row replacement">
    if detail.replaced_on is some(date) {
      <p>
        <strong>"Replaced on {locale.date(date)}."</strong>
        " Only readings from that day on count."
      </p>
    }
    if may_edit {
      <button class="small" on.click={@is_editing = true}>
        <Icon name={icons.replace}/>
        if detail.replaced_on is none { "Record a replacement" } else { "Change the date" }
      </button>
      if detail.replaced_on is some(date) {
        <RemoveButton id={id} position={position} date={date}/>
      }
    }
  </div>
  if detail.replaced_on is not none and detail.standing is some(:approved | :plugged) {
    <p class="alert">
      "A replacement doesn't take back a plug or an approval. If this one was the old tube's,"
      " the station's engineer can do that under Plugs."
    </p>
  }
  if @is_editing {
    <DateDialog
      id={id}
      position={position}
      saved={detail.replaced_on}
      on.close={@is_editing = false}
    />
  }
}

view DateDialog(id: Text, position: Position, saved: Date?, on.close) {
  var draft = Draft.of(saved)

  <Dialog aria-label="The tube's replacement" on.close={on.close()}>
    <h2>"When was {position.label()} replaced?"</h2>
    <p class="muted">
      "The new tube is judged by its readings from that day on. Earlier ones stay on record, as the"
      " old tube's."
    </p>
    <form
      edits={edit @draft}
      key={position.label()}
      on.submit={
        await Server.replacements.set(id, position, form)
        await on.close()
      }
    >
      <Field label="Replaced on" type="date" value={edit @draft} required autofocus/>
      <FormButtons label="Save" on.cancel={on.close()}/>
    </form>
  </Dialog>
}

view RemoveButton(id: Text, position: Position, date: Date) {
  live decision = calls.deciding_on(date)

  fn remove() {
    title: Text = "Remove the replacement of {locale.date(date)}?"
    detail = "The tube will be judged by all of its readings, including the earlier ones."
    if await dialog.confirm(title, detail, accept: "Remove", is_destructive: true) {
      await Server.replacements.remove(id, position, @decision.seen)
    }
  }

  <button class="ghost small" on.click={await remove()}>"Remove the record"</button>
}
