// The engineer's form for a condenser's shutdown date, minimum wall and plug limit.
import calls
import editing { Draft }
import widgets/dialog { Dialog }
import ../../share/terms { Terms }
import ../../src/condensers { Heading }
import ../../src/planning
import ../../src/reports
import ./advice { BorderlineCount, Budget }
import ./layout { Field, FormButtons }
import ./millimeters { SoundWallField }

pub view TermsDialog(heading: Heading, on.close) {
  var draft = Draft.of(heading.terms)

  <Dialog aria-label="Shutdown and limits" on.close={on.close()}>
    <h2>"Shutdown and limits"</h2>
    <form
      edits={edit @draft}
      key={heading.id}
      on.submit={
        await Server.planning.set_terms(heading.id, form)
        await on.close()
      }
    >
      <Field label="Next shutdown" type="date" value={edit @draft.shutdown} required/>
      <SoundWallField label="Minimum wall (mm)" part={edit @draft.minimum}/>
      <Field
        label="Most tubes that may be plugged"
        inputmode="numeric"
        value={edit @draft.plug_limit}
        required
      />
      if @draft.shutdown.value() is some(shutdown)
          and @draft.minimum.value() is some(minimum)
          and @draft.plug_limit.value() is some(plug_limit) {
        <Preview id={heading.id} terms={Terms { shutdown, minimum, plug_limit }}/>
      }
      <FormButtons label="Save" on.cancel={on.close()}/>
    </form>
  </Dialog>
}

// What the terms would mean, before they're saved.
view Preview(id: Text, terms: Terms) {
  live answer = Server.reports.what_if(id, terms)
  live kept = calls.keep_previous(@answer)

  <div class="card preview" aria-live="polite" aria-busy={@kept.is_stale}>
    <small class="muted">"If you save this"</small>
    match @kept.value {
      some(some(tally)) => {
        <Budget tally={tally} limit={terms.plug_limit}/>
        <BorderlineCount tally={tally}/>
      }
      some(none) => <p>"More tubes than that are plugged or approved already."</p>
      none => <p class="muted">"Working it out…"</p>
    }
  </div>
}
