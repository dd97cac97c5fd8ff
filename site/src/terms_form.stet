// The engineer's form for a condenser's shutdown date, minimum wall and plug limit.
import editing { Draft }
import widgets/dialog { Dialog }
import ../../src/condensers { Heading }
import ../../src/planning
import ./layout { Field, FormButtons }

pub view TermsDialog(heading: Heading, on.close) {
  var draft = Draft.of(heading.terms)

  <Dialog aria-label="Shutdown and limits" on.close={on.close()}>
    <h2>"Shutdown and limits"</h2>
    <form
      edits={edit @draft}
      key={heading.id}
      on.submit={
        await Server.planning.set_terms(heading.id, form)
        await on.close()
      }
    >
      <Field label="Next shutdown" type="date" value={edit @draft.shutdown} required/>
      <Field label="Minimum wall (mm)" inputmode="decimal" value={edit @draft.minimum} required/>
      <Field
        label="Most tubes that may be plugged"
        inputmode="numeric"
        value={edit @draft.plug_limit}
        required
      />
      <FormButtons label="Save" on.cancel={on.close()}/>
    </form>
  </Dialog>
}
