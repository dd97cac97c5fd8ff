// The firm's forms for a condenser's design and its probe error.
import editing { Draft }
import router
import widgets/dialog { Dialog }
import ../../share/condenser { Design }
import ../../src/condensers { Heading }
import ../../src/stations { Station }
import ./layout { Field, FormButtons }
import ./millimeters { ProbeErrorField, SoundWallField }

pub view NewCondenserDialog(station: Station, on.close) {
  var draft = Draft<Design>.blank()

  <Dialog aria-label="New condenser" on.close={on.close()}>
    <h2>"New condenser at {station.name}"</h2>
    <form
      edits={edit @draft}
      key={station.id}
      on.submit={
        id = await Server.condensers.add(station.id, form)
        router.push("/condensers/{id}")
      }
    >
      <DesignFields design={edit @draft}/>
      <FormButtons label="Add condenser" on.cancel={on.close()}/>
    </form>
  </Dialog>
}

pub view EditCondenserDialog(heading: Heading, on.close) {
  var draft = Draft.of(heading.design)

  <Dialog aria-label="The condenser's design" on.close={on.close()}>
    <h2>"The condenser's design"</h2>
    <form
      edits={edit @draft}
      key={heading.id}
      on.submit={
        await Server.condensers.update(heading.id, form)
        await on.close()
      }
    >
      <DesignFields design={edit @draft}/>
      <FormButtons label="Save" on.cancel={on.close()}/>
    </form>
    if heading.is_unused {
      <p class="muted">
        "Added by mistake? It has nothing on record yet, so you can "
        <button
          class="link"
          on.click={
            await Server.condensers.remove(heading.id)
            router.push("/")
          }
        >
          "remove it"
        </button>
        "."
      </p>
    }
  </Dialog>
}

view DesignFields(edit design: Draft<Design>) {
  <Field label="Name" value={edit @design.name} required autocomplete="off" autofocus/>
  <div class="fields">
    <Field label="Rows" value={edit @design.rows} inputmode="numeric" required/>
    <Field label="Columns" value={edit @design.columns} inputmode="numeric" required/>
  </div>
  <SoundWallField label="Wall of a new tube (mm)" part={edit @design.new_wall}/>
}

pub view ProbeErrorDialog(heading: Heading, on.close) {
  var draft = Draft.of(heading.probe_error)

  <Dialog aria-label="The probe's error" on.close={on.close()}>
    <h2>"The probe's error"</h2>
    <p class="muted">
      "This is the most that a reading may be off, either way. It applies to all of this"
      " condenser's readings, old and new."
    </p>
    <form
      edits={edit @draft}
      key={heading.id}
      on.submit={
        await Server.condensers.set_probe_error(heading.id, form)
        await on.close()
      }
    >
      <ProbeErrorField label="Probe error (mm)" part={edit @draft} autofocus/>
      <FormButtons label="Save" on.cancel={on.close()}/>
    </form>
  </Dialog>
}
