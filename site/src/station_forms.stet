// The firm's forms for stations.
import editing { Draft }
import widgets/dialog { Dialog }
import ../../src/stations { Station }
import ./layout { Field, FormButtons }

pub view NewStationDialog(on.close) {
  <Dialog aria-label="New station" on.close={on.close()}>
    <h2>"New station"</h2>
    <form
      on.submit={
        _ = await Server.stations.add(form)
        await on.close()
      }
    >
      <Field label="Name" name="name" required autocomplete="off" autofocus/>
      <FormButtons label="Add station" on.cancel={on.close()}/>
    </form>
  </Dialog>
}

pub view RenameDialog(station: Station, on.close) {
  var draft = Draft.of(station.name)

  <Dialog aria-label="Rename the station" on.close={on.close()}>
    <h2>"Rename the station"</h2>
    <form
      edits={edit @draft}
      key={station.id}
      on.submit={
        await Server.stations.rename(station.id, form)
        await on.close()
      }
    >
      <Field label="Name" value={edit @draft} required autocomplete="off" autofocus/>
      <FormButtons label="Save" on.cancel={on.close()}/>
    </form>
  </Dialog>
}
