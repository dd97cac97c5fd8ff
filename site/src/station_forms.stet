// The firm's forms for stations.
import widgets/dialog { Dialog }
import ../../src/stations
import ./layout { Field, FormButtons }

pub view NewStationDialog(on.close) {
  <Dialog aria-label="New station" on.close={on.close()}>
    <h2>"New station"</h2>
    <form
      on.submit={
        _ = await Server.stations.add(form)
        await on.close()
      }
    >
      <Field label="Name" name="name" required autocomplete="off" autofocus/>
      <FormButtons label="Add station" on.cancel={on.close()}/>
    </form>
  </Dialog>
}
