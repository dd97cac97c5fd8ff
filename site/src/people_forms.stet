// Inviting someone, and moving an engineer to another station.
import widgets/dialog { Dialog }
import widgets/toasts
import ../../src/people { Person }
import ../../src/roles { Role }
import ../../src/stations { Station }
import ./layout { Field, FormButtons }

pub view InviteDialog(choices: List<Station>, is_admin: Bool, on.close) {
  var role = Role.engineer

  <Dialog aria-label="Invitation" on.close={on.close()}>
    <h2>"Invitation"</h2>
    // allow(unchecked-edit): The form starts blank, and adds someone.
    <form
      on.submit={
        await Server.people.invite(form)
        toasts.show("The invitation is on its way.", kind: :success)
        await on.close()
      }
    >
      <Field label="Their name" name="name" required autocomplete="off" autofocus/>
      <Field label="Their email" name="email" type="email" required autocomplete="off"/>
      <label>
        "Their role"
        <select name="role" value={edit @role}>
          for choice in Role.all.filter(it => is_admin or it is :engineer) key choice {
            <option value={choice}>{choice.name}</option>
          }
        </select>
      </label>
      <fieldset name="station_id">
        if @role is :engineer { <StationField choices={choices}/> }
      </fieldset>
      if @role is :admin {
        <p class="muted">"An admin can demote or disable any other admin, including you."</p>
      }
      <FormButtons label="Invite" on.cancel={on.close()}/>
    </form>
  </Dialog>
}

pub view MoveDialog(person: Person, choices: List<Station>, on.close) {
  <Dialog aria-label="Move {person.name}" on.close={on.close()}>
    <h2>"Move {person.name}"</h2>
    // allow(unchecked-edit): The form starts blank, and doesn't show the station that it replaces.
    <form
      on.submit={
        await Server.people.set_station(person.id, form)
        await on.close()
      }
    >
      <StationField choices={choices}/>
      <p class="muted">"They'll see that station's condensers, and no others."</p>
      <FormButtons label="Move" on.cancel={on.close()}/>
    </form>
  </Dialog>
}

// No station is chosen at first, so that nobody is let into the wrong one by default.
view StationField(choices: List<Station>) {
  <div>
    <label>
      "Their station"
      <select name="station_id" required>
        <option value="">"Choose a station"</option>
        for station in choices {
          <option value={station.id}>{station.name}</option>
        }
      </select>
    </label>
  </div>
}
