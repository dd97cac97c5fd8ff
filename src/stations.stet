// The power stations that the firm inspects.
import calls
import unicode
import server/backend { Staff, Tx, User }
import server/private_rows { Private }
import ./access
import ./state { State }

pub type StationName = state.Name
pub data Station { key id: Text, name: StationName }

export query list(user: User, db: State) -> List<Station> {
  stations = access.stations(db, user).map((id, station) => Station { id, name: station.name })
  stations.sorted_by(station => unicode.name_key(station.name))
}

export mutation add(staff: Staff, edit db: State, edit tx: Tx, name: StationName) -> Text {
  id = tx.new_id()
  check_name_is_free(db, User.of_staff(staff), id, name)
  db.stations.insert(id, Private(id, state.Station { name }))
  id
}

fn check_name_is_free(db: State, user: User, id: Str, name: Str) {
  for other_id, other in access.stations(db, user) {
    if other_id != id and unicode.name_key(other.name) == unicode.name_key(name) {
      fail calls.invalid("There's already a station with that name.", field: "name")
    }
  }
}
