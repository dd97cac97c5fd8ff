// Who may see and do what. Queries and mutations get their rows from these functions, and don't
// test the user themselves.
import server/backend { User }
import server/private_rows { Reader }
import ./roles
import ./state { State, Station }

// This is the only way to look inside a station's rows, as main.stet claims.
pub fn reader_for(user: User, station_id: Str) -> Reader? {
  claim (result is not none) == (user.role >= 1)
  claim if result is some(reader) { reader.owner == station_id }

  if roles.works_for_firm(user.role) { private_rows.read_as(station_id) } else { none }
}

// The stations that the user may see, by id.
pub fn stations(db: State, user: User) -> Map<Text, Station> {
  var found = Map<Text, Station>()
  for row in db.stations.all() {
    reader = reader_for(user, row.key()) else continue
    if row.value().read(reader) is some(station) { found[row.key()] = station }
  }

  found
}
