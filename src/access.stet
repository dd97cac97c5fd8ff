// Who may see and do what. Queries and mutations get their rows from these functions, and don't
// test the user themselves.
import calls
import server/backend { User }
import server/private_rows { Reader }
import ./roles
import ./state { State, Station }

// This is the only way to look inside a station's rows, as main.stet claims.
pub fn reader_for(db: State, user: User, station_id: Str) -> Reader? {
  // The firm may read every station's rows, and an engineer only those of their own.
  claim (result is not none) == (user.role >= 1 or db.engineers.row(user.id) == station_id)
  claim if result is some(reader) { reader.owner == station_id }

  may_read = roles.works_for_firm(user.role) or db.engineers.get(user.id) == station_id
  if may_read { private_rows.read_as(station_id) } else { none }
}

// The stations that the user may see, by id.
pub fn stations(db: State, user: User) -> Map<Text, Station> {
  var found = Map<Text, Station>()
  for row in db.stations.all() {
    reader = reader_for(db, user, row.key()) else continue
    if row.value().read(reader) is some(saved) { found[row.key()] = saved }
  }

  found
}

pub fn station(db: State, user: User, id: Str) -> Station {
  reader = reader_for(db, user, id) else fail no_station()
  stored = db.stations.get(id) else fail no_station()
  stored.read(reader) else fail no_station()
}

fn no_station() -> calls.CallError { calls.not_found("There's no such station.") }
