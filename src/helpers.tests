// What the scenes share.
import calls { Edit }
import server/scenarios { TestClient }
import ../share/condenser { Design, Line, Position, Wall }
import ../share/terms { Terms }
import ../share/wear { day }
import ./readings { Entry }
import ./people { invited }
import ./stations
import ./condensers
import ./planning

pub const unit_1 = Design { name: "Unit 1", rows: 10, columns: 20, new_wall: 1.2 }

// Ivy is an inspector, and Ned is Northfleet's engineer. `id` is that of its condenser, Unit 1.
pub data Portal { ivy: TestClient, ned: TestClient, station_id: Text, id: Text }

pub fn set_up() -> Portal {
  ivy = invited("ivy", :inspector).0
  station_id = ivy.send(Server.stations.add("Northfleet"))
  id = ivy.send(Server.condensers.add(station_id, unit_1))
  Portal { ivy, ned: invited("ned", :engineer, station_id).0, station_id, id }
}

// Adds the station Southport, and returns its engineer, Sue.
pub fn Portal.outsider(self) -> TestClient {
  invited("sue", :engineer, @ivy.send(Server.stations.add("Southport"))).0
}

pub fn at(row: Line, column: Line) -> Position { Position { row, column } }

pub fn entry(date: Str, row: Line, column: Line, wall: Wall) -> Entry {
  Entry { date: day(date), row, column, wall }
}

// Has Ivy enter these readings.
pub fn Portal.read(self, entries: [Entry]) {
  for it in entries { @ivy.send(Server.readings.add(@id, it)) }
}

pub fn usual_terms() -> Terms {
  Terms { shutdown: day("2028-01-01"), minimum: 0.7, plug_limit: 3 }
}

// Has Ned set these terms.
pub fn Portal.set_terms(self, terms: Terms) {
  saved = @ned.send(Server.condensers.heading(@id)).terms
  _ = @ned.send(Server.planning.set_terms(@id, Edit.of(saved, some(terms))))
}
