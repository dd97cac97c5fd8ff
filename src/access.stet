// Who may see and do what. Queries and mutations get their rows from these functions, and don't
// test the user themselves.
import calls
import time { Date }
import server/backend { Tx, User }
import server/private_rows { Private, Reader }
import ../share/condenser { Design, Line, Position, ProbeError }
import ../share/wear { Reading }
import ./plan { Plan }
import ./roles
import ./state { Event, State, Station }

// Who is asking. The fields are private, so nobody can be named but the real caller.
pub check Caller { id: Text, rank: Int }

pub fn Caller.new(user: User) -> Caller { Caller { id: user.id, rank: user.role } }

// In a change, this is the caller that `State.rules` sees.
pub fn Caller.of_change(tx: Tx) -> Caller { Caller { id: tx.user_id, rank: tx.role } }

// This is the only way to look inside a station's rows, as main.stet claims.
pub fn reader_for(db: State, caller: Caller, station_id: Str) -> Reader? {
  // The firm may read every station's rows, and an engineer only those of their own.
  claim (result is not none) == (caller.rank >= 1 or db.engineers.row(caller.id) == station_id)
  claim if result is some(reader) { reader.owner == station_id }

  may_read = roles.works_for_firm(caller.rank) or db.engineers.get(caller.id) == station_id
  if may_read { private_rows.read_as(station_id) } else { none }
}

// ## Stations

// The stations that the caller may see, by id.
pub fn stations(db: State, caller: Caller) -> Map<Text, Station> {
  var found = Map<Text, Station>()
  for row in db.stations.all() {
    reader = reader_for(db, caller, row.key()) else continue
    found[row.key()] = unlock(row.value(), reader)
  }

  found
}

pub fn station(db: State, caller: Caller, id: Str) -> Station {
  missing = calls.not_found("There's no such station.")
  reader = reader_for(db, caller, id) else fail missing
  unlock(db.stations.get(id) else fail missing, reader)
}

// The ids of the engineers at the caller's own station, including the caller.
pub fn colleagues(db: State, caller: Caller) -> List<Text> {
  claim every id: Text {
    result.has(id) == (db.engineers.row(caller.id) is some(own) and db.engineers.row(id) == own)
  }

  station_id = db.engineers.get(caller.id) else return []
  var ids = List<Text>()
  for row in db.engineers.all() {
    invariant every id: Text {
      ids.has(id) == (_rest.rows_left().get(id) is none and db.engineers.row(id) == station_id)
    }

    if row.value() == station_id { ids.push(row.key()) }
  }

  ids
}

fn unlock<T: Owned + Copy>(stored: Private<T>, reader: Reader) -> T {
  stored.read(reader) else panic("a row belongs to the station that it's filed under")
}

// ## Condensers

// A condenser that the caller may see, which is the way to the rest of its rows.
pub check Condenser {
  pub readonly id: Text,
  pub readonly station_id: Text,
  pub readonly design: Design,
  pub readonly probe_error: ProbeError,
  reader: Reader,
}

// Another station's condenser gets the same answer as one that doesn't exist.
pub fn to_see(db: State, caller: Caller, id: Str) -> Condenser {
  claim succeeds
    == (db.condensers.row(id) is some(it)
      and (caller.rank >= 1 or db.engineers.row(caller.id) == it.owner))
  claim if succeeds {
    result.id == id and db.probe_error_of(id) == result.probe_error
  }

  missing = calls.not_found("There's no such condenser.")
  stored = db.condensers.get(id) else fail missing
  reader = reader_for(db, caller, stored.owner) else fail missing
  state.Condenser { design, probe_error } = unlock(stored, reader)
  Condenser { id, station_id: stored.owner, design, probe_error, reader }
}

// For a change to its design, its probe error, its readings or its replacements.
pub fn to_inspect(db: State, tx: Tx, id: Str) -> Condenser {
  found = to_see(db, Caller.of_change(tx), id)
  if not roles.works_for_firm(tx.role) {
    fail calls.forbidden("Only the inspection firm can change a condenser or its readings.")
  }

  found
}

// For a change to its terms or its plugs.
pub fn to_decide(db: State, tx: Tx, id: Str) -> Condenser {
  found = to_see(db, Caller.of_change(tx), id)
  if roles.works_for_firm(tx.role) {
    fail calls.forbidden("Only the station's engineer can decide that.")
  }

  found
}

// What the page should offer to someone who can see a condenser.
pub fn Caller.may_inspect(self) -> Bool { roles.works_for_firm(@rank) }
pub fn Caller.may_decide(self) -> Bool { not roles.works_for_firm(@rank) }

pub fn condensers(db: State, caller: Caller, station_id: Str) -> List<Condenser> {
  if reader_for(db, caller, station_id) is none { return [] }
  db.condensers.all_with_key(it => it.station, station_id).keys().map(id => to_see(db, caller, id))
}

// ## A condenser's rows

pub fn Condenser.key_of(self, position: Position) -> (Text, Line, Line) {
  (@id, position.row, position.column)
}

// The readings at each position that has any, including the old tubes', by row and then column.
pub fn Condenser.all_readings(self, db: State) -> Map<Position, List<Reading>> {
  claim every position: Position {
    (result.get(position) else []) == db.readings_of(@id, position)
  }

  var tubes = Map<Position, List<Reading>>()
  for stored in db.tubes.all().under(@id) {
    invariant every position: Position {
      (tubes.get(position) else [])
        == if _rest.rows_left().get(@key_of(position)) is none {
          db.readings_of(@id, position)
        } else {
          []
        }
    }

    (_, row, column) = stored.key()
    tubes[Position { row, column }] = unlock(stored.value(), @reader).readings
  }

  tubes
}

pub fn Condenser.all_readings_at(self, db: State, position: Position) -> List<Reading> {
  claim result == db.readings_of(@id, position)

  stored = db.tubes.get(@key_of(position)) else return []
  unlock(stored, @reader).readings
}

// The day that each replaced tube was put in.
pub fn Condenser.replacements(self, db: State) -> Map<Position, Date> {
  claim every position: Position { result.get(position) == db.replacement_of(@id, position) }

  var dates = Map<Position, Date>()
  for stored in db.replacements.all().under(@id) {
    invariant every position: Position {
      dates.get(position)
        == if _rest.rows_left().get(@key_of(position)) is none {
          db.replacement_of(@id, position)
        } else {
          none
        }
    }

    (_, row, column) = stored.key()
    dates[Position { row, column }] = unlock(stored.value(), @reader).date
  }

  dates
}

pub fn Condenser.replacement(self, db: State, position: Position) -> Date? {
  claim result == db.replacement_of(@id, position)

  unlock(try db.replacements.get(@key_of(position)), @reader).date
}

// The readings that each tube is judged by. One that was replaced has just those from that day on,
// which may be none.
pub fn Condenser.current_readings(self, db: State) -> Map<Position, List<Reading>> {
  claim every position: Position {
    (result.get(position) else []) == db.current_readings_of(@id, position)
  }

  var tubes = @all_readings(db)
  dates = @replacements(db)
  for position, date in dates {
    invariant every other: Position {
      (tubes.get(other) else [])
        == if _rest.has(other) {
          db.readings_of(@id, other)
        } else {
          db.current_readings_of(@id, other)
        }
    }

    if edit tubes.get(position) is some(readings) {
      readings.retain(it => not it.is_of_old_tube(date))
    }
  }

  tubes
}

// It's none until the station has set its terms.
pub fn Condenser.plan(self, db: State) -> Plan? {
  claim identical(result, db.plan_of(@id))

  unlock(try db.plans.get(@id), @reader)
}

pub fn Condenser.event(self, db: State, number: Int) -> Event? {
  unlock(try db.history.get((@id, number)), @reader)
}
