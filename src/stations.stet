// The power stations that the firm inspects.
import calls { Edit }
import time
import unicode
import server/backend { Now, Staff, Tx, User }
import server/private_rows { Private }
import ../share/condenser { Design, Name }
import ../share/report { Tally }
import ../share/terms { Terms }
import ./access { Caller }
import ./reports
import ./state { State }

pub data Station { key id: Text, name: Name }

export query list(user: User, db: State) -> List<Station> { visible_to(db, Caller(user)) }

fn visible_to(db: State, caller: Caller) -> List<Station> {
  stations = access.stations(db, caller).map((id, station) => Station { id, name: station.name })
  stations.sorted_by(station => unicode.name_key(station.name))
}

// ## The overview

pub data Summary {
  key id: Text,
  design: Design,
  terms: Terms?,
  has_expired: Bool,
  read_count: Int,
  tally: Tally,
}

pub data Site { station: Station, condensers: List<Summary> }

export query overview(user: User, db: State, now: Now) -> List<Site> {
  visible_to(db, Caller(user)).map(station => {
    condensers =
      access.condensers(db, Caller(user), station.id).map(it => summarize(db, it, time.date(now)))
    Site { station, condensers: condensers.sorted_by(it => unicode.name_key(it.design.name)) }
  })
}

fn summarize(db: State, found: access.Condenser, today: time.Date) -> Summary {
  report = reports.report_on(db, found, today)
  terms = report.shortlist?.terms
  Summary {
    id: found.id,
    design: found.design,
    terms,
    has_expired: terms?.has_expired(today) else false,
    read_count: report.tubes.size,
    tally: report.tally(),
  }
}

// ## Changes

export mutation add(_: Staff, edit db: State, edit tx: Tx, name: Name) -> Text {
  id = tx.new_id()
  save(edit db, tx, id, name)
  id
}

export mutation rename(_: Staff, edit db: State, edit tx: Tx, id: Text, name: Edit<Name>) -> Name {
  new_name = name.over(access.station(db, Caller.of_change(tx), id).name)
  save(edit db, tx, id, new_name)
  new_name
}

fn save(edit db: State, tx: Tx, id: Str, name: Name) {
  for other_id, other in access.stations(db, Caller.of_change(tx)) {
    if other_id != id and unicode.name_key(other.name) == unicode.name_key(name) {
      fail calls.invalid("There's already a station with that name.", field: "name")
    }
  }

  db.stations.put(id, Private(id, state.Station { name }))
}
