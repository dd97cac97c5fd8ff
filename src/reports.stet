// What the firm and the station read about a condenser.
import calls
import time { Date }
import server/backend { Now, User }
import ../share/condenser { Line, Position }
import ../share/report { Report, Standing, Tally, Tube }
import ../share/terms { Terms }
import ../share/wear { Reading }
import ./access { Caller, Condenser }
import ./plan { Plan }
import ./ranking
import ./state { State }

pub fn report_on(db: State, found: Condenser, today: Date) -> Report {
  ranking.assess(found.tubes(db), found.plan(db), today)
}

export query latest(user: User, db: State, now: Now, id: Text) -> Report {
  report_on(db, access.to_see(db, Caller(user), id), time.date(now))
}

// How things would stand under other terms. It's none if their limit is below the plugs in use.
export query what_if(user: User, db: State, now: Now, id: Text, terms: Terms) -> Tally? {
  found = access.to_see(db, Caller(user), id)
  var plan = found.plan(db) else Plan(terms)
  plan.set_terms(terms) catch _ { return none }
  ranking.assess(found.tubes(db), plan, time.date(now)).tally()
}

// `tube` is none if there are no readings, and so is `standing` unless the tube has a plug.
pub data TubeDetail { today: Date, readings: List<Reading>, tube: Tube?, standing: Standing? }

export query tube(
  user: User,
  db: State,
  now: Now,
  id: Text,
  row: Line,
  column: Line,
) -> TubeDetail {
  (found, position) = (access.to_see(db, Caller(user), id), Position { row, column })
  if not found.design.has_tube_at(position) {
    fail calls.not_found("This condenser has no such tube.")
  }

  whole = report_on(db, found, time.date(now))
  TubeDetail {
    today: whole.today,
    readings: found.readings(db, position),
    tube: whole.tubes.first_where(it => it.position == position),
    standing: whole.standings().get(position),
  }
}
