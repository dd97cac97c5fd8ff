// What the firm and the station read about a condenser.
import calls
import time { Date }
import server/backend { Now, User }
import ../share/condenser { Line, Position, ProbeError }
import ../share/report { Report, Standing, Tally, Tube, has_tube }
import ../share/terms { Terms }
import ../share/wear { Rate, Reading, probe_losses }
import ./access { Caller, Condenser }
import ./plan { Plan }
import ./ranking { Evidence, assess }
import ./report_proofs { is_at_risk, is_borderline }
import ./state { State }

pub fn report_on(db: State, found: Condenser, today: Date) -> Report {
  claim lists_each_risk(result, db, found.id, found.probe_error, today)

  // So all that's proved of `assess` is true of the saved readings and plan.
  claim identical(result, assess(evidence_on(db, found), db.plan_of(found.id), today))

  (evidence, plan) = (evidence_on(db, found), found.plan(db))
  if plan is some(set) {
    prove every position: Position {
      readings = db.current_readings_of(found.id, position)
      assess(evidence, set, today).shortlist is some(list)
        and has_tube(list.offered + list.left_over, position)
          == (is_at_risk(readings, found.probe_error, set.terms, today)
            and not set.plugs.has(position))
        and has_tube(list.borderline, position)
          == (is_borderline(readings, found.probe_error, set.terms, today)
            and not set.plugs.has(position))
    } by {
      report_proofs.no_borderline_tube_is_lost(evidence, set, today, position)
      report_proofs.no_risky_tube_is_lost(evidence, set, today, position)
    }
  }

  assess(evidence, plan, today)
}

// Every report and preview is judged by this.
fn evidence_on(db: State, found: Condenser) -> Evidence {
  claim identical(result.current_readings, found.current_readings(db))
    and identical(result.replacements, found.replacements(db))
    and result.probe_error == found.probe_error

  Evidence {
    current_readings: found.current_readings(db),
    probe_error: found.probe_error,
    replacements: found.replacements(db),
  }
}

// By what's saved, the tubes on the two lists are those at risk that have no plug or approval, and
// those offered take what room the limit has. The third list has the borderline ones likewise.
pub spec fn lists_each_risk(
  report: Report,
  db: State,
  id: Text,
  probe_error: ProbeError,
  today: Date,
) -> Bool {
  opaque

  plan = db.plan_of(id) else return report.shortlist is none
  report.shortlist is some(list)
    and list.terms == plan.terms
    and plan.plugs.size + list.room == plan.terms.plug_limit
    and list.offered.size
      == min(plan.terms.plug_limit - plan.plugs.size, list.offered.size + list.left_over.size)
    and (every position: Position {
      has_tube(list.offered + list.left_over, position)
          == (is_at_risk(db.current_readings_of(id, position), probe_error, plan.terms, today)
            and not plan.plugs.has(position))
        and has_tube(list.borderline, position)
          == (is_borderline(db.current_readings_of(id, position), probe_error, plan.terms, today)
            and not plan.plugs.has(position))
    })
}

// The harm is a new tube that's judged by the old one's readings. So take two stores, in which a
// tube has the same readings from the day that it was replaced, and any at all before that. It has
// the same figures in both, and the same standing, apart from whether other tubes leave it a plug.
pub proof fn old_readings_change_nothing(
  db: State,
  other: State,
  found: Condenser,
  position: Position,
  day: Date,
  today: Date,
) {
  require db.replacement_of(found.id, position) == day
  require other.replacement_of(found.id, position) == day
  require identical(db.plan_of(found.id), other.plan_of(found.id))
  require db.readings_of(found.id, position).filter(it => it.date >= day)
    == other.readings_of(found.id, position).filter(it => it.date >= day)

  claim if report_on(db, found, today) returns ours
      and report_on(other, found, today) returns theirs {
    report_proofs.judge_alike(ours, theirs, position)
  }

  report_proofs.only_its_own_readings_count(
    evidence_on(db, found),
    evidence_on(other, found),
    db.plan_of(found.id),
    today,
    position,
  )
}

// The harm is a plug or an approval that passes from an old tube to a new one with no word of it.
// So the report has a tube's day of replacement just if it's on record, with a plug or an approval.
pub proof fn no_replaced_tube_is_plugged_unseen(
  db: State,
  found: Condenser,
  position: Position,
  day: Date,
  today: Date,
) {
  claim if report_on(db, found, today) returns report {
    report.replaced.has((position, day))
      == (db.replacement_of(found.id, position) == day
        and db.plan_of(found.id)?.plugs.has(position) == true)
  }
}

export query latest(user: User, db: State, now: Now, id: Text) -> Report {
  claim if succeeds {
    db.probe_error_of(id) is some(probe_error)
      and lists_each_risk(result, db, id, probe_error, time.date(now))
      and access.to_see(db, Caller(user), id) returns found
      and identical(result, report_on(db, found, time.date(now)))
  }

  report_on(db, access.to_see(db, Caller(user), id), time.date(now))
}

// How things would stand under other terms. It's none if their limit is below the plugs in use.
export query what_if(user: User, db: State, now: Now, id: Text, terms: Terms) -> Tally? {
  found = access.to_see(db, Caller(user), id)
  var plan = found.plan(db) else Plan(terms)
  plan.set_terms(terms) catch _ { return none }
  assess(evidence_on(db, found), plan, time.date(now)).tally()
}

// `old_readings` are from before the tube was replaced, and `readings` are the rest. `tube` is none
// if there are none of those, and so is `standing` unless the tube has a plug.
pub data TubeDetail {
  today: Date,
  replaced_on: Date?,
  old_readings: List<Reading>,
  readings: List<Reading>,
  probe_losses: List<Rate>,
  tube: Tube?,
  standing: Standing?,
}

export query tube(
  user: User,
  db: State,
  now: Now,
  id: Text,
  row: Line,
  column: Line,
) -> TubeDetail {
  // Each reading on record is given as the old tube's or the new one's, by its day.
  spec here = Position { row, column }
  claim if succeeds {
    result.replaced_on == db.replacement_of(id, here)
      and result.readings == db.current_readings_of(id, here)
      and (every it: Reading {
        result.old_readings.has(it)
          == (db.readings_of(id, here).has(it) and not result.readings.has(it))
      })
  }

  (found, position) = (access.to_see(db, Caller(user), id), Position { row, column })
  if not found.design.has_tube_at(position) {
    fail calls.not_found("This condenser has no such tube.")
  }

  whole = report_on(db, found, time.date(now))
  (on_record, replaced_on) = (found.all_readings_at(db, position), found.replacement(db, position))
  readings = on_record.filter(it => not it.is_of_old_tube(replaced_on))
  TubeDetail {
    today: whole.today,
    replaced_on,
    old_readings: on_record.filter(it => it.is_of_old_tube(replaced_on)),
    probe_losses: probe_losses(readings, found.probe_error),
    readings,
    tube: whole.tubes.first_where(it => it.position == position),
    standing: whole.standings().get(position),
  }
}
