// A station's condensers, which the firm describes.
import calls { Edit }
import time
import unicode
import server/backend { Now, Staff, Tx, User }
import server/private_rows { Private }
import ../share/condenser { Design, Position, ProbeError }
import ../share/terms { Terms }
import ./access { Caller }
import ./history
import ./state { State }

// What's at the top of each of a condenser's screens.
pub data Heading {
  id: Text,
  station: Text,
  design: Design,
  probe_error: ProbeError,
  terms: Terms?,
  has_expired: Bool,
  is_unused: Bool,
  may_inspect: Bool,
  may_decide: Bool,
}

export query heading(user: User, db: State, now: Now, id: Text) -> Heading {
  caller = Caller(user)
  found = access.to_see(db, caller, id)
  terms = found.plan(db)?.terms
  Heading {
    id,
    station: access.station(db, caller, found.station_id).name,
    design: found.design,
    probe_error: found.probe_error,
    terms,
    has_expired: terms?.has_expired(time.date(now)) else false,
    is_unused: not db.has_records(id),
    may_inspect: caller.may_inspect(),
    may_decide: caller.may_decide(),
  }
}

export mutation add(
  _: Staff,
  edit db: State,
  edit tx: Tx,
  station_id: Text,
  design: Design,
) -> Text {
  _ = access.station(db, Caller.of_change(tx), station_id)
  id = tx.new_id()
  check_name_is_free(db, tx, station_id, id, design.name)
  db.condensers.insert(id, Private(station_id, state.Condenser { design }))
  id
}

export mutation update(edit db: State, edit tx: Tx, id: Text, change: Edit<Design>) -> Design {
  claim if succeeds { state.opened(db.condensers.row(id))?.design == result }
  claim db.probe_error_of(id) == (old db).probe_error_of(id)

  // What's on record still fits the condenser.
  claim if succeeds {
    every it: Position {
      (it.row <= result.rows and it.column <= result.columns)
        or (db.readings_of(id, it).is_empty()
          and db.replacement_of(id, it) is none
          and db.plan_of(id)?.plugs.get(it) is none)
    }
  }

  claim if succeeds and db.plan_of(id) is some(plan) {
    plan.terms.minimum < result.new_wall and plan.terms.plug_limit <= result.rows * result.columns
  }

  found = access.to_inspect(db, tx, id)
  design = change.over(found.design)
  check_name_is_free(db, tx, found.station_id, id, design.name)
  on_record = found.all_readings(db).keys()
    + found.replacements(db).keys()
    + (found.plan(db)?.plugs.keys() else [])
  if on_record.first_where(it => not design.has_tube_at(it)) is some(outside) {
    fail calls.invalid("{outside.label()} is on record, and would be outside the condenser.")
  }

  if found.plan(db)?.terms is some(terms) { check_terms_fit(terms, design) }
  edited = state.Condenser { design, probe_error: found.probe_error }
  db.condensers.put(id, Private(found.station_id, edited))
  design
}

fn check_terms_fit(terms: Terms, design: Design) {
  if design.new_wall <= terms.minimum {
    fail calls.invalid(
      "The station's minimum is {terms.minimum} mm, and a new tube's wall has to be above that.",
      field: "new_wall",
    )
  }

  if design.tube_count() < terms.plug_limit {
    fail calls.invalid(
      "The station's limit is {terms.plug_limit}, which is more than these {design.tube_count()} tubes."
    )
  }
}

export mutation set_probe_error(
  edit db: State,
  edit tx: Tx,
  id: Text,
  change: Edit<ProbeError>,
) -> ProbeError {
  // What's saved is what was typed, over the error that was on the screen.
  claim if succeeds {
    db.probe_error_of(id) == result
      and (old db).probe_error_of(id) is some(was)
      and change.over(was) returns typed
      and typed == result
  }

  claim state.opened(db.condensers.row(id))?.design
    == state.opened((old db).condensers.row(id))?.design

  found = access.to_inspect(db, tx, id)
  probe_error = change.over(found.probe_error)
  if probe_error == found.probe_error { return probe_error }
  edited = state.Condenser { design: found.design, probe_error }
  db.condensers.put(id, Private(found.station_id, edited))
  history.record(edit db, tx, found, :set_probe_error(probe_error))
  probe_error
}

// This is for one that was added by mistake. Once it has a history, that has to be kept.
export mutation remove(edit db: State, edit tx: Tx, id: Text) {
  _ = access.to_inspect(db, tx, id)
  if db.has_records(id) {
    fail calls.invalid(
      "This condenser has readings, replacements, terms or a probe error on record, so it can't be removed."
    )
  }

  db.condensers.remove(id)
}

fn check_name_is_free(db: State, tx: Tx, station_id: Str, id: Str, name: Str) {
  for other in access.condensers(db, Caller.of_change(tx), station_id) {
    if other.id != id and unicode.name_key(other.design.name) == unicode.name_key(name) {
      fail calls.invalid("This station already has a condenser with that name.", field: "name")
    }
  }
}
