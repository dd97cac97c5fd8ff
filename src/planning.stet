// What a station's engineer decides about a condenser.
import calls { Edit }
import time { Date }
import server/backend { Tx }
import server/private_rows { Private }
import ../share/condenser { Design }
import ../share/terms { Terms }
import ./access { Condenser }
import ./plan { Plan }
import ./state { State }

// The terms are none until the station first sets them.
export mutation set_terms(edit db: State, edit tx: Tx, id: Text, change: Edit<Terms?>) -> Terms? {
  found = access.to_decide(db, tx, id)
  saved = found.plan(db)
  terms = change.over(saved?.terms) else fail calls.invalid("Fill in the terms.")
  check_terms(terms, found.design, time.date(tx.now))
  var plan = saved else Plan(terms)
  plan.set_terms(terms)
  save(edit db, found, plan)
  terms
}

fn check_terms(terms: Terms, design: Design, today: Date) {
  if terms.has_expired(today) {
    fail calls.invalid("That date has already passed.", field: "shutdown")
  }

  if today.plus_months(120) is some(last) and terms.shutdown > last {
    fail calls.invalid("Choose a date within ten years.", field: "shutdown")
  }

  if terms.minimum >= design.new_wall {
    fail calls.invalid("A new tube's wall is only {design.new_wall} mm.", field: "minimum")
  }

  if terms.plug_limit > design.tube_count() {
    fail calls.invalid("There are only {design.tube_count()} tubes.", field: "plug_limit")
  }
}

fn save(edit db: State, found: Condenser, take plan: Plan) {
  db.plans.put(found.id, Private(found.station_id, plan))
}
