// How the mutations in planning.stet and plugs.stet save a condenser's plan, and say what they did.
import server/backend { Tx }
import server/private_rows { Private }
import ../share/change { Change }
import ../share/condenser { Position }
import ../share/terms { Plug }
import ./access { Caller, Condenser }
import ./history
import ./plan { Plan }
import ./plan_changes
import ./state { State }

// Saves the plan, and records `change` in the history.
pub fn save(edit db: State, tx: Tx, found: Condenser, take plan: Plan, take change: Change) {
  proved require plan_changes.accounts_for(change, db.plan_of(found.id), plan)
  spec was = (old db).plans.row(found.id)
  claim identical(db.plan_of(found.id), some(old plan))

  // These are what `State.rules` needs. Without them, its proof has to start over for each caller.
  claim history.is_signed(db, old db, tx)
  claim db.history.count_under(found.id) > (old db).history.count_under(found.id)
  claim if db.engineers.row(tx.user_id) == found.station_id
      and (was is none or was?.owner == found.station_id) {
    db.explains(Caller.of_change(tx), found.id, was, db.plans.row(found.id))
  }

  history.record(edit db, tx, found, change)
  db.plans.put(found.id, Private(found.station_id, plan))
}

// Each of these tubes now has that plug, and every other is as it was.
pub spec fn is_marked(
  db: State,
  before: State,
  id: Text,
  positions: [Position],
  plug: Plug?,
) -> Bool {
  before.plan_of(id) is some(was)
    and db.plan_of(id) is some(now)
    and (every it: Position {
      now.plugs.get(it) == if positions.has(it) { plug } else { was.plugs.get(it) }
    })
}
