// What becomes of a tube after it's approved, and plugs that were fitted with no approval.
import calls
import time
import server/backend { Tx }
import ../share/condenser { Position }
import ../share/terms { Plug, Stage }
import ./access
import ./checks { chosen_tubes, no_terms }
import ./plan { Plan }
import ./saved_plan { is_marked }
import ./state { State }

// Says that tubes which were approved have now been plugged.
export mutation finish(edit db: State, edit tx: Tx, id: Text, positions: List<Position>) {
  claim if succeeds {
    were_at(:approved, old db, id, positions)
      and is_marked(db, old db, id, positions, Plug { stage: :plugged, since: time.date(tx.now) })
  }

  found = access.to_decide(db, tx, id)
  var plan = found.plan(db) else fail no_terms()
  tubes = chosen_tubes(positions)
  check_stage(plan, tubes, :approved)
  plan.mark(tubes, Plug { stage: :plugged, since: time.date(tx.now) })
  saved_plan.save(edit db, tx, found, plan, :plugged(tubes))
}

// Records plugs that are in place, such as those from before the portal, or for a leak.
export mutation record(edit db: State, edit tx: Tx, id: Text, positions: List<Position>) {
  // A tube that was plugged already keeps its date.
  claim if succeeds {
    (old db).plan_of(id) is some(was)
      and db.plan_of(id) is some(now)
      and (every it: Position {
        now.plugs.get(it)
          == if positions.has(it) and was.plugs.get(it)?.stage != :plugged {
            some(Plug { stage: :plugged, since: time.date(tx.now) })
          } else {
            was.plugs.get(it)
          }
      })
  }

  found = access.to_decide(db, tx, id)
  var plan = found.plan(db) else fail no_terms()
  tubes = chosen_tubes(positions).filter(it => plan.plugs.get(it)?.stage != :plugged)
  if tubes.is_empty() { fail calls.invalid("That's already on record as plugged.") }
  if tubes.first_where(it => not found.design.has_tube_at(it)) is some(outside) {
    fail calls.invalid("{outside.label()} is outside this condenser.")
  }

  plan.mark(tubes, Plug { stage: :plugged, since: time.date(tx.now) })
  saved_plan.save(edit db, tx, found, plan, :plugged(tubes))
}

// Withdraws approvals, or takes back plugs. `stage` says which the engineer meant, so a screen
// that's out of date can't withdraw a tube that has been plugged since.
export mutation release(
  edit db: State,
  edit tx: Tx,
  id: Text,
  stage: Stage,
  positions: List<Position>,
) {
  claim if succeeds {
    were_at(stage, old db, id, positions) and is_marked(db, old db, id, positions, none)
  }

  found = access.to_decide(db, tx, id)
  var plan = found.plan(db) else fail no_terms()
  tubes = chosen_tubes(positions)
  check_stage(plan, tubes, stage)
  spec was = plan
  for done, position in tubes {
    invariant plan.terms == was.terms
    invariant every it: Position {
      plan.plugs.get(it) == if tubes[..done].has(it) { none } else { was.plugs.get(it) }
    }

    plan.unmark(position)
  }

  saved_plan.save(
    edit db,
    tx,
    found,
    plan,
    if stage is :approved { :withdrew(tubes) } else { :unplugged(tubes) },
  )
}

fn check_stage(plan: Plan, positions: [Position], stage: Stage) {
  claim succeeds == (every it in positions { plan.plugs.get(it)?.stage == stage })

  if positions.first_where(it => plan.plugs.get(it)?.stage != stage) is some(other) {
    fail calls.invalid(
      "{other.label()} is no longer listed as {stage.name}, so nothing was changed."
    )
  }
}

spec fn were_at(stage: Stage, db: State, id: Text, positions: [Position]) -> Bool {
  every it in positions { db.plan_of(id)?.plugs.get(it)?.stage == stage }
}
