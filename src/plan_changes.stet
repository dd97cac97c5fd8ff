// What each entry in a condenser's history may do to its plan. `State.rules` holds every change to
// this, so it mustn't share code with the mutations.
import ../share/change { Change }
import ../share/condenser { Position }
import ../share/terms { Stage }
import ./plan { Plan }

// Whether `change` is the whole difference between the two plans.
pub spec fn accounts_for(change: Change, was: Plan?, now: Plan) -> Bool {
  opaque

  earlier = was else return change == :set_terms(now.terms) and now.plugs.is_empty()
  match change {
    :set_terms(terms) => now.terms == terms and now.plugs == earlier.plugs
    :approved(tubes) | :withdrew(tubes) | :plugged(tubes) | :unplugged(tubes) => {
      now.terms == earlier.terms
        and (every it: Position {
          if tubes.has(it) {
            may_move(change, earlier.plugs.get(it)?.stage, now.plugs.get(it)?.stage)
          } else {
            now.plugs.get(it) == earlier.plugs.get(it)
          }
        })
    }
    :entered(_) | :imported(_) | :corrected(_, _) | :removed(_) | :set_probe_error(_) => false
    :replaced(_, _, _) | :removed_replacement(_, _) => false
  }
}

pub fn explains(change: Change, was: Plan?, now: Plan) -> Bool {
  claim result == accounts_for(change, was, now)

  earlier = was else return change == :set_terms(now.terms) and now.plugs.is_empty()
  match change {
    :set_terms(terms) => now.terms == terms and now.plugs == earlier.plugs
    :approved(tubes) | :withdrew(tubes) | :plugged(tubes) | :unplugged(tubes) => {
      now.terms == earlier.terms
        and tubes.all(
          it => may_move(change, earlier.plugs.get(it)?.stage, now.plugs.get(it)?.stage)
        )
        and differ_only_at(tubes, earlier, now)
    }
    :entered(_) | :imported(_) | :corrected(_, _) | :removed(_) | :set_probe_error(_) => false
    :replaced(_, _, _) | :removed_replacement(_, _) => false
  }
}

table may_move(change: Change, from: Stage?, to: Stage?) -> Bool {
  :approved(_)  | none                    | some(:approved) => true
  :withdrew(_)  | some(:approved)         | none            => true
  :plugged(_)   | none or some(:approved) | some(:plugged)  => true
  :unplugged(_) | some(:plugged)          | none            => true
  _             | _                       | _               => false
}

fn differ_only_at(tubes: [Position], was: Plan, now: Plan) -> Bool {
  claim result == (every it: Position { tubes.has(it) or now.plugs.get(it) == was.plugs.get(it) })

  named = Set.of(tubes)
  was.plugs.all((it, plug) => named.has(it) or now.plugs.get(it) == plug)
    and now.plugs.all((it, _) => named.has(it) or was.plugs.has(it))
}

// The harm is a plug that the portal forgets, since its place under the limit would be used again.
// So an approval only goes if it's withdrawn or plugged, and a plug if it's taken back.
pub proof fn no_plug_is_forgotten(change: Change, was: Plan, now: Plan, position: Position) {
  claim if accounts_for(change, was, now)
      and was.plugs.get(position) is some(plug)
      and now.plugs.get(position) != plug {
    match (plug.stage, change) {
      (:approved, :withdrew(tubes)) | (:plugged, :unplugged(tubes)) => tubes.has(position)
      (:approved, :plugged(_)) => now.plugs.get(position)?.stage == :plugged
      else => false
    }
  }
}
