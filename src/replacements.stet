// The day that a tube was replaced, which only the firm may record. It leaves the tube's readings
// as they are, and its plug or approval too, since that's the station's to take back.
import calls { Edit, Seen }
import time { Date }
import server/backend { Tx }
import server/private_rows { Private }
import ../share/condenser { Position }
import ./access
import ./checks { already_removed, date_problem }
import ./history
import ./state { Replacement, State }

// The day is none until one is first recorded.
export mutation set(
  edit db: State,
  edit tx: Tx,
  id: Text,
  position: Position,
  change: Edit<Date?>,
) -> Date? {
  // What's saved is what was typed, over the day that was on the screen.
  claim if succeeds {
    result is not none
      and has_day(db, old db, id, position, result)
      and change.over((old db).replacement_of(id, position)) returns typed
      and typed == result
  }

  claim identical(db.tubes, (old db).tubes) and identical(db.plans, (old db).plans)

  found = access.to_inspect(db, tx, id)
  if not found.design.has_tube_at(position) {
    fail calls.invalid("{position.label()} is outside this condenser.")
  }

  saved = found.replacement(db, position)
  date = change.over(saved) else fail calls.invalid("Enter the day that it was replaced.")
  if saved == date { return date }
  if date_problem("A replacement", date, tx.now) is some(message) { fail calls.invalid(message) }
  db.replacements.put(found.key_of(position), Private(found.station_id, Replacement { date }))
  history.record(edit db, tx, found, :replaced(position, date, saved))
  date
}

export mutation remove(
  edit db: State,
  edit tx: Tx,
  id: Text,
  position: Position,
  seen: Seen<Date>,
) {
  claim if succeeds {
    (old db).replacement_of(id, position) == seen.value and has_day(db, old db, id, position, none)
  }

  claim identical(db.tubes, (old db).tubes) and identical(db.plans, (old db).plans)

  found = access.to_inspect(db, tx, id)
  saved = found.replacement(db, position) else fail already_removed()
  seen.check_unchanged(saved)
  db.replacements.remove(found.key_of(position))
  history.record(edit db, tx, found, :removed_replacement(position, saved))
}

// That tube has this day, and the condenser's other tubes have the ones that they had.
spec fn has_day(db: State, before: State, id: Text, position: Position, day: Date?) -> Bool {
  every it: Position {
    db.replacement_of(id, it) == if it == position { day } else { before.replacement_of(id, it) }
  }
}
