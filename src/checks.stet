// The checks of a request, and the refusals, that several files of mutations share.
import calls
import time { Date }
import ../share/condenser { Position }

// The tubes in order, each once.
pub fn chosen_tubes(positions: [Position]) -> List<Position> {
  claim fails == positions.is_empty()
  claim if succeeds {
    result.size <= positions.size
      and result.all_distinct(it => it)
      and (every it: Position { result.has(it) == positions.has(it) })
  }

  if positions.is_empty() { fail calls.invalid("Choose at least one tube.") }
  Set.of(positions).keys().sorted()
}

// `what` is the thing that has the date, as a sentence would begin with it.
pub fn date_problem(what: Str, date: Date, now: Moment) -> Text? {
  // The inspector's day may be up to 14 hours ahead of UTC.
  if date > time.date(now + 14h) { return "{what} can't be dated in the future." }
  if date.year < 1950 { return "{what} can't be dated before 1950." }
  none
}

pub fn no_terms() -> calls.CallError {
  calls.invalid("Set the shutdown date, the minimum wall and the plug limit first.")
}

pub fn already_removed() -> calls.CallError { calls.not_found("That has already been removed.") }
