// Wall thickness readings, which only the firm may change.
import calls { Edit, Seen }
import time { Date }
import server/backend { Tx, User }
import server/private_rows { Private }
import ../share/condenser { Design, Line, Position, Wall }
import ../share/entry { Entry }
import ../share/wear { Reading }
import ./access { Caller, Condenser }
import ./checks { already_removed, date_problem }
import ./history
import ./sheet
import ./state { State, Tube }

// ## Looking

pub data Inspection { key date: Date, reading_count: Int }

// `inspections` has each day that has readings, newest first, and `entries` has those of `shown`.
pub data Log { inspections: List<Inspection>, shown: Date?, entries: List<Entry> }

// If `date` has no readings, this shows the latest day that does.
export query log(user: User, db: State, id: Text, date: Date?) -> Log {
  var by_date = Map<Date, List<Entry>>()
  for position, readings in access.to_see(db, Caller(user), id).all_readings(db) {
    for it in readings {
      entry = Entry { date: it.date, row: position.row, column: position.column, wall: it.wall }
      by_date.get_or_insert(it.date, []).push(entry)
    }
  }

  dates = by_date.keys().sorted().reversed()
  shown = (dates.first_where(it => it == date) else dates.first())
    else return Log { inspections: [], shown: none, entries: [] }
  inspections = dates.map(it => Inspection { date: it, reading_count: by_date[it].size })
  Log { inspections, shown, entries: by_date[shown] }
}

// ## Changing

export mutation add(edit db: State, edit tx: Tx, id: Text, entry: Entry) {
  claim if succeeds {
    every it: Entry {
      is_saved(db, id, it) == (it == entry or is_saved(old db, id, it))
    }
  }

  claim if succeeds and not is_saved(old db, id, entry) {
    history.added(db, old db, id) == :entered(entry)
  }

  found = access.to_inspect(db, tx, id)
  if problem_with(db, found, entry, tx.now) is some(problem) {
    fail calls.invalid(problem.message, field: problem.field)
  }

  if save_if_new(edit db, found, entry) { history.record(edit db, tx, found, :entered(entry)) }
}

// `repeated` counts the readings that were on record already.
pub data Imported { added: Int, repeated: Int, latest: Date }

// Saves all of the sheet, or none of it. `date` is for the lines that have none.
export mutation add_sheet(
  edit db: State,
  edit tx: Tx,
  id: Text,
  text: Text,
  date: Date?,
) -> Imported {
  // An import never loses or alters a reading that was on record.
  claim if succeeds { keeps_readings(db, old db, id) }

  found = access.to_inspect(db, tx, id)
  var problems = List<Text>(), dates = List<Date>(), added = 0
  for line in sheet.read(text, date) {
    invariant only_tubes_of(found, db, old db) and added >= 0
    invariant keeps_readings(db, old db, id)
    invariant added > 0 or identical(db.tubes, old db.tubes)

    match line.content {
      :unreadable(reason) => problems.push("Line {line.number}: {reason}")
      :entry(entry) if problem_with(db, found, entry, tx.now) is some(problem) =>
        problems.push("Line {line.number}: {problem.message}")
      :entry(entry) => {
        if save_if_new(edit db, found, entry) { added += 1 }
        dates.push(entry.date)
      }
    }
  }

  if not problems.is_empty() { fail sheet.refusal(first_few(problems)) }
  if added > 0 { history.record(edit db, tx, found, :imported(added)) }
  Imported {
    added,
    repeated: dates.size - added,
    latest: dates.max() else panic("a sheet has a line"),
  }
}

fn first_few(problems: [Text]) -> Text {
  if problems.size <= 3 { return problems.join(" ") }
  "{problems[..3].join(" ")} In all, {problems.size} lines are wrong."
}

export mutation correct(
  edit db: State,
  edit tx: Tx,
  id: Text,
  position: Position,
  date: Date,
  change: Edit<Wall>,
) -> Wall {
  claim if succeeds { has_wall(db, old db, id, position, date, result) }

  // That wall is the one that was typed, over the one that was on the screen.
  claim if succeeds {
    any was: Wall {
      is_saved(old db, id, Entry { date, row: position.row, column: position.column, wall: was })
        and change.over(was) returns typed
        and typed == result
    }
  }

  // The history gives the new wall, and the one that it replaced.
  claim if succeeds and not identical(db.history, old db.history) {
    history.added(db, old db, id) is some(:corrected(entry, was))
      and entry == Entry { date, row: position.row, column: position.column, wall: result }
      and is_saved(old db, id, Entry { ..entry, wall: was })
  }

  found = access.to_inspect(db, tx, id)
  saved = saved_wall(db, found, position, date) else fail already_removed()
  wall = change.over(saved)
  if wall == saved { return wall }
  if wall_problem(found.design, wall) is some(message) { fail calls.invalid(message) }
  set_wall(edit db, found, position, date, wall)
  entry = Entry { date, row: position.row, column: position.column, wall }
  history.record(edit db, tx, found, :corrected(entry, saved))
  wall
}

export mutation remove(edit db: State, edit tx: Tx, id: Text, seen: Seen<List<Entry>>) {
  claim if succeeds {
    every it: Entry {
      is_saved(db, id, it) == (is_saved(old db, id, it) and not seen.value.has(it))
    }
  }

  // The history lists just the readings that went, each once.
  claim if succeeds {
    history.added(db, old db, id) is some(:removed(listed))
      and listed.all_distinct(it => it)
      and (every it: Entry {
        listed.has(it) == (is_saved(old db, id, it) and not is_saved(db, id, it))
      })
  }

  found = access.to_inspect(db, tx, id)
  current = Set.of(seen.value).keys().filter_map(entry => {
    Entry { ..entry, wall: try saved_wall(db, found, entry.position(), entry.date) }
  })

  if current.is_empty() { fail already_removed() }
  seen.check_unchanged(current)
  prove every it in current { is_saved(db, id, it) }
  for done, entry in current {
    invariant every it: Entry {
      is_saved(db, id, it) == (is_saved(old db, id, it) and not current[..done].has(it))
    }

    invariant only_tubes_of(found, db, old db)

    set_wall(edit db, found, entry.position(), entry.date, none)
  }

  history.record(edit db, tx, found, :removed(current))
}

// ## Checking an entry

data Problem { field: Text, message: Text }

fn problem_with(db: State, found: Condenser, entry: Entry, now: Moment) -> Problem? {
  Design { rows, columns, .. } = found.design
  if entry.row > rows {
    return Problem { field: "row", message: "The last row is {rows}." }
  }

  if entry.column > columns {
    return Problem { field: "column", message: "The last column is {columns}." }
  }

  if date_problem("A reading", entry.date, now) is some(message) {
    return Problem { field: "date", message }
  }

  if wall_problem(found.design, entry.wall) is some(message) {
    return Problem { field: "wall", message }
  }

  saved = try saved_wall(db, found, entry.position(), entry.date)
  if saved == entry.wall { return none }
  Problem {
    field: "wall",
    message: "{entry.position().label()} already has a reading of {saved} mm for that day.",
  }
}

// This catches a slipped decimal point, which would otherwise look like very fast wear later on.
fn wall_problem(design: Design, wall: Wall) -> Text? {
  if wall.units * 4 <= design.new_wall.units * 5 { return none }
  "{wall} mm is far thicker than a new tube, which is {design.new_wall} mm."
}

// ## Rows

// No other condenser's tubes have changed, so one event in this one's history covers it all. Those
// that have changed are filed under its station.
spec fn only_tubes_of(found: Condenser, db: State, before: State) -> Bool {
  every key: (Text, Line, Line) {
    identical(db.tubes.row(key), before.tubes.row(key))
      or (key.0 == found.id
        and (db.tubes.row(key) is none or db.tubes.row(key)?.owner == found.station_id))
  }
}

spec fn is_saved(db: State, id: Text, entry: Entry) -> Bool {
  db.readings_of(id, Position { row: entry.row, column: entry.column })
    .has(Reading { date: entry.date, wall: entry.wall })
}

spec fn keeps_readings(db: State, before: State, id: Text) -> Bool {
  every it: Entry {
    if is_saved(before, id, it) { is_saved(db, id, it) }
  }
}

// That tube has just this wall for that day, and the condenser's other readings are as they were.
spec fn has_wall(
  db: State,
  before: State,
  id: Text,
  position: Position,
  date: Date,
  wall: Wall?,
) -> Bool {
  every it: Entry {
    is_saved(db, id, it)
      == if (it.row, it.column, it.date) == (position.row, position.column, date) {
        it.wall == wall
      } else {
        is_saved(before, id, it)
      }
  }
}

fn saved_wall(db: State, found: Condenser, position: Position, date: Date) -> Wall? {
  claim every wall: Wall {
    (result == wall)
      == is_saved(db, found.id, Entry { date, row: position.row, column: position.column, wall })
  }

  found.all_readings_at(db, position).first_where(it => it.date == date)?.wall
}

// Returns false if the tube already has a reading for that day.
fn save_if_new(edit db: State, found: Condenser, entry: Entry) -> Bool {
  if saved_wall(db, found, entry.position(), entry.date) is not none { return false }
  set_wall(edit db, found, entry.position(), entry.date, entry.wall)
  true
}

// Replaces the tube's reading for that day, or removes it if `wall` is none.
fn set_wall(edit db: State, found: Condenser, position: Position, date: Date, wall: Wall?) {
  claim has_wall(db, old db, found.id, position, date, wall)

  var readings = found.all_readings_at(db, position).filter(it => it.date != date)
  if wall is some(measured) { readings.push(Reading { date, wall: measured }) }
  readings.sort_by(it => it.date)
  spec kept = readings
  prove every it: Reading {
    kept.has(it)
      == if it.date == date { it.wall == wall } else { db.readings_of(found.id, position).has(it) }
  }

  if readings.is_empty() {
    db.tubes.remove(found.key_of(position))
  } else {
    // allow(slow-guard): A tube has only one reading for each inspection.
    db.tubes.put(found.key_of(position), Private(found.station_id, Tube { readings }))
  }

  prove identical(db.readings_of(found.id, position), kept[..])
  prove every other: Position {
    other == position
      or identical(db.readings_of(found.id, other), (old db).readings_of(found.id, other))
  }
}
