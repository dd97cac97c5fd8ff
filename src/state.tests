// These tests break each rule in `State.rules` on purpose. The mutations never do, so nothing else
// would notice if a rule were weakened or removed.
import ../share/condenser { Position, Wall }
import ../share/terms { Plug, Terms }
import ../share/wear { day }
import ./helpers { at, usual_terms }

const unit = Condenser { design: Design { name: "Unit", rows: 10, columns: 20, new_wall: 1.2 } }

fn tube_with(wall: Wall) -> Private<Tube> {
  Private("north", Tube { readings: [Reading { date: day("2027-01-01"), wall }] })
}

fn add_event(edit db: State, user_id: Str, number: Int, change: Change = :imported(1)) {
  event = Event { at: Moment.epoch(), user_id, change }
  db.history.put(("unit", number), Private("north", event))
}

fn sample_state() -> State {
  var sample = State {}
  for id in ["north", "south"] {
    sample.stations.insert(id, Private(id, Station { name: id }))
  }

  sample.condensers.insert("unit", Private("north", unit))
  sample.condensers.insert("spare", Private("north", unit))
  sample.tubes.insert(("unit", 1, 1), tube_with(0.9))
  sample.engineers.insert("ned", "north")
  sample.engineers.insert("sue", "south")
  add_event(edit sample, "ivy", 1)
  sample
}

// Ivy is an inspector, and everyone else is an engineer.
fn broken_rule(user_id: Str, make_edit: fn(edit State), before: State = sample_state()) -> Text? {
  role = if user_id == "ivy" { Role.inspector } else { Role.engineer }
  var after = copy before, tx = saved_state.fake_tx(user_id, Moment.epoch(), role.rank())
  make_edit(edit after)
  saved_state.run_rules(before, after, edit tx)
  tx.broken_rule.map(name => "{name}")
}

fn is_allowed(user_id: Str, make_edit: fn(edit State)) -> Bool {
  broken_rule(user_id, make_edit) is none
}

fn is_allowed_if_recorded(user_id: Str, make_edit: fn(edit State)) -> Bool {
  is_allowed(user_id, db => {
    make_edit(edit db)
    add_event(edit db, user_id, 2)
  })
}

test "only the firm can set someone else's name" {
  who = each("ivy", "ned", "sue")
  expect is_allowed(who, db => db.names.put("ned", "Ned")) == (who != "sue")
}

test "only the firm changes stations" {
  who = each("ivy", "ned")
  renamed = Private("north", Station { name: "Mine" })
  expect is_allowed(who, db => db.stations.put("north", renamed)) == (who == "ivy")
  expect is_allowed(who, db => db.stations.remove("south")) == (who == "ivy")
}

test "only the firm moves engineers" {
  who = each("ivy", "ned")
  expect is_allowed(who, db => db.engineers.put("ned", "south")) == (who == "ivy")
}

test "only the firm invites, and under its sender's account" {
  (who, sender) = (each("ivy", "ned"), each("ivy", "ned"))
  expect is_allowed(who, db => db.inviters.put("sue", sender)) == (who == "ivy" and sender == "ivy")

  var before = sample_state()
  before.inviters.put("sue", sender)
  expect (broken_rule(who, before: before, db => db.inviters.remove("sue")) is none)
    == (who == "ivy")
}

test "only the firm changes condensers" {
  who = each("ivy", "ned")
  expect is_allowed(who, db => db.condensers.put("new", Private("north", unit))) == (who == "ivy")
}

test "only the firm changes a probe error, and just as the history says" {
  (who, is_true) = (each("ivy", "ned"), each(true, false))
  rough = Private("north", Condenser { ..unit, probe_error: 0.02 })
  expect is_allowed(who, db => {
    db.condensers.put("unit", rough)
    add_event(edit db, who, 2, :set_probe_error(if is_true { 0.02 } else { 0.03 }))
  }) == (who == "ivy" and is_true)

  // An entry that was there already explains nothing, and a new condenser starts at 0.
  var before = sample_state()
  add_event(edit before, "ivy", 2, :set_probe_error(0.02))
  id = each("unit", "spare", "new")
  expect broken_rule("ivy", before: before, db => db.condensers.put(id, rough))
    == "a probe error changes just as the history says"
}

test "a condenser never moves to another station" {
  id = each("unit", "spare")
  expect not is_allowed("ivy", db => db.condensers.put(id, Private("south", unit)))
}

test "only the firm changes readings" {
  who = each("ivy", "ned")
  expect is_allowed_if_recorded(who, db => db.tubes.put(("unit", 1, 1), tube_with(1.1)))
    == (who == "ivy")
  expect is_allowed_if_recorded(who, db => db.tubes.remove(("unit", 1, 1))) == (who == "ivy")
}

fn replaced(date: Str, owner: Str = "north") -> Private<Replacement> {
  Private(owner, Replacement { date: day(date) })
}

test "only the firm changes replacements, and that leaves the readings alone" {
  (who, loses_readings) = (each("ivy", "ned"), each(true, false))
  expect is_allowed(who, db => {
    db.replacements.put(("unit", 1, 1), replaced("2027-02-01"))
    if loses_readings { db.tubes.remove(("unit", 1, 1)) }
    add_event(edit db, who, 2, :replaced(at(1, 1), day("2027-02-01"), none))
  }) == (who == "ivy" and not loses_readings)
}

test "each change to a replacement is explained by its own entry in the history, and by no other" {
  var before = sample_state()
  before.replacements.put(("unit", 1, 1), replaced("2026-01-01"))
  fair: List<(Change, Line, Private<Replacement>?)> = [
    (:replaced(at(1, 2), day("2026-02-01"), none), 2, replaced("2026-02-01")),
    (:replaced(at(1, 3), day("2026-02-01"), none), 3, replaced("2026-02-01")),
    (:replaced(at(1, 1), day("2026-02-01"), day("2026-01-01")), 1, replaced("2026-02-01")),
    (:replaced(at(1, 1), day("2026-03-01"), day("2026-01-01")), 1, replaced("2026-03-01")),
    (:removed_replacement(at(1, 1), day("2026-01-01")), 1, none),
  ]

  // An entry that was there already explains nothing.
  (entry, made, is_new) = (each(0..5), each(0..5), each(true, false))
  if not is_new { add_event(edit before, "ivy", 2, fair[entry].0) }
  broken = broken_rule("ivy", before: before, db => {
    key = ("unit", 1, fair[made].1)
    if fair[made].2 is some(row) {
      db.replacements.put(key, row)
    } else {
      db.replacements.remove(key)
    }

    if is_new { add_event(edit db, "ivy", 2, fair[entry].0) }
  })

  expect broken
    == if entry == made and is_new {
      none
    } else {
      "a replacement changes just as the history says"
    }
}

test "only a station's engineers change its terms and plugs" {
  (who, plan) = (each("ivy", "ned", "sue"), Private("north", Plan(usual_terms())))
  broken = broken_rule(who, db => {
    db.plans.put("unit", plan)
    add_event(edit db, who, 2, :set_terms(usual_terms()))
  })

  expect broken
    == if who == "ned" { none } else { "only a station's engineers change its terms and plugs" }
}

test "changes to readings, terms and plugs are recorded" {
  expect not is_allowed("ivy", db => db.tubes.remove(("unit", 1, 1)))
  expect broken_rule("ned", db => db.plans.put("unit", Private("north", Plan(usual_terms()))))
    == "changes to readings, terms and plugs are recorded"
}

// Its tubes are in row 1, and these are their columns.
fn plan_with(approved: [Line], plugged: [Line], terms: Terms = usual_terms()) -> Private<Plan> {
  var plan = Plan(terms)
  plan.mark(columns(approved), Plug { stage: :approved, since: day("2027-01-01") })
  plan.mark(columns(plugged), Plug { stage: :plugged, since: day("2027-01-01") })
  Private("north", plan)
}

fn columns(numbers: [Line]) -> List<Position> { numbers.map(column => at(1, column)) }

// Tube 1 was approved, and tube 2 was plugged.
fn is_explained(change: Change, now: Private<Plan>?) -> Bool {
  var before = sample_state()
  before.plans.put("unit", plan_with([1], [2]))
  broken = broken_rule("ned", before: before, db => {
    if now is some(plan) { db.plans.put("unit", plan) } else { db.plans.remove("unit") }
    add_event(edit db, "ned", 2, change)
  })

  expect broken is none or broken == "terms and plugs change just as the history says"
  broken is none
}

test "each change to a plan is explained by its own entry in the history, and by no other" {
  wider = Terms { ..usual_terms(), plug_limit: 9 }
  fair: List<(Change, Private<Plan>)> = [
    (:set_terms(wider), plan_with([1], [2], wider)),
    (:approved(columns([3])), plan_with([1, 3], [2])),
    (:withdrew(columns([1])), plan_with([], [2])),
    (:plugged(columns([1])), plan_with([], [1, 2])),
    (:plugged(columns([3])), plan_with([1], [2, 3])),
    (:unplugged(columns([2])), plan_with([1], [])),
  ]

  (entry, plan) = (each(0..6), each(0..6))
  expect is_explained(fair[entry].0, fair[plan].1) == (entry == plan)
}

test "a plug can't be dropped or demoted along with some other change" {
  wider = Terms { ..usual_terms(), plug_limit: 9 }
  expect not is_explained(:set_terms(wider), plan_with([1], [], wider))
  expect not is_explained(:approved(columns([3])), plan_with([3], [2]))
  expect not is_explained(:approved(columns([3])), plan_with([1, 3], [2], wider))
  expect not is_explained(:approved(columns([2])), plan_with([1, 2], []))
  expect not is_explained(:withdrew(columns([2])), plan_with([1], []))
  expect not is_explained(:unplugged(columns([1])), plan_with([], [2]))
  expect not is_explained(:imported(1), plan_with([], [2]))
  expect not is_explained(:set_terms(usual_terms()), none)
}

test "a first plan has no plugs" {
  expect not is_allowed("ned", db => {
    db.plans.put("unit", plan_with([1], []))
    add_event(edit db, "ned", 2, :set_terms(usual_terms()))
  })
}

test "the history says who made a change, and when" {
  (user_id, delay) = (each("ivy", "ned"), each(0s, 1s))
  event = Private("north", Event { at: Moment.epoch() + delay, user_id, change: :imported(1) })
  expect is_allowed("ivy", db => db.history.put(("unit", 2), event))
    == (user_id == "ivy" and delay == 0s)
}

test "the history is never rewritten" {
  forged = Private("north", Event { at: Moment.epoch(), user_id: "ivy", change: :imported(2) })
  expect not is_allowed("ivy", db => db.history.put(("unit", 1), forged))
  expect not is_allowed("ivy", db => db.history.remove(("unit", 1)))
}

test "a station's row is its own" {
  theirs = Private("south", Station { name: "North" })
  expect broken_rule("ivy", db => db.stations.put("north", theirs)) == "a station's row is its own"
}

const misfiled = "a condenser's rows are filed under its station"

test "a condenser's rows are filed under its station" {
  (id, owner) = each(("unit", "north"), ("unit", "south"), ("missing", "north"))
  expected: Text? = if (id, owner) == ("unit", "north") { none } else { misfiled }
  event = Event { at: Moment.epoch(), user_id: "ivy", change: :imported(1) }
  expect broken_rule("ivy", db => db.history.put((id, 2), Private(owner, event))) == expected

  tube = Tube { readings: [Reading { date: day("2027-01-01"), wall: 1.0 }] }
  expect broken_rule("ivy", db => {
    db.tubes.put((id, 2, 2), Private(owner, tube))
    db.history.put((id, 2), Private("north", event))
  }) == expected
}

test "a plan is filed under its condenser's station" {
  expect not is_allowed("ned", db => {
    db.plans.put("unit", Private("south", Plan(usual_terms())))
    add_event(edit db, "ned", 2, :set_terms(usual_terms()))
  })
}

test "a replacement is filed under its condenser's station" {
  expect not is_allowed("ivy", db => {
    db.replacements.put(("unit", 1, 1), replaced("2026-01-01", "south"))
    add_event(edit db, "ivy", 2, :replaced(at(1, 1), day("2026-01-01"), none))
  })
}

test "a condenser never leaves its rows behind" {
  expect broken_rule("ivy", db => db.condensers.remove("unit"))
    == "a condenser never leaves its rows behind"
  expect is_allowed("ivy", db => db.condensers.remove("spare"))
}
