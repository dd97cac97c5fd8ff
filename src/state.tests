// These tests break each rule in `State.rules` on purpose. The mutations never do, so nothing else
// would notice if a rule were weakened or removed.
import ../share/condenser { Wall }
import ../share/wear { day }
import ./helpers { usual_terms }

const unit = Condenser { design: Design { name: "Unit", rows: 10, columns: 20, new_wall: 1.2 } }

fn tube_with(wall: Wall) -> Private<Tube> {
  Private("north", Tube { readings: [Reading { date: day("2027-01-01"), wall }] })
}

fn add_event(edit db: State, number: Int) {
  event = Event { at: Moment.epoch(), user_id: "ivy", change: :imported(number) }
  db.history.put(("unit", number), Private("north", event))
}

fn sample_state() -> State {
  var sample = State {}
  for id in ["north", "south"] {
    sample.stations.insert(id, Private(id, Station { name: id }))
  }

  sample.condensers.insert("unit", Private("north", unit))
  sample.condensers.insert("spare", Private("north", unit))
  sample.tubes.insert(("unit", 1, 1), tube_with(0.9))
  sample.engineers.insert("ned", "north")
  sample.engineers.insert("sue", "south")
  add_event(edit sample, 1)
  sample
}

// Ivy is an inspector, and everyone else is an engineer.
fn broken_rule(user_id: Str, make_edit: fn(edit State)) -> Text? {
  role = if user_id == "ivy" { Role.inspector } else { Role.engineer }
  before = sample_state()
  var after = copy before, tx = saved_state.fake_tx(user_id, Moment.epoch(), role.rank())
  make_edit(edit after)
  saved_state.run_rules(before, after, edit tx)
  tx.broken_rule.map(name => "{name}")
}

fn is_allowed(user_id: Str, make_edit: fn(edit State)) -> Bool {
  broken_rule(user_id, make_edit) is none
}

fn is_allowed_if_recorded(user_id: Str, make_edit: fn(edit State)) -> Bool {
  is_allowed(user_id, db => {
    make_edit(edit db)
    add_event(edit db, 2)
  })
}

test "only the firm can set someone else's name" {
  who = each("ivy", "ned", "sue")
  expect is_allowed(who, db => db.names.put("ned", "Ned")) == (who != "sue")
}

test "only the firm changes stations" {
  who = each("ivy", "ned")
  renamed = Private("north", Station { name: "Mine" })
  expect is_allowed(who, db => db.stations.put("north", renamed)) == (who == "ivy")
  expect is_allowed(who, db => db.stations.remove("south")) == (who == "ivy")
}

test "only the firm moves engineers" {
  who = each("ivy", "ned")
  expect is_allowed(who, db => db.engineers.put("ned", "south")) == (who == "ivy")
}

test "only the firm changes condensers" {
  who = each("ivy", "ned")
  expect is_allowed(who, db => db.condensers.put("new", Private("north", unit))) == (who == "ivy")
}

test "a condenser never moves to another station" {
  id = each("unit", "spare")
  expect not is_allowed("ivy", db => db.condensers.put(id, Private("south", unit)))
}

test "only the firm changes readings" {
  who = each("ivy", "ned")
  expect is_allowed_if_recorded(who, db => db.tubes.put(("unit", 1, 1), tube_with(1.1)))
    == (who == "ivy")
  expect is_allowed_if_recorded(who, db => db.tubes.remove(("unit", 1, 1))) == (who == "ivy")
}

test "only a station's engineers change its terms and plugs" {
  (who, plan) = (each("ivy", "ned", "sue"), Private("north", Plan(usual_terms())))
  expect is_allowed_if_recorded(who, db => db.plans.put("unit", plan)) == (who == "ned")
}

test "changes to readings, terms and plugs are recorded" {
  expect not is_allowed("ivy", db => db.tubes.remove(("unit", 1, 1)))
  expect not is_allowed("ned", db => db.plans.put("unit", Private("north", Plan(usual_terms()))))
}

test "the history is never rewritten" {
  forged = Private("north", Event { at: Moment.epoch(), user_id: "ned", change: :imported(1) })
  expect not is_allowed("ivy", db => db.history.put(("unit", 1), forged))
  expect not is_allowed("ivy", db => db.history.remove(("unit", 1)))
}

test "a station's row is its own" {
  theirs = Private("south", Station { name: "North" })
  expect broken_rule("ivy", db => db.stations.put("north", theirs)) == "a station's row is its own"
}

const misfiled = "a condenser's rows are filed under its station"

test "a condenser's rows are filed under its station" {
  (id, owner) = each(("unit", "north"), ("unit", "south"), ("missing", "north"))
  expected: Text? = if (id, owner) == ("unit", "north") { none } else { misfiled }
  event = Event { at: Moment.epoch(), user_id: "ivy", change: :imported(1) }
  expect broken_rule("ivy", db => db.history.put((id, 2), Private(owner, event))) == expected

  tube = Tube { readings: [Reading { date: day("2027-01-01"), wall: 1.0 }] }
  expect broken_rule("ivy", db => {
    db.tubes.put((id, 2, 2), Private(owner, tube))
    db.history.put((id, 2), Private("north", event))
  }) == expected
}

test "a plan is filed under its condenser's station" {
  expect broken_rule("ned", db => {
    db.plans.put("unit", Private("south", Plan(usual_terms())))
    add_event(edit db, 2)
  }) == misfiled
}

test "a condenser never leaves its rows behind" {
  expect broken_rule("ivy", db => db.condensers.remove("unit"))
    == "a condenser never leaves its rows behind"
  expect is_allowed("ivy", db => db.condensers.remove("spare"))
}
