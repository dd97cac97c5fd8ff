// What the server saves, and the rules that every change has to follow. Rows are held in memory,
// and each change is synced to a log on disk before the reply is sent.
import time { Date }
import server/members
import server/private_rows { Private }
import server/saved_state
import server/store
import ../share/condenser { Design, Line, Name, Position, ProbeError }
import ../share/change { Change }
import ../share/wear { Reading }
import ./access { Caller }
import ./plan { Plan }
import ./plan_changes
import ./roles
import ./roles { Role }

pub data Station { name: Name }
pub data Condenser { design: Design, probe_error: ProbeError = 0 }

// The readings are oldest first, and there's at most one for each day.
pub data Tube { readings: List<Reading> }
  where not readings.is_empty()
    and (every i in 1..readings.size { readings[i - 1].date < readings[i].date })

// The day that the tube which is there now was put in.
pub data Replacement { date: Date }

pub data Event { at: Moment, user_id: Text, change: Change }

pub data CondenserIndexes { station: store.Index<Text> }

pub CondenserIndexes is store.Indexes<Text, Private<Condenser>> {
  fn add_keys(edit self, _id: Text, stored: Private<Condenser>) { @station.add(stored.owner) }
}

// A private row's owner is the id of its station, and only access.stet can look inside one.
pub type State {
  pub names: store.Table<Text, Name> = store.Table(),      // by user id
  pub engineers: store.Table<Text, Text> = store.Table(),  // each one's station, by user id

  // Who last invited each account, by user id. The oldest accounts have no row.
  pub inviters: store.Table<Text, Text> = store.Table(),
  pub stations: store.Table<Text, Private<Station>> = store.Table(),  // by id
  pub condensers: store.Table<Text, Private<Condenser>, store.InMemory, CondenserIndexes> =
    store.Table(),
  pub plans: store.Table<Text, Private<Plan>> = store.Table(),  // by condenser

  // By condenser, row and column.
  pub tubes: store.Table<(Text, Line, Line), Private<Tube>> = store.Table(),
  pub replacements: store.Table<(Text, Line, Line), Private<Replacement>> = store.Table(),

  // By condenser, and then numbered from 1.
  pub history: store.Table<(Text, Int), Private<Event>> = store.Table(),
}

pub State is store.Tables

pub const database = saved_state.Database<State>.new()

// Users sign in with an email address that they've shown is theirs. Their session is in a cookie.
pub const store_options: saved_state.Options = saved_state.Options {
  members: members.Options {
    token_transport: :cookie,
    names: :confirmed_emails,
    top_role: Role.admin.rank(),  // so that an admin who leaves can be removed by another
  },
}

pub State is saved_state.Stored {
  keeps_members = true
  keeps_jobs = true
  staff_role = Role.inspector.rank()  // The lowest rank for an export that takes `Staff`.

  // This runs after every change. If a rule is broken, nothing is saved.
  fn rules(before: State, after: State, edit tx: saved_state.Tx) {
    State {
      names,
      engineers,
      inviters,
      stations,
      condensers,
      plans,
      tubes,
      replacements,
      history,
    } = after

    is_firm = roles.works_for_firm(tx.role)

    only_own_name = names.all_changes(before.names, (member_id, _, _) => member_id == tx.user_id)
    tx.guard_rule("only the firm can set someone else's name", only_own_name or is_firm)

    same_engineers = engineers.all_changes(before.engineers, (_, _, _) => false)
    kept_engineers = tx.keeps_rule("only the firm moves engineers", is_firm or same_engineers)
    proved require kept_engineers

    own_invitations = inviters.all_changes(
      before.inviters,
      (_, _, now) => is_firm and (now is none or now == tx.user_id),
    )
    tx.guard_rule("only the firm invites, and under its sender's account", own_invitations)

    same_stations = stations.all_changes(before.stations, (_, _, _) => false)
    kept_stations = tx.keeps_rule("only the firm changes stations", is_firm or same_stations)
    proved require kept_stations

    same_condensers = condensers.all_changes(before.condensers, (_, _, _) => false)
    kept_condensers = tx.keeps_rule("only the firm changes condensers", is_firm or same_condensers)
    proved require kept_condensers

    none_moved = condensers.all_changes(before.condensers, (_, was, now) => {
      was is none or now is none or was?.owner == now?.owner
    })

    kept_owners = tx.keeps_rule("a condenser never moves to another station", none_moved)
    proved require kept_owners

    same_tubes = tubes.all_changes(before.tubes, (_, _, _) => false)
    kept_tubes = tx.keeps_rule("only the firm changes readings", is_firm or same_tubes)
    proved require kept_tubes

    same_replacements = replacements.all_changes(before.replacements, (_, _, _) => false)
    kept_replacements =
      tx.keeps_rule("only the firm changes replacements", is_firm or same_replacements)
    proved require kept_replacements

    kept_readings =
      tx.keeps_rule("a replacement leaves the readings alone", same_replacements or same_tubes)
    proved require kept_readings

    own_plans = plans.all_changes(before.plans, (id, _, _) => {
      not is_firm
        and before.condensers.get(id) is some(stored)
        and before.engineers.get(tx.user_id) == stored.owner
    })

    kept_plans = tx.keeps_rule("only a station's engineers change its terms and plugs", own_plans)
    proved require kept_plans

    is_recorded = plans.all_changes(before.plans, (id, _, _) => after.has_news(before, id))
      and tubes.all_changes(before.tubes, (key, _, _) => after.has_news(before, key.0))
    kept_record = tx.keeps_rule("changes to readings, terms and plugs are recorded", is_recorded)
    proved require kept_record

    is_explained = plans.all_changes(before.plans, (id, was, now) => {
      after.explains(Caller.of_change(tx), id, was, now)
    })

    kept_plugs = tx.keeps_rule("terms and plugs change just as the history says", is_explained)
    proved require kept_plugs

    errors_explained = condensers.all_changes(before.condensers, (id, was, now) => {
      after.explains_probe_error(before, Caller.of_change(tx), id, was, now)
    })

    kept_errors = tx.keeps_rule("a probe error changes just as the history says", errors_explained)
    proved require kept_errors

    dates_explained = replacements.all_changes(before.replacements, (key, was, now) => {
      after.explains_replacement(before, Caller.of_change(tx), key, was, now)
    })

    kept_dates = tx.keeps_rule("a replacement changes just as the history says", dates_explained)
    proved require kept_dates

    is_signed = history.all_changes(before.history, (_, _, now) => {
      stored = now else return true
      reader = access.reader_for(after, Caller.of_change(tx), stored.owner) else return false
      stored.read(reader) is some(event) and event.user_id == tx.user_id and event.at == tx.now
    })

    kept_authors = tx.keeps_rule("the history says who made a change, and when", is_signed)
    proved require kept_authors

    same_history = history.all_old_rows(before.history, _ => false)
    kept_history = tx.keeps_rule("the history is never rewritten", same_history)
    proved require kept_history
  }

  // Who may read a row rests on its owner. These run after every change, and on all of the rows
  // when a new release starts.
  fn invariants(before: State, after: State, edit checks: saved_state.Checks) {
    State { stations, condensers, plans, tubes, replacements, history, .. } = after

    own_names =
      stations.all_changes(before.stations, (id, _, now) => now is none or now?.owner == id)
    kept_names = checks.keeps_rule("a station's row is its own", own_names)
    proved require kept_names

    are_filed = plans.all_changes(before.plans, (id, _, now) => after.is_filed(id, now?.owner))
      and tubes.all_changes(before.tubes, (key, _, now) => after.is_filed(key.0, now?.owner))
      and replacements.all_changes(
        before.replacements,
        (key, _, now) => after.is_filed(key.0, now?.owner),
      )
      and history.all_changes(before.history, (key, _, now) => after.is_filed(key.0, now?.owner))
    kept_filing = checks.keeps_rule("a condenser's rows are filed under its station", are_filed)
    proved require kept_filing

    none_left = condensers.all_changes(before.condensers, (id, was, now) => {
      was is none or was?.owner == now?.owner or not after.has_records(id)
    })

    kept_together = checks.keeps_rule("a condenser never leaves its rows behind", none_left)
    proved require kept_together

    proved require if before.is_in_order() and checks.have_passed() { after.is_in_order() }
  }
}

// Every row belongs to the station that it's about.
pub spec fn State.is_in_order(self) -> Bool {
  (every id: Text {
    if @stations.row(id) is some(it) { it.owner == id }
  })
    and (every id: Text {
      if @plans.row(id) is some(it) { @condensers.row(id)?.owner == it.owner }
    })
    and (every key: (Text, Line, Line) {
      if @tubes.row(key) is some(it) { @condensers.row(key.0)?.owner == it.owner }
    })
    and (every key: (Text, Line, Line) {
      if @replacements.row(key) is some(it) { @condensers.row(key.0)?.owner == it.owner }
    })
    and (every key: (Text, Int) {
      if @history.row(key) is some(it) { @condensers.row(key.0)?.owner == it.owner }
    })
}

pub proof fn new_state_is_in_order() { claim State {}.is_in_order() }

// `owner` is none for a row that has been removed.
fn State.is_filed(self, condenser_id: Text, owner: Text?) -> Bool {
  owner is none or @condensers.get(condenser_id)?.owner == owner
}

pub fn State.has_records(self, condenser_id: Text) -> Bool {
  @history.count_under(condenser_id) > 0
    or @plans.has(condenser_id)
    or @tubes.count_under(condenser_id) > 0
    or @replacements.count_under(condenser_id) > 0
}

// The condenser's newest event has to account for the change, so a plan is never removed.
pub fn State.explains(
  self,
  caller: Caller,
  id: Text,
  was: Private<Plan>?,
  now: Private<Plan>?,
) -> Bool {
  saved = now else return false
  reader = access.reader_for(self, caller, saved.owner) else return false
  newest = @history.get((id, @history.count_under(id))) else return false
  event = newest.read(reader) else return false
  plan = saved.read(reader) else return false
  earlier = was else return plan_changes.explains(event.change, none, plan)
  plan_changes.explains(event.change, earlier.read(reader) else return false, plan)
}

// The error is as it was, or else the condenser's newest event is new, and gives the figure.
fn State.explains_probe_error(
  self,
  before: State,
  caller: Caller,
  id: Text,
  was: Private<Condenser>?,
  now: Private<Condenser>?,
) -> Bool {
  saved = now else return true
  reader = access.reader_for(self, caller, saved.owner) else return false
  probe_error = saved.read(reader)?.probe_error else return false
  earlier = was else return probe_error == 0
  if earlier.read(reader)?.probe_error == probe_error { return true }
  newest = @history.get((id, @history.count_under(id))) else return false
  @has_news(before, id) and newest.read(reader)?.change == :set_probe_error(probe_error)
}

// The condenser's newest event is new, and gives the tube and its dates.
fn State.explains_replacement(
  self,
  before: State,
  caller: Caller,
  key: (Text, Line, Line),
  was: Private<Replacement>?,
  now: Private<Replacement>?,
) -> Bool {
  (id, row, column) = key
  newest = @history.get((id, @history.count_under(id))) else return false
  reader = access.reader_for(self, caller, newest.owner) else return false
  (position, earlier) = (Position { row, column }, was?.read(reader)?.date)
  expected = if now?.read(reader) is some(saved) {
    Change.replaced(position, saved.date, earlier)
  } else {
    Change.removed_replacement(position, earlier else return false)
  }

  @has_news(before, id) and newest.read(reader)?.change == expected
}

fn State.has_news(self, before: State, condenser_id: Text) -> Bool {
  @history.count_under(condenser_id) > before.history.count_under(condenser_id)
}

// ## What's saved, for claims to refer to
// Code can't call these, so they don't get around access.stet.

pub spec fn State.plan_of(self, condenser_id: Text) -> Plan? { opened(@plans.row(condenser_id)) }

pub spec fn State.probe_error_of(self, condenser_id: Text) -> ProbeError? {
  opened(@condensers.row(condenser_id))?.probe_error
}

pub spec fn State.readings_of(self, condenser_id: Text, position: Position) -> [Reading] {
  opened(@tubes.row((condenser_id, position.row, position.column)))?.readings else []
}

pub spec fn State.replacement_of(self, condenser_id: Text, position: Position) -> Date? {
  opened(@replacements.row((condenser_id, position.row, position.column)))?.date
}

// The readings that the tube is judged by, which are those from the day that it was replaced.
pub spec fn State.current_readings_of(self, condenser_id: Text, position: Position) -> [Reading] {
  all = @readings_of(condenser_id, position)
  day = @replacement_of(condenser_id, position) else return all
  all.filter(it => it.date >= day)
}

pub spec fn opened<T: Owned + Copy>(row: Private<T>?) -> T? {
  stored = row else return none
  stored.read(private_rows.read_as(stored.owner))
}
