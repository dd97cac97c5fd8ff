// Proves that one station learns nothing of another's condensers. Nothing calls this code.
import calls { CallError, Edit, Seen }
import error
import time { Date }
import server/backend { Now, Tx, User }
import server/members { Members }
import server/private_rows { Private }
import ../share/condenser { Design, Line, Position, ProbeError, Wall }
import ../share/entry { Entry }
import ../share/report { Report, Tally }
import ../share/terms { Stage, Terms }
import ./condensers
import ./history
import ./plan { Plan }
import ./planning
import ./plugs
import ./readings
import ./replacements
import ./reports
import ./state { State }

// Every query about one condenser. Add a case for each new one. `history.events` uses ports, so it
// claims to return what `events_in` does, and that's asked here.
pub type Query = heading | latest | what_if(Terms) | tube(Line, Line) | log(Date?) | events(Int?)

type Reply =
  | heading(condensers.Heading)
  | latest(Report)
  | what_if(Tally?)
  | tube(reports.TubeDetail)
  | log(readings.Log)
  | events(List<history.Event>)
  | refused(CallError)
  | failed(error.Error)

fn ask(user: User, db: State, accounts: Members, now: Now, id: Text, query: Query) -> Reply
    fails nothing {
  match query {
    :heading => Reply.heading(condensers.heading(user, db, now, id))
    :latest => Reply.latest(reports.latest(user, db, now, id))
    :what_if(terms) => Reply.what_if(reports.what_if(user, db, now, id, terms))
    :tube(row, column) => Reply.tube(reports.tube(user, db, now, id, row, column))
    :log(date) => Reply.log(readings.log(user, db, id, date))
    :events(before) => Reply.events(history.events_in(user, db, accounts, id, before))
  } catch failure {
    match failure {
      CallError(refusal) => Reply.refused(refusal)
      error.Error(other) => Reply.failed(other)
    }
  }
}

// Every mutation of one condenser. Add a case for each new one.
pub type Mutation =
  | update(Edit<Design>)
  | set_probe_error(Edit<ProbeError>)
  | remove
  | add_reading(Entry)
  | add_sheet(Text, Date?)
  | correct(Position, Date, Edit<Wall>)
  | remove_readings(Seen<List<Entry>>)
  | set_replacement(Position, Edit<Date?>)
  | remove_replacement(Position, Seen<Date>)
  | set_terms(Edit<Terms?>)
  | approve(Seen<Text>, List<Position>)
  | finish(List<Position>)
  | record(List<Position>)
  | release(Stage, List<Position>)

fn send(edit db: State, edit tx: Tx, id: Text, mutation: Mutation) {
  match mutation {
    :update(change) => _ = condensers.update(edit db, edit tx, id, change)
    :set_probe_error(change) => _ = condensers.set_probe_error(edit db, edit tx, id, change)
    :remove => condensers.remove(edit db, edit tx, id)
    :add_reading(entry) => readings.add(edit db, edit tx, id, entry)
    :add_sheet(text, date) => _ = readings.add_sheet(edit db, edit tx, id, text, date)
    :correct(position, date, change) =>
      _ = readings.correct(edit db, edit tx, id, position, date, change)
    :remove_readings(seen) => readings.remove(edit db, edit tx, id, seen)
    :set_replacement(position, change) =>
      _ = replacements.set(edit db, edit tx, id, position, change)
    :remove_replacement(position, seen) => replacements.remove(edit db, edit tx, id, position, seen)
    :set_terms(change) => _ = planning.set_terms(edit db, edit tx, id, change)
    :approve(seen, positions) => planning.approve(edit db, edit tx, id, seen, positions)
    :finish(positions) => plugs.finish(edit db, edit tx, id, positions)
    :record(positions) => plugs.record(edit db, edit tx, id, positions)
    :release(stage, positions) => plugs.release(edit db, edit tx, id, stage, positions)
  }
}

// This doesn't call access.stet, or a mistake there would change the rule along with the code.
fn is_outsider(db: State, user_id: Text, rank: Int, condenser_id: Text) -> Bool {
  stored = db.condensers.get(condenser_id) else return true
  rank < 1 and db.engineers.get(user_id) != stored.owner
}

fn no_such_condenser() -> CallError { calls.not_found("There's no such condenser.") }

// Another station's condenser gets the very same refusal as one that doesn't exist.
pub fn outsider_is_told_nothing(
  user: User,
  db: State,
  accounts: Members,
  now: Now,
  id: Text,
  query: Query,
) -> ProofOnly<Bool> fails nothing {
  claim result

  if not is_outsider(db, user.id, user.role, id) { return proof_only(true) }
  reply = ask(user, db, accounts, now, id, query)
  expected = Reply.refused(no_such_condenser())
  proof_only(identical(reply, expected))
}

pub fn outsider_is_refused_every_change(
  edit db: State,
  edit tx: Tx,
  id: Text,
  mutation: Mutation,
) -> ProofOnly<Bool> fails nothing {
  claim result by { cases mutation }

  if not is_outsider(db, tx.user_id, tx.role, id) { return proof_only(true) }
  expected = no_such_condenser()
  send(edit db, edit tx, id, mutation) catch failure {
    refusal = match failure {
      CallError(it) => it
      else => return proof_only(false)
    }

    return proof_only(identical(refusal, expected))
  }

  proof_only(false)
}

// Nor do its terms and plugs make any difference to a reply about the asker's own condenser. A
// proof can't follow a walk through a table that has changed, so access.tests covers the other
// rows.
pub fn hidden_plan_changes_no_reply(
  user: User,
  edit db: State,
  accounts: Members,
  now: Now,
  id: Text,
  query: Query,
  hidden_id: Text,
  plan: Private<Plan>?,
) -> ProofOnly<Bool> fails nothing {
  claim result

  if not is_outsider(db, user.id, user.role, hidden_id) { return proof_only(true) }
  before = ask(user, db, accounts, now, id, query)
  if plan is some(it) { db.plans.put(hidden_id, it) } else { db.plans.remove(hidden_id) }
  after = ask(user, db, accounts, now, id, query)
  proof_only(identical(before, after))
}
