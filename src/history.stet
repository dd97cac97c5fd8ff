// Who changed a condenser's readings, replacements, probe error, terms or plugs, and when.
import server/backend { Request, Tx, User }
import server/members { Members }
import server/private_rows { Private }
import ../share/change { Change }
import ./access { Caller, Condenser }
import ./account
import ./state { database, State }

// `State.rules` refuses a change that doesn't call this.
pub fn record(edit db: State, tx: Tx, found: Condenser, take change: Change) {
  claim is_signed(db, old db, tx)
  claim added(db, old db, found.id) == old change

  number = db.history.count_under(found.id) + 1
  event = state.Event { at: tx.now, user_id: tx.user_id, change }
  db.history.insert((found.id, number), Private(found.station_id, event))
}

// Any entry that's new names this change's user and time.
pub spec fn is_signed(db: State, before: State, tx: Tx) -> Bool {
  every key: (Text, Int) {
    identical(db.history.row(key), before.history.row(key))
      or (state.opened(db.history.row(key)) is some(event)
        and event.user_id == tx.user_id
        and event.at == tx.now)
  }
}

// What the condenser's first new entry says.
pub spec fn added(db: State, before: State, id: Text) -> Change? {
  state.opened(db.history.row((id, before.history.count_under(id) + 1)))?.change
}

pub data Event { key number: Int, at: Moment, who: Text, email: Text, change: Change }

const page_size = 30

// Gives a page of the events before that number, newest first. The oldest is number 1.
// The accounts aren't in `State`, and an export that takes that can't read them.
export query events(user: User, request: Request, id: Text, before: Int?) -> List<Event> {
  // So what privacy.stet proves of `events_in` is true of the reply.
  claim if succeeds { events_in(user, _, _, id, before) returned result }

  accounts = database.members()
  database.read(request, db => events_in(user, db, accounts, id, before))
}

pub fn events_in(user: User, db: State, accounts: Members, id: Text, before: Int?) -> List<Event> {
  found = access.to_see(db, Caller(user), id)
  end = db.history.count_under(id) + 1
  start = (before else end).clamp(1, end)
  var page = List<Event>()
  for number in reverse max(1, start - page_size)..start {
    saved = found.event(db, number) else panic("events are numbered with no gaps")
    who = account.name_of(db, saved.user_id)
    author = accounts.get(saved.user_id) else panic("only unused accounts are removed")
    page.push(Event { number, at: saved.at, who, email: author.name, change: saved.change })
  }

  page
}
