// What the firm and the station read about a condenser.
import time { Date }
import server/backend { Now, User }
import ../share/report { Report }
import ./access { Caller, Condenser }
import ./ranking
import ./state { State }

pub fn report_on(db: State, found: Condenser, today: Date) -> Report {
  ranking.assess(found.tubes(db), found.plan(db), today)
}

export query latest(user: User, db: State, now: Now, id: Text) -> Report {
  report_on(db, access.to_see(db, Caller(user), id), time.date(now))
}
