// The date that a tab is entering a condenser's readings under. It lasts through Back, a reload and
// a link, so that a reading from another year isn't saved under today. It starts at today in a new
// tab, and after a link on a later day, so that today's aren't saved under an old date either.
import json { Json }
import locale
import router
import storage
import time { Date }

// `used_on` is the day that it was last chosen, or had a reading saved under it.
data KeptDate { date: Date, used_on: Date? }

KeptDate is Json

pub helper reading_date(condenser_id: Text) {
  live kept = storage.slot<KeptDate?>("reading date {condenser_id}", none, area: :session)

  // What the form starts with.
  pub var first = if @kept.value is some(it) and is_still_wanted(it) {
    some(it.date)
  } else {
    today()
  }

  task forget_old_date {
    if @kept.value is some(it) and not is_still_wanted(it) { @kept.set(none) }
  }

  // Call this whenever the date is chosen or used.
  pub fn keep(date: Date?) {
    @kept.set(date.map(it => KeptDate { date: it, used_on: today() }))
  }
}

fn today() -> Date? { locale.local_date(Clock.now()) }

// Someone who comes by a link on a later day is starting afresh.
fn is_still_wanted(kept: KeptDate) -> Bool {
  kept.used_on == today() or router.arrival is :loaded | :back_forward
}
