// Who did what to a condenser, newest first.
import avatar { Avatar }
import locale
import time { Date }
import ../../share/condenser { Position }
import ../../share/entry { Entry }
import ../../share/change { Change }
import ../../src/condensers
import ../../src/history { Event }
import ./condenser_frame { CondenserFrame }
import ./layout { Shell }

view HistoryScreen(id: Text, before: Int? = none) at "/condensers/{id}/history" in Shell {
  live heading = await Server.condensers.heading(id)
  live events = await Server.history.events(id, before)

  <CondenserFrame heading={@heading} current={:history}>
    if @events.is_empty() {
      <p class="empty">"Readings, terms and plugs will be recorded here, with who changed them."</p>
    }
    <ul class="list history">
      for event in @events { <EventRow happened={event}/> }
    </ul>
    <nav class="row" aria-label="Pages">
      if before is not none { <a href="/condensers/{id}/history">"Newest"</a> }
      if @events.last() is some(oldest) and oldest.number > 1 {
        <a class="end" href="/condensers/{id}/history?before={oldest.number}">"Older"</a>
      }
    </nav>
  </CondenserFrame>
}

view EventRow(happened: Event) {
  live words = describe(happened.change)

  <li>
    <Avatar name={happened.who}/>
    <div>
      <span class="what">
        // Anyone can be given any name, so it's kept from rearranging the address beside it.
        <strong><bdi>{happened.who}</bdi></strong>
        <span class="muted">" ({happened.email})"</span>
        " {@words.action}"
      </span>
      if @words.details.size > 12 {
        <details><summary>"Show them"</summary><small>{@words.details.join(" · ")}</small></details>
      } else if not @words.details.is_empty() {
        <small>{@words.details.join(" · ")}</small>
      }
    </div>
    <span class="muted when">{locale.date_time(happened.at)}</span>
  </li>
}

data Words { action: Text, details: List<Text> = [] }

fn describe(change: Change) -> Words {
  match change {
    :entered(entry) => Words { action: "entered a reading", details: [reading(entry)] }
    :imported(count) => Words { action: "imported {count.with_noun("reading", "readings")}" }
    :corrected(entry, was) => Words {
      action: "corrected a reading of {was} mm",
      details: [reading(entry)],
    }
    :removed(entries) => Words {
      action: "removed {entries.size.with_noun("reading", "readings")}",
      details: entries.map(reading),
    }
    :replaced(tube, date, none) => replacement("recorded a replacement", tube, date)
    :replaced(tube, date, some(was)) =>
      replacement("changed a replacement's date from {locale.date(was)}", tube, date)
    :removed_replacement(tube, date) =>
      replacement("removed the record of a replacement", tube, date)
    :set_probe_error(probe_error) => Words { action: "set the probe error to {probe_error} mm" }
    :set_terms(terms) => Words {
      action: "set the shutdown and limits",
      details: [
        "Shutdown {locale.date(terms.shutdown)}",
        "minimum {terms.minimum} mm",
        "limit {terms.plug_limit}",
      ],
    }
    :approved(tubes) => about("approved", tubes)
    :withdrew(tubes) => about("withdrew the approval of", tubes)
    :plugged(tubes) => about("recorded the plugging of", tubes)
    :unplugged(tubes) => about("took back the plugging of", tubes)
  }
}

fn reading(entry: Entry) -> Text {
  "{entry.position().label()}: {entry.wall} mm on {locale.date(entry.date)}"
}

fn replacement(action: Str, tube: Position, date: Date) -> Words {
  Words { action, details: ["{tube.label()}: replaced on {locale.date(date)}"] }
}

fn about(verb: Str, tubes: [Position]) -> Words {
  Words {
    action: "{verb} {tubes.size.with_noun("tube", "tubes")}",
    details: tubes.map(it => it.label()),
  }
}
