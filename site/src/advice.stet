// The answer to "plug now or wait?", in words and in figures.
import locale
import time { Date }
import ../../share/condenser { Design }
import ../../share/report { Report, Shortlist, Standing, Tally, Tube }
import ./tube_rows { StandingBadge }

pub view Advice(report: Report, shortlist: Shortlist, design: Design) {
  live tally = report.tally()

  <div class="card advice" class.is-short={@tally.left_over > 0}>
    <div class="stack">
      <h2>{headline(@tally, has_readings: not report.tubes.is_empty())}</h2>
      <ReplacedWithPlugsCount tally={@tally}/>
      if shortlist.left_over.first() is some(first) {
        <p>{ways_to_cover(shortlist, first, report.today)}</p>
      }
      <BorderlineCount tally={@tally}/>
      <ReadAgainCount tally={@tally}/>
    </div>
    <div class="stack">
      <Budget tally={@tally} limit={shortlist.terms.plug_limit}/>
      <p class="muted share">{capacity_cost(@tally, design)}</p>
    </div>
  </div>
}

pub view ReplacedWithPlugsCount(tally: Tally) {
  if tally.replaced > 0 {
    <p class="replaced-count danger">
      "{tally.replaced.with_noun("replaced tube has", "replaced tubes have")} a plug or an approval."
    </p>
  }
}

pub view BorderlineCount(tally: Tally) {
  if tally.borderline > 0 {
    <p class="borderline-count">
      "{tally.borderline.with_noun("tube is", "tubes are")} borderline."
    </p>
  }
}

pub view ReadAgainCount(tally: Tally) {
  if tally.unknown > 0 {
    <p class="read-again">"{tubes(tally.unknown)} must be read again."</p>
  }
}

fn tubes(count: Int) -> Text { count.with_noun("tube", "tubes") }

pub fn headline(tally: Tally, has_readings: Bool) -> Text {
  noun = if tally.approved > 0 { "more tube" } else { "tube" }
  to_plug = tally.plug_now.with_noun(noun, "{noun}s")
  match (tally.plug_now, tally.left_over) {
    (0, 0) if not has_readings => "There are no readings yet."
    (0, 0) if tally.approved > 0 =>
      "Plug the {tubes(tally.approved)} approved. No more are known to be at risk."
    (0, 0) => "No tube in service is known to be at risk."
    (_, 0) => "Plug {to_plug} now. That covers all that are known to be at risk."
    (0, over) => "The limit is reached, with {tubes(over)} still at risk."
    (_, over) => "Plug {to_plug} now. That leaves {over.with_commas()} at risk, over the limit."
  }
}

// `first` is the most urgent tube that's left over.
fn ways_to_cover(shortlist: Shortlist, first: Tube, today: Date) -> Text {
  enough = (shortlist.terms.plug_limit + shortlist.left_over.size).with_commas()
  if first.forecast?.too_thin_from is some(day) and day > today {
    "To cover them all, raise the limit to {enough}, or shut down before {locale.date(day)}, when the first left-over tube becomes too thin."
  } else {
    "A left-over tube is too thin by now, so an earlier shutdown won't help. Covering them all takes a limit of {enough}."
  }
}

fn capacity_cost(tally: Tally, design: Design) -> Text {
  total = tally.plugged + tally.approved + tally.plug_now
  share = locale.percent(F64(total) / F64(design.tube_count()), max_decimals: 2)
  "This plan plugs {total.with_commas()} of {tubes(design.tube_count())}, or {share}."
}

// The plugs that are used and wanted, as a bar with a mark at the limit.
pub view Budget(tally: Tally, limit: Int) {
  live parts = [
    (Standing.plugged, tally.plugged),
    (Standing.approved, tally.approved),
    (Standing.plug_now, tally.plug_now),
    (Standing.left_over, tally.left_over),
  ]
  live whole = F64(max(1, limit + tally.left_over))

  <div class="budget">
    <div class="bar" aria-hidden="true">
      for (standing, count) in @parts key standing {
        <span class="is-{standing.name}" style.width="{100.0 * F64(count) / @whole}%"></span>
      }
      <b style.inset-inline-start="{100.0 * F64(limit) / @whole}%"></b>
    </div>
    <dl>
      for (standing, count) in @parts key standing {
        <div><dt><StandingBadge standing={standing}/></dt><dd>{count.with_commas()}</dd></div>
      }
      <div><dt>"Limit"</dt><dd>{limit.with_commas()}</dd></div>
    </dl>
  </div>
}
