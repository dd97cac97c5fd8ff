// One tube: its readings, and how its forecast follows from them.
import locale
import ../../share/condenser { Line, Millimeters, Position }
import ../../share/report { Tube }
import ../../share/wear { Rate, Wear }
import ../../src/condensers
import ../../src/reports
import ./condenser_frame { CondenserFrame }
import ./layout { Shell }
import ./replacement { Replacement }
import ./tube_readings { TubeReadings }
import ./tube_rows { StandingBadge, shows_margins }
import ./wear_chart { WearChart }

view TubeScreen(
  id: Text,
  row: Line,
  column: Line,
) at "/condensers/{id}/tubes/{row}/{column}" in Shell {
  live heading = await Server.condensers.heading(id)
  live detail = await Server.reports.tube(id, row, column)
  live position = Position { row, column }

  <CondenserFrame heading={@heading} current={:tubes}>
    <div class="row">
      <h2>"Row {row}, column {column}"</h2>
      if @detail.standing is some(standing) {
        <span class="badge"><StandingBadge standing={standing}/></span>
        if standing is :unknown and @detail.tube?.forecast?.verdict is some(:unknown(doubt)) {
          <span class="muted">{doubt.label}</span>
        }
      }
    </div>
    <Replacement id={id} position={@position} detail={@detail} may_edit={@heading.may_inspect}/>
    if @detail.tube is some(tube) {
      margin = if shows_margins(@heading) { tube.forecast?.margin } else { none }
      <Figures tube={tube} margin={margin}/>
      <div class="columns">
        <section class="stack">
          <h3>"Wall thickness (mm)"</h3>
          <WearChart
            readings={@detail.readings}
            wear={tube.wear}
            margin={margin}
            terms={@heading.terms}
            today={@detail.today}
          />
        </section>
        <section class="stack">
          <h3>"Readings"</h3>
          <TubeReadings
            id={id}
            position={@position}
            detail={@detail}
            may_edit={@heading.may_inspect}
          />
          <Reasoning wear={tube.wear} probe_losses={@detail.probe_losses}/>
        </section>
      </div>
    } else if @detail.old_readings.is_empty() {
      <p class="empty">"This tube has no readings."</p>
    } else {
      <div class="columns">
        <p class="empty">"This tube hasn't been read since it was replaced."</p>
        <section class="stack">
          <h3>"Readings"</h3>
          <TubeReadings
            id={id}
            position={@position}
            detail={@detail}
            may_edit={@heading.may_inspect}
          />
        </section>
      </div>
    }
  </CondenserFrame>
}

view Figures(tube: Tube, margin: Millimeters?) {
  <dl class="stats">
    <div><dt>"Thinnest reading"</dt><dd>"{tube.wear.wall} mm"</dd></div>
    <div>
      <dt>"Wear a year"</dt>
      <dd>
        if tube.wear.rate is some(rate) { "{rate.per_year()} mm" } else { "No rate" }
      </dd>
    </div>
    if tube.forecast is some(forecast) {
      <div>
        <dt>"At the shutdown"</dt>
        <dd>
          if forecast.projected is some(wall) { "{wall} mm" } else { "Unknown" }
        </dd>
      </div>
      if margin is some(width) { <div><dt>"Margin"</dt><dd>"{width} mm"</dd></div> }
      <div>
        <dt>"Too thin from"</dt>
        <dd class.danger={tube.is_risky()}>
          match (forecast.verdict, forecast.too_thin_from) {
            (:too_thin, _) => "Already"
            (:unknown(:one_reading), _) => "Unknown"
            (_, some(day)) => "{locale.date(day)}"
            (_, none) => "Not in sight"
          }
        </dd>
      </div>
    }
  </dl>
}

view Reasoning(wear: Wear, probe_losses: List<Rate>) {
  if wear.rate is some(rate) {
    <p class="muted reasoning">
      "The rate is the fastest loss "
      if probe_losses.is_empty() { "since any earlier reading" } else { "that counts" }
      ": {rate.lost} mm in {rate.days.with_noun("day", "days")}."
    </p>
    if rate.is_rough() {
      <p class="alert warning">
        "Over so few days, a small error in a reading makes a large one in the rate."
      </p>
    }
  } else {
    <p class="alert">"One reading can't show how fast a tube is wearing. It needs a second."</p>
  }
  if not probe_losses.is_empty() {
    losses = probe_losses.map(it => "{it.lost} mm in {it.days.with_noun("day", "days")}")
    <p class="alert probe-losses">
      if losses.size == 1 { "A loss was" } else { "{losses.size} losses were" }
      " put down to the probe, and not counted as wear: {losses.join(", ")}."
    </p>
  }
  if wear.latest.wall > wear.wall {
    <p class="alert warning">
      "The latest reading is thicker than an earlier one. Walls don't grow back, so the forecast"
      " starts from {wear.wall} mm."
    </p>
  }
}
