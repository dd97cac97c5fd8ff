// A condenser's first screen, which says what to plug now and what can wait.
import ../../share/report { Report, Shortlist }
import ../../share/wear { least_span_days, most_age_days }
import ../../src/condensers { Heading }
import ../../src/reports
import ./advice { Advice }
import ./condenser_frame { CondenserFrame }
import ./layout { Shell }
import ./outlook_chart { OutlookChart }
import ./ranked_lists { RankedLists }
import ./tube_rows { all_rows, tube_address }
import ./tube_sheet { TubeSheet }

view PlanScreen(id: Text) at "/condensers/{id}" in Shell {
  live heading = await Server.condensers.heading(id)
  live report = await Server.reports.latest(id)

  <CondenserFrame heading={@heading} current={:plan}>
    if @report.shortlist is some(shortlist) {
      <Plan heading={@heading} report={@report} shortlist={shortlist}/>
    } else {
      <NoTerms heading={@heading}/>
      <TubeSheet id={id} design={@heading.design} standings={@report.standings()}/>
    }
  </CondenserFrame>
}

view Plan(heading: Heading, report: Report, shortlist: Shortlist) {
  <Advice report={report} shortlist={shortlist} design={heading.design}/>
  <ReplacedWithPlugs id={heading.id} report={report}/>
  <div class="columns">
    <section class="stack">
      <hgroup>
        <h2>"Tube sheet"</h2>
        <p>"Rows run down, and columns across. Click a tube for its readings."</p>
      </hgroup>
      <TubeSheet id={heading.id} design={heading.design} standings={report.standings()}/>
    </section>
    <section class="stack">
      <hgroup>
        <h2>"The cost of waiting"</h2><p>"The plugs that it would take to run until each day."</p>
      </hgroup>
      <OutlookChart report={report} terms={shortlist.terms}/>
    </section>
  </div>
  <RankedLists heading={heading} shortlist={shortlist}/>
  <ReadAgain id={heading.id} report={report}/>
}

// An old tube's plug keeps the new one off the lists, and its approval has the crew plug the new
// one.
view ReplacedWithPlugs(id: Text, report: Report) {
  if report.replaced.is_empty() { return }
  <div class="alert warning list-replaced">
    <div class="stack">
      <p>
        "A replaced tube that has a plug or an approval counts against the limit, and is left off the"
        " lists below however thin it gets. The station's engineer should take back any plug or"
        " approval that was the old tube's, under Plugs."
      </p>
      <div class="row">
        for (position, _) in report.replaced key position {
          <a class="button small" href={tube_address(id, position)}>{position.label()}</a>
        }
      </div>
    </div>
  </div>
}

// These are neither at risk nor safe, so they mustn't drop out of sight.
view ReadAgain(id: Text, report: Report) {
  live rows = all_rows(report)
    .filter(row => row.standing is :unknown)
    .sorted_by(row => row.wall?.units else 0)

  if @rows.is_empty() { return }
  <section class="stack list-unknown">
    <hgroup>
      <h2>"Read again ({@rows.size.with_commas()})"</h2>
      <p>
        "Nobody can say yet whether these will last. That takes readings at least {least_span_days}"
        " days apart, the latest within {most_age_days.with_commas()} days of the shutdown. The"
        " thinnest are first."
      </p>
    </hgroup>
    <div class="row">
      for row in @rows key row.tube {
        <a class="button small" href={tube_address(id, row.position)}>
          {row.tube}
          if row.wall is some(wall) { <span class="muted">"{wall} mm"</span> }
          if row.doubt is some(doubt) { <span class="muted">{doubt.label}</span> }
        </a>
      }
    </div>
  </section>
}

view NoTerms(heading: Heading) {
  <p class="alert">
    if heading.may_decide {
      "Set your next shutdown, minimum wall and plug limit to see which tubes won't last."
    } else {
      "No tube can be judged until the station sets its next shutdown, minimum wall and plug limit."
    }
  </p>
}
