// A condenser's first screen, which says what to plug now and what can wait.
import locale
import ../../src/condensers { Heading }
import ../../src/reports
import ./condenser_frame { CondenserFrame }
import ./layout { Shell }
import ./ranked_lists { RankedLists }

view PlanScreen(id: Text) at "/condensers/{id}" in Shell {
  live heading = await Server.condensers.heading(id)
  live report = await Server.reports.latest(id)

  <CondenserFrame heading={@heading} current={:plan}>
    if @report.shortlist is some(shortlist) {
      has_expired = shortlist.terms.has_expired(@report.today)
      if has_expired {
        <p class="alert warning">
          "The shutdown of {locale.date(shortlist.terms.shutdown)} has passed, so tubes are only"
          " judged as of today. None can be approved until the station sets its next shutdown."
        </p>
      }
      <RankedLists
        id={id}
        shortlist={shortlist}
        may_approve={@heading.may_decide and not has_expired}
      />
    } else {
      <NoTerms heading={@heading}/>
    }
  </CondenserFrame>
}

view NoTerms(heading: Heading) {
  <p class="alert">
    if heading.may_decide {
      "Set your next shutdown, minimum wall and plug limit to see which tubes won't last."
    } else {
      "No tube can be judged until the station sets its next shutdown, minimum wall and plug limit."
    }
  </p>
}
