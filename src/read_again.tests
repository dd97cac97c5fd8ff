// Tubes that aren't at risk, but whose readings are too few, too close or too old to let them wait.
import test_tabs { css }
import server/scenarios
import ../share/wear { day }
import ./helpers { Portal, at, entry, listed, portal_with_terms, square, until }
import ./main { play }
import ./plugs
import ./reports

// `tubes` is what the plan lists, and `count` is what it and the overview say above that.
fn Portal.expect_to_read_again(self, tubes: List<Text>, count: List<Text>) {
  tab = @open_plan()
  expect listed(tab, "unknown") == tubes
  expect tab.count(css(".tube.is-unknown")) == tubes.size
  expect tab.texts(css(".read-again")) == count
  tab.visit("/")
  expect tab.texts(css(".read-again")) == count
}

test "a tube can't wait on readings that are under 90 days apart" with scenarios, test_tabs {
  play(() => {
    portal = portal_with_terms(square)
    portal.read([
      entry("2026-09-30", 1, 1, 0.701),
      entry("2026-10-01", 1, 1, 0.701),
      entry("2026-07-04", 1, 2, 1.0),
      entry("2026-10-01", 1, 2, 1.0),
      entry("2026-07-03", 1, 3, 1.0),
      entry("2026-10-01", 1, 3, 1.0),
      entry("2026-10-01", 1, 4, 0.9),
    ])
    expect portal.standings() == ["Read again", "Read again", "Can wait", "Read again"]
    tubes: List<Text> = [
      "R1 C1 0.701 mm Readings too close",
      "R1 C4 0.900 mm One reading",
      "R1 C2 1.000 mm Readings too close",
    ]
    portal.expect_to_read_again(tubes, ["3 tubes must be read again."])
    expect portal.engineer.send(portal.approval([at(1, 1)])) fails e
      and e.message == "R1 C1 isn't on the list of tubes at risk."

    portal.read([entry("2024-10-01", 1, 1, 0.701)])
    expect portal.standings() == ["Can wait", "Read again", "Can wait", "Read again"]
    portal.expect_to_read_again(tubes[1..], ["2 tubes must be read again."])
  })
}

test "a tube can't wait for over 2,190 days after it was last read" with scenarios, test_tabs {
  play(() => {
    portal = portal_with_terms(square)
    portal.read([
      entry("2020-10-01", 2, 1, 1.0),
      entry("2022-10-02", 2, 1, 1.0),
      entry("2020-10-01", 2, 2, 1.0),
      entry("2022-10-03", 2, 2, 1.0),
    ])
    expect portal.standings() == ["Read again", "Can wait"]
    portal.expect_to_read_again(
      ["R2 C1 1.000 mm Last read too long ago"],
      ["1 tube must be read again."],
    )

    portal.set_terms(until("2028-09-30"))
    expect portal.standings() == ["Can wait", "Can wait"]
    portal.expect_to_read_again([], [])
  })
}

test "a tube at risk is offered, however close or old its readings are" with scenarios, test_tabs {
  play(() => {
    portal = portal_with_terms(square)
    portal.read([
      entry("2026-08-02", 3, 1, 1.0),
      entry("2026-10-01", 3, 1, 0.9),
      entry("2019-10-01", 3, 2, 1.2),
      entry("2021-10-01", 3, 2, 1.0),
    ])
    offered = portal.report().shortlist?.offered else panic("it has terms")
    expect offered.map(tube => (tube.position, tube.forecast?.too_thin_from))
      == [(at(3, 2), some(day("2024-10-02"))), (at(3, 1), some(day("2027-01-30")))]
    portal.expect_to_read_again([], [])
  })
}

// Bookmarks and other callers rely on these spellings.
test "the filter and the counts keep their names in an address and a reply"
    with scenarios, test_tabs {
  play(() => {
    portal = portal_with_terms(square)
    portal.read([entry("2024-10-01", 1, 1, 0.8), entry("2026-10-01", 1, 1, 0.8)])
    for column in 2..=3 {
      portal.read([entry("2026-10-01", 1, column, 0.9)])
      portal.replace(at(1, column), "2025-04-01")
    }

    portal.engineer.send(Server.plugs.record(portal.id, [at(1, 2)]))
    tab = portal.engineer.open_tab("/condensers/{portal.id}/tubes?filter=standing:unknown")
    expect tab.texts(css("tbody tr")) == ["R1 C3 Read again 0.900 No rate – – Oct 1, 2026"]

    reply = portal.engineer.post_call(Server.reports.what_if(portal.id, until("2033-10-01")))
    expect reply.body
      == `{"plug_now":0,"left_over":0,"borderline":0,"approved":0,"plugged":1,"unknown":2,"replaced":1}`
  })
}
