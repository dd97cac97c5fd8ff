// The columns that a table or a download only has at times: the margin, and "Replaced on".
import test_tabs { css }
import server/scenarios
import ./helpers { Portal, at, download, entry, portal_with_terms, square }
import ./main { play }
import ./plugs

// R1 C1 and R1 C3 are approved, and R1 C3 has been replaced.
fn one_replaced() -> Portal {
  portal = portal_with_terms(square)
  portal.read([
    entry("2024-10-01", 1, 1, 1.0),
    entry("2026-10-01", 1, 1, 0.8),
    entry("2024-10-01", 1, 3, 0.65),
    entry("2025-10-01", 1, 3, 0.9),
    entry("2026-10-01", 1, 3, 0.75),
  ])
  portal.engineer.send(portal.approval([at(1, 1), at(1, 3)]))
  portal.replace(at(1, 3), "2025-04-01")
  portal
}

const first_headings = "Row,Column,Standing,Readings,Last read,Thinnest wall (mm),Wear (mm a year)"

test "only the crew's download has the day of replacement" with scenarios, test_tabs {
  play(() => {
    portal = one_replaced()
    tab = portal.engineer.open_tab("/condensers/{portal.id}/plugs")
    expect download(tab) == [
      "{first_headings},At shutdown (mm),Too thin from,Note on the rate,Replaced on",
      "1,1,Approved,2,2026-10-01,0.800,0.100,0.599,2027-10-02,,",
      "1,3,Approved,2,2026-10-01,0.750,0.150,0.449,2027-01-31,,2025-04-01",
    ]

    tab.click("Tubes")
    expect download(tab) == [
      "{first_headings},At shutdown (mm),Too thin from,Note on the rate",
      "1,1,Approved,2,2026-10-01,0.800,0.100,0.599,2027-10-02,",
      "1,3,Approved,2,2026-10-01,0.750,0.150,0.449,2027-01-31,",
    ]
  })
}

test "both lists of plugs have a margin, and only one with a replaced tube has its day"
    with scenarios, test_tabs {
  play(() => {
    portal = one_replaced()
    portal.set_probe_error(0.02)
    portal.engineer.send(Server.plugs.finish(portal.id, [at(1, 3)]))
    tab = portal.engineer.open_tab("/condensers/{portal.id}/plugs")
    wear = "Wall (mm) Wear (mm a year) At shutdown (mm) Margin (mm) Too thin from Last read"
    expect tab.texts(css(".list-approved tr")) == [
      "Tube Recorded {wear}",
      "R1 C1 Mar 1, 2027 0.800 0.100 0.599 0.061 Oct 2, 2027 Oct 1, 2026",
    ]
    expect tab.texts(css(".list-plugged tr")) == [
      "Tube Replaced on Recorded {wear}",
      "R1 C3 Apr 1, 2025 Mar 1, 2027 0.750 0.150 0.449 0.101 Jan 31, 2027 Oct 1, 2026",
    ]
    expect download(tab) == [
      "{first_headings},At shutdown (mm),Margin (mm),Too thin from,Note on the rate",
      "1,1,Approved,2,2026-10-01,0.800,0.100,0.599,0.061,2027-10-02,",
    ]
  })
}
