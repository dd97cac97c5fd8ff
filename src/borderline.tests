// Tubes that are projected to last, but by less than their margin.
import test_tabs { css }
import server/scenarios
import ../share/condenser { Design }
import ../share/report { Report, Standing }
import ./condensers
import ./helpers { Portal, entry, new_portal, sample_sheet, until }
import ./main { play }
import ./readings

// Less their margins, they're projected at 0.700, 0.699, 0.678 and 0.455 mm.
fn four_tubes() -> Portal {
  portal = new_portal()
  portal.set_probe_error(0.02)
  portal.read([
    entry("2024-10-01", 4, 1, 0.761),
    entry("2026-10-01", 4, 1, 0.761),
    entry("2024-10-01", 4, 2, 0.76),
    entry("2026-10-01", 4, 2, 0.76),
    entry("2024-10-01", 4, 3, 0.9),
    entry("2026-10-01", 4, 3, 0.82),
    entry("2026-07-03", 4, 4, 0.8),
    entry("2026-10-01", 4, 4, 0.8),
  ])
  portal
}

test "the plan lists and marks borderline tubes, and each summary counts them"
    with scenarios, test_tabs {
  play(() => {
    portal = four_tubes()
    tab = portal.ned.open_tab("/")
    expect tab.texts(css(".borderline-count")) == ["3 tubes are borderline."]
    tab.click("Unit 1")
    expect tab.texts(css(".borderline-count")) == ["3 tubes are borderline."]
    expect tab.texts(css(".list-borderline tbody tr:has(a)")) == [
      "R4 C4 1 0.800 0.000 0.800 0.345 – Oct 1, 2026",
      "R4 C3 2 0.820 0.040 0.739 0.061 Oct 1, 2029 Oct 1, 2026",
      "R4 C2 3 0.760 0.000 0.760 0.061 – Oct 1, 2026",
    ]
    expect tab.count(css(".tube.is-borderline")) == 3 and tab.count(css(".list-plug_now")) == 0
    expect tab.texts(css(".legend .standing")) == ["Borderline", "Can wait"]

    tab.click("Change shutdown and limits")
    tab.type("Next shutdown", "2028-09-30")
    expect tab.texts(css(".preview .borderline-count")) == ["2 tubes are borderline."]
  })
}

test "borderline is a standing in the table, its filter and its download"
    with scenarios, test_tabs {
  play(() => {
    portal = four_tubes()
    expect portal.standings() == ["Can wait", "Borderline", "Borderline", "Borderline"]
    tab = portal.ned.open_tab("/condensers/{portal.id}/tubes?filter=standing:borderline")
    tab.click("Download")
    expect tab.downloads()[0].text().lines()[1..] == [
      "4,2,Borderline,2,2026-10-01,0.760,0.000,0.760,0.061,,",
      "4,3,Borderline,2,2026-10-01,0.820,0.040,0.739,0.061,2029-10-01,",
      "4,4,Borderline,2,2026-10-01,0.800,0.000,0.800,0.345,,",
    ]
  })
}

test "an older reading narrows the margin, and lets a tube wait" with scenarios, test_tabs {
  play(() => {
    portal = four_tubes()
    portal.read([entry("2022-10-01", 4, 2, 0.76)])
    expect portal.rows()[..2] == [
      "R4 C1 Can wait 0.761 0.000 0.761 0.061 – Oct 1, 2026",
      "R4 C2 Can wait 0.760 0.000 0.760 0.041 – Oct 1, 2026",
    ]
  })
}

// How many are at risk, to be read again, borderline and able to wait.
fn counts(report: Report) -> List<Int> {
  all = report.standings().values()
  others =
    [Standing.unknown, :borderline, :can_wait].map(standing => Int(all.count(it => it == standing)))
  [Int(all.count(it => it is :plug_now | :left_over))] + others
}

test "an error of 0.020 mm makes 7 of the sample's tubes borderline, and moves no other"
    with scenarios {
  play(() => {
    base = new_portal()
    design = Design { name: "Unit 2", rows: 36, columns: 60, new_wall: 1.245 }
    portal = Portal { ..base, id: base.ivy.send(Server.condensers.add(base.station_id, design)) }
    _ = portal.ivy.send(Server.readings.add_sheet(portal.id, sample_sheet, none))
    portal.set_terms(until("2028-10-01"))
    exact = portal.report()
    portal.set_probe_error(0.02)
    rough = portal.report()
    expect counts(exact) == [16, 8, 0, 89] and counts(rough) == [16, 8, 7, 82]

    was = exact.standings()
    expect rough.standings()
      .all((tube, now) => was[tube] == if now is :borderline { :can_wait } else { now })
    expect rough.shortlist?.ranked().map(it => it.position)
      == exact.shortlist?.ranked().map(it => it.position)
  })
}
