// What's shown about one tube, on its screen, in its row and in a download.
import test_tabs { BrowserTab, css }
import server/scenarios { wait }
import ../share/condenser { Wall }
import ../share/terms { Terms }
import ../share/wear { day }
import ./helpers { Portal, at, attributes, bare_portal, download, entry, inspected, usual_terms }
import ./main { play }

// They are all of the tube R1 C2.
fn with_readings(readings: [(Str, Wall)]) -> Portal {
  portal = bare_portal()
  portal.read(readings.map(((date, wall)) => entry(date, 1, 2, wall)))
  portal.set_terms(usual_terms())
  portal
}

fn figures(tab: BrowserTab) -> List<Text> { tab.texts(css(".stats dd")) }

fn projected_line(tab: BrowserTab) -> List<Text> {
  attributes(tab, ".projected", ["x1", "y1", "x2", "y2"])
}

test "a tube's screen shows its figures, and draws them" with scenarios, test_tabs {
  play(() => {
    portal = inspected()
    tab = portal.open_plan()
    tab.click("R3 C13")
    expect figures(tab) == ["0.900 mm", "0.300 mm", "0.600 mm", "Sep 2, 2027"]
    expect tab.has_text(css(".reasoning"), "0.300 mm in 365 days.")
    expect tab.count(css(".readings button")) == 0

    // The 488 units across span 820 days, and the 268 up span 0.52 to 1.25 mm.
    expect attributes(tab, ".measured", ["points"]) == ["78,43 296,153"]
    expect attributes(tab, ".projected", ["x1", "y1", "x2", "y2"]) == ["296", "153", "513", "263"]
    expect attributes(tab, ".limit-line", ["y1"]) + attributes(tab, ".day-line", ["x1"])
      == ["226", "513"]

    tab.visit("/condensers/{portal.id}/tubes/11/1")
    expect tab.is_visible("This condenser has no such tube.")
  })
}

test "correcting a reading changes the forecast, and with one left there's no rate"
    with scenarios, test_tabs {
  play(() => {
    portal = inspected()
    tab = portal.inspector.open_tab("/condensers/{portal.id}/tubes/3/13")
    tab.click("Correct Jan 1, 2027")
    tab.type("Wall (mm)", "9")
    tab.click("Save")
    expect tab.is_visible("9.000 mm is far thicker than a new tube, which is 1.200 mm.")
    tab.type("Wall (mm)", "1.1")
    tab.click("Save")
    expect figures(tab) == ["1.100 mm", "0.100 mm", "1.000 mm", "Jan 1, 2031"]
    expect tab.is_visible("Can wait")

    tab.click("Remove Jan 1, 2026")
    tab.click("Remove")
    expect figures(tab) == ["1.100 mm", "No rate", "Unknown", "Unknown"]
    expect tab.count(css(".projected")) == 0
  })
}

test "a thicker reading is shown, but every figure starts from the thinnest"
    with scenarios, test_tabs {
  play(() => {
    portal = with_readings([
      ("2026-01-01", 0.8),
      ("2027-01-01", 0.9),
      ("2025-01-01", 1.0),
    ])

    tab = portal.open_tube(1, 2)
    expect tab.texts(css(".stats > div")) == [
      "Thinnest reading 0.800 mm",
      "Wear a year 0.100 mm",
      "At the shutdown 0.700 mm",
      "Too thin from Jan 2, 2028",
    ]
    expect tab.texts(css(".readings li"))
      == ["Jan 1, 2027 0.900 mm", "Jan 1, 2026 0.800 mm", "Jan 1, 2025 1.000 mm"]
    expect tab.texts(css(".alert")) == [
      "The latest reading is thicker than an earlier one. Walls don't grow back, so the forecast starts from 0.800 mm.",
    ]

    // The 488 units across span 1,231 days, and the 268 up span 0.62 to 1.05 mm. A label is 4 units
    // below its line.
    expect projected_line(tab) == ["368", "180", "513", "243"]
    expect tab.attribute(css(".chart text", text: "2027"), "x") == "368"
    expect tab.attribute(css(".chart text", text: "0.800"), "y") == "184"

    tab.click("Tubes")
    expect tab.texts(css("thead th")) == [
      "Tube", "Standing", "Wall (mm)", "Wear (mm a year)", "At shutdown (mm)", "Too thin from",
      "Last read",
    ]
    expect tab.texts(css("tbody tr"))
      == ["R1 C2 Can wait 0.800 0.100 0.700 Jan 2, 2028 Jan 1, 2027"]
  })
}

test "a tube that's wearing out stays on the list when a later reading misses the pit"
    with scenarios, test_tabs {
  play(() => {
    portal = with_readings([("2025-01-01", 1.1), ("2026-01-01", 0.75)])
    expect portal.report().tally().plug_now == 1
    portal.read([entry("2027-01-01", 1, 2, 1.1)])
    expect portal.report().tally().plug_now == 1

    // It has lost at least 0.35 mm in two years, so its last 0.05 mm go in 105 days.
    expect figures(portal.open_tube(1, 2)) == ["0.750 mm", "0.175 mm", "0.575 mm", "Apr 16, 2027"]
  })
}

test "a tube that's too thin at its only reading says so, and has no rate"
    with scenarios, test_tabs {
  play(() => {
    tab = with_readings([("2027-01-01", 0.6)]).open_tube(1, 2)
    expect figures(tab) == ["0.600 mm", "No rate", "Unknown", "Already"]
    expect tab.count(css(".projected")) == 0
  })
}

test "a tube that has to be read again says why, and keeps its figures" with scenarios, test_tabs {
  play(() => {
    (dates, reason) = each(
      (("2026-12-01", "2027-01-01"), "Readings too close"),
      (("2020-01-01", "2021-01-01"), "Last read too long ago"),
    )
    tab = with_readings([(dates.0, 0.9), (dates.1, 0.9)]).open_tube(1, 2)
    expect tab.is_visible("Read again") and tab.is_visible(reason)
    expect figures(tab) == ["0.900 mm", "0.000 mm", "0.900 mm", "Not in sight"]
  })
}

test "a rough rate comes with a warning, and its line stops where the wall is gone"
    with scenarios, test_tabs {
  play(() => {
    tab = with_readings([("2026-12-22", 1.0), ("2027-01-01", 0.9)]).open_tube(1, 2)
    expect figures(tab) == ["0.900 mm", "3.650 mm", "0.000 mm", "Jan 22, 2027"]
    expect tab.has_text(css(".alert"), "Over so few days")

    // That's on Apr 1, 123 days into the 421 that the chart spans.
    expect projected_line(tab) == ["90", "63", "194", "292"]
  })
}

test "once the shutdown has passed, the chart projects to today" with scenarios, test_tabs {
  play(() => {
    portal = with_readings([("2026-01-01", 1.165), ("2027-01-01", 0.8)])
    portal.set_terms(Terms { ..usual_terms(), shutdown: day("2027-03-01") })
    wait(72h)
    tab = portal.open_tube(1, 2)
    expect figures(tab)[2] == "0.738 mm" and tab.texts(css(".day-label")) == ["Today"]

    // The 488 units across span 479 days, and the 268 up span 0.62 to 1.215 mm.
    expect projected_line(tab) == ["450", "211", "513", "239"]
  })
}

test "the download says that a rate is rough" with scenarios, test_tabs {
  play(() => {
    portal = with_readings([("2026-12-31", 0.701), ("2027-01-01", 0.701)])
    tab = portal.engineer.open_tab("/condensers/{portal.id}/tubes")
    expect download(tab)[1] == "1,2,Read again,2,2027-01-01,0.701,0.000,0.701,,Rough"
  })
}

// A file is read away from the portal, so it has to carry the screen's warnings with it.
test "each download is as cautious as the screen that it came from" with scenarios, test_tabs {
  play(() => {
    portal = with_readings([(each("2026-12-03", "2026-12-02"), 0.8), ("2027-01-01", 0.6)])
    portal.set_terms(Terms { ..usual_terms(), shutdown: day("2027-03-01") })
    portal.engineer.send(portal.approval([at(1, 2)]))
    wait(each(0h, 24h))
    tab = portal.engineer.open_tab("/condensers/{portal.id}/{each("tubes", "plugs")}")
    [header, line] = download(tab) else panic("it has one tube")
    expect line.contains("Rough") == tab.is_visible("Rough")
    expect header.contains("Today (mm)") == tab.has_text(css("main"), "only judged as of today")
    expect header.contains("At shutdown (mm)") != header.contains("Today (mm)")
  })
}
