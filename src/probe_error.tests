// A condenser's probe error: who sets it, and what it does to a tube's figures.
import calls { Edit }
import tasks
import test_tabs { css }
import server/scenarios { becomes_true, kill, start }
import ../share/condenser { Design, Line, ProbeError }
import ./condensers
import ./helpers {
  Portal, at, attributes, bare_portal, download, entry, listed, portal_with_terms, square, unit_1,
  usual_terms,
}
import ./history
import ./main { play }
import ./plugs

fn Portal.probe_error(self) -> ProbeError {
  @engineer.send(Server.condensers.heading(@id)).probe_error
}

// ## Setting it

test "the firm sets an error of up to 0.200 mm, which the station sees" with scenarios, test_tabs {
  play(() => {
    portal = bare_portal()
    tab = portal.inspector.open_tab("/condensers/{portal.id}")
    expect tab.texts(css(".terms > div")) == ["Probe error 0.000 mm"]
    tab.click("Set probe error")
    for (typed, reason) in [
      ("0.201", "Enter an error from 0 to 0.200 mm."),
      ("-0.001", "Enter an error from 0 to 0.200 mm."),
      ("0.0205", "Enter a plain number such as 0.500, with at most 3 decimal places."),
    ] {
      tab.type("Probe error (mm)", typed)
      tab.click("Save")
      expect tab.is_visible(reason) and portal.probe_error() == 0
    }

    tab.type("Probe error (mm)", "0.200")
    tab.click("Save")
    portal.set_probe_error(0.2)  // This changes nothing, so it isn't recorded.
    portal.set_terms(usual_terms())
    theirs = portal.engineer.open_tab("/condensers/{portal.id}/history")
    expect theirs.texts(css(".terms dd")) == ["Jan 1, 2028", "0.700 mm", "3 tubes", "0.200 mm"]
    expect theirs.texts(css(".what")) == [
      "ned (ned@example.com) set the shutdown and limits",
      "ivy (ivy@example.com) set the probe error to 0.200 mm",
    ]
    expect not theirs.is_visible("Set probe error")
  })
}

test "the server refuses what the form does, and doesn't round it" with scenarios {
  play(() => {
    (portal, sent) = (bare_portal(), each("0.201", "-0.001", "0.0205", "0.2"))
    body = `{"id":"` + portal.id + `","change":{"was":0,"now":` + sent + "}}"
    reply = portal.inspector.post("/_calls/condensers/set_probe_error", body)
    expect reply.status() == if sent == "0.2" { 200 } else { 400 }
    expect portal.probe_error().units == if sent == "0.2" { 200 } else { 0 }
  })
}

test "no engineer can set an error" with scenarios {
  play(() => {
    portal = bare_portal()
    setting = Server.condensers.set_probe_error(portal.id, Edit.of(0.0, 0.02))
    expect portal.engineer.send(setting) fails e and e.kind is :forbidden
    expect portal.add_southport().engineer.send(setting) fails e
      and e.kind is :not_found
      and e.message == "There's no such condenser."
    expect portal.probe_error() == 0
  })
}

test "an error is one condenser's, and outlasts an edit to its design and a crash" with scenarios {
  play(() => {
    north = bare_portal()
    south = north.add_southport()
    north.set_probe_error(0.02)
    north.set_design(Design { ..unit_1, rows: 11 })
    kill()
    start([])
    expect north.probe_error() == 0.02 and south.probe_error() == 0
    expect north.inspector.send(Server.condensers.remove(north.id)) fails e
      and e.message.ends_with("a probe error on record, so it can't be removed.")
  })
}

test "of three errors that are set at once, one is saved and recorded" with scenarios {
  play(() => {
    portal = bare_portal()
    errors: List<ProbeError> = [0.01, 0.02, 0.03]
    rivals = errors.map(it => Server.condensers.set_probe_error(portal.id, Edit.of(0.0, it)))
    replies =
      simulate(only: [], () => tasks.map_index(3, i => portal.inspector.post_call(rivals[i])))
    expect replies.count(reply => reply.contains("changed_elsewhere")) == 2
    saved = errors[replies.find_where(reply => reply.status() < 300) else panic("none was saved")]
    expect portal.probe_error() == saved
    expect portal.engineer.send(Server.history.events(portal.id, none)).map(event => event.change)
      == [:set_probe_error(saved)]
  })
}

// ## A second look

fn Portal.probe_note(self, row: Line, column: Line) -> List<Text> {
  @open_tube(row, column).texts(css(".probe-losses"))
}

test "a second look isn't wear, and the tube's screen says so" with scenarios, test_tabs {
  play(() => {
    portal = portal_with_terms(square)
    portal.read([
      entry("2024-10-01", 1, 1, 1.2),
      entry("2026-09-29", 1, 1, 1.19),
      entry("2026-10-01", 1, 1, 1.18),
    ])
    expect portal.rows() == ["R1 C1 Plug now 1.180 Rough 1.825 0.000 Jan 6, 2027 Oct 1, 2026"]
    expect portal.probe_note(1, 1).is_empty()

    portal.set_probe_error(0.02)
    expect portal.rows() == ["R1 C1 Can wait 1.180 0.010 1.159 0.061 Sep 20, 2074 Oct 1, 2026"]
    expect portal.probe_note(1, 1)
      == ["A loss was put down to the probe, and not counted as wear: 0.010 mm in 2 days."]

    // A wall that stays the same has lost nothing.
    portal.read([entry("2026-09-28", 1, 1, 1.18), entry("2026-09-30", 1, 1, 1.2)])
    expect portal.probe_note(1, 1) == [
      "2 losses were put down to the probe, and not counted as wear: 0.010 mm in 2 days, 0.020 mm in 1 day.",
    ]
  })
}

test "a loss counts whole if it's over twice the error, or took 90 days" with scenarios, test_tabs {
  play(() => {
    portal = portal_with_terms(square)
    portal.set_probe_error(0.02)
    portal.read([
      entry("2024-10-01", 2, 1, 1.0),
      entry("2026-07-04", 2, 1, 1.0),
      entry("2026-10-01", 2, 1, 0.96),
      entry("2024-10-01", 2, 2, 1.0),
      entry("2026-07-04", 2, 2, 1.0),
      entry("2026-10-01", 2, 2, 0.959),
      entry("2024-10-01", 2, 3, 1.0),
      entry("2026-07-03", 2, 3, 1.0),
      entry("2026-10-01", 2, 3, 0.96),
    ])
    expect portal.rows() == [
      "R2 C1 Can wait 0.960 0.020 0.919 0.061 Sep 29, 2039 Oct 1, 2026",
      "R2 C2 Plug now 0.959 0.168 0.622 0.061 Apr 16, 2028 Oct 1, 2026",
      "R2 C3 Plug now 0.960 0.162 0.635 0.061 May 9, 2028 Oct 1, 2026",
    ]
    expect listed(portal.open_plan(), "plug_now") == ["R2 C2", "R2 C3"]
    expect [1, 2, 3].map(column => portal.probe_note(2, column).size) == [1, 0, 0]
  })
}

test "the error doesn't excuse a thin wall, or make weak readings enough"
    with scenarios, test_tabs {
  play(() => {
    portal = portal_with_terms(square)
    portal.set_probe_error(0.02)
    portal.read([
      entry("2026-09-28", 3, 1, 1.0),
      entry("2026-10-01", 3, 1, 0.97),
      entry("2026-09-28", 3, 2, 0.71),
      entry("2026-10-01", 3, 2, 0.699),
      entry("2026-10-01", 3, 3, 0.705),
      entry("2020-10-01", 3, 4, 0.71),
      entry("2022-10-02", 3, 4, 0.71),
    ])
    expect portal.rows() == [
      "R3 C1 Read again 0.970 Rough 0.000 0.970 – – Oct 1, 2026",
      "R3 C2 Plug now 0.699 Rough 0.000 0.699 – Already Oct 1, 2026",
      "R3 C3 Read again 0.705 No rate – – – Oct 1, 2026",
      "R3 C4 Read again 0.710 0.000 0.710 0.140 – Oct 2, 2022",
    ]
    expect listed(portal.open_plan(), "unknown") == [
      "R3 C3 0.705 mm One reading",
      "R3 C4 0.710 mm Last read too long ago",
      "R3 C1 0.970 mm Readings too close",
    ]
  })
}

// ## The margin

// R1 C1 loses 0.2 mm in 730 days, and has 731 to go. R1 C2 has one reading.
fn worn() -> Portal {
  portal = portal_with_terms(Design { ..square, columns: 20 })
  portal.read([
    entry("2024-10-01", 1, 1, 1.0), entry("2026-10-01", 1, 1, 0.8), entry("2026-10-01", 1, 2, 0.6),
  ])
  portal
}

test "a tube's screen gives its margin and draws it, unless the error is 0"
    with scenarios, test_tabs {
  play(() => {
    portal = worn()
    tab = portal.open_tube(1, 1)
    expect not tab.screen().contains("Margin") and tab.count(css(".margin")) == 0

    portal.set_probe_error(0.02)
    tab.reload()
    expect tab.texts(css(".stats > div"))[2..4] == ["At the shutdown 0.599 mm", "Margin 0.061 mm"]
    expect tab.texts(css(".margin-label")) == ["Margin 0.061 mm"]

    // It goes from 0.599 to 0.538 mm at the shutdown, and the 268 units up span 0.458 to 1.05 mm.
    expect attributes(tab, ".margin", ["x1", "y1", "x2", "y2"]) == ["512", "229", "512", "256"]
    expect tab.attribute(css(".day-line"), "x1") == "512"

    tab.visit("/condensers/{portal.id}/tubes/1/2")
    expect not tab.screen().contains("Margin") and tab.count(css(".margin")) == 0
  })
}

test "each table and download has the margin beside the projected wall" with scenarios, test_tabs {
  play(() => {
    portal = worn()
    portal.set_probe_error(0.02)
    tab = portal.open_plan()
    expect tab.texts(css("tr", showing: "R1 C1"))
      == ["R1 C1 2 0.800 0.100 0.599 0.061 Oct 2, 2027 Oct 1, 2026"]
    portal.engineer.send(portal.approval([at(1, 1), at(1, 2)]))

    tab.visit("/condensers/{portal.id}/{each("tubes", "plugs")}")
    expect tab.texts(css("thead"))[0].contains("At shutdown (mm) Margin (mm)")
    expect tab.texts(css("tr", showing: "R1 C1"))[0].contains("0.599 0.061")
    lines = download(tab)
    expect lines[0].ends_with("a year),At shutdown (mm),Margin (mm),Too thin from,Note on the rate")
    expect lines[1..] == [
      "1,1,Approved,2,2026-10-01,0.800,0.100,0.599,0.061,2027-10-02,",
      "1,2,Approved,1,2026-10-01,0.600,,,,Already,",
    ]
  })
}

test "an open table gains and loses its margins as the error changes" with scenarios, test_tabs {
  play(() => {
    portal = worn()
    tab = portal.engineer.open_tab("/condensers/{portal.id}/tubes")
    portal.set_probe_error(0.02)
    expect becomes_true(15s, () => tab.texts(css("tbody tr"))[0].contains("0.599 0.061 Oct 2"))
    portal.set_probe_error(0)
    expect becomes_true(15s, () => tab.texts(css("tbody tr"))[0].contains("0.599 Oct 2"))
  })
}

test "the margin's column cuts nothing short on the Plugs screen, 1,280 pixels wide"
    with scenarios, test_tabs {
  play(() => {
    portal = worn()
    portal.set_probe_error(0.02)
    portal.engineer.send(Server.plugs.record(portal.id, [at(5, 1)]))
    portal.read([entry("2026-09-11", 10, 20, 1.2), entry("2026-10-01", 10, 20, 1.15)])
    portal.engineer.send(portal.approval([at(1, 1), at(10, 20)]))

    // Only the engineer's tables have tick boxes.
    for person in [portal.inspector, portal.engineer] {
      tab = person.open_tab("/condensers/{portal.id}/plugs")
      tab.resize(1_280, 800)
      expect tab.texts(css(".list-plugged thead")) == [
        "Tube Recorded Wall (mm) Wear (mm a year) At shutdown (mm) Margin (mm) Too thin from Last read",
      ]
      expect not tab.overflows_horizontally(css("th, th button, th span"))
      expect not tab.overflows_horizontally(css(".long-list, td"))
    }
  })
}
