// Replaced tubes: who records them, and what that does to a tube's figures and screen.
import tasks
import test_tabs { css }
import server/scenarios { TestClient, becomes_true, kill, start }
import ../share/condenser { Design, Line, Millimeters, Position }
import ../share/terms { Stage, Terms }
import ../share/wear { day }
import ./helpers {
  Portal, at, bare_portal, download, entry, listed, portal_with_terms, square, until,
}
import ./main { play }
import ./plugs
import ./reports

fn Portal.replaced_on(self, row: Line, column: Line) -> Date? {
  @engineer.send(Server.reports.tube(@id, row, column)).replaced_on
}

// Newest first, and without the entry that set the terms.
fn Portal.history(self) -> List<Text> {
  entries = @engineer.open_tab("/condensers/{@id}/history").texts(css(".history li > div"))
  entries[..entries.size - 1]
}

// ## Recording one

test "a tube has one date, and the history has each change to it" with scenarios, test_tabs {
  play(() => {
    portal = portal_with_terms(square)
    portal.replace(at(1, 2), "2025-04-01")
    portal.replace(at(1, 2), "2025-04-01")  // This changes nothing, so it isn't recorded.
    portal.replace(at(1, 2), "2026-11-01")
    kill()
    start([])
    expect portal.replaced_on(1, 2) == day("2026-11-01") and portal.replaced_on(2, 1) is none

    portal.remove_replacement(at(1, 2))
    expect portal.replaced_on(1, 2) is none
    expect portal.history() == [
      "ivy (ivy@example.com) removed the record of a replacement R1 C2: replaced on Nov 1, 2026",
      "ivy (ivy@example.com) changed a replacement's date from Apr 1, 2025 R1 C2: replaced on Nov 1, 2026",
      "ivy (ivy@example.com) recorded a replacement R1 C2: replaced on Apr 1, 2025",
    ]
  })
}

// A scene starts on 2027-03-01.
test "a replacement needs a tube, and a date that a reading could have" with scenarios {
  play(() => {
    portal = portal_with_terms(square)
    for (position, date, reason) in [
      (at(1, 1), "2027-03-08", "A replacement can't be dated in the future."),
      (at(1, 1), "2027-03-02", "A replacement can't be dated in the future."),
      (at(1, 1), "1949-12-31", "A replacement can't be dated before 1950."),
      (at(1, 1), "", "Enter the day that it was replaced."),
      (at(11, 1), "2026-11-01", "R11 C1 is outside this condenser."),
      (at(1, 11), "2026-11-01", "R1 C11 is outside this condenser."),
    ] {
      recording = Server.replacements.set(portal.id, position, Edit.of(none, Date.parse(date)))
      expect portal.inspector.send(recording) fails e and e.message == reason
    }

    expect portal.replaced_on(1, 1) is none
    for date in ["1950-01-01", "2027-03-01"] {
      portal.replace(at(10, 10), date)
      expect portal.replaced_on(10, 10) == day(date)
    }
  })
}

test "no engineer can record, change or remove a replacement" with scenarios {
  play(() => {
    (portal, saved) = (portal_with_terms(square), day("2025-04-01"))
    portal.replace(at(1, 1), "{saved}")
    sue = portal.add_southport().engineer
    for position in [at(1, 1), at(1, 2)] {
      was = portal.replaced_on(position.row, position.column)
      setting = Server.replacements.set(portal.id, position, Edit.of(was, some(day("2026-11-01"))))
      expect portal.engineer.send(setting) fails e and e.kind is :forbidden
      expect sue.send(setting) fails e and e.message == "There's no such condenser."
    }

    removing = Server.replacements.remove(portal.id, at(1, 1), Seen.of(saved))
    expect portal.engineer.send(removing) fails e and e.kind is :forbidden
    expect sue.send(removing) fails e and e.message == "There's no such condenser."
    expect portal.replaced_on(1, 1) == saved and portal.replaced_on(1, 2) is none
  })
}

test "a condenser can't shrink past a replaced tube, though it has never been read" with scenarios {
  play(() => {
    portal = portal_with_terms(square)
    smaller = each(Design { ..square, rows: 9 }, Design { ..square, columns: 9 })
    portal.replace(at(10, 10), "2026-11-01")
    expect portal.set_design(smaller) fails e
      and e.message == "R10 C10 is on record, and would be outside the condenser."
    portal.remove_replacement(at(10, 10))
    portal.set_design(smaller)
  })
}

test "of two changes and a removal that are sent at once, one counts" with scenarios {
  play(() => {
    (portal, saved) = (portal_with_terms(square), day("2025-04-01"))
    portal.replace(at(1, 1), "{saved}")
    wanted: List<Date?> = [day("2026-01-01"), day("2026-02-01"), none]
    replies = simulate(only: [], () => tasks.map_index(3, i => if wanted[i] is none {
      portal.inspector.post_call(Server.replacements.remove(portal.id, at(1, 1), Seen.of(saved)))
    } else {
      portal.inspector.post_call(
        Server.replacements.set(portal.id, at(1, 1), Edit.of(some(saved), wanted[i]))
      )
    }))

    expect replies.count(reply => reply.contains("changed_elsewhere")) == 2
    winner = replies.find_where(reply => reply.status() < 300) else panic("none was saved")
    expect portal.replaced_on(1, 1) == wanted[winner]
    expect portal.engineer.send(Server.history.events(portal.id, none)).size == 3
  })
}

// ## A fresh start

// R1 C1 was too thin, and has been read twice since it was replaced, which isn't on record yet.
fn retubed() -> Portal {
  portal = portal_with_terms(square)
  portal.read([
    entry("2022-10-01", 1, 1, 1.0),
    entry("2024-10-01", 1, 1, 0.65),
    entry("2025-10-01", 1, 1, 1.24),
    entry("2026-10-01", 1, 1, 1.235),
  ])
  portal
}

test "a new tube is judged by its own readings, and the old tube's stay on record"
    with scenarios, test_tabs {
  play(() => {
    portal = retubed()
    expect listed(portal.open_plan(), "plug_now") == ["R1 C1"]
      and portal.rows()[0].contains("Already")
    portal.replace(at(1, 1), "2025-04-01")
    expect portal.rows() == ["R1 C1 Can wait 1.235 0.005 1.224 Sep 6, 2133 Oct 1, 2026"]
    expect listed(portal.open_plan(), "plug_now").is_empty()
    preview = portal.engineer.send(Server.reports.what_if(portal.id, until("2029-10-01")))
    expect preview?.plug_now == 0

    tab = portal.open_tube(1, 1)
    expect tab.is_visible("Replaced on Apr 1, 2025.")
    expect tab.texts(css(".stats dd")) == ["1.235 mm", "0.005 mm", "1.224 mm", "Sep 6, 2133"]
    expect tab.texts(css(".readings li")) == [
      "Oct 1, 2026 1.235 mm",
      "Oct 1, 2025 1.240 mm",
      "Oct 1, 2024 Old tube 0.650 mm",
      "Oct 1, 2022 Old tube 1.000 mm",
    ]

    // The 488 units across span 1,232 days, and the 268 up span 0.62 to 1.29 mm.
    expect tab.attribute(css(".measured"), "points") == "78,44 223,46"
    expect tab.count(css(".chart .reading")) == 2 and tab.count(css(".alert")) == 0

    tab.click("Tubes")
    expect download(tab)[1..] == ["1,1,Can wait,2,2026-10-01,1.235,0.005,1.224,2133-09-06,"]
    tab.click("Readings")
    expect tab.texts(css(".days strong"))
      == ["Oct 1, 2026", "Oct 1, 2025", "Oct 1, 2024", "Oct 1, 2022"]
  })
}

test "the firm enters, corrects and removes an old tube's reading, and no figure changes"
    with scenarios, test_tabs {
  play(() => {
    portal = retubed()
    portal.replace(at(1, 1), "2025-04-01")
    report = portal.report()
    portal.read([entry("2025-01-15", 1, 1, 0.5)])
    expect portal.report() == report

    tab = portal.inspector.open_tab("/condensers/{portal.id}/tubes/1/1")
    tab.click("Correct Jan 15, 2025")
    tab.type("Wall (mm)", "0.510")
    tab.click("Save")
    expect tab.texts(css(".readings li"))[2] == "Jan 15, 2025 Old tube 0.510 mm"
    expect portal.report() == report

    tab.click("Remove Jan 15, 2025")
    tab.click("Remove")
    expect tab.count(css(".readings li")) == 4 and portal.report() == report
  })
}

test "a reading on the day of the replacement is the new tube's" with scenarios, test_tabs {
  play(() => {
    portal = portal_with_terms(square)
    portal.read([
      entry("2025-03-31", 2, 1, 0.69),
      entry("2025-04-01", 2, 1, 1.24),
      entry("2026-04-01", 2, 1, 1.1),
      entry("2026-10-01", 2, 1, 1.09),
    ])
    for (date, row, old_count) in [
      ("2025-04-01", "R2 C1 Can wait 1.090 0.100 0.889 ", 1),
      ("2025-04-02", "R2 C1 Can wait 1.090 0.020 1.050 ", 2),
      ("2025-03-31", "R2 C1 Plug now 0.690 0.100 0.489 Already", 0),
    ] {
      portal.replace(at(2, 1), date)
      expect portal.rows()[0].starts_with(row)
      expect portal.open_tube(2, 1).count(css(".readings .badge")) == old_count
    }
  })
}

test "an old tube's readings don't narrow a margin, or make readings far enough apart"
    with scenarios, test_tabs {
  play(() => {
    portal = portal_with_terms(square)
    portal.set_probe_error(0.02)
    for (column, date) in [(Line(1), "2026-07-03"), (Line(2), "2026-07-04")] {
      portal.read([
        entry("2020-10-01", 3, column, 1.0),
        entry(date, 3, column, 1.24),
        entry("2026-10-01", 3, column, 1.2),
      ])
      portal.replace(at(3, column), "2026-06-01")
    }

    expect portal.rows() == [
      "R3 C1 Borderline 1.200 0.162 0.875 0.345 Oct 31, 2029 Oct 1, 2026",
      "R3 C2 Read again 1.200 0.000 1.200 – – Oct 1, 2026",
    ]
    expect listed(portal.open_plan(), "borderline") == ["R3 C1"]
    expect listed(portal.open_plan(), "unknown") == ["R3 C2 1.200 mm Readings too close"]

    // Nor is a loss since one of them put down to the probe.
    expect portal.open_tube(3, 2).count(css(".probe-losses")) == 1
    portal.replace(at(3, 2), "2026-07-05")
    expect portal.open_tube(3, 2).count(css(".probe-losses")) == 0
  })
}

// The limit is 1, so R4 C1 is offered and R4 C2 is left over.
fn two_too_thin() -> Portal {
  portal = portal_with_terms(square)
  portal.set_terms(Terms { ..until("2028-10-01"), plug_limit: 1 })
  portal.read([entry("2026-10-01", 4, 1, 0.6), entry("2026-10-01", 4, 2, 0.65)])
  portal
}

test "a tube with no reading since it was replaced is on no list" with scenarios, test_tabs {
  play(() => {
    portal = two_too_thin()
    (at_first, stale) = (portal.report(), portal.approval([at(4, 1)]))
    expect portal.standings() == ["Plug now", "Left over"]
    portal.replace(at(4, 1), "2026-11-01")
    expect portal.rows() == ["R4 C2 Plug now 0.650 No rate – Already Oct 1, 2026"]
    expect portal.open_plan().count(css("a", showing: "R4 C1")) == 0
    overview = portal.engineer.open_tab("/")
    expect overview.texts(css(".budget dd")) == ["0", "0", "1", "0", "1"]
    expect overview.is_visible("100 tubes, 1 read")
    expect portal.engineer.send(stale) fails e and e.code == "changed_elsewhere"
    expect portal.engineer.send(portal.approval([at(4, 1)])) fails e
      and e.message == "R4 C1 isn't on the list of tubes at risk."

    tab = portal.open_tube(4, 1)
    expect tab.is_visible("Replaced on Nov 1, 2026.")
    expect tab.texts(css(".readings li")) == ["Oct 1, 2026 Old tube 0.600 mm"]
    expect tab.count(css(".stats, .chart, .standing")) == 0

    portal.remove_replacement(at(4, 1))
    expect portal.report() == at_first
    expect portal.history()[..2] == [
      "ivy (ivy@example.com) removed the record of a replacement R4 C1: replaced on Nov 1, 2026",
      "ivy (ivy@example.com) recorded a replacement R4 C1: replaced on Nov 1, 2026",
    ]
  })
}

test "a replaced tube keeps its plug or approval until the engineer takes that back"
    with scenarios, test_tabs {
  play(() => {
    (portal, stage) = (two_too_thin(), each(Stage.approved, Stage.plugged))
    portal.engineer.send(portal.approval([at(4, 1)]))
    if stage is :plugged {
      portal.engineer.send(Server.plugs.finish(portal.id, [at(4, 1)]))
    }

    portal.replace(at(4, 1), "2026-11-01")
    expect portal.rows()[0] == "R4 C1 {stage.label} – – – – –"
    expect listed(portal.open_plan(), "left_over") == ["R4 C2"]
    expect portal.open_tube(4, 1).has_text(css(".alert"), "doesn't take back a plug or an approval")

    portal.engineer.send(Server.plugs.release(portal.id, stage, [at(4, 1)]))
    expect portal.standings() == ["Plug now"] and portal.open_tube(4, 1).count(css(".alert")) == 0
  })
}

// ## Any readings and dates
// There are three tubes and nine days, so that replacements often fall on a reading's tube and day.

type Column = Int where 1 <= it <= 3
type Day = Int where 0 <= it <= 8
type Micrometers = Int where 650 <= it <= 1_250
type Samples = List<(Column, Day, Micrometers)> where it.size <= 12
type Records = List<(Column, Day?)> where it.size <= 4

fn date_of(number: Day) -> Date { day("2025-06-01").plus_days(60 * number) else never }

test "a condenser is judged just like one that never had the old tubes' readings" (
  samples: Samples,
  records: Records,
) with scenarios {
  set_time_limit(2m)
  play(() => {
    portal = portal_with_terms(square)
    twin = portal.add_condenser(Design { ..square, name: "Twin" })
    entries = Map
      .of(
        samples,
        ((column, on, wall)) => (
          (column, on),
          entry("{date_of(on)}", 1, column, Millimeters.units(wall)),
        ),
      )
      .values()
    portal.read(entries)

    var dates = Map<Int, Date>()
    for (column, on) in records {
      if on is some(number) {
        portal.replace(at(1, column), "{date_of(number)}")
        dates[column] = date_of(number)
      } else if dates.swap_remove(column) is not none {
        portal.remove_replacement(at(1, column))
      }
    }

    twin.read(entries.filter(it => it.date >= (dates.get(it.column) else it.date)))
    for one in [portal, twin] {
      one.set_probe_error(0.02)
      one.set_terms(Terms { ..until("2028-10-01"), plug_limit: 1 })
    }

    expect portal.report() == twin.report()
    for column in 1..=3 {
      detail = portal.engineer.send(Server.reports.tube(portal.id, 1, column))
      expect reports.TubeDetail { ..detail, replaced_on: none, old_readings: [] }
        == twin.engineer.send(Server.reports.tube(twin.id, 1, column))
      expect detail.replaced_on == dates.get(column)
      expect (detail.old_readings + detail.readings).map(it => (it.date, it.wall))
        == entries.filter(it => it.column == column).map(it => (it.date, it.wall)).sorted()
    }
  })
}

// ## Through the page

test "the firm records, changes and removes a replacement on the tube's screen"
    with scenarios, test_tabs {
  play(() => {
    portal = retubed()
    (tab, theirs) =
      (portal.inspector.open_tab("/condensers/{portal.id}/tubes/1/1"), portal.open_tube(1, 1))
    expect not theirs.screen().lower_ascii().contains("replace")
    tab.click("Record a replacement")
    tab.type("Replaced on", "2027-03-08")
    tab.click("Save")
    expect tab.is_visible("A replacement can't be dated in the future.")
    tab.type("Replaced on", "2025-04-01")
    tab.click("Save")
    expect tab.is_visible("Replaced on Apr 1, 2025.") and tab.is_visible("Can wait")
    expect becomes_true(15s, () => theirs.is_visible("Replaced on Apr 1, 2025."))
    expect theirs.count(css(".replacement button")) == 0

    tab.click("Change the date")
    expect tab.value("Replaced on") == "2025-04-01"
    tab.type("Replaced on", "2026-11-01")
    tab.click("Save")
    expect tab.is_visible("This tube hasn't been read since it was replaced.")
    expect tab.count(css(".readings .badge")) == 4 and tab.is_visible("Correct Oct 1, 2026")

    tab.click("Remove the record")
    tab.click("Cancel")
    expect portal.replaced_on(1, 1) == day("2026-11-01")
    tab.click("Remove the record")
    tab.click("Remove")
    expect tab.is_visible("Plug now") and tab.count(css(".readings .badge")) == 0
    expect tab.texts(css(".replacement")) == ["Record a replacement"]
  })
}

test "a tube that has never been read has the form too" with scenarios, test_tabs {
  play(() => {
    portal = portal_with_terms(square)
    tab = portal.inspector.open_tab("/condensers/{portal.id}/tubes/10/10")
    tab.click("Record a replacement")
    tab.type("Replaced on", "2026-11-01")
    tab.click("Save")
    expect tab.is_visible("Replaced on Nov 1, 2026.")
      and tab.is_visible("This tube has no readings.")
    expect portal.report().tubes.is_empty()
  })
}

// ## A plug or an approval that may have been the old tube's

const one_warning = "1 replaced tube has a plug or an approval."

// What the overview and the plan count, and the tubes that the plan's warning links to.
fn Portal.warnings(self, person: TestClient) -> (List<Text>, List<Text>, List<Text>) {
  tab = person.open_tab("/")
  on_overview = tab.texts(css(".replaced-count"))
  tab.visit("/condensers/{@id}")
  on_plan = (tab.texts(css(".advice .replaced-count")), listed(tab, "replaced"))
  tab.close()
  (on_overview, on_plan.0, on_plan.1)
}

test "a plug that hides a new tube is warned of, until the engineer takes it back"
    with scenarios, test_tabs {
  play(() => {
    portal = portal_with_terms(square)
    portal.read([entry("2024-10-01", 1, 1, 0.65)])
    portal.engineer.send(Server.plugs.record(portal.id, [at(1, 1), at(2, 2)]))
    for position in [at(1, 1), at(3, 3)] { portal.replace(position, "2025-04-01") }
    portal.read([entry("2025-10-01", 1, 1, 1.2), entry("2026-10-01", 1, 1, 0.6)])
    for person in [portal.engineer, portal.inspector] {
      expect portal.warnings(person) == ([one_warning], [one_warning], ["R1 C1"])
    }

    tab = portal.open_plan()
    expect tab.texts(css(".budget dd")) == ["2", "0", "0", "0", "5"]
    expect tab.has_text(
      css(".list-replaced"),
      "engineer should take back any plug or approval that was the old tube's",
    )
    tab.click(css(".list-replaced a"))
    expect tab.is_visible("Row 1, column 1")

    tab.click("Plugs")
    expect tab.texts(css(".list-plugged th"))[1..4] == ["Tube", "Replaced on", "Recorded"]
    expect tab.texts(css(".list-plugged tbody tr")) == [
      "R1 C1 Apr 1, 2025 Mar 1, 2027 0.600 0.600 0.000 Already Oct 1, 2026",
      "R2 C2 – Mar 1, 2027 – – – – –",
    ]

    tab.click("Select R1 C1")
    tab.click("Take back ticked")
    tab.click("Yes")
    expect portal.warnings(portal.engineer) == ([], [], [])
    expect portal.rows()[0] == "R1 C1 Plug now 0.600 0.600 0.000 Already Oct 1, 2026"
  })
}

test "the crew's list says that an approved tube has been replaced" with scenarios, test_tabs {
  play(() => {
    portal = two_too_thin()
    portal.set_probe_error(0.02)
    portal.engineer.send(portal.approval([at(4, 1)]))
    portal.replace(at(4, 1), "2026-11-01")
    expect portal.standings() == ["Approved", "Left over"]
    expect portal.warnings(portal.engineer) == ([one_warning], [one_warning], ["R4 C1"])

    tab = portal.engineer.open_tab("/condensers/{portal.id}/plugs")
    rows = css(".list-approved tbody tr")
    expect tab.texts(rows) == ["R4 C1 Nov 1, 2026 Mar 1, 2027 – – – – – –"]
    expect not tab.overflows_horizontally(css("html, .long-list, th, th *"))
    lines = download(tab)
    expect lines[0].ends_with(",Note on the rate,Replaced on")
    expect lines[1..] == ["4,1,Approved,0,,,,,,,,2026-11-01"]
    tab.set_printing(true)
    tab.resize(740, 800)  // About the width of a sheet of paper.
    expect tab.has_text(rows, "Nov 1, 2026") and not tab.overflows_horizontally(css("html"))
    tab.resize(1280, 800)
    tab.set_printing(false)

    portal.remove_replacement(at(4, 1))
    expect portal.warnings(portal.engineer) == ([], [], [])
    expect becomes_true(15s, () => not tab.screen().contains("Replaced on"))
    expect tab.texts(rows) == ["R4 C1 Mar 1, 2027 0.600 No rate – – Already Oct 1, 2026"]

    portal.replace(at(4, 1), "2026-11-01")
    portal.engineer.send(Server.plugs.release(portal.id, :approved, [at(4, 1)]))
    expect portal.warnings(portal.engineer) == ([], [], [])
      and listed(portal.open_plan(), "plug_now") == ["R4 C2"]
  })
}

// Each tube was too thin on 2026-01-01. One that's replaced after that has no readings.
type Act = approve | plug | take_back | replace_before | replace_after | remove_replacement

// What should be on record for a tube.
data Past { stage: Stage? = none, replaced_on: Date? = none }

// An act that doesn't apply to the tube is left out.
fn Portal.act(self, tube: Position, act: Act, edit past: Past) {
  match act {
    :approve => if @report().standings().get(tube) == :plug_now {
      @engineer.send(@approval([tube]))
      past.stage = :approved
    }
    :plug => if past.stage != :plugged {
      @engineer.send(Server.plugs.record(@id, [tube]))
      past.stage = :plugged
    }
    :take_back => if past.stage.take() is some(stage) {
      @engineer.send(Server.plugs.release(@id, stage, [tube]))
    }
    :replace_before | :replace_after => {
      date = if act is :replace_before { "2025-04-01" } else { "2026-11-01" }
      @replace(tube, date)
      past.replaced_on = day(date)
    }
    :remove_replacement => if past.replaced_on.take() is not none { @remove_replacement(tube) }
  }
}

test "after any three acts, a tube is warned of just if it's replaced, and plugged or approved"
    with scenarios, test_tabs {
  set_time_limit(3m)
  play(() => {
    portal = bare_portal(Design { ..square, rows: 36, columns: 6 })
    portal.set_terms(Terms { ..until("2028-10-01"), plug_limit: 216 })
    var expected = List<(Stage, Text, Date)>()
    for n in 0..216 {
      tube = at(n / 6 + 1, n % 6 + 1)
      portal.read([entry("2026-01-01", tube.row, tube.column, 0.6)])
      var past = Past {}
      for i in [n / 36, n / 6 % 6, n % 6] { portal.act(tube, Act.all[i], edit past) }
      if past.stage is some(stage) and past.replaced_on is some(date) {
        expected.push((stage, tube.label(), date))
      }
    }

    count: Text = "{expected.size} replaced tubes have a plug or an approval."
    expect portal.warnings(portal.engineer) == ([count], [count], expected.map(it => it.1))

    // On the screen, only the rows in view are drawn.
    tab = portal.engineer.open_tab("/condensers/{portal.id}/plugs")
    tab.set_printing(true)
    for stage in Stage.all {
      own = expected.filter(it => it.0 == stage)
      expect tab.texts(css(".list-{stage.name} tr:has(.replaced-on) a")) == own.map(it => it.1)
      expect tab.texts(css(".list-{stage.name} .replaced-on"))
        == own.map(it => "{if it.2.year == 2025 { "Apr" } else { "Nov" }} 1, {it.2.year}")
    }
  })
}
