// Tubes that are projected to last, but by less than their margin.
import tasks
import test_tabs { css }
import server/scenarios { wait }
import ../share/report { Report, Standing }
import ./helpers {
  Portal, at, bare_portal, download, entry, listed, portal_with_terms, square, until,
}
import ./main { play }
import ./plugs

// Less their margins, they're projected at 0.700, 0.699, 0.678 and 0.455 mm.
fn four_tubes() -> Portal {
  portal = portal_with_terms(square)
  portal.set_probe_error(0.02)
  portal.read([
    entry("2024-10-01", 4, 1, 0.761),
    entry("2026-10-01", 4, 1, 0.761),
    entry("2024-10-01", 4, 2, 0.76),
    entry("2026-10-01", 4, 2, 0.76),
    entry("2024-10-01", 4, 3, 0.9),
    entry("2026-10-01", 4, 3, 0.82),
    entry("2026-07-03", 4, 4, 0.8),
    entry("2026-10-01", 4, 4, 0.8),
  ])
  portal
}

test "the plan lists and marks borderline tubes, and each summary counts them"
    with scenarios, test_tabs {
  play(() => {
    portal = four_tubes()
    tab = portal.engineer.open_tab("/")
    expect tab.texts(css(".borderline-count")) == ["3 tubes are borderline."]
    tab.click("Unit 1")
    expect tab.texts(css(".borderline-count")) == ["3 tubes are borderline."]
    expect tab.texts(css(".list-borderline tbody tr:has(a)")) == [
      "R4 C4 1 0.800 0.000 0.800 0.345 – Oct 1, 2026",
      "R4 C3 2 0.820 0.040 0.739 0.061 Oct 1, 2029 Oct 1, 2026",
      "R4 C2 3 0.760 0.000 0.760 0.061 – Oct 1, 2026",
    ]
    expect tab.count(css(".tube.is-borderline")) == 3 and not tab.is_visible(css(".list-plug_now"))
    expect tab.texts(css(".spare")) == ["5 plugs are spare."]
    expect not tab.is_visible(css("input:checked, section header button"))
    expect tab.texts(css(".legend .standing")) == ["Borderline", "Can wait"]

    tab.click("Change shutdown and limits")
    tab.type("Next shutdown", "2028-09-30")
    expect tab.texts(css(".preview .borderline-count")) == ["2 tubes are borderline."]
  })
}

test "borderline is a standing in the table, its filter and its download"
    with scenarios, test_tabs {
  play(() => {
    portal = four_tubes()
    expect portal.standings() == ["Can wait", "Borderline", "Borderline", "Borderline"]
    tab = portal.engineer.open_tab("/condensers/{portal.id}/tubes?filter=standing:borderline")
    expect download(tab)[1..] == [
      "4,2,Borderline,2,2026-10-01,0.760,0.000,0.760,0.061,,",
      "4,3,Borderline,2,2026-10-01,0.820,0.040,0.739,0.061,2029-10-01,",
      "4,4,Borderline,2,2026-10-01,0.800,0.000,0.800,0.345,,",
    ]
  })
}

test "an older reading narrows the margin, and lets a tube wait" with scenarios, test_tabs {
  play(() => {
    portal = four_tubes()
    portal.read([entry("2022-10-01", 4, 2, 0.76)])
    expect portal.rows()[..2] == [
      "R4 C1 Can wait 0.761 0.000 0.761 0.061 – Oct 1, 2026",
      "R4 C2 Can wait 0.760 0.000 0.760 0.041 – Oct 1, 2026",
    ]
  })
}

// How many are at risk, to be read again, borderline and able to wait.
fn counts(report: Report) -> List<Int> {
  all = report.standings().values()
  others =
    [Standing.unknown, :borderline, :can_wait].map(standing => Int(all.count(it => it == standing)))
  [Int(all.count(it => it is :plug_now | :left_over))] + others
}

test "an error of 0.020 mm makes 7 of the sample's tubes borderline, and moves no other"
    with scenarios {
  play(() => {
    portal = bare_portal().add_sample_condenser()
    portal.set_terms(until("2028-10-01"))
    exact = portal.report()
    portal.set_probe_error(0.02)
    rough = portal.report()
    expect counts(exact) == [16, 8, 0, 89] and counts(rough) == [16, 8, 7, 82]

    was = exact.standings()
    expect rough.standings()
      .all((tube, now) => was[tube] == if now is :borderline { :can_wait } else { now })
    expect rough.shortlist?.ranked().map(it => it.position)
      == exact.shortlist?.ranked().map(it => it.position)
  })
}

// ## Spare plugs

// Of the limit of 5, one plug is used and two are needed.
fn two_spare() -> Portal {
  portal = four_tubes()
  portal.read([entry("2026-10-01", 5, 1, 0.65), entry("2026-10-01", 5, 2, 0.65)])
  portal.engineer.send(Server.plugs.record(portal.id, [at(5, 3)]))
  portal
}

test "borderline tubes only get the plugs that are spare, and keep them" with scenarios, test_tabs {
  play(() => {
    portal = two_spare()
    tab = portal.open_plan()
    expect tab.texts(css(".spare")) == ["2 plugs are spare."]
    for column in 2..=4 { tab.click("Select R4 C{column}") }
    tab.click("Approve 3 ticked")
    expect tab.has_text(
      css("body"),
      "That's 3 borderline tubes, and 2 plugs are spare, so nothing was approved.",
    )
    expect portal.plugs(:approved).is_empty()

    tab.click("Select R4 C4")
    tab.click("Approve 2 ticked")
    expect listed(tab, "plug_now") == ["R5 C1", "R5 C2"]
    expect tab.texts(css(".spare")) == ["0 plugs are spare."] and not tab.is_visible("Select R4 C4")
    expect portal.engineer.send(portal.approval([at(4, 4)])) fails e
      and e.message == "That's 1 borderline tube, and 0 plugs are spare, so nothing was approved."

    portal.set_probe_error(0)
    expect portal.standings()
      == ["Can wait", "Approved", "Approved", "Can wait", "Plug now", "Plug now", "Plugged"]
  })
}

test "approving all that's offered takes no borderline tube" with scenarios, test_tabs {
  play(() => {
    portal = two_spare()
    tab = portal.open_plan()
    tab.click("Approve 2 tubes")
    expect portal.plugs(:approved) == [at(5, 1), at(5, 2)]
    expect tab.texts(css(".spare")) == ["2 plugs are spare."]
  })
}

test "an approval of both kinds counts just its borderline tubes, each once" with scenarios {
  play(() => {
    portal = two_spare()
    expect portal.engineer.send(portal.approval([at(5, 1), at(4, 2), at(4, 3), at(4, 4)])) fails e
      and e.message.contains("2 plugs are spare")
    portal.engineer.send(portal.approval([at(5, 1), at(4, 2), at(4, 3), at(4, 3)]))
    expect portal.plugs(:approved) == [at(4, 2), at(4, 3), at(5, 1)]
  })
}

test "a borderline tube isn't approved from a list that a new error has changed"
    with scenarios, test_tabs {
  play(() => {
    portal = four_tubes()
    tab = portal.open_plan()
    stale = portal.approval([at(4, 3)])
    tab.click("Select R4 C3")
    tab.hide()
    portal.set_probe_error(0.03)
    expect portal.engineer.send(stale) fails e and e.code == "changed_elsewhere"
    tab.show()
    tab.click("Approve 1 ticked")
    expect tab.has_text(css("body"), "this has changed since you opened it")
    expect portal.plugs(:approved).is_empty()

    expect listed(tab, "borderline") == ["R4 C4", "R4 C3", "R4 C2", "R4 C1"]
    tab.click("Approve 1 ticked")
    expect portal.plugs(:approved) == [at(4, 3)]
    tab.click("History")
    expect tab.texts(css(".what"))[1] == "ivy (ivy@example.com) set the probe error to 0.030 mm"
  })
}

test "only its engineer approves a borderline tube, and only before the shutdown"
    with scenarios, test_tabs {
  play(() => {
    portal = four_tubes()
    portal.set_probe_error(0.2)
    portal.set_terms(until("2027-03-01"))
    approval = portal.approval([at(4, 4)])
    expect portal.inspector.send(approval) fails e and e.kind is :forbidden
    expect portal.add_southport().engineer.send(approval) fails e and e.kind is :not_found
    theirs = portal.inspector.open_tab("/condensers/{portal.id}")
    expect theirs.is_visible("Borderline (4)") and not theirs.is_visible("Select R4 C4")
    theirs.close()

    wait(16h)
    expect portal.engineer.send(portal.approval([at(4, 4)])) fails e
      and e.message.contains("That shutdown has passed.")
    tab = portal.open_plan()
    expect tab.is_visible("Borderline (4)") and not tab.is_visible("Select R4 C4")
  })
}

test "approvals that are sent at once never spend a spare plug twice" with scenarios {
  play(() => {
    portal = two_spare()
    pairs = [[at(4, 2), at(4, 3)], [at(4, 2), at(4, 4)], [at(4, 3), at(4, 4)]]
    rivals = pairs.map(pair => portal.approval(pair))
    replies =
      simulate(only: [], () => tasks.map_index(3, i => portal.engineer.post_call(rivals[i])))
    expect replies.count(reply => reply.contains("changed_elsewhere")) == 2
    winner = replies.find_where(reply => reply.status() < 300) else panic("none was saved")
    expect portal.plugs(:approved) == pairs[winner] and portal.report().tally().plug_now == 2
  })
}
