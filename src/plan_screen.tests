// What the plan and the overview show, and what the engineer does there. ticks.tests has approvals
// that meet someone else's change.
import test_tabs { BrowserTab, css }
import server/scenarios { becomes_true, wait }
import ../share/condenser { Wall }
import ../share/terms { Terms }
import ../share/wear { day }
import ./helpers {
  Portal, at, attributes, bare_portal, download, entry, inspected, listed, square, usual_terms,
}
import ./main { play }
import ./plugs

// ## The advice

// 5 tubes are plugged, 2 approved, 3 offered and 1 left over, and 4 more were read once. The limit
// is 10. The counts all differ, since two that were equal would hide a mix-up between them.
fn busy() -> Portal {
  portal = inspected()
  portal.read([
    entry("2027-01-01", 9, 1, 0.5),
    entry("2027-01-01", 9, 2, 0.9),
    entry("2027-01-01", 9, 3, 0.71),
    entry("2027-01-01", 9, 4, 0.8),
  ])
  portal.set_terms(Terms { ..usual_terms(), plug_limit: 10 })
  portal.engineer.send(portal.approval([at(2, 12), at(9, 1)]))
  plugged = [at(8, 18), at(10, 1), at(10, 2), at(10, 3), at(10, 4)]
  portal.engineer.send(Server.plugs.record(portal.id, plugged))
  portal
}

const busy_headline = "Plug 3 more tubes now. That leaves 1 at risk, over the limit."

fn expect_busy_budget(tab: BrowserTab) {
  expect tab.texts(css(".budget dl > div"))
    == ["Plugged 5", "Approved 2", "Plug now 3", "Left over 1", "Limit 10"]

  // The bar is 11 plugs long.
  for (part, share) in [
    (".is-plugged", " 45.45"),
    (".is-approved", " 18.18"),
    (".is-plug_now", " 27.27"),
    (".is-left_over", " 9.09"),
    ("b", " 90.9"),
  ] {
    expect tab.attribute(css(".bar {part}"), "style")?.contains(share) == true
  }
}

test "the firm and the station get the same advice, lists and marks" with scenarios, test_tabs {
  play(() => {
    portal = busy()
    tab = (if each(true, false) { portal.engineer } else { portal.inspector }).open_tab(
      "/condensers/{portal.id}"
    )
    expect tab.texts(css(".advice.is-short h2, .advice p")) == [
      busy_headline,
      "To cover them all, raise the limit to 11, or shut down before Sep 2, 2027, when the first left-over tube becomes too thin.",
      "4 tubes must be read again.",
      "This plan plugs 10 of 200 tubes, or 5%.",
    ]
    expect_busy_budget(tab)

    expect listed(tab, "plug_now") == ["R5 C15", "R4 C14", "R1 C11"]
    expect listed(tab, "left_over") == ["R3 C13"]
    expect listed(tab, "unknown") == [
      "R9 C3 0.710 mm One reading",
      "R7 C17 0.720 mm One reading",
      "R9 C4 0.800 mm One reading",
      "R9 C2 0.900 mm One reading",
    ]
    for (standing, count) in [
      ("plugged", 5), ("approved", 2), ("plug_now", 3), ("left_over", 1), ("unknown", 4),
    ] {
      expect tab.count(css(".tube.is-{standing}")) == count
    }
  })
}

test "the overview says what the plan does, and warns until the limit covers it all"
    with scenarios, test_tabs {
  play(() => {
    portal = busy()
    tab = portal.engineer.open_tab("/")
    expect tab.texts(css(".card > strong.danger")) == [busy_headline]
    expect tab.texts(css(".read-again")) == ["4 tubes must be read again."]
    expect_busy_budget(tab)

    portal.set_terms(Terms { ..usual_terms(), plug_limit: 11 })
    tab.reload()
    expect tab.texts(css(".card > strong:not(.danger)"))
      == ["Plug 4 more tubes now. That covers all that are known to be at risk."]
    tab.click("Unit 1")
    expect tab.count(css(".advice")) == 1 and tab.count(css(".advice.is-short")) == 0

    portal.engineer.send(portal.approval([at(5, 15), at(4, 14), at(1, 11), at(3, 13)]))
    tab.reload()
    expect tab.is_visible("Plug the 6 tubes approved. No more are known to be at risk.")
  })
}

test "the plan and the overview say what to plug, and what the limit leaves over"
    with scenarios, test_tabs {
  play(() => {
    portal = inspected()
    portal.set_terms(Terms { ..usual_terms(), plug_limit: 7 })
    portal.engineer.send(portal.approval([at(2, 12)]))
    portal.engineer.send(Server.plugs.record(portal.id, [
      at(10, 1), at(10, 2), at(10, 3), at(8, 18),
    ]))
    tab = portal.open_plan()
    expect tab.texts(css(".advice h2, .advice p")) == [
      "Plug 2 more tubes now. That leaves 2 at risk, over the limit.",
      "To cover them all, raise the limit to 9, or shut down before Jul 3, 2027, when the first left-over tube becomes too thin.",
      "1 tube must be read again.",
      "This plan plugs 7 of 200 tubes, or 3.5%.",
    ]
    expect tab.texts(css(".budget dd")) == ["4", "1", "2", "2", "7"]
    expect listed(tab, "unknown") == ["R7 C17 0.720 mm One reading"]

    // Either of the two ways that it gives does cover them all.
    sooner = Terms { ..usual_terms(), plug_limit: 7, shutdown: day("2027-07-02") }
    portal.set_terms(each(Terms { ..usual_terms(), plug_limit: 9 }, sooner))
    tab.visit("/")
    expect tab.has_text(css(".card"), "That covers all that are known to be at risk.")
    expect tab.has_text(css(".card"), "200 tubes, 8 read")
      and tab.texts(css(".budget dd"))[3] == "0"
  })
}

test "the advice follows a condenser from no readings until all at risk are plugged"
    with scenarios, test_tabs {
  play(() => {
    portal = bare_portal()
    portal.set_terms(usual_terms())
    tab = portal.open_plan()
    expect tab.is_visible("There are no readings yet.")

    // The screen follows other people's changes by itself.
    portal.read([entry("2027-01-01", 1, 1, 0.5)])
    expect becomes_true(15s, () => tab.is_visible("Approve 1 tube"))
    portal.engineer.send(portal.approval([at(1, 1)]))
    tab.reload()
    expect tab.is_visible("Plug the 1 tube approved. No more are known to be at risk.")
    portal.engineer.send(Server.plugs.finish(portal.id, [at(1, 1)]))
    tab.reload()
    expect tab.is_visible("No tube in service is known to be at risk.")
  })
}

test "the bar shows each share of the plugs that are wanted, and where the limit falls"
    with scenarios, test_tabs {
  play(() => {
    portal = inspected()
    portal.engineer.send(portal.approval([at(2, 12)]))
    tab = portal.open_plan()
    for (part, share) in [
      (".is-approved", "20%"), (".is-plug_now", "40%"), (".is-left_over", "40%"), ("b", "60%"),
    ] {
      expect tab.attribute(css(".bar {part}"), "style")?.contains(share) == true
    }
  })
}

test "an earlier shutdown isn't suggested for a tube that's too thin by now"
    with scenarios, test_tabs {
  play(() => {
    portal = inspected()
    portal.set_terms(Terms { ..usual_terms(), plug_limit: 0 })
    tab = portal.open_plan()
    expect tab.is_visible("The limit is reached, with 5 tubes still at risk.")
    expect tab.has_text(
      css(".advice"),
      "an earlier shutdown won't help. Covering them all takes a limit of 5.",
    )
  })
}

// A tube that loses a micrometer a day, with no plug to spare.
fn wearing_from(earlier: Wall, latest: Wall) -> BrowserTab {
  portal = bare_portal()
  portal.read([entry("2026-01-01", 1, 1, earlier), entry("2027-01-01", 1, 1, latest)])
  portal.set_terms(Terms { ..usual_terms(), plug_limit: 0 })
  portal.open_plan()
}

test "an earlier shutdown is suggested for a tube that lasts through today"
    with scenarios, test_tabs {
  play(() => {
    expect wearing_from(1.124, 0.759).has_text(css(".advice"), "shut down before Mar 2, 2027")
  })
}

test "a tube that has worn too thin since it was read needs its plug today"
    with scenarios, test_tabs {
  play(() => {
    // These become too thin on Mar 1, which is today, and on Jan 12.
    tab = if each(true, false) { wearing_from(1.123, 0.758) } else { wearing_from(1.075, 0.71) }
    expect tab.has_text(css(".advice"), "an earlier shutdown won't help")

    // The 268 units up span 2 plugs.
    expect tab.attribute(css(".needed"), "points") == "52,158 540,158"
    expect tab.texts(css(".limit-label")) == ["Limit 0"]
    expect tab.attribute(css(".chart text", text: "1"), "y") == "162"
  })
}

// ## The tube sheet and the outlook

test "the tube sheet marks each tube where it is, by its standing" with scenarios, test_tabs {
  play(() => {
    portal = inspected()
    portal.engineer.send(portal.approval([at(2, 12)]))
    portal.engineer.send(Server.plugs.record(portal.id, [at(10, 1)]))
    tab = portal.open_plan()
    expect tab.count(css(".tube")) == 9 and tab.count(css(".tube.is-left_over")) == 3
    expect tab.count(css(".tube.is-can_wait")) == 2
    expect attributes(tab, ".tube.is-plug_now rect", ["x", "y"]) == ["141", "41"]
    expect attributes(tab, ".tube.is-approved rect", ["x", "y"]) == ["111", "11"]
    expect attributes(tab, ".tube.is-plugged rect", ["x", "y"]) == ["1", "91"]
    tab.click("R7 C17: Read again")
    expect tab.is_visible("Row 7, column 17")
  })
}

test "the tube sheet has every row, and its numbers line up with the tubes"
    with scenarios, test_tabs {
  play(() => {
    portal = inspected()
    tab = portal.open_plan()
    expect tab.count(css("svg:has(.tube) > line")) == 10

    // The mark for R5 C15 is 8 units across, so its middle is at 145, 45.
    mark = css(`.tube[aria-label="R5 C15: Plug now"] rect`)
    expect (tab.attribute(mark, "x"), tab.attribute(mark, "y")) == ("141", "41")
    expect tab.attribute(css("svg:has(.tube) > text", text: "15"), "x") == "145"
    expect tab.attribute(css("svg:has(.tube) > text[dy]", text: "5"), "y") == "45"
  })
}

test "the outlook goes up as each tube wears out, and counts a plugged one once"
    with scenarios, test_tabs {
  play(() => {
    portal = inspected()
    portal.engineer.send(portal.approval([at(2, 12)]))
    portal.engineer.send(Server.plugs.record(portal.id, [at(10, 1)]))
    tab = portal.open_plan()

    // It starts at 3, and goes up after 33, 124, 185 and 307 days. The 488 units across span 459
    // days, and the 268 up span 8 plugs.
    expect attributes(tab, ".needed", ["points"])
      == ["52,192 87,192 87,158 183,158 183,125 248,125 248,91 378,91 378,58 540,58"]
    expect attributes(tab, ".limit-line", ["y1"]) + attributes(tab, ".day-line", ["x1"])
      == ["192", "377"]
  })
}

// ## The ranked lists

test "the engineer reads the ranked list, and approves it" with scenarios, test_tabs {
  play(() => {
    portal = inspected()
    tab = portal.open_plan()
    expect tab.texts(css(".list-plug_now tbody tr:has(a)")) == [
      "R5 C15 1 0.600 No rate – Already Jan 1, 2027",
      "R2 C12 2 0.690 0.010 0.680 Already Jan 1, 2027",
      "R4 C14 3 0.710 0.040 0.670 Apr 3, 2027 Jan 1, 2027",
    ]
    expect tab.texts(css(".list-left_over tbody tr:has(a)")) == [
      "R1 C11 4 0.750 0.100 0.650 Jul 3, 2027 Jan 1, 2027",
      "R3 C13 5 0.900 0.300 0.600 Sep 2, 2027 Jan 1, 2027",
    ]
    expect not portal.inspector.open_tab("/condensers/{portal.id}").is_visible("Approve 3 tubes")

    tab.set_network(each(:ok, :lost_reply(1)))
    tab.click("Approve 3 tubes")
    wait(45s)
    expect portal.plugs(:approved) == [at(2, 12), at(4, 14), at(5, 15)]
    expect listed(tab, "plug_now").is_empty() and listed(tab, "left_over") == ["R1 C11", "R3 C13"]
  })
}

test "a rate from a few days is marked as rough" with scenarios, test_tabs {
  play(() => {
    portal = inspected()
    portal.read([entry("2027-01-06", 8, 18, 1.09)])
    tab = portal.open_plan()
    expect tab.has_text(css("tr", showing: "R8 C18"), "Rough 0.730")
  })
}

test "approving a left-over tube pushes another off the list" with scenarios, test_tabs {
  play(() => {
    portal = inspected()
    tab = portal.open_plan()
    tab.click("Select R3 C13")
    tab.click("Approve 1 ticked")
    expect listed(tab, "plug_now") == ["R5 C15", "R2 C12"]
    expect listed(tab, "left_over") == ["R4 C14", "R1 C11"]
    tab.click("Approve 2 tubes")
    expect portal.plugs(:approved) == [at(2, 12), at(3, 13), at(5, 15)]
  })
}

test "all of the ticked tubes are approved, and none can be ticked once the limit is full"
    with scenarios, test_tabs {
  play(() => {
    portal = inspected()
    portal.engineer.send(Server.plugs.record(portal.id, [at(10, 1)]))
    tab = portal.open_plan()
    expect tab.is_visible("Plug 2 tubes now. That leaves 3 at risk, over the limit.")
    tab.click("Select R4 C14")
    tab.click("Select R3 C13")
    tab.click("Approve 2 ticked")
    expect portal.plugs(:approved) == [at(3, 13), at(4, 14)]
    expect listed(tab, "left_over") == ["R5 C15", "R2 C12", "R1 C11"]
    expect not tab.is_visible("Select R5 C15")
  })
}

test "a long list is in pages, and Approve takes every page of what's offered"
    with scenarios, test_tabs {
  play(() => {
    portal = bare_portal()
    var sheet = "row,column,wall"
    for n in 0..60 { sheet.add("\n{n / 20 + 1},{n % 20 + 1},0.{600 + n}") }
    portal.import_sheet(sheet, "2027-01-01")
    portal.set_terms(Terms { ..usual_terms(), plug_limit: 32 })
    tab = portal.open_plan()
    tab.click("Approve 32 tubes")
    expect portal.plugs(:approved).size == 32 and tab.is_visible("Left over (28)")
    expect listed(tab, "left_over")[0] == "R2 C13"
    tab.click("Next page")
    expect listed(tab, "left_over") == ["R3 C18", "R3 C19", "R3 C20"]
  })
}

test "nothing is approved after the shutdown has passed" with scenarios, test_tabs {
  play(() => {
    portal = inspected()
    portal.set_terms(Terms { ..usual_terms(), shutdown: day("2027-03-01") })
    approval = portal.approval([at(5, 15)])
    wait(16h)
    expect portal.engineer.send(approval) fails e
      and e.message.contains("That shutdown has passed.")
    tab = portal.open_plan()
    expect tab.has_text(css(".alert"), "The shutdown of Mar 1, 2027 has passed")
    expect listed(tab, "plug_now") == ["R5 C15", "R2 C12"] and not tab.is_visible("Approve 2 tubes")
    tab.click("Tubes")
    expect tab.has_text(css(".alert"), "tubes are only judged as of today")
    tab.click("Overview")
    expect tab.is_visible("The shutdown of Mar 1, 2027 has passed")
  })
}

// ## The form for the terms

test "until there are terms, no tube is judged, and the plan says who has to set them"
    with scenarios, test_tabs {
  play(() => {
    portal = bare_portal(square)
    portal.read([entry("2024-10-01", 1, 1, 1.0), entry("2026-10-01", 1, 1, 0.6)])
    for (person, advice) in [
      (
        portal.engineer,
        "Set your next shutdown, minimum wall and plug limit to see which tubes won't last.",
      ),
      (
        portal.inspector,
        "No tube can be judged until the station sets its next shutdown, minimum wall and plug limit.",
      ),
    ] {
      tab = person.open_tab("/condensers/{portal.id}")
      expect tab.texts(css(".alert")) == [advice]
      expect tab.texts(css(".legend .standing")) == ["Not judged"]
      tab.click("Tubes")
      expect download(tab)[1..] == ["1,1,Not judged,2,2026-10-01,0.600,0.200,,,"]
    }
  })
}

test "the engineer sets the terms, which the firm can only see" with scenarios, test_tabs {
  play(() => {
    portal = bare_portal()
    tab = portal.open_plan()
    tab.click("Set shutdown and limits")
    tab.type("Next shutdown", "2026-03-01")
    tab.type("Minimum wall (mm)", "0.7")
    tab.type("Most tubes that may be plugged", "4")
    tab.click("Save")
    expect tab.is_visible("That date has already passed.")
    tab.type("Next shutdown", "2028-01-01")
    tab.click("Save")

    theirs = portal.inspector.open_tab("/condensers/{portal.id}")
    expect theirs.texts(css(".terms dd")) == ["Jan 1, 2028", "0.700 mm", "4 tubes", "0.000 mm"]
    expect tab.is_visible("Change shutdown and limits")
    expect not theirs.is_visible("Change shutdown and limits")
  })
}

test "the form shows what other terms would mean, and saves nothing until it's sent"
    with scenarios, test_tabs {
  play(() => {
    portal = inspected()
    portal.engineer.send(portal.approval([at(5, 15)]))
    tab = portal.open_plan()
    tab.click("Change shutdown and limits")
    expect tab.texts(css(".preview dd")) == ["0", "1", "2", "2", "3"]
    tab.type("Next shutdown", "2027-08-01")
    tab.type("Most tubes that may be plugged", "5")
    expect tab.texts(css(".preview dd")) == ["0", "1", "3", "0", "5"]
    tab.type("Most tubes that may be plugged", "0")
    expect tab.is_visible("More tubes than that are plugged or approved already.")
    tab.click("Save")
    expect tab.is_visible("The limit can't be below the 1 already plugged or approved.")
    expect portal.report().shortlist?.terms == usual_terms()
  })
}
