// What the plan and the overview show. Two counts that happen to be equal would hide a mix-up
// between them, so here they all differ.
import test_tabs { BrowserTab, css }
import server/scenarios
import ../share/condenser { Wall }
import ../share/terms { Terms }
import ./helpers { Portal, at, bare_portal, entry, inspected, listed, usual_terms }
import ./main { play }
import ./plugs

// 5 tubes are plugged, 2 approved, 3 offered and 1 left over, and 4 more were read once. The limit
// is 10.
fn busy() -> Portal {
  portal = inspected()
  portal.read([
    entry("2027-01-01", 9, 1, 0.5),
    entry("2027-01-01", 9, 2, 0.9),
    entry("2027-01-01", 9, 3, 0.71),
    entry("2027-01-01", 9, 4, 0.8),
  ])
  portal.set_terms(Terms { ..usual_terms(), plug_limit: 10 })
  portal.engineer.send(portal.approval([at(2, 12), at(9, 1)]))
  plugged = [at(8, 18), at(10, 1), at(10, 2), at(10, 3), at(10, 4)]
  portal.engineer.send(Server.plugs.record(portal.id, plugged))
  portal
}

const busy_headline = "Plug 3 more tubes now. That leaves 1 at risk, over the limit."

fn expect_busy_budget(tab: BrowserTab) {
  expect tab.texts(css(".budget dl > div"))
    == ["Plugged 5", "Approved 2", "Plug now 3", "Left over 1", "Limit 10"]

  // The bar is 11 plugs long.
  for (part, share) in [
    (".is-plugged", " 45.45"),
    (".is-approved", " 18.18"),
    (".is-plug_now", " 27.27"),
    (".is-left_over", " 9.09"),
    ("b", " 90.9"),
  ] {
    expect tab.attribute(css(".bar {part}"), "style")?.contains(share) == true
  }
}

test "the firm and the station get the same advice, lists and marks" with scenarios, test_tabs {
  play(() => {
    portal = busy()
    tab = (if each(true, false) { portal.engineer } else { portal.inspector }).open_tab(
      "/condensers/{portal.id}"
    )
    expect tab.texts(css(".advice.is-short h2, .advice p")) == [
      busy_headline,
      "To cover them all, raise the limit to 11, or shut down before Sep 2, 2027, when the first left-over tube becomes too thin.",
      "4 tubes must be read again.",
      "This plan plugs 10 of 200 tubes, or 5%.",
    ]
    expect_busy_budget(tab)

    expect listed(tab, "plug_now") == ["R5 C15", "R4 C14", "R1 C11"]
    expect listed(tab, "left_over") == ["R3 C13"]
    expect listed(tab, "unknown") == [
      "R9 C3 0.710 mm One reading",
      "R7 C17 0.720 mm One reading",
      "R9 C4 0.800 mm One reading",
      "R9 C2 0.900 mm One reading",
    ]
    for (standing, count) in [
      ("plugged", 5), ("approved", 2), ("plug_now", 3), ("left_over", 1), ("unknown", 4),
    ] {
      expect tab.count(css(".tube.is-{standing}")) == count
    }
  })
}

test "the overview says what the plan does, and warns until the limit covers it all"
    with scenarios, test_tabs {
  play(() => {
    portal = busy()
    tab = portal.engineer.open_tab("/")
    expect tab.texts(css(".card > strong.danger")) == [busy_headline]
    expect tab.texts(css(".read-again")) == ["4 tubes must be read again."]
    expect_busy_budget(tab)

    portal.set_terms(Terms { ..usual_terms(), plug_limit: 11 })
    tab.reload()
    expect tab.texts(css(".card > strong:not(.danger)"))
      == ["Plug 4 more tubes now. That covers all that are known to be at risk."]
    tab.click("Unit 1")
    expect tab.count(css(".advice")) == 1 and tab.count(css(".advice.is-short")) == 0

    portal.engineer.send(portal.approval([at(5, 15), at(4, 14), at(1, 11), at(3, 13)]))
    tab.reload()
    expect tab.is_visible("Plug the 6 tubes approved. No more are known to be at risk.")
  })
}

test "all of the ticked tubes are approved, and none can be ticked once the limit is full"
    with scenarios, test_tabs {
  play(() => {
    portal = inspected()
    portal.engineer.send(Server.plugs.record(portal.id, [at(10, 1)]))
    tab = portal.open_plan()
    expect tab.is_visible("Plug 2 tubes now. That leaves 3 at risk, over the limit.")
    tab.click("Select R4 C14")
    tab.click("Select R3 C13")
    tab.click("Approve 2 ticked")
    expect portal.plugs(:approved) == [at(3, 13), at(4, 14)]
    expect listed(tab, "left_over") == ["R5 C15", "R2 C12", "R1 C11"]
    expect not tab.is_visible("Select R5 C15")
  })
}

// A tube that loses a micrometer a day, with no plug to spare.
fn wearing_from(earlier: Wall, latest: Wall) -> BrowserTab {
  portal = bare_portal()
  portal.read([entry("2026-01-01", 1, 1, earlier), entry("2027-01-01", 1, 1, latest)])
  portal.set_terms(Terms { ..usual_terms(), plug_limit: 0 })
  portal.open_plan()
}

test "an earlier shutdown is suggested for a tube that lasts through today"
    with scenarios, test_tabs {
  play(() => {
    expect wearing_from(1.124, 0.759).has_text(css(".advice"), "shut down before Mar 2, 2027")
  })
}

test "a tube that has worn too thin since it was read needs its plug today"
    with scenarios, test_tabs {
  play(() => {
    // These become too thin on Mar 1, which is today, and on Jan 12.
    tab = if each(true, false) { wearing_from(1.123, 0.758) } else { wearing_from(1.075, 0.71) }
    expect tab.has_text(css(".advice"), "an earlier shutdown won't help")

    // The 268 units up span 2 plugs.
    expect tab.attribute(css(".needed"), "points") == "52,158 540,158"
    expect tab.texts(css(".limit-label")) == ["Limit 0"]
    expect tab.attribute(css(".chart text", text: "1"), "y") == "162"
  })
}

test "the tube sheet has every row, and its numbers line up with the tubes"
    with scenarios, test_tabs {
  play(() => {
    portal = inspected()
    tab = portal.open_plan()
    expect tab.count(css("svg:has(.tube) > line")) == 10

    // The mark for R5 C15 is 8 units across, so its middle is at 145, 45.
    mark = css(`.tube[aria-label="R5 C15: Plug now"] rect`)
    expect (tab.attribute(mark, "x"), tab.attribute(mark, "y")) == ("141", "41")
    expect tab.attribute(css("svg:has(.tube) > text", text: "15"), "x") == "145"
    expect tab.attribute(css("svg:has(.tube) > text[dy]", text: "5"), "y") == "45"
  })
}
