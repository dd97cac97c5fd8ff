import test_tabs { BrowserTab, css }
import server/scenarios { becomes_true }
import ../share/terms { Terms }
import ../share/wear { day }
import ./helpers { at, attributes, bare_portal, entry, inspected, listed, usual_terms }
import ./main { play }
import ./plugs

fn figures(tab: BrowserTab) -> List<Text> { tab.texts(css(".stats dd")) }

test "every tube is listed with its standing" with scenarios, test_tabs {
  play(() => {
    portal = inspected()
    portal.engineer.send(portal.approval([at(2, 12)]))
    portal.engineer.send(Server.plugs.record(portal.id, [at(10, 1)]))
    tab = portal.engineer.open_tab("/condensers/{portal.id}/tubes")
    expect tab.texts(css("tbody tr")) == [
      "R1 C11 Left over 0.750 0.100 0.650 Jul 3, 2027 Jan 1, 2027",
      "R2 C12 Approved 0.690 0.010 0.680 Already Jan 1, 2027",
      "R3 C13 Left over 0.900 0.300 0.600 Sep 2, 2027 Jan 1, 2027",
      "R4 C14 Left over 0.710 0.040 0.670 Apr 3, 2027 Jan 1, 2027",
      "R5 C15 Plug now 0.600 No rate – Already Jan 1, 2027",
      "R6 C16 Can wait 0.800 0.100 0.700 Jan 2, 2028 Jan 1, 2027",
      "R7 C17 Read again 0.720 No rate – – Jan 1, 2027",
      "R8 C18 Can wait 1.100 0.000 1.100 – Jan 1, 2027",
      "R10 C1 Plugged – – – – –",
    ]

    tab.click("Too thin from")
    expect tab.texts(css("tbody a"))[..4] == ["R2 C12", "R5 C15", "R4 C14", "R1 C11"]
    tab.click("Tube")
    expect tab.texts(css("tbody a"))[7..] == ["R8 C18", "R10 C1"]
    tab.visit("/condensers/{portal.id}/tubes?filter=standing:left_over")
    expect tab.texts(css("tbody a")) == ["R1 C11", "R3 C13", "R4 C14"]
    tab.click("Download")
    expect tab.downloads()[0].text().lines()[1..].map(line => line.first_bytes(4))
      == ["1,11", "3,13", "4,14"]
  })
}

test "a tube's screen shows its figures, and draws them" with scenarios, test_tabs {
  play(() => {
    portal = inspected()
    tab = portal.open_plan()
    tab.click("R3 C13")
    expect figures(tab) == ["0.900 mm", "0.300 mm", "0.600 mm", "Sep 2, 2027"]
    expect tab.has_text(css(".reasoning"), "0.300 mm in 365 days.")
    expect tab.count(css(".readings button")) == 0

    // The 488 units across span 820 days, and the 268 up span 0.52 to 1.25 mm.
    expect attributes(tab, ".measured", ["points"]) == ["78,43 296,153"]
    expect attributes(tab, ".projected", ["x1", "y1", "x2", "y2"]) == ["296", "153", "513", "263"]
    expect attributes(tab, ".limit-line", ["y1"]) + attributes(tab, ".day-line", ["x1"])
      == ["226", "513"]

    tab.visit("/condensers/{portal.id}/tubes/11/1")
    expect tab.is_visible("This condenser has no such tube.")
  })
}

test "correcting a reading changes the forecast, and with one left there's no rate"
    with scenarios, test_tabs {
  play(() => {
    portal = inspected()
    tab = portal.inspector.open_tab("/condensers/{portal.id}/tubes/3/13")
    tab.click("Correct Jan 1, 2027")
    tab.type("Wall (mm)", "9")
    tab.click("Save")
    expect tab.is_visible("9.000 mm is far thicker than a new tube, which is 1.200 mm.")
    tab.type("Wall (mm)", "1.1")
    tab.click("Save")
    expect figures(tab) == ["1.100 mm", "0.100 mm", "1.000 mm", "Jan 1, 2031"]
    expect tab.is_visible("Can wait")

    tab.click("Remove Jan 1, 2026")
    tab.click("Remove")
    expect figures(tab) == ["1.100 mm", "No rate", "Unknown", "Unknown"]
    expect tab.count(css(".projected")) == 0
  })
}

test "a rate from a few days is marked as rough" with scenarios, test_tabs {
  play(() => {
    portal = inspected()
    portal.read([entry("2027-01-06", 8, 18, 1.09)])
    tab = portal.open_plan()
    expect tab.has_text(css("tr", showing: "R8 C18"), "Rough 0.730")
  })
}

test "the tube sheet marks each tube where it is, by its standing" with scenarios, test_tabs {
  play(() => {
    portal = inspected()
    portal.engineer.send(portal.approval([at(2, 12)]))
    portal.engineer.send(Server.plugs.record(portal.id, [at(10, 1)]))
    tab = portal.open_plan()
    expect tab.count(css(".tube")) == 9 and tab.count(css(".tube.is-left_over")) == 3
    expect tab.count(css(".tube.is-can_wait")) == 2
    expect attributes(tab, ".tube.is-plug_now rect", ["x", "y"]) == ["141", "41"]
    expect attributes(tab, ".tube.is-approved rect", ["x", "y"]) == ["111", "11"]
    expect attributes(tab, ".tube.is-plugged rect", ["x", "y"]) == ["1", "91"]
    tab.click("R7 C17: Read again")
    expect tab.is_visible("Row 7, column 17")
  })
}

test "the outlook goes up as each tube wears out, and counts a plugged one once"
    with scenarios, test_tabs {
  play(() => {
    portal = inspected()
    portal.engineer.send(portal.approval([at(2, 12)]))
    portal.engineer.send(Server.plugs.record(portal.id, [at(10, 1)]))
    tab = portal.open_plan()

    // It starts at 3, and goes up after 33, 124, 185 and 307 days. The 488 units across span 459
    // days, and the 268 up span 8 plugs.
    expect attributes(tab, ".needed", ["points"])
      == ["52,192 87,192 87,158 183,158 183,125 248,125 248,91 378,91 378,58 540,58"]
    expect attributes(tab, ".limit-line", ["y1"]) + attributes(tab, ".day-line", ["x1"])
      == ["192", "377"]
  })
}

test "the plan and the overview say what to plug, and what the limit leaves over"
    with scenarios, test_tabs {
  play(() => {
    portal = inspected()
    portal.set_terms(Terms { ..usual_terms(), plug_limit: 7 })
    portal.engineer.send(portal.approval([at(2, 12)]))
    portal.engineer.send(Server.plugs.record(portal.id, [
      at(10, 1), at(10, 2), at(10, 3), at(8, 18),
    ]))
    tab = portal.open_plan()
    expect tab.texts(css(".advice h2, .advice p")) == [
      "Plug 2 more tubes now. That leaves 2 at risk, over the limit.",
      "To cover them all, raise the limit to 9, or shut down before Jul 3, 2027, when the first left-over tube becomes too thin.",
      "1 tube must be read again.",
      "This plan plugs 7 of 200 tubes, or 3.5%.",
    ]
    expect tab.texts(css(".budget dd")) == ["4", "1", "2", "2", "7"]
    expect listed(tab, "unknown") == ["R7 C17 0.720 mm One reading"]

    // Either of the two ways that it gives does cover them all.
    sooner = Terms { ..usual_terms(), plug_limit: 7, shutdown: day("2027-07-02") }
    portal.set_terms(each(Terms { ..usual_terms(), plug_limit: 9 }, sooner))
    tab.visit("/")
    expect tab.has_text(css(".card"), "That covers all that are known to be at risk.")
    expect tab.has_text(css(".card"), "200 tubes, 8 read")
      and tab.texts(css(".budget dd"))[3] == "0"
  })
}

test "an earlier shutdown isn't suggested for a tube that's too thin by now"
    with scenarios, test_tabs {
  play(() => {
    portal = inspected()
    portal.set_terms(Terms { ..usual_terms(), plug_limit: 0 })
    tab = portal.open_plan()
    expect tab.is_visible("The limit is reached, with 5 tubes still at risk.")
    expect tab.has_text(
      css(".advice"),
      "an earlier shutdown won't help. Covering them all takes a limit of 5.",
    )
  })
}

test "the sample sheet has 16 tubes at risk, for the 12 plugs that are left" with scenarios {
  play(() => {
    portal = inspected().add_sample_condenser()
    portal.set_terms(Terms { shutdown: day("2028-10-10"), minimum: 0.7, plug_limit: 18 })
    plugged = [at(1, 8), at(1, 9), at(2, 33), at(14, 51), at(30, 7), at(31, 7)]
    portal.engineer.send(Server.plugs.record(portal.id, plugged))
    expect portal.report().tally() == Tally {
      plug_now: 12,
      left_over: 4,
      borderline: 0,
      approved: 0,
      plugged: 6,
      unknown: 8,
      replaced: 0,
    }
  })
}

test "the bar shows each share of the plugs that are wanted, and where the limit falls"
    with scenarios, test_tabs {
  play(() => {
    portal = inspected()
    portal.engineer.send(portal.approval([at(2, 12)]))
    tab = portal.open_plan()
    for (part, share) in [
      (".is-approved", "20%"), (".is-plug_now", "40%"), (".is-left_over", "40%"), ("b", "60%"),
    ] {
      expect tab.attribute(css(".bar {part}"), "style")?.contains(share) == true
    }
  })
}

test "the advice follows a condenser from no readings until all at risk are plugged"
    with scenarios, test_tabs {
  play(() => {
    portal = bare_portal()
    portal.set_terms(usual_terms())
    tab = portal.open_plan()
    expect tab.is_visible("There are no readings yet.")

    // The screen follows other people's changes by itself.
    portal.read([entry("2027-01-01", 1, 1, 0.5)])
    expect becomes_true(15s, () => tab.is_visible("Approve 1 tube"))
    portal.engineer.send(portal.approval([at(1, 1)]))
    tab.reload()
    expect tab.is_visible("Plug the 1 tube approved. No more are known to be at risk.")
    portal.engineer.send(Server.plugs.finish(portal.id, [at(1, 1)]))
    tab.reload()
    expect tab.is_visible("No tube in service is known to be at risk.")
  })
}
