import tasks
import test_tabs { BrowserTab, css }
import server/scenarios { kill, start, wait }
import ../share/wear { day }
import ./helpers { at, bare_portal, entry, inspected, listed, usual_terms }
import ./main { play }
import ./readings

test "terms that can't be right are refused, with the reason" with scenarios {
  play(() => {
    portal = bare_portal()
    for (terms, reason) in [
      (Terms { ..usual_terms(), shutdown: day("2027-02-28") }, "That date has already passed."),
      (Terms { ..usual_terms(), shutdown: day("2037-03-02") }, "Choose a date within ten years."),
      (Terms { ..usual_terms(), minimum: 1.2 }, "A new tube's wall is only 1.200 mm."),
      (Terms { ..usual_terms(), plug_limit: 201 }, "There are only 200 tubes."),
    ] {
      expect portal.set_terms(terms) fails e and e.message == reason
    }

    portal.set_terms(Terms { shutdown: day("2027-03-01"), minimum: 1.199, plug_limit: 200 })
  })
}

test "only the station's own engineer sets its terms, and not over a colleague's" with scenarios {
  play(() => {
    portal = bare_portal()
    setting = Server.planning.set_terms(portal.id, Edit.of(none, some(usual_terms())))
    expect portal.inspector.send(setting) fails e and e.kind is :forbidden
    expect portal.add_southport().engineer.send(setting) fails e and e.kind is :not_found
    portal.set_terms(Terms { ..usual_terms(), plug_limit: 9 })
    expect portal.engineer.send(setting) fails e and e.code == "changed_elsewhere"
  })
}

test "only the station's engineer approves, and only tubes at risk that fit the limit"
    with scenarios {
  play(() => {
    portal = inspected()
    expect portal.inspector.send(portal.approval([at(5, 15)])) fails e and e.kind is :forbidden
    expect portal.add_southport().engineer.send(portal.approval([at(5, 15)])) fails e
      and e.kind is :not_found
    expect portal.engineer.send(portal.approval([])) fails e
      and e.message == "Choose at least one tube."
    expect portal.engineer.send(portal.approval([at(5, 15), at(6, 16)])) fails e
      and e.message == "R6 C16 isn't on the list of tubes at risk."
    expect portal.engineer.send(portal.approval([
      at(1, 11), at(2, 12), at(3, 13), at(4, 14),
    ])) fails e and e.message == "That would make 4 plugged or approved, and the limit is 3."
    expect portal.plugs(:approved).is_empty()

    portal.engineer.send(portal.approval([at(3, 13), at(5, 15)]))
    expect portal.set_terms(Terms { ..usual_terms(), plug_limit: 1 }) fails e
      and e.message == "The limit can't be below the 2 already plugged or approved."
    kill()
    start([])
    expect portal.plugs(:approved) == [at(3, 13), at(5, 15)]
  })
}

test "approvals and a lower limit that are sent at once never pass the limit" with scenarios {
  play(() => {
    simulate(only: [], () => {
      portal = inspected()
      lower = Edit.of(some(usual_terms()), some(Terms { ..usual_terms(), plug_limit: 1 }))
      pairs = [portal.approval([at(1, 11), at(2, 12)]), portal.approval([at(3, 13), at(4, 14)])]
      replies = tasks.map_index(3, i => {
        if i < 2 { return portal.engineer.post_call(pairs[i]) }
        portal.engineer.post_call(Server.planning.set_terms(portal.id, lower))
      })

      expect replies.count(reply => reply.status() < 300) == 1
      expect portal.plugs(:approved).size == if replies[2].status() < 300 { 0 } else { 2 }
    })
  })
}

test "an approval that races a new reading only counts if it came first" with scenarios {
  play(() => {
    portal = inspected()
    (approval, urgent) = (portal.approval([at(5, 15)]), entry("2027-02-01", 9, 9, 0.3))
    (approving, reading) = simulate(
      only: [],
      () => tasks.all(
        () => portal.engineer.post_call(approval),
        () => portal.inspector.post_call(Server.readings.add(portal.id, urgent)),
      ),
    )

    events = portal.engineer.send(Server.history.events(portal.id, none))
    expect reading.status() < 300 and events[0].change == :entered(urgent)
    if approving.status() < 300 {
      expect events[1].change == :approved([at(5, 15)]) and portal.plugs(:approved) == [at(5, 15)]
    } else {
      expect approving.contains("changed_elsewhere") and portal.plugs(:approved).is_empty()
    }
  })
}

test "a list that new readings or terms have changed isn't approved" with scenarios {
  play(() => {
    portal = inspected()
    stale = portal.approval([at(5, 15)])
    if each(true, false) {
      portal.read([entry("2027-02-01", 9, 9, 0.3)])
    } else {
      portal.set_terms(Terms { ..usual_terms(), minimum: 0.695 })
    }

    expect portal.engineer.send(stale) fails e and e.code == "changed_elsewhere"
    expect portal.plugs(:approved).is_empty()
  })
}

// ## Through the page

test "the engineer sets the terms, which the firm can only see" with scenarios, test_tabs {
  play(() => {
    portal = bare_portal()
    tab = portal.open_plan()
    tab.click("Set shutdown and limits")
    tab.type("Next shutdown", "2026-03-01")
    tab.type("Minimum wall (mm)", "0.7")
    tab.type("Most tubes that may be plugged", "4")
    tab.click("Save")
    expect tab.is_visible("That date has already passed.")
    tab.type("Next shutdown", "2028-01-01")
    tab.click("Save")

    theirs = portal.inspector.open_tab("/condensers/{portal.id}")
    expect theirs.texts(css(".terms dd")) == ["Jan 1, 2028", "0.700 mm", "4 tubes", "0.000 mm"]
    expect tab.is_visible("Change shutdown and limits")
    expect not theirs.is_visible("Change shutdown and limits")
  })
}

test "the engineer reads the ranked list, and approves it" with scenarios, test_tabs {
  play(() => {
    portal = inspected()
    tab = portal.open_plan()
    expect tab.texts(css(".list-plug_now tbody tr:has(a)")) == [
      "R5 C15 1 0.600 No rate – Already Jan 1, 2027",
      "R2 C12 2 0.690 0.010 0.680 Already Jan 1, 2027",
      "R4 C14 3 0.710 0.040 0.670 Apr 3, 2027 Jan 1, 2027",
    ]
    expect tab.texts(css(".list-left_over tbody tr:has(a)")) == [
      "R1 C11 4 0.750 0.100 0.650 Jul 3, 2027 Jan 1, 2027",
      "R3 C13 5 0.900 0.300 0.600 Sep 2, 2027 Jan 1, 2027",
    ]
    expect not portal.inspector.open_tab("/condensers/{portal.id}").is_visible("Approve 3 tubes")

    tab.set_network(each(:ok, :lost_reply(1)))
    tab.click("Approve 3 tubes")
    wait(45s)
    expect portal.plugs(:approved) == [at(2, 12), at(4, 14), at(5, 15)]
    expect listed(tab, "plug_now").is_empty() and listed(tab, "left_over") == ["R1 C11", "R3 C13"]
  })
}

test "approving a left-over tube pushes another off the list" with scenarios, test_tabs {
  play(() => {
    portal = inspected()
    tab = portal.open_plan()
    tab.click("Select R3 C13")
    tab.click("Approve 1 ticked")
    expect listed(tab, "plug_now") == ["R5 C15", "R2 C12"]
    expect listed(tab, "left_over") == ["R4 C14", "R1 C11"]
    tab.click("Approve 2 tubes")
    expect portal.plugs(:approved) == [at(2, 12), at(3, 13), at(5, 15)]
  })
}

test "Approve is refused once if the list changed while the engineer was away"
    with scenarios, test_tabs {
  play(() => {
    portal = inspected()
    tab = portal.open_plan()
    tab.hide()
    portal.read([entry("2027-02-01", 9, 9, 0.3)])
    tab.show()
    tab.click("Approve 3 tubes")
    expect tab.has_text(css("body"), "this has changed since you opened it")
    expect portal.plugs(:approved).is_empty()
    tab.click("Approve 3 tubes")
    expect portal.plugs(:approved) == [at(2, 12), at(5, 15), at(9, 9)]
  })
}

test "nothing is approved after the shutdown has passed" with scenarios, test_tabs {
  play(() => {
    portal = inspected()
    portal.set_terms(Terms { ..usual_terms(), shutdown: day("2027-03-01") })
    approval = portal.approval([at(5, 15)])
    wait(16h)
    expect portal.engineer.send(approval) fails e
      and e.message.contains("That shutdown has passed.")
    tab = portal.open_plan()
    expect tab.has_text(css(".alert"), "The shutdown of Mar 1, 2027 has passed")
    expect listed(tab, "plug_now") == ["R5 C15", "R2 C12"] and not tab.is_visible("Approve 2 tubes")
    tab.click("Tubes")
    expect tab.has_text(css(".alert"), "tubes are only judged as of today")
    tab.click("Overview")
    expect tab.is_visible("The shutdown of Mar 1, 2027 has passed")
  })
}

test "the form shows what other terms would mean, and saves nothing until it's sent"
    with scenarios, test_tabs {
  play(() => {
    portal = inspected()
    portal.engineer.send(portal.approval([at(5, 15)]))
    tab = portal.open_plan()
    tab.click("Change shutdown and limits")
    expect tab.texts(css(".preview dd")) == ["0", "1", "2", "2", "3"]
    tab.type("Next shutdown", "2027-08-01")
    tab.type("Most tubes that may be plugged", "5")
    expect tab.texts(css(".preview dd")) == ["0", "1", "3", "0", "5"]
    tab.type("Most tubes that may be plugged", "0")
    expect tab.is_visible("More tubes than that are plugged or approved already.")
    tab.click("Save")
    expect tab.is_visible("The limit can't be below the 1 already plugged or approved.")
    expect portal.report().shortlist?.terms == usual_terms()
  })
}

test "a long list is in pages, and Approve takes every page of what's offered"
    with scenarios, test_tabs {
  play(() => {
    portal = bare_portal()
    var sheet = "row,column,wall"
    for n in 0..60 { sheet.add("\n{n / 20 + 1},{n % 20 + 1},0.{600 + n}") }
    portal.import_sheet(sheet, "2027-01-01")
    portal.set_terms(Terms { ..usual_terms(), plug_limit: 32 })
    tab = portal.open_plan()
    tab.click("Approve 32 tubes")
    expect portal.plugs(:approved).size == 32 and tab.is_visible("Left over (28)")
    expect listed(tab, "left_over")[0] == "R2 C13"
    tab.click("Next page")
    expect listed(tab, "left_over") == ["R3 C18", "R3 C19", "R3 C20"]
  })
}
