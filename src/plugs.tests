import calls { Edit }
import test_tabs { BrowserTab, css }
import server/scenarios
import ../share/condenser { Design }
import ./condensers
import ./helpers { at, inspected, set_up, unit_1 }
import ./main { play }

test "recorded plugs have to fit the condenser and the limit" with scenarios {
  play(() => {
    portal = inspected()
    portal.ned.send(portal.approval([at(5, 15), at(2, 12)]))
    expect portal.ned.send(Server.plugs.record(portal.id, [at(11, 1)])) fails e
      and e.message == "R11 C1 is outside this condenser."
    expect portal.ned.send(Server.plugs.record(portal.id, [at(10, 1), at(10, 2)])) fails e
      and e.message == "That would make 4 plugged or approved, and the limit is 3."

    portal.ned.send(Server.plugs.record(portal.id, [at(10, 1), at(5, 15)]))
    expect portal.plugs(:plugged) == [at(5, 15), at(10, 1)]
      and portal.plugs(:approved) == [at(2, 12)]
    shrinking = Server.condensers.update(portal.id, Edit.of(unit_1, Design { ..unit_1, rows: 9 }))
    expect portal.ivy.send(shrinking) fails e and e.message.starts_with("R10 C1 is on record")
  })
}

test "no plug is recorded before there's a limit" with scenarios {
  play(() => {
    portal = set_up()
    expect portal.ned.send(Server.plugs.record(portal.id, [at(1, 1)])) fails e
      and e.message == "Set the shutdown date, the minimum wall and the plug limit first."
  })
}

test "an old screen can't withdraw a plugged tube, or plug a withdrawn one" with scenarios {
  play(() => {
    portal = inspected()
    portal.ned.send(portal.approval([at(5, 15), at(2, 12)]))
    portal.ned.send(Server.plugs.finish(portal.id, [at(5, 15)]))
    portal.ned.send(Server.plugs.release(portal.id, :approved, [at(2, 12)]))
    expect portal.ned.send(Server.plugs.release(portal.id, :approved, [at(5, 15)])) fails e
      and e.message == "R5 C15 is no longer listed as approved, so nothing was changed."
    expect portal.ned.send(Server.plugs.finish(portal.id, [at(2, 12)])) fails e
      and e.kind is :invalid
    expect portal.plugs(:plugged) == [at(5, 15)] and portal.plugs(:approved).is_empty()
  })
}

test "neither the firm nor another station can touch a station's plugs" with scenarios {
  play(() => {
    portal = inspected()
    portal.ned.send(portal.approval([at(5, 15)]))
    sue = portal.outsider()
    for call in [
      Server.plugs.finish(portal.id, [at(5, 15)]),
      Server.plugs.record(portal.id, [at(1, 1)]),
      Server.plugs.release(portal.id, :approved, [at(5, 15)]),
    ] {
      expect portal.ivy.send(call) fails e and e.kind is :forbidden
      expect sue.send(call) fails e and e.kind is :not_found
    }
  })
}

// ## Through the page

fn listed(tab: BrowserTab, stage: Literal) -> List<Text> { tab.texts(css(".list-{stage} tbody a")) }

test "the engineer marks, withdraws, records and takes back plugs" with scenarios, test_tabs {
  play(() => {
    portal = inspected()
    portal.ned.send(portal.approval([at(5, 15), at(2, 12), at(4, 14)]))
    tab = portal.ned.open_tab("/condensers/{portal.id}/plugs")
    expect listed(tab, "approved") == ["R2 C12", "R4 C14", "R5 C15"]
    tab.click("Select R5 C15")
    tab.click("Mark ticked as plugged")
    tab.click("Select R4 C14")
    tab.click("Withdraw ticked")
    tab.click("Yes")

    tab.click("Record other plugs")
    tab.type("Row and column, one tube to a line", "1, 2\n3")
    tab.click("Record as plugged")
    expect tab.is_visible("Line 2 isn't a row and a column.")
    tab.type("Row and column, one tube to a line", "R1 C2\n")
    tab.click("Record as plugged")
    expect listed(tab, "approved") == ["R2 C12"] and listed(tab, "plugged") == ["R1 C2", "R5 C15"]

    tab.click("Select R1 C2")
    tab.click("Take back ticked")
    tab.click("Yes")
    theirs = portal.ivy.open_tab("/condensers/{portal.id}/plugs")
    expect theirs.texts(css("section h2")) == ["Approved (1)", "Plugged (1)"]
    expect theirs.texts(css("section header button")) == ["Download", "Print"]
  })
}

test "the crew's download has just the approved tubes" with scenarios, test_tabs {
  play(() => {
    portal = inspected()
    portal.ned.send(portal.approval([at(5, 15), at(3, 13)]))
    portal.ned.send(Server.plugs.record(portal.id, [at(2, 12)]))
    tab = portal.ned.open_tab("/condensers/{portal.id}/plugs")
    tab.click("Download")
    expect tab.downloads()[0].name == "Unit 1 tubes to plug.csv"
    expect tab.downloads()[0].text().lines()[1..] == [
      "3,13,Approved,2,2027-01-01,0.900,0.300,0.600,2027-09-02",
      "5,15,Approved,1,2027-01-01,0.600,,,Already",
    ]
  })
}
