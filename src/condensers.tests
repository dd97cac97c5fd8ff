import test_tabs { css }
import server/scenarios
import ./helpers { bare_portal, unit_1, usual_terms }
import ./main { play }
import ./stations

test "an inspector adds a condenser and corrects it, and its engineer sees it"
    with scenarios, test_tabs {
  play(() => {
    portal = bare_portal()
    tab = portal.inspector.open_tab("/")
    tab.click("Add a condenser to Northfleet")
    tab.type("Name", "Unit 2")
    tab.type("Rows", "400")
    tab.type("Columns", "60")
    tab.type("Wall of a new tube (mm)", "0.7")
    tab.click("Add condenser")
    expect tab.is_visible("Enter a number from 1 to 300.")
    tab.type("Rows", "40")
    tab.click("Add condenser")
    expect tab.is_visible("Northfleet · 40 rows × 60 columns · 0.700 mm wall when new")

    tab.click("Edit condenser")
    tab.type("Columns", "50")
    tab.click("Save")
    theirs = portal.engineer.open_tab("/")
    expect theirs.texts(css(".card hgroup > *"))
      == ["Unit 1", "200 tubes, 0 read", "Unit 2", "2,000 tubes, 0 read"]
    expect not theirs.is_visible("Add a station")
    theirs.click("Unit 2")
    expect not theirs.is_visible("Edit condenser")
  })
}

test "a station can't add or edit a condenser, or see another station's" with scenarios {
  play(() => {
    portal = bare_portal()
    (ned, sue) = (copy portal.engineer, portal.add_southport().engineer)
    editing = Server.condensers.update(portal.id, Edit.of(unit_1, Design { ..unit_1, rows: 11 }))
    expect ned.send(editing) fails e and e.kind is :forbidden
    expect ned.send(Server.condensers.add(portal.station_id, unit_1)) fails e
      and e.kind is :forbidden
    expect sue.send(editing) fails e and e.kind is :not_found
    expect sue.send(Server.condensers.heading(portal.id)) fails e and e.kind is :not_found
  })
}

test "a condenser's name is only taken at its own station" with scenarios {
  play(() => {
    portal = bare_portal()
    expect portal.add_condenser(unit_1) fails e
      and e.message == "This station already has a condenser with that name."
    southport = portal.inspector.send(Server.stations.add("Southport"))
    _ = portal.inspector.send(Server.condensers.add(southport, unit_1))
  })
}

test "the firm can remove a condenser, but only while it has nothing on record"
    with scenarios, test_tabs {
  play(() => {
    portal = bare_portal()
    expect portal.engineer.send(Server.condensers.remove(portal.id)) fails e
      and e.kind is :forbidden
    spare = portal.add_condenser(Design { ..unit_1, name: "Spare" })
    tab = portal.inspector.open_tab("/condensers/{spare.id}")
    tab.click("Edit condenser")
    tab.click("remove it")
    expect tab.texts(css(".card h3")) == ["Unit 1"]

    portal.set_terms(usual_terms())
    expect portal.inspector.send(Server.condensers.remove(portal.id)) fails e
      and e.message.ends_with("so it can't be removed.")
  })
}

test "a condenser can't be changed so that its station's terms no longer fit" with scenarios {
  play(() => {
    portal = bare_portal()
    portal.set_terms(Terms { ..usual_terms(), plug_limit: 20 })
    for (design, reason) in [
      (
        Design { ..unit_1, new_wall: 0.7 },
        "The station's minimum is 0.700 mm, and a new tube's wall has to be above that.",
      ),
      (
        Design { ..unit_1, rows: 1, columns: 19 },
        "The station's limit is 20, which is more than these 19 tubes.",
      ),
    ] {
      editing = Server.condensers.update(portal.id, Edit.of(unit_1, design))
      expect portal.inspector.send(editing) fails e and e.message == reason
    }

    just_enough = Design { ..unit_1, rows: 1, new_wall: 0.701 }
    expect portal.inspector.send(Server.condensers.update(portal.id, Edit.of(unit_1, just_enough)))
      == just_enough
  })
}
