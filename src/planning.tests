import test_tabs { css }
import server/scenarios
import ../share/wear { day }
import ./helpers { set_up, usual_terms }
import ./main { play }

test "terms that can't be right are refused, with the reason" with scenarios {
  play(() => {
    portal = set_up()
    for (terms, reason) in [
      (Terms { ..usual_terms(), shutdown: day("2027-02-28") }, "That date has already passed."),
      (Terms { ..usual_terms(), shutdown: day("2037-03-02") }, "Choose a date within ten years."),
      (Terms { ..usual_terms(), minimum: 1.2 }, "A new tube's wall is only 1.200 mm."),
      (Terms { ..usual_terms(), plug_limit: 201 }, "There are only 200 tubes."),
    ] {
      expect portal.set_terms(terms) fails e and e.message == reason
    }

    portal.set_terms(Terms { shutdown: day("2027-03-01"), minimum: 1.199, plug_limit: 200 })
  })
}

test "only the station's own engineer sets its terms, and not over a colleague's" with scenarios {
  play(() => {
    portal = set_up()
    setting = Server.planning.set_terms(portal.id, Edit.of(none, some(usual_terms())))
    expect portal.ivy.send(setting) fails e and e.kind is :forbidden
    expect portal.outsider().send(setting) fails e and e.kind is :not_found
    portal.set_terms(Terms { ..usual_terms(), plug_limit: 9 })
    expect portal.ned.send(setting) fails e and e.code == "changed_elsewhere"
  })
}

// ## Through the page

test "the engineer sets the terms, which the firm can only see" with scenarios, test_tabs {
  play(() => {
    portal = set_up()
    tab = portal.ned.open_tab("/condensers/{portal.id}")
    tab.click("Set shutdown and limits")
    tab.type("Next shutdown", "2026-03-01")
    tab.type("Minimum wall (mm)", "0.7")
    tab.type("Most tubes that may be plugged", "4")
    tab.click("Save")
    expect tab.is_visible("That date has already passed.")
    tab.type("Next shutdown", "2028-01-01")
    tab.click("Save")

    theirs = portal.ivy.open_tab("/condensers/{portal.id}")
    expect theirs.texts(css(".terms dd")) == ["Jan 1, 2028", "0.700 mm", "4 tubes"]
    expect tab.is_visible("Change shutdown and limits")
    expect not theirs.is_visible("Change shutdown and limits")
  })
}
