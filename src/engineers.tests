import test_tabs { css }
import server/scenarios { TestClient, anonymous }
import server/two_worlds
import ./account { signed_in }
import ./helpers { bare_portal }
import ./main { play }
import ./people { accept, id_of, invited, send_invitation }

fn addresses(asker: TestClient) -> List<Text> {
  asker.send(Server.engineers.list()).map(it => it.email).sorted()
}

test "a station sees a namesake among its engineers, until they're moved away"
    with scenarios, test_tabs {
  play(() => {
    north = bare_portal()
    south = north.add_southport()
    accept(send_invitation(north.inspector, "ivy2", "ned", north.station_id))
    tab = north.engineer.open_tab("/")
    tab.click("Engineers")
    expect tab.texts(css("tbody tr")).sorted()
      == ["ned ivy2@example.com Active", "ned ned@example.com Active"]
    expect tab.count(css("tbody :is(a, button, input, select)")) == 0
    expect addresses(south.engineer) == ["sue@example.com"]

    north.inspector.send(
      Server.people.set_station(id_of(north.inspector, "ivy2"), south.station_id)
    )
    tab.reload()
    expect tab.texts(css("tbody tr")) == ["ned ned@example.com Active"]
    expect addresses(south.engineer) == ["ivy2@example.com", "sue@example.com"]
  })
}

test "each engineer is shown as invited, active or disabled, until they're no longer one"
    with scenarios, test_tabs {
  play(() => {
    (portal, admin) = (bare_portal(), signed_in("admin"))
    for name in ["al", "bo", "cy", "di", "ed"] {
      code = send_invitation(portal.inspector, name, name, portal.station_id)
      if name is "bo" | "di" { accept(code) }
    }

    admin.send(Server.people.set_disabled(id_of(admin, "bo"), true))
    admin.send(Server.people.set_disabled(id_of(admin, "cy"), true))
    admin.send(Server.people.set_role(id_of(admin, "di"), :inspector))
    admin.send(Server.people.withdraw(id_of(admin, "ed")))
    expect portal.engineer.open_tab("/engineers").texts(css("tbody tr")) == [
      "al al@example.com Invited",
      "bo bo@example.com Disabled",
      "cy cy@example.com Disabled",
      "ned ned@example.com Active",
    ]
  })
}

test "people who have no station aren't each other's colleagues" with scenarios, test_tabs {
  play(() => {
    (portal, (al, _), _) = (bare_portal(), invited("al"), invited("bo"))
    expect addresses(al).is_empty() and addresses(portal.inspector).is_empty()
    expect al.open_tab("/engineers").is_visible("You don't belong to a station.")
  })
}

test "an engineer can't tell who another station's engineers are" with scenarios {
  set_time_limit(5m)
  two_worlds.run(play, worlds => {
    north = bare_portal()

    // Al has no password, or the test would have Sue sign in with it.
    _ = send_invitation(north.inspector, "al", "Al", north.station_id)
    (sue, al_id) = (north.add_southport().engineer, id_of(north.inspector, "al"))
    _ = worlds.secretly(owner: north.engineer, outsiders: [sue, anonymous()], () => {
      north.inspector.send(Server.people.set_disabled(al_id, true))
      north.inspector.post_call(
        Server.people.invite("Bo", "bo@example.com", :engineer, north.station_id)
      )
    })
  })
}
