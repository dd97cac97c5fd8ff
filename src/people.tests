import test_tabs { css, open_tab }
import server/scenarios { TestClient, anonymous, checkpoint }
import ./account { mailed_code, signed_in }
import ./helpers { bare_portal }
import ./main { play }
import ./people
import ./reset
import ./roles { Role }
import ./stations

// Returns someone whom the admin has invited, and their account's id.
pub fn invited(name: Str, role: Role = :engineer, station_id: Text? = none) -> (TestClient, Text) {
  admin = signed_in("admin")
  accept(send_invitation(admin, name, name, station_id, role))
  (signed_in(name), id_of(admin, name))
}

// Returns the code in the link that's mailed to `mailbox` at example.com.
pub fn send_invitation(
  sender: TestClient,
  mailbox: Str,
  name: Str,
  station_id: Text?,
  role: Role = :engineer,
) -> Text {
  since = checkpoint()
  sender.send(Server.people.invite(name, "{mailbox}@example.com", role, station_id))
  mailed_code(mailbox, since)
}

pub fn accept(code: Str) {
  anonymous().send(Server.reset.set_password(code, "a-password"))
}

pub fn id_of(staff: TestClient, name: Str) -> Text {
  everyone = staff.send(Server.people.list())
  copy (everyone.first_where(it => it.email == "{name}@example.com") else panic("not listed")).id
}

test "an admin invites someone as staff, demotes them, and disables them"
    with scenarios, test_tabs {
  play(() => {
    (office, since) = (signed_in("admin").open_tab("/account"), checkpoint())
    office.click("People")
    office.click("Invite someone")
    office.type("Their name", "ann")
    office.type("Their email", "ann@example.com")
    office.type("Their role", "inspector")
    office.click("Invite")
    anonymous().send(Server.reset.set_password(mailed_code("ann", since), "a-password"))

    ann = signed_in("ann")
    expect ann.send(Server.people.list()).size == 2
    office.click("Change ann@example.com")
    office.click("Make engineer")
    expect ann.send(Server.people.list()) fails e and e.kind is :forbidden
    office.click("Change ann@example.com")
    office.click("Disable")
    expect ann.send(Server.people.list()) fails e and e.kind is :signed_out
  })
}

test "staff can't give a role, or change their equals or an admin" with scenarios {
  play(() => {
    ((ann, _), _) = (invited("ann", :inspector), invited("bo", :inspector))
    inviting = Server.people.invite("cy", "cy@example.com", :inspector, none)
    expect ann.send(inviting) fails e and e.kind is :forbidden
    for person in ann.send(Server.people.list()) {
      expect ann.send(Server.people.set_disabled(person.id, true)) fails e and e.kind is :forbidden
    }
  })
}

test "an admin can disable another, even the first, but not themselves" with scenarios {
  play(() => {
    ((ann, ann_id), first) = (invited("ann", :admin), signed_in("admin"))
    ann.send(Server.people.set_disabled(id_of(ann, "admin"), true))
    expect first.send(Server.people.list()) fails e and e.kind is :signed_out
    expect ann.send(Server.people.set_disabled(ann_id, true)) fails e and e.kind is :forbidden
  })
}

test "an inspector invites an engineer to one station, and moves them to another"
    with scenarios, test_tabs {
  play(() => {
    portal = bare_portal()
    _ = portal.add_southport()
    (office, since) = (portal.inspector.open_tab("/people"), checkpoint())
    office.click("Invite someone")
    office.type("Their name", "Al")
    office.type("Their email", "al@example.com")
    office.type("Their station", "Southport")
    office.click("Invite")
    anonymous().send(Server.reset.set_password(mailed_code("al", since), "a-password"))
    expect station_names(signed_in("al")) == ["Southport"]

    office.click("Change al@example.com")
    office.click("Choose their station")
    office.type("Their station", "Northfleet")
    office.click("Move")
    expect station_names(signed_in("al")) == ["Northfleet"]
    expect office.has_text(css("tr", showing: "al@example.com"), "Northfleet")
  })
}

test "an engineer can't move themselves, and loses their station on joining the firm"
    with scenarios {
  play(() => {
    (portal, admin) = (bare_portal(), signed_in("admin"))
    ned_id = id_of(admin, "ned")
    moving = Server.people.set_station(ned_id, portal.station_id)
    expect portal.engineer.send(moving) fails e and e.kind is :forbidden

    admin.send(Server.people.set_role(ned_id, :inspector))
    expect admin.send(moving) fails e and e.message == "Only an engineer has a station."
    admin.send(Server.people.set_role(ned_id, :engineer))
    expect station_names(signed_in("ned")).is_empty()
  })
}

fn station_names(person: TestClient) -> List<Text> {
  person.send(Server.stations.list()).map(station => station.name)
}
