import calls { Edit, Seen }
import test_tabs { css }
import server/scenarios { becomes_true }
import ../share/terms { Terms }
import ./account { signed_in }
import ./helpers { Portal, at, bare_portal, entry, usual_terms }
import ./main { play }
import ./people { accept, id_of, send_invitation }
import ./plugs
import ./readings
import ./roles { Role }
import ./stations

test "the history says who made each change, and leaves out what changed nothing"
    with scenarios, test_tabs {
  play(() => {
    portal = bare_portal()
    (ivy, ned, id) = (copy portal.inspector, copy portal.engineer, copy portal.id)
    first = entry("2027-01-01", 1, 2, 0.9)
    portal.read([first, first])
    for _ in 0..2 {
      _ = ivy.send(
        Server.readings.add_sheet(id, "row,col,wall\n1,2,0.9\n3,4,0.5\n5,6,0.4", first.date)
      )
      portal.set_terms(usual_terms())
    }

    _ = ivy.send(Server.readings.correct(id, at(1, 2), first.date, Edit.of(0.9, 0.8)))
    ivy.send(Server.readings.remove(id, Seen.of([entry("2027-01-01", 1, 2, 0.8)])))
    ned.send(portal.approval([at(5, 6), at(3, 4)]))
    ned.send(Server.plugs.release(id, :approved, [at(3, 4)]))
    ned.send(Server.plugs.finish(id, [at(5, 6)]))
    ned.send(Server.plugs.release(id, :plugged, [at(5, 6)]))

    expect ned.open_tab("/condensers/{id}/history").texts(css(".history li > div")) == [
      "ned (ned@example.com) took back the plugging of 1 tube R5 C6",
      "ned (ned@example.com) recorded the plugging of 1 tube R5 C6",
      "ned (ned@example.com) withdrew the approval of 1 tube R3 C4",
      "ned (ned@example.com) approved 2 tubes R3 C4 · R5 C6",
      "ivy (ivy@example.com) removed 1 reading R1 C2: 0.800 mm on Jan 1, 2027",
      "ivy (ivy@example.com) corrected a reading of 0.900 mm R1 C2: 0.800 mm on Jan 1, 2027",
      "ned (ned@example.com) set the shutdown and limits Shutdown Jan 1, 2028 · minimum 0.700 mm · limit 3",
      "ivy (ivy@example.com) imported 2 readings",
      "ivy (ivy@example.com) entered a reading R1 C2: 0.900 mm on Jan 1, 2027",
    ]
  })
}

test "an open history follows other people's changes" with scenarios, test_tabs {
  play(() => {
    portal = bare_portal()
    tab = portal.engineer.open_tab("/condensers/{portal.id}/history")
    portal.read([entry("2027-01-01", 1, 1, 1.0)])
    expect becomes_true(15s, () => tab.count(css(".history li")) == 1)
  })
}

test "the second page starts where the first one ends" with scenarios, test_tabs {
  play(() => {
    portal = bare_portal()
    for n in 0..31 {
      portal.read([entry("2027-01-01", n % 10 + 1, n / 10 + 1, 1.0)])
    }

    tab = portal.engineer.open_tab("/condensers/{portal.id}/history")
    expect tab.count(css(".history li")) == 30
    tab.click("Older")
    expect tab.texts(css(".history small")) == ["R1 C1: 1.000 mm on Jan 1, 2027"]
    expect not tab.is_visible("Older")
  })
}

test "a reading that's named twice isn't recorded as two removals" with scenarios {
  play(() => {
    (portal, first) = (bare_portal(), entry("2027-01-01", 1, 2, 0.9))
    portal.read([first])
    expect portal.inspector.send(Server.readings.remove(portal.id, Seen.of([first, first]))) fails e
      and e.code == "changed_elsewhere"
    expect portal.engineer.send(Server.history.events(portal.id, none)).map(event => event.change)
      == [:entered(first)]
  })
}

// An entry saves an account's id, and the rest is looked up when it's shown.
test "the firm can't change the name or the address on an entry, or take them off" with scenarios {
  play(() => {
    portal = bare_portal()
    portal.set_terms(usual_terms())
    ned = portal.inspector.send(Server.people.list()).first_where(it => it.name == "ned") else never
    renaming = Server.people.invite("Someone else", ned.email, :engineer, portal.station_id)
    expect portal.inspector.send(renaming) fails e and e.code == "taken"
    expect portal.inspector.send(Server.people.withdraw(ned.id)) fails e and e.code == "in_use"
    portal.inspector.send(Server.people.set_disabled(ned.id, true))
    shown = portal.inspector.send(Server.history.events(portal.id, none))[0]
    expect shown.who == "ned" and shown.email == "ned@example.com"
  })
}

test "an entry has a namesake's own address, even once they've been moved away"
    with scenarios, test_tabs {
  play(() => {
    north = bare_portal()
    south = north.add_southport()
    accept(send_invitation(north.inspector, "ivy2", "ned", north.station_id))
    Portal { ..north, engineer: signed_in("ivy2") }.set_terms(usual_terms())
    tab = north.engineer.open_tab("/condensers/{north.id}/history")
    expect tab.texts(css(".what")) == ["ned (ivy2@example.com) set the shutdown and limits"]

    north.inspector.send(
      Server.people.set_station(id_of(north.inspector, "ivy2"), south.station_id)
    )
    tab.reload()
    expect tab.texts(css(".what")) == ["ned (ivy2@example.com) set the shutdown and limits"]
  })
}

// What becomes of an account once it has made its entry.
type Fate = stays | moved | disabled | promoted
data Author { is_inspector: Bool, fate: Fate }
type Authors = List<Author> where it.size <= 4

test "each entry shows its account's address, though all share a name, whatever becomes of it" (
  authors: Authors,
) with scenarios, test_tabs {
  set_time_limit(2m)
  play(() => {
    (north, admin) = (bare_portal(), signed_in("admin"))
    south_id = admin.send(Server.stations.add("Southport"))
    north.set_terms(usual_terms())
    var expected: List<Text> = ["ned (ned@example.com)"]
    for i, author in authors {
      mailbox: Text = "person{i}"
      role = if author.is_inspector { Role.inspector } else { Role.engineer }
      accept(send_invitation(admin, mailbox, "ned", north.station_id, role))
      acting = Portal { ..north, inspector: signed_in(mailbox), engineer: signed_in(mailbox) }
      if author.is_inspector {
        acting.read([entry("2027-01-01", 1, i + 1, 1.0)])
      } else {
        acting.set_terms(Terms { ..usual_terms(), plug_limit: 10 + i })
      }

      expected.insert(0, "ned ({mailbox}@example.com)")
      id = id_of(admin, mailbox)
      match author.fate {
        :stays => {}
        :moved => {
          admin.send(Server.people.set_role(id, :engineer))
          admin.send(Server.people.set_station(id, south_id))
        }
        :disabled => admin.send(Server.people.set_disabled(id, true))
        :promoted => admin.send(Server.people.set_role(id, :admin))
      }
    }

    shown = north.engineer.open_tab("/condensers/{north.id}/history").texts(css(".what"))
    expect shown.map(line => line.words().list()[..2].join(" ")) == expected
  })
}
