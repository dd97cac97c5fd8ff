import tasks
import server/scenarios { kill, start }
import ../share/wear { day }
import ./helpers { at, bare_portal, entry, inspected, usual_terms }
import ./main { play }
import ./readings
import ./history

test "terms that can't be right are refused, with the reason" with scenarios {
  play(() => {
    portal = bare_portal()
    for (terms, reason) in [
      (Terms { ..usual_terms(), shutdown: day("2027-02-28") }, "That date has already passed."),
      (Terms { ..usual_terms(), shutdown: day("2037-03-02") }, "Choose a date within ten years."),
      (Terms { ..usual_terms(), minimum: 1.2 }, "A new tube's wall is only 1.200 mm."),
      (Terms { ..usual_terms(), plug_limit: 201 }, "There are only 200 tubes."),
    ] {
      expect portal.set_terms(terms) fails e and e.message == reason
    }

    portal.set_terms(Terms { shutdown: day("2027-03-01"), minimum: 1.199, plug_limit: 200 })
  })
}

test "only the station's own engineer sets its terms, and not over a colleague's" with scenarios {
  play(() => {
    portal = bare_portal()
    setting = Server.planning.set_terms(portal.id, Edit.of(none, some(usual_terms())))
    expect portal.inspector.send(setting) fails e and e.kind is :forbidden
    expect portal.add_southport().engineer.send(setting) fails e and e.kind is :not_found
    portal.set_terms(Terms { ..usual_terms(), plug_limit: 9 })
    expect portal.engineer.send(setting) fails e and e.code == "changed_elsewhere"
  })
}

test "only the station's engineer approves, and only tubes at risk that fit the limit"
    with scenarios {
  play(() => {
    portal = inspected()
    expect portal.inspector.send(portal.approval([at(5, 15)])) fails e and e.kind is :forbidden
    expect portal.add_southport().engineer.send(portal.approval([at(5, 15)])) fails e
      and e.kind is :not_found
    expect portal.engineer.send(portal.approval([])) fails e
      and e.message == "Choose at least one tube."
    expect portal.engineer.send(portal.approval([at(5, 15), at(6, 16)])) fails e
      and e.message == "R6 C16 isn't on the list of tubes at risk."
    expect portal.engineer.send(portal.approval([
      at(1, 11), at(2, 12), at(3, 13), at(4, 14),
    ])) fails e and e.message == "That would make 4 plugged or approved, and the limit is 3."
    expect portal.plugs(:approved).is_empty()

    portal.engineer.send(portal.approval([at(3, 13), at(5, 15)]))
    expect portal.set_terms(Terms { ..usual_terms(), plug_limit: 1 }) fails e
      and e.message == "The limit can't be below the 2 already plugged or approved."
    kill()
    start([])
    expect portal.plugs(:approved) == [at(3, 13), at(5, 15)]
  })
}

test "approvals and a lower limit that are sent at once never pass the limit" with scenarios {
  play(() => {
    simulate(only: [], () => {
      portal = inspected()
      lower = Edit.of(some(usual_terms()), some(Terms { ..usual_terms(), plug_limit: 1 }))
      pairs = [portal.approval([at(1, 11), at(2, 12)]), portal.approval([at(3, 13), at(4, 14)])]
      replies = tasks.map_index(3, i => {
        if i < 2 { return portal.engineer.post_call(pairs[i]) }
        portal.engineer.post_call(Server.planning.set_terms(portal.id, lower))
      })

      expect replies.count(reply => reply.status() < 300) == 1
      expect portal.plugs(:approved).size == if replies[2].status() < 300 { 0 } else { 2 }
    })
  })
}

test "an approval that races a new reading only counts if it came first" with scenarios {
  play(() => {
    portal = inspected()
    (approval, urgent) = (portal.approval([at(5, 15)]), entry("2027-02-01", 9, 9, 0.3))
    (approving, reading) = simulate(
      only: [],
      () => tasks.all(
        () => portal.engineer.post_call(approval),
        () => portal.inspector.post_call(Server.readings.add(portal.id, urgent)),
      ),
    )

    events = portal.engineer.send(Server.history.events(portal.id, none))
    expect reading.status() < 300 and events[0].change == :entered(urgent)
    if approving.status() < 300 {
      expect events[1].change == :approved([at(5, 15)]) and portal.plugs(:approved) == [at(5, 15)]
    } else {
      expect approving.contains("changed_elsewhere") and portal.plugs(:approved).is_empty()
    }
  })
}

test "a list that new readings or terms have changed isn't approved" with scenarios {
  play(() => {
    portal = inspected()
    stale = portal.approval([at(5, 15)])
    if each(true, false) {
      portal.read([entry("2027-02-01", 9, 9, 0.3)])
    } else {
      portal.set_terms(Terms { ..usual_terms(), minimum: 0.695 })
    }

    expect portal.engineer.send(stale) fails e and e.code == "changed_elsewhere"
    expect portal.plugs(:approved).is_empty()
  })
}
