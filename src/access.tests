import calls { Edit, Seen }
import server/access_test { Customer }
import server/request_search
import server/scenarios { anonymous }
import server/two_worlds
import ../share/terms { Terms }
import ../share/wear { day }
import ./account { signed_in }
import ./helpers { Portal, at, bare_portal, entry, inspected, unit_1, usual_terms }
import ./main { play }
import ./people { invited }
import ./stations
import ./condensers
import ./readings
import ./plugs
import ./planning
import ./reports
import ./replacements

// This fails if a user can see or change what's another's, or use what's only for staff. It finds
// each export by itself.
test "each route keeps users apart" with scenarios {
  set_time_limit(5m)
  access_test.run(play, set_up_users, [
    :shared("/_calls/account/join"),
    :shared("/_calls/reset/*"),
  ])
}

// The test above lets a `:shared` route send anything. This one plays a scene twice, changing only
// a secret, and fails if any route then sends an outsider something different.
test "only staff can tell what a member's email address is" with scenarios {
  set_time_limit(5m)
  two_worlds.run(play, worlds => {
    (admin, (bo, _)) = (signed_in("admin"), invited("bo"))
    _ = worlds.secretly_either(
      owner: admin,
      outsiders: [bo, anonymous()],
      () => admin.post_call(Server.people.invite("Ann", "ann@example.com", :engineer, none)),
      () => admin.post_call(Server.people.invite("Ann", "amy@example.com", :engineer, none)),
    )
  })
}

test "another station can't tell what a condenser's readings, terms or plugs are" with scenarios {
  set_time_limit(5m)
  two_worlds.run(play, worlds => {
    portal = inspected()
    sue = portal.add_southport().engineer
    _ = worlds.secretly(owner: portal.engineer, outsiders: [sue, anonymous()], () => {
      portal.read([entry("2027-02-01", 9, 9, 0.3)])
      portal.replace(at(9, 9), "2027-01-15")
      portal.set_probe_error(0.02)
      portal.set_terms(Terms { ..usual_terms(), plug_limit: 5 })
      portal.engineer.post_call(portal.approval([at(9, 9)]))
    })

    expect sue.send(Server.reports.tube(portal.id, 9, 9)) fails e and e.kind is :not_found

    // These take more than the test can make up, so Sue guesses at them here.
    guess = Edit.of(some(usual_terms()), some(usual_terms()))
    expect sue.send(Server.planning.set_terms(portal.id, guess)) fails e and e.kind is :not_found
    expect sue.send(Server.condensers.update(portal.id, Edit.of(unit_1, unit_1))) fails e
      and e.kind is :not_found
  })
}

// Sue's own condenser has records here, so a count or a list that strays past it would show.
test "nothing at another station changes what an engineer is told about their own" with scenarios {
  set_time_limit(5m)
  two_worlds.run(play, worlds => {
    north = bare_portal()
    south = north.add_southport()
    south.read([entry("2027-01-01", 1, 1, 0.5)])
    south.replace(at(1, 1), "2026-06-01")
    south.set_terms(usual_terms())
    _ = worlds.secretly(owner: north.engineer, outsiders: [copy south.engineer], () => {
      _ = north.add_condenser(Design { ..unit_1, name: "Spare" })
      north.read([entry("2026-01-01", 1, 1, 0.9), entry("2027-01-01", 1, 2, 0.3)])
      north.replace(at(1, 1), "2027-02-01")
      north.set_probe_error(0.02)
      north.set_terms(Terms { ..usual_terms(), plug_limit: 5 })
      north.engineer.post_call(Server.plugs.record(north.id, [at(1, 1)]))
    })

    guess = Server.replacements.remove(north.id, at(1, 1), Seen.of(day("2027-02-01")))
    expect south.engineer.send(guess) fails e and e.kind is :not_found
    _ = south.engineer.send(Server.reports.tube(south.id, 1, 1))
    south.engineer.send(south.approval([at(1, 1)]))
    south.set_terms(Terms { ..usual_terms(), plug_limit: 1 })
  })
}

// This sends generated requests, and fails if one breaks a rule, panics or gets a 500.
test "no request breaks a rule" (seed: request_search.Seed) with scenarios {
  set_time_limit(10m)
  request_search.run(play, seed, set_up_users)
}

const only_for_firm: List<Text> = [
  "/_calls/people/*",
  "/_calls/stations/add",
  "/_calls/stations/rename",
  "/_calls/condensers/add",
  "/_calls/condensers/remove",
  "/_calls/condensers/set_probe_error",
  "/_calls/condensers/update",
  "/_calls/readings/add",
  "/_calls/readings/add_sheet",
  "/_calls/readings/correct",
  "/_calls/readings/remove",
  "/_calls/replacements/*",
]

// List what a lower role may use after `except`, so that a route that's added later is refused too.
const only_for_admins = """
  /_calls/people/* except /_calls/people/list /_calls/people/invite /_calls/people/withdraw
  /_calls/people/set_disabled /_calls/people/set_station
  """

// This is called for each of two users, on one server. If the test can't make an export work, it
// prints a line to add here, and a release waits for that.
fn set_up_users(name: Str) -> Customer {
  (signed_out, admin) = (invited("old-{name}").0, signed_in("admin"))
  station_id = admin.send(Server.stations.add("{name} station"))
  id = admin.send(Server.condensers.add(station_id, Design { ..unit_1, name: "{name} unit" }))
  (engineer, _) = invited(name, :engineer, station_id)
  expect signed_out.post("/_calls/sign_out", "").status() == 204
  ((clerk, _), (leaver, leaver_id)) =
    (invited("clerk-{name}", :inspector), invited("left-{name}", :engineer, station_id))
  portal = Portal { inspector: admin, engineer, station_id, id }
  portal.read([entry("2027-01-01", 1, 1, 0.5), entry("2027-01-01", 1, 2, 0.5)])
  portal.import_sheet("row,column,wall,date\n2,2,1,2027-01-01")
  mistake = entry("2027-01-01", 2, 2, 0.9)
  _ = admin.send(Server.readings.correct(id, at(2, 2), mistake.date, Edit.of(1.0, mistake.wall)))
  admin.send(Server.readings.remove(id, Seen.of([mistake])))
  for column in [1, 2] { portal.replace(at(1, column), "2026-01-01") }
  portal.remove_replacement(at(1, 2))
  portal.set_probe_error(0.02)
  portal.set_terms(usual_terms())
  engineer.send(portal.approval([at(1, 1)]))
  engineer.send(Server.plugs.record(id, [at(3, 3), at(3, 4)]))
  engineer.send(Server.plugs.release(id, :plugged, [at(3, 4)]))
  Customer {
    people: [engineer],
    staff: [copy admin, copy clerk],  // They may see every user's data.
    staff_only: only_for_firm,
    refused: [
      (signed_out, "/_calls/account/me"),
      (copy clerk, only_for_admins),
      (clerk, "/_calls/planning/* /_calls/plugs/*"),
    ],
    leavers: [(leaver, admin.new_call(Server.people.set_disabled(leaver_id, true)))],
  }
}
