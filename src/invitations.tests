// What becomes of an invitation when its sender loses their rights.
import server/scenarios { anonymous }
import ./account { signed_in }
import ./helpers { set_up }
import ./main { play }
import ./people { accept, id_of, send_invitation }
import ./stations

test "an unused invitation goes when its last sender is disabled or demoted" with scenarios {
  play(() => {
    (portal, admin) = (set_up(), signed_in("admin"))
    codes = ["a", "b", "c"].map(it => send_invitation(portal.ivy, it, it, portal.station_id))
    accept(codes[0])
    newer_code = send_invitation(admin, "c", "c", portal.station_id)

    ivy_id = id_of(admin, "ivy")
    (removal, undoing) = each(
      (Server.people.set_disabled(ivy_id, true), Server.people.set_disabled(ivy_id, false)),
      (Server.people.set_role(ivy_id, :engineer), Server.people.set_role(ivy_id, :inspector)),
    )
    admin.send(removal)
    expect accept(codes[1]) fails e and e.kind is :invalid
    admin.send(undoing)
    expect accept(codes[1]) fails e and e.kind is :invalid

    accept(newer_code)
    accept(send_invitation(admin, "b", "b", portal.station_id))
    for name in ["a", "b", "c"] {
      expect signed_in(name).send(Server.stations.list()).map(it => it.name) == ["Northfleet"]
    }
  })
}
