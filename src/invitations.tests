// What becomes of an invitation when its sender loses their rights.
import tasks
import server/scenarios { TestClient, anonymous, kill, start, wait }
import ./account { signed_in }
import ./helpers { bare_portal }
import ./main { play }
import ./people { accept, id_of, invited, send_invitation }
import ./roles { Role }
import ./stations
import ./reset

test "an unused invitation goes when its last sender is disabled or demoted" with scenarios {
  play(() => {
    (portal, admin) = (bare_portal(), signed_in("admin"))
    codes = ["a", "b", "c"].map(it => send_invitation(portal.inspector, it, it, portal.station_id))
    accept(codes[0])
    newer_code = send_invitation(admin, "c", "c", portal.station_id)

    ivy_id = id_of(admin, "ivy")
    (removal, undoing) = each(
      (Server.people.set_disabled(ivy_id, true), Server.people.set_disabled(ivy_id, false)),
      (Server.people.set_role(ivy_id, :engineer), Server.people.set_role(ivy_id, :inspector)),
    )
    admin.send(removal)
    expect accept(codes[1]) fails e and e.kind is :invalid
    admin.send(undoing)
    expect accept(codes[1]) fails e and e.kind is :invalid

    accept(newer_code)
    accept(send_invitation(admin, "b", "b", portal.station_id))
    for name in ["a", "b", "c"] {
      expect signed_in(name).send(Server.stations.list()).map(it => it.name) == ["Northfleet"]
    }
  })
}

test "an invitation goes with its sender, whatever its role, and even if it's disabled"
    with scenarios {
  play(() => {
    ((ada, ada_id), admin) = (invited("ada", :admin), signed_in("admin"))
    code = send_invitation(ada, "bo", "bo", none, each(Role.all))
    if each(false, true) {
      admin.send(Server.people.set_disabled(id_of(admin, "bo"), true))
    }

    admin.send(
      each(Server.people.set_disabled(ada_id, true), Server.people.set_role(ada_id, :inspector))
    )
    expect accept(code) fails e and e.kind is :invalid
    expect admin.send(Server.people.list()).map(it => it.name).sorted() == ["Admin", "ada"]
  })
}

test "no invitation is left unused if it's sent or accepted just as its sender is disabled"
    with scenarios {
  play(() => {
    ((ivy, ivy_id), admin) = (invited("ivy", :inspector), signed_in("admin"))
    code = send_invitation(ivy, "a", "a", none)
    delay = each(0ms, 2ms, 20ms, 1s)
    replies = tasks.map_index(3, i => match i {
      0 => {
        wait(delay)
        admin.post_call(Server.people.set_disabled(ivy_id, true))
      }
      1 => anonymous().post_call(Server.reset.set_password(code, "a-password"))
      else => ivy.post_call(Server.people.invite("b", "b@example.com", :engineer, none))
    })

    everyone = admin.send(Server.people.list())
    expect replies[0].status() < 300 and not everyone.any(it => it.is_invited)
    expect everyone.any(it => it.name == "a") == (replies[1].status() < 300)
  })
}

// ## A model of the invitations
// There are two senders and four guests, who are known by their numbers.

type Sender = Int where 0 <= it <= 1
type Guest = Int where 0 <= it <= 3

type Step =
  | invite(Sender, Guest)
  | accept(Guest)
  | withdraw(Guest)
  | set_disabled(Sender, Bool)
  | set_role(Sender, Role)
  | crash

type Steps = List<Step> where it.size <= 12

data Account { id: Text, role: Role, is_disabled: Bool = false }

// `unused` has the last sender of each invitation that should still work, and `codes` has the last
// link that each guest got.
data Office {
  admin: TestClient,
  senders: List<Account>,
  unused: Map<Int, Int> = Map(),
  accepted: Set<Int> = Set(),
  codes: Map<Int, Text> = Map(),
}

fn Office.take_step(edit self, step: Step) {
  match step {
    :invite(sender, guest) => {
      account = @senders[sender]
      if account.is_disabled or account.role is :engineer or @accepted.has(guest) { return }
      @codes[guest] = send_invitation(signed_in("sender{sender}"), "guest{guest}", "Guest", none)
      @unused[guest] = sender
    }
    :accept(guest) => {
      code = @codes.get(guest) else return
      if @unused.swap_remove(guest) is none {
        expect accept(code) fails e and e.kind is :invalid
      } else {
        accept(code)
        @accepted.add(guest)
      }
    }
    :withdraw(guest) => {
      if @unused.swap_remove(guest) is none { return }
      @admin.send(Server.people.withdraw(id_of(@admin, "guest{guest}")))
    }
    :set_disabled(sender, is_disabled) => {
      @admin.send(Server.people.set_disabled(@senders[sender].id, is_disabled))
      @senders[sender].is_disabled = is_disabled
      if is_disabled { @unused.retain((_, by) => by != sender) }
    }
    :set_role(sender, role) => {
      @admin.send(Server.people.set_role(@senders[sender].id, role))
      if role.rank() < @senders[sender].role.rank() { @unused.retain((_, by) => by != sender) }
      @senders[sender].role = role
    }
    :crash => {
      kill()
      start([])
    }
  }
}

test "a link works just until it's used or withdrawn, or its last sender loses any rights" (
  steps: Steps,
) with scenarios {
  set_time_limit(2m)
  play(() => {
    senders = [
      Account { id: invited("sender0", :inspector).1, role: :inspector },
      Account { id: invited("sender1", :admin).1, role: :admin },
    ]
    var office = Office { admin: signed_in("admin"), senders }
    for guest in 0..4 { office.take_step(:invite(guest % 2, guest)) }
    for step in steps {
      office.take_step(step)
      everyone = office.admin.send(Server.people.list())
      for guest in 0..4 {
        listed = everyone.first_where(it => it.email == "guest{guest}@example.com")
        expect (listed?.is_invited == true) == office.unused.has(guest)
        expect (listed?.is_invited == false) == office.accepted.has(guest)
      }
    }

    for guest in 0..4 { office.take_step(:accept(guest)) }
  })
}
