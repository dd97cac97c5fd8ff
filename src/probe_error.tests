// A condenser's probe error: who sets it, and what it does to a tube's figures.
import calls { Edit }
import tasks
import test_tabs { css }
import server/scenarios { kill, start }
import ../share/condenser { Design, ProbeError }
import ./condensers
import ./helpers { Portal, set_up, unit_1, usual_terms }
import ./history
import ./main { play }

fn Portal.probe_error(self) -> ProbeError { @ned.send(Server.condensers.heading(@id)).probe_error }

// ## Setting it

test "the firm sets an error of up to 0.200 mm, which the station sees" with scenarios, test_tabs {
  play(() => {
    portal = set_up()
    tab = portal.ivy.open_tab("/condensers/{portal.id}")
    expect tab.texts(css(".terms > div")) == ["Probe error 0.000 mm"]
    tab.click("Set probe error")
    for (typed, reason) in [
      ("0.201", "Enter an error from 0 to 0.200 mm."),
      ("-0.001", "Enter an error from 0 to 0.200 mm."),
      ("0.0205", "Enter a plain number such as 0.500, with at most 3 decimal places."),
    ] {
      tab.type("Probe error (mm)", typed)
      tab.click("Save")
      expect tab.is_visible(reason) and portal.probe_error() == 0
    }

    tab.type("Probe error (mm)", "0.200")
    tab.click("Save")
    portal.set_probe_error(0.2)  // This changes nothing, so it isn't recorded.
    portal.set_terms(usual_terms())
    theirs = portal.ned.open_tab("/condensers/{portal.id}/history")
    expect theirs.texts(css(".terms dd")) == ["Jan 1, 2028", "0.700 mm", "3 tubes", "0.200 mm"]
    expect theirs.texts(css(".what")) == [
      "ned (ned@example.com) set the shutdown and limits",
      "ivy (ivy@example.com) set the probe error to 0.200 mm",
    ]
    expect not theirs.is_visible("Set probe error")
  })
}

test "the server refuses what the form does, and doesn't round it" with scenarios {
  play(() => {
    (portal, sent) = (set_up(), each("0.201", "-0.001", "0.0205", "0.2"))
    body = `{"id":"` + portal.id + `","change":{"was":0,"now":` + sent + "}}"
    reply = portal.ivy.post("/_calls/condensers/set_probe_error", body)
    expect reply.status() == if sent == "0.2" { 200 } else { 400 }
    expect portal.probe_error().units == if sent == "0.2" { 200 } else { 0 }
  })
}

test "no engineer can set an error" with scenarios {
  play(() => {
    portal = set_up()
    setting = Server.condensers.set_probe_error(portal.id, Edit.of(0.0, 0.02))
    expect portal.ned.send(setting) fails e and e.kind is :forbidden
    expect portal.outsider().send(setting) fails e
      and e.kind is :not_found
      and e.message == "There's no such condenser."
    expect portal.probe_error() == 0
  })
}

test "an error is one condenser's, and outlasts an edit to its design and a crash" with scenarios {
  play(() => {
    north = set_up()
    south = north.neighbor()
    north.set_probe_error(0.02)
    taller = Edit.of(unit_1, Design { ..unit_1, rows: 11 })
    _ = north.ivy.send(Server.condensers.update(north.id, taller))
    kill()
    start([])
    expect north.probe_error() == 0.02 and south.probe_error() == 0
    expect north.ivy.send(Server.condensers.remove(north.id)) fails e
      and e.message.ends_with("a probe error on record, so it can't be removed.")
  })
}

test "of three errors that are set at once, one is saved and recorded" with scenarios {
  play(() => {
    portal = set_up()
    errors: List<ProbeError> = [0.01, 0.02, 0.03]
    rivals = errors.map(it => Server.condensers.set_probe_error(portal.id, Edit.of(0.0, it)))
    replies = simulate(only: [], () => tasks.map_index(3, i => portal.ivy.post_call(rivals[i])))
    expect replies.count(reply => reply.contains("changed_elsewhere")) == 2
    saved = errors[replies.find_where(reply => reply.status() < 300) else panic("none was saved")]
    expect portal.probe_error() == saved
    expect portal.ned.send(Server.history.events(portal.id, none)).map(event => event.change)
      == [:set_probe_error(saved)]
  })
}
