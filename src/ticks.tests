// What a click on Approve does, when someone else has just changed the list.
import calls { Edit }
import test_tabs { BrowserTab, css }
import server/scenarios { becomes_true, wait }
import ../share/condenser { Millimeters, Position, Wall }
import ../share/terms { Terms }
import ../share/wear { day }
import ./helpers { Portal, at, entry, inspected, portal_with_terms, square, until }
import ./main { play }
import ./people { invited }
import ./plugs
import ./readings

const list_changed = "The list has changed"

// R1 C1 to R1 C4 read 0.601 to 0.604 mm, and the limit is 5.
fn four_too_thin() -> Portal {
  portal = portal_with_terms(square)
  for n in 1..=4 {
    portal.read([entry("2026-10-01", 1, n, Millimeters.units(600 + n))])
  }

  portal
}

fn Portal.correct(self, position: Position, was: Wall, wall: Wall) {
  _ = @inspector.send(Server.readings.correct(@id, position, day("2026-10-01"), Edit.of(was, wall)))
}

// Ned ticks R1 C1, and clicks where its button was, 300 ms after `change` has taken it off the
// list. His pointer is either on its way, or resting on the button already.
fn click_after(portal: Portal, change: fn()) -> BrowserTab {
  tab = portal.open_plan()
  tab.click("Select R1 C1")
  is_resting = each(false, true)
  if is_resting { tab.hover("Approve 1 ticked") }
  change()
  expect becomes_true(15s, () => tab.is_visible("Plug now (3)"))
  wait(300ms)
  if not is_resting { tab.hover(css(".list-plug_now header button")) }
  tab.pointer_down()
  tab.pointer_up()
  wait(1s)
  tab
}

test "a click for a ticked tube that has been corrected approves no others"
    with scenarios, test_tabs {
  play(() => {
    portal = four_too_thin()
    tab = click_after(portal, () => portal.correct(at(1, 1), 0.601, 1.1))
    expect portal.plugs(:approved) == []
    expect tab.has_text(css("body"), list_changed)

    tab.click("Select R1 C2")
    tab.click("Approve 1 ticked")
    expect portal.plugs(:approved) == [at(1, 2)]
  })
}

test "a click for a ticked tube that a colleague has approved approves no others"
    with scenarios, test_tabs {
  play(() => {
    portal = four_too_thin()
    colleague = invited("nia", :engineer, portal.station_id).0
    tab = click_after(portal, () => colleague.send(portal.approval([at(1, 1)])))
    expect portal.plugs(:approved) == [at(1, 1)]
    expect tab.has_text(css("body"), list_changed)

    tab.click("Approve 3 tubes")
    expect portal.plugs(:approved) == [at(1, 1), at(1, 2), at(1, 3), at(1, 4)]
  })
}

test "a double click on the ticked tubes' button doesn't go on to approve the rest"
    with scenarios, test_tabs {
  play(() => {
    portal = four_too_thin()
    tab = portal.open_plan()
    tab.click("Select R1 C1")
    if each(true, false) {
      tab.double_click("Approve 1 ticked")
    } else {
      tab.focus("Approve 1 ticked")
      tab.key_down("enter")
      wait(1s)
      tab.key_repeat("enter")
      tab.key_up("enter")
    }

    wait(1s)
    expect portal.plugs(:approved) == [at(1, 1)] and tab.is_visible("Approve 3 tubes")
    expect not tab.has_text(css("body"), "has changed")
  })
}

test "an approval that's slow to be answered isn't taken for someone else's change"
    with scenarios, test_tabs {
  play(() => {
    portal = four_too_thin()
    tab = portal.open_plan()
    tab.click("Select R1 C1")
    tab.set_network(each(:lost_reply(1), :late_request(5s)))
    tab.click("Approve 1 ticked")
    expect becomes_true(45s, () => tab.is_visible("Approved 1 tube for plugging."))
    wait(1s)
    expect not tab.has_text(css("body"), "has changed")
    wait(10s)
    expect portal.plugs(:approved) == [at(1, 1)]
  })
}

test "unticking a tube, or changing the terms oneself, stops no approval"
    with scenarios, test_tabs {
  play(() => {
    portal = four_too_thin()
    tab = portal.open_plan()
    tab.click("Select R1 C1")
    wait(1s)
    tab.click("Select R1 C1")
    tab.click("Change shutdown and limits")
    tab.type("Most tubes that may be plugged", "2")
    tab.click("Save")
    tab.click("Approve 2 tubes")
    expect portal.plugs(:approved) == [at(1, 1), at(1, 2)]
    expect not tab.has_text(css("body"), "has changed")
  })
}

test "Approve is refused once if the list changed while the engineer was away"
    with scenarios, test_tabs {
  play(() => {
    portal = inspected()
    tab = portal.open_plan()
    tab.hide()
    portal.read([entry("2027-02-01", 9, 9, 0.3)])
    tab.show()
    tab.click("Approve 3 tubes")
    expect tab.has_text(css("body"), "this has changed since you opened it")
    expect portal.plugs(:approved).is_empty()
    tab.click("Approve 3 tubes")
    expect portal.plugs(:approved) == [at(2, 12), at(5, 15), at(9, 9)]
  })
}

// ## Any list, and any change to it

// The list that R1 C1 is on. If it's borderline, there's no other list.
type Start = plug_now | left_over | borderline

type Meddling =
  | thicken
  | thin
  | approve
  | plug
  | replace
  | read_another
  | raise_limit
  | no_room
  | undo

fn starting_on(start: Start) -> Portal {
  if start is :borderline {
    portal = portal_with_terms(square)
    portal.set_probe_error(0.02)
    portal.read([entry("2025-10-01", 1, 1, 0.75), entry("2026-10-01", 1, 1, 0.75)])
    return portal
  }

  portal = four_too_thin()
  if start is :left_over {
    portal.read([entry("2026-10-01", 2, 1, 0.5)])
    portal.set_terms(Terms { ..until("2028-10-01"), plug_limit: 1 })
  }

  portal
}

// Ned's calls here don't come from his tab, so it takes them for a colleague's.
fn meddle(portal: Portal, start: Start, meddling: Meddling) {
  (tube, wall) = (at(1, 1), if start is :borderline { Wall(0.75) } else { Wall(0.601) })
  match meddling {
    :thicken => portal.correct(tube, wall, 1.1)
    :thin => portal.correct(tube, wall, 0.3)
    :approve => portal.engineer.send(portal.approval([tube]))
    :plug => portal.engineer.send(Server.plugs.record(portal.id, [tube]))
    :replace => portal.replace(tube, "2026-11-01")
    :read_another => portal.read([entry("2026-10-01", 9, 9, 0.4)])
    :raise_limit => portal.set_terms(Terms { ..until("2028-10-01"), plug_limit: 9 })
    :no_room => portal.set_terms(Terms { ..until("2028-10-01"), plug_limit: 0 })
    :undo => {
      portal.replace(tube, "2026-11-01")
      wait(3s)
      portal.remove_replacement(tube)
    }
  }
}

test "after someone else's change, no Approve button works until the page has said so"
    with scenarios, test_tabs {
  set_time_limit(2m)
  (start, is_ticked) = each(
    (Start.plug_now, true),
    (Start.plug_now, false),
    (Start.left_over, true),
    (Start.borderline, true),
  )
  meddling = Meddling.all[each(0..Meddling.all.size)]
  play(() => {
    portal = starting_on(start)
    tab = portal.open_plan()
    if is_ticked { tab.click("Select R1 C1") }
    meddle(portal, start, meddling)
    wait(3s)
    (approved, buttons) = (portal.plugs(:approved), tab.texts(css("section header button")))
    is_still_ticked = buttons.has("Approve 1 ticked")
    is_warned = tab.has_text(css("body"), list_changed)

    // Any of the buttons could be under the pointer by now, and the first takes the most.
    if buttons.first() is some(button) {
      tab.click(button)
      expect portal.plugs(:approved) == approved
      expect tab.has_text(css("#notices"), "this has changed since you opened it")

      offered = portal.report().shortlist?.offered.map(it => it.position) else never
      chosen: List<Position> = if button == "Approve 1 ticked" { [at(1, 1)] } else { offered }
      wait(1s)
      tab.click(button)
      expect portal.plugs(:approved) == (approved + chosen).sorted()
    }

    expect is_warned == (is_ticked and not is_still_ticked)
  })
}
