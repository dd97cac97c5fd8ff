// What a click on Approve does, when someone else has just changed the list.
import calls { Edit }
import test_tabs { BrowserTab, css }
import server/scenarios { becomes_true, wait }
import ../share/condenser { Millimeters, Position, Wall }
import ../share/wear { day }
import ./helpers { Portal, at, entry, square_portal }
import ./main { play }
import ./people { invited }
import ./readings

const list_changed = "The list has changed"

// R1 C1 to R1 C4 read 0.601 to 0.604 mm, and the limit is 5.
fn four_too_thin() -> Portal {
  portal = square_portal()
  for n in 1..=4 {
    portal.read([entry("2026-10-01", 1, n, Millimeters.units(600 + n))])
  }

  portal
}

fn Portal.correct(self, position: Position, was: Wall, wall: Wall) {
  _ = @ivy.send(Server.readings.correct(@id, position, day("2026-10-01"), Edit.of(was, wall)))
}

// Ned ticks R1 C1, and clicks where its button was, 300 ms after `change` has taken it off the
// list. His pointer is either on its way, or resting on the button already.
fn click_after(portal: Portal, change: fn()) -> BrowserTab {
  tab = portal.ned.open_tab("/condensers/{portal.id}")
  tab.click("Select R1 C1")
  is_resting = each(false, true)
  if is_resting { tab.hover("Approve 1 ticked") }
  change()
  expect becomes_true(15s, () => tab.is_visible("Plug now (3)"))
  wait(300ms)
  if not is_resting { tab.hover(css(".list-plug_now header button")) }
  tab.pointer_down()
  tab.pointer_up()
  wait(1s)
  tab
}

test "a click for a ticked tube that has been corrected approves no others"
    with scenarios, test_tabs {
  play(() => {
    portal = four_too_thin()
    tab = click_after(portal, () => portal.correct(at(1, 1), 0.601, 1.1))
    expect portal.plugs(:approved) == []
    expect tab.has_text(css("body"), list_changed)

    tab.click("Select R1 C2")
    tab.click("Approve 1 ticked")
    expect portal.plugs(:approved) == [at(1, 2)]
  })
}

test "a click for a ticked tube that a colleague has approved approves no others"
    with scenarios, test_tabs {
  play(() => {
    portal = four_too_thin()
    colleague = invited("nia", :engineer, portal.station_id).0
    tab = click_after(portal, () => colleague.send(portal.approval([at(1, 1)])))
    expect portal.plugs(:approved) == [at(1, 1)]
    expect tab.has_text(css("body"), list_changed)

    tab.click("Approve 3 tubes")
    expect portal.plugs(:approved) == [at(1, 1), at(1, 2), at(1, 3), at(1, 4)]
  })
}
