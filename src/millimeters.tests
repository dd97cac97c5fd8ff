// The fields that take millimeters, in browsers that write numbers in different ways.
import test_tabs { BrowserTab, css, open_blank_tab }
import server/scenarios { TestClient, wait }
import ../share/condenser { Design, Wall }
import ../share/terms { Terms }
import ./condensers
import ./helpers { Portal, bare_portal, enter_reading, entry, portal_with_terms, square, until }
import ./history
import ./main { play }

// `who` names the browser, so that each person has their own.
fn open_in(language: Str, person: TestClient, who: Str, address: Str) -> BrowserTab {
  open_blank_tab(browser: who).set_language(language)
  person.open_tab(address, browser: who)
}

test "a point or a comma is the decimal mark, in German, Spanish, Portuguese or English"
    with scenarios, test_tabs {
  set_time_limit(2m)
  (language, mark) = (each("de-DE", "es-ES", "pt-BR", "en-US"), each(".", ","))
  play(() => {
    portal = portal_with_terms(square)
    tab = open_in(language, portal.inspector, "firm", "/condensers/{portal.id}/readings")
    enter_reading(tab, 1, 1, "1{mark}235")
    expect portal.walls() == [1.235]
    for wrong in ["1235", "1,2,3", "1.2345"] {
      enter_reading(tab, 1, 2, wrong)
      expect tab.count(css(".field-error")) == 1 and portal.walls() == [1.235]
    }

    enter_reading(tab, 1, 2, "1")
    tab.click("R1 C2")
    tab.click(css("button[data-tip=Correct]"))
    tab.type("Wall (mm)", "1{mark}235")
    tab.click("Save")
    expect portal.walls() == [1.235, 1.235]

    tab.click("Overview")
    tab.click("Add a condenser to Northfleet")
    for (label, text) in [("Name", "Unit 2"), ("Rows", "10"), ("Columns", "10")] {
      tab.type(label, text)
    }

    tab.type("Wall of a new tube (mm)", "1{mark}245")
    tab.click("Add condenser")
    tab.click("Set probe error")
    tab.type("Probe error (mm)", "0{mark}020")
    tab.click("Save")
    tab.click("Edit condenser")
    tab.type("Name", "Unit 3")
    tab.click("Save")

    theirs = open_in(language, portal.engineer, "station", tab.address())
    theirs.click("Set shutdown and limits")
    theirs.type("Next shutdown", "2028-10-01")
    theirs.type("Minimum wall (mm)", "1{mark}005")
    theirs.type("Most tubes that may be plugged", "5")
    expect theirs.is_visible("If you save this")
    theirs.click("Save")

    saved =
      portal.engineer.send(Server.condensers.heading(tab.address().cut_last('/').1 else never))
    expect (saved.design.name, saved.design.new_wall) == ("Unit 3", 1.245)
    expect saved.probe_error == 0.02 and saved.terms?.minimum == 1.005
  })
}

test "a minimum that's left as it is stays the same, in German" with scenarios, test_tabs {
  play(() => {
    (portal, terms) = (bare_portal(square), Terms { ..until("2028-10-01"), minimum: 1.005 })
    portal.set_terms(terms)
    tab = open_in("de-DE", portal.engineer, "station", "/condensers/{portal.id}")
    tab.click("Change shutdown and limits")
    tab.type("Most tubes that may be plugged", "7")
    tab.click("Save")
    expect portal.report().shortlist?.terms == Terms { ..terms, plug_limit: 7 }
  })
}

test "a correction that's called off is forgotten, and saving the same wall records nothing"
    with scenarios, test_tabs {
  play(() => {
    (portal, reading) = (portal_with_terms(square), entry("2026-10-01", 1, 1, 1.235))
    portal.read([reading])
    tab = open_in("de-DE", portal.inspector, "firm", "/condensers/{portal.id}/tubes/1/1")
    tab.click(css("button[data-tip=Correct]"))
    tab.type("Wall (mm)", "0,9")
    tab.click("Cancel")

    tab.click(css("button[data-tip=Correct]"))
    expect tab.value("Wall (mm)") == "1.235"
    tab.click("Save")
    expect tab.count(css(".readings form")) == 0 and portal.walls() == [1.235]
    expect portal.engineer.send(Server.history.events(portal.id, none)).map(event => event.change)
      == [:entered(reading), :set_terms(until("2028-10-01"))]
  })
}

// ## Every field, and any way of writing a number

type Place = reading | correction | new_wall | minimum | probe_error

// Types the text in that field and sends its form. It gives what's then on record, in micrometers,
// or none if the field refused it. `n` is different each time.
fn send_in(place: Place, portal: Portal, tab: BrowserTab, text: Str, n: Int) -> Int? {
  (button, label) = match place {
    :reading => ("", "")
    :correction => ("Correct Jan 1, 2027", "Wall (mm)")
    :new_wall => ("Edit condenser", "Wall of a new tube (mm)")
    :minimum => ("Change shutdown and limits", "Minimum wall (mm)")
    :probe_error => ("Set probe error", "Probe error (mm)")
  }

  wait(1s)
  if place is :reading {
    enter_reading(tab, 1, n + 1, text)
  } else {
    tab.click(button)
    tab.type(label, text)
    tab.click("Save")
  }

  if tab.count(css(".field-error")) > 0 {
    if place is not :reading { tab.click("Cancel") }
    return none
  }

  heading = portal.engineer.send(Server.condensers.heading(portal.id))
  match place {
    :reading | :correction => portal.walls().last()?.units
    :new_wall => heading.design.new_wall.units
    :minimum => heading.terms?.minimum.units
    :probe_error => heading.probe_error.units
  }
}

// In micrometers. Those that are none aren't a number with up to three decimals.
const spellings: List<(Text, Int?)> = [
  ("1.000", 1_000),
  ("1,001", 1_001),
  ("9.999", 9_999),
  ("10,000", 10_000),
  ("10.001", 10_001),
  ("0,200", 200),
  ("0.201", 201),
  (" ,12 ", 120),
  ("2", 2_000),
  ("1,1250", 1_125),
  ("０，１５", 150),
  ("٠٫١٦", 160),
  ("1,2345", none),
  ("1.000,1", none),
  ("1 100", none),
  ("-0,1", -100),
]

test "each field saves the millimeters that were typed if they're within its limits, in any language"
    with scenarios, test_tabs {
  set_time_limit(2m)
  (language, place) = (each("de-DE", "en-US", "ar-EG"), Place.all[each(0..Place.all.size)])
  play(() => {
    portal = bare_portal(Design { ..square, columns: 20, new_wall: 10 })
    portal.set_terms(Terms { ..until("2028-10-01"), minimum: 0.1 })
    portal.read([entry("2027-01-01", 1, 1, 1.1)])
    screen = if place is :reading { "readings" } else { "tubes/1/1" }
    person = if place is :minimum { portal.engineer } else { portal.inspector }
    tab = open_in(language, person, "abroad", "/condensers/{portal.id}/{screen}")
    most = match place {
      :probe_error => 200
      :minimum => 9_999
      else => 10_000
    }

    for n, (text, meant) in spellings {
      expect send_in(place, portal, tab, text, n)
        == if meant is some(units) and 0 <= units <= most { meant } else { none }
    }
  })
}
