// The fields that take millimeters, in browsers that write numbers in different ways.
import test_tabs { BrowserTab, css, open_blank_tab, role }
import server/scenarios { TestClient }
import ../share/condenser { Wall }
import ./condensers
import ./helpers { Portal, square_portal }
import ./main { play }
import ./readings

// `who` names the browser, so that each person has their own.
fn open_in(language: Str, person: TestClient, who: Str, address: Str) -> BrowserTab {
  open_blank_tab(browser: who).set_language(language)
  person.open_tab(address, browser: who)
}

fn Portal.walls(self) -> List<Wall> {
  @ned.send(Server.readings.log(@id, none)).entries.map(it => it.wall)
}

fn enter(tab: BrowserTab, column: Int, wall: Str) {
  tab.type(role(:field, "Row"), "1")
  tab.type(role(:field, "Column"), "{column}")
  tab.type(role(:field, "Wall (mm)"), wall)
  tab.click("Save reading")
}

test "a point or a comma is the decimal mark, in German, Spanish, Portuguese or English"
    with scenarios, test_tabs {
  set_time_limit(2m)
  (language, mark) = (each("de-DE", "es-ES", "pt-BR", "en-US"), each(".", ","))
  play(() => {
    portal = square_portal()
    tab = open_in(language, portal.ivy, "firm", "/condensers/{portal.id}/readings")
    enter(tab, 1, "1{mark}235")
    expect portal.walls() == [1.235]
    for wrong in ["1235", "1,2,3", "1.2345"] {
      enter(tab, 2, wrong)
      expect tab.count(css(".field-error")) == 1 and portal.walls() == [1.235]
    }

    enter(tab, 2, "1")
    tab.click("R1 C2")
    tab.click(css("button[data-tip=Correct]"))
    tab.type("Wall (mm)", "1{mark}235")
    tab.click("Save")
    expect portal.walls() == [1.235, 1.235]

    tab.click("Overview")
    tab.click("Add a condenser to Northfleet")
    for (label, text) in [("Name", "Unit 2"), ("Rows", "10"), ("Columns", "10")] {
      tab.type(label, text)
    }

    tab.type("Wall of a new tube (mm)", "1{mark}245")
    tab.click("Add condenser")
    tab.click("Set probe error")
    tab.type("Probe error (mm)", "0{mark}020")
    tab.click("Save")
    tab.click("Edit condenser")
    tab.type("Name", "Unit 3")
    tab.click("Save")

    theirs = open_in(language, portal.ned, "station", tab.address())
    theirs.click("Set shutdown and limits")
    theirs.type("Next shutdown", "2028-10-01")
    theirs.type("Minimum wall (mm)", "1{mark}005")
    theirs.type("Most tubes that may be plugged", "5")
    expect theirs.is_visible("If you save this")
    theirs.click("Save")

    saved = portal.ned.send(Server.condensers.heading(tab.address().cut_last('/').1 else never))
    expect (saved.design.name, saved.design.new_wall) == ("Unit 3", 1.245)
    expect saved.probe_error == 0.02 and saved.terms?.minimum == 1.005
  })
}
