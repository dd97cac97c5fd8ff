import test_tabs { css }
import server/scenarios
import ./main { play }
import ./people { invited }

test "an inspector adds stations, which are listed by name and can't share one"
    with scenarios, test_tabs {
  play(() => {
    tab = invited("ivy", :inspector).0.open_tab("/")
    expect tab.has_text(css("main"), "There are no stations yet.")
    for name in ["Southport", "Northfleet", "northfleet"] {
      tab.click("Add a station")
      tab.type("Name", name)
      tab.click("Add station")
    }

    expect tab.is_visible("There's already a station with that name.")
    tab.click("Cancel")
    expect tab.texts(css("section h2")) == ["Northfleet", "Southport"]

    tab.click("Rename Southport")
    tab.type("Name", "Eastport")
    tab.click("Save")
    expect tab.texts(css("section h2")) == ["Eastport", "Northfleet"]
  })
}
