// The example in README.md, step by step.
import test_tabs { css, open_tab }
import server/scenarios { checkpoint }
import ./account { mailed_code, sign_in_by_form }
import ./helpers { download, sample_sheet }
import ./main { play }

test "the example in README.md runs as it's shown" with scenarios, test_tabs {
  set_time_limit(2m)
  play(() => {
    firm = open_tab("/")
    sign_in_by_form(firm, "admin", "a-password")
    firm.click("Add a station")
    firm.type("Name", "Northfleet")
    firm.click("Add station")
    firm.click("Add a condenser to Northfleet")
    for (label, text) in [
      ("Name", "Unit 1"),
      ("Rows", "36"),
      ("Columns", "60"),
      ("Wall of a new tube (mm)", "1.245"),
    ] {
      firm.type(label, text)
    }

    firm.click("Add condenser")
    firm.click("Readings")
    firm.click("Import a sheet")
    firm.add_file("readings.csv", "text/csv", sample_sheet)
    firm.drop_files("Sheet", ["readings.csv"])
    firm.click("Import")
    expect firm.is_visible("Imported 297 readings.")
    firm.click("Set probe error")
    firm.type("Probe error (mm)", "0.020")
    firm.click("Save")

    since = checkpoint()
    firm.click("People")
    firm.click("Invite someone")
    firm.type("Their name", "Ned")
    firm.type("Their email", "ned@example.com")
    firm.type("Their station", "Northfleet")
    firm.click("Invite")
    station = open_tab("/reset#{mailed_code("ned", since)}", browser: "private")
    station.type("Password", "a-password")
    station.click("Set password")
    station.click("Sign in with it")
    sign_in_by_form(station, "ned", "a-password")

    station.click("Unit 1")
    station.click("Set shutdown and limits")
    station.type("Next shutdown", "2028-10-01")
    station.type("Minimum wall (mm)", "0.7")
    station.type("Most tubes that may be plugged", "12")
    station.click("Save")
    expect station.texts(css(".advice h2"))
      == ["Plug 12 tubes now. That leaves 4 at risk, over the limit."]

    station.click("Approve 12 tubes")
    station.click("Plugs")
    expect station.is_visible("Approved (12)") and download(station)[1..].size == 12
  })
}
