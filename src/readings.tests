import tasks
import test_tabs { BrowserTab, css, role }
import server/scenarios { kill, start, wait }
import ./helpers {
  Portal, at, bare_portal, enter_reading, entry, portal_with_terms, square, unit_1,
}
import ./main { play }

test "a reading that can't be right is refused, with the reason" with scenarios {
  play(() => {
    portal = bare_portal()
    portal.read([entry("2027-03-01", 10, 20, 1.5)])
    for (wrong, reason) in [
      (entry("2027-03-01", 11, 1, 1.0), "The last row is 10."),
      (entry("2027-03-01", 1, 21, 1.0), "The last column is 20."),
      (entry("2027-03-02", 1, 1, 1.0), "A reading can't be dated in the future."),
      (entry("0227-03-01", 1, 1, 1.0), "A reading can't be dated before 1950."),
      (
        entry("2027-03-01", 1, 1, 1.501),
        "1.501 mm is far thicker than a new tube, which is 1.200 mm.",
      ),
      (entry("2027-03-01", 10, 20, 1.0), "R10 C20 already has a reading of 1.500 mm for that day."),
    ] {
      expect portal.inspector.send(Server.readings.add(portal.id, wrong)) fails e
        and e.message == reason
    }

    expect portal.walls(on: "2027-03-01") == [1.5]
  })
}

test "a reading is kept once, even if it's sent again after the server is killed" with scenarios {
  play(() => {
    portal = bare_portal()
    portal.read([entry("2027-01-01", 1, 1, 0.9)])
    kill()
    start([])
    expect portal.walls(on: "2027-01-01") == [0.9]
    portal.read([entry("2027-01-01", 1, 1, 0.9)])
    expect portal.walls(on: "2027-01-01") == [0.9]
  })
}

test "of several readings of one tube that are sent at once, one is kept" with scenarios {
  play(() => {
    portal = bare_portal()
    rivals = [entry("2027-01-01", 1, 1, 0.9), entry("2027-01-01", 1, 1, 0.8)]
    replies =
      tasks.map_index(2, i => portal.inspector.post_call(Server.readings.add(portal.id, rivals[i])))
    kept = replies.find_where(reply => reply.status() < 300) else panic("both were refused")
    expect replies[1 - kept].contains("already has a reading")
    expect portal.walls(on: "2027-01-01") == [rivals[kept].wall]
  })
}

test "a station can't add, correct or remove a reading" with scenarios {
  play(() => {
    (portal, first) = (bare_portal(), entry("2027-01-01", 1, 1, 0.9))
    portal.read([first])
    for (engineer, kind) in [
      (copy portal.engineer, calls.CallErrorKind.forbidden),
      (portal.add_southport().engineer, calls.CallErrorKind.not_found),
    ] {
      adding = Server.readings.add(portal.id, entry("2027-01-01", 2, 2, 1.0))
      correcting = Server.readings.correct(portal.id, at(1, 1), first.date, Edit.of(0.9, 1.1))
      expect engineer.send(adding) fails e and e.kind == kind
      importing = Server.readings.add_sheet(portal.id, "row,column,wall\n2,2,1", first.date)
      expect engineer.send(importing) fails e and e.kind == kind
      expect engineer.send(correcting) fails e and e.kind == kind
      expect engineer.send(Server.readings.remove(portal.id, Seen.of([first]))) fails e
        and e.kind == kind
    }

    expect portal.walls(on: "2027-01-01") == [0.9]
  })
}

test "a reading that has been corrected isn't removed or overwritten unseen" with scenarios {
  play(() => {
    (portal, first) = (bare_portal(), entry("2027-01-01", 1, 1, 0.9))
    portal.read([first])
    _ = portal.inspector.send(
      Server.readings.correct(portal.id, at(1, 1), first.date, Edit.of(0.9, 1.1))
    )
    correcting = Server.readings.correct(portal.id, at(1, 1), first.date, Edit.of(0.9, 0.5))
    expect portal.inspector.send(correcting) fails e and e.code == "changed_elsewhere"
    expect portal.inspector.send(Server.readings.remove(portal.id, Seen.of([first]))) fails e
      and e.code == "changed_elsewhere"

    portal.inspector.send(Server.readings.remove(portal.id, Seen.of([
      Entry { ..first, wall: 1.1 },
    ])))
    expect portal.walls(on: "2027-01-01").is_empty()
  })
}

test "a condenser can't shrink past a tube that has a reading" with scenarios {
  play(() => {
    portal = bare_portal()
    portal.read([entry("2027-01-01", 9, 2, 0.9)])
    expect portal.set_design(Design { ..unit_1, rows: 8 }) fails e
      and e.message == "R9 C2 is on record, and would be outside the condenser."
    portal.set_design(Design { ..unit_1, rows: 9, columns: 2 })
  })
}

test "a sheet with wrong lines saves nothing, and says which they are" with scenarios {
  play(() => {
    portal = bare_portal()
    text = "row,column,wall\n1,1,0.9\n1,1,0.8\n11,1,1\n2,2,1\nx,1,1\n1,21,1"
    expect portal.import_sheet(text, "2027-01-01") fails e
      and e.message
        == "Line 3: R1 C1 already has a reading of 0.900 mm for that day."
          + " Line 4: The last row is 10. Line 6: The row has to be a number from 1 to 300."
          + " In all, 4 lines are wrong."
    expect portal.walls(on: "2027-01-01").is_empty()
  })
}

const form_date = "2026-10-01"

// Every reading on record, newest day first.
fn all_saved(portal: Portal) -> List<Entry> {
  days = portal.engineer.send(Server.readings.log(portal.id, none)).inspections
  days.flat_map(it => portal.engineer.send(Server.readings.log(portal.id, it.date)).entries)
}

test "dates under another heading don't give way to the form's date" with scenarios {
  play(() => {
    portal = bare_portal()
    expect portal.import_sheet("row,column,wall,Date read\n1,1,1.2,2024-10-01", form_date) fails e
      and e.message.contains(`"Date read"`)
    expect all_saved(portal).is_empty()

    portal.import_sheet("row,column,wall,Notes,\n1,1,1.2,pit,", form_date)
    portal.import_sheet("date,row,column,wall,volts\n2024-10-01,1,2,1.1,3", form_date)
    expect all_saved(portal) == [entry("2026-10-01", 1, 1, 1.2), entry("2024-10-01", 1, 2, 1.1)]
  })
}

test "a wall that a decimal comma has split isn't saved as its first half" with scenarios {
  play(() => {
    portal = bare_portal()
    expect portal.import_sheet("row,column,wall,note\n1,1,0,85", form_date) fails e
      and e.message.starts_with("Line 2: ")
      and e.message.contains("Write the wall with a point")
    expect all_saved(portal).is_empty()

    portal.import_sheet("row,column,wall,note\n1,1,1.0,85\n1,2,1,pit", form_date)
    portal.import_sheet("row;column;wall;note\n1;3;1;85", form_date)
    portal.import_sheet("wall,row,column\n1,1,4", form_date)
    expect all_saved(portal) == List.filled_by(4, n => entry("2026-10-01", 1, n + 1, 1.0))
  })
}

test "a sheet for two condensers isn't saved to one" with scenarios {
  play(() => {
    (portal, heading) = (portal_with_terms(square), each("unit", "Condenser"))
    first: Text = "{heading},date,row,column,wall\nUnit 1,2024-10-01,1,1,0.750"
    expect portal.import_sheet("{first}\nUnit 2,2026-10-01,1,1,1.200", form_date) fails e
      and e.message.contains("\"{heading}\"")
      and e.message.contains("Import one condenser at a time.")
    expect all_saved(portal).is_empty()

    portal.import_sheet("{first}\nUNIT 1 ,2026-10-01,1,1,0.740\n,2026-10-01,1,2,1.200", form_date)
    expect all_saved(portal) == [
      entry("2026-10-01", 1, 1, 0.74),
      entry("2026-10-01", 1, 2, 1.2),
      entry("2024-10-01", 1, 1, 0.75),
    ]
  })
}

// ## Through the page

test "an inspector enters readings one after another, and the engineer can only look"
    with scenarios, test_tabs {
  play(() => {
    portal = bare_portal()
    portal.read([entry("2027-02-01", 7, 7, 1.0)])
    tab = portal.inspector.open_tab("/condensers/{portal.id}/readings")
    expect tab.value("Date") == "2027-03-01"
    tab.type("Date", "2026-05-04")
    enter_reading(tab, 3, 12, "0.95")
    expect tab.is_visible("Saved 0.950 mm for R3 C12.") and tab.is_focused(css("#row"))
    enter_reading(tab, 11, 4, "1.1")
    expect tab.is_visible("The last row is 10.")
    enter_reading(tab, 2, 4, "1.1")
    expect tab.texts(css("tbody tr")) == ["R2 C4 1.100 92%", "R3 C12 0.950 79%"]

    theirs = portal.engineer.open_tab("/condensers/{portal.id}/readings")
    expect theirs.texts(css(".days small")) == ["1 reading", "2 readings"]
    expect theirs.texts(css("tbody tr")) == ["R7 C7 1.000 83%"]
    expect not theirs.is_visible("Save reading") and not theirs.is_visible("Remove this day")

    tab.click("Remove this day")
    tab.click("Remove")
    expect tab.texts(css(".days strong")) == ["Feb 1, 2027"]
  })
}

test "the date that readings are being entered under outlasts Back and a reload"
    with scenarios, test_tabs {
  play(() => {
    portal = portal_with_terms(square)
    tab = portal.inspector.open_tab("/condensers/{portal.id}/readings")
    tab.type("Date", "2024-05-05")
    enter_reading(tab, 1, 1, "1.100")
    tab.click("R1 C1")
    tab.back()
    enter_reading(tab, 1, 2, "1.050")
    expect portal.walls(on: "2024-05-05") == [1.1, 1.05] and tab.value("Date") == "2024-05-05"
    tab.reload()
    expect tab.value("Date") == "2024-05-05"
  })
}

test "a half-typed reading never comes back under another date" with scenarios, test_tabs {
  play(() => {
    portal = portal_with_terms(square)
    address: Text = "/condensers/{portal.id}/readings"
    tab = portal.inspector.open_tab(address)
    tab.type("Date", "2024-05-05")
    if each(false, true) { tab.reload() }
    tab.type(role(:field, "Wall (mm)"), "1,05")
    wait(3s)
    tab.close()

    fresh = portal.inspector.open_tab(address)
    wait(3s)
    expect (fresh.value("Date"), fresh.value(role(:field, "Wall (mm)"))) == ("2027-03-01", "")
    expect fresh.has_text(css("#notices"), "1,05")
  })
}

test "the next day, Back and a reload keep the date, and a link starts at today"
    with scenarios, test_tabs {
  play(() => {
    (portal, date) = (portal_with_terms(square), each("2024-05-05", "2027-03-01"))
    tab = portal.inspector.open_tab("/condensers/{portal.id}/readings")
    if date != tab.value("Date") { tab.type("Date", date) }
    enter_reading(tab, 1, 1, "1.1")
    tab.click("R1 C1")
    wait(16h)
    tab.back()
    expect tab.value("Date") == date
    tab.reload()
    expect tab.value("Date") == date

    tab.click("Plan")
    tab.click("Readings")
    expect tab.value("Date") == "2027-03-02"
    tab.reload()
    expect tab.value("Date") == "2027-03-02"
  })
}

test "looking at another day's list leaves the form's date alone" with scenarios, test_tabs {
  play(() => {
    portal = portal_with_terms(square)
    portal.read([entry("2024-05-05", 1, 1, 1.1), entry("2025-05-05", 1, 1, 1.05)])
    tab = portal.inspector.open_tab("/condensers/{portal.id}/readings")
    expect tab.value("Date") == "2027-03-01"
    tab.click(css(".days a", showing: "May 5, 2024"))
    tab.click("R1 C1")
    tab.back()
    expect tab.is_visible("Readings of May 5, 2024") and tab.value("Date") == "2027-03-01"
  })
}

test "an inspector imports a sheet, and sees the day that it's for" with scenarios, test_tabs {
  play(() => {
    portal = bare_portal()
    portal.read([entry("2026-06-01", 1, 1, 0.9), entry("2027-01-01", 5, 5, 1.0)])
    tab = portal.inspector.open_tab("/condensers/{portal.id}/readings")
    tab.click("Import a sheet")
    expect tab.has_text(css("dialog"), "have to be named note, notes, comment or comments.")
    expect tab.has_text(css("dialog"), "write walls with a point")
    tab.add_file("june.csv", "text/csv", "row,column,wall\n1,1,0.9\n2,3,1.02\n2,4,1.1\n")
    tab.drop_files("Sheet", ["june.csv"])
    tab.click("Import")
    expect tab.has_text(css("dialog"), "Line 2: It needs a date")
    tab.type("Date, for lines that have none", "2026-06-01")
    tab.click("Import")
    expect tab.is_visible("Imported 2 readings. Skipped 1 already on record.")
    expect tab.texts(css("tbody tr")) == ["R1 C1 0.900 75%", "R2 C3 1.020 85%", "R2 C4 1.100 92%"]
  })
}

test "a removal that's called off removes nothing" with scenarios, test_tabs {
  play(() => {
    portal = bare_portal()
    portal.read([entry("2027-01-01", 1, 1, 0.9)])
    (screen, button) = each(("readings", "Remove this day"), ("tubes/1/1", "Remove Jan 1, 2027"))
    tab = portal.inspector.open_tab("/condensers/{portal.id}/{screen}")
    tab.click(button)
    tab.click("Cancel")
    expect portal.walls(on: "2027-01-01") == [0.9]
  })
}

test "two files that are dropped together aren't imported as if they were one"
    with scenarios, test_tabs {
  play(() => {
    portal = bare_portal()
    tab = portal.inspector.open_tab("/condensers/{portal.id}/readings")
    tab.click("Import a sheet")
    tab.add_file("inlet.csv", "text/csv", "row,column,wall,date\n1,1,0.4,2027-01-01\n")
    tab.add_file("outlet.csv", "text/csv", "row,column,wall,date\n2,2,0.9,2027-01-01\n")
    tab.drop_files("Sheet", ["inlet.csv", "outlet.csv"])
    expect tab.value("Sheet") == "" and tab.is_visible("Import one file at a time.")
  })
}

test "however many files are dropped, all of their readings are saved or none"
    with scenarios, test_tabs {
  play(() => {
    (portal, count) = (bare_portal(), each(1..=3))
    tab = portal.inspector.open_tab("/condensers/{portal.id}/readings")
    tab.click("Import a sheet")
    names = List.filled_by(count, n => "part-{n}.csv")
    for n, name in names {
      tab.add_file(name, "text/csv", "row,column,wall,date\n{n + 1},1,0.9,2027-01-01\n")
    }

    tab.drop_files("Sheet", names.map(name => name[..]))
    tab.click("Import")
    expect portal.walls(on: "2027-01-01").size
      == if tab.count(css("dialog")) == 0 { count } else { 0 }
  })
}

// ## The form's date, wherever the inspector goes

type Move =
  | choose
  | choose_today
  | save
  | look_at_day
  | tube_and_back
  | tube_and_link
  | other_condenser
  | other_tab
  | import_sheet
  | reload

// `n` is different at each move. It gives the date that was chosen, if one was.
fn make_move(portal: Portal, tab: BrowserTab, move: Move, n: Int) -> Text? {
  match move {
    :choose | :choose_today => {
      date: Text = if move is :choose { "{1960 + n}-05-05" } else { "2027-03-01" }
      tab.type("Date", date)
      return date
    }
    :save => enter_reading(tab, n / 20 + 2, n % 20 + 1, "1.1")
    :look_at_day => tab.click(css(".days a", showing: "Jan 1, 1955"))
    :tube_and_back | :tube_and_link => {
      tab.click(css("tbody tr:first-of-type a"))
      if move is :tube_and_back { tab.back() } else { tab.click("Readings") }
    }
    :other_condenser => {
      for link in ["Overview", "Unit 2", "Readings"] { tab.click(link) }
      tab.type("Date", "1951-01-01")
      for _ in 0..3 { tab.back() }
      wait(3s)  // Stet drops keys that follow on from typing in a field that has gone.
    }
    :other_tab => {
      other = portal.inspector.open_tab(tab.address())
      expect other.value("Date") == "2027-03-01"
      other.type("Date", "1952-01-01")
      other.close()
    }
    :import_sheet => {
      tab.click("Import a sheet")
      tab.type("Sheet", "date,row,column,wall\n1955-01-01,1,1,1.2")
      tab.click("Import")
    }
    :reload => tab.reload()
  }

  none
}

test "after any two moves, a reading is saved under the date that was last chosen in its tab"
    with scenarios, test_tabs {
  set_time_limit(2m)
  first = Move.all[each(0..Move.all.size)]
  play(() => {
    portal = bare_portal()
    _ = portal.add_condenser(Design { ..unit_1, name: "Unit 2" })
    portal.read([entry("1955-01-01", 1, 1, 1.2)])
    tab = portal.inspector.open_tab("/condensers/{portal.id}/readings")
    var chosen: Text = "2027-03-01"
    for i, second in Move.all {
      for j, move in [first, second, Move.save] {
        n = 3 * i + j
        chosen = make_move(portal, tab, move, n) else chosen
        expect tab.value("Date") == chosen
        if move is :save {
          expect all_saved(portal).has(entry(chosen, n / 20 + 2, n % 20 + 1, 1.1))
        }
      }
    }
  })
}
