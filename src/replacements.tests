// Replaced tubes: who records them, and what that does to a tube's figures and screen.
import tasks
import test_tabs { css }
import server/scenarios { kill, start }
import ../share/condenser { Design, Line }
import ../share/wear { day }
import ./condensers
import ./helpers { Portal, at, new_portal, unit_1 }
import ./main { play }
import ./reports

const square = Design { ..unit_1, rows: 10, columns: 10, new_wall: 1.245 }

// It has no readings, a minimum of 0.7 mm, a shutdown on 2028-10-01 and a limit of 5.
fn square_portal() -> Portal {
  portal = new_portal()
  portal.set_design(square)
  portal
}

fn Portal.set_design(self, design: Design) {
  saved = @ivy.send(Server.condensers.heading(@id)).design
  _ = @ivy.send(Server.condensers.update(@id, Edit.of(saved, design)))
}

fn Portal.replaced_on(self, row: Line, column: Line) -> Date? {
  @ned.send(Server.reports.tube(@id, row, column)).replaced_on
}

// Newest first, and without the entry that set the terms.
fn Portal.history(self) -> List<Text> {
  entries = @ned.open_tab("/condensers/{@id}/history").texts(css(".history li > div"))
  entries[..entries.size - 1]
}

// ## Recording one

test "a tube has one date, and the history has each change to it" with scenarios, test_tabs {
  play(() => {
    portal = square_portal()
    portal.replace(at(1, 2), "2025-04-01")
    portal.replace(at(1, 2), "2025-04-01")  // This changes nothing, so it isn't recorded.
    portal.replace(at(1, 2), "2026-11-01")
    kill()
    start([])
    expect portal.replaced_on(1, 2) == day("2026-11-01") and portal.replaced_on(2, 1) is none

    portal.remove_replacement(at(1, 2))
    expect portal.replaced_on(1, 2) is none
    expect portal.history() == [
      "ivy (ivy@example.com) removed the record of a replacement R1 C2: replaced on Nov 1, 2026",
      "ivy (ivy@example.com) changed a replacement's date from Apr 1, 2025 R1 C2: replaced on Nov 1, 2026",
      "ivy (ivy@example.com) recorded a replacement R1 C2: replaced on Apr 1, 2025",
    ]
  })
}

// A scene starts on 2027-03-01.
test "a replacement needs a tube, and a date that a reading could have" with scenarios {
  play(() => {
    portal = square_portal()
    for (position, date, reason) in [
      (at(1, 1), "2027-03-08", "A replacement can't be dated in the future."),
      (at(1, 1), "2027-03-02", "A replacement can't be dated in the future."),
      (at(1, 1), "1949-12-31", "A replacement can't be dated before 1950."),
      (at(1, 1), "", "Enter the day that it was replaced."),
      (at(11, 1), "2026-11-01", "R11 C1 is outside this condenser."),
      (at(1, 11), "2026-11-01", "R1 C11 is outside this condenser."),
    ] {
      recording = Server.replacements.set(portal.id, position, Edit.of(none, Date.parse(date)))
      expect portal.ivy.send(recording) fails e and e.message == reason
    }

    expect portal.replaced_on(1, 1) is none
    for date in ["1950-01-01", "2027-03-01"] {
      portal.replace(at(10, 10), date)
      expect portal.replaced_on(10, 10) == day(date)
    }
  })
}

test "no engineer can record, change or remove a replacement" with scenarios {
  play(() => {
    (portal, saved) = (square_portal(), day("2025-04-01"))
    portal.replace(at(1, 1), "{saved}")
    sue = portal.outsider()
    for position in [at(1, 1), at(1, 2)] {
      was = portal.replaced_on(position.row, position.column)
      setting = Server.replacements.set(portal.id, position, Edit.of(was, some(day("2026-11-01"))))
      expect portal.ned.send(setting) fails e and e.kind is :forbidden
      expect sue.send(setting) fails e and e.message == "There's no such condenser."
    }

    removing = Server.replacements.remove(portal.id, at(1, 1), Seen.of(saved))
    expect portal.ned.send(removing) fails e and e.kind is :forbidden
    expect sue.send(removing) fails e and e.message == "There's no such condenser."
    expect portal.replaced_on(1, 1) == saved and portal.replaced_on(1, 2) is none
  })
}

test "a condenser can't shrink past a replaced tube, though it has never been read" with scenarios {
  play(() => {
    portal = square_portal()
    smaller = each(Design { ..square, rows: 9 }, Design { ..square, columns: 9 })
    portal.replace(at(10, 10), "2026-11-01")
    expect portal.set_design(smaller) fails e
      and e.message == "R10 C10 is on record, and would be outside the condenser."
    portal.remove_replacement(at(10, 10))
    portal.set_design(smaller)
  })
}

test "of two changes and a removal that are sent at once, one counts" with scenarios {
  play(() => {
    (portal, saved) = (square_portal(), day("2025-04-01"))
    portal.replace(at(1, 1), "{saved}")
    wanted: List<Date?> = [day("2026-01-01"), day("2026-02-01"), none]
    replies = simulate(only: [], () => tasks.map_index(3, i => if wanted[i] is none {
      portal.ivy.post_call(Server.replacements.remove(portal.id, at(1, 1), Seen.of(saved)))
    } else {
      portal.ivy.post_call(
        Server.replacements.set(portal.id, at(1, 1), Edit.of(some(saved), wanted[i]))
      )
    }))

    expect replies.count(reply => reply.contains("changed_elsewhere")) == 2
    winner = replies.find_where(reply => reply.status() < 300) else panic("none was saved")
    expect portal.replaced_on(1, 1) == wanted[winner]
    expect portal.ned.send(Server.history.events(portal.id, none)).size == 3
  })
}
