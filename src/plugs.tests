import calls { Edit, Seen }
import tasks
import test_tabs { css }
import server/scenarios { kill, start, wait }
import ../share/condenser { Design, ProbeError }
import ../share/terms { Terms }
import ./condensers
import ./helpers { Portal, at, bare_portal, download, inspected, listed, unit_1, usual_terms }
import ./history
import ./main { play }
import ./reports
import ./planning

test "recorded plugs have to fit the condenser and the limit" with scenarios {
  play(() => {
    portal = inspected()
    portal.engineer.send(portal.approval([at(5, 15), at(2, 12)]))
    expect portal.engineer.send(Server.plugs.record(portal.id, [at(11, 1)])) fails e
      and e.message == "R11 C1 is outside this condenser."
    expect portal.engineer.send(Server.plugs.record(portal.id, [at(10, 1), at(10, 2)])) fails e
      and e.message == "That would make 4 plugged or approved, and the limit is 3."

    portal.engineer.send(Server.plugs.record(portal.id, [at(10, 1), at(5, 15)]))
    expect portal.plugs(:plugged) == [at(5, 15), at(10, 1)]
      and portal.plugs(:approved) == [at(2, 12)]
    shrinking = Server.condensers.update(portal.id, Edit.of(unit_1, Design { ..unit_1, rows: 9 }))
    expect portal.inspector.send(shrinking) fails e and e.message.starts_with("R10 C1 is on record")
  })
}

test "no plug is recorded before there's a limit" with scenarios {
  play(() => {
    portal = bare_portal()
    expect portal.engineer.send(Server.plugs.record(portal.id, [at(1, 1)])) fails e
      and e.message == "Set the shutdown date, the minimum wall and the plug limit first."
  })
}

test "an old screen can't withdraw a plugged tube, or plug a withdrawn one" with scenarios {
  play(() => {
    portal = inspected()
    portal.engineer.send(portal.approval([at(5, 15), at(2, 12)]))
    portal.engineer.send(Server.plugs.finish(portal.id, [at(5, 15)]))
    portal.engineer.send(Server.plugs.release(portal.id, :approved, [at(2, 12)]))
    expect portal.engineer.send(Server.plugs.release(portal.id, :approved, [at(5, 15)])) fails e
      and e.message == "R5 C15 is no longer listed as approved, so nothing was changed."
    expect portal.engineer.send(Server.plugs.finish(portal.id, [at(2, 12)])) fails e
      and e.kind is :invalid
    expect portal.plugs(:plugged) == [at(5, 15)] and portal.plugs(:approved).is_empty()
  })
}

test "neither the firm nor another station can touch a station's plugs" with scenarios {
  play(() => {
    portal = inspected()
    portal.engineer.send(portal.approval([at(5, 15)]))
    sue = portal.add_southport().engineer
    for call in [
      Server.plugs.finish(portal.id, [at(5, 15)]),
      Server.plugs.record(portal.id, [at(1, 1)]),
      Server.plugs.release(portal.id, :approved, [at(5, 15)]),
    ] {
      expect portal.inspector.send(call) fails e and e.kind is :forbidden
      expect sue.send(call) fails e and e.kind is :not_found
    }
  })
}

test "of a withdrawal and two reports of plugging that are sent at once, one counts"
    with scenarios {
  play(() => {
    portal = inspected()
    portal.engineer.send(portal.approval([at(5, 15)]))
    rivals = [
      Server.plugs.release(portal.id, :approved, [at(5, 15)]),
      Server.plugs.finish(portal.id, [at(5, 15)]),
      Server.plugs.finish(portal.id, [at(5, 15)]),
    ]

    replies =
      simulate(only: [], () => tasks.map_index(3, i => portal.engineer.post_call(rivals[i])))
    expect replies.count(reply => reply.status() < 300) == 1
    expect replies.count(reply => reply.contains("is no longer listed as approved")) == 2
    expect portal.plugs(:plugged).size == if replies[0].status() < 300 { 0 } else { 1 }
    expect portal.plugs(:approved).is_empty()
  })
}

// ## A model of the plan
// The rules and claims stop a wrong change. This also checks that each fair one is accepted.

// A tube is known by its row in the usual readings. 6 and 8 aren't at risk, and 7 has one reading.
type Row = Int where 1 <= it <= 8
type Rows = List<Row> where it.size <= 3
type Limit = Int where 0 <= it <= 7

// A margin is three times the error, and tubes 6 and 8 are projected at 0.7 and 1.1 mm.
table Probe | error: ProbeError | borderline_count: Int {
  exact     | 0                 | 0
  fine      | 0.02              | 1
  coarse    | 0.2               | 2
}

// `approve_as_seen` approves from the list as it was at the last `look`. `replace` records a day
// that's after all of the tube's readings, or else removes that record.
type Step =
  | approve(Rows)
  | look
  | approve_as_seen(Rows)
  | finish(Rows)
  | record(Rows)
  | release(Stage, Rows)
  | set_limit(Limit)
  | set_probe(Probe)
  | replace(Row)
  | crash

type Steps = List<Step> where it.size <= 24

data Model {
  probe: Probe,
  limit: Int = 3,
  stages: Map<Int, Stage> = Map(),
  replaced: Set<Int> = Set(),
}

fn Model.is_open(self, row: Int) -> Bool { not @stages.has(row) and not @replaced.has(row) }

fn Model.at_risk(self) -> List<Int> { [5, 2, 4, 1, 3].filter(row => @is_open(row)) }

fn Model.borderline(self) -> List<Int> {
  [6, 8][..@probe.borderline_count].filter(row => @is_open(row))
}

// The error shows in the margins, and tube 5 has none.
fn Model.shown(self) -> (Int, Int, List<(Int, Probe?)>) {
  listed =
    (@at_risk() + @borderline()).map(row => (row, if row == 5 { none } else { some(@probe) }))
  (@limit, @stages.size, listed)
}

// If any is borderline, the limit has to cover them along with every tube at risk.
fn Model.may_approve(self, rows: [Row]) -> Bool {
  extra = @borderline().count(row => rows.any(it => it == row))
  rows.all(it => (@at_risk() + @borderline()).has(it))
    and (extra == 0 or @stages.size + @at_risk().size + extra <= @limit)
}

// It's none if the step is refused.
fn Model.after(self, step: Step, seen: Model) -> Model? {
  next = match step {
    :approve_as_seen(_) if seen.shown() != @shown() => return none
    :approve(rows) | :approve_as_seen(rows) => try @moving(rows, @may_approve(rows), :approved)
    :finish(rows) => try @moving(rows, rows.all(it => @stages.get(it) == :approved), :plugged)
    :record(rows) => try @moving(rows, rows.any(it => @stages.get(it) != :plugged), :plugged)
    :release(stage, rows) => try @moving(rows, rows.all(it => @stages.get(it) == stage), none)
    :set_limit(limit) => Model { ..self, limit }
    :set_probe(probe) => Model { ..self, probe }
    :replace(row) => {
      var changed = copy self
      if @replaced.has(row) {
        _ = changed.replaced.swap_remove(row)
      } else {
        _ = changed.replaced.add(row)
      }

      changed
    }
    :look | :crash => copy self
  }

  if next.stages.size <= next.limit { next } else { none }
}

fn Model.moving(self, rows: [Row], is_fair: Bool, to: Stage?) -> Model? {
  if rows.is_empty() or not is_fair { return none }
  var next = copy self
  for row in rows {
    if to is some(stage) { next.stages[row] = stage } else { _ = next.stages.swap_remove(row) }
  }

  next
}

fn fingerprint_of(portal: Portal) -> Text { portal.report().shortlist?.fingerprint() else never }

fn take_step(portal: Portal, step: Step, edit seen: Text) {
  (ned, id) = (portal.engineer, portal.id)
  match step {
    :approve(rows) => ned.send(portal.approval(tubes_in(rows)))
    :look => seen = fingerprint_of(portal)
    :approve_as_seen(rows) => ned.send(Server.planning.approve(id, Seen.of(seen), tubes_in(rows)))
    :finish(rows) => ned.send(Server.plugs.finish(id, tubes_in(rows)))
    :record(rows) => ned.send(Server.plugs.record(id, tubes_in(rows)))
    :release(stage, rows) => ned.send(Server.plugs.release(id, stage, tubes_in(rows)))
    :set_limit(plug_limit) => portal.set_terms(Terms { ..usual_terms(), plug_limit })
    :set_probe(probe) => portal.set_probe_error(probe.error)
    :replace(row) => if ned.send(Server.reports.tube(id, row, row + 10)).replaced_on is none {
      portal.replace(at(row, row + 10), "2027-02-01")
    } else {
      portal.remove_replacement(at(row, row + 10))
    }
    :crash => {
      kill()
      start([])
    }
  }
}

fn tubes_in(rows: [Row]) -> List<Position> { rows.map(row => at(row, row + 10)) }

fn newest_event(portal: Portal) -> Int {
  portal.engineer.send(Server.history.events(portal.id, none))[0].number
}

test "the server agrees with a plain model of the plan" (steps: Steps) with scenarios {
  set_time_limit(2m)
  play(() => {
    portal = inspected()

    // The second start has two borderline tubes, and one spare plug.
    var model = each(Model { probe: :exact }, Model { probe: :coarse, limit: 6 })
    portal.set_probe_error(model.probe.error)
    portal.set_terms(Terms { ..usual_terms(), plug_limit: model.limit })
    var seen_model = copy model
    var seen = fingerprint_of(portal), event_count = newest_event(portal)
    for step in steps {
      if step is :look { seen_model = model }
      if model.after(step, seen_model) is some(next) {
        take_step(portal, step, edit seen)
        if next != model { event_count += 1 }
        model = next
      } else {
        expect take_step(portal, step, edit seen) fails e
          and (e.kind is :invalid or e.code == "changed_elsewhere")
      }

      report = portal.report()
      list = report.shortlist else panic("it has terms")
      expect Map.of(report.plugs, it => (Int(it.0.row), it.1.stage)) == model.stages
      expect list.ranked().map(tube => Int(tube.position.row)) == model.at_risk()
      expect list.offered.size == min(model.limit - model.stages.size, model.at_risk().size)
      expect list.borderline.map(tube => Int(tube.position.row)) == model.borderline()
      expect list.spare() == max(0, model.limit - model.stages.size - model.at_risk().size)
      expect newest_event(portal) == event_count
    }
  })
}

// ## Through the page

test "the engineer marks, withdraws, records and takes back plugs" with scenarios, test_tabs {
  play(() => {
    portal = inspected()
    portal.engineer.send(portal.approval([at(5, 15), at(2, 12), at(4, 14)]))
    tab = portal.engineer.open_tab("/condensers/{portal.id}/plugs")
    expect listed(tab, "approved") == ["R2 C12", "R4 C14", "R5 C15"]
    tab.click("Select R5 C15")
    tab.click("Mark ticked as plugged")
    tab.click("Select R4 C14")
    tab.click("Withdraw ticked")
    tab.click("Yes")

    tab.click("Record other plugs")
    tab.type("Row and column, one tube to a line", "1, 2\n3")
    tab.click("Record as plugged")
    expect tab.is_visible("Line 2 isn't a row and a column.")
    tab.type("Row and column, one tube to a line", "R1 C2\n")
    tab.click("Record as plugged")
    expect listed(tab, "approved") == ["R2 C12"] and listed(tab, "plugged") == ["R1 C2", "R5 C15"]

    tab.click("Select R1 C2")
    tab.click("Take back ticked")
    tab.click("Yes")
    theirs = portal.inspector.open_tab("/condensers/{portal.id}/plugs")
    expect theirs.texts(css("section h2")) == ["Approved (1)", "Plugged (1)"]
    expect theirs.texts(css("section header button")) == ["Download", "Print"]
  })
}

test "the crew's download has just the approved tubes" with scenarios, test_tabs {
  play(() => {
    portal = inspected()
    portal.engineer.send(portal.approval([at(5, 15), at(3, 13)]))
    portal.engineer.send(Server.plugs.record(portal.id, [at(2, 12)]))
    tab = portal.engineer.open_tab("/condensers/{portal.id}/plugs")
    lines = download(tab)
    expect tab.downloads()[0].name == "Unit 1 tubes to plug.csv"
    expect lines == [
      "Row,Column,Standing,Readings,Last read,Thinnest wall (mm),Wear (mm a year),At shutdown (mm),Too thin from,Note on the rate",
      "3,13,Approved,2,2027-01-01,0.900,0.300,0.600,2027-09-02,",
      "5,15,Approved,1,2027-01-01,0.600,,,Already,",
    ]
  })
}

test "each button acts on all of the ticked tubes, and on none if it's called off"
    with scenarios, test_tabs {
  play(() => {
    portal = inspected()
    portal.set_terms(Terms { ..usual_terms(), plug_limit: 9 })
    portal.engineer.send(portal.approval([at(1, 11), at(2, 12), at(3, 13), at(4, 14), at(5, 15)]))
    wait(24h)
    tab = portal.engineer.open_tab("/condensers/{portal.id}/plugs")
    tab.click("Select R1 C11")
    tab.click("Select R3 C13")
    tab.click("Mark ticked as plugged")
    expect portal.plugs(:plugged) == [at(1, 11), at(3, 13)]

    tab.click("Select R2 C12")
    tab.click("Select R5 C15")
    tab.click("Withdraw ticked")
    tab.click("Cancel")
    expect portal.plugs(:approved).size == 3
    tab.click("Withdraw ticked")
    tab.click("Yes")

    tab.click("Record other plugs")
    tab.type("Row and column, one tube to a line", "9, 1\n\n9, 2")
    tab.click("Record as plugged")
    expect listed(tab, "plugged") == ["R1 C11", "R3 C13", "R9 C1", "R9 C2"]
    expect tab.texts(css(".list-plugged tbody tr"))[0]
      == "R1 C11 Mar 2, 2027 0.750 0.100 0.650 Jul 3, 2027 Jan 1, 2027"
    expect tab.texts(css(".list-approved tbody tr"))
      == ["R4 C14 Mar 1, 2027 0.710 0.040 0.670 Apr 3, 2027 Jan 1, 2027"]

    // A tube that was never read has no figures, which isn't the same as a wall of 0.
    tab.click("Tubes")
    expect download(tab).last() == "9,2,Plugged,0,,,,,,"
  })
}
