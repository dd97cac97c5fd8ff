// What a station's engineer decides about a condenser.
import calls { Edit, Seen }
import time { Date }
import server/backend { Tx }
import ../share/condenser { Design, Position }
import ../share/report { Shortlist, Tube, has_tube }
import ../share/terms { Plug, Terms }
import ./access { Caller, Condenser }
import ./checks { chosen_tubes, no_terms }
import ./plan { Plan }
import ./report_proofs { is_at_risk, is_borderline }
import ./reports
import ./saved_plan { is_marked }
import ./state { State }

// The terms are none until the station first sets them.
export mutation set_terms(edit db: State, edit tx: Tx, id: Text, change: Edit<Terms?>) -> Terms? {
  // What's saved is what was typed, over the terms that were on the screen.
  claim if succeeds {
    result is not none
      and db.plan_of(id)?.terms == result
      and change.over((old db).plan_of(id)?.terms) returns typed
      and typed == result
  }

  found = access.to_decide(db, tx, id)
  saved = found.plan(db)
  terms = change.over(saved?.terms) else fail calls.invalid("Fill in the terms.")
  check_terms(terms, found.design, time.date(tx.now))
  if saved?.terms == terms { return terms }
  var plan = saved else Plan(terms)
  plan.set_terms(terms)
  saved_plan.save(edit db, tx, found, plan, :set_terms(terms))
  terms
}

fn check_terms(terms: Terms, design: Design, today: Date) {
  claim if succeeds {
    terms.shutdown >= today
      and terms.minimum < design.new_wall
      and terms.plug_limit <= design.rows * design.columns
  }

  if terms.has_expired(today) {
    fail calls.invalid("That date has already passed.", field: "shutdown")
  }

  if today.plus_months(120) is some(last) and terms.shutdown > last {
    fail calls.invalid("Choose a date within ten years.", field: "shutdown")
  }

  if terms.minimum >= design.new_wall {
    fail calls.invalid("A new tube's wall is only {design.new_wall} mm.", field: "minimum")
  }

  if terms.plug_limit > design.tube_count() {
    fail calls.invalid("There are only {design.tube_count()} tubes.", field: "plug_limit")
  }
}

// `seen` is the fingerprint of the shortlist that the tubes were chosen from.
export mutation approve(
  edit db: State,
  edit tx: Tx,
  id: Text,
  seen: Seen<Text>,
  positions: List<Position>,
) {
  spec day = time.date((old tx).now)

  // What's approved is what was chosen, from the list as it is now, which is the one that was seen.
  claim if succeeds {
    is_marked(db, old db, id, positions, Plug { stage: :approved, since: day })
      and access.to_see(old db, Caller.of_change(old tx), id) returns it
      and reports.report_on(old db, it, day).shortlist?.fingerprint() == seen.value
  }

  // The harm is a plug that's spent on a sound tube, or judged against a shutdown that has passed.
  claim if succeeds {
    (old db).plan_of(id) is some(was)
      and was.terms.shutdown >= day
      and (old db).probe_error_of(id) is some(probe_error)
      and (every it in positions {
        is_at_risk((old db).current_readings_of(id, it), probe_error, was.terms, day)
          or is_borderline((old db).current_readings_of(id, it), probe_error, was.terms, day)
      })
  }

  // Another is a borderline tube taking a plug that a tube at risk needs. So if any chosen tube
  // isn't at risk, the limit still covers all of those that are.
  claim if succeeds {
    access.to_see(old db, Caller.of_change(old tx), id) returns it
      and reports.report_on(old db, it, day).shortlist is some(list)
      and db.plan_of(id) is some(now)
      and ((every tube in positions { has_tube(list.offered + list.left_over, tube) })
        or now.plugs.size
            + (list.offered + list.left_over).count(tube => not now.plugs.has(tube.position))
          <= now.terms.plug_limit)
  }

  // The station's engineer isn't refused any tubes at risk that fit the limit, or any borderline
  // ones that fit the spare plugs.
  claim if access.to_decide(old db, old tx, id) returns it
      and (old db).plan_of(id) is some(was)
      and was.terms.shutdown >= day
      and reports.report_on(old db, it, day).shortlist is some(list)
      and identical(seen, Seen.of(list.fingerprint()))
      and 1 <= positions.size <= was.terms.plug_limit - was.plugs.size
      and is_fair_choice(list, positions) {
    succeeds
  }

  found = access.to_decide(db, tx, id)
  today = time.date(tx.now)
  var plan = found.plan(db) else fail no_terms()
  tubes = approvable(db, found, seen, positions, today)
  plan.mark(tubes, Plug { stage: :approved, since: today })
  spec shown = reports.report_on(db, found, today).shortlist
  proof if shown is some(list) {
    each_approval_meets_a_need(list.offered + list.left_over, tubes, plan)
  }

  saved_plan.save(edit db, tx, found, plan, :approved(tubes))
}

// Each approved tube that was at risk leaves one fewer that needs a plug.
proof fn each_approval_meets_a_need(at_risk: [Tube], approved: [Position], plan: Plan) {
  require approved.all_distinct(it => it), every it in approved { plan.plugs.has(it) }
  claim approved.size + at_risk.count(tube => not plan.plugs.has(tube.position))
    <= at_risk.size + not_among(at_risk, approved).size

  spec needed = approved.filter(it => has_tube(at_risk, it))
  spec met = at_risk.filter(tube => plan.plugs.has(tube.position))
  pigeonhole(needed, it => it, met.map(tube => tube.position))
  prove needed.size + not_among(at_risk, approved).size == approved.size
  prove met.size + at_risk.count(tube => not plan.plugs.has(tube.position)) == at_risk.size
}

spec fn not_among(tubes: [Tube], positions: [Position]) -> [Position] {
  positions.filter(it => not has_tube(tubes, it))
}

spec fn is_fair_choice(list: Shortlist, positions: [Position]) -> Bool {
  (every it in positions { has_tube(list.offered + list.left_over, it) })
    or ((every it in positions { has_tube(list.borderline, it) })
      and positions.size + list.offered.size + list.left_over.size <= list.room)
}

fn approvable(
  db: State,
  found: Condenser,
  seen: Seen<Text>,
  positions: [Position],
  today: Date,
) -> List<Position> {
  claim if succeeds {
    (every it: Position { result.has(it) == positions.has(it) })
      and reports.report_on(db, found, today).shortlist?.fingerprint() == seen.value
      and db.plan_of(found.id) is some(plan)
      and plan.terms.shutdown >= today
      and (every it in result {
        (is_at_risk(db.current_readings_of(found.id, it), found.probe_error, plan.terms, today)
            or is_borderline(
              db.current_readings_of(found.id, it),
              found.probe_error,
              plan.terms,
              today,
            ))
          and not plan.plugs.has(it)
      })
  }

  claim if succeeds {
    result.all_distinct(it => it)
      and reports.report_on(db, found, today).shortlist is some(list)
      and not_among(list.offered + list.left_over, result).size <= list.spare()
  }

  claim if reports.report_on(db, found, today).shortlist is some(list)
      and list.terms.shutdown >= today
      and identical(seen, Seen.of(list.fingerprint()))
      and not positions.is_empty()
      and is_fair_choice(list, positions) {
    succeeds and result.size <= positions.size
  }

  shortlist = reports.report_on(db, found, today).shortlist else fail no_terms()
  if shortlist.terms.has_expired(today) {
    fail calls.invalid("That shutdown has passed. Set the next one before approving tubes.")
  }

  seen.check_unchanged(
    shortlist.fingerprint(),
    "The list has changed since you saw it, so nothing was approved. Check it, and approve again.",
  )
  tubes = chosen_tubes(positions)
  prove if is_fair_choice(shortlist, positions) { is_fair_choice(shortlist, tubes) }
  check_listed(shortlist, tubes)
  tubes
}

// Each tube has to be at risk, or else be borderline and have a spare plug.
fn check_listed(shortlist: Shortlist, positions: [Position]) {
  spec unranked = not_among(shortlist.offered + shortlist.left_over, positions)
  claim succeeds
    == ((every it in unranked { has_tube(shortlist.borderline, it) })
      and unranked.size <= shortlist.spare())
  claim if is_fair_choice(shortlist, positions) { succeeds }

  at_risk = Set.of(shortlist.ranked().map(tube => tube.position))
  borderline = Set.of(shortlist.borderline.map(tube => tube.position))
  others = positions.filter(it => not at_risk.has(it))
  proof filter_same(
    positions,
    it => not at_risk.has(it),
    it => not has_tube(shortlist.offered + shortlist.left_over, it),
  )
  if others.first_where(it => not borderline.has(it)) is some(other) {
    fail calls.invalid("{other.label()} isn't on the list of tubes at risk.")
  }

  if others.size > shortlist.spare() {
    wanted = others.size.with_noun("borderline tube", "borderline tubes")
    fail calls.invalid(
      "That's {wanted}, and {shortlist.spare_in_words()}, so nothing was approved."
    )
  }
}
