// What must never happen in a condenser's report, for any readings, terms and plugs. The comment on
// each proof names the harm that it rules out. None of this runs.
import time { Date }
import ../share/condenser { Position, ProbeError }
import ../share/report { Report, Shortlist, Tube, has_tube }
import ../share/terms { Terms }
import ../share/wear { Reading, SteadyWall, Verdict, measure }
import ./plan { Plan }
import ./ranking { Evidence, assess, is_at_risk_with_no_plug, is_shortlist }

// A tube at risk drops out of sight, or a plug is offered that the limit has no room for.
pub proof fn no_risky_tube_is_lost(
  evidence: Evidence,
  plan: Plan,
  today: Date,
  position: Position,
) {
  claim assess(evidence, plan, today).shortlist is some(list)
    and plan.plugs.size + list.offered.size <= plan.terms.plug_limit
    and (list.left_over.is_empty() or plan.plugs.size + list.offered.size == plan.terms.plug_limit)
    and has_tube(list.offered + list.left_over, position)
      == (is_at_risk(readings_at(evidence, position), evidence.probe_error, plan.terms, today)
        and not plan.plugs.has(position))

  tube_has_its_verdict(evidence, plan, today, position)
}

// A borderline tube drops out of sight, or some other tube is listed for a spare plug.
pub proof fn no_borderline_tube_is_lost(
  evidence: Evidence,
  plan: Plan,
  today: Date,
  position: Position,
) {
  claim assess(evidence, plan, today).shortlist is some(list)
    and has_tube(list.borderline, position)
      == (is_borderline(readings_at(evidence, position), evidence.probe_error, plan.terms, today)
        and not plan.plugs.has(position))

  tube_has_its_verdict(evidence, plan, today, position)
}

proof fn tube_has_its_verdict(evidence: Evidence, plan: Plan, today: Date, position: Position) {
  spec tubes = assess(evidence, plan, today).tubes
  spec verdict =
    verdict_on(readings_at(evidence, position), evidence.probe_error, plan.terms, today)
  claim has_tube(tubes, position) == (verdict is not none)
  claim every tube in tubes {
    if tube.position == position { tube.forecast?.verdict == verdict and verdict is not none }
  }
}

spec fn readings_at(evidence: Evidence, position: Position) -> [Reading] {
  evidence.current_readings.get(position) else []
}

pub spec fn is_at_risk(
  readings: [Reading],
  probe_error: ProbeError,
  terms: Terms,
  today: Date,
) -> Bool {
  opaque

  verdict_on(readings, probe_error, terms, today) is some(:too_thin | :wears_out)
}

pub spec fn is_borderline(
  readings: [Reading],
  probe_error: ProbeError,
  terms: Terms,
  today: Date,
) -> Bool {
  opaque

  verdict_on(readings, probe_error, terms, today) == :borderline
}

spec fn verdict_on(
  readings: [Reading],
  probe_error: ProbeError,
  terms: Terms,
  today: Date,
) -> Verdict? {
  measure(readings, probe_error)?.verdict(terms.minimum, terms.horizon(today), probe_error)
}

// A tube's figures or standing come from something besides the readings that it's judged by. Other
// tubes only decide whether one that's at risk is offered or left over.
pub proof fn only_its_own_readings_count(
  evidence: Evidence,
  other: Evidence,
  plan: Plan?,
  today: Date,
  position: Position,
) {
  require readings_at(evidence, position) == readings_at(other, position)
  require evidence.probe_error == other.probe_error

  spec ours = assess(evidence, plan, today)
  spec theirs = assess(other, plan, today)
  claim judge_alike(ours, theirs, position)

  prove every tube in ours.tubes { tube.position != position or theirs.tubes.has(tube) }
  if plan is some(set) {
    standings_agree_with_lists(evidence, set, today, position)
    standings_agree_with_lists(other, set, today, position)
    tube_has_its_verdict(evidence, set, today, position)
    tube_has_its_verdict(other, set, today, position)
    no_risky_tube_is_lost(evidence, set, today, position)
    no_risky_tube_is_lost(other, set, today, position)
  }
}

pub spec fn judge_alike(ours: Report, theirs: Report, position: Position) -> Bool {
  (standing, other) = (ours.standings().get(position), theirs.standings().get(position))
  (every tube in ours.tubes { tube.position != position or theirs.tubes.has(tube) })
    and (standing == other
      or (standing is some(:plug_now | :left_over) and other is some(:plug_now | :left_over)))
}

// A guess from one reading is shown as if it were a forecast.
pub proof fn one_reading_is_never_projected(evidence: Evidence, plan: Plan?, today: Date) {
  claim every tube in assess(evidence, plan, today).tubes {
    if readings_at(evidence, tube.position).size == 1 {
      tube.wear.rate is none
        and tube.forecast?.projected is none
        and tube.forecast?.too_thin_from is none
        and tube.forecast?.verdict is not some(:lasts | :wears_out)
    }
  }
}

// A tube is left to wait on readings that say next to nothing. One that has no plug and isn't at
// risk waits or is borderline if its readings are good enough, and otherwise has to be read again.
pub proof fn no_tube_waits_on_weak_evidence(
  evidence: Evidence,
  plan: Plan,
  today: Date,
  position: Position,
) {
  spec own = readings_at(evidence, position)
  spec standing = assess(evidence, plan, today).standings().get(position)
  spec is_spared = not own.is_empty()
    and not plan.plugs.has(position)
    and not is_at_risk(own, evidence.probe_error, plan.terms, today)
  spec is_strong = spans_90_days(own) and is_recent(own, plan.terms, today)
  claim (standing is some(:can_wait | :borderline)) == (is_spared and is_strong)
  claim (standing == :unknown) == (is_spared and not is_strong)

  standings_agree_with_lists(evidence, plan, today, position)
}

spec fn spans_90_days(readings: [Reading]) -> Bool {
  any earlier in readings {
    any later in readings { later.date.day_number() - earlier.date.day_number() >= 90 }
  }
}

// A reading is from at most 2,190 days before both today and the shutdown.
spec fn is_recent(readings: [Reading], terms: Terms, today: Date) -> Bool {
  any it in readings {
    today.day_number() - it.date.day_number() <= 2_190
      and terms.shutdown.day_number() - it.date.day_number() <= 2_190
  }
}

// A tube is said to wait, though steady wear that fits its readings would leave it too thin.
pub proof fn no_tube_waits_on_the_probes_error(
  evidence: Evidence,
  plan: Plan,
  today: Date,
  position: Position,
  truth: SteadyWall,
) {
  spec own = readings_at(evidence, position)
  claim if (every it in own { truth.could_read(it, evidence.probe_error) })
      and truth.is_too_thin(plan.terms.minimum, plan.terms.horizon(today)) {
    assess(evidence, plan, today).standings().get(position) != :can_wait
  }

  standings_agree_with_lists(evidence, plan, today, position)
  wear.no_probe_error_hides_a_failure(
    own,
    evidence.probe_error,
    plan.terms.minimum,
    plan.terms.horizon(today),
    truth,
  )
}

// A condenser whose error was never set has a tube that no longer waits.
pub proof fn no_exact_tube_is_borderline(
  evidence: Evidence,
  plan: Plan,
  today: Date,
  position: Position,
) {
  claim if evidence.probe_error == 0 {
    assess(evidence, plan, today).standings().get(position) != :borderline
  }

  standings_agree_with_lists(evidence, plan, today, position)
}

// Doubt about its readings takes a tube off the lists, though its wall is too thin or is projected
// to be.
pub proof fn weak_evidence_hides_no_risk(
  evidence: Evidence,
  plan: Plan,
  today: Date,
  position: Position,
) {
  claim if measure(readings_at(evidence, position), evidence.probe_error) is some(wear)
      and (wear.wall_on(plan.terms.horizon(today)) else wear.wall) < plan.terms.minimum
      and not plan.plugs.has(position) {
    assess(evidence, plan, today).shortlist is some(list)
      and has_tube(list.offered + list.left_over, position)
  }

  no_risky_tube_is_lost(evidence, plan, today, position)
}

// The tube sheet says one thing about a tube, and the lists or the plan say another.
pub proof fn standings_agree_with_lists(
  evidence: Evidence,
  plan: Plan,
  today: Date,
  position: Position,
) {
  spec report = assess(evidence, plan, today)
  spec standing = report.standings().get(position)
  spec stage = plan.plugs.get(position)?.stage
  spec verdict =
    verdict_on(readings_at(evidence, position), evidence.probe_error, plan.terms, today)
  claim report.shortlist is some(list)
    and (standing == :plug_now) == has_tube(list.offered, position)
    and (standing == :left_over) == has_tube(list.left_over, position)
    and (standing == :borderline) == has_tube(list.borderline, position)
  claim (standing == :approved) == (stage == :approved)
  claim (standing == :plugged) == (stage == :plugged)
  claim (standing == :can_wait) == (stage is none and verdict == :lasts)
  claim (standing == :borderline) == (stage is none and verdict == :borderline)
  claim (standing == :unknown) == (stage is none and verdict is some(:unknown(_)))

  no_risky_tube_is_lost(evidence, plan, today, position)
  no_borderline_tube_is_lost(evidence, plan, today, position)
  if report.shortlist is some(list) {
    is_on_one_list(list, report.tubes, plan, position)
    if stage is not none {
      prove any it in report.plugs { it.0 == position and it.1.stage == stage }
    } else {
      prove every it in report.plugs { it.0 != position }
      tube_has_its_verdict(evidence, plan, today, position)
    }
  }
}

proof fn is_on_one_list(list: Shortlist, tubes: [Tube], plan: Plan, position: Position) {
  require tubes.all_distinct(tube => tube.position), is_shortlist(list, tubes, plan)
  claim not (has_tube(list.offered, position) and has_tube(list.left_over, position))
  claim has_tube(list.offered + list.left_over, position)
    == (has_tube(list.offered, position) or has_tube(list.left_over, position))

  spec at_risk = tubes.filter(tube => is_at_risk_with_no_plug(tube, plan))
  prove at_risk.all_distinct(tube => tube.position)
  permutation_distinct(list.offered + list.left_over, at_risk, tube => tube.position)
}

// The headline or the bar counts other tubes than the lists or the plan have.
pub proof fn counts_agree_with_lists(evidence: Evidence, plan: Plan, today: Date) {
  spec report = assess(evidence, plan, today)
  spec tally = report.tally()
  claim report.shortlist is some(list)
    and tally.plug_now == list.offered.size
    and tally.left_over == list.left_over.size
    and tally.borderline == list.borderline.size
  claim tally.replaced == report.replaced.size
  claim tally.approved == plan.plugs.values().count(plug => plug.stage is :approved)
  claim tally.approved + tally.plugged == plan.plugs.size
  claim tally.plugged + tally.approved + tally.plug_now <= plan.terms.plug_limit

  spec pairs = plan.plugs.map((position, plug) => (position, plug))
  permutation_filter(report.plugs, pairs, it => it.1.stage is :approved)
  prove report.plugs.count(it => it.1.stage is :approved)
    == pairs.count(it => it.1.stage is :approved)
  prove pairs.map(it => it.1) == plan.plugs.values()
  prove pairs.count(it => it.1.stage is :approved)
    == pairs.map(it => it.1).count(plug => plug.stage is :approved)
}
