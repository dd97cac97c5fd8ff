// Judges each tube, and ranks those at risk for the plugs that are left.
import time { Date }
import ../share/condenser { Position, ProbeError }
import ../share/report { Forecast, Report, Shortlist, Tube }
import ../share/terms { Plug, Terms }
import ../share/wear { Reading, Wear, measure }
import ./plan { Plan }

// What the firm has recorded about a condenser.
pub data Evidence {
  // `assess` counts every one of these. So a replaced tube's have to start at the day that it was
  // replaced, as those from access.stet do.
  current_readings: Map<Position, List<Reading>>,
  probe_error: ProbeError,

  // These are only for the warning about a replaced tube's plug or approval.
  replacements: Map<Position, Date>,
}

pub fn assess(evidence: Evidence, plan: Plan?, today: Date) -> Report {
  claim result.today == today
  claim are_judged(result.tubes, evidence, plan?.terms, today)
  claim if plan is some(set) {
    are_listed(result.plugs, set.plugs)
      and are_warned_of(result.replaced, evidence.replacements, set)
      and result.shortlist is some(list)
      and is_shortlist(list, result.tubes, set)
      and is_borderline_list(list.borderline, result.tubes, set)
  } else {
    result.plugs.is_empty() and result.replaced.is_empty() and result.shortlist is none
  }

  tubes = judge_all(evidence, plan?.terms, today)
  current = plan else return Report { today, tubes, plugs: [], replaced: [], shortlist: none }
  Report {
    today,
    shortlist: shortlist(tubes, current),
    tubes,
    plugs: in_order(current.plugs),
    replaced: replaced_with_plugs(evidence.replacements, current),
  }
}

fn replaced_with_plugs(replacements: Map<Position, Date>, plan: Plan) -> List<(Position, Date)> {
  claim are_warned_of(result, replacements, plan)

  replacements.map((position, day) => (position, day)).filter(it => plan.plugs.has(it.0))
}

fn in_order(plugs: Map<Position, Plug>) -> List<(Position, Plug)> {
  claim are_listed(result, plugs)

  plugs.map((position, plug) => (position, plug)).sorted_by(it => it.0)
}

fn judge_all(evidence: Evidence, terms: Terms?, today: Date) -> List<Tube> {
  claim are_judged(result, evidence, terms, today)
  claim every tube in result { is_dated(tube) }

  var tubes = List<Tube>()
  for position, readings in evidence.current_readings {
    invariant tubes.all_distinct(tube => tube.position)
    invariant every tube in tubes {
      not _rest.has(tube.position) and is_judged(tube, evidence, terms, today) and is_dated(tube)
    }

    wear = measure(readings, evidence.probe_error) else continue
    tubes.push(judge(position, wear, evidence.probe_error, terms, today))
  }

  tubes
}

fn judge(
  position: Position,
  wear: Wear,
  probe_error: ProbeError,
  terms: Terms?,
  today: Date,
) -> Tube {
  claim result.position == position
    and result.wear == wear
    and has_forecast(result, probe_error, terms, today)
  claim is_dated(result)

  set = terms else return Tube { position, wear, forecast: none }
  forecast = Forecast {
    verdict: wear.verdict(set.minimum, set.horizon(today), probe_error),
    projected: wear.wall_on(set.horizon(today)),
    margin: wear.margin_on(set.horizon(today), probe_error),
    too_thin_from: wear.too_thin_from(set.minimum),
  }

  Tube { position, wear, forecast }
}

fn shortlist(tubes: [Tube], plan: Plan) -> Shortlist {
  proved require every tube in tubes { is_dated(tube) }
  claim is_shortlist(result, tubes, plan)
  claim is_borderline_list(result.borderline, tubes, plan)

  ranked = tubes.filter(tube => needs_plug(tube, plan)).sorted_by(urgency)
  cut = min(plan.room(), ranked.size)
  Shortlist {
    terms: plan.terms,
    room: plan.room(),
    offered: ranked[..cut],
    left_over: ranked[cut..],
    borderline: borderline_list(tubes, plan),
  }
}

fn borderline_list(tubes: [Tube], plan: Plan) -> List<Tube> {
  claim is_borderline_list(result, tubes, plan)

  tubes
    .filter(tube => tube.forecast?.verdict == :borderline and not plan.plugs.has(tube.position))
    .sorted_by(tube => (wall_less_margin(tube), tube.position))
}

// In micrometers. It may be below zero.
fn wall_less_margin(tube: Tube) -> Int {
  (some(wall), some(margin)) =
    (tube.forecast?.projected, tube.forecast?.margin) else panic("a borderline tube has both")
  wall.units - margin.units
}

fn needs_plug(tube: Tube, plan: Plan) -> Bool {
  tube.is_risky() and not plan.plugs.has(tube.position)
}

// Lower is more urgent. Tubes that are too thin already come first, by their wall. The rest come by
// the day that they become too thin, and then by their wall at the shutdown. Ties go by position.
fn urgency(tube: Tube) -> (Int, Int, Int, Position) {
  day = tube.forecast?.too_thin_from else return (0, 0, tube.wear.wall.units, tube.position)
  (1, day.day_number(), tube.forecast?.projected?.units else 0, tube.position)
}

// `urgency` tells the two kinds of risk apart by whether the tube has a date.
spec fn is_dated(tube: Tube) -> Bool {
  forecast = tube.forecast else return true
  match forecast.verdict {
    :too_thin => forecast.too_thin_from is none
    :wears_out => forecast.too_thin_from is not none and forecast.projected is not none
    else => true
  }
}

// ## What a report has to say
// These are written from the rules in README.md and NOTES.md. They call nothing above, so a slip
// there can't change them too.

// Each tube that has readings is there once, with the wear and the forecast that they give.
spec fn are_judged(tubes: [Tube], evidence: Evidence, terms: Terms?, today: Date) -> Bool {
  tubes.all_distinct(tube => tube.position)
    and (every position, readings in evidence.current_readings {
      readings.is_empty() or (any tube in tubes { tube.position == position })
    })
    and (every tube in tubes { is_judged(tube, evidence, terms, today) })
}

spec fn is_judged(tube: Tube, evidence: Evidence, terms: Terms?, today: Date) -> Bool {
  evidence.current_readings.get(tube.position) is some(readings)
    and measure(readings, evidence.probe_error) == tube.wear
    and has_forecast(tube, evidence.probe_error, terms, today)
}

spec fn has_forecast(tube: Tube, probe_error: ProbeError, terms: Terms?, today: Date) -> Bool {
  set = terms else return tube.forecast is none
  tube.forecast is some(forecast)
    and forecast.verdict == tube.wear.verdict(set.minimum, set.horizon(today), probe_error)
    and forecast.projected == tube.wear.wall_on(set.horizon(today))
    and forecast.margin == tube.wear.margin_on(set.horizon(today), probe_error)
    and forecast.too_thin_from == tube.wear.too_thin_from(set.minimum)
}

spec fn are_listed(listed: [(Position, Plug)], plugs: Map<Position, Plug>) -> Bool {
  is_permutation(listed, plugs.map((position, plug) => (position, plug)))
    and listed.all_distinct(it => it.0)
    and (every it in listed { plugs.get(it.0) == it.1 })
    and (every position, plug in plugs { listed.has((position, plug)) })
}

// Each tube that has both a replacement and a plug or an approval is there once, with its day, and
// nothing else is.
pub spec fn are_warned_of(
  listed: [(Position, Date)],
  replacements: Map<Position, Date>,
  plan: Plan,
) -> Bool {
  opaque

  listed.all_distinct(it => it.0)
    and (every it in listed { replacements.get(it.0) == it.1 and plan.plugs.has(it.0) })
    and (every position, day in replacements {
      if plan.plugs.has(position) { listed.has((position, day)) }
    })
}

// Each tube at risk that has no plug is listed once, most urgent first, and nothing else is.
// Approving all that's offered keeps to the limit, and a tube is only left over if that's reached.
pub spec fn is_shortlist(list: Shortlist, tubes: [Tube], plan: Plan) -> Bool {
  listed = list.offered + list.left_over
  list.terms == plan.terms
    and plan.plugs.size + list.room == plan.terms.plug_limit
    and is_permutation(listed, tubes.filter(tube => is_at_risk_with_no_plug(tube, plan)))
    and (every i in 1..listed.size { may_precede(listed[i - 1], listed[i]) })
    and list.offered.size == min(list.room, listed.size)
}

pub spec fn is_at_risk_with_no_plug(tube: Tube, plan: Plan) -> Bool {
  tube.forecast?.verdict is some(:too_thin | :wears_out) and plan.plugs.get(tube.position) is none
}

spec fn may_precede(first: Tube, second: Tube) -> Bool {
  a = first.forecast else return false
  b = second.forecast else return false
  match (a.verdict, b.verdict) {
    (:too_thin, :too_thin) =>
      (first.wear.wall, first.position) <= (second.wear.wall, second.position)
    (:too_thin, :wears_out) => true
    (:wears_out, :wears_out) => a.too_thin_from is some(a_day)
      and b.too_thin_from is some(b_day)
      and a.projected is some(a_wall)
      and b.projected is some(b_wall)
      and (a_day.day_number(), a_wall, first.position)
        <= (b_day.day_number(), b_wall, second.position)
    else => false
  }
}

// Each borderline tube that has no plug is listed once, and nothing else is. They go by projected
// wall less margin, and then by row and column.
pub spec fn is_borderline_list(listed: [Tube], tubes: [Tube], plan: Plan) -> Bool {
  opaque

  is_permutation(listed, tubes.filter(tube => is_borderline_with_no_plug(tube, plan)))
    and (every i in 1..listed.size { could_be_thinner(listed[i - 1], listed[i]) })
}

spec fn is_borderline_with_no_plug(tube: Tube, plan: Plan) -> Bool {
  tube.forecast?.verdict is some(:borderline) and plan.plugs.get(tube.position) is none
}

// A borderline tube has both figures, as `Wear.verdict` claims.
spec fn could_be_thinner(first: Tube, second: Tube) -> Bool {
  if first.forecast?.projected is some(a_wall)
      and first.forecast?.margin is some(a_margin)
      and second.forecast?.projected is some(b_wall)
      and second.forecast?.margin is some(b_margin) {
    (a_wall.units - a_margin.units, first.position)
      <= (b_wall.units - b_margin.units, second.position)
  }
}
