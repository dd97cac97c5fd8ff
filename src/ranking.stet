// Judges each tube, and ranks those at risk for the plugs that are left.
import time { Date }
import ../share/condenser { Position }
import ../share/report { Forecast, Report, Shortlist, Tube }
import ../share/terms { Terms }
import ../share/wear { Reading, Wear, measure }
import ./plan { Plan }

pub fn assess(readings: Map<Position, List<Reading>>, plan: Plan?, today: Date) -> Report {
  // No tube is lost on the way from its readings to the list.
  claim if plan is some(set) {
    result.shortlist is some(list)
      and (every position, its_readings in readings {
        if measure(its_readings) is some(wear)
            and wear.verdict(set.terms.minimum, set.terms.horizon(today)) is :too_thin | :wears_out
            and not set.plugs.has(position) {
          tube = judge(position, wear, set.terms, today)
          list.offered.has(tube) or list.left_over.has(tube)
        }
      })
  }

  tubes = judge_all(readings, plan?.terms, today)
  current = plan else return Report { today, tubes, plugs: [], shortlist: none }
  plugs = current.plugs.map((position, plug) => (position, plug)).sorted_by(it => it.0)
  Report { today, shortlist: shortlist(tubes, current), tubes, plugs }
}

fn judge_all(readings: Map<Position, List<Reading>>, terms: Terms?, today: Date) -> List<Tube> {
  claim every position, its_readings in readings {
    if measure(its_readings) is some(wear) { result.has(judge(position, wear, terms, today)) }
  }

  var tubes = List<Tube>()
  for position, its_readings in readings {
    wear = measure(its_readings) else continue
    tubes.push(judge(position, wear, terms, today))
  }

  tubes
}

fn judge(position: Position, wear: Wear, terms: Terms?, today: Date) -> Tube {
  set = terms else return Tube { position, wear, forecast: none }
  forecast = Forecast {
    verdict: wear.verdict(set.minimum, set.horizon(today)),
    projected: wear.wall_on(set.horizon(today)),
    too_thin_from: wear.too_thin_from(set.minimum),
  }

  Tube { position, wear, forecast }
}

fn shortlist(tubes: [Tube], plan: Plan) -> Shortlist {
  spec listed = result.offered + result.left_over

  // Each tube at risk that has no plug is listed once, most urgent first, and nothing else is.
  claim is_permutation(listed, tubes.filter(tube => needs_plug(tube, plan)))
  claim every tube in tubes {
    if needs_plug(tube, plan) { result.offered.has(tube) or result.left_over.has(tube) }
  }

  claim every i in 1..listed.size { urgency(listed[i - 1]) <= urgency(listed[i]) }

  // Approving all that's offered keeps to the limit, and a tube is only left over if that's
  // reached.
  claim plan.plugs.size + result.offered.size <= plan.terms.plug_limit
  claim result.left_over.is_empty()
    or plan.plugs.size + result.offered.size == plan.terms.plug_limit

  ranked = tubes.filter(tube => needs_plug(tube, plan)).sorted_by(urgency)
  cut = min(plan.room(), ranked.size)
  Shortlist {
    terms: plan.terms,
    room: plan.room(),
    offered: ranked[..cut],
    left_over: ranked[cut..],
  }
}

fn needs_plug(tube: Tube, plan: Plan) -> Bool {
  tube.is_risky() and not plan.plugs.has(tube.position)
}

// Lower is more urgent. Tubes that are too thin already come first, by their wall. The rest come by
// the day that they become too thin, and then by their wall at the shutdown.
fn urgency(tube: Tube) -> (Int, Int, Int) {
  day = tube.forecast?.too_thin_from else return (0, 0, tube.wear.wall.units)
  (1, day.day_number(), tube.forecast?.projected?.units else 0)
}
