import ../share/condenser { Millimeters }
import ../share/report { Standing, Tally }
import ../share/terms { Stage }
import ../share/wear { day }
import ./helpers { at, usual_readings, usual_terms }

fn evidence_of(readings: Map<Position, List<Reading>>, probe_error: ProbeError = 0) -> Evidence {
  Evidence { current_readings: readings, probe_error, replacements: Map() }
}

fn usual_evidence() -> Evidence {
  var tubes = Map<Position, List<Reading>>()
  for it in usual_readings() {
    tubes.get_or_insert(at(it.row, it.column), []).push(Reading { date: it.date, wall: it.wall })
  }

  evidence_of(tubes)
}

fn rows(tubes: [Tube]) -> List<Int> { tubes.map(tube => tube.position.row) }

fn list_for(plan: Plan, today: Str = "2027-03-01") -> (List<Int>, List<Int>) {
  list = assess(usual_evidence(), plan, day(today)).shortlist else panic("it has terms")
  (rows(list.offered), rows(list.left_over))
}

test "the most urgent tubes are offered, and the other risky ones are left over" {
  expect list_for(Plan(usual_terms())) == ([5, 2, 4], [1, 3])
  expect list_for(Plan(Terms { ..usual_terms(), plug_limit: 0 })) == ([], [5, 2, 4, 1, 3])
  expect list_for(Plan(Terms { ..usual_terms(), plug_limit: 9 })) == ([5, 2, 4, 1, 3], [])
}

test "a plug uses up room, whether or not its tube is at risk" {
  var plan = Plan(usual_terms())
  plan.mark([at(2, 12), at(10, 10)], Plug { stage: :approved, since: day("2027-01-01") })
  expect list_for(plan) == ([5], [4, 1, 3])
}

test "once the shutdown has passed, tubes are judged as of today" {
  expect list_for(Plan(usual_terms()), "2028-01-01").1 == [1, 3]
  expect list_for(Plan(usual_terms()), "2028-01-02").1 == [1, 3, 6]
}

test "with no terms, nothing is judged" {
  report = assess(usual_evidence(), none, day("2027-03-01"))
  expect report.shortlist is none and report.tubes.size == 8
  expect report.standings().values().all(it => it is :not_judged)
}

type Micrometers = Int where 600 <= it <= 900
type SmallLimit = Int where 0 <= it <= 6

// The model steps through the days, and shares no sums with the code. Each tube is read twice, 100
// days apart, and the shutdown is 200 days after the second time.
fn model_rank(first: Int, second: Int) -> (Int, Int)? {
  thinnest = min(first, second)
  if thinnest < 700 { return (0, thinnest) }
  for days in 1..=200 {
    if thinnest * 100 - (first - second) * days < 70_000 { return (days, second * 3 - first * 2) }
  }

  none
}

test "the ranking matches a plain model" (
  walls: List<(Micrometers, Micrometers)>,
  limit: SmallLimit,
) {
  var tubes = Map<Position, List<Reading>>(), expected = List<((Int, Int), Int)>()
  for i, (first, second) in walls[..min(walls.size, 300)] {
    tubes[at(i + 1, 1)] = [
      Reading { date: day("2027-01-01"), wall: Millimeters.units(first) },
      Reading { date: day("2027-04-11"), wall: Millimeters.units(second) },
    ]
    if model_rank(first, second) is some(rank) { expected.push((rank, i + 1)) }
  }

  plan = Plan(Terms { shutdown: day("2027-10-28"), minimum: 0.7, plug_limit: limit })
  list = assess(evidence_of(tubes), plan, day("2027-04-11")).shortlist else panic("it has terms")
  expect rows(list.ranked()) == expected.sorted().map(it => it.1)
  expect list.offered.size == min(limit, expected.size)
}

test "tubes that tie are ranked by row and then column, whatever order they come in" {
  var tubes = Map<Position, List<Reading>>()
  last = Reading { date: day("2027-01-01"), wall: each(0.6, 0.75) }
  for position in [at(2, 1), at(1, 10), at(1, 9)] {
    tubes[position] = [Reading { date: day("2026-01-01"), wall: 1.0 }, last]
  }

  evidence = evidence_of(tubes)
  list =
    assess(evidence, Plan(usual_terms()), day("2027-03-01")).shortlist else panic("it has terms")
  expect list.offered.map(tube => tube.position) == [at(1, 9), at(1, 10), at(2, 1)]
}

test "borderline tubes go by wall less margin, even below zero, and then by row and column" {
  var tubes = Map<Position, List<Reading>>()
  walls: List<(Position, Millimeters)> = [
    (at(1, 1), 0.9), (at(2, 1), 0.8), (at(1, 10), 0.8), (at(1, 9), 0.8),
  ]
  for (position, wall) in walls {
    tubes[position] = ["2026-10-01", "2027-01-01"].map(date => Reading { date: day(date), wall })
  }

  // Each margin is 1.787 mm.
  evidence = evidence_of(tubes, probe_error: 0.2)
  list =
    assess(evidence, Plan(usual_terms()), day("2027-03-01")).shortlist else panic("it has terms")
  expect list.borderline.map(tube => tube.position) == [at(1, 9), at(1, 10), at(2, 1), at(1, 1)]
}

test "a list's fingerprint changes with anything that's shown on it" {
  list = assess(usual_evidence(), Plan(usual_terms()), day("2027-03-01")).shortlist
    else panic("it has terms")
  var other = copy list
  expect other.fingerprint() == list.fingerprint()
  match each(0..9) {
    0 => other.terms.shutdown = day("2028-01-02")
    1 => other.terms.minimum = 0.701
    2 => other.room = 2
    3 => other.offered.swap(0, 1)
    4 => other.offered[2].wear.wall = 0.709
    5 => other.left_over[1].position = at(9, 9)
    6 => other.left_over[1].forecast = other.left_over[0].forecast
    7 => other.borderline.push(other.left_over[0])
    else => other.left_over.insert(0, other.offered.pop() else never)
  }

  expect other.fingerprint() != list.fingerprint()
}

// ## A model of the whole report
// There are nine tubes, so that readings and plugs often fall on the same one. Days are numbers,
// walls are micrometers, and the minimum is 700.

type Side = Int where 1 <= it <= 3
type ReadDay = Int where 0 <= it <= 30
type LaterDay = Int where 29 <= it <= 90
type NearMinimum = Int where 697 <= it <= 760
type SmallError = Int where 1 <= it <= 20

type Walls = Map<Int, NearMinimum>

data Sample { row: Side, column: Side, readings: List<(ReadDay, NearMinimum)> }

// `rank` is none unless the tube is at risk, and `worst` unless it's borderline.
data Outlook { standing: Standing, projected: Int?, rank: (Int, Int)? = none, worst: Int? = none }

fn date_of(number: Int) -> Date { Date.from_day_number(20_000 + number) }

// The lowest of the lines from each earlier reading to the day of the latest. A line ends at the
// thinnest wall if that was read later, and otherwise at the latest. It's level if the probe could
// explain it. This picks no rate.
fn model_wall(walls: Walls, error: Int, on: Int) -> Int? {
  (latest, thinnest) = (try walls.keys().max(), try walls.values().min())
  var lowest: Int? = none
  for earlier, wall in walls {
    if earlier == latest { continue }
    ends_thinnest = walls.any((later, it) => later > earlier and it == thinnest)
    end = if ends_thinnest { thinnest } else { walls[latest] }
    is_level = wall <= end or (earlier + 90 > latest and wall - error <= end + error)
    (span, lost) = (latest - earlier, if is_level { 0 } else { (wall - end) * max(0, on - latest) })
    lowest = min(lowest else thinnest, max(0, thinnest * span - lost) / span)
  }

  lowest
}

// The first whole micrometer that's enough.
fn model_margin(walls: Walls, error: Int, until: Int) -> Int? {
  (first, latest) = (try walls.keys().min(), try walls.keys().max())
  if first + 90 > latest { return none }
  var margin = error
  while (margin - error) * (latest - first) < 2 * error * (until - latest) { margin += 1 }
  margin
}

fn model_outlook(walls: Walls, error: Int, until: Int) -> Outlook {
  (thinnest, projected) =
    (walls.values().min() else panic("no readings"), model_wall(walls, error, until))
  if thinnest < 700 {
    return Outlook { standing: :left_over, projected, rank: (-1, thinnest) }
  }

  last_wall = projected else return Outlook { standing: :unknown, projected }
  if last_wall < 700 {
    var on = 0
    while (model_wall(walls, error, on) else never) >= 700 { on += 1 }
    return Outlook { standing: :left_over, projected, rank: (on, last_wall) }
  }

  days = walls.keys()
  is_spread = days.any(earlier => days.any(later => later >= earlier + 90))
  is_recent = days.any(on => on + 2_190 >= until)
  if not (is_spread and is_recent) { return Outlook { standing: :unknown, projected } }
  worst = last_wall - (model_margin(walls, error, until) else never)
  if worst < 700 { return Outlook { standing: :borderline, projected, worst } }
  Outlook { standing: :can_wait, projected }
}

test "a report matches a plain model, for any readings, error, plugs and days" (
  samples: List<Sample>,
  marks: List<(Side, Side, Stage)>,
  renewed: List<(Side, Side)>,
  room: SmallLimit,
  days: (LaterDay, LaterDay),
  some_error: SmallError,
) {
  error = each(0, Int(some_error))

  // These move the later days, so that readings fall on both sides of being 90 days apart, and
  // 2,190 days old.
  (gap, delay) = each((0, 0), (75, 0), (75, 2_160))
  (today, shutdown) = (days.0 + gap + delay, days.1 + gap + delay)
  walls = Map.of(samples, it => {
    dated = it.readings.map(((on, wall)) => (if on < 15 { Int(on) } else { on + gap }, wall))
    (at(it.row, it.column), Map.of(dated, pair => pair))
  })

  stages = Map.of(marks.first_items(4), ((row, column, stage)) => (at(row, column), stage))

  var standings = Map<Position, Standing>(), projected = Map<Position, Int?>()
  var at_risk = List<((Int, Int), Int, Int)>(), borderline = List<(Int, Int, Int)>()
  var margins = Map<Position, Int?>()
  for position, its_walls in walls {
    if its_walls.is_empty() { continue }
    outlook = model_outlook(its_walls, error, max(today, shutdown))
    standings[position] = outlook.standing
    projected[position] = outlook.projected
    margins[position] = model_margin(its_walls, error, max(today, shutdown))
    if outlook.worst is some(worst) and not stages.has(position) {
      borderline.push((worst, position.row, position.column))
    }

    if outlook.rank is some(rank) and not stages.has(position) {
      at_risk.push((rank, position.row, position.column))
    }
  }

  ranked = at_risk.sorted().map(((_, row, column)) => at(row, column))
  cut = min(room, ranked.size)
  for position in ranked[..cut] { standings[position] = :plug_now }
  for position, stage in stages {
    standings[position] = if stage is :approved { :approved } else { :plugged }
  }

  terms = Terms { shutdown: date_of(shutdown), minimum: 0.7, plug_limit: stages.size + room }
  replacements = Map.of(renewed, ((row, column)) => (at(row, column), date_of(-row)))
  evidence = Evidence {
    current_readings: as_readings(walls),
    probe_error: Millimeters.units(error),
    replacements,
  }

  report = assess(evidence, as_plan(terms, stages), date_of(today))
  list = report.shortlist else panic("it has terms")
  expect list.offered.map(tube => tube.position) == ranked[..cut]
  expect list.left_over.map(tube => tube.position) == ranked[cut..]
  expect Map.of(report.tubes, it => (it.position, it.forecast?.projected?.units)) == projected
  expect Map.of(report.tubes, it => (it.position, it.forecast?.margin?.units)) == margins
  expect list.borderline.map(tube => tube.position)
    == borderline.sorted().map(((_, row, column)) => at(row, column))
  expect report.standings() == standings
  both = stages.keys().filter(it => replacements.has(it)).sorted()
  expect report.replaced.sorted() == both.map(it => (it, date_of(-it.row)))
  expect report.tally() == model_tally(standings.values(), both.size)
}

fn model_tally(all: [Standing], replaced: Int) -> Tally {
  Tally {
    plug_now: all.count(it => it is :plug_now),
    left_over: all.count(it => it is :left_over),
    borderline: all.count(it => it is :borderline),
    approved: all.count(it => it is :approved),
    plugged: all.count(it => it is :plugged),
    unknown: all.count(it => it is :unknown),
    replaced,
  }
}

fn as_readings(walls: Map<Position, Walls>) -> Map<Position, List<Reading>> {
  var tubes = Map<Position, List<Reading>>()
  for position, its_walls in walls {
    tubes[position] =
      its_walls.map((on, wall) => Reading { date: date_of(on), wall: Millimeters.units(wall) })
  }

  tubes
}

fn as_plan(terms: Terms, stages: Map<Position, Stage>) -> Plan {
  var plan = Plan(terms)
  for position, stage in stages {
    plan.mark([position], Plug { stage, since: date_of(0) }) catch _ { panic("they fit the limit") }
  }

  plan
}
