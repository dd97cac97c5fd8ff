import ../share/condenser { Millimeters }
import ../share/terms { Plug }
import ../share/wear { day }
import ./helpers { at, usual_readings, usual_terms }

fn usual_tubes() -> Map<Position, List<Reading>> {
  var tubes = Map<Position, List<Reading>>()
  for it in usual_readings() {
    tubes.get_or_insert(at(it.row, it.column), []).push(Reading { date: it.date, wall: it.wall })
  }

  tubes
}

fn rows(tubes: [Tube]) -> List<Int> { tubes.map(tube => tube.position.row) }

fn list_for(plan: Plan, today: Str = "2027-03-01") -> (List<Int>, List<Int>) {
  list = assess(usual_tubes(), plan, day(today)).shortlist else panic("it has terms")
  (rows(list.offered), rows(list.left_over))
}

test "the most urgent tubes are offered, and the other risky ones are left over" {
  expect list_for(Plan(usual_terms())) == ([5, 2, 4], [1, 3])
  expect list_for(Plan(Terms { ..usual_terms(), plug_limit: 0 })) == ([], [5, 2, 4, 1, 3])
  expect list_for(Plan(Terms { ..usual_terms(), plug_limit: 9 })) == ([5, 2, 4, 1, 3], [])
}

test "a plug uses up room, whether or not its tube is at risk" {
  var plan = Plan(usual_terms())
  plan.mark([at(2, 12), at(10, 10)], Plug { stage: :approved, since: day("2027-01-01") })
  expect list_for(plan) == ([5], [4, 1, 3])
}

test "once the shutdown has passed, tubes are judged as of today" {
  expect list_for(Plan(usual_terms()), "2028-01-01").1 == [1, 3]
  expect list_for(Plan(usual_terms()), "2028-01-02").1 == [1, 3, 6]
}

test "with no terms, nothing is judged" {
  report = assess(usual_tubes(), none, day("2027-03-01"))
  expect report.shortlist is none and report.tubes.size == 8
  expect report.standings().values().all(it => it is :not_judged)
}

type Micrometers = Int where 600 <= it <= 900
type SmallLimit = Int where 0 <= it <= 6

// The model steps through the days, and shares no sums with the code. Each tube is read twice, 100
// days apart, and the shutdown is 200 days after the second time.
fn model_rank(first: Int, second: Int) -> (Int, Int)? {
  thinnest = min(first, second)
  if thinnest < 700 { return (0, thinnest) }
  for days in 1..=200 {
    if thinnest * 100 - (first - second) * days < 70_000 { return (days, second * 3 - first * 2) }
  }

  none
}

test "the ranking matches a plain model" (
  walls: List<(Micrometers, Micrometers)>,
  limit: SmallLimit,
) {
  var tubes = Map<Position, List<Reading>>(), expected = List<((Int, Int), Int)>()
  for i, (first, second) in walls[..min(walls.size, 300)] {
    tubes[at(i + 1, 1)] = [
      Reading { date: day("2027-01-01"), wall: Millimeters.units(first) },
      Reading { date: day("2027-04-11"), wall: Millimeters.units(second) },
    ]
    if model_rank(first, second) is some(rank) { expected.push((rank, i + 1)) }
  }

  plan = Plan(Terms { shutdown: day("2027-10-28"), minimum: 0.7, plug_limit: limit })
  list = assess(tubes, plan, day("2027-04-11")).shortlist else panic("it has terms")
  expect rows(list.ranked()) == expected.sorted().map(it => it.1)
  expect list.offered.size == min(limit, expected.size)
}
