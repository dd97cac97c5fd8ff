pub fn day(text: Str) -> Date { Date.parse(text) else panic("that isn't a date") }

fn wear_of(readings: [(Str, Wall)], probe_error: ProbeError = 0) -> Wear {
  measure(readings.map(((date, wall)) => Reading { date: day(date), wall }), probe_error)
    else panic("no readings")
}

test "steady wear is carried on to the shutdown" {
  wear = wear_of([("2025-01-01", 1.1), ("2027-01-01", 0.9)])
  expect wear.rate?.per_year() == 0.1
  expect wear.wall_on(day("2028-01-01")) == 0.8
  expect wear.too_thin_from(0.8) == day("2028-01-02")
  expect wear.verdict(0.8, day("2028-01-01"), 0) is :lasts
  expect wear.verdict(0.8, day("2028-01-02"), 0) is :wears_out
}

test "one reading gives no rate, though it can show that a tube is too thin" {
  wear = wear_of([("2027-01-01", 0.7)])
  expect wear.rate is none and wear.wall_on(day("2028-01-01")) is none
  expect wear.verdict(0.7, day("2028-01-01"), 0) is :unknown(:one_reading)
  expect wear.verdict(0.701, day("2028-01-01"), 0) is :too_thin
}

test "of the reasons to read a tube again, the first that applies is given" {
  far_off = day("2040-01-01")
  expect wear_of([("2027-01-01", 1.0)]).verdict(0.7, far_off, 0) is :unknown(:one_reading)
  expect wear_of([("2027-01-01", 1.0), ("2027-01-02", 1.0)]).verdict(0.7, far_off, 0)
    is :unknown(:too_close)
}

test "the faster of recent and long-term wear is used, whatever order the readings are in" {
  sped_up = wear_of([("2027-01-01", 0.9), ("2021-01-01", 1.15), ("2026-01-01", 1.1)])
  expect sped_up.rate == Rate { lost: 0.2, days: 365 }
  slowed = wear_of([("2026-01-01", 0.91), ("2027-01-01", 0.9), ("2025-01-01", 1.2)])
  expect slowed.rate == Rate { lost: 0.3, days: 730 }
}

test "a thicker reading doesn't grow the wall back" {
  wear = wear_of([("2025-01-01", 0.65), ("2027-01-01", 0.9)])
  expect wear.rate?.per_year() == 0.0 and wear.wall_on(day("2030-01-01")) == 0.65
  expect wear.verdict(0.7, day("2028-01-01"), 0) is :too_thin
  expect wear.too_thin_from(0.6) is none
}

test "each loss is put down to the probe or counted whole, by itself" {
  readings: List<(Str, Wall)> = [
    ("2026-09-01", 1.0), ("2026-09-21", 0.98), ("2026-09-29", 0.95), ("2026-10-01", 0.96),
  ]
  expect wear_of(readings, 0.014).rate == Rate { lost: 0.03, days: 10 }
  expect wear_of(readings, 0.015).rate == Rate { lost: 0.05, days: 30 }
  expect wear_of(readings, 0.025).rate == Rate { lost: 0, days: 30 }
  expect wear_of(readings, 0.025).wall_on(day("2028-01-01")) == 0.95
}

test "a margin is never less than the error, and takes readings 90 days apart" {
  wear = wear_of([("2026-07-03", 0.8), ("2026-09-01", 0.8), ("2026-10-01", 0.8)])
  expect wear.margin_on(day(each("2026-01-01", "2026-09-30", "2026-10-01")), 0.2) == 0.2
  expect wear.margin_on(day("2026-10-02"), 0.02) == 0.021
  expect wear.margin_on(day("2026-12-30"), 0.02) == 0.06
  expect wear.margin_on(day("9999-12-31"), 0) == 0
  expect wear_of([("2026-07-04", 0.8), ("2026-10-01", 0.8)]).margin_on(day("2027-01-01"), 0.2)
    is none
}

test "the extremes stay in range" {
  sudden = wear_of([("2027-01-01", 10.0), ("2027-01-02", 0.001)])
  expect sudden.wall_on(day("9999-12-31")) == 0.0 and sudden.rate?.is_rough() == true
  slow = wear_of([("1950-01-01", 10.0), ("2027-01-01", 9.999)])
  expect slow.too_thin_from(0.5) is none
}

type Micrometers = Int where 1 <= it <= 1_500
type DayCount = Int where 0 <= it <= 4_000

test "a tube stops lasting on just the day that it's said to become too thin" (
  points: List<(DayCount, Micrometers)>,
  least: Micrometers,
  probe_error: ProbeError,
) {
  readings = points.map(((days, wall)) => Reading {
    date: Date.from_day_number(18_000 + days),
    wall: Millimeters.units(wall),
  })

  (wear, minimum) = (measure(readings, probe_error) else return, Millimeters.units(least))
  first_day = wear.too_thin_from(minimum) else return
  expect wear.verdict(minimum, first_day, probe_error) is :wears_out

  (eve, dates) = (first_day.plus_days(-1) else never, readings.map(it => it.date))
  (earliest, latest) = (dates.min() else never, dates.max() else never)
  expect wear.verdict(minimum, eve, probe_error)
    == if time.days_between(earliest, latest) < 90 {
      :unknown(:too_close)
    } else if time.days_between(latest, eve) > 2_190 {
      :unknown(:too_old)
    } else if (wear.wall_on(eve) else never).units
          - (wear.margin_on(eve, probe_error) else never).units
        < least {
          :borderline
        } else {
          :lasts
        }
}

test "a wall that seems to grow back never looks safer than one that stayed as it was" (
  walls: List<Micrometers>,
  ahead: DayCount,
  probe_error: ProbeError,
) {
  var as_read = List<Reading>(), never_growing = List<Reading>()
  for year, wall in walls.first_items(8) {
    date = Date.from_day_number(18_000 + 365 * year)
    as_read.push(Reading { date, wall: Millimeters.units(wall) })
    never_growing.push(Reading { date, wall: Millimeters.units(walls[..=year].min() else never) })
  }

  shutdown = (as_read.last() else return).date.plus_days(ahead) else never
  projected = measure(as_read, probe_error)?.wall_on(shutdown) else return
  expect projected <= (measure(never_growing, probe_error)?.wall_on(shutdown) else never)
}
