// What a tube's readings say about its wear. All of the sums are in whole micrometers and days, and
// a projected wall is rounded down and a margin up, so rounding never makes a tube look safe.
import time
import time { Date }
import ./condenser { Millimeters, ProbeError, SoundWall, Wall }

const last_day_number = 2_932_896  // The calendar ends on 9999-12-31.

// A tube may only wait if its readings span this many days, and the latest is no older than this on
// the day that it's judged.
pub const least_span_days = 90
pub const most_age_days = 2_190

pub data Reading { date: Date, wall: Wall }

// A reading on the very day that a tube was replaced is of the new one.
pub fn Reading.is_of_old_tube(self, replaced_on: Date?) -> Bool {
  replaced_on is some(day) and @date < day
}

// The wall lost `lost` in the `days` before the latest reading.
pub data Rate { lost: Wall, days: Int } where 1 <= days <= 4_000_000

pub fn Rate.per_year(self) -> Millimeters {
  // It's the loss over 365 days, to the nearest micrometer.
  claim -@days <= 2 * (result.units * @days - @lost.units * 365) <= @days

  Millimeters.units((@lost.units * 365 + @days / 2) / @days)
}

// Over a few days, a probe's error can be more than the wear.
pub fn Rate.is_rough(self) -> Bool { @days < 30 }

// A second look isn't wear, if the two readings could be of the same wall.
fn Rate.is_down_to_probe(self, probe_error: ProbeError) -> Bool {
  @days < least_span_days and 0 < @lost.units <= 2 * probe_error.units
}

// Walls don't grow back, so `wall` is the thinnest reading, even if the latest was thicker.
pub data Wear { reading_count: Int, wall: Wall, first_read: Date, latest: Reading, rate: Rate? }

// The readings may be in any order.
pub fn measure(readings: [Reading], probe_error: ProbeError) -> Wear? {
  claim (result is none) == readings.is_empty()

  // A tube with one reading is never given a wear rate.
  claim if readings.size == 1 { result?.rate is none }
  claim if result is some(wear) {
    wear.reading_count == readings.size
      and readings.has(wear.latest)
      and (every it in readings { it.date.day_number() <= wear.latest.date.day_number() })
      and (every it in readings { wear.first_read.day_number() <= it.date.day_number() })
      and (any it in readings { wear.first_read == it.date })
      and (every it in readings { wear.wall <= it.wall })
      and (any it in readings { wear.wall == it.wall })
  }

  // Of the losses that count, the rate is one that the tube has really shown, and none is faster.
  claim if result is some(wear) {
    if wear.rate is some(rate) {
      any thinnest in readings {
        is_last_thinnest(thinnest, readings)
          and is_fastest(rate, readings, thinnest, wear.latest, probe_error)
      }
    } else {
      every it in readings { it.date.day_number() == wear.latest.date.day_number() }
    }
  }

  first = try readings.min_by(it => it.date.day_number())
  latest = try readings.max_by(it => it.date.day_number())
  thinnest = try last_thinnest(readings)
  rate = fastest_rate(readings, thinnest, latest, probe_error)
  Wear { reading_count: readings.size, wall: thinnest.wall, first_read: first.date, latest, rate }
}

fn last_thinnest(readings: [Reading]) -> Reading? {
  readings.min_by(it => (it.wall.units, -Int(it.date.day_number())))
}

// The losses that `measure` puts down to the probe.
pub fn probe_losses(readings: [Reading], probe_error: ProbeError) -> List<Rate> {
  latest = readings.max_by(it => it.date.day_number()) else return []
  thinnest = last_thinnest(readings) else return []
  readings
    .filter_map(it => rate_since(it, thinnest, latest))
    .filter(rate => rate.is_down_to_probe(probe_error))
}

// The fastest loss since any earlier reading, so that a tube whose wear has sped up isn't excused
// by its quiet years.
fn fastest_rate(
  readings: [Reading],
  thinnest: Reading,
  latest: Reading,
  probe_error: ProbeError,
) -> Rate? {
  claim (result is none) == (every it in readings { days_from(it.date, latest.date) <= 0 })
  claim if result is some(rate) { is_fastest(rate, readings, thinnest, latest, probe_error) }

  var fastest: Rate? = none
  for earlier in readings {
    seen = rate_since(earlier, thinnest, latest) else continue
    rate = if seen.is_down_to_probe(probe_error) { Rate { ..seen, lost: 0 } } else { seen }
    if fastest is some(best) and rate.lost.units * best.days <= best.lost.units * rate.days {
      continue
    }

    fastest = rate
  }

  fastest
}

spec fn is_last_thinnest(thinnest: Reading, readings: [Reading]) -> Bool {
  every it in readings {
    thinnest.wall < it.wall
      or (thinnest.wall == it.wall and it.date.day_number() <= thinnest.date.day_number())
  }
}

// The rate is the loss since one of the readings, and keeps up with the loss since each of them.
spec fn is_fastest(
  rate: Rate,
  readings: [Reading],
  thinnest: Reading,
  latest: Reading,
  probe_error: ProbeError,
) -> Bool {
  (any it in readings {
    rate.days == latest.date.day_number() - it.date.day_number()
      and rate.lost.units == max(0, loss_since(it, thinnest, latest, probe_error))
  })
    and (every it in readings {
      days = latest.date.day_number() - it.date.day_number()
      days <= 0
        or rate.lost.units * days >= loss_since(it, thinnest, latest, probe_error) * rate.days
    })
}

spec fn loss_since(
  earlier: Reading,
  thinnest: Reading,
  latest: Reading,
  probe_error: ProbeError,
) -> Int {
  lost = if earlier.date.day_number() < thinnest.date.day_number() {
    earlier.wall.units - thinnest.wall.units
  } else {
    earlier.wall.units - latest.wall.units
  }

  days = latest.date.day_number() - earlier.date.day_number()
  if days < 90 and lost <= 2 * probe_error.units { 0 } else { lost }
}

fn rate_since(earlier: Reading, thinnest: Reading, latest: Reading) -> Rate? {
  days = days_from(earlier.date, latest.date)
  if days <= 0 { return none }

  // What was lost by the thinnest reading stays lost, even if the latest is thicker.
  left = if days_from(earlier.date, thinnest.date) > 0 { thinnest.wall } else { latest.wall }
  Rate { lost: Millimeters.units(max(0, earlier.wall.units - left.units)), days }
}

fn days_from(start: Date, end: Date) -> Int { Int(end.day_number()) - start.day_number() }

// With no rounding, the wall is below `micrometers` on the day with that number.
spec fn Wear.has_worn_past(self, micrometers: Int, day_number: Int) -> Bool {
  @rate is some(rate)
    and rate.lost.units * (day_number - @latest.date.day_number())
      > (@wall.units - micrometers) * rate.days
}

// The wall that's projected for `day`, or none if the tube has no rate.
pub fn Wear.wall_on(self, day: Date) -> Wall? {
  claim (result is none) == (@rate is none)

  // It's the last whole micrometer that the wall hasn't worn past.
  claim if result is some(wall) {
    wall <= @wall
      and (wall.units == 0 or not @has_worn_past(wall.units, day.day_number()))
      and (wall == @wall or @has_worn_past(wall.units + 1, day.day_number()))
  }

  rate = try @rate
  days = max(0, days_from(@latest.date, day))
  lost = (rate.lost.units * days).ceil_div(rate.days)
  Millimeters.units(max(0, @wall.units - lost))
}

// The first day on which the wall is projected to be below `minimum`. It's none if the tube is
// too thin already, has no rate, or won't get there within the calendar.
pub fn Wear.too_thin_from(self, minimum: Wall) -> Date? {
  claim (result is not none)
    == (@wall >= minimum and @has_worn_past(minimum.units, last_day_number))
  claim if result is some(first) {
    @has_worn_past(minimum.units, first.day_number())
      and not @has_worn_past(minimum.units, first.day_number() - 1)
  }

  rate = try @rate
  if @wall < minimum or rate.lost.units == 0 { return none }
  @latest.date.plus_days((@wall.units - minimum.units) * rate.days / rate.lost.units + 1)
}

// How far the wall on `day` could be below its projection, by the probe's error alone. The latest
// reading may be too thick by the error, and the loss since the first too small by twice that.
pub fn Wear.margin_on(self, day: Date, probe_error: ProbeError) -> Millimeters? {
  spec span = @latest.date.day_number() - @first_read.day_number()
  spec ahead = max(0, day.day_number() - @latest.date.day_number())
  claim (result is none) == (span < 90)

  // It's error × (1 + 2 × ahead ÷ span), rounded up to a micrometer.
  claim if result is some(margin) {
    (margin.units - 1) * span < probe_error.units * (span + 2 * ahead) <= margin.units * span
  }

  days_read = days_from(@first_read, @latest.date)
  if days_read < least_span_days { return none }
  days_left = max(0, days_from(@latest.date, day))
  Millimeters.units(probe_error.units + (2 * probe_error.units * days_left).ceil_div(days_read))
}

// Why a tube that isn't at risk can't be said to last.
pub table Doubt | label: Str {
  one_reading   | "One reading"
  too_close     | "Readings too close"
  too_old       | "Last read too long ago"
}

// A tube that's `too_thin` is below the minimum already. One that's `unknown` has to be read again.
// One that's `borderline` is projected to last, but by less than its margin. Replies have these
// names, so they can't change.
pub type Verdict = too_thin | wears_out | unknown(Doubt) | borderline | lasts

pub fn Verdict.is_risky(self) -> Bool { self is :too_thin | :wears_out }

// Whether the wall will still be at least `minimum` on `day`. Any evidence is enough to put a tube
// at risk, but it takes good evidence to say that one lasts.
pub fn Wear.verdict(self, minimum: SoundWall, day: Date, probe_error: ProbeError) -> Verdict {
  spec span = @latest.date.day_number() - @first_read.day_number()
  spec age = day.day_number() - @latest.date.day_number()
  spec stays_thick = @wall >= minimum
    and @rate is some(rate)
    and rate.lost.units * age <= (@wall.units - minimum.units) * rate.days
  claim (result is :too_thin) == (@wall < minimum)
  claim (result is :unknown(:one_reading)) == (@wall >= minimum and @rate is none)
  claim (result is :unknown(:too_close)) == (stays_thick and span < 90)
  claim (result is :unknown(:too_old)) == (stays_thick and span >= 90 and age > 2_190)
  claim (result is :borderline | :lasts) == (stays_thick and span >= 90 and age <= 2_190)
  claim if result is :borderline | :lasts {
    @wall_on(day) is some(wall)
      and @margin_on(day, probe_error) is some(width)
      and (result is :lasts) == (wall.units - width.units >= minimum.units)
  }

  if @wall < minimum { return :too_thin }
  projected = @wall_on(day) else return :unknown(:one_reading)
  if projected < minimum { return :wears_out }
  margin = @margin_on(day, probe_error) else return :unknown(:too_close)
  if days_from(@latest.date, day) > most_age_days { return :unknown(:too_old) }
  if projected.units - margin.units < minimum.units { :borderline } else { :lasts }
}

// A screen can't say that a tube will last, beside a wall or a date which says that it won't.
pub proof fn figures_agree_with_verdict(
  wear: Wear,
  minimum: SoundWall,
  day: Date,
  probe_error: ProbeError,
) {
  spec wears_out = wear.verdict(minimum, day, probe_error) is :wears_out
  claim wears_out == (wear.wall >= minimum and wear.wall_on(day) is some(wall) and wall < minimum)
  claim wears_out
    == (wear.too_thin_from(minimum) is some(first) and first.day_number() <= day.day_number())
}

// The harm is a tube that's left to wait and then fails. So one is only said to last if it has been
// read twice, was never found too thin, and stays thick enough on the straight line from any of
// its readings through the latest. Only a second look, within the probe's error, is let off.
pub proof fn no_failing_tube_waits(
  readings: [Reading],
  probe_error: ProbeError,
  minimum: SoundWall,
  day: Date,
  seen: Reading,
) {
  claim if readings.has(seen)
      and measure(readings, probe_error) is some(wear)
      and wear.verdict(minimum, day, probe_error) is :borderline | :lasts {
    span = wear.latest.date.day_number() - seen.date.day_number()
    ahead = day.day_number() - wear.latest.date.day_number()
    lost = seen.wall.units - wear.latest.wall.units
    readings.size >= 2
      and seen.wall >= minimum
      and (span == 0
        or ahead < 0
        or (span < 90 and lost <= 2 * probe_error.units)
        or lost * ahead <= (wear.latest.wall.units - minimum.units) * span)
  }

  if measure(readings, probe_error) is some(wear) and wear.rate is some(rate) {
    rate_keeps_up(readings, probe_error, seen)
    slower_wear_fits(
      rate,
      seen.wall.units - wear.latest.wall.units,
      wear.latest.date.day_number() - seen.date.day_number(),
      day.day_number() - wear.latest.date.day_number(),
      wear.wall.units - minimum.units,
    )
  }
}

// A probe can miss a pit, so a thicker reading mustn't excuse the wear that was measured before it.
// A tube is only said to last if it would at the slowest pace that gets from `seen` to `thinnest`
// by the latest reading, unless that's a second look, within the probe's error.
pub proof fn no_measured_loss_is_forgotten(
  readings: [Reading],
  probe_error: ProbeError,
  minimum: SoundWall,
  day: Date,
  seen: Reading,
  thinnest: Reading,
) {
  claim if readings.has(seen)
      and readings.has(thinnest)
      and (every it in readings { thinnest.wall <= it.wall })
      and seen.date.day_number() < thinnest.date.day_number()
      and measure(readings, probe_error) is some(wear)
      and wear.verdict(minimum, day, probe_error) is :borderline | :lasts {
    span = wear.latest.date.day_number() - seen.date.day_number()
    ahead = day.day_number() - wear.latest.date.day_number()
    lost = seen.wall.units - thinnest.wall.units
    ahead < 0
      or (span < 90 and lost <= 2 * probe_error.units)
      or lost * ahead <= (thinnest.wall.units - minimum.units) * span
  }

  if measure(readings, probe_error) is some(wear) and wear.rate is some(rate) {
    slower_wear_fits(
      rate,
      seen.wall.units - thinnest.wall.units,
      wear.latest.date.day_number() - seen.date.day_number(),
      day.day_number() - wear.latest.date.day_number(),
      wear.wall.units - minimum.units,
    )
  }
}

// The rate is no slower than the line from `seen` to the latest reading, if that loss counts.
proof fn rate_keeps_up(readings: [Reading], probe_error: ProbeError, seen: Reading) {
  claim if readings.has(seen)
      and measure(readings, probe_error) is some(wear)
      and wear.rate is some(rate) {
    span = wear.latest.date.day_number() - seen.date.day_number()
    lost = seen.wall.units - wear.latest.wall.units
    span == 0
      or (span < 90 and lost <= 2 * probe_error.units)
      or lost * rate.days <= rate.lost.units * span
  }
}

// If wear at `rate` stays within `room` for the days `ahead`, so does any slower wear.
proof fn slower_wear_fits(rate: Rate, lost: Int, span: Int, ahead: Int, room: Int) {
  claim if span > 0
      and ahead >= 0
      and lost * rate.days <= rate.lost.units * span
      and rate.lost.units * ahead <= room * rate.days {
    lost * ahead <= room * span
  }
}

// ## The true wall

// A wall that wears steadily, which is (start - pace × day number) ÷ scale micrometers thick. The
// scale lets it be any fraction.
pub data SteadyWall { start: Int, pace: Int, scale: Int } where pace >= 0 and scale >= 1

spec fn SteadyWall.scaled_on(self, day: Date) -> Int { @start - @pace * day.day_number() }

pub spec fn SteadyWall.could_read(self, reading: Reading, probe_error: ProbeError) -> Bool {
  (reading.wall.units - probe_error.units) * @scale
    <= @scaled_on(reading.date)
    <= (reading.wall.units + probe_error.units) * @scale
}

pub spec fn SteadyWall.is_too_thin(self, minimum: SoundWall, day: Date) -> Bool {
  @scaled_on(day) < minimum.units * @scale
}

// The harm is a tube that's left to wait because the probe flattered it. So if one is said to last,
// then so does every steady wall that could have given its readings.
pub proof fn no_probe_error_hides_a_failure(
  readings: [Reading],
  probe_error: ProbeError,
  minimum: SoundWall,
  day: Date,
  truth: SteadyWall,
) {
  claim if (every it in readings { truth.could_read(it, probe_error) })
      and measure(readings, probe_error)?.verdict(minimum, day, probe_error) == :lasts {
    not truth.is_too_thin(minimum, day)
  }

  if (every it in readings { truth.could_read(it, probe_error) })
      and measure(readings, probe_error) is some(wear)
      and wear.verdict(minimum, day, probe_error) is :lasts
      and wear.rate is some(rate)
      and wear.wall_on(day) is some(projected)
      and wear.margin_on(day, probe_error) is some(margin)
      and readings.first_where(it => it.date == wear.first_read) is some(first) {
    span = wear.latest.date.day_number() - first.date.day_number()
    ahead = max(0, day.day_number() - wear.latest.date.day_number())
    lost = first.wall.units - wear.latest.wall.units

    // The projection keeps up with the line from the first reading to the latest.
    drop = wear.wall.units - projected.units
    rate_keeps_up(readings, probe_error, first)
    prove projected >= minimum and not wear.has_worn_past(projected.units, day.day_number())
    prove rate.lost.units * ahead <= drop * rate.days by { cases ahead == 0 }
    slower_wear_fits(rate, lost, span, ahead, drop)
    prove lost * ahead <= drop * span

    // The true line loses at most twice the error more than that one, and the margin covers it.
    (most, room) = (lost + 2 * probe_error.units, drop + margin.units - probe_error.units)
    prove most * ahead <= room * span
    steepest_line_bounds(truth, most, span, ahead, room)
    prove truth.could_read(first, probe_error) and truth.could_read(wear.latest, probe_error)
    prove truth.pace * span <= most * truth.scale
    prove truth.scaled_on(day) >= truth.scaled_on(wear.latest.date) - truth.pace * ahead
    prove truth.scaled_on(day) >= (projected.units - margin.units) * truth.scale
  }
}

// If a loss of `most` in `span` days stays within `room` for the days `ahead`, so does a true wall
// that loses no more.
proof fn steepest_line_bounds(truth: SteadyWall, most: Int, span: Int, ahead: Int, room: Int) {
  claim if span > 0
      and ahead >= 0
      and truth.pace * span <= most * truth.scale
      and most * ahead <= room * span {
    truth.pace * ahead <= room * truth.scale
  }
}
