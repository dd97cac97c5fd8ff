// The axes that both charts are drawn on. Days run along the bottom, and a whole number up the
// side.
import locale
import time { Date, YearMonth }

pub const left = 52
pub const right = 540
pub const top = 24
pub const bottom = 292

pub data Frame { first: Date, last: Date, low: Int, high: Int }

pub fn Frame.x(self, day: Date) -> Int {
  left + (right - left) * time.days_between(@first, day) / max(1, time.days_between(@first, @last))
}

pub fn Frame.y(self, value: Int) -> Int {
  bottom - (bottom - top) * (value - @low) / max(1, @high - @low)
}

// Up to seven round values.
pub fn Frame.value_ticks(self) -> List<Int> {
  steps = [1, 10, 100, 1_000, 10_000].flat_map(unit => [unit, 2 * unit, 5 * unit])
  step = steps.first_where(it => @high - @low < 7 * it) else 100_000
  var ticks = List<Int>()
  for n in @low.ceil_div(step)..=@high / step { ticks.push(n * step) }
  ticks
}

// The starts of up to six evenly spaced months, with their labels.
fn Frame.day_ticks(self) -> List<(Date, Text)> {
  months = @first.year_month().through(@last.year_month())
  step = [1, 2, 3, 6, 12, 24, 60, 120].first_where(it => months.size <= 6 * it) else 240
  months
    .filter(it => (it.year * 12 + it.month - 1) % step == 0 and it.first_day() >= @first)
    .map(it => (it.first_day(), month_label(it, is_yearly: step >= 12)))
}

fn month_label(month: YearMonth, is_yearly: Bool) -> Text {
  if is_yearly {
    "{month.year}"
  } else {
    "{locale.month_name(month.month, short: true)} {month.year}"
  }
}

// `tick` draws the label of a value.
pub view Chart(frame: Frame, label: Text, tick: view(Int), children: view()) {
  <svg class="chart" viewBox="0 0 560 320" role="img" aria-label={label}>
    for value in frame.value_ticks() {
      <line class="grid" x1={left} x2={right} y1={frame.y(value)} y2={frame.y(value)}/>
      <text x={left - 8} y={frame.y(value) + 4} text-anchor="end">tick(value)</text>
    }
    for (day, name) in frame.day_ticks() key name {
      <line class="grid" x1={frame.x(day)} x2={frame.x(day)} y1={bottom} y2={bottom + 6}/>
      <text x={frame.x(day)} y={bottom + 22} text-anchor="middle">{name}</text>
    }
    children()
  </svg>
}

// A line down the chart at one day.
pub view DayLine(frame: Frame, day: Date, label: Text) {
  live x = frame.x(day)

  <line class="day-line" x1={@x} x2={@x} y1={top - 4} y2={bottom}/>
  <text class="day-label" x={@x} y={top - 10} text-anchor="middle">{label}</text>
}

// A line across the chart at a value that mustn't be crossed.
pub view LimitLine(frame: Frame, value: Int, label: Text) {
  live y = frame.y(value)

  <line class="limit-line" x1={left} x2={right} y1={@y} y2={@y}/>
  <text class="limit-label" x={left + 6} y={@y - 6}>{label}</text>
}
