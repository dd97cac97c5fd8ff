// One tube's readings, and its wall projected to the shutdown.
import time { Date }
import ../../share/condenser { Millimeters, Wall }
import ../../share/terms { Terms }
import ../../share/wear { Reading, Wear }
import ./chart { Chart, DayLine, Frame, LimitLine }

pub view WearChart(readings: List<Reading>, wear: Wear, terms: Terms?, today: Date) {
  live end = terms?.horizon(today) else today
  live projection = projection_to(wear, @end)
  live frame = frame_around(readings + [@projection else wear.latest], terms?.minimum, @end)

  <Chart frame={@frame} label="Wall thickness in millimeters, over time">
    view tick(value) { "{Millimeters.units(value)}" }
    if terms is some(set) {
      y = @frame.y(set.minimum.units)
      <rect
        class="too-thin"
        x={chart.left}
        y={y}
        width={chart.right - chart.left}
        height={chart.bottom - y}
      />
      <LimitLine frame={@frame} value={set.minimum.units} label="Minimum {set.minimum} mm"/>
      <DayLine
        frame={@frame}
        day={@end}
        label={if set.has_expired(today) { "Today" } else { "Shutdown" }}
      />
    }
    <polyline
      class="measured"
      points={readings.map(it => "{@frame.x(it.date)},{@frame.y(it.wall.units)}").join(" ")}
    />
    if @projection is some(last) {
      (x, y) = (@frame.x(last.date), @frame.y(last.wall.units))
      <line
        class="projected"
        x1={@frame.x(wear.latest.date)}
        y1={@frame.y(wear.wall.units)}
        x2={x}
        y2={y}
      />
      <circle class="projected-end" cx={x} cy={y} r="4"/>
    }
    for it in readings key it.date {
      <circle class="reading" cx={@frame.x(it.date)} cy={@frame.y(it.wall.units)} r="4.5"/>
    }
  </Chart>
}

// The projected line ends early if the wall would be gone, so that its slope stays true.
fn projection_to(wear: Wear, end: Date) -> Reading? {
  gone = wear.too_thin_from(0.001) else end
  date = max(wear.latest.date, min(gone, end))
  Reading { date, wall: try wear.wall_on(date) }
}

fn frame_around(points: [Reading], minimum: Wall?, end: Date) -> Frame {
  var walls = points.map(it => it.wall.units)
  if minimum is some(wall) { walls.push(wall.units) }
  days = points.map(it => it.date) + [end]
  (first, last) = (days.min() else end, days.max() else end)
  margin = max(20, time.days_between(first, last) / 16)
  Frame {
    first: first.plus_days(-margin) else first,
    last: last.plus_days(margin) else last,
    low: max(0, (walls.min() else 0) - 80),
    high: (walls.max() else 0) + 50,
  }
}
