// One tube's readings, and its wall projected to the shutdown.
import time { Date }
import ../../share/condenser { Millimeters, Wall }
import ../../share/terms { Terms }
import ../../share/wear { Reading, Wear }
import ./chart { Chart, DayLine, Frame, LimitLine }

pub view WearChart(
  readings: List<Reading>,
  wear: Wear,
  margin: Millimeters?,
  terms: Terms?,
  today: Date,
) {
  live end = terms?.horizon(today) else today
  live projection = projection_to(wear, @end)
  live lowest = less_margin(wear, margin, @end)
  live frame = frame_around(
    readings + [@projection else wear.latest, @lowest else wear.latest],
    terms?.minimum,
    @end,
  )

  <Chart frame={@frame} label="Wall thickness in millimeters, over time">
    view tick(value) { "{Millimeters.units(value)}" }
    if terms is some(set) {
      y = @frame.y(set.minimum.units)
      <rect
        class="too-thin"
        x={chart.left}
        y={y}
        width={chart.right - chart.left}
        height={chart.bottom - y}
      />
      <LimitLine frame={@frame} value={set.minimum.units} label="Minimum {set.minimum} mm"/>
      <DayLine
        frame={@frame}
        day={@end}
        label={if set.has_expired(today) { "Today" } else { "Shutdown" }}
      />
    }
    <polyline
      class="measured"
      points={readings.map(it => "{@frame.x(it.date)},{@frame.y(it.wall.units)}").join(" ")}
    />
    if @projection is some(last) {
      (x, y) = (@frame.x(last.date), @frame.y(last.wall.units))
      <line
        class="projected"
        x1={@frame.x(wear.latest.date)}
        y1={@frame.y(wear.wall.units)}
        x2={x}
        y2={y}
      />
      if @lowest is some(lowest) and margin is some(width) {
        (foot_x, foot_y) = (@frame.x(lowest.date), @frame.y(lowest.wall.units))
        <line class="margin" x1={foot_x} y1={y} x2={foot_x} y2={foot_y}/>
        <text
          class="margin-label"
          x={foot_x - 10}
          y={min(foot_y + 12, chart.bottom - 6)}
          text-anchor="end"
        >
          "Margin {width} mm"
        </text>
      }
      <circle class="projected-end" cx={x} cy={y} r="4"/>
    }
    for it in readings key it.date {
      <circle class="reading" cx={@frame.x(it.date)} cy={@frame.y(it.wall.units)} r="4.5"/>
    }
  </Chart>
}

// The projected line ends early if the wall would be gone, so that its slope stays true.
fn projection_to(wear: Wear, end: Date) -> Reading? {
  gone = wear.too_thin_from(0.001) else end
  date = max(wear.latest.date, min(gone, end))
  Reading { date, wall: try wear.wall_on(date) }
}

// The margin is drawn down from the projected wall, to here.
fn less_margin(wear: Wear, margin: Millimeters?, end: Date) -> Reading? {
  left = (try wear.wall_on(end)).units - (try margin).units
  Reading { date: max(wear.latest.date, end), wall: Millimeters.units(max(0, left)) }
}

fn frame_around(points: [Reading], minimum: Wall?, end: Date) -> Frame {
  var walls = points.map(it => it.wall.units)
  if minimum is some(wall) { walls.push(wall.units) }
  days = points.map(it => it.date) + [end]
  (first, last) = (days.min() else end, days.max() else end)
  padding = max(20, time.days_between(first, last) / 16)
  Frame {
    first: first.plus_days(-padding) else first,
    last: last.plus_days(padding) else last,
    low: max(0, (walls.min() else 0) - 80),
    high: (walls.max() else 0) + 50,
  }
}
