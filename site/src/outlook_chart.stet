// How many plugs it would take to run until each day, against the limit.
import time { Date }
import ../../share/report { Report }
import ../../share/terms { Terms }
import ./chart { Chart, DayLine, Frame, LimitLine }

pub view OutlookChart(report: Report, terms: Terms) {
  live horizon = terms.horizon(report.today)
  live extra_days = max(120, time.days_between(report.today, @horizon) / 2)
  live last = @horizon.plus_days(@extra_days) else @horizon
  live steps = plugs_needed(report, @last)
  live most = max(terms.plug_limit, @steps.last()?.1 else 0)
  live frame = Frame { first: report.today, last: @last, low: 0, high: @most + @most / 10 + 1 }
  live outline = staircase(@frame, @steps)

  <Chart frame={@frame} label="Plugs needed over time, against the limit">
    view tick(value) { "{value}" }
    <polygon points="{chart.left},{chart.bottom} {@outline} {chart.right},{chart.bottom}"/>
    <polyline class="needed" points={@outline}/>
    <LimitLine frame={@frame} value={terms.plug_limit} label="Limit {terms.plug_limit}"/>
    if not terms.has_expired(report.today) {
      <DayLine frame={@frame} day={@horizon} label="Shutdown"/>
    }
  </Chart>
}

// The total today, and on each later day that it goes up. It includes the tubes that are plugged or
// approved.
fn plugs_needed(report: Report, last: Date) -> List<(Date, Int)> {
  taken = Set.of(report.plugs.map(it => it.0))
  var added = Map<Date, Int>()
  added[report.today] = taken.size
  for tube in report.tubes {
    forecast = tube.forecast else continue
    day = if forecast.verdict is :too_thin {
      report.today
    } else {
      forecast.too_thin_from else continue
    }

    if day <= last and not taken.has(tube.position) {
      added.get_or_insert(max(day, report.today), 0) += 1
    }
  }

  var steps = List<(Date, Int)>(), total = 0
  for day in added.keys().sorted() {
    total += added[day]
    steps.push((day, total))
  }

  steps
}

fn staircase(frame: Frame, steps: [(Date, Int)]) -> Text {
  var corners = List<Text>()
  for i, (day, total) in steps {
    until = steps.get(i + 1)?.0 else frame.last
    corners.push("{frame.x(day)},{frame.y(total)} {frame.x(until)},{frame.y(total)}")
  }

  corners.join(" ")
}
