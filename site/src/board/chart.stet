// A bar for each month, of those whom a shutdown then would strand, against the team's limit.
import locale
import ../rules/assumptions { Assumptions }
import ../rules/forecast { Forecast }
import ../rules/schedule { Headline }
import ../rules/timeline { Point, horizon }
import ../words

// These are in the drawing's own units.
const width = 380.0
const height = 216.0
const left = 38.0
const top = 22.0
const bottom = 196.0
const step = 9.0
const bar_width = 7.0

pub view Chart(assumptions: Assumptions, forecast: Forecast, headline: Headline) {
  var pointed_at: Int? = none

  live suggested: Int? = if headline is :month(month) {
    assumptions.counted_in.months_until(month)
  } else {
    none
  }

  live chosen = @pointed_at else @suggested else min(forecast.now, horizon)
  live ceiling = round_ceiling(max(forecast.points[0].stranded(), assumptions.limit))

  <figure class="chart">
    <p class="chart-label">"Stranded each month with everything that's announced switched off"</p>
    <svg
      viewBox="0 0 {width} {height}"
      role="img"
      tabindex="0"
      aria-label="Stranded customers by shutdown month. The arrow keys pick a month."
      on.pointermove={@pointed_at = month_at(event.x * width / event.width)}
      on.pointerleave={@pointed_at = none}
      on.blur={@pointed_at = none}
      on.keydown.left.prevent={@pointed_at = max(@chosen - 1, 0)}
      on.keydown.right.prevent={@pointed_at = min(@chosen + 1, horizon)}
    >
      <Axes assumptions={assumptions} ceiling={@ceiling}/>
      <rect class="cursor" x={x_of(@chosen) - 1.0} y={top} width={step} height={bottom - top}/>
      for ahead, point in forecast.points key ahead {
        <Bar ahead={ahead} point={point} ceiling={@ceiling} is_past={ahead < forecast.now}/>
      }
      limit_y = y_of(assumptions.limit, @ceiling)
      <line class="limit-line" x1={left} x2={x_of(horizon + 1)} y1={limit_y} y2={limit_y}/>
      if @suggested is some(ahead) {
        <Flag ahead={ahead} label={words.short_month(assumptions.month(ahead))}/>
      }
    </svg>
    <figcaption aria-live="polite">
      point = forecast.points[@chosen]
      <strong>
        "{words.short_month(assumptions.month(@chosen))}: {locale.number(point.stranded())} stranded"
      </strong>
      <span class="key can-update">"{locale.number(point.waiting)} yet to update"</span>
      <span class="key stuck">"{locale.number(point.no_way_out)} can't"</span>
      <span class="key limit-key">"Limit"</span>
    </figcaption>
  </figure>
}

view Axes(assumptions: Assumptions, ceiling: Int) {
  for count in [0, ceiling / 2, ceiling] {
    y = y_of(count, ceiling)
    <line class="rule" x1={left} x2={x_of(horizon + 1)} y1={y} y2={y}/>
    <text class="count" x={left - 5.0} y={y + 3.5} text-anchor="end">{locale.compact(count)}</text>
  }
  for ahead in 0..=horizon {
    month = assumptions.month(ahead)
    if month.month != 1 { continue }
    x = x_of(ahead) + bar_width / 2.0
    <line class="tick" x1={x} x2={x} y1={bottom} y2={bottom + 4.0}/>
    <text class="year" x={min(x, width - 14.0)} y={bottom + 16.0} text-anchor="middle">
      "{month.year}"
    </text>
  }
}

view Bar(ahead: Int, point: Point, ceiling: Int, is_past: Bool) {
  waiting_foot = y_of(point.no_way_out, ceiling)
  whole_top = y_of(point.stranded(), ceiling)

  <g class="bar" class.past={is_past}>
    <rect
      class="waiting-part"
      x={x_of(ahead)}
      y={whole_top}
      width={bar_width}
      height={waiting_foot - whole_top}
    />
    <rect
      class="stuck-part"
      x={x_of(ahead)}
      y={waiting_foot}
      width={bar_width}
      height={bottom - waiting_foot}
    />
  </g>
}

view Flag(ahead: Int, label: Str) {
  x = x_of(ahead) + bar_width / 2.0

  <line class="flag" x1={x} x2={x} y1={top - 6.0} y2={bottom}/>
  <text
    class="flag-label"
    x={x.clamp(left + 24.0, width - 30.0)}
    y={top - 10.0}
    text-anchor="middle"
  >
    {label}
  </text>
}

fn x_of(ahead: Int) -> F64 { left + F64(ahead) * step }

fn y_of(count: Int, ceiling: Int) -> F64 { bottom - (bottom - top) * F64(count) / F64(ceiling) }

fn month_at(x: F64) -> Int { ((x - left) / step).floor().to_int_clamped(0, horizon) }

// The top of the scale, which is at least `highest` and is a round number, as is its half.
fn round_ceiling(highest: Int) -> Int {
  var unit = 1
  loop {
    for leading in [10, 12, 16, 20, 24, 30, 40, 50, 60, 80] {
      if leading * unit >= highest { return leading * unit }
    }

    unit *= 10
  }
}
