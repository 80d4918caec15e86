// The headline and its reason.
import locale
import ../rules/assumptions { Assumptions }
import ../rules/forecast { Forecast, Obstacle }
import ../rules/schedule { Headline, Schedule, Timing }
import ../rules/timeline { horizon }
import ../words

pub view Verdict(assumptions: Assumptions, forecast: Forecast, schedule: Schedule) {
  <header class="verdict" class.stuck={is_bad(schedule.headline)}>
    <p class="kicker">"Suggested shutdown"</p>
    <div role="status">
      <h2>{title(schedule.headline)}</h2>
      <p class="reason">{reason(assumptions, forecast, schedule)}</p>
    </div>
  </header>
}

// Where the forecast is far below the cards, this keeps its answer in sight.
pub view PinnedVerdict(headline: Headline) {
  <p class="pinned" class.stuck={is_bad(headline)} aria-hidden="true">
    "Suggested shutdown " <strong>{title(headline)}</strong>
  </p>
}

fn is_bad(headline: Headline) -> Bool { headline is :at_risk | :counts_too_old | :no_safe_month }

fn title(headline: Headline) -> Text {
  match headline {
    :month(month) => words.month(month)
    :nothing_announced => "Nothing to schedule"
    :at_risk => "A date is at risk"
    :counts_too_old => "The counts are too old"
    :no_safe_month => "No safe month"
  }
}

fn reason(assumptions: Assumptions, forecast: Forecast, schedule: Schedule) -> Text {
  match schedule.headline {
    :nothing_announced => "Drag a feature to Announced, and its shutdown month will appear here."
    :counts_too_old => "They're {age_of_counts(assumptions)}"
    :month(month) => {
      stranded = schedule.figures[assumptions.counted_in.months_until(month)]
      "All that's announced is off by then, which would strand a projected {words.customers(stranded)}, within your limit of {locale.number(assumptions.limit)}."
    }
    :at_risk => {
      names = names_where(schedule, it => it.is_at_risk())
      why = if forecast.is_outrun() {
        "The counts are {age_of_counts(assumptions)}"
      } else if names.size == 1 {
        "Its card says why."
      } else {
        "Their cards say why."
      }

      dates = if names.size == 1 { "date" } else { "dates" }
      "The {dates} for {locale.list(names)} can't be counted on. {why}"
    }

    // The limit, the notice or both may be to blame.
    :no_safe_month => {
      var causes = List<Text>()
      if forecast.obstacle is some(obstacle) { causes.push(blame(obstacle, assumptions, forecast)) }

      names = names_where(schedule, it => it is :no_month(:long_notice))
      if not names.is_empty() {
        causes.push(
          "The notice for {locale.list(names)} outlasts the forecast, which ends in {words.month(assumptions.month(horizon))}. Enter newer counts, or give less notice."
        )
      }

      causes.join(" ")
    }
  }
}

fn names_where(schedule: Schedule, is_wanted: fn(Timing) -> Bool) -> List<Text> {
  schedule.entries.filter(it => is_wanted(it.timing)).map(it => it.feature.name)
}

fn age_of_counts(assumptions: Assumptions) -> Text {
  "from {words.month(assumptions.counted_in)}, and the forecast only reaches {horizon} months. Enter new ones."
}

// Why all that's announced can't be off within the limit.
fn blame(obstacle: Obstacle, assumptions: Assumptions, forecast: Forecast) -> Text {
  limit = locale.number(assumptions.limit)
  match obstacle {
    :old_phones => {
      (stuck, exposed) = (forecast.split.stuck, forecast.exposed)
      who = if exposed == 0 {
        "can't update"
      } else if stuck == 0 {
        "would update into a retired feature"
      } else {
        "can't update or would update into a retired feature"
      }

      "{words.customers(stuck + exposed)} {who}, which is over your limit of {limit} however fast the others do."
    }
    :no_pace => {
      "Nobody is expected to update, since the recent pace is zero. Enter it under Pace."
    }
    :slow_pace => {
      "At the recent pace, {words.customers(forecast.points[horizon].stranded())} would still be stranded in {words.month(assumptions.month(horizon))}, over your limit of {limit}."
    }
  }
}
