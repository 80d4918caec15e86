// The suggested month, or the reason that there's none, and the limit that decides it.
import locale
import widgets/toasts
import ../entry/typed_count
import ../rules/forecast { Forecast, Suggestion, horizon }
import ../rules/scenario { Scenario }
import ../state
import ../words

pub view Verdict(scenario: Scenario, forecast: Forecast) {
  <header class="verdict" class.stuck={is_bad(forecast.suggestion)}>
    <p class="kicker">"Suggested shutdown"</p>
    <div role="status">
      <h2>{headline(forecast.suggestion)}</h2>
      <p class="reason">{reason(scenario, forecast)}</p>
    </div>
  </header>
}

// Where the forecast is far below the cards, this keeps its answer in sight.
pub view PinnedVerdict(suggestion: Suggestion) {
  <p class="pinned" class.stuck={is_bad(suggestion)} aria-hidden="true">
    "Suggested shutdown " <strong>{headline(suggestion)}</strong>
  </p>
}

// Explains why the forecast has more customers than the totals do.
pub view ExposedNote(count: Int) {
  if count == 0 { return }
  <p class="exposed-note">
    <b class="stuck">"{words.customers(count)} would update into a retired feature."</b>
    " They aren't affected today, but are stranded as soon as they take their update, so the forecast counts them with those who can't update."
  </p>
}

pub view LimitField() {
  <label class="limit">
    "Most customers we'd strand"
    <input inputmode="numeric" value="{state.assumptions.limit}" on.change={enter_limit(value)}/>
  </label>
}

fn enter_limit(text: Str) {
  limit = typed_count.read_count(text) else {
    toasts.show("The limit {typed_count.allowed}.", kind: :error)
    return
  }

  state.change(it => it.assumptions.limit = limit)
}

fn is_bad(suggestion: Suggestion) -> Bool { suggestion is :over_limit(_) | :counts_too_old }

fn headline(suggestion: Suggestion) -> Text {
  match suggestion {
    :month(month) => words.month(month)
    :nothing_announced => "Nothing to schedule"
    :counts_too_old => "The counts are too old"
    :over_limit(_) => "No safe month"
  }
}

fn reason(scenario: Scenario, forecast: Forecast) -> Text {
  assumptions = scenario.assumptions
  limit = locale.number(assumptions.limit)
  match forecast.suggestion {
    :nothing_announced => "Drag a feature to Announced, and its shutdown month will appear here."
    :counts_too_old => {
      "They're from {words.month(assumptions.counted_in)}, and the forecast only reaches {horizon} months. Enter new ones."
    }
    :month(month) => {
      stranded = forecast.points[assumptions.counted_in.months_until(month)].stranded()
      "Switching off all that's announced then would strand a projected {words.customers(stranded)}, within your limit of {limit}."
    }
    :over_limit(:old_phones) => {
      (stuck, exposed) = (forecast.split.stuck, forecast.exposed)
      who = if exposed == 0 {
        "can't update"
      } else if stuck == 0 {
        "would update into a retired feature"
      } else {
        "can't update or would update into a retired feature"
      }

      "{words.customers(stuck + exposed)} {who}, which is over your limit of {limit} however fast the others do."
    }
    :over_limit(:no_pace) => {
      "Nobody is expected to update, since the recent pace is zero. Enter it under Pace."
    }
    :over_limit(:slow_pace) => {
      "At the recent pace, {words.customers(forecast.points[horizon].stranded())} would still be stranded in {words.month(assumptions.month(horizon))}, over your limit of {limit}."
    }
  }
}
