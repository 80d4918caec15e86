// An announced card's month, whether its date holds, and the fields for its date and announcement.
import locale
import time { YearMonth }
import ../refusals
import ../rules/assumptions { CountMonth, longest_notice }
import ../rules/moves
import ../rules/plan { Feature }
import ../rules/scenario { Scenario }
import ../rules/schedule { Risks, Timing }
import ../rules/timeline { horizon }
import ../state
import ../words
import ./shown { ShownBoard }

// The timing is the shown board's. The feature, and so its fields, are the saved board's.
pub view CardMonth(feature: Feature, timing: Timing, shown: ShownBoard) {
  <p class="timing">
    match timing {
      :suggested(month) => {
        <strong>{words.month(month)}</strong>

        // If the month changes during a press, as when that saves a new limit, the press is lost.
        <button
          key={month}
          class="link"
          disabled={shown.is_preview()}
          aria-label="Set as date for {feature.name}"
          on.click={
            set_date(feature.id, month)
            Window.focus("date-{feature.id}")
          }
        >
          "Set as date"
        </button>
      }
      :dated(month, risks) => {
        <strong class.stuck={not risks.is_empty()}>{words.month(feature.date else month)}</strong>
        if risks.is_empty() {
          <span class="status success">"Holds"</span>
        } else {
          <span class="status danger">"At risk"</span>
        }
        if feature.date != month {
          <span class="status warning">"Overdue, so it counts as {words.month(month)}"</span>
        }
      }
      :no_month(:counts_too_old) => <strong class="stuck">"Needs new counts"</strong>
      :no_month(_) => <strong class="stuck">"No safe month"</strong>
    }
  </p>
  if timing is :dated(_, risks) and not risks.is_empty() {
    <p class="risk">{explain(feature, risks, shown.scenario, state.today)}</p>
  }
  <DateField feature={feature}/>
  <AnnouncementField feature={feature}/>
  if schedule.notice_end(state.assumptions, state.today, feature) is some(end) {
    <p class="notice-end">
      "Notice {if end < state.today { "ended" } else { "ends" }} in {words.month(end)}."
    </p>
  }
}

fn explain(feature: Feature, risks: Risks, scenario: Scenario, today: CountMonth) -> Text {
  assumptions = scenario.assumptions
  var sentences = List<Text>()
  if risks.is_outside_forecast {
    sentences.push(
      "The forecast only runs from {words.month(assumptions.counted_in)} to {words.month(assumptions.month(horizon))}."
    )
  }

  if risks.cuts_notice { sentences.push("Its notice won't have ended by then.") }
  if risks.over_limit is some(figure) {
    sentences.push(
      "A projected {words.customers(figure)} would be stranded then, over your limit of {locale.number(assumptions.limit)}."
    )
  }

  sentences.push(match moves.timing_without_date(scenario, feature.id, today) {
    some(:suggested(month)) => "Without its date, it would get {words.month(month)}."
    else => "Without its date, it would have no safe month."
  })

  sentences.join(" ")
}

view DateField(feature: Feature) {
  live months =
    max(state.today, state.assumptions.counted_in).through(state.assumptions.month(horizon))

  <label>
    "Date"
    <select
      id="date-{feature.id}"
      aria-label="Date for {feature.name}"
      value={feature.date}
      on.change={set_date(feature.id, value)}
    >
      <option value="">"None"</option>
      <Options months={@months} chosen={feature.date}/>
    </select>
  </label>
}

view AnnouncementField(feature: Feature) {
  // Any notice from before these months has ended.
  live months =
    List.filled_by(longest_notice + 1, back => state.today.plus_months(-back) else state.today)

  <label>
    "Announced"
    <select
      aria-label="Announced month for {feature.name}"
      value={feature.announced_in}
      on.change={if value is some(month) { set_announced_in(feature.id, month) }}
    >
      if feature.announced_in is none { <option value="">"Not recorded"</option> }
      <Options months={@months} chosen={feature.announced_in}/>
    </select>
  </label>
}

// A month that was chosen earlier is listed, even if it couldn't be chosen now.
view Options(months: List<YearMonth>, chosen: YearMonth?) {
  if chosen is some(month) and not months.has(month) {
    <option value="{month}">{words.month(month)}</option>
  }
  for month in months key "{month}" { <option value="{month}">{words.month(month)}</option> }
}

fn set_date(id: Int, date: YearMonth?) {
  today = state.today
  state.change(it => it.set_date(id, date, today)) catch refusal {
    refusals.show(words.refusal(refusal))
  }
}

fn set_announced_in(id: Int, month: CountMonth) {
  today = state.today
  state.change(it => it.plan.set_announced_in(id, month, today)) catch refusal {
    refusals.show(words.refusal(refusal))
  }
}
