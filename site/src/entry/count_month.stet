// Saves the counts that are entered. If the others are old, it first asks which month they're from,
// since new counts under an old date would be credited with months of updating.
import time { YearMonth }
import widgets/dialog
import widgets/toasts
import ../refusals
import ../rules/assumptions { CountMonth }
import ../rules/phones { Count, PhoneAge }
import ../rules/version { VersionNumber }
import ../state
import ../words

pub data NewCount { number: VersionNumber, age: PhoneAge, count: Count }

data Question { counts: List<NewCount>, grid_id: HtmlName }

var question: Question? = none

pub fn enter(counts: List<NewCount>, grid_id: HtmlName) {
  if state.needs_count_month() {
    @question = Question { counts, grid_id }
  } else {
    save(counts, none)
  }
}

// With no month, the edit is canceled.
fn answer(month: CountMonth?) {
  asked = @question.take() else return

  // The grid has already said that it changed the cells.
  if month is none {
    toasts.show("Canceled, so the counts are as they were.")
  } else {
    save(asked.counts, month)
  }

  // The cell's editor has gone, so the dialog can't give the focus back by itself.
  Window.focus(asked.grid_id)
}

fn save(counts: [NewCount], month: CountMonth?) {
  state.change(it => {
    for new in counts { it.plan.set_count(new.number, new.age, new.count) }
    if month is some(chosen) { it.assumptions.counted_in = chosen }
  }) catch refusal {
    refusals.show(words.refusal(refusal))
    return
  }

  if month is not none { state.confirm_count_month() }
}

// The page draws this, and not the grid's section, since leaving that can be what finishes a cell.
pub view CountMonthDialog() {
  if @question is none { return }

  <dialog.AlertDialog aria-label="Month of the counts" on.close={answer(none)}>
    <Form/>
  </dialog.AlertDialog>
}

view Form() {
  var month: CountMonth = state.today

  <form on.submit={answer(@month)}>
    <h2>"Which month are these counts from?"</h2>
    <p>
      "The board's counts are dated {words.month(state.assumptions.counted_in)}, and the forecast assumes that people have been updating since then."
    </p>
    <label>
      "All the counts are from"
      <select autofocus value={@month} on.change={@month = value}>
        <MonthOptions chosen={@month}/>
      </select>
      <small>
        "The pace is taken from the three months before the count, so check it afterward."
      </small>
    </label>
    <footer>
      <button type="button" on.click={answer(none)}>"Cancel"</button>
      <button class="primary">"Save"</button>
    </footer>
  </form>
}

// Lists this month and the twelve before it, and the counts' own and the chosen one in any case.
pub view MonthOptions(chosen: YearMonth) {
  live recent = List.filled_by(13, back => state.today.plus_months(-back) else state.today)
  live others = Set.of([state.assumptions.counted_in, chosen].filter(it => not @recent.has(it)))

  for month in @others.keys() + @recent key "{month}" {
    <option value="{month}">{words.month(month)}</option>
  }
}
