// The recent months of updating that the forecast's pace comes from.
import fields
import locale
import time { YearMonth }
import unicode
import extra/data_table
import extra/data_table/grid
import ../columns
import ../refusals
import ../rules/assumptions { Updates }
import ../rules/timeline
import ../state
import ../words
import ./number_field { NumberField }
import ./pasting { CheckedPastes }
import ./typed_count { TypedCount, or_zero }
import ./typed_percent

data Row { month: YearMonth, behind: TypedCount?, updated: TypedCount? }
  where or_zero(updated) <= or_zero(behind), "No more can install an update than had one waiting"

Row is fields.Fields

fn Row.of(month: YearMonth, updates: Updates) -> Row {
  Row {
    month,
    behind: TypedCount { count: updates.behind },
    updated: TypedCount { count: updates.updated },
  }
}

fn Row.updates(self) -> Updates {
  Updates { behind: or_zero(@behind), updated: or_zero(@updated) }
}

fn table_columns() -> List<data_table.Column> {
  [
    columns.drawn("month", "Month", 95),
    columns.counts("behind", "Update waiting", 130),
    columns.counts("updated", "Installed it", 105),
    columns.drawn("share", "Share", 90, numeric: true),
  ]
}

fn save(edits: [grid.Edit<Row>]) {
  state.change(it => {
    for change in edits {
      typed = change.after.updates()
      it.assumptions.set_updates(
        change.after.month,
        if change.fields.has("behind") { typed.behind } else { none },
        if change.fields.has("updated") { typed.updated } else { none },
      )
    }
  }) catch _ {
    refusals.show(
      "Another tab has changed that month, and no more can install an update than had one waiting."
    )
  }
}

fn wrong_month(row: Row, pasted: Str) -> Text? {
  spellings = [words.short_month(row.month), words.month(row.month), "{row.month}"]
  if spellings.any(it => unicode.lower(it) == unicode.lower(pasted)) { return none }
  "{pasted} doesn't match that row's month, {spellings[0]}."
}

pub view PaceScreen() {
  <div class="screen">
    <RecentMonths/>
    <Replacement/>
  </div>
}

view RecentMonths() {
  live rows = state.assumptions.recent_months()
    .map(month => Row.of(month, state.assumptions.updates_in(month)))
  live table = data_table.table(@rows, row => "{row.month}", table_columns(), is_paged: false)
  live cursor =
    grid.cursor(@table, can_edit: (_, field) => field is "behind" | "updated", on.edit: save(value))

  <section class="panel">
    <header>
      <hgroup>
        <h2>"The recent pace of updating"</h2>
        <p>
          "For the three months before the count, enter how many customers began the month with an update waiting, and how many of those installed it. Leave a month at zero if you don't know."
        </p>
      </hgroup>
    </header>
    <CheckedPastes
      table={@table}
      cursor={@cursor}
      mismatch={(at, name) => wrong_month(@rows[at], name)}
    >
      <grid.Grid table={@table} cursor={@cursor} label="Recent months" style.max-height="20rem">
        view cell(row, field) { "{cell_text(row, field)}" }
      </grid.Grid>
    </CheckedPastes>
    <p class="pace">
      <strong class="can-update">"{words.percent(state.assumptions.pace())} a month"</strong>
      "The forecast expects this share of those who can still update to do so each month."
    </p>
  </section>
}

fn cell_text(row: Row, field: Str) -> Text {
  updates = row.updates()
  match field {
    "month" => words.short_month(row.month)
    "behind" => locale.number(updates.behind)
    "updated" => locale.number(updates.updated)
    else => if updates.behind == 0 {
      "–"
    } else {
      words.percent(assumptions.share(updates.updated, updates.behind))
    }
  }
}

view Replacement() {
  live replacement = state.assumptions.replacement

  <section class="panel">
    <header>
      <hgroup>
        <h2>"New phones"</h2>
        <p>
          "Customers who can't update, or would update into a retired feature, stay stranded until they replace their phone. At zero, the forecast doesn't count on that."
        </p>
      </hgroup>
    </header>
    <label>
      "Percent who replace it each month"
      <NumberField
        inputmode="decimal"
        saved="{@replacement}"
        parse={typed_percent.read_percent}
        refusal="The rate {typed_percent.allowed}."
        on.enter={state.change(it => it.assumptions.replacement = value)}
      />
    </label>
    if timeline.useful_replacement(state.plan, state.assumptions) != @replacement {
      <p class="alert warning">
        "The newest version uses a retired feature, so a new phone wouldn't help. This is ignored for now."
      </p>
    }
  </section>
}
