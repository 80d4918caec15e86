// The schedule's months in order, each with its features and its figure.
import fields
import locale
import time { YearMonth }
import extra/data_table
import ../columns
import ../rules/assumptions { Assumptions }
import ../rules/schedule { Schedule }
import ../words

// The features that have no month share the last row.
data Row { month: Text, features: Text, stranded: Text, is_bad: Bool }
Row is fields.Fields

pub view Timetable(assumptions: Assumptions, schedule: Schedule) {
  live table = data_table.table(
    rows_of(assumptions, schedule),
    row => row.month,
    table_columns(),
    is_paged: false,
  )

  if schedule.entries.is_empty() { return }
  <div class="timetable">
    <data_table.Table table={@table} label="Schedule" cards={false}>
      view cell(row, field) {
        <span class.stuck={row.is_bad}>
          match field {
            "month" => "{row.month}"
            "features" => "{row.features}"
            else => "{row.stranded}"
          }
        </span>
      }
    </data_table.Table>
  </div>
}

fn table_columns() -> List<data_table.Column> {
  [
    columns.drawn("month", "Month", 84),
    columns.drawn("features", "Goes off", none),
    columns.drawn("stranded", "Stranded", 84, numeric: true),
  ]
}

fn rows_of(assumptions: Assumptions, schedule: Schedule) -> List<Row> {
  months = Set.of(schedule.entries.filter_map(it => it.timing.month())).keys().sorted()
  var rows = months.map(month => row_for(month, assumptions, schedule))
  if schedule.entries.any(it => it.timing.month() is none) {
    rows.push(row_for(none, assumptions, schedule))
  }

  rows
}

fn row_for(month: YearMonth?, assumptions: Assumptions, schedule: Schedule) -> Row {
  entries = schedule.entries.filter(it => it.timing.month() == month)
  features = entries
    .map(it => if it.timing.is_at_risk() { "{it.feature.name} (at risk)" } else { it.feature.name })
    .join(", ")
  goes = month else return Row { month: "No month", features, stranded: "–", is_bad: true }

  // A date that's outside the forecast has no figure.
  figure = schedule.figures.get(assumptions.counted_in.months_until(goes))
  Row {
    month: words.short_month(goes),
    features,
    stranded: figure.map(it => locale.number(it)) else "–",
    is_bad: entries.any(it => it.timing.is_at_risk()),
  }
}
