// The schedule's months in order, each with its features, whom to write to, and its figure.
import fields
import locale
import time { YearMonth }
import extra/data_table
import ../columns
import ../rules/assumptions { Assumptions }
import ../rules/mailing { Line }
import ../rules/plan { Plan }
import ../rules/schedule { Schedule }
import ../words

// The features that have no month share a row, which comes just before the total.
data Row {
  month: Text,
  features: Text,
  to_write_to: Int,
  stranded: Text,
  is_bad: Bool,
  is_total: Bool = false,
}

Row is fields.Fields

pub view Timetable(plan: Plan, assumptions: Assumptions, schedule: Schedule) {
  live table = data_table.table(
    rows_of(plan, assumptions, schedule),
    row => row.month,
    table_columns(),
    is_paged: false,
  )

  if schedule.entries.is_empty() { return }
  <div class="timetable">
    <data_table.Table table={@table} label="Schedule" cards={false}>
      view cell(row, field) {
        <div class.stuck={row.is_bad} class.total={row.is_total}>
          match field {
            "month" => <span class="month">{row.month}</span>
            "features" => <span class="features">{row.features}</span>
            "to_write_to" => <span>{locale.number(row.to_write_to)}</span>
            else => <span>{row.stranded}</span>
          }
        </div>
      }
    </data_table.Table>
  </div>
}

fn table_columns() -> List<data_table.Column> {
  [
    columns.drawn("month", "Month", none),
    columns.drawn("features", "Goes off", none),
    columns.drawn("to_write_to", "To write to", none, numeric: true),
    columns.drawn("stranded", "Stranded", none, numeric: true),
  ]
}

fn rows_of(plan: Plan, assumptions: Assumptions, schedule: Schedule) -> List<Row> {
  lines = mailing.lines(plan, schedule.entries)
  months = Set.of(schedule.entries.filter_map(it => it.timing.month())).keys().sorted()
  var rows = months.map(month => row_for(month, assumptions, schedule, lines))
  if schedule.entries.any(it => it.timing.month() is none) {
    rows.push(row_for(none, assumptions, schedule, lines))
  }

  total = rows.sum(it => it.to_write_to)
  rows.push(Row {
    month: "Total",
    features: "",
    to_write_to: total,
    stranded: "",
    is_bad: false,
    is_total: true,
  })

  rows
}

fn row_for(month: YearMonth?, assumptions: Assumptions, schedule: Schedule, lines: [Line]) -> Row {
  entries = schedule.entries.filter(it => it.timing.month() == month)
  features = entries
    .map(it => if it.timing.is_at_risk() { "{it.feature.name} (at risk)" } else { it.feature.name })
    .join(", ")
  to_write_to = mailing.to_write_to(lines, month)
  goes = month
    else return Row { month: "No month", features, to_write_to, stranded: "–", is_bad: true }

  // A date that's outside the forecast has no figure.
  figure = schedule.figures.get(assumptions.counted_in.months_until(goes))
  Row {
    month: words.short_month(goes),
    features,
    to_write_to,
    stranded: figure.map(it => locale.number(it)) else "–",
    is_bad: entries.any(it => it.timing.is_at_risk()),
  }
}
