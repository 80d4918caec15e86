// Where the affected customers are, by version and phone age, and where each group could go.
import browser
import csv
import fields
import icons { Icon }
import locale
import extra/data_table
import ../columns
import ../rules/app_store
import ../rules/impact
import ../rules/mailing { Cutoff }
import ../rules/phones { PhoneAge }
import ../rules/plan { Plan }
import ../rules/schedule { Schedule }
import ../rules/version { Version }

data Row { version: Version }
Row is fields.Fields

pub view Cohorts(plan: Plan, schedule: Schedule) {
  var query = data_table.Query { page_size: 100 }

  live rows = plan.newest_first().map(version => Row { version })
  live table = data_table.table(
    @rows,
    row => row.version.number.label(),
    table_columns(),
    @query,
    on.query: @query = value,
  )

  <section class="panel cohorts">
    <header>
      <hgroup>
        <h2>"Who is affected"</h2>
        <p>
          "Customers by app version and phone age. They're offered just the newest version that runs on their phone, and can update only if it avoids every feature that's announced or off."
        </p>
      </hgroup>
      <button
        class="small"
        on.click={Files.download(File([as_csv(plan, schedule)], "affected.csv"))}
      >
        <Icon name={icons.download}/>
        "Download CSV"
      </button>
    </header>
    <data_table.Table
      table={@table}
      label="Who is affected"
      empty="No versions yet."
      cards={false}
      class="pin-first"
    >
      view cell(row, field) {
        if PhoneAge.from_name(field) is some(age) {
          <Cohort plan={plan} version={row.version} age={age}/>
        } else if field == "label" {
          <strong>{row.version.number.label()}</strong>
        } else {
          <span class="retired">{retired_in(plan, row.version)}</span>
        }
      }
    </data_table.Table>
    if @table.page_count > 1 { <data_table.Footer table={@table}/> }
  </section>
}

fn table_columns() -> List<data_table.Column> {
  var all: List<data_table.Column> = [columns.drawn("label", "Version", 84)]
  for age in PhoneAge.all {
    all.push(columns.drawn(age.name, "{age.years} years", 128, numeric: true))
  }

  all.push(columns.drawn("retired", "Retired features it uses", 260))
  all
}

view Cohort(plan: Plan, version: Version, age: PhoneAge) {
  live customers = version.customers_on(age)
  live fate = impact.fate(plan, version, age)

  if @customers == 0 {
    <span class="cohort muted">"–"</span>
  } else {
    <span
      class="cohort"
      class.can-update={@fate is :can_update(_)}
      class.exposed={@fate is :exposed(_)}
      class.stuck={@fate is :stuck}
    >
      <b>{locale.number(@customers)}</b>
      if @fate is not :unaffected { " " <small>{advice(@fate)}</small> }
    </span>
  }
}

fn advice(fate: impact.Fate) -> Text {
  match fate {
    :unaffected => "unaffected"
    :exposed(target) => "would update to {target.label()}"
    :can_update(target) => "update to {target.label()}"
    :stuck => "can't update"
  }
}

fn retired_in(plan: Plan, version: Version) -> Text {
  retired = plan.features.filter(it => it.stage != :supported and version.uses.has(it.id))
  if retired.is_empty() { "None" } else { retired.map(it => it.name).join(", ") }
}

// A line for each group that's affected, or would be by its update, for whoever writes to the
// customers.
fn as_csv(plan: Plan, schedule: Schedule) -> Text {
  var file = csv.Writer.for_people(',')
  file.write_row(["Version", "Phone age", "Customers", "Outcome", "Retired features", "Goes off"])
  store = app_store.this_month(plan)
  for line in mailing.lines(plan, schedule.entries) {
    named = mailing.named(plan, store, schedule.entries, line)
    names = named.listed.map(it => it.name) + named.in_update.map(it => "{it.name} (in the update)")

    // Without the "v", a spreadsheet would turn version 4.10 into the number 4.1.
    label = "v{line.version.number.label()}"
    file.write_row([
      label,
      "{line.age.years} years",
      "{line.customers()}",
      advice(impact.fate(plan, line.version, line.age)),
      names.join(", "),
      goes_off(line.cutoff),
    ])
  }

  // Excel needs this mark to read the file as UTF-8.
  "\u{feff}{file.take_text()}"
}

fn goes_off(cutoff: Cutoff) -> Text {
  match cutoff {
    :already_off => "Already off"
    :to_come(some(month)) => "{month}"
    :to_come(none) => "No month"
  }
}
