// Where the affected customers are, by version and phone age, and where each group could go.
import browser
import fields
import icons { Icon }
import locale
import extra/data_table
import ../columns
import ../rules/impact
import ../rules/phones { PhoneAge }
import ../rules/plan { Plan }
import ../rules/schedule { Schedule }
import ../rules/version { Version }
import ../words
import ./mailing_csv

data Row { version: Version }
Row is fields.Fields

pub view Cohorts(plan: Plan, schedule: Schedule) {
  var query = data_table.Query { page_size: 100 }

  live rows = plan.newest_first().map(version => Row { version })
  live table = data_table.table(
    @rows,
    row => row.version.number.label(),
    table_columns(),
    @query,
    on.query: @query = value,
  )

  <section class="panel cohorts">
    <header>
      <hgroup>
        <h2>"Who is affected"</h2>
        <p>
          "Customers by app version and phone age. They're offered just the newest version that runs on their phone, and can update only if it avoids every feature that's announced or off."
        </p>
      </hgroup>
      <button
        class="small"
        on.click={Files.download(File([mailing_csv.text(plan, schedule)], "affected.csv"))}
      >
        <Icon name={icons.download}/>
        "Download CSV"
      </button>
    </header>
    <data_table.Table
      table={@table}
      label="Who is affected"
      empty="No versions yet."
      cards={false}
      class="pin-first"
    >
      view cell(row, field) {
        if PhoneAge.from_name(field) is some(age) {
          <Cohort plan={plan} version={row.version} age={age}/>
        } else if field == "label" {
          <strong>{row.version.number.label()}</strong>
        } else {
          names = impact.retired_in(plan, row.version).map(it => it.name)
          <span class="retired">
            {if names.is_empty() { "None" } else { names.join(", ") }}
          </span>
        }
      }
    </data_table.Table>
    if @table.page_count > 1 { <data_table.Footer table={@table}/> }
  </section>
}

fn table_columns() -> List<data_table.Column> {
  var all: List<data_table.Column> = [columns.drawn("label", "Version", 84)]
  for age in PhoneAge.all {
    all.push(columns.drawn(age.name, "{age.years} years", 128, numeric: true))
  }

  all.push(columns.drawn("retired", "Retired features it uses", 260))
  all
}

view Cohort(plan: Plan, version: Version, age: PhoneAge) {
  live customers = version.customers_on(age)
  live fate = impact.fate(plan, version, age)

  if @customers == 0 {
    <span class="cohort muted">"–"</span>
  } else {
    <span
      class="cohort"
      class.can-update={@fate is :can_update(_)}
      class.exposed={@fate is :exposed(_)}
      class.stuck={@fate is :stuck}
    >
      <b>{locale.number(@customers)}</b>
      if @fate is not :unaffected { " " <small>{words.outcome(@fate)}</small> }
    </span>
  }
}
