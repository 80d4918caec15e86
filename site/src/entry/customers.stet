// The number of customers by version and phone age, in a grid that works like a spreadsheet.
import fields
import icons { Icon }
import locale
import extra/data_table
import extra/data_table/grid
import ../columns
import ../rules/phones { Census, PhoneAge }
import ../rules/version { Version, VersionNumber }
import ../state
import ../words
import ./count_month { MonthOptions, NewCount }
import ./pasting { CheckedPastes }
import ./typed_count { TypedCount, or_zero }
import ./version_dialog { AddVersionButton }

// The grid edits fields by name, so there's one for each PhoneAge.
data Row {
  version: Version,
  under_2: TypedCount?,
  under_4: TypedCount?,
  under_6: TypedCount?,
  under_8: TypedCount?,
  under_10: TypedCount?,
  older: TypedCount?,
}

Row is fields.Fields

fn Row.of(version: Version) -> Row {
  [under_2, under_4, under_6, under_8, under_10, older] =
    version.customers.map(count => TypedCount { count }) else panic("there are six ages")
  Row { version, under_2, under_4, under_6, under_8, under_10, older }
}

fn Row.census(self) -> Census {
  [
    or_zero(@under_2),
    or_zero(@under_4),
    or_zero(@under_6),
    or_zero(@under_8),
    or_zero(@under_10),
    or_zero(@older),
  ]
}

fn table_columns() -> List<data_table.Column> {
  var all: List<data_table.Column> = [columns.drawn("label", "Version", 90)]
  for age in PhoneAge.all { all.push(columns.counts(age.name, "{age.years} years", 115)) }
  all.push(columns.drawn("total", "Total", 115, numeric: true))
  all.push(columns.drawn("reach", "Runs on phones", 170))
  all.push(data_table.actions_column("Edit"))
  all
}

fn new_counts(edits: [grid.Edit<Row>]) -> List<NewCount> {
  var counts = List<NewCount>()
  for change in edits {
    row = change.after
    for age in PhoneAge.all.filter(age => change.fields.has(age.name)) {
      counts.push(NewCount { number: row.version.number, age, count: row.census()[Int(age)] })
    }
  }

  counts
}

fn wrong_version(row: Row, pasted: Str) -> Text? {
  number = row.version.number
  if VersionNumber.parse(pasted) == number { return none }
  "{pasted} isn't that row's version, {number.label()}."
}

pub view CustomersScreen() {
  live rows = state.plan.newest_first().map(Row.of)
  live table =
    data_table.table(@rows, row => row.version.number.label(), table_columns(), is_paged: false)
  live cursor = grid.cursor(
    @table,
    can_edit: (_, field) => PhoneAge.from_name(field) is not none,
    on.edit: save(value),
    on.open: version_dialog.open_for(value.version),
  )

  fn save(edits: [grid.Edit<Row>]) { count_month.enter(new_counts(edits), @cursor.id) }

  <section class="panel">
    <header>
      <hgroup>
        <h2>"Customers by version and phone age"</h2>
        <p>
          "Pick a cell and type, or paste a block of numbers from a spreadsheet. Count each customer once. Hatching marks the phones that a version doesn't run on."
        </p>
      </hgroup>
      <AddVersionButton/>
    </header>
    <CheckedPastes
      table={@table}
      cursor={@cursor}
      mismatch={(at, name) => wrong_version(@rows[at], name)}
    >
      <grid.Grid
        table={@table}
        cursor={@cursor}
        label="Customers"
        empty="No versions yet. Add one to enter its customers."
        class="pin-first"
        style.max-height="70vh"
      >
        view cell(row, field) { <Cell version={row.version} field={field}/> }
      </grid.Grid>
    </CheckedPastes>
    <Mismatches/>
    <footer>
      <CountMonthField/>
      <strong class="everyone">
        "{words.customers(@rows.sum(row => row.version.total()))} in all"
      </strong>
    </footer>
  </section>
}

view Cell(version: Version, field: Str) {
  if PhoneAge.from_name(field) is some(age) {
    customers = version.customers_on(age)
    <span
      class="count"
      class.beyond={not version.runs_on(age)}
      class.stuck={is_mismatch(version, age)}
    >
      {locale.number(customers)}
    </span>
    return
  }

  match field {
    "label" => <strong>{version.number.label()}</strong>
    "reach" => "{version.oldest_phone.reach}"
    "total" => <strong class="total">{locale.number(version.total())}</strong>
    else => {
      <button
        class="ghost icon small"
        tabindex="-1"
        aria-label="Edit version {version.number.label()}"
        on.click={version_dialog.open_for(version)}
      >
        <Icon name={icons.pencil}/>
      </button>
    }
  }
}

fn is_mismatch(version: Version, age: PhoneAge) -> Bool {
  version.customers_on(age) > 0 and not version.runs_on(age)
}

view Mismatches() {
  live versions =
    state.plan.newest_first().filter(it => PhoneAge.all.any(age => is_mismatch(it, age)))

  if @versions.is_empty() { return }
  <p class="alert warning">
    "Some customers on {locale.list(@versions.map(it => it.number.label()))} have phones that are too old to run it. They're still counted, but check the numbers."
  </p>
}

view CountMonthField() {
  live counted_in = state.assumptions.counted_in

  <label>
    "Counted at the start of"
    <select
      value={@counted_in}
      on.change={
        state.change(it => it.assumptions.counted_in = value)
        state.confirm_count_month()
      }
    >
      <MonthOptions chosen={@counted_in}/>
    </select>
    if @counted_in < state.today {
      <small>
        "The forecast assumes that people have been updating since then. If you enter newer counts, change this too."
      </small>
    }
  </label>
}
