// The CSV that's downloaded for whoever writes to the customers.
import csv
import ../rules/app_store
import ../rules/impact
import ../rules/mailing { Cutoff }
import ../rules/plan { Plan }
import ../rules/schedule { Schedule }
import ../words

// It has a line for each group that's affected, or would be by its update.
pub fn text(plan: Plan, schedule: Schedule) -> Text {
  var file = csv.Writer.for_people(',')
  file.write_row(["Version", "Phone age", "Customers", "Outcome", "Retired features", "Goes off"])
  store = app_store.this_month(plan)
  for line in mailing.lines(plan, schedule.entries) {
    named = mailing.named(plan, store, schedule.entries, line)
    names = named.listed.map(it => it.name) + named.in_update.map(it => "{it.name} (in the update)")

    // Without the "v", a spreadsheet would turn version 4.10 into the number 4.1.
    label = "v{line.version.number.label()}"
    file.write_row([
      label,
      "{line.age.years} years",
      "{line.customers()}",
      words.outcome(impact.fate(plan, line.version, line.age)),
      names.join(", "),
      goes_off(line.cutoff),
    ])
  }

  // Excel needs this mark to read the file as UTF-8.
  "\u{feff}{file.take_text()}"
}

fn goes_off(cutoff: Cutoff) -> Text {
  match cutoff {
    :already_off => "Already off"
    :to_come(some(month)) => "{month}"
    :to_come(none) => "No month"
  }
}
