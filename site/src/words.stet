// Wording that more than one part of the page uses.
import locale
import time { YearMonth }
import ./rules/assumptions { Percent }
import ./rules/impact { Fate }
import ./rules/plan { Plan, Refusal }

pub fn month(it: YearMonth) -> Text { "{locale.month_name(it.month)} {it.year}" }

pub fn short_month(it: YearMonth) -> Text { "{locale.month_name(it.month, short: true)} {it.year}" }

// Lists the versions that use a feature, oldest first. Three or more in a row are shown as a range.
pub fn versions_using(plan: Plan, feature_id: Int) -> Text {
  var runs: List<List<Text>> = [[]]
  for version in reverse plan.newest_first() {
    if version.uses.has(feature_id) {
      runs[runs.size - 1].push(version.number.label())
    } else {
      runs.push([])
    }
  }

  parts = runs.flat_map(run => if run.size >= 3 { ["{run[0]}–{run[run.size - 1]}"] } else { run })
  if parts.is_empty() { "No version uses it" } else { "In {parts.join(", ")}" }
}

pub fn customers(count: Int) -> Text {
  if count == 1 { "1 customer" } else { "{locale.number(count)} customers" }
}

pub table refusal(reason: Refusal) -> Str {
  :blank_name         => "Give the feature a name."
  :name_taken         => "Another feature has that name."
  :number_taken       => "That version is listed already."
  :missing            => "That has been removed, perhaps in another tab."
  :out_of_ids         => "This board's file has been altered, so it can't take another feature."
  :not_announced      => "That feature isn't announced any more. Another tab may have moved it."
  :month_out_of_range => "A date must be from this month to the forecast's end, and an announcement can't be after this month."
}

pub fn percent(share: Percent) -> Text {
  locale.percent(F64(share.units) / 1000.0, max_decimals: 1)
}

pub fn outcome(fate: Fate) -> Text {
  match fate {
    :unaffected => "unaffected"
    :exposed(target) => "would update to {target.label()}"
    :can_update(target) => "update to {target.label()}"
    :stuck => "can't update"
  }
}
