// Saves a card's move, whether it was dropped or a button sent it, and warns if it went off early.
import widgets/toasts
import ../rules/assumptions { CountMonth }
import ../rules/plan { Feature, Stage }
import ../rules/schedule
import ../state
import ../words

pub fn move_card(id: Int, stage: Stage, before: Int? = none) {
  state.catch_up()
  feature = copy (state.plan.feature(id) else return)
  today = state.today
  state.change(it => it.plan.move_feature(id, stage, today, before: before)) catch _ { return }
  if feature.stage == :supported and stage == :off {
    toasts.show("“{feature.name}” went off without being announced.", kind: :warning)
  } else if feature.stage == :announced and stage == :off {
    warn_if_early(feature, today)
  }
}

fn warn_if_early(feature: Feature, today: CountMonth) {
  var ahead_of = List<Text>()
  if feature.date is some(date) and today < date {
    ahead_of.push("before its date of {words.month(date)}")
  }

  if schedule.notice_end(state.assumptions, today, feature) is some(end) and today < end {
    ahead_of.push("before its notice ends in {words.month(end)}")
  }

  if ahead_of.is_empty() { return }
  toasts.show("“{feature.name}” went off early, {ahead_of.join(" and ")}.", kind: :warning)
}
