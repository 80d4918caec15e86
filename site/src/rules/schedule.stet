// Gives each announced feature its own month, and says whether the dates that were given hold.
import time { YearMonth }
import ./assumptions { Assumptions, CountMonth }
import ./forecast { horizon }
import ./plan { Feature, Plan }
import ./promises
import ./timeline { Slot, Timeline }

// Why a card has no month.
pub type Lack = counts_too_old | long_notice | over_limit

// Why a date is at risk. A date that's over the limit has that month's figure.
pub data Risks { is_outside_forecast: Bool, cuts_notice: Bool, over_limit: Int? }

pub fn Risks.is_empty(self) -> Bool {
  not @is_outside_forecast and not @cuts_notice and @over_limit is none
}

// An overdue date has the current month here.
pub type Timing = suggested(YearMonth) | no_month(Lack) | dated(YearMonth, Risks)

pub fn Timing.month(self) -> YearMonth? {
  match self {
    :suggested(month) | :dated(month, _) => month
    :no_month(_) => none
  }
}

pub fn Timing.is_at_risk(self) -> Bool { self is :dated(_, risks) and not risks.is_empty() }

pub data Entry { feature: Feature, timing: Timing }

pub type Headline = nothing_announced | at_risk | counts_too_old | no_safe_month | month(YearMonth)

pub data Schedule {
  // Every retired feature, in the order that they were placed.
  slots: List<Slot>,
  // There's a figure for the month of the count, and one for each month after it.
  figures: List<Int>,
  // There's an entry for each announced feature.
  entries: List<Entry>,
  headline: Headline,
}

pub fn Schedule.new(plan: Plan, assumptions: Assumptions, today: CountMonth) -> Schedule {
  claim promises.is_schedule(plan, assumptions, today, result.slots)
  claim result.figures.size == promises.last_month + 1
  claim every ahead, figure in result.figures {
    figure == promises.figure(plan, assumptions, today, result.slots, ahead)
  }

  timeline = place_all(plan, assumptions, today)
  figures = timeline.figures()
  entries = timeline.slots.filter(slot => slot.feature.stage == :announced).map(slot => Entry {
    feature: slot.feature,
    timing: timing_of(slot, figures, assumptions, today),
  })

  headline: Headline = if entries.any(it => it.timing.is_at_risk()) {
    :at_risk
  } else if entries.any(it => it.timing is :no_month(:counts_too_old)) {
    :counts_too_old
  } else if entries.any(it => it.timing is :no_month(_)) {
    :no_safe_month
  } else if entries.filter_map(it => it.timing.month()).max() is some(last) {
    :month(last)
  } else {
    :nothing_announced
  }

  Schedule { slots: timeline.slots, figures, entries, headline }
}

// It's none unless the feature is announced.
pub fn Schedule.timing(self, feature_id: Int) -> Timing? {
  @entries.first_where(it => it.feature.id == feature_id)?.timing
}

// It's none if no notice is given.
pub fn notice_end(assumptions: Assumptions, today: CountMonth, feature: Feature) -> YearMonth? {
  claim every ahead: Int {
    promises.has_notice_ended(assumptions, today, feature, ahead)
      == (if result is some(end) { assumptions.counted_in.months_until(end) <= ahead })
  }

  if assumptions.notice == 0 { return none }
  end = (feature.announced_in else today).plus_months(assumptions.notice)
  end else panic("a CountMonth is far from the calendar's ends")
}

fn place_all(plan: Plan, assumptions: Assumptions, today: CountMonth) -> Timeline {
  claim promises.is_schedule(plan, assumptions, today, result.slots)
  claim result.plan == plan and identical(result.assumptions, assumptions) and result.today == today

  var timeline = Timeline(plan, assumptions, today)
  for feature in plan.features {
    if feature.stage == :off {
      timeline.add(Slot { feature, ahead: 0 })
    } else if feature.stage == :announced and feature.date is some(date) {
      timeline.add(Slot { feature, ahead: assumptions.counted_in.months_until(max(date, today)) })
    }
  }

  for feature in plan.features.filter(it => it.stage == :announced and it.date is none) {
    timeline.add(Slot { feature, ahead: earliest(timeline, today, feature) })
  }

  timeline
}

fn earliest(timeline: Timeline, today: CountMonth, feature: Feature) -> Int? {
  proved require today == timeline.today
  claim promises.is_earliest(timeline.plan, timeline.assumptions, today, timeline.slots, Slot {
    feature,
    ahead: result,
  })

  // From the month that it goes, the figures are the same as if it had always been off.
  var trial = copy timeline
  trial.add(Slot { feature, ahead: 0 })

  assumptions = timeline.assumptions
  last_over = trial.figures().find_last_where(figure => figure > assumptions.limit)
  allowed = max(today, notice_end(assumptions, today, feature) else today)
  ahead = max(
    assumptions.counted_in.months_until(allowed),
    if last_over is some(over) { over + 1 } else { 0 },
  )
  if ahead <= horizon { ahead } else { none }
}

fn timing_of(slot: Slot, figures: [Int], assumptions: Assumptions, today: CountMonth) -> Timing {
  end = notice_end(assumptions, today, slot.feature)
  ahead = slot.ahead else {
    last = assumptions.month(horizon)
    if today > last { return :no_month(:counts_too_old) }
    return :no_month(if end is some(month) and month > last { :long_notice } else { :over_limit })
  }

  month = assumptions.month(ahead)
  if slot.feature.date is none { return :suggested(month) }
  :dated(month, Risks {
    is_outside_forecast: not 0 <= ahead <= horizon,
    cuts_notice: end is some(ending) and month < ending,
    over_limit: if figures.get(ahead) is some(figure) and figure > assumptions.limit {
      figure
    } else {
      none
    },
  })
}
