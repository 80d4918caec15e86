// Gives each announced feature its own month, and says whether the dates that were given hold.
import time { YearMonth }
import ./assumptions { Assumptions, CountMonth }
import ./lemmas/forecast_lemmas
import ./lemmas/placing_lemmas
import ./plan { Feature, Plan }
import ./promises
import ./timeline { Slot, Timeline, horizon }

// Why a card has no month.
pub type Lack = counts_too_old | long_notice | over_limit

// Why a date is at risk. A date that's over the limit has that month's figure.
pub data Risks { is_outside_forecast: Bool, cuts_notice: Bool, over_limit: Int? }

pub fn Risks.is_empty(self) -> Bool {
  not @is_outside_forecast and not @cuts_notice and @over_limit is none
}

// An overdue date has the current month here.
pub type Timing = suggested(YearMonth) | no_month(Lack) | dated(YearMonth, Risks)

pub fn Timing.month(self) -> YearMonth? {
  match self {
    :suggested(month) | :dated(month, _) => month
    :no_month(_) => none
  }
}

pub fn Timing.is_at_risk(self) -> Bool { self is :dated(_, risks) and not risks.is_empty() }

pub data Entry { feature: Feature, timing: Timing }

pub type Headline = nothing_announced | at_risk | counts_too_old | no_safe_month | month(YearMonth)

pub data Schedule {
  // Every retired feature, in the order that they were placed.
  slots: List<Slot>,
  // There's a figure for the month of the count, and one for each month after it.
  figures: List<Int>,
  // There's an entry for each announced feature.
  entries: List<Entry>,
  headline: Headline,
}

pub fn Schedule.new(plan: Plan, assumptions: Assumptions, today: CountMonth) -> Schedule {
  claim promises.is_schedule(plan, assumptions, today, result.slots)
  claim result.figures.size == promises.last_month + 1
  claim every ahead, figure in result.figures {
    figure == promises.figure(plan, assumptions, today, result.slots, ahead)
  }

  // Each announced feature has an entry, which tells the truth about its slot.
  claim every feature in plan.features {
    if feature.stage == :announced {
      any entry in result.entries { entry.feature == feature }
    }
  }

  claim every entry in result.entries {
    plan.features.has(entry.feature)
      and entry.feature.stage == :announced
      and (any slot in result.slots {
        slot.feature == entry.feature
          and describes(entry.timing, slot, result.figures, assumptions, today)
      })
  }

  // The brief's rule: once a suggested month has come, no month is over the limit, whatever goes
  // later.
  claim every entry in result.entries {
    if entry.timing is :suggested(month) {
      every later in assumptions.counted_in.months_until(month)..=promises.last_month {
        promises.figure(plan, assumptions, today, result.slots, later) <= assumptions.limit
      }
    }
  }

  // The harm: no month that's suggested or said to hold has passed, or cuts a notice short.
  claim every entry in result.entries {
    if entry.timing.month() is some(month) and not entry.timing.is_at_risk() {
      today.months_until(month) >= 0
        and (assumptions.notice == 0
          or (entry.feature.announced_in else today).months_until(month) >= assumptions.notice)
    }
  }

  claim is_headline(result.headline, result.entries)

  // The same headline, worked out from the whole board and not card by card.
  claim (result.headline is :nothing_announced) == not promises.has_announced(plan)
  claim (result.headline is :at_risk) == not promises.dates_hold(plan, assumptions, today)
  claim (result.headline is :counts_too_old)
    == (promises.has_announced(plan)
      and promises.dates_hold(plan, assumptions, today)
      and promises.elapsed(assumptions, today) > promises.last_month)
  claim (result.headline is :month(_)) == promises.has_finish(plan, assumptions, today)
  claim if result.headline is :month(month) { promises.is_finish(plan, assumptions, today, month) }

  // There's always a true reason to give for "No safe month".
  claim if result.headline is :no_safe_month {
    not promises.has_safe_month(plan, assumptions, today)
      or (any entry in result.entries { entry.timing is :no_month(:long_notice) })
  }

  timeline = place_all(plan, assumptions, today)
  figures = timeline.figures()
  proof placing_lemmas.schedule_is_sound(plan, assumptions, today, timeline.slots)
  entries = entries_of(timeline.slots, figures, assumptions, today)
  headline = headline_of(entries)
  proof headline_is_the_boards(plan, assumptions, today, timeline.slots, figures, entries, headline)
  Schedule { slots: timeline.slots, figures, entries, headline }
}

// With no notice and no dates, the headline is the first month in which all that's announced could
// be off within the limit. No earlier month would do, and none is withheld.
pub proof fn limit_alone_sets_the_headline(
  plan: Plan,
  assumptions: Assumptions,
  today: CountMonth,
) {
  spec headline = Schedule(plan, assumptions, today).headline
  spec is_too_old = promises.elapsed(assumptions, today) > promises.last_month

  require assumptions.notice == 0
  require every feature in plan.features { not promises.is_dated(feature) }

  claim if headline is :month(month) { promises.is_first_safe(plan, assumptions, today, month) }
  claim (headline is :month(_)) == promises.has_safe_month(plan, assumptions, today)
  claim (headline is :nothing_announced) == not promises.has_announced(plan)
  claim (headline is :counts_too_old) == (promises.has_announced(plan) and is_too_old)
  claim headline is not :at_risk

  placing_lemmas.finish_is_the_first_safe(plan, assumptions, today)
}

// The harm: the headline's month never counts on people who have no way to move by then.
pub proof fn headline_waits_for_those_left(
  plan: Plan,
  assumptions: Assumptions,
  today: CountMonth,
  month: YearMonth,
) {
  spec ahead = assumptions.counted_in.months_until(month)
  spec months_left = ahead - promises.elapsed(assumptions, today)

  require Schedule(plan, assumptions, today).headline == :month(month)

  // However fast others update, waiting does nothing for a phone that's too old, or for anyone
  // who's offered a retired feature.
  claim if assumptions.replacement == 0 {
    promises.all_stuck(plan) + promises.all_exposed(plan) <= assumptions.limit
  }

  // Nobody is taken to have already installed a version that may not be out.
  claim promises.left_after(promises.needing_release(plan), promises.pace(assumptions), months_left)
    <= assumptions.limit

  forecast_lemmas.groups_add_up_to_the_totals(plan)
  forecast_lemmas.releases_take_time(plan, assumptions, today, ahead)
}

spec fn describes(
  timing: Timing,
  slot: Slot,
  figures: [Int],
  assumptions: Assumptions,
  today: YearMonth,
) -> Bool {
  match timing {
    :suggested(month) =>
      slot.feature.date is none and slot.ahead == assumptions.counted_in.months_until(month)
    :no_month(lack) => {
      is_old = promises.elapsed(assumptions, today) > promises.last_month
      slot.ahead is none
        and (lack == :counts_too_old) == is_old
        and (lack == :long_notice)
          == (not is_old
            and not promises.has_notice_ended(
              assumptions, today, slot.feature, promises.last_month,
            ))
    }
    :dated(month, risks) => {
      ahead = assumptions.counted_in.months_until(month)
      is_inside = 0 <= ahead <= promises.last_month
      slot.feature.date is not none
        and slot.ahead == ahead
        and risks.is_outside_forecast == not is_inside
        and risks.cuts_notice
          == not promises.has_notice_ended(assumptions, today, slot.feature, ahead)
        and risks.over_limit
          == if is_inside and figures[ahead] > assumptions.limit {
            some(figures[ahead])
          } else {
            none
          }
    }
  }
}

spec fn are_described(
  entries: [Entry],
  slots: [Slot],
  figures: [Int],
  assumptions: Assumptions,
  today: YearMonth,
) -> Bool {
  (every entry in entries {
    entry.feature.stage == :announced and any slot in slots {
      slot.feature == entry.feature and describes(entry.timing, slot, figures, assumptions, today)
    }
  })
    and (every slot in slots {
      if slot.feature.stage == :announced {
        any entry in entries {
          slot.feature == entry.feature
            and describes(entry.timing, slot, figures, assumptions, today)
        }
      }
    })
}

fn entries_of(
  slots: [Slot],
  figures: [Int],
  assumptions: Assumptions,
  today: CountMonth,
) -> List<Entry> {
  proved require figures.size == horizon + 1
  claim are_described(result, slots, figures, assumptions, today)

  slots.filter(slot => slot.feature.stage == :announced).map(slot => Entry {
    feature: slot.feature,
    timing: timing_of(slot, figures, assumptions, today),
  })
}

spec fn is_headline(headline: Headline, entries: [Entry]) -> Bool {
  is_at_risk = any entry in entries { entry.timing.is_at_risk() }
  is_old = any entry in entries { entry.timing is :no_month(:counts_too_old) }
  lacks_month = any entry in entries { entry.timing is :no_month(_) }
  match headline {
    :nothing_announced => entries.is_empty()
    :at_risk => is_at_risk
    :counts_too_old => not is_at_risk and is_old
    :no_safe_month => not is_at_risk and not is_old and lacks_month
    :month(last) => not is_at_risk
      and (any entry in entries { entry.timing.month() == last })
      and (every entry in entries { entry.timing.month() is some(month) and month <= last })
  }
}

fn headline_of(entries: [Entry]) -> Headline {
  claim is_headline(result, entries)

  if entries.any(it => it.timing.is_at_risk()) { return :at_risk }
  if entries.any(it => it.timing is :no_month(:counts_too_old)) { return :counts_too_old }
  if entries.any(it => it.timing is :no_month(_)) { return :no_safe_month }
  last = entries.filter_map(it => it.timing.month()).max() else return :nothing_announced
  :month(last)
}

proof fn headline_is_the_boards(
  plan: Plan,
  assumptions: Assumptions,
  today: YearMonth,
  slots: [Slot],
  figures: [Int],
  entries: [Entry],
  headline: Headline,
) {
  require placing_lemmas.are_sound(plan, assumptions, today, slots)
  require figures.size == horizon + 1
  require every ahead, figure in figures {
    figure == promises.figure(plan, assumptions, today, slots, ahead)
  }

  require are_described(entries, slots, figures, assumptions, today)
    and is_headline(headline, entries)
  claim (headline is :nothing_announced) == not promises.has_announced(plan)
  claim (headline is :at_risk) == not promises.dates_hold(plan, assumptions, today)
  claim (headline is :counts_too_old)
    == (promises.has_announced(plan)
      and promises.dates_hold(plan, assumptions, today)
      and promises.elapsed(assumptions, today) > promises.last_month)
  claim (headline is :month(_)) == promises.has_finish(plan, assumptions, today)
  claim if headline is :month(month) { promises.is_finish(plan, assumptions, today, month) }
  claim if headline is :no_safe_month {
    not promises.has_safe_month(plan, assumptions, today)
      or (any entry in entries { entry.timing is :no_month(:long_notice) })
  }

  if headline is :month(month) {
    ahead = assumptions.counted_in.months_until(month)

    if slots.first_where(it => it.feature.stage == :announced and it.ahead == ahead) is some(last) {
      placing_lemmas.last_month_is_the_finish(plan, assumptions, today, slots, last, ahead)
    }
  }

  if headline is :no_safe_month and promises.has_safe_month(plan, assumptions, today) {
    prove every slot in slots {
      if slot.ahead is none {
        not promises.has_notice_ended(assumptions, today, slot.feature, promises.last_month)
      }
    } by {
      placing_lemmas.only_notice_is_in_the_way(plan, assumptions, today, slots, slot)
    }
  }
}

// It's none unless the feature is announced.
pub fn Schedule.timing(self, feature_id: Int) -> Timing? {
  claim if result is some(timing) {
    any entry in @entries { entry.feature.id == feature_id and entry.timing == timing }
  } else {
    every entry in @entries { entry.feature.id != feature_id }
  }

  @entries.first_where(it => it.feature.id == feature_id)?.timing
}

// It's none if no notice is given.
pub fn notice_end(assumptions: Assumptions, today: CountMonth, feature: Feature) -> YearMonth? {
  claim every ahead: Int {
    promises.has_notice_ended(assumptions, today, feature, ahead)
      == (if result is some(end) { assumptions.counted_in.months_until(end) <= ahead })
  }

  if assumptions.notice == 0 { return none }
  end = (feature.announced_in else today).plus_months(assumptions.notice)
  end else panic("a CountMonth is far from the calendar's ends")
}

fn place_all(plan: Plan, assumptions: Assumptions, today: CountMonth) -> Timeline {
  claim promises.is_schedule(plan, assumptions, today, result.slots)
  claim result.is_for(plan, assumptions, today)

  spec first = promises.fixed(plan, assumptions, today)
  var timeline = Timeline(plan, assumptions, today)
  for at, slot in fixed(plan, assumptions, today) {
    invariant timeline.is_for(plan, assumptions, today) and timeline.slots == first[..at]

    timeline.add(slot)
  }

  rest = plan.features.filter(it => it.stage == :announced and it.date is none)
  for done, feature in rest {
    invariant timeline.slots.size == first.size + done and timeline.slots[..first.size] == first

    // Each card so far has the earliest month that the ones before it left open.
    invariant every at in first.size..timeline.slots.size {
      timeline.slots[at].feature == rest[at - first.size]
        and promises.is_earliest(plan, assumptions, today, timeline.slots[..at], timeline.slots[at])
    }

    timeline.add(Slot { feature, ahead: earliest(timeline, today, feature) })
  }

  timeline
}

fn fixed(plan: Plan, assumptions: Assumptions, today: CountMonth) -> List<Slot> {
  claim result == promises.fixed(plan, assumptions, today)

  plan.features
    .filter(it => it.stage == :off or (it.stage == :announced and it.date is not none))
    .map(feature => Slot {
      feature,
      ahead: if feature.stage == :announced and feature.date is some(date) {
        assumptions.counted_in.months_until(max(date, today))
      } else {
        0
      },
    })
}

fn earliest(timeline: Timeline, today: CountMonth, feature: Feature) -> Int? {
  proved require today == timeline.today
  claim promises.is_earliest(timeline.plan, timeline.assumptions, today, timeline.slots, Slot {
    feature,
    ahead: result,
  })

  // From the month that it goes, the figures are the same as if it had always been off.
  var trial = copy timeline
  trial.add(Slot { feature, ahead: 0 })
  figures = trial.figures()

  assumptions = timeline.assumptions
  ahead = max(first_allowed(assumptions, today, feature), within_from(figures, assumptions.limit))
  prove every month in 0..=horizon {
    promises.fits(timeline.plan, assumptions, today, timeline.slots, feature, month)
      == (ahead <= month)
  } by {
    placing_lemmas.fitting_is_staying_within(
      timeline.plan, assumptions, today, timeline.slots, feature, figures, month,
    )
  }

  if ahead <= horizon { ahead } else { none }
}

fn first_allowed(assumptions: Assumptions, today: CountMonth, feature: Feature) -> Int {
  claim every ahead in 0..=horizon {
    (result <= ahead)
      == (promises.elapsed(assumptions, today) <= ahead
        and promises.has_notice_ended(assumptions, today, feature, ahead))
  }

  assumptions.counted_in.months_until(
    max(today, notice_end(assumptions, today, feature) else today)
  )
}

// A figure can rise again when another feature goes, so this looks for the last that's too high.
fn within_from(figures: [Int], limit: Int) -> Int {
  claim result >= 0
  claim every ahead in 0..figures.size {
    (result <= ahead) == (every later in ahead..figures.size { figures[later] <= limit })
  }

  if figures.find_last_where(figure => figure > limit) is some(over) { over + 1 } else { 0 }
}

fn timing_of(slot: Slot, figures: [Int], assumptions: Assumptions, today: CountMonth) -> Timing {
  proved require figures.size == horizon + 1
  claim describes(result, slot, figures, assumptions, today)

  end = notice_end(assumptions, today, slot.feature)
  ahead = slot.ahead else {
    last = assumptions.month(horizon)
    if today > last { return :no_month(:counts_too_old) }
    return :no_month(if end is some(month) and month > last { :long_notice } else { :over_limit })
  }

  month = assumptions.month(ahead)
  if slot.feature.date is none { return :suggested(month) }
  :dated(month, Risks {
    is_outside_forecast: not 0 <= ahead <= horizon,
    cuts_notice: end is some(ending) and month < ending,
    over_limit: if figures.get(ahead) is some(figure) and figure > assumptions.limit {
      figure
    } else {
      none
    },
  })
}
