// What the team knows about how fast customers move, how many it's willing to strand, and how much
// notice it gives them.
import json { Json }
import time { YearMonth }
import ./phones { Count }
import ./promises

// The pace is taken from this many months before the count.
pub const recent_span = 3

pub type Percent = Decimal(1) where 0 <= it <= 100, "must be from 0 to 100"

pub const longest_notice = 24

// This is in whole months.
pub type Notice = Int where 0 <= it <= longest_notice

// This leaves room in the calendar for the history before it and the forecast after it.
pub type CountMonth = YearMonth where 1000 <= it.year <= 9000

// Of the customers who had an update waiting when a month began, how many installed it that month.
pub data Updates { behind: Count = 0, updated: Count = 0 } where updated <= behind
Updates is Json

pub data TooManyUpdated {}

pub data Assumptions {
  // The customers were counted at the start of this month.
  counted_in: CountMonth,
  history: Map<YearMonth, Updates> = Map(),
  // This share of those who can't update get a new phone each month.
  replacement: Percent = 0,
  // No more than this many customers may be stranded at shutdown.
  limit: Count = 0,
  notice: Notice = 0,
}

// An earlier release refuses this version, and so can't drop a board's notice and dates unawares.
pub Assumptions is Json {
  version = 2

  fn upgrade(take old: AssumptionsV1) -> Assumptions {
    AssumptionsV1 { counted_in, history, replacement, limit } = take old
    Assumptions { counted_in, history, replacement, limit, notice: 0 }
  }
}

// The assumptions as they were saved before there was notice.
data AssumptionsV1 {
  counted_in: CountMonth,
  history: Map<YearMonth, Updates> = Map(),
  replacement: Percent = 0,
  limit: Count = 0,
}

pub AssumptionsV1 is Json

// The month that's `offset` months after the count, or before it if that's negative.
pub fn Assumptions.month(self, offset: Int) -> YearMonth {
  claim @counted_in.months_until(result) == offset

  @counted_in.plus_months(offset) else panic("a CountMonth is far from the calendar's ends")
}

// This month's place in the forecast. A count that's dated later is taken as new.
pub fn Assumptions.months_since_count(self, today: YearMonth) -> Int {
  claim result == promises.elapsed(self, today)

  max(0, @counted_in.months_until(today))
}

// The months that the pace is taken from, oldest first.
pub fn Assumptions.recent_months(self) -> List<YearMonth> {
  claim result.size == 3
  claim every at, month in result { month.months_until(@counted_in) == 3 - at }

  List.filled_by(recent_span, at => @month(at - recent_span))
}

pub fn Assumptions.updates_in(self, month: YearMonth) -> Updates {
  @history.get(month) else Updates {}
}

// Sets whichever of a month's figures are given. It's refused if more would have installed an
// update than had one waiting.
pub fn Assumptions.set_updates(edit self, month: YearMonth, behind: Count?, updated: Count?) {
  spec was = old @updates_in(month)
  claim succeeds == ((updated else was.updated) <= (behind else was.behind))
  claim if fails { identical(self, old self) }
  claim identical(self, Assumptions { ..old self, history: @history })
  claim every other: YearMonth {
    other == month or @history.get(other) == (old @history).get(other)
  }

  claim if succeeds {
    @updates_in(month).behind == (behind else was.behind)
      and @updates_in(month).updated == (updated else was.updated)
  }

  current = @updates_in(month)
  (waiting, installed) = (behind else current.behind, updated else current.updated)
  if installed > waiting { fail TooManyUpdated {} }
  @history[month] = Updates { behind: waiting, updated: installed }
}

// The share of those who could update that did so in a recent month.
pub fn Assumptions.pace(self) -> Percent {
  claim result.units == promises.pace(self)

  // The harm: the pace is never one that no recent month reached.
  claim result == 0
    or (any month, updates in @history {
      1 <= month.months_until(@counted_in) <= 3
        and updates.updated > 0
        and result.units * updates.behind <= updates.updated * 1000
    })

  recent = @recent_months().map(month => @updates_in(month))
  share(recent.sum(it => Int(it.updated)), recent.sum(it => Int(it.behind)))
}

// A share is rounded down, so that the pace is never flattered. With no evidence, it's zero.
pub fn share(part: Int, whole: Int) -> Percent {
  require 0 <= part <= whole
  claim result.units * whole <= part * 1000
  claim if whole == 0 { result == 0 } else { (result.units + 1) * whole > part * 1000 }

  if whole == 0 { 0 } else { Percent.units(part * 1000 / whole) }
}
