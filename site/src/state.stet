// The scenario, which is saved in the browser. Every change to it goes through this file.
import locale
import storage
import time { YearMonth }
import ./rules/assumptions { CountMonth }
import ./rules/example
import ./rules/scenario { Scenario }

pub var today = this_month()

live saved = storage.slot("retirement-board", example.bank(@today))

pub live scenario = @saved.value
pub live plan = @scenario.plan
pub live assumptions = @scenario.assumptions

// A page that's left open mustn't go on suggesting a month that has passed.
task follow_the_calendar {
  loop {
    await sleep(1h)
    @today = this_month()
  }
}

fn this_month() -> CountMonth {
  day = locale.local_date(Clock.now()) else panic("the clock is outside the calendar")
  YearMonth { year: day.year, month: day.month }
}

pub fn change<E>(make_change: pure fn(edit Scenario) fails E) fails E { @saved.change(make_change) }
