// The scenario, which is saved in the browser. Every change to it goes through this file.
import locale
import storage
import time { YearMonth }
import extra/undo
import ./rules/assumptions { CountMonth }
import ./rules/example
import ./rules/reading
import ./rules/scenario { Scenario }

const storage_key = "retirement-board"

pub var today = this_month()

var history = undo.History<Scenario>.new(max_steps: 200)

// Undoing past another tab's change would erase it, so the history ends there.
live saved = storage.slot(
  storage_key,
  example.bank(@today),
  from_text: reading.read_board,
  on.outside_change: @history.clear(),
)

pub live scenario = @saved.value
pub live plan = @scenario.plan
pub live assumptions = @scenario.assumptions
pub live is_unreadable = @saved.is_unreadable
pub live can_undo = @history.can_undo()
pub live can_redo = @history.can_redo()

// A page that's left open mustn't go on suggesting a month that has passed.
task follow_the_calendar {
  loop {
    await sleep(1h)
    @today = this_month()
  }
}

fn this_month() -> CountMonth {
  day = locale.local_date(Clock.now()) else panic("the clock is outside the calendar")
  YearMonth { year: day.year, month: day.month }
}

// What's in the browser's storage, whether or not it can be read as a board.
pub fn saved_text() -> Text? { Storage.get(:local, storage_key) }

// Makes a change as one step of the history.
pub fn change<E>(make_change: pure fn(edit Scenario) fails E) fails E {
  before = @saved.change(it => {
    unchanged = copy it
    make_change(edit it)
    unchanged
  })

  if before != @scenario { @history.record(before) }
}

pub fn undo_change() {
  @saved.read_again()
  var restored = copy @scenario
  if @history.undo(edit restored) { @saved.set(restored) }
}

pub fn redo_change() {
  @saved.read_again()
  var restored = copy @scenario
  if @history.redo(edit restored) { @saved.set(restored) }
}
