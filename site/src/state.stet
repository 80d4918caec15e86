// The scenario, which is saved in the browser. Every change to it goes through this file.
import locale
import storage
import time { YearMonth }
import extra/undo
import ./rules/assumptions { CountMonth }
import ./rules/example
import ./rules/reading
import ./rules/scenario { Scenario }

const storage_key = "retirement-board"

// What Undo brings back.
data Step { scenario: Scenario, board_number: Int }

// What an answer about the month of the counts was given for.
data Dating { board_number: Int, counted_in: CountMonth, today: CountMonth }

pub var today = this_month()

var history = undo.History<Step>.new(max_steps: 200)
var confirmed: Dating? = none

// Undoing past another tab's change would erase it, so the history ends there.
live saved = storage.slot(
  storage_key,
  example.bank(@today),
  from_text: reading.read_board,
  on.outside_change: @history.clear(),
)

// This changes when the board is replaced, which other tabs couldn't otherwise tell from an edit.
live board_number = storage.slot("retirement-board-number", 0)

pub live scenario = @saved.value
pub live plan = @scenario.plan
pub live assumptions = @scenario.assumptions
pub live schedule = @scenario.schedule(@today)
pub live is_unreadable = @saved.is_unreadable
pub live can_undo = @history.can_undo()
pub live can_redo = @history.can_redo()

live dating = Dating {
  board_number: @board_number.value,
  counted_in: @assumptions.counted_in,
  today: @today,
}

// An answer that has lapsed stays so, even if Redo brings back the board that it was about.
task forget_lapsed_answer {
  restart on @dating

  if @confirmed != @dating { @confirmed = none }
}

// A page that's left open mustn't go on suggesting a month that has passed.
task follow_the_calendar {
  loop {
    await sleep(1h)
    @today = this_month()
  }
}

fn this_month() -> CountMonth {
  day = locale.local_date(Clock.now()) else panic("the clock is outside the calendar")
  YearMonth { year: day.year, month: day.month }
}

// What's in the browser's storage, whether or not it can be read as a board.
pub fn saved_text() -> Text? { Storage.get(:local, storage_key) }

// Makes a change as one step of the history.
pub fn change<E>(make_change: pure fn(edit Scenario) fails E) fails E {
  before = @saved.change(it => {
    unchanged = copy it
    make_change(edit it)
    unchanged
  })

  if before != @scenario {
    @history.record(Step { scenario: before, board_number: @board_number.value })
  }
}

pub fn replace_board(board: Scenario) {
  catch_up()
  change(it => it = copy board)
  @board_number.change(it => it += 1)
}

pub fn undo_change() {
  var step = latest()
  if @history.undo(edit step) { restore(step) }
}

pub fn redo_change() {
  var step = latest()
  if @history.redo(edit step) { restore(step) }
}

fn latest() -> Step {
  catch_up()
  Step { scenario: @scenario, board_number: @board_number.value }
}

fn restore(step: Step) {
  @saved.set(step.scenario)
  @board_number.set(step.board_number)
}

// Takes in what another tab has saved, which this one may not have heard of yet.
pub fn catch_up() {
  @saved.read_again()
  @board_number.read_again()
}

// The counts are old, and nobody has said which month the ones being entered are from.
pub fn needs_count_month() -> Bool {
  catch_up()
  @assumptions.counted_in < @today and @confirmed != @dating
}

pub fn confirm_count_month() { @confirmed = @dating }
