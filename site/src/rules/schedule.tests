import ./assumptions { Updates }
import ./example
import ./helpers {
  Few, chat_board, chat_v1, cheque_scanning, march, month, payments_api, release, xml_statements,
}
import ./phones { PhoneAge }
import ./plan { Stage, unrecorded }
import ./scenario { Scenario }
import ./version { Version }

// Each entry, in the order that they were placed, as in "XML statements 2027-09 4423".
fn lines(board: Scenario, today: CountMonth = march) -> List<Text> {
  schedule = board.schedule(today)
  schedule.entries.map(entry => match entry.timing.month() {
    some(goes) => {
      figure = schedule.figures[board.assumptions.counted_in.months_until(goes)]
      "{entry.feature.name} {goes} {figure}"
    }
    none => "{entry.feature.name} none"
  })
}

test "each feature gets its own month, and the last is the headline" {
  board = example.bank(march)
  expect lines(board) == ["Payments API v1 2028-03 4585", "XML statements 2027-09 4423"]
  expect board.schedule(march).headline == :month(month("2028-03"))
}

test "the order of the column sets priorities, and a date comes first" {
  var board = chat_board()
  board.assumptions.limit = 60_000
  expect lines(board)
    == ["Payments API v1 2027-03 45960", "XML statements 2027-03 45960", "Chat v1 2028-04 59161"]

  dragged = lines(board.with_move(chat_v1, :announced, march, before: payments_api))
  expect dragged
    == ["Chat v1 2028-02 58536", "Payments API v1 2028-04 59161", "XML statements 2028-03 58839"]
  board.set_date(chat_v1, month("2028-02"), march)
  expect lines(board) == dragged
}

test "a date that has passed counts as this month" {
  var board = example.bank(march)
  board.set_date(xml_statements, month("2027-09"), march)
  board.assumptions.notice = 6
  november = month("2027-11")
  expect lines(board, november)[0] == "XML statements 2027-11 3382"
  expect board.schedule(november).timing(xml_statements) is some(:dated(_, risks))
    and risks.is_empty()
}

test "notice can end in the forecast's last month, and no later" {
  var board = example.bank(month("2026-03"))
  board.assumptions.notice = 24
  expect board.schedule(march).headline == :month(month("2029-03"))
  expect board.schedule(month("2027-04")).timing(xml_statements) == :no_month(:long_notice)
  expect board.schedule(month("2029-04")).headline == :counts_too_old
}

test "a date that the forecast doesn't reach is at risk" {
  var board = example.bank(march)
  board.set_date(xml_statements, month("2030-03"), march)
  expect board.schedule(march).headline == :month(month("2030-03"))
  expect board.schedule(month("2030-04")).headline == :at_risk

  board.assumptions.counted_in = each(month("2027-02"), month("2030-04"))
  expect board.schedule(march).timing(xml_statements) == :dated(month("2030-03"), Risks {
    is_outside_forecast: true,
    cuts_notice: false,
    over_limit: none,
  })
}

test "an announcement that another clock put in the future only matters if there's notice" {
  var board = example.bank(march).with_move(cheque_scanning, :announced, month("2029-01"))
  expect board.schedule(march).headline == :month(month("2028-03"))
  board.assumptions.notice = 1
  expect board.schedule(march).headline == :month(month("2029-02"))
}

// README.md's rules for the forecast and the schedule, followed slowly and with none of the real
// code's helpers.

fn update_for(out: [Version], own: Version, age: Int) -> Version? {
  out.filter(it => it.number > own.number and age <= Int(it.oldest_phone)).max_by(it => it.number)
}

fn uses_any(version: Version?, ids: [Int]) -> Bool {
  version is some(it) and it.uses.any(id => ids.has(id))
}

// On a sketched board, half of those who can update do so each month, and so do a quarter of the
// others if new phones help.
fn model_figure(board: Scenario, now: Int, months: Map<Int, Int>, ahead: Int) -> Int {
  all = board.plan.versions
  counted = all.filter(it => it.customers.any(count => count > 0))
  retired = board.plan.features.filter(it => it.stage != :supported).map(it => it.id)
  off = months.keys().filter(id => months.get(id) is some(goes) and goes <= ahead)
  var updating = 0, starting = 0, no_way_out = 0
  for own in all {
    for age, count in own.customers {
      (update, earlier) = (update_for(all, own, age), update_for(counted, own, age))
      if not uses_any(own, off) and not uses_any(update, off) and not uses_any(earlier, off) {
        continue
      }

      if update is none or uses_any(update, retired) {
        no_way_out += count
      } else if earlier is none or uses_any(earlier, retired) {
        starting += count
      } else {
        updating += count
      }
    }
  }

  helps_now = not uses_any(all.max_by(it => it.number), retired)
  helped = not uses_any(counted.max_by(it => it.number), retired)
  for passing in 0..ahead {
    if passing == now { (updating, starting) = (updating + starting, 0) }
    updating -= updating / 2
    if helps_now and (helped or passing >= now) { no_way_out -= no_way_out / 4 }
  }

  updating + starting + no_way_out
}

// The month of each feature that has one, counted from the count.
fn model_months(board: Scenario, now: Int) -> Map<Int, Int> {
  var months = Map<Int, Int>()
  for feature in board.plan.features_at(:off) { months[feature.id] = 0 }
  for feature in board.plan.features_at(:announced) {
    if feature.date is some(date) { months[feature.id] = max(now, march.months_until(date)) }
  }

  for feature in board.plan.features_at(:announced).filter(it => it.date is none) {
    for ahead in max(now, model_notice_end(board, now, feature))..=36 {
      months[feature.id] = ahead
      var later = 36
      while later >= ahead and model_figure(board, now, months, later) <= board.assumptions.limit {
        later -= 1
      }

      if later < ahead { break }
      _ = months.swap_remove(feature.id)
    }
  }

  months
}

fn model_notice_end(board: Scenario, now: Int, feature: Feature) -> Int {
  (feature.announced_in.map(it => march.months_until(it)) else now) + board.assumptions.notice
}

data Release { oldest_phone: PhoneAge, uses: [Bool; 4], is_counted: Bool }
data Card { stage: Stage, is_announced: Bool, date: Few?, is_recorded: Bool }
data Sketch { releases: [Release; 4], cards: [Card; 4], notice: Few, limit: Few, now: Few }

fn Sketch.board(self) -> Scenario {
  var board = Scenario.blank(march)
  board.assumptions.history[month("2027-02")] = Updates { behind: 2, updated: 1 }
  board.assumptions.replacement = 25
  board.assumptions.notice = [0, 0, 3, 24][@notice]
  board.assumptions.limit = [0, 40, 400, 2000][@limit]
  for at, card in @cards {
    id = board.plan.add_feature("Feature {at}")
    board.plan.move_feature(id, :announced, if card.is_recorded { march } else { unrecorded })
    if card.date is some(date) and date > 0 {
      board.set_date(id, board.assumptions.month([0, 1, 6, 20][date]), march)
    }

    if not card.is_announced { board.plan.move_feature(id, card.stage, unrecorded) }
  }

  // The newest version uses at most one feature, or few would have a way out.
  for at, it in @releases {
    uses = [1, 2, 3, 4].filter(id => it.uses[id - 1] and id > at)
    board.plan.add_version(
      release(
        u32(at),
        it.oldest_phone,
        uses,
        if it.is_counted { [400, 200, 100, 30, 9, 1] } else { [0; 6] },
      )
    )
  }

  board
}

test "each month, figure and date matches a slow model of the rules" (sketch: Sketch) {
  set_time_limit(120s)
  (board, now) = (sketch.board(), [0, 0, 2, 14][sketch.now])
  schedule = board.schedule(board.assumptions.month(now))
  months = model_months(board, now)
  figures = List.filled_by(37, ahead => model_figure(board, now, months, ahead))
  expect schedule.figures == figures
  for feature in board.plan.features_at(:announced) {
    timing = schedule.timing(feature.id) else panic("an announced feature has no entry")
    goes = months.get(feature.id)
    expect timing.month().map(it => march.months_until(it)) == goes
    expect timing.is_at_risk()
      == (feature.date is not none
        and goes is some(ahead)
        and (ahead < model_notice_end(board, now, feature)
          or figures[ahead] > board.assumptions.limit))
  }
}
