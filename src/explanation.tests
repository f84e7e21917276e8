import ./amounts { Cost, Euros }
import ./appraisal { appraise }
import ./bands { Band, Policy }
import ./faults
import ./histories { History, Period, Step, possible_history }
import ./model

const policy = Policy {
  bands: [Band { min_age_months: 12, percent: 50 }, Band { min_age_months: 60, percent: 80 }],
  max_percent_if_needed: 10,
}

// Closes 2025, lets `later` record more movements, and explains 2026.
fn changes_after(take history: History, needed: Size = 0, later: fn(edit History)) -> Changes {
  last = appraise(history.settled(), 2025, policy, 0)
  later(edit history)
  explain(history.settled(), 2026, last, appraise(history.settled(), 2026, policy, needed)).changes
}

fn ten_pieces_from(date: Str) -> History {
  var history = History {}
  history.receive(date, 10, 1000)
  history
}

test "usage and scrapping release last year's reduction, and the rest ages" {
  changes = changes_after(ten_pieces_from("2021-06-01"), history => {
    history.issue("2026-02-01", 2)
    history.scrap("2026-03-01", 3)
  })

  expect changes == Changes { usage: -100, scrapping: -150, aging: 150 }
}

test "whatever leaves first takes the oldest pieces" {
  var two_lots = ten_pieces_from("2015-06-01")
  two_lots.receive("2025-06-01", 10, 1000)
  changes = changes_after(two_lots, history => {
    history.issue("2026-03-01", 10)
    history.scrap("2026-02-01", 9)
  })

  expect changes == Changes { usage: -80, scrapping: -720, aging: 50 }
}

test "a new need is a recovery" {
  expect changes_after(ten_pieces_from("2015-06-01"), 4, _ => {}) == Changes { recovery: -280 }
}

test "within one part, aging of 180 and a recovery of 160 are netted" {
  expect changes_after(ten_pieces_from("2021-06-01"), 4, _ => {}) == Changes { aging: 20 }
}

test "a return after the close undoes usage, at the pieces' old age" {
  var history = ten_pieces_from("2015-06-01")
  issue = history.add("2025-12-30", 4, :issue)
  expect changes_after(history, later => later.give_back("2026-05-01", 3, issue))
    == Changes { usage: 240 }
}

test "pieces that come back and are scrapped release nothing twice" {
  var history = ten_pieces_from("2015-06-01")
  issue = history.add("2025-12-30", 4, :issue)
  changes = changes_after(history, later => {
    later.give_back("2026-05-01", 3, issue)
    later.scrap("2026-06-01", 5)
  })

  expect changes == Changes { scrapping: -160 }
}

test "a return that's canceled after the close is usage after all" {
  var history = ten_pieces_from("2015-06-01")
  history.give_back("2026-01-05", 4, history.add("2025-12-30", 4, :issue))
  expect changes_after(history, later => later.movements.truncate(2)) == Changes { usage: -320 }
}

test "rounding never shows up as aging or recovery" {
  var history = History {}
  history.receive("2015-06-01", 7, 1)
  for quantity in 1..=6 {
    changes = changes_after(history, later => later.issue("2026-02-01", quantity))
    expect changes.aging == 0 and changes.recovery == 0
  }
}

test "a shortage is taken after the year's issues, whatever its date" {
  var two_lots = ten_pieces_from("2015-06-01")
  two_lots.receive("2024-06-01", 10, 1000)
  changes = changes_after(two_lots, history => {
    history.count("2026-02-01", 16)
    history.issue("2026-03-01", 9)
  })

  expect changes == Changes { usage: -720, scrapping: -230 }
}

test "a surplus brings this year's reduction, and is no part of aging" {
  var history = ten_pieces_from("2021-06-01")
  history.count("2025-12-31", 6)
  expect changes_after(history, later => later.count("2026-12-31", 9))
    == Changes { scrapping: 240, aging: 180 }
}

test "pieces without cost are the first to leave, and take no reduction with them" {
  var history = ten_pieces_from("2015-06-01")
  history.count("2025-12-31", 14)
  expect changes_after(history, _ => {}) == Changes {}
  expect changes_after(history, later => later.count("2026-12-31", 20)) == Changes {}
  expect changes_after(history, later => later.issue("2026-02-01", 5)) == Changes { usage: -80 }
}

test "a surplus is older than the pieces that came back late, and a shortage takes those first" {
  var history = ten_pieces_from("2015-06-01")
  history.receive("2024-06-01", 10, 1000)
  issue = history.add("2025-12-30", 13, :issue)
  for (counted, expected) in [
    (12, Changes { usage: 150, scrapping: 160 }),
    (8, Changes { usage: 50 }),
    (6, Changes { scrapping: -50 }),
  ] {
    changes = changes_after(history, later => {
      later.give_back("2026-05-01", 3, issue)
      later.count("2026-12-31", counted)
    })

    expect changes == expected
  }
}

test "pieces leave with last year's scrap value, and a new one only changes those that stay" {
  var history = ten_pieces_from("2015-06-01")
  last = appraise(history.movements, 2025, policy, 0, 30)
  history.issue("2026-02-01", 2)
  history.scrap("2026-03-01", 3)
  for (scrap_value, expected) in [
    (30, Changes { usage: -140, scrapping: -210 }),
    (45, Changes { usage: -140, scrapping: -210, recovery: -75 }),
    (0, Changes { usage: -140, scrapping: -210, aging: 50 }),
  ] {
    now = appraise(history.movements, 2026, policy, 0, Euros(scrap_value))
    expect explain(history.movements, 2026, last, now).changes == expected
  }
}

// Each piece's reduction, oldest first.
fn by_piece(appraisal: Appraisal) -> List<Euros> {
  appraisal.lots
    .flat_map(lot => List.filled_by(lot.quantity, at => {
      percent = if at < lot.needed_quantity { lot.needed_percent } else { lot.percent }
      Euros.units(lot.receipt.cost.units / lot.receipt.quantity / 100 * percent)
    }))
    .reversed()
}

test "the changes match following each piece" (steps: List<Step>, last_needed: u8, needed: u8) {
  // Each piece costs whole euros here, so the model needs no rounding.
  history = possible_history(steps).movements.map(movement => {
    if movement.action is not :receipt(_) { return movement }
    Movement { ..movement, action: :receipt(Euros(movement.quantity * movement.id)) }
  })

  last = appraise(history, 2025, policy, last_needed % 8)
  now = appraise(history, 2026, policy, needed % 8)

  var pieces = by_piece(last), expected = Changes {}
  for movement in history.sorted_by(movement => movement.date) {
    if movement.date.year != 2026 or movement.action is not :issue | :scrap { continue }
    returns = history.filter(other => other.action == :issue_return(movement.id, movement.date))
    for _ in returns.sum(other => Int(other.quantity))..movement.quantity {
      if pieces.is_empty() { break }
      released = pieces.remove(0)
      if movement.action is :issue {
        expected.usage -= released
      } else {
        expected.scrapping -= released
      }
    }
  }

  difference = by_piece(now).sum() - pieces.sum()
  if difference > 0 { expected.aging = difference } else { expected.recovery = difference }
  expect explain(history, 2026, last, now).changes == expected
}

test "after any late entries, scrapping only lowers the reduction" (
  early: List<Step>,
  late: List<Step>,
) {
  changes = changes_after(possible_history(early), history => {
    for step in late {
      history.take_step_if_possible(Step { ..step, day: 7 + step.day % 2 })  // in 2026
    }
  })

  expect changes.scrapping <= 0
}

test "three closes match following each piece, whatever is recorded or canceled between them" (
  periods: [Period; 3],
) {
  (is_counted, has_scrap_value) = (each(false, true), each(false, true))
  var history = histories.with_straddling_returns()
  var last: Appraisal? = none, last_valued: model.Valued? = none
  for at, period in periods {
    year = 2024 + at
    for entry in period.entries.filter(entry => is_counted or entry is not :count(_, _, _)) {
      var next = copy history
      _ = next.enter(entry, if last is none { 0 } else { year })
      if faults.fault(next.settled()) is none { history = next }
    }

    scrap_value: Cost = if has_scrap_value { period.scrap_value() } else { 0 }
    now = appraise(history.settled(), year, period.policy(), period.needed, scrap_value)
    valued = model.value(history.movements, year, period.policy(), period.needed, scrap_value)
    model.expect_figures(explain(history.settled(), year, last, now), last_valued, valued)
    expect now.without_cost() == valued.without_cost()
    last = if valued.has_line { now } else { none }
    last_valued = valued
  }
}
