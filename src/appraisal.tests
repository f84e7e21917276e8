import ./bands { Band }
import ./explanation { explain }
import ./histories { History, Shuffle, Step, possible_history }

const policy = Policy {
  bands: [Band { min_age_months: 12, percent: 50 }, Band { min_age_months: 60, percent: 100 }],
  max_percent_if_needed: 10,
}

fn three_receipts() -> History {
  var history = History {}
  history.receive("2019-05-01", 10, 100)
  history.receive("2024-05-01", 4, 80)
  history.receive("2026-05-01", 1, 30)
  history
}

test "each receipt is written down by its own age and at its own cost" {
  appraisal = appraise(three_receipts().movements, 2026, policy, 0)
  expect appraisal.lots.map(lot => lot.reduction) == [0, 40, 100]
  expect appraisal.cost() == 210 and appraisal.reduction() == 140
}

test "a need caps the reduction on the newest pieces, and never raises it" {
  history = three_receipts().movements
  expect appraise(history, 2026, policy, 3).lots.map(lot => lot.reduction) == [0, 24, 100]
  expect appraise(history, 2026, policy, 999).lots.map(lot => lot.reduction) == [0, 8, 10]
}

test "a cost that doesn't divide evenly is rounded once, and can be written off in full" {
  var history = History {}
  history.receive("2021-05-01", 3, 0.05)
  history.issue("2021-06-01", 1)
  expect appraise(history.movements, 2022, policy, 0).reduction() == 0.02
  appraisal = appraise(history.movements, 2026, policy, 0)
  expect appraisal.cost() == 0.03 and appraisal.reduction() == 0.03
}

test "the largest receipt doesn't overflow" {
  var history = History {}
  history.receive("2019-05-01", 1_000_000, 100_000_000)
  expect appraise(history.movements, 2026, policy, 1).reduction() == 99_999_910
}

fn reductions(history: History, needed: Size, scrap_value: Cost) -> List<Euros> {
  appraise(history.settled(), 2026, policy, needed, scrap_value).lots
    .map(lot => Euros(lot.reduction))
}

// The three receipts' pieces cost 30, 20 and 10 each, from the newest to the oldest.
test "each piece stops at the scrap value, and one that cost less isn't written down at all" {
  expect reductions(three_receipts(), 0, 4) == [0, 40, 60]
  expect reductions(three_receipts(), 0, 10) == [0, 40, 0]
  expect reductions(three_receipts(), 0, 10.01) == [0, 39.96, 0]
  expect reductions(three_receipts(), 0, 25) == [0, 0, 0]
}

test "needed pieces stop at the scrap value too, and don't make up for the others" {
  expect reductions(three_receipts(), 3, 12) == [0, 20, 0]
  expect reductions(three_receipts(), 3, 19) == [0, 4, 0]
}

test "a piece's cost isn't rounded before it's compared with the scrap value" {
  var history = History {}
  history.receive("2019-05-01", 300, 1000)
  expect reductions(history, 0, 3.33) == [1] and reductions(history, 0, 3.34) == [0]
}

test "the largest scrap value doesn't overflow, on the largest receipt or the dearest piece" {
  var history = History {}
  history.receive("2019-05-01", 1_000_000, 100_000_000)
  history.receive("2019-06-01", 1, 100_000_000)
  expect reductions(history, 0, 100_000_000) == [0, 0]
  expect reductions(history, 0, 99_999_999.99) == [0.01, 0]
  expect reductions(history, 0, 0.01) == [99_999_999.99, 99_990_000]
}

test "old pieces that are moved, issued and returned in parts after a new receipt stay old" {
  var history = three_receipts()
  _ = history.add("2026-06-01", 15, :transfer(2))
  issue = history.add("2026-07-01", 15, :issue, store_id: 2)
  history.give_back("2026-12-31", 6, issue)
  history.give_back("2027-01-04", 9, issue)
  lots = appraise(history.movements, 2026, policy, 0).lots
  expect lots.map(lot => (Int(lot.quantity), Int(lot.age_months))) == [(1, 7), (4, 31), (10, 91)]
}

test "pieces that were used while others were out count as the older ones, once those are back" {
  var history = History {}
  history.receive("2015-06-01", 10, 100)
  issue = history.add("2024-06-01", 10, :issue)
  history.receive("2026-06-01", 10, 5000)
  history.issue("2026-07-01", 10)
  history.give_back("2026-08-01", 10, issue)
  appraisal = appraise(history.movements, 2026, policy, 0)
  expect appraisal.cost() == 5000 and appraisal.reduction() == 0
}

fn pieces_by_lot(history: History) -> (List<Int>, Int) {
  appraisal = appraise(history.settled(), 2026, policy, 0)
  expect appraisal.used == 0
  (appraisal.lots.map(lot => Int(lot.quantity)), appraisal.without_cost())
}

test "a shortage takes the oldest pieces, and a surplus brings back those that left last" {
  var history = three_receipts()
  history.count("2026-06-01", 3)
  expect pieces_by_lot(history) == ([1, 2], 0)
  history.count("2026-07-01", 6)
  expect pieces_by_lot(history) == ([1, 4, 1], 0)
  history.count("2026-08-01", 17)
  expect pieces_by_lot(history) == ([1, 4, 10], 2)
  history.count("2027-01-01", 0)
  expect pieces_by_lot(history) == ([1, 4, 10], 2)
}

test "pieces beyond all receipts have no cost, but add to the supply" {
  var history = three_receipts()
  history.issue("2026-06-01", 3)
  for store_id in 1..=3 { history.count("2026-07-01", 1_000_000_000, store_id) }
  appraisal = appraise(history.settled(), 2026, policy, 0)
  expect appraisal.cost() == 210 and appraisal.reduction() == 140
  expect appraisal.quantity == 3_000_000_000 and appraisal.without_cost() == 2_999_999_985
  expect appraisal.years_of_supply == 3_000_000_000.0
  expect json.try_decode<Appraisal>(json.encode(appraisal)) == appraisal
}

test "shuffling doesn't change an appraisal" (
  steps: List<Step>,
  shuffles: List<Shuffle>,
  any_policy: Policy,
  needed: u8,
) {
  plain = possible_history(steps)
  var shuffled = copy plain
  _ = shuffled.add("2021-06-15", 7, :transfer(9))
  issue = shuffled.add("2021-06-15", 7, :issue, store_id: 9)
  shuffled.give_back("2021-06-15", 7, issue)
  for shuffle in shuffles { shuffled.shuffle_if_possible(shuffle) }

  var last: Appraisal? = none
  for year in 2021..=2026 {
    now = appraise(plain.movements, year, any_policy, needed)
    expect appraise(shuffled.movements, year, any_policy, needed) == now
    expect explain(shuffled.movements, year, last, now) == explain(plain.movements, year, last, now)
    last = now
  }
}

test "an appraisal that was saved before there were scrap values reads back, and is written alike" {
  saved = `{"quantity":2,"used":1,"usage_months":36,"years_of_supply":6.0,"needed_by_machines":0,`
    + `"lots":[{"receipt":{"id":1,"date":"2017-03-01","quantity":3,"cost":1000.00},"quantity":2,`
    + `"age_months":105,"percent":90,"needed_quantity":0,"needed_percent":10,`
    + `"cost":666.67,"reduction":600.00}]}`
  appraisal = json.decode<Appraisal>(saved)
  expect appraisal.scrap_value == 0 and json.encode(appraisal) == saved
}

test "a saved appraisal keeps its scrap value, which its figures have to agree with" {
  appraisal = appraise(three_receipts().movements, 2026, policy, 3, 12)
  saved = json.encode(appraisal)
  expect json.try_decode<Appraisal>(saved) == appraisal
  expect json.try_decode<Appraisal>(saved.replace(`"scrap_value":12.00`, `"scrap_value":11`))
    is none
}

test "a saved appraisal reads back, unless its figures disagree" {
  appraisal = appraise(three_receipts().movements, 2026, policy, 3)
  saved = json.encode(appraisal)
  expect json.try_decode<Appraisal>(saved) == appraisal
  for (right, wrong) in [
    (`"reduction":24.00`, `"reduction":24.01`),
    (`"quantity":15`, `"quantity":14`),
  ] {
    expect json.try_decode<Appraisal>(saved.replace(right, wrong)) is none
  }
}
