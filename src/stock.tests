import ./histories { History, Step, day, possible_history }

fn ages(stock: Stock, year: Year) -> List<(Int, Int)> {
  stock.holdings.map(
    holding => (Int(holding.quantity), Int(age_in_months(holding.receipt.date, year)))
  )
}

expect age_in_months(day("2025-12-31"), 2026) == 12
expect age_in_months(day("2026-01-01"), 2026) == 11

test "the oldest pieces leave first, and scrapping isn't usage" {
  var history = History {}
  history.receive("2020-12-01", 10, 100)
  history.receive("2026-06-01", 5, 80)
  history.issue("2023-12-31", 1)  // This is just before the three years.
  history.issue("2024-01-01", 3)
  history.scrap("2026-07-01", 2)
  history.issue("2027-01-01", 4)

  stock = at_year_end(history.movements, 2026, 3)
  expect ages(stock, 2026) == [(5, 6), (4, 72)]
  expect stock.used == 3 and stock.years_of_supply() == 9.0
}

test "an issue that comes back after the year end never left" {
  var history = History {}
  history.receive("2020-12-01", 10, 100)
  issue = history.add("2026-12-30", 10, :issue)
  history.give_back("2027-01-04", 10, issue)

  stock = at_year_end(history.movements, 2026, 3)
  expect ages(stock, 2026) == [(10, 72)] and stock.years_of_supply() is none
}

test "a new part's usage is averaged over the months that it was stocked" {
  var history = History {}
  history.receive("2026-07-20", 30, 300)
  history.issue("2026-08-01", 10)
  expect at_year_end(history.movements, 2026, 3).years_of_supply() == 1.0
  expect at_year_end(history.movements, 2025, 3).holdings.is_empty()
}

type ModelYear = Int where 2021 <= it <= 2026

test "the stock matches a queue of single pieces" (steps: List<Step>, year: ModelYear) {
  history = possible_history(steps).movements
  var queue = List<Int>(), gone = 0, used = 0
  for movement in history.sorted_by(movement => movement.date) {
    if movement.date.year > year { break }
    returned = history
      .filter(other => other.action == :issue_return(movement.id, movement.date))
      .sum(other => Int(other.quantity))
    if movement.action is :receipt(_) { queue.grow_by(movement.quantity, movement.id) }
    if movement.action is :issue | :scrap { gone += movement.quantity - returned }
    if movement.action is :issue and movement.date.year >= year - 1 {
      used += movement.quantity - returned
    }
  }

  stock = at_year_end(history.reversed(), year, 2)
  pieces = stock.holdings.flat_map(holding => List.filled(holding.quantity, holding.receipt.id))
  expect pieces.reversed() == queue[gone..]
  expect stock.used == used
}
