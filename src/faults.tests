import ./balances { Balance }
import ./histories { Entry, History, Step, day }
import ./model

test "a store can't give more than it holds, whatever another holds" {
  var history = History {}
  history.receive("2025-01-10", 5, 50)
  _ = history.add("2025-02-01", 3, :transfer(2))
  expect fault(history.movements) is none
  expect balances.by_store(history.movements)
    == [Balance { store_id: 1, quantity: 2 }, Balance { store_id: 2, quantity: 3 }]

  history.issue("2025-03-01", 3)
  expect fault(history.movements) == :overdrawn(1, day("2025-03-01"))
}

test "a backdated issue can't take what a later one needs" {
  var history = History {}
  history.receive("2025-01-10", 5, 50)
  history.issue("2025-03-01", 5)
  history.receive("2025-04-01", 5, 50)
  history.issue("2025-02-01", 1)
  expect fault(history.movements) == :overdrawn(1, day("2025-03-01"))
}

test "a return follows its issue, and is no larger" {
  var history = History {}
  history.receive("2025-01-10", 5, 50)
  issue = history.add("2025-02-01", 3, :issue)
  history.give_back("2025-02-01", 2, issue)
  expect fault(history.movements) is none
  expect fault(history.movements.filter(movement => movement != issue)) == :unknown_issue(2)

  var early = copy history
  early.give_back("2025-01-31", 1, issue)
  expect fault(early.movements) == :returned_before_issue(2)

  history.give_back("2025-02-02", 2, issue)
  expect fault(history.movements) == :returned_too_many(2)
}

test "a count needs a receipt by its day, in any store" {
  var history = History {}
  history.count("2025-05-01", 0, store_id: 2)
  expect fault(history.settled()) == :never_received
  history.receive("2025-05-02", 1, 5)
  expect fault(history.settled()) == :never_received
  history.receive("2025-05-01", 1, 5)
  expect fault(history.settled()) is none
}

fn plainly_held(history: [Movement], store_id: Int, date: Date) -> Int {
  var held = 0
  for movement in history.filter(movement => movement.date <= date) {
    comes_in = movement.action is :receipt(_) | :issue_return(_, _)
    if movement.store_id == store_id {
      held += movement.quantity * if comes_in { 1 } else { -1 }
    }

    if movement.action == :transfer(store_id) { held += movement.quantity }
  }

  held
}

fn is_plainly_possible(history: [Movement]) -> Bool {
  history.all(movement => {
    returns = history.filter(other => other.action == :issue_return(movement.id, movement.date))
    [1, 2].all(store_id => plainly_held(history, store_id, movement.date) >= 0)
      and returns.all(other => other.date >= movement.date)
      and returns.sum(other => Int(other.quantity)) <= movement.quantity
  })
}

test "exactly the impossible movements are refused" (steps: List<Step>) {
  var history = History {}
  history.receive("2021-06-15", 8, 80)
  for step in steps {
    var next = copy history
    next.take_step(step)
    is_possible = is_plainly_possible(next.movements)
    expect (fault(next.movements) is none) == is_possible
    if is_possible { history = next }
  }

  for balance in balances.by_store(history.movements) {
    expect balance.quantity == plainly_held(history.movements, balance.store_id, day("2026-12-31"))
  }
}

test "a counted day ends as its last count says, whatever is recorded or canceled" (
  entries: [Entry; 30],
) {
  var history = histories.with_straddling_returns()
  for entry in entries {
    var next = copy history
    _ = next.enter(entry, 0)
    counts = next.movements.filter(movement => movement.action is :count(_))
    for count in counts {
      last =
        counts.last_where(other => (other.date, other.store_id) == (count.date, count.store_id))
      by_then = next.settled().filter(movement => movement.date <= count.date)
      held = balances.by_store(by_then).first_where(store => store.store_id == count.store_id)
      expect (held?.quantity else 0) == last?.quantity
    }

    receipts = next.movements.filter(movement => movement.action is :receipt(_))
    is_possible = return_fault(next.movements) is none
      and counts.all(count => receipts.any(receipt => receipt.date <= count.date))
      and not model.shelves_at_end(next.movements, 2026).was_overdrawn
    expect (fault(next.settled()) is none) == is_possible
    if is_possible { history = next }
  }
}
