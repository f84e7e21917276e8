// Tells what really left the firm from what was only moved between stores, or issued and returned.
import time { Date, Year }
import ./amounts { Quantity }
import ./ledger { Movement, returned }

pub type Cause = usage | scrapping

// The pieces that one movement took away for good.
pub data Outflow { id: Int, date: Date, cause: Cause, quantity: Quantity }

// Returns the year's outflows, in order.
pub fn outflows_in(history: [Movement], year: Year) -> List<Outflow> {
  claim is_permutation(result, all_outflows(history).filter(outflow => outflow.date.year == year))
  claim every at in 1..result.size {
    (result[at - 1].date, result[at - 1].id) <= (result[at].date, result[at].id)
  }

  in_order(unsorted_outflows(history), year)
}

fn in_order(all: [Outflow], year: Year) -> List<Outflow> {
  all.filter(outflow => outflow.date.year == year).sorted_by(outflow => (outflow.date, outflow.id))
}

fn unsorted_outflows(history: [Movement]) -> List<Outflow> {
  claim result == all_outflows(history)

  var came_back = Map<Int, Int>()
  for at, movement in history {
    invariant every id: Int { (came_back.get(id) else 0) == returned(history[..at], id) }

    if movement.action is :issue_return(issue_id, _) {
      came_back.get_or_insert(issue_id, 0) += movement.quantity
    }
  }

  var found = List<Outflow>()
  for at, movement in history {
    invariant found == history[..at].filter_map(done => outflow_of(history, done))

    Movement { id, date, quantity, action, .. } = movement
    match action {
      :issue => {
        still_out = quantity - (came_back.get(id) else 0)
        if still_out != 0 {
          found.push(Outflow { id, date, cause: :usage, quantity: still_out })
        }
      }
      :scrap => found.push(Outflow { id, date, cause: :scrapping, quantity })
      :receipt(_) | :issue_return(_, _) | :transfer(_) | :count(_) => {}
    }
  }

  found
}

// ## What the claims mean by shuffling

pub spec fn outflow_of(history: [Movement], movement: Movement) -> Outflow? {
  Movement { id, date, quantity, action, .. } = movement
  if action is :scrap { return Outflow { id, date, cause: :scrapping, quantity } }
  if action is not :issue or returned(history, id) >= quantity { return none }
  Outflow { id, date, cause: :usage, quantity: quantity - returned(history, id) }
}

pub spec fn all_outflows(history: [Movement]) -> [Outflow] {
  history.filter_map(movement => outflow_of(history, movement))
}

pub spec fn receipts(history: [Movement]) -> [Movement] {
  history.filter(movement => movement.action is :receipt(_))
}

pub spec fn gone_between(outflows: [Outflow], cause: Cause, first: Int, last: Int) -> Int {
  outflows.sum(outflow => if outflow.cause == cause and first <= outflow.date.year <= last {
    outflow.quantity
  } else {
    0
  })
}

pub spec fn received_through(history: [Movement], year: Int) -> Int {
  receipts(history).sum(receipt => if receipt.date.year <= year { receipt.quantity } else { 0 })
}

// What counts had found by the end of `year`, less what they had missed.
pub spec fn found_through(history: [Movement], year: Int) -> Int {
  history.sum(count => if count.action is :count(difference) and count.date.year <= year {
    difference
  } else {
    0
  })
}

// What had been received or found by the end of `year`, and hadn't left for good.
pub spec fn pieces_left(history: [Movement], year: Int) -> Int {
  received_through(history, year)
    + found_through(history, year)
    - gone_between(all_outflows(history), :usage, 0, year)
    - gone_between(all_outflows(history), :scrapping, 0, year)
}

// The same pieces came in, the same number left for good on the same days, and each year's counts
// have the same net difference.
pub spec fn differ_only_by_shuffling(a: [Movement], b: [Movement]) -> Bool {
  receipts(a) == receipts(b)
    and all_outflows(a) == all_outflows(b)
    and every year: Int { found_through(a, year) == found_through(b, year) }
}

pub spec fn is_shuffle(movement: Movement, issue_ids: [Int]) -> Bool {
  match movement.action {
    :issue => issue_ids.has(movement.id)
    :issue_return(issue_id, _) => issue_ids.has(issue_id)
    :transfer(_) => true
    :receipt(_) | :scrap | :count(_) => false
  }
}

// That covers any number of transfers, and of issues that came back, in any number of returns, so
// long as they leave each count's difference as it was.
pub proof fn transfers_and_reversed_issues_are_shuffling(
  plain: [Movement],
  shuffled: [Movement],
  reversed_ids: [Int],
) {
  require every issue in shuffled {
    if issue.action is :issue and reversed_ids.has(issue.id) {
      returned(shuffled, issue.id) == issue.quantity
    }
  }

  require plain == shuffled.filter(movement => not is_shuffle(movement, reversed_ids))

  claim differ_only_by_shuffling(plain, shuffled)

  // Every other issue keeps all of its returns.
  prove every id: Int {
    reversed_ids.has(id) or returned(plain, id) == returned(shuffled, id)
  }

  shuffles_add_nothing(plain, shuffled, reversed_ids, shuffled)
}

proof fn shuffles_add_nothing(
  plain: [Movement],
  shuffled: [Movement],
  reversed_ids: [Int],
  start: [Movement],
) {
  require every movement in start {
    outflow_of(shuffled, movement)
      == if is_shuffle(movement, reversed_ids) { none } else { outflow_of(plain, movement) }
  }

  spec rest = start.filter(movement => not is_shuffle(movement, reversed_ids))
  claim receipts(rest) == receipts(start)
  claim every year: Int { found_through(rest, year) == found_through(start, year) }
  claim rest.filter_map(movement => outflow_of(plain, movement))
    == start.filter_map(movement => outflow_of(shuffled, movement))

  if start.last() is some(last) {
    shuffles_add_nothing(plain, shuffled, reversed_ids, start[..start.size - 1])
  }
}

pub spec fn without_counts(history: [Movement]) -> [Movement] {
  history.filter(movement => movement.action is not :count(_))
}

pub spec fn net_difference(history: [Movement], year: Int) -> Int {
  found_through(history, year) - found_through(history, year - 1)
}

// It also covers differences that cancel out within a year, in whichever stores and on whichever
// days.
pub proof fn only_net_differences_matter(a: [Movement], b: [Movement]) {
  require without_counts(a) == without_counts(b)
  require every year: Int { net_difference(a, year) == net_difference(b, year) }

  claim differ_only_by_shuffling(a, b)

  prove every id: Int { returned(a, id) == returned(without_counts(a), id) }
  prove every id: Int { returned(b, id) == returned(without_counts(b), id) }

  counts_are_no_receipts_or_outflows(a, without_counts(a), a)
  counts_are_no_receipts_or_outflows(b, without_counts(b), b)
  prove every year: Int { found_through(a, year) == found_through(b, year) } by {
    years_add_up(a, b, year)
  }
}

proof fn counts_are_no_receipts_or_outflows(
  counted: [Movement],
  plain: [Movement],
  start: [Movement],
) {
  require every id: Int { returned(counted, id) == returned(plain, id) }

  claim receipts(without_counts(start)) == receipts(start)
  claim without_counts(start).filter_map(movement => outflow_of(plain, movement))
    == start.filter_map(movement => outflow_of(counted, movement))

  if start.size > 0 {
    counts_are_no_receipts_or_outflows(counted, plain, start[..start.size - 1])
  }
}

proof fn years_add_up(a: [Movement], b: [Movement], last: Int) {
  require every year: Int { net_difference(a, year) == net_difference(b, year) }

  claim found_through(a, last) == found_through(b, last)

  if last >= 0 { years_add_up(a, b, last - 1) }
}
