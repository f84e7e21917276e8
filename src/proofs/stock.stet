// The lemmas behind stock.stet's claims.
part of stock

proof fn every_receipt_is_found(history: [Movement], day: Date, year: Year) {
  claim pieces_since(history.filter_map(movement => receipt_through(movement, year)), day)
    == received_since(history, day, year)

  if history.last() is some(last) {
    every_receipt_is_found(history[..history.size - 1], day, year)
  }
}

proof fn every_piece_is_received(history: [Movement], year: Year) {
  claim history
      .filter_map(movement => receipt_through(movement, year))
      .sum(receipt => receipt.quantity)
    == shuffling.received_through(history, year)

  if history.last() is some(last) { every_piece_is_received(history[..history.size - 1], year) }
}

// What `backs` returns of the issues that `history` has in these years.
spec fn returned_of(history: [Movement], backs: [Movement], first: Int, last: Int) -> Int {
  history.sum(issue => {
    if issue.action is :issue and first <= issue.date.year <= last {
      returned(backs, issue.id)
    } else {
      0
    }
  })
}

spec fn returned_between(back: Movement, first: Int, last: Int) -> Int {
  :issue_return(_, issued_on) = back.action else return 0
  if first <= issued_on.year <= last { back.quantity } else { 0 }
}

// Counting the returns one by one gives the same total as counting them issue by issue.
proof fn returns_add_up(history: [Movement], done: Int, first: Int, last: Int) {
  require returns_match_issues(history), 0 <= done <= history.size

  claim history[..done].sum(back => returned_between(back, first, last))
    == returned_of(history, history[..done], first, last)

  if done > 0 {
    returns_add_up(history, done - 1, first, last)
    one_more_return(history, history[..done - 1], history[done - 1], first, last)
  }
}

proof fn one_more_return(
  history: [Movement],
  backs: [Movement],
  back: Movement,
  first: Int,
  last: Int,
) {
  require if back.action is :issue_return(id, issued_on) {
    every issue in history { not is_issue(issue, id) or issue.date == issued_on }
  }

  spec issues = if back.action is :issue_return(id, _) {
    history.count(issue => is_issue(issue, id))
  } else {
    0
  }

  claim returned_of(history, backs + [back], first, last)
    == returned_of(history, backs, first, last) + issues * returned_between(back, first, last)

  if history.last() is some(latest) {
    one_more_return(history[..history.size - 1], backs, back, first, last)
  }
}

// The totals of a history's first `done` movements, in terms of receipts and outflows.
proof fn totals_so_far(history: [Movement], done: Int, first: Int, last: Int) {
  require every issue in history {
    issue.action is not :issue or returned(history, issue.id) <= issue.quantity
  }

  require 0 <= done <= history.size

  spec start = history[..done]
  spec outflows = start.filter_map(movement => outflow_of(history, movement))
  claim start.sum(movement => use_between(movement, first, last))
      + start.sum(back => returned_between(back, first, last))
    == gone_between(outflows, :usage, first, last) + returned_of(start, history, first, last)
  claim start.sum(movement => gain_through(movement, last))
    == shuffling.receipts(start)
        .sum(receipt => if receipt.date.year <= last { receipt.quantity } else { 0 })
      + shuffling.found_through(start, last)
      - start.sum(movement => use_between(movement, 0, last))
      - gone_between(outflows, :scrapping, 0, last)

  if done > 0 {
    totals_so_far(history, done - 1, first, last)
    prove start == history[..done - 1] + [history[done - 1]]
  }
}

proof fn usage_is_real(history: [Movement], first: Int, last: Int) {
  require returns_match_issues(history)

  claim history.sum(movement => use_between(movement, first, last))
    == gone_between(all_outflows(history), :usage, first, last)

  returns_add_up(history, history.size, first, last)
  totals_so_far(history, history.size, first, last)
}

proof fn quantity_is_real(history: [Movement], year: Int) {
  require returns_match_issues(history)

  claim history.sum(movement => gain_through(movement, year))
    == shuffling.pieces_left(history, year)

  usage_is_real(history, 0, year)
  totals_so_far(history, history.size, 0, year)
}

proof fn only_receipts_are_received(history: [Movement], year: Year) {
  claim history.filter_map(movement => receipt_through(movement, year))
    == shuffling.receipts(history).filter_map(movement => receipt_through(movement, year))

  if history.last() is some(last) {
    only_receipts_are_received(history[..history.size - 1], year)
  }
}
