// The ledger's check: whether a part's movements could really have happened.
import time { Date }
import ./balances { book, held_after, held_on }
import ./ledger { Movement, is_issue, returned, returns_follow_issues, returns_match_issues }

part proofs/faults

pub type Fault =
  | overdrawn(store_id: Int, date: Date)
  | unknown_issue(issue_id: Int)
  | returned_before_issue(issue_id: Int)
  | returned_too_many(issue_id: Int)
  | never_received

// The database sees to this: it numbers the movements, and a return's `issued_on` is read from its
// issue.
spec fn is_as_saved(history: [Movement]) -> Bool {
  every issue in history {
    if issue.action is :issue {
      history.count(other => is_issue(other, issue.id)) == 1 and every back in history {
        if back.action is :issue_return(id, issued_on) and id == issue.id {
          issued_on == issue.date
        }
      }
    }
  }
}

spec fn counts_follow_a_receipt(history: [Movement]) -> Bool {
  every count in history {
    if count.action is :count(_) {
      any receipt in history { receipt.action is :receipt(_) and receipt.date <= count.date }
    }
  }
}

spec fn is_never_overdrawn(history: [Movement]) -> Bool {
  every store_id: Int {
    every date: Date { held_on(history, store_id, date) >= 0 }
  }
}

// Returns why these movements can't all have happened, or none if they can.
pub fn fault(history: [Movement]) -> Fault? {
  claim if is_as_saved(history) {
    (result is none)
      == (returns_match_issues(history)
        and returns_follow_issues(history)
        and counts_follow_a_receipt(history)
        and is_never_overdrawn(history))
  }

  return_fault(history) else count_fault(history) else store_fault(history)
}

fn return_fault(history: [Movement]) -> Fault? {
  claim if is_as_saved(history) {
    (result is none) == (returns_match_issues(history) and returns_follow_issues(history))
  }

  var still_out = Map<Int, Int>()
  for at, movement in history {
    invariant every id: Int {
      still_out.has(id) == (history[..at].count(issue => is_issue(issue, id)) > 0)
    }

    invariant if is_as_saved(history) {
      every issue in history[..at] {
        if issue.action is :issue { still_out.get(issue.id) == issue.quantity }
      }
    }

    prove if is_as_saved(history) and movement.action is :issue {
      history[..at].count(issue => is_issue(issue, movement.id)) == 0
    }

    if movement.action is :issue { still_out[movement.id] = movement.quantity }
  }

  for at, movement in history {
    invariant every id: Int {
      still_out.has(id) == (history.count(issue => is_issue(issue, id)) > 0)
    }

    invariant if is_as_saved(history) {
      every issue in history {
        if issue.action is :issue {
          still_out.get(issue.id) is some(left)
            and 0 <= left
            and left == issue.quantity - returned(history[..at], issue.id)
        }
      }
    }

    invariant every back in history[..at] {
      if back.action is :issue_return(id, issued_on) {
        still_out.has(id) and issued_on <= back.date
      }
    }

    :issue_return(issue_id, issued_on) = movement.action else continue
    prove returned(history[..at], issue_id) + movement.quantity <= returned(history, issue_id)
    edit left = still_out.get(issue_id) else return :unknown_issue(issue_id)
    if movement.date < issued_on { return :returned_before_issue(issue_id) }
    if movement.quantity > left { return :returned_too_many(issue_id) }
    left -= movement.quantity
  }

  none
}

fn count_fault(history: [Movement]) -> Fault? {
  claim (result is none) == counts_follow_a_receipt(history)

  first_receipt =
    history.filter(movement => movement.action is :receipt(_)).min_by(receipt => receipt.date)
  has_early_count = history.any(movement => {
    movement.action is :count(_)
      and (first_receipt is not some(receipt) or movement.date < receipt.date)
  })

  if has_early_count { :never_received } else { none }
}

// Movements have no time of day, so a store only has to be right at the end of each day.
fn store_fault(history: [Movement]) -> Fault? {
  claim (result is none) == is_never_overdrawn(history)

  var held = Map<Int, Int>()
  by_date = history.sorted_by(movement => movement.date)
  prove every store_id: Int {
    every date: Date {
      held_on(by_date, store_id, date) == held_on(history, store_id, date)
    }
  }

  days = by_date.chunks_by(movement => movement.date)
  spec var done = 0
  for at, day in days {
    invariant 0 <= done <= by_date.size
      and days[at..] == by_date[done..].chunks_by(movement => movement.date)
    invariant every store_id: Int {
      (held.get(store_id) else 0) == held_after(by_date[..done], store_id)
    }

    invariant is_never_overdrawn(by_date[..done])

    proof next_day(by_date, done, day)
    for i, movement in day {
      invariant every store_id: Int {
        (held.get(store_id) else 0)
          == held_after(by_date[..done], store_id) + held_after(day[..i], store_id)
      }

      book(edit held, movement)
    }

    for i, movement in day {
      invariant every checked in day[..i] {
        held_after(by_date[..done + day.size], checked.store_id) >= 0
      }

      prove held_on(history, movement.store_id, movement.date)
        == (held.get(movement.store_id) else 0)
      if held[movement.store_id] < 0 { return :overdrawn(movement.store_id, movement.date) }
    }

    proof only_its_own_store_is_overdrawn(by_date[..done], day, day[0].date)
    spec done += day.size
  }

  none
}
