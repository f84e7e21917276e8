// The movements of one part, and whether they could really have happened.
import time { Date }
import ./amounts { Cost, Pieces }
import ./balances { book, gain_of, held_after, held_on }

part proofs/ledger

pub data Movement { id: Int, date: Date, store_id: Int, quantity: Pieces, action: Action }
  where action is :count(_) or 1 <= quantity <= 1_000_000

pub type Action =
  | receipt(cost: Cost)  // The cost is for the whole quantity.
  | issue
  | issue_return(issue_id: Int, issued_on: Date)
  | transfer(to_store_id: Int)
  | scrap
  | count(difference: Int)  // The quantity is what was counted, and `settled` gives the difference.

pub type Fault =
  | overdrawn(store_id: Int, date: Date)
  | unknown_issue(issue_id: Int)
  | returned_before_issue(issue_id: Int)
  | returned_too_many(issue_id: Int)
  | never_received

// How many pieces of an issue have come back.
pub spec fn returned(history: [Movement], issue_id: Int) -> Int {
  claim result >= 0

  history.sum(back => if back.action is :issue_return(id, _) and id == issue_id {
    back.quantity
  } else {
    0
  })
}

pub spec fn is_issue(movement: Movement, id: Int) -> Bool {
  movement.action is :issue and movement.id == id
}

// Each return belongs to one issue and carries its date, and no more came back than went out.
pub spec fn returns_match_issues(history: [Movement]) -> Bool {
  every movement in history {
    match movement.action {
      :issue => returned(history, movement.id) <= movement.quantity
      :issue_return(id, issued_on) => history.count(issue => is_issue(issue, id)) == 1
        and every issue in history { not is_issue(issue, id) or issue.date == issued_on }
      :receipt(_) | :transfer(_) | :scrap | :count(_) => true
    }
  }
}

// The database sees to this: it numbers the movements, and a return's `issued_on` is read from its
// issue.
spec fn is_as_saved(history: [Movement]) -> Bool {
  every issue in history {
    if issue.action is :issue {
      history.count(other => is_issue(other, issue.id)) == 1 and every back in history {
        if back.action is :issue_return(id, issued_on) and id == issue.id {
          issued_on == issue.date
        }
      }
    }
  }
}

pub spec fn returns_follow_issues(history: [Movement]) -> Bool {
  every back in history {
    if back.action is :issue_return(_, issued_on) { issued_on <= back.date }
  }
}

spec fn counts_follow_a_receipt(history: [Movement]) -> Bool {
  every count in history {
    if count.action is :count(_) {
      any receipt in history { receipt.action is :receipt(_) and receipt.date <= count.date }
    }
  }
}

spec fn is_never_overdrawn(history: [Movement]) -> Bool {
  every store_id: Int {
    every date: Date { held_on(history, store_id, date) >= 0 }
  }
}

// A day's counts come after its other movements, in the order that they were recorded.
fn Movement.turn(self) -> (Date, Bool, Int) { (@date, @action is :count(_), @id) }

spec fn is_recorded_as(movement: Movement, recorded: Movement) -> Bool {
  if recorded.action is not :count(_) { return movement == recorded }
  movement.action is :count(_)
    and (movement.id, movement.date, movement.store_id, movement.quantity)
      == (recorded.id, recorded.date, recorded.store_id, recorded.quantity)
}

// The claims' own account of the order, so that they don't rest on `turn`.
spec fn may_precede(first: Movement, second: Movement) -> Bool {
  if first.date != second.date { return first.date < second.date }
  first.action is not :count(_) or (second.action is :count(_) and first.id <= second.id)
}

spec fn is_in_turn(history: [Movement]) -> Bool {
  every i in 0..history.size {
    every j in 0..i { may_precede(history[j], history[i]) }
  }
}

// A difference is the counted quantity less what the store would otherwise have held.
spec fn has_its_differences(history: [Movement]) -> Bool {
  every at, count in history {
    if count.action is :count(difference) {
      difference == count.quantity - held_after(history[..at], count.store_id)
    }
  }
}

spec fn is_last_count_of_its_day(history: [Movement], at: Int) -> Bool {
  0 <= at < history.size and history[at].action is :count(_) and every i, other in history {
    if i != at
        and other.action is :count(_)
        and (other.date, other.store_id) == (history[at].date, history[at].store_id) {
      other.id < history[at].id
    }
  }
}

// Puts the movements in order, and gives each count its difference, whatever it had before. That
// depends on all that came earlier, so it's never saved. Every other rule takes a history from
// here.
pub fn settled(recorded: [Movement]) -> List<Movement> {
  // Nothing but the differences is changed.
  spec in_turn = recorded.sorted_by(movement => movement.turn())
  claim result.size == recorded.size
    and every at, movement in result { is_recorded_as(movement, in_turn[at]) }

  claim is_in_turn(result) and has_its_differences(result)

  // At the end of a counted day, a store holds what its last count of that day says.
  claim every at, count in result {
    if is_last_count_of_its_day(result, at) {
      held_on(result, count.store_id, count.date) == count.quantity
    }
  }

  ordered = recorded.sorted_by(movement => movement.turn())
  var history = List<Movement>(), held = Map<Int, Int>()
  for at, next in ordered {
    invariant history.size == at
      and every i, movement in history { is_recorded_as(movement, ordered[i]) }
    invariant every store_id: Int { (held.get(store_id) else 0) == held_after(history, store_id) }

    invariant has_its_differences(history)

    var movement = copy next
    if movement.action is :count(_) {
      movement.action = :count(movement.quantity - (held.get(movement.store_id) else 0))
    }

    book(edit held, movement)
    history.push(movement)
  }

  prove is_in_turn(history)
  prove every at, count in history {
    if is_last_count_of_its_day(history, at) {
      held_on(history, count.store_id, count.date) == count.quantity
    }
  } by {
    last_count_stands(history, at)
  }

  history
}

// Returns none unless the history has a count with this id.
pub fn difference_of(history: [Movement], id: Int) -> Int? {
  count = try history.first_where(movement => movement.id == id)
  :count(difference) = count.action else return none
  difference
}

// A date can't tell whether a movement came before a count or after it. So a new one is refused if
// this is true. It isn't a `Fault`, because those that are already saved stay and count.
pub fn is_on_a_counted_day(history: [Movement], new: Movement) -> Bool {
  // It's true just for what would move pieces into or out of a store that's counted on that day.
  claim if new.action != :transfer(new.store_id) {
    result
      == (new.action is not :count(_) and any count in history {
        count.action is :count(_) and count.date == new.date and gain_of(count.store_id, new) != 0
      })
  }

  new.action is not :count(_) and history.any(count => {
    count.action is :count(_)
      and count.date == new.date
      and (count.store_id == new.store_id or new.action == :transfer(count.store_id))
  })
}

// Unless the newest movement is refused, every other count up to the end of its day has the
// difference that it would have without that movement.
pub proof fn new_movement_leaves_its_days_counts(history: [Movement], new_at: Int) {
  require is_in_turn(history), has_its_differences(history), 0 <= new_at < history.size
  require every at, other in history { at == new_at or other.id < history[new_at].id }
  require not is_on_a_counted_day(history, history[new_at])

  spec without = history[..new_at] + history[new_at + 1..]
  claim every at, count in without {
    if count.action is :count(difference) and count.date <= history[new_at].date {
      difference == count.quantity - held_after(without[..at], count.store_id)
    }
  }
}

// Returns why these movements can't all have happened, or none if they can.
pub fn fault(history: [Movement]) -> Fault? {
  claim if is_as_saved(history) {
    (result is none)
      == (returns_match_issues(history)
        and returns_follow_issues(history)
        and counts_follow_a_receipt(history)
        and is_never_overdrawn(history))
  }

  return_fault(history) else count_fault(history) else store_fault(history)
}

fn return_fault(history: [Movement]) -> Fault? {
  claim if is_as_saved(history) {
    (result is none) == (returns_match_issues(history) and returns_follow_issues(history))
  }

  var still_out = Map<Int, Int>()
  for at, movement in history {
    invariant every id: Int {
      still_out.has(id) == (history[..at].count(issue => is_issue(issue, id)) > 0)
    }

    invariant if is_as_saved(history) {
      every issue in history[..at] {
        if issue.action is :issue { still_out.get(issue.id) == issue.quantity }
      }
    }

    prove if is_as_saved(history) and movement.action is :issue {
      history[..at].count(issue => is_issue(issue, movement.id)) == 0
    }

    if movement.action is :issue { still_out[movement.id] = movement.quantity }
  }

  for at, movement in history {
    invariant every id: Int {
      still_out.has(id) == (history.count(issue => is_issue(issue, id)) > 0)
    }

    invariant if is_as_saved(history) {
      every issue in history {
        if issue.action is :issue {
          still_out.get(issue.id) is some(left)
            and 0 <= left
            and left == issue.quantity - returned(history[..at], issue.id)
        }
      }
    }

    invariant every back in history[..at] {
      if back.action is :issue_return(id, issued_on) {
        still_out.has(id) and issued_on <= back.date
      }
    }

    :issue_return(issue_id, issued_on) = movement.action else continue
    prove returned(history[..at], issue_id) + movement.quantity <= returned(history, issue_id)
    edit left = still_out.get(issue_id) else return :unknown_issue(issue_id)
    if movement.date < issued_on { return :returned_before_issue(issue_id) }
    if movement.quantity > left { return :returned_too_many(issue_id) }
    left -= movement.quantity
  }

  none
}

fn count_fault(history: [Movement]) -> Fault? {
  claim (result is none) == counts_follow_a_receipt(history)

  first_receipt =
    history.filter(movement => movement.action is :receipt(_)).min_by(receipt => receipt.date)
  has_early_count = history.any(movement => {
    movement.action is :count(_)
      and (first_receipt is not some(receipt) or movement.date < receipt.date)
  })

  if has_early_count { :never_received } else { none }
}

// Movements have no time of day, so a store only has to be right at the end of each day.
fn store_fault(history: [Movement]) -> Fault? {
  claim (result is none) == is_never_overdrawn(history)

  var held = Map<Int, Int>()
  by_date = history.sorted_by(movement => movement.date)
  prove every store_id: Int {
    every date: Date {
      held_on(by_date, store_id, date) == held_on(history, store_id, date)
    }
  }

  days = by_date.chunks_by(movement => movement.date)
  spec var done = 0
  for at, day in days {
    invariant 0 <= done <= by_date.size
      and days[at..] == by_date[done..].chunks_by(movement => movement.date)
    invariant every store_id: Int {
      (held.get(store_id) else 0) == held_after(by_date[..done], store_id)
    }

    invariant is_never_overdrawn(by_date[..done])

    proof next_day(by_date, done, day)
    for i, movement in day {
      invariant every store_id: Int {
        (held.get(store_id) else 0)
          == held_after(by_date[..done], store_id) + held_after(day[..i], store_id)
      }

      book(edit held, movement)
    }

    for i, movement in day {
      invariant every checked in day[..i] {
        held_after(by_date[..done + day.size], checked.store_id) >= 0
      }

      prove held_on(history, movement.store_id, movement.date)
        == (held.get(movement.store_id) else 0)
      if held[movement.store_id] < 0 { return :overdrawn(movement.store_id, movement.date) }
    }

    proof only_its_own_store_is_overdrawn(by_date[..done], day, day[0].date)
    spec done += day.size
  }

  none
}
