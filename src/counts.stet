// Storekeepers' counts: the difference that each one makes, and the days that they shut.
import time { Date }
import ./balances { book, gain_of, held_after, held_on }
import ./ledger { Movement }

part proofs/counts

// A day's counts come after its other movements, in the order that they were recorded.
fn turn(movement: Movement) -> (Date, Bool, Int) {
  (movement.date, movement.action is :count(_), movement.id)
}

spec fn is_recorded_as(movement: Movement, recorded: Movement) -> Bool {
  if recorded.action is not :count(_) { return movement == recorded }
  movement.action is :count(_)
    and (movement.id, movement.date, movement.store_id, movement.quantity)
      == (recorded.id, recorded.date, recorded.store_id, recorded.quantity)
}

// The claims' own account of the order, so that they don't rest on `turn`.
spec fn may_precede(first: Movement, second: Movement) -> Bool {
  if first.date != second.date { return first.date < second.date }
  first.action is not :count(_) or (second.action is :count(_) and first.id <= second.id)
}

spec fn is_in_turn(history: [Movement]) -> Bool {
  every i in 0..history.size {
    every j in 0..i { may_precede(history[j], history[i]) }
  }
}

// A difference is the counted quantity less what the store would otherwise have held.
spec fn has_its_differences(history: [Movement]) -> Bool {
  every at, count in history {
    if count.action is :count(difference) {
      difference == count.quantity - held_after(history[..at], count.store_id)
    }
  }
}

spec fn is_last_count_of_its_day(history: [Movement], at: Int) -> Bool {
  0 <= at < history.size and history[at].action is :count(_) and every i, other in history {
    if i != at
        and other.action is :count(_)
        and (other.date, other.store_id) == (history[at].date, history[at].store_id) {
      other.id < history[at].id
    }
  }
}

// Puts the movements in order, and gives each count its difference, whatever it had before. That
// depends on all that came earlier, so it's never saved. Every other rule takes a history from
// here.
pub fn settled(recorded: [Movement]) -> List<Movement> {
  // Nothing but the differences is changed.
  spec in_turn = recorded.sorted_by(movement => turn(movement))
  claim result.size == recorded.size
    and every at, movement in result { is_recorded_as(movement, in_turn[at]) }

  claim is_in_turn(result) and has_its_differences(result)

  // At the end of a counted day, a store holds what its last count of that day says.
  claim every at, count in result {
    if is_last_count_of_its_day(result, at) {
      held_on(result, count.store_id, count.date) == count.quantity
    }
  }

  ordered = recorded.sorted_by(movement => turn(movement))
  var history = List<Movement>(), held = Map<Int, Int>()
  for at, next in ordered {
    invariant history.size == at
      and every i, movement in history { is_recorded_as(movement, ordered[i]) }
    invariant every store_id: Int { (held.get(store_id) else 0) == held_after(history, store_id) }

    invariant has_its_differences(history)

    var movement = copy next
    if movement.action is :count(_) {
      movement.action = :count(movement.quantity - (held.get(movement.store_id) else 0))
    }

    book(edit held, movement)
    history.push(movement)
  }

  prove is_in_turn(history)
  prove every at, count in history {
    if is_last_count_of_its_day(history, at) {
      held_on(history, count.store_id, count.date) == count.quantity
    }
  } by {
    last_count_stands(history, at)
  }

  history
}

// Returns none unless the history has a count with this id.
pub fn difference_of(history: [Movement], id: Int) -> Int? {
  count = try history.first_where(movement => movement.id == id)
  :count(difference) = count.action else return none
  difference
}

// A date can't tell whether a movement came before a count or after it. So a new one is refused if
// this is true. It isn't a `Fault`, because those that are already saved stay and count.
pub fn is_on_a_counted_day(history: [Movement], new: Movement) -> Bool {
  // It's true just for what would move pieces into or out of a store that's counted on that day.
  claim if new.action != :transfer(new.store_id) {
    result
      == (new.action is not :count(_) and any count in history {
        count.action is :count(_) and count.date == new.date and gain_of(count.store_id, new) != 0
      })
  }

  new.action is not :count(_) and history.any(count => {
    count.action is :count(_)
      and count.date == new.date
      and (count.store_id == new.store_id or new.action == :transfer(count.store_id))
  })
}

// Unless the newest movement is refused, every other count up to the end of its day has the
// difference that it would have without that movement.
pub proof fn new_movement_leaves_its_days_counts(history: [Movement], new_at: Int) {
  require is_in_turn(history), has_its_differences(history), 0 <= new_at < history.size
  require every at, other in history { at == new_at or other.id < history[new_at].id }
  require not is_on_a_counted_day(history, history[new_at])

  spec without = history[..new_at] + history[new_at + 1..]
  claim every at, count in without {
    if count.action is :count(difference) and count.date <= history[new_at].date {
      difference == count.quantity - held_after(without[..at], count.store_id)
    }
  }
}
