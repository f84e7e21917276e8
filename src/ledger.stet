// The movements of one part, and whether they could really have happened.
import json { Json }
import time { Date }

pub type Euros = Decimal(2)

// Generous limits on one movement, which keep every total far from overflow.
pub type Quantity = Int where 1 <= it <= 1_000_000
pub type Cost = Euros where 0 <= it <= 100_000_000

pub data Movement { id: Int, date: Date, store_id: Int, quantity: Quantity, action: Action }

pub type Action =
  | receipt(cost: Cost)  // The cost is for the whole quantity.
  | issue
  | issue_return(issue_id: Int, issued_on: Date)
  | transfer(to_store_id: Int)
  | scrap

pub type Fault =
  | overdrawn(store_id: Int, date: Date)
  | unknown_issue(issue_id: Int)
  | returned_before_issue(issue_id: Int)
  | returned_too_many(issue_id: Int)

// How many pieces of an issue have come back.
pub spec fn returned(history: [Movement], issue_id: Int) -> Int {
  claim result >= 0

  history.sum(back => if back.action is :issue_return(id, _) and id == issue_id {
    back.quantity
  } else {
    0
  })
}

pub spec fn is_issue(movement: Movement, id: Int) -> Bool {
  movement.action is :issue and movement.id == id
}

// Each return belongs to one issue and carries its date, and no more came back than went out.
pub spec fn returns_match_issues(history: [Movement]) -> Bool {
  every movement in history {
    match movement.action {
      :issue => returned(history, movement.id) <= movement.quantity
      :issue_return(id, issued_on) => history.count(issue => is_issue(issue, id)) == 1
        and every issue in history { not is_issue(issue, id) or issue.date == issued_on }
      :receipt(_) | :transfer(_) | :scrap => true
    }
  }
}

// Returns why these movements can't all have happened, or none if they can.
pub fn fault(history: [Movement]) -> Fault? { return_fault(history) else store_fault(history) }

fn return_fault(history: [Movement]) -> Fault? {
  var still_out = Map<Int, Int>()
  for movement in history {
    if movement.action is :issue { still_out[movement.id] = movement.quantity }
  }

  for movement in history {
    :issue_return(issue_id, issued_on) = movement.action else continue
    edit left = still_out.get(issue_id) else return :unknown_issue(issue_id)
    if movement.date < issued_on { return :returned_before_issue(issue_id) }
    if movement.quantity > left { return :returned_too_many(issue_id) }
    left -= movement.quantity
  }

  none
}

// Movements have no time of day, so a store only has to be right at the end of each day.
fn store_fault(history: [Movement]) -> Fault? {
  var counts = Map<Int, Int>()
  by_date = history.sorted_by(movement => movement.date)
  for day in by_date.chunks_by(movement => movement.date) {
    for movement in day { book(edit counts, movement) }
    for movement in day {
      if counts[movement.store_id] < 0 { return :overdrawn(movement.store_id, movement.date) }
    }
  }

  none
}

fn book(edit counts: Map<Int, Int>, movement: Movement) {
  counts.get_or_insert(movement.store_id, 0) += match movement.action {
    :receipt(_) | :issue_return(_, _) => movement.quantity
    :issue | :transfer(_) | :scrap => -movement.quantity
  }

  if movement.action is :transfer(to_store_id) {
    counts.get_or_insert(to_store_id, 0) += movement.quantity
  }
}

pub data StoreCount is Json { store_id: Int, quantity: Int }

// Returns what's on the shelves after all of these movements, leaving out the empty stores.
pub fn store_counts(history: [Movement]) -> List<StoreCount> {
  var counts = Map<Int, Int>()
  for movement in history { book(edit counts, movement) }
  counts
    .filter_map((store_id, quantity) => if quantity == 0 {
      none
    } else {
      StoreCount { store_id, quantity }
    })
    .sorted_by(count => count.store_id)
}
