// The movements that make up a part's history, and the claims' terms for a return and its issue.
import time { Date }
import ./amounts { Cost, Pieces }

pub data Movement { id: Int, date: Date, store_id: Int, quantity: Pieces, action: Action }
  where action is :count(_) or 1 <= quantity <= 1_000_000

pub type Action =
  | receipt(cost: Cost)  // The cost is for the whole quantity.
  | issue
  | issue_return(issue_id: Int, issued_on: Date)
  | transfer(to_store_id: Int)
  | scrap
  | count(difference: Int)  // The quantity is as counted, and `counts.settled` gives this.

// How many pieces of an issue have come back.
pub spec fn returned(history: [Movement], issue_id: Int) -> Int {
  claim result >= 0

  history.sum(back => if back.action is :issue_return(id, _) and id == issue_id {
    back.quantity
  } else {
    0
  })
}

pub spec fn is_issue(movement: Movement, id: Int) -> Bool {
  movement.action is :issue and movement.id == id
}

// Each return belongs to one issue and carries its date, and no more came back than went out.
pub spec fn returns_match_issues(history: [Movement]) -> Bool {
  every movement in history {
    match movement.action {
      :issue => returned(history, movement.id) <= movement.quantity
      :issue_return(id, issued_on) => history.count(issue => is_issue(issue, id)) == 1
        and every issue in history { not is_issue(issue, id) or issue.date == issued_on }
      :receipt(_) | :transfer(_) | :scrap | :count(_) => true
    }
  }
}

pub spec fn returns_follow_issues(history: [Movement]) -> Bool {
  every back in history {
    if back.action is :issue_return(_, issued_on) { issued_on <= back.date }
  }
}
