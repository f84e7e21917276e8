// Why a part's reduction differs from last year's.
//
// Pieces that left take last year's reduction with them, as usage or scrapping. The pieces that are
// in stock are then compared at both years' rates, and the difference is aging or recovery.
import time { Year }
import ./appraisal { Appraisal, reduced_cents, reduction_on, remove_oldest }
import ./figures { Changes, Figures }
import ./ledger { Movement }
import ./stock

// `last` is the appraisal that last year was closed with, if it has one for this part.
pub fn explain(history: [Movement], year: Year, last: Appraisal?, now: Appraisal) -> Figures {
  claim result.cost == now.cost() and result.reduction == now.reduction()
  claim result.last_reduction == if last is some(closed) { closed.reduction() } else { 0 }
  claim result.changes.recovery <= 0 <= result.changes.aging

  (cost, reduction) = (now.cost(), now.reduction())
  closed = last else return Figures(cost, reduction, 0, Changes { aging: reduction })
  var kept = copy closed.lots, changes = Changes {}

  // These differ if the return of an earlier year's issue was recorded or canceled after the close.
  // That corrects usage. Pieces that came back are the oldest, and carry no reduction from last
  // year.
  correction = stock.quantity_through(history, year - 1) - closed.quantity
  var came_back: Size = max(correction, 0)
  changes.usage -= remove_oldest(edit kept, max(-correction, 0))

  for outflow in outflows(history, year) {
    invariant reduced_cents(kept)
      == reduced_cents(closed.lots) + changes.usage.units + changes.scrapping.units

    left_again = min(came_back, outflow.quantity)
    came_back -= left_again
    released = remove_oldest(edit kept, outflow.quantity - left_again)
    match outflow.cause {
      :usage => changes.usage -= released
      :scrapping => changes.scrapping -= released
    }
  }

  var in_stock = copy now.lots
  changes.usage += remove_oldest(edit in_stock, came_back)
  difference = reduction_on(in_stock) - reduction_on(kept)
  changes.aging = max(difference, 0)
  changes.recovery = min(difference, 0)
  Figures(cost, reduction, closed.reduction(), changes)
}

type Cause = usage | scrapping
data Outflow { cause: Cause, quantity: Size }

// Returns what left for good during the year, in order.
fn outflows(history: [Movement], year: Year) -> List<Outflow> {
  var returned = Map<Int, Int>()
  for movement in history {
    if movement.action is :issue_return(issue_id, _) {
      returned.get_or_insert(issue_id, 0) += movement.quantity
    }
  }

  var found = List<Outflow>()
  in_year = history.filter(movement => movement.date.year == year)
  for movement in in_year.sorted_by(movement => (movement.date, movement.id)) {
    outflow = match movement.action {
      :issue => Outflow {
        cause: :usage,
        quantity: movement.quantity - (returned.get(movement.id) else 0),
      }
      :scrap => Outflow { cause: :scrapping, quantity: movement.quantity }
      :receipt(_) | :issue_return(_, _) | :transfer(_) => continue
    }

    found.push(outflow)
  }

  found
}
