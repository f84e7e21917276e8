// Why a part's reduction differs from last year's.
//
// Pieces that left take last year's reduction with them, as usage or scrapping. The pieces that are
// in stock are then compared at both years' rates, and the difference is aging or recovery.
import time { Year }
import ./appraisal { Appraisal }
import ./figures { Changes, Figures }
import ./ledger { Euros, Movement }
import ./stock

// `last` is the appraisal that last year was closed with, if it has one for this part.
pub fn explain(history: [Movement], year: Year, last: Appraisal?, now: Appraisal) -> Figures {
  claim result.cost == now.cost() and result.reduction == now.reduction()
  claim result.last_reduction == if last is some(closed) { closed.reduction() } else { 0 }
  claim result.changes.recovery <= 0 <= result.changes.aging

  (cost, reduction) = (now.cost(), now.reduction())
  closed = last else return Figures(cost, reduction, 0, Changes { aging: reduction })
  last_reduction = closed.reduction()

  // This differs from closed.quantity if the return of an earlier year's issue was recorded or
  // canceled after the close. That corrects usage.
  var old_pieces: Size = stock.quantity_through(history, year - 1)
  var carried = closed.reduction_on_newest(old_pieces)
  var changes = Changes { usage: carried - last_reduction }

  for outflow in outflows(history, year) {
    invariant carried == last_reduction + changes.usage + changes.scrapping

    old_pieces = max(old_pieces - outflow.quantity, 0)
    remaining = closed.reduction_on_newest(old_pieces)
    match outflow.cause {
      :usage => changes.usage += remaining - carried
      :scrapping => changes.scrapping += remaining - carried
    }

    carried = remaining
  }

  // Pieces that came back after the close are the oldest. Their reduction is usage that was undone.
  came_back = max(old_pieces - closed.quantity, 0)
  on_the_rest = now.reduction_on_newest(now.quantity - came_back)
  changes.usage += reduction - on_the_rest
  changes.aging = max(on_the_rest - carried, 0)
  changes.recovery = min(on_the_rest - carried, 0)
  Figures(cost, reduction, last_reduction, changes)
}

type Cause = usage | scrapping
data Outflow { cause: Cause, quantity: Size }

// Returns what left for good during the year, in order. Neighbors with the same cause are joined,
// so that a part with many issues is quick to explain.
fn outflows(history: [Movement], year: Year) -> List<Outflow> {
  var returned = Map<Int, Int>()
  for movement in history {
    if movement.action is :issue_return(issue_id, _) {
      returned.get_or_insert(issue_id, 0) += movement.quantity
    }
  }

  var found = List<Outflow>()
  in_year = history.filter(movement => movement.date.year == year)
  for movement in in_year.sorted_by(movement => (movement.date, movement.id)) {
    outflow = match movement.action {
      :issue => Outflow {
        cause: :usage,
        quantity: movement.quantity - (returned.get(movement.id) else 0),
      }
      :scrap => Outflow { cause: :scrapping, quantity: movement.quantity }
      :receipt(_) | :issue_return(_, _) | :transfer(_) => continue
    }

    if edit found.last() is some(previous) and previous.cause == outflow.cause {
      previous.quantity += outflow.quantity
    } else {
      found.push(outflow)
    }
  }

  found
}
