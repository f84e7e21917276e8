// Why a part's reduction differs from last year's.
//
// Pieces that left take last year's reduction with them, as usage or scrapping. The pieces that are
// in stock are then compared at both years' rates, and the difference is aging or recovery.
import time { Year }
import ./appraisal { Appraisal, reduced_cents, reduction_on, remove_oldest }
import ./figures { Changes, Figures }
import ./ledger { Movement }
import ./shuffling { Outflow }
import ./stock

// `last` is the appraisal that last year was closed with, if it has one for this part.
pub fn explain(history: [Movement], year: Year, last: Appraisal?, now: Appraisal) -> Figures {
  claim result.cost == now.cost() and result.reduction == now.reduction()
  claim result.last_reduction == if last is some(closed) { closed.reduction() } else { 0 }
  claim result.changes.recovery <= 0 <= result.changes.aging

  closed =
    last else return Figures(now.cost(), now.reduction(), 0, Changes { aging: now.reduction() })
  opening = stock.quantity_through(history, year - 1)
  changes = changes_since(closed, opening, shuffling.outflows_in(history, year), now)
  Figures(now.cost(), now.reduction(), closed.reduction(), changes)
}

// `opening` is how many pieces the year began with, as the movements stand now.
fn changes_since(closed: Appraisal, opening: Int, outflows: [Outflow], now: Appraisal) -> Changes {
  claim reduced_cents(closed.lots)
      + result.usage.units
      + result.scrapping.units
      + result.aging.units
      + result.recovery.units
    == reduced_cents(now.lots)
  claim result.recovery <= 0 <= result.aging

  var kept = copy closed.lots, changes = Changes {}

  // These differ if the return of an earlier year's issue was recorded or canceled after the close.
  // That corrects usage. Pieces that came back are the oldest, and carry no reduction from last
  // year.
  correction = opening - closed.quantity
  var came_back: Size = max(correction, 0)
  changes.usage -= remove_oldest(edit kept, max(-correction, 0))

  for outflow in outflows {
    invariant reduced_cents(kept)
      == reduced_cents(closed.lots) + changes.usage.units + changes.scrapping.units

    left_again = min(came_back, outflow.quantity)
    came_back -= left_again
    released = remove_oldest(edit kept, outflow.quantity - left_again)
    match outflow.cause {
      :usage => changes.usage -= released
      :scrapping => changes.scrapping -= released
    }
  }

  var in_stock = copy now.lots
  changes.usage += remove_oldest(edit in_stock, came_back)
  difference = reduction_on(in_stock) - reduction_on(kept)
  changes.aging = max(difference, 0)
  changes.recovery = min(difference, 0)
  changes
}

// No shuffling changes the explanation, just as it doesn't change either appraisal.
pub proof fn ignores_shuffling(
  plain: [Movement],
  shuffled: [Movement],
  year: Year,
  last: Appraisal?,
  now: Appraisal,
) {
  require ledger.returns_match_issues(plain), ledger.returns_match_issues(shuffled)
  require shuffling.differ_only_by_shuffling(plain, shuffled)

  claim if explain(plain, year, last, now) returns expected
      and explain(shuffled, year, last, now) returns found {
    found == expected
  }
}
