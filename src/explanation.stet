// Why a part's reduction differs from last year's.
//
// Pieces that left take last year's reduction with them, as usage or scrapping. The pieces that are
// in stock are then compared at both years' rates, and the difference is aging or recovery.
import time { Year }
import ./appraisal {
  Appraisal, Lot, cents_on_newest, pieces_in, reduced_cents, reduction_on, remove_oldest,
}
import ./figures { Changes, Figures }
import ./ledger { Movement }
import ./shuffling { Cause, Outflow }
import ./stock

part proofs/explanation

spec fn left_after(outflows: [Outflow], opening: Int) -> Int {
  opening - outflows.sum(outflow => outflow.quantity)
}

// Last year's reduction on the pieces that left for one cause. Each outflow takes the oldest.
spec fn released_by(cause: Cause, closed: Appraisal, opening: Int, outflows: [Outflow]) -> Int {
  claim if outflows.all(outflow => outflow.cause != cause) { result == 0 }

  latest = outflows.last() else return 0
  earlier = outflows[..outflows.size - 1]
  held = left_after(earlier, opening)
  released =
    cents_on_newest(closed.lots, held) - cents_on_newest(closed.lots, held - latest.quantity)
  released_by(cause, closed, opening, earlier) + if latest.cause == cause { released } else { 0 }
}

// Gives each cause's amount from its own pieces, so that none is just what the others leave over.
spec fn are_by_cause(
  changes: Changes,
  closed: Appraisal,
  opening: Int,
  outflows: [Outflow],
  now: Appraisal,
) -> Bool {
  left = left_after(outflows, opening)
  came_back = max(left - closed.quantity, 0)
  on_the_others = cents_on_newest(now.lots, now.quantity - came_back)

  // Late entries correct usage: a return at this year's rates, and a canceled one at last year's.
  on_came_back = reduced_cents(now.lots) - on_the_others
  on_never_returned = reduced_cents(closed.lots) - cents_on_newest(closed.lots, opening)

  changes.usage.units
      == on_came_back - on_never_returned - released_by(:usage, closed, opening, outflows)
    and changes.scrapping.units == -released_by(:scrapping, closed, opening, outflows)
    and changes.aging.units == max(on_the_others - cents_on_newest(closed.lots, left), 0)
    and changes.recovery.units == min(on_the_others - cents_on_newest(closed.lots, left), 0)
}

spec fn has_none(history: [Movement], cause: Cause, year: Year) -> Bool {
  every outflow in shuffling.all_outflows(history) {
    outflow.cause != cause or outflow.date.year != year
  }
}

// `last` is the appraisal that last year was closed with, if it has one for this part.
pub fn explain(history: [Movement], year: Year, last: Appraisal?, now: Appraisal) -> Figures {
  claim result.cost == now.cost() and result.reduction == now.reduction()
  claim result.last_reduction == if last is some(closed) { closed.reduction() } else { 0 }
  claim result.changes.recovery <= 0 <= result.changes.aging
  claim if last is some(closed) {
    are_by_cause(
      result.changes,
      closed,
      stock.quantity_through(history, year - 1),
      shuffling.outflows_in(history, year),
      now,
    )
  } else {
    result.changes == Changes { aging: result.reduction }
  }

  // Scrapping never raises the reduction, and isn't reported if there was none. The same goes for
  // usage, unless a late entry has changed the stock that last year was closed with.
  claim result.changes.scrapping <= 0
  claim if has_none(history, :scrapping, year) { result.changes.scrapping == 0 }
  claim if last is some(closed) and closed.quantity == stock.quantity_through(history, year - 1) {
    result.changes.usage <= 0 and if has_none(history, :usage, year) { result.changes.usage == 0 }
  }

  closed =
    last else return Figures(now.cost(), now.reduction(), 0, Changes { aging: now.reduction() })
  opening = stock.quantity_through(history, year - 1)
  outflows = shuffling.outflows_in(history, year)
  changes = changes_since(closed, opening, outflows, now)
  proof leaving_never_adds(:usage, closed, opening, outflows)
  proof leaving_never_adds(:scrapping, closed, opening, outflows)
  Figures(now.cost(), now.reduction(), closed.reduction(), changes)
}

// `opening` is how many pieces the year began with, as the movements stand now.
fn changes_since(closed: Appraisal, opening: Int, outflows: [Outflow], now: Appraisal) -> Changes {
  claim reduced_cents(closed.lots)
      + result.usage.units
      + result.scrapping.units
      + result.aging.units
      + result.recovery.units
    == reduced_cents(now.lots)
  claim are_by_cause(result, closed, opening, outflows, now)

  var kept = copy closed.lots, changes = Changes {}

  // These differ if the return of an earlier year's issue was recorded or canceled after the close.
  // That corrects usage. Pieces that came back are the oldest, and carry no reduction from last
  // year.
  correction = opening - closed.quantity
  var came_back: Size = max(correction, 0)
  changes.usage -= remove_oldest(edit kept, max(-correction, 0))

  for at, outflow in outflows {
    // What's kept is always the newest of last year's pieces.
    invariant appraisal.is_newest_of(kept, closed.lots)
      and pieces_in(kept) == min(max(left_after(outflows[..at], opening), 0), closed.quantity)
    invariant came_back == max(left_after(outflows[..at], opening) - closed.quantity, 0)
    invariant changes.scrapping.units == -released_by(:scrapping, closed, opening, outflows[..at])
    invariant reduced_cents(kept)
      == reduced_cents(closed.lots) + changes.usage.units + changes.scrapping.units

    proof reduction_is_of_newest(kept, closed.lots, left_after(outflows[..at], opening))
    left_again = min(came_back, outflow.quantity)
    came_back -= left_again
    released = remove_oldest(edit kept, outflow.quantity - left_again)
    proof reduction_is_of_newest(kept, closed.lots, left_after(outflows[..at + 1], opening))
    match outflow.cause {
      :usage => changes.usage -= released
      :scrapping => changes.scrapping -= released
    }
  }

  var in_stock = copy now.lots
  changes.usage += remove_oldest(edit in_stock, came_back)
  proof reduction_is_of_newest(kept, closed.lots, left_after(outflows, opening))
  proof reduction_is_of_newest(in_stock, now.lots, now.quantity - came_back)
  difference = reduction_on(in_stock) - reduction_on(kept)
  changes.aging = max(difference, 0)
  changes.recovery = min(difference, 0)
  changes
}

// No shuffling changes the explanation, just as it doesn't change either appraisal.
pub proof fn ignores_shuffling(
  plain: [Movement],
  shuffled: [Movement],
  year: Year,
  last: Appraisal?,
  now: Appraisal,
) {
  require ledger.returns_match_issues(plain), ledger.returns_match_issues(shuffled)
  require shuffling.differ_only_by_shuffling(plain, shuffled)

  claim if explain(plain, year, last, now) returns expected
      and explain(shuffled, year, last, now) returns found {
    found == expected
  }
}
