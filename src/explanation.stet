// Why a part's reduction differs from last year's.
//
// Pieces that left take last year's reduction with them, as usage or scrapping. So does the counts'
// net shortage, while a net surplus is scrapping in reverse, at this year's rates. The other pieces
// in stock are then compared at both years' rates, and the difference is aging or recovery.
import time { Year }
import ./amounts { Euros }
import ./appraisal {
  Appraisal, Lot, cents_on_newest, pieces_in, reduced_cents, reduction_on, remove_oldest,
}
import ./figures { Changes, Figures }
import ./ledger { Movement }
import ./shuffling { Cause, Outflow }
import ./stock

part proofs/explanation

spec fn left_after(outflows: [Outflow], opening: Int) -> Int {
  opening - outflows.sum(outflow => outflow.quantity)
}

// Last year's reduction on the pieces that left for one cause. Each outflow takes the oldest.
spec fn released_by(cause: Cause, closed: Appraisal, opening: Int, outflows: [Outflow]) -> Int {
  claim if outflows.all(outflow => outflow.cause != cause) { result == 0 }

  latest = outflows.last() else return 0
  earlier = outflows[..outflows.size - 1]
  held = left_after(earlier, opening)
  released =
    cents_on_newest(closed.lots, held) - cents_on_newest(closed.lots, held - latest.quantity)
  released_by(cause, closed, opening, earlier) + if latest.cause == cause { released } else { 0 }
}

// Gives each cause's amount from its own pieces, so that none is just what the others leave over.
spec fn are_by_cause(
  changes: Changes,
  closed: Appraisal,
  opening: Int,
  outflows: [Outflow],
  net_difference: Int,
  now: Appraisal,
) -> Bool {
  // A shortage leaves after the outflows. A surplus is the oldest pieces, and the next oldest are
  // those that came back late.
  left = left_after(outflows, opening) + min(net_difference, 0)
  not_found = now.quantity - max(net_difference, 0)
  came_back = max(left - closed.quantity, 0)
  on_shortage =
    cents_on_newest(closed.lots, left_after(outflows, opening)) - cents_on_newest(closed.lots, left)
  on_surplus = reduced_cents(now.lots) - cents_on_newest(now.lots, not_found)
  on_the_others = cents_on_newest(now.lots, not_found - came_back)

  // Late entries correct usage: a return at this year's rates, and a canceled one at last year's.
  on_came_back = cents_on_newest(now.lots, not_found) - on_the_others
  on_never_returned = reduced_cents(closed.lots) - cents_on_newest(closed.lots, opening)

  changes.usage.units
      == on_came_back - on_never_returned - released_by(:usage, closed, opening, outflows)
    and changes.scrapping.units
      == on_surplus - on_shortage - released_by(:scrapping, closed, opening, outflows)
    and changes.aging.units == max(on_the_others - cents_on_newest(closed.lots, left), 0)
    and changes.recovery.units == min(on_the_others - cents_on_newest(closed.lots, left), 0)
}

spec fn has_none(history: [Movement], cause: Cause, year: Year) -> Bool {
  every outflow in shuffling.all_outflows(history) {
    outflow.cause != cause or outflow.date.year != year
  }
}

// `last` is the appraisal that last year was closed with, if it has one for this part.
pub fn explain(history: [Movement], year: Year, last: Appraisal?, now: Appraisal) -> Figures {
  claim result.cost == now.cost() and result.reduction == now.reduction()
  claim result.last_reduction == if last is some(closed) { closed.reduction() } else { 0 }
  claim result.changes.recovery <= 0 <= result.changes.aging
  claim if last is some(closed) {
    are_by_cause(
      result.changes,
      closed,
      stock.quantity_through(history, year - 1),
      shuffling.outflows_in(history, year),
      stock.count_difference(history, year),
      now,
    )
  } else {
    result.changes == Changes { aging: result.reduction }
  }

  // Only a net surplus makes scrapping positive, and there's none without a scrapping or a net
  // difference.
  claim if stock.count_difference(history, year) <= 0 { result.changes.scrapping <= 0 }
  claim if has_none(history, :scrapping, year) and stock.count_difference(history, year) == 0 {
    result.changes.scrapping == 0
  }

  // Whatever was counted, usage never raises the reduction, and isn't reported if there was none,
  // unless a late entry has changed the stock that last year was closed with.
  claim if last is some(closed) and closed.quantity == stock.quantity_through(history, year - 1) {
    result.changes.usage <= 0 and if has_none(history, :usage, year) { result.changes.usage == 0 }
  }

  closed =
    last else return Figures(now.cost(), now.reduction(), 0, Changes { aging: now.reduction() })
  opening = stock.quantity_through(history, year - 1)
  outflows = shuffling.outflows_in(history, year)
  net_difference = stock.count_difference(history, year)
  changes = changes_since(closed, opening, outflows, net_difference, now)
  spec left = left_after(outflows, opening)
  proof fewer_pieces_carry_less(closed.lots, left + min(net_difference, 0), left)
  proof leaving_never_adds(:usage, closed, opening, outflows)
  proof leaving_never_adds(:scrapping, closed, opening, outflows)
  Figures(now.cost(), now.reduction(), closed.reduction(), changes)
}

// Pieces in stock. The oldest `bare` of them carry no reduction, and the others are in `lots`.
data Pile { lots: List<Lot>, bare: Size }

// Whether this is the newest `pieces` of a stock that has these lots, and any number of older ones.
spec fn Pile.is_newest(self, pieces: Int, all: [Lot]) -> Bool {
  appraisal.is_newest_of(@lots, all)
    and pieces_in(@lots) == min(max(pieces, 0), pieces_in(all))
    and @bare == max(pieces - pieces_in(all), 0)
}

// Takes out the oldest `pieces`, or all if there are fewer, and returns their reduction.
fn Pile.take_oldest(edit self, pieces: Size) -> Euros {
  from_bare = min(@bare, pieces)
  @bare -= from_bare
  remove_oldest(edit @lots, pieces - from_bare)
}

// `opening` is how many pieces the year began with, as the movements stand now. `net_difference` is
// what its counts found, less what they missed.
fn changes_since(
  closed: Appraisal,
  opening: Int,
  outflows: [Outflow],
  net_difference: Int,
  now: Appraisal,
) -> Changes {
  claim reduced_cents(closed.lots)
      + result.usage.units
      + result.scrapping.units
      + result.aging.units
      + result.recovery.units
    == reduced_cents(now.lots)
  claim are_by_cause(result, closed, opening, outflows, net_difference, now)

  // These differ if the return of an earlier year's issue was recorded or canceled after the close.
  // That corrects usage. Pieces that came back are the oldest, and carry no reduction from last
  // year.
  correction = opening - closed.quantity
  var kept = Pile { lots: closed.lots, bare: closed.without_cost() + max(correction, 0) }
  var changes = Changes {}
  changes.usage -= kept.take_oldest(max(-correction, 0))

  for at, outflow in outflows {
    // What's kept is always the newest of last year's pieces.
    invariant kept.is_newest(left_after(outflows[..at], opening), closed.lots)
    invariant changes.scrapping.units == -released_by(:scrapping, closed, opening, outflows[..at])
    invariant reduced_cents(kept.lots)
      == reduced_cents(closed.lots) + changes.usage.units + changes.scrapping.units

    proof reduction_is_of_newest(kept.lots, closed.lots, left_after(outflows[..at], opening))
    released = kept.take_oldest(outflow.quantity)
    proof reduction_is_of_newest(kept.lots, closed.lots, left_after(outflows[..at + 1], opening))
    match outflow.cause {
      :usage => changes.usage -= released
      :scrapping => changes.scrapping -= released
    }
  }

  (shortage, surplus) = (max(-net_difference, 0), max(net_difference, 0))
  proof reduction_is_of_newest(kept.lots, closed.lots, left_after(outflows, opening))
  changes.scrapping -= kept.take_oldest(shortage)
  proof reduction_is_of_newest(kept.lots, closed.lots, left_after(outflows, opening) - shortage)

  came_back = max(kept.bare - closed.without_cost(), 0)
  var in_stock = Pile { lots: now.lots, bare: now.without_cost() }
  changes.scrapping += in_stock.take_oldest(surplus)
  proof reduction_is_of_newest(in_stock.lots, now.lots, now.quantity - surplus)
  changes.usage += in_stock.take_oldest(came_back)
  proof reduction_is_of_newest(in_stock.lots, now.lots, now.quantity - surplus - came_back)

  rise = reduction_on(in_stock.lots) - reduction_on(kept.lots)
  changes.aging = max(rise, 0)
  changes.recovery = min(rise, 0)
  changes
}

// No shuffling changes the explanation, just as it doesn't change either appraisal.
pub proof fn ignores_shuffling(
  plain: [Movement],
  shuffled: [Movement],
  year: Year,
  last: Appraisal?,
  now: Appraisal,
) {
  require ledger.returns_match_issues(plain), ledger.returns_match_issues(shuffled)
  require shuffling.differ_only_by_shuffling(plain, shuffled)

  claim if explain(plain, year, last, now) returns expected
      and explain(shuffled, year, last, now) returns found {
    found == expected
  }
}
