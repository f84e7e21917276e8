// What one part's stock is worth, receipt by receipt.
import json { Json }
import time { Date, Year }
import ./amounts { Cost, Euros, Quantity }
import ./balances
import ./bands { Percent, Policy }
import ./ledger { Movement }
import ./shuffling
import ./stock { Holding, Receipt, Stock, YearsOfSupply }

part proofs/appraisal

// The pieces that are left of one receipt, and how far they're written down.
pub type Lot {
  pub readonly receipt: Receipt,
  pub readonly quantity: Quantity,
  pub readonly age_months: Size,
  pub readonly percent: Percent,
  pub readonly needed_quantity: Size,  // These take needed_percent instead.
  pub readonly needed_percent: Percent,
  pub readonly scrap_value: Cost = 0,  // Of one piece. The percentages take no account of it.
  pub readonly cost: Cost,
  pub readonly reduction: Cost,
}
  claim @reduction <= @cost <= @receipt.cost
  claim @needed_quantity <= @quantity <= @receipt.quantity
  claim @needed_percent <= @percent

  // Each piece loses its percentage of its cost, but stops at its scrap value.
  claim @reduction.units == nearest_cent(
    @receipt,
    @needed_quantity * piece_loss(@receipt, @needed_percent, @scrap_value)
      + (@quantity - @needed_quantity) * piece_loss(@receipt, @percent, @scrap_value),
  )

pub Lot is Json { omits_defaults = true }

// Until they're rounded, a receipt's amounts are counted in grains. A cent has 100 of them for each
// piece that was received, so any whole percentage of one piece's cost is a whole number of grains.
pub spec fn grains_per_cent(receipt: Receipt) -> Int { 100 * receipt.quantity }

pub spec fn piece_cost(receipt: Receipt) -> Int { 100 * receipt.cost.units }

// The reduction on one piece, in grains.
pub spec fn piece_loss(receipt: Receipt, percent: Percent, scrap_value: Cost) -> Int {
  // It never leaves the piece below its scrap value, nor takes more than the percentage.
  claim result == 0 or piece_cost(receipt) - result >= scrap_value.units * grains_per_cent(receipt)
  claim 0 <= result <= receipt.cost.units * percent

  (by_policy, scrap) = (receipt.cost.units * percent, scrap_value.units * grains_per_cent(receipt))
  if piece_cost(receipt) - by_policy >= scrap { return by_policy }
  if piece_cost(receipt) <= scrap { 0 } else { piece_cost(receipt) - scrap }
}

pub spec fn nearest_cent(receipt: Receipt, grains: Int) -> Int {
  // It's less than half a cent too low, and at most half a cent too high.
  claim -50 * receipt.quantity < result * 100 * receipt.quantity - grains <= 50 * receipt.quantity

  (grains + receipt.quantity * 50).floor_div(receipt.quantity * 100)
}

// The percentages of all of a lot's pieces, added up.
spec fn Lot.points(self) -> Int {
  @needed_quantity * @needed_percent + (@quantity - @needed_quantity) * @percent
}

pub spec fn pieces_in(lots: [Lot]) -> Int { lots.sum(lot => lot.quantity) }

spec fn pieces_since(lots: [Lot], day: Date) -> Int {
  lots.sum(lot => if day <= lot.receipt.date { lot.quantity } else { 0 })
}

pub type Appraisal {
  pub readonly quantity: Size,
  pub readonly used: Size,
  pub readonly usage_months: Size,
  pub readonly years_of_supply: YearsOfSupply?,
  pub readonly needed_by_machines: Size,
  pub readonly scrap_value: Cost = 0,
  pub readonly lots: List<Lot>,  // The newest comes first.
}
  // Pieces that were found beyond all receipts are in no lot.
  claim @quantity >= pieces_in(@lots)

pub Appraisal is Json {
  is_saved = true
  writes_null = true
  omits_defaults = true
}

// `needed` is how many pieces the machines that are still in service need. It protects the newest
// pieces, which is prudent, and leaves the protection in place as the oldest are used up.
pub fn appraise(
  history: [Movement],
  year: Year,
  policy: Policy,
  needed: Size,
  scrap_value: Cost = 0,
) -> Appraisal {
  // Every piece that hasn't left for good is valued, and only those that were issued for good count
  // as used.
  claim if ledger.returns_match_issues(history) {
    result.quantity == shuffling.pieces_left(history, year)
      and result.used == shuffling.gone_between(
        shuffling.all_outflows(history),
        :usage,
        year - policy.usage_years + 1,
        year,
      )
  }

  // A piece is only left out of the lots if it's beyond all that were received.
  claim pieces_in(result.lots) == min(result.quantity, shuffling.received_through(history, year))

  claim result.years_of_supply
    == stock.at_year_end(history, year, policy.usage_years).years_of_supply()
  claim every lot in result.lots {
    lot.cost.units == nearest_cent(lot.receipt, lot.quantity * piece_cost(lot.receipt))
  }

  // The pieces that are left are the newest: of those received since any day, all are in stock, or
  // else nothing older is.
  claim every lot in result.lots { stock.is_recorded(lot.receipt, history) }
  claim every day: Date {
    pieces_since(result.lots, day) == min(result.quantity, stock.received_since(history, day, year))
  }

  claim every at in 1..result.lots.size {
    result.lots[at].receipt.date <= result.lots[at - 1].receipt.date
  }

  // Each lot takes the band for its own age, and the cap only ever lowers that.
  claim every lot in result.lots {
    lot.age_months == stock.age_in_months(lot.receipt.date, year)
      and lot.percent == bands.percent(policy.bands, lot.age_months, result.years_of_supply)
      and lot.needed_percent == min(lot.percent, policy.max_percent_if_needed)
  }

  // As many pieces are capped as are needed, starting with the newest.
  claim every at, lot in result.lots {
    lot.needed_quantity == min(max(needed - pieces_in(result.lots[..at]), 0), lot.quantity)
  }

  claim result.lots.sum(lot => lot.needed_quantity) == min(needed, pieces_in(result.lots))

  claim result.scrap_value == scrap_value
  claim every lot in result.lots { lot.scrap_value == scrap_value }

  // Even after rounding, no reduction leaves a lot worth less than it would fetch as scrap.
  claim every lot in result.lots {
    lot.reduction == 0 or lot.cost.units - lot.reduction.units >= lot.quantity * scrap_value.units
  } by {
    keeps_its_scrap_value(lot)
  }

  // With no scrap value, each piece loses its whole percentage.
  claim every lot in result.lots {
    scrap_value != 0
      or lot.reduction.units == nearest_cent(lot.receipt, lot.points() * lot.receipt.cost.units)
  }

  held = stock.at_year_end(history, year, policy.usage_years)
  write_down(held, year, policy, needed, scrap_value)
}

fn write_down(
  held: Stock,
  year: Year,
  policy: Policy,
  needed: Size,
  scrap_value: Cost,
) -> Appraisal {
  // These spare `appraise` a slow search through the loop.
  claim result.quantity == held.pieces()
  claim pieces_in(result.lots) == held.holdings.sum(holding => holding.quantity)
  claim result.used == held.used and result.scrap_value == scrap_value
  claim result.years_of_supply == held.years_of_supply()
  claim every lot in result.lots {
    lot.cost.units == nearest_cent(lot.receipt, lot.quantity * piece_cost(lot.receipt))
      and lot.age_months == stock.age_in_months(lot.receipt.date, year)
      and lot.percent == bands.percent(policy.bands, lot.age_months, result.years_of_supply)
      and lot.needed_percent == min(lot.percent, policy.max_percent_if_needed)
      and lot.scrap_value == scrap_value
  }

  claim result.lots.size == held.holdings.size and every at, lot in result.lots {
    lot.receipt == held.holdings[at].receipt
      and lot.quantity == held.holdings[at].quantity
      and lot.needed_quantity == min(max(needed - pieces_in(result.lots[..at]), 0), lot.quantity)
  }

  claim every day: Date {
    pieces_since(result.lots, day) == stock.held_since(held.holdings, day)
  }

  claim result.lots.sum(lot => lot.needed_quantity) == min(needed, pieces_in(result.lots))

  years_of_supply = held.years_of_supply()
  var lots = List<Lot>(), still_needed = needed
  for at, holding in held.holdings {
    invariant lots.size == at and every i, lot in lots {
      lot.receipt == held.holdings[i].receipt and lot.quantity == held.holdings[i].quantity
    }

    invariant still_needed == max(needed - pieces_in(lots), 0)
    invariant lots.sum(done => done.needed_quantity) == needed - still_needed

    age_months = stock.age_in_months(holding.receipt.date, year)
    percent = bands.percent(policy.bands, age_months, years_of_supply)
    lot = Lot.new(
      holding, age_months, percent, still_needed, policy.max_percent_if_needed, scrap_value,
    )
    still_needed -= lot.needed_quantity
    lots.push(lot)
  }

  Appraisal {
    quantity: held.quantity(),
    used: held.used,
    usage_months: held.usage_months,
    years_of_supply,
    needed_by_machines: needed,
    scrap_value,
    lots,
  }
}

fn Lot.new(
  holding: Holding,
  age_months: Size,
  percent: Percent,
  needed: Size,
  cap: Percent,
  scrap_value: Cost,
) -> Lot {
  // The cost is the pieces' share of what the receipt cost, to the nearest cent.
  claim (
    2 * (
      result.cost.units * holding.receipt.quantity - holding.receipt.cost.units * holding.quantity
    )
  ).abs() <= holding.receipt.quantity

  Holding { receipt, quantity } = holding
  (needed_quantity, needed_percent) = (min(needed, quantity), min(percent, cap))
  lost = needed_quantity * grains_lost(receipt, needed_percent, scrap_value)
    + (quantity - needed_quantity) * grains_lost(receipt, percent, scrap_value)
  Lot {
    receipt,
    quantity,
    age_months,
    percent,
    needed_quantity,
    needed_percent,
    scrap_value,
    cost: round_to_cents(receipt, quantity * 100 * receipt.cost.units),
    reduction: round_to_cents(receipt, lost),
  }
}

// What one piece loses: its percentage, or all that it cost above its scrap value if that's less.
fn grains_lost(receipt: Receipt, percent: Percent, scrap_value: Cost) -> Size {
  claim result == piece_loss(receipt, percent, scrap_value)

  above_scrap = max(receipt.cost.units - scrap_value.units * receipt.quantity, 0)
  min(receipt.cost.units * percent, above_scrap * 100)
}

// Half a cent goes up.
fn round_to_cents(receipt: Receipt, grains: Int) -> Cost {
  require 0 <= grains <= receipt.quantity * 100 * receipt.cost.units

  claim result.units == nearest_cent(receipt, grains)

  Euros.units((grains + receipt.quantity * 50) / (receipt.quantity * 100))
}

// The pieces beyond all receipts. They have no cost or reduction, and are the oldest of all.
pub fn Appraisal.without_cost(self) -> Size {
  claim result == @quantity - pieces_in(@lots)

  @quantity - @lots.sum(lot => Int(lot.quantity))
}

pub fn Appraisal.cost(self) -> Euros {
  claim result.units == @lots.sum(lot => lot.cost.units)

  @lots.sum(lot => Euros(lot.cost))
}

pub fn Appraisal.reduction(self) -> Euros {
  claim 0 <= result <= @cost()
  claim result.units == reduced_cents(@lots)

  reduction_on(@lots)
}

pub fn reduction_on(lots: [Lot]) -> Euros {
  claim result.units == reduced_cents(lots)

  lots.sum(lot => Euros(lot.reduction))
}

// The same total for proofs, where it can't overflow.
pub spec fn reduced_cents(lots: [Lot]) -> Int { lots.sum(lot => lot.reduction.units) }

// The reduction on a lot's newest `pieces`, or on all if it has fewer. The needed ones come first.
pub spec fn Lot.cents_on_newest(self, pieces: Int) -> Int {
  taken = min(max(pieces, 0), @quantity)
  needed = min(taken, @needed_quantity)
  nearest_cent(
    @receipt,
    needed * piece_loss(@receipt, @needed_percent, @scrap_value)
      + (taken - needed) * piece_loss(@receipt, @percent, @scrap_value),
  )
}

// The reduction on the newest `pieces` of all the lots.
pub spec fn cents_on_newest(lots: [Lot], pieces: Int) -> Int {
  claim if pieces >= pieces_in(lots) { result == reduced_cents(lots) }
  claim if pieces <= 0 { result == 0 }

  oldest = lots.last() else return 0
  newer = lots[..lots.size - 1]
  cents_on_newest(newer, pieces) + oldest.cents_on_newest(pieces - pieces_in(newer))
}

// Each of `kept`'s pieces carries the reduction that it did in `all`.
pub spec fn is_newest_of(kept: [Lot], all: [Lot]) -> Bool {
  every pieces in 0..=pieces_in(kept) {
    cents_on_newest(kept, pieces) == cents_on_newest(all, pieces)
  }
}

// Takes out the oldest `pieces`, or all if there are fewer, and returns the reduction that leaves
// with them. The rest keep their rates.
pub fn remove_oldest(edit lots: List<Lot>, pieces: Size) -> Euros {
  claim result.units == reduced_cents(old lots) - reduced_cents(lots)
  claim pieces_in(lots) == max(pieces_in(old lots) - pieces, 0)
  claim is_newest_of(lots, old lots)

  var released: Euros = 0, left = pieces
  while left > 0 {
    invariant released.units == reduced_cents(old lots) - reduced_cents(lots)
    invariant pieces_in(lots) - left == pieces_in(old lots) - pieces
    invariant is_newest_of(lots, old lots)

    lot = lots.pop() else break
    released += lot.reduction
    if lot.quantity > left {
      holding = Holding { receipt: lot.receipt, quantity: lot.quantity - left }
      rest = Lot(
        holding, lot.age_months, lot.percent, lot.needed_quantity, lot.needed_percent,
        lot.scrap_value,
      )
      prove every newest: Int {
        newest > rest.quantity or rest.cents_on_newest(newest) == lot.cents_on_newest(newest)
      }

      lots.push(rest)
      return released - rest.reduction
    }

    left -= lot.quantity
  }

  released
}

// No shuffling changes a part's ages, its years of supply or its value.
pub proof fn ignores_shuffling(
  plain: [Movement],
  shuffled: [Movement],
  year: Year,
  policy: Policy,
  needed: Size,
  scrap_value: Cost,
) {
  require ledger.returns_match_issues(plain), ledger.returns_match_issues(shuffled)
  require shuffling.differ_only_by_shuffling(plain, shuffled)

  claim if appraise(plain, year, policy, needed, scrap_value) returns expected
      and appraise(shuffled, year, policy, needed, scrap_value) returns found {
    found == expected
  }

  stock.ignores_shuffling(plain, shuffled, year, policy.usage_years)
}

// Setting a scrap value, or raising it, changes no cost and makes no reduction larger.
pub proof fn scrap_value_never_adds(
  history: [Movement],
  year: Year,
  policy: Policy,
  needed: Size,
  lower: Cost,
  higher: Cost,
) {
  require lower <= higher

  claim if appraise(history, year, policy, needed, lower) returns before
      and appraise(history, year, policy, needed, higher) returns after {
    after.lots.size == before.lots.size
      and every at, lot in after.lots {
        lot.cost == before.lots[at].cost and lot.reduction <= before.lots[at].reduction
      }
      and reduced_cents(after.lots) <= reduced_cents(before.lots)
  }

  if appraise(history, year, policy, needed, lower) returns before
      and appraise(history, year, policy, needed, higher) returns after {
    prove every at, lot in after.lots { lot.quantity == before.lots[at].quantity }
    prove every at in 0..after.lots.size {
      pieces_in(after.lots[..at]) == pieces_in(before.lots[..at])
    }

    prove every at, lot in after.lots { has_the_same_rates(before.lots[at], lot) }
    prove every at, lot in after.lots { lot.reduction <= before.lots[at].reduction } by {
      lot_loses_less(before.lots[at], lot)
    }
  }
}

// No piece that was on a shelf at the year end goes unvalued.
pub proof fn covers_what_is_on_hand(
  history: [Movement],
  year: Year,
  policy: Policy,
  needed: Size,
  scrap_value: Cost,
) {
  require ledger.returns_match_issues(history), ledger.returns_follow_issues(history)

  claim if appraise(history, year, policy, needed, scrap_value) returns valued {
    balances.on_hand(history, year) <= valued.quantity
  }

  stock.covers_what_is_on_hand(history, year)
}
