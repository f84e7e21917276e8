// The lemmas behind appraisal.stet's claims on scrap values.
part of appraisal

// A lot's reduction before it's rounded, in grains.
spec fn Lot.loss(self) -> Int {
  @needed_quantity * piece_loss(@receipt, @needed_percent, @scrap_value)
    + (@quantity - @needed_quantity) * piece_loss(@receipt, @percent, @scrap_value)
}

// The pieces' scrap value is whole cents, so rounding the cost and the reduction can't eat into it.
proof fn keeps_its_scrap_value(lot: Lot) {
  require lot.cost.units == nearest_cent(lot.receipt, lot.quantity * piece_cost(lot.receipt))

  claim lot.reduction == 0
    or lot.cost.units - lot.reduction.units >= lot.quantity * lot.scrap_value.units

  above_scrap = piece_cost(lot.receipt) - lot.scrap_value.units * grains_per_cent(lot.receipt)
  if above_scrap > 0 { prove lot.loss() <= lot.quantity * above_scrap }
}

proof fn rounding_keeps_order(receipt: Receipt, less: Int, more: Int) {
  require less <= more

  claim nearest_cent(receipt, less) <= nearest_cent(receipt, more)
}

spec fn has_the_same_rates(a: Lot, b: Lot) -> Bool {
  (a.receipt, a.quantity, a.needed_quantity) == (b.receipt, b.quantity, b.needed_quantity)
    and (a.percent, a.needed_percent) == (b.percent, b.needed_percent)
}

proof fn lot_loses_less(before: Lot, after: Lot) {
  require has_the_same_rates(before, after), before.scrap_value <= after.scrap_value

  claim after.reduction <= before.reduction

  (receipt, lower, higher) = (before.receipt, before.scrap_value, after.scrap_value)
  pieces_lose_less(receipt, before.needed_quantity, before.needed_percent, lower, higher)
  pieces_lose_less(receipt, before.quantity - before.needed_quantity, before.percent, lower, higher)
  rounding_keeps_order(receipt, after.loss(), before.loss())
}

proof fn pieces_lose_less(
  receipt: Receipt,
  pieces: Int,
  percent: Percent,
  lower: Cost,
  higher: Cost,
) {
  require pieces >= 0, lower <= higher

  claim pieces * piece_loss(receipt, percent, higher)
    <= pieces * piece_loss(receipt, percent, lower)
}
