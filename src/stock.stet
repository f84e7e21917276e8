// What the firm really holds of one part at a year end, and how much of it was really used.
//
// Stores play no part here, and a return is set against its issue on the issue's own date. So a
// transfer or a reversed issue leaves no trace, even if it straddles the year end, unless it
// changes a count's difference.
import json { Json }
import time { Date, Year }
import ./amounts { Cost, Quantity }
import ./balances
import ./ledger { Movement, is_issue, returned, returns_match_issues }
import ./shuffling { all_outflows, differ_only_by_shuffling, gone_between, outflow_of }

part proofs/stock

pub type UsageYears = Int where 1 <= it <= 30
pub type YearsOfSupply = Decimal(1)

pub data Receipt is Json { id: Int, date: Date, quantity: Quantity, cost: Cost }

// The pieces that are left of one receipt.
pub data Holding { receipt: Receipt, quantity: Quantity } where quantity <= receipt.quantity

pub data Stock {
  holdings: List<Holding>,  // The newest comes first.
  without_cost: Size,       // Pieces that were found beyond all receipts. They're the oldest.
  used: Size,               // Pieces that were issued during usage_months, and not returned.
  usage_months: Size,
}

// Whether the receipt was recorded with just this date, quantity and cost.
pub spec fn is_recorded(receipt: Receipt, history: [Movement]) -> Bool {
  any movement in history {
    movement.action == :receipt(receipt.cost)
      and (movement.id, movement.date, movement.quantity)
        == (receipt.id, receipt.date, receipt.quantity)
  }
}

// The pieces that were received from `day` until the end of `year`.
pub spec fn received_since(history: [Movement], day: Date, year: Year) -> Int {
  history.sum(movement => {
    is_included =
      movement.action is :receipt(_) and day <= movement.date and movement.date.year <= year
    if is_included { movement.quantity } else { 0 }
  })
}

pub spec fn held_since(holdings: [Holding], day: Date) -> Int {
  holdings.sum(holding => if day <= holding.receipt.date { holding.quantity } else { 0 })
}

pub spec fn Stock.pieces(self) -> Int { @holdings.sum(holding => holding.quantity) + @without_cost }

spec fn pieces_since(receipts: [Receipt], day: Date) -> Int {
  receipts.sum(receipt => if day <= receipt.date { receipt.quantity } else { 0 })
}

// The months from that of `day` to December of `year`, counting both.
spec fn months_since(day: Date, year: Year) -> Int { 12 * (year + 1 - day.year) - (day.month - 1) }

// `history` may be in any order, and may go on past the year, but must have no `faults.fault`.
pub fn at_year_end(history: [Movement], year: Year, usage_years: UsageYears) -> Stock {
  claim every holding in result.holdings { is_recorded(holding.receipt, history) }
  claim result.pieces() == quantity_through(history, year)
  claim if returns_match_issues(history) { result.pieces() == shuffling.pieces_left(history, year) }
  claim result.without_cost == max(result.pieces() - shuffling.received_through(history, year), 0)

  claim every day: Date {
    held_since(result.holdings, day) == min(result.pieces(), received_since(history, day, year))
  }

  claim every at in 1..result.holdings.size {
    result.holdings[at].receipt.date <= result.holdings[at - 1].receipt.date
  }

  claim if returns_match_issues(history) {
    result.used == gone_between(all_outflows(history), :usage, year - usage_years + 1, year)
  } by {
    usage_is_real(history, year - usage_years + 1, year)
  }

  // Usage is averaged over the months since the first receipt, up to `usage_years`.
  claim result.usage_months <= 12 * usage_years
  claim every movement in history {
    if movement.action is :receipt(_) {
      result.usage_months >= min(months_since(movement.date, year), 12 * usage_years)
    }
  }

  claim result.usage_months == 0 or any movement in history {
    movement.action is :receipt(_) and result.usage_months <= months_since(movement.date, year)
  }

  receipts = history.filter_map(movement => receipt_through(movement, year))
  quantity = quantity_through(history, year)
  used = history.sum(movement => use_between(movement, year - usage_years + 1, year))
  prove every day: Date {
    pieces_since(receipts, day) == received_since(history, day, year)
  } by {
    every_receipt_is_found(history, day, year)
  }

  prove every receipt in receipts { is_recorded(receipt, history) }
  oldest_first = receipts.sorted_by(receipt => (receipt.date, receipt.id))
  prove every day: Date {
    pieces_since(oldest_first, day) == received_since(history, day, year)
  }

  prove every receipt in oldest_first { is_recorded(receipt, history) }
  proof every_piece_is_received(history, year)
  prove oldest_first.sum(receipt => receipt.quantity) == shuffling.received_through(history, year)

  // A new part's usage isn't spread over the time before the firm first had it.
  months_stocked = if oldest_first.first() is some(first) {
    age_in_months(first.date, year) + 1
  } else {
    0
  }

  (holdings, without_cost) = newest_pieces(oldest_first, quantity)
  Stock { holdings, without_cost, used, usage_months: min(months_stocked, usage_years * 12) }
}

fn receipt_through(movement: Movement, year: Year) -> Receipt? {
  :receipt(cost) = movement.action else return none
  if movement.date.year > year { return none }
  Receipt { id: movement.id, date: movement.date, quantity: movement.quantity, cost }
}

pub fn quantity_through(history: [Movement], year: Int) -> Int {
  claim if returns_match_issues(history) { result == shuffling.pieces_left(history, year) } by {
    quantity_is_real(history, year)
  }

  history.sum(movement => gain_through(movement, year))
}

fn gain_through(movement: Movement, year: Int) -> Int {
  match movement.action {
    :receipt(_) => if movement.date.year <= year { movement.quantity } else { 0 }
    :issue | :scrap => if movement.date.year <= year { -movement.quantity } else { 0 }
    :issue_return(_, issued_on) => if issued_on.year <= year { movement.quantity } else { 0 }
    :count(difference) => if movement.date.year <= year { difference } else { 0 }
    :transfer(_) => 0
  }
}

// The year's differences, netted across the stores.
pub fn count_difference(history: [Movement], year: Year) -> Int {
  claim result == shuffling.net_difference(history, year)

  history.sum(count => if count.action is :count(difference) and count.date.year == year {
    difference
  } else {
    0
  })
}

fn use_between(movement: Movement, first: Int, last: Int) -> Int {
  match movement.action {
    :issue => if first <= movement.date.year <= last { movement.quantity } else { 0 }
    :issue_return(_, issued_on) => if first <= issued_on.year <= last {
      -movement.quantity
    } else {
      0
    }
    :receipt(_) | :transfer(_) | :scrap | :count(_) => 0
  }
}

// The oldest pieces leave first, so those that remain are the newest. Also returns how many
// pieces are beyond all of the receipts.
fn newest_pieces(oldest_first: [Receipt], quantity: Size) -> (List<Holding>, Size) {
  proved require every i in 0..oldest_first.size {
    every j in 0..i { oldest_first[j].date <= oldest_first[i].date }
  }

  claim result.0.sum(holding => holding.quantity) + result.1 == quantity
  claim result.1 == max(quantity - oldest_first.sum(receipt => receipt.quantity), 0)
  claim result.0.size <= oldest_first.size
  claim every at, holding in result.0 {
    holding.receipt == oldest_first[oldest_first.size - 1 - at]
  }

  claim every day: Date {
    held_since(result.0, day) == min(quantity, pieces_since(oldest_first, day))
  }

  var holdings = List<Holding>(), left = quantity
  for at, receipt in reverse oldest_first {
    // Each piece is either in a holding already, or still to be placed.
    invariant holdings.sum(holding => holding.quantity) == quantity - left
    invariant every day: Date {
      held_since(holdings, day) + min(left, pieces_since(oldest_first[..at], day))
        == min(quantity, pieces_since(oldest_first, day))
    }

    prove every day: Date {
      day <= receipt.date or pieces_since(oldest_first[..at], day) == 0
    }

    if left == 0 { break }
    taken = min(left, receipt.quantity)
    holdings.push(Holding { receipt, quantity: taken })
    left -= taken
  }

  (holdings, left)
}

// Counts the whole months from `date` to 31 December.
pub fn age_in_months(date: Date, year: Year) -> Size {
  require date.year <= year

  // That many months after `date`, it's December of `year`.
  claim date.year + (date.month - 1 + result) / 12 == year and (date.month - 1 + result) % 12 == 11

  (year - date.year) * 12 + 12 - date.month
}

pub fn Stock.quantity(self) -> Size {
  @holdings.sum(holding => Int(holding.quantity)) + @without_cost
}

// Returns how long the stock would last at its rate of usage, or none if that's forever. It's
// rounded down, so it reaches a band's threshold just when the exact figure does.
pub fn Stock.years_of_supply(self) -> YearsOfSupply? {
  claim (result is none) == (@used == 0)

  // At this rate the stock covers that many tenths of a year, and not one more.
  claim if result is some(years) {
    years.units * 12 * @used <= @pieces() * @usage_months * 10 < (years.units + 1) * 12 * @used
  }

  if @used == 0 { return none }
  YearsOfSupply.units(@quantity() * @usage_months * 10 / (@used * 12))
}

// A return only ever counts earlier here than it does on the shelves.
pub proof fn covers_what_is_on_hand(history: [Movement], year: Year) {
  require ledger.returns_follow_issues(history)

  claim balances.on_hand(history, year) <= quantity_through(history, year)
}

// No shuffling changes which pieces are left, their ages, or the usage. For what that covers, see
// `shuffling.transfers_and_reversed_issues_are_shuffling`.
pub proof fn ignores_shuffling(
  plain: [Movement],
  shuffled: [Movement],
  year: Year,
  usage_years: UsageYears,
) {
  require returns_match_issues(plain), returns_match_issues(shuffled)
  require differ_only_by_shuffling(plain, shuffled)

  claim if at_year_end(plain, year, usage_years) returns expected
      and at_year_end(shuffled, year, usage_years) returns found {
    found == expected
  }

  only_receipts_are_received(plain, year)
  only_receipts_are_received(shuffled, year)
  usage_is_real(plain, year - usage_years + 1, year)
  usage_is_real(shuffled, year - usage_years + 1, year)
}
