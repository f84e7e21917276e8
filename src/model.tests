// A slow valuation that follows every single piece. It's written from README.md and NOTES.md, and
// mustn't call the code that it checks.
import ./amounts { Euros }
import ./bands { Policy }
import ./figures { Changes, Figures }
import ./ledger { Movement }

// `place` counts from the first piece that the firm ever received.
data Piece { place: Int, receipt: Movement, percent: Int, scrap_value: Euros }

// A piece that's beyond all receipts has a place below zero, and isn't in `in_stock`.
pub type Valued {
  has_line: Bool,
  oldest: Int,            // The place of the oldest piece in stock.
  oldest_not_found: Int,  // The same, leaving out this year's surplus.
  scrapped: Set<Int>,     // The places of those that were scrapped or missed this year.
  in_stock: List<Piece>,
}

pub fn value(
  history: [Movement],
  year: Int,
  policy: Policy,
  needed: Int,
  scrap_value: Euros = 0,
) -> Valued {
  var received = List<Movement>(), gone = 0, used = 0, scrapped = Set<Int>()
  gone -= shelves_at_end(history, year - 1).all_differences
  for movement in history.sorted_by(movement => (movement.date, movement.id)) {
    if movement.date.year > year { break }
    returns = history.filter(other => other.action == :issue_return(movement.id, movement.date))
    pieces = movement.quantity - returns.sum(other => Int(other.quantity))
    if movement.action is :receipt(_) { received.grow_by(pieces, movement) }
    if movement.action is :issue and movement.date.year > year - policy.usage_years {
      used += pieces
    }

    if movement.action is :scrap and movement.date.year == year {
      for place in gone..gone + pieces { scrapped.add(place) }
    }

    if movement.action is :issue | :scrap { gone += pieces }
  }

  oldest = gone - shelves_at_end(history, year).difference
  for place in gone..max(gone, oldest) { scrapped.add(place) }

  var in_stock = List<Piece>()
  for place in max(oldest, 0)..received.size {
    months_of_usage = min(age(received[0], year) + 1, 12 * policy.usage_years)
    reached = policy.bands.filter(band => {
      age(received[place], year) >= band.min_age_months
        and (received.size - oldest) * months_of_usage * 10
          >= i128(band.min_years_of_supply.units) * 12 * used
    })

    var percent = reached.map(band => Int(band.percent)).max() else 0
    if place >= received.size - needed { percent = min(percent, policy.max_percent_if_needed) }
    in_stock.push(Piece { place, receipt: received[place], percent, scrap_value })
  }

  Valued {
    has_line: not received.is_empty(),
    oldest,
    oldest_not_found: max(gone, oldest),
    scrapped,
    in_stock,
  }
}

pub fn Valued.without_cost(self) -> Int { max(-@oldest, 0) }

// Both stores at the end of a year.
pub data Shelves {
  held: Map<Int, Int> = Map.of_pairs([(1, 0), (2, 0)]),
  counted: Set<Int> = Set(),  // The stores that were counted in that year.
  difference: Int = 0,        // That year's, netted.
  all_differences: Int = 0,
  was_overdrawn: Bool = false,
}

// Goes through the days, and ignores the differences that the movements carry.
pub fn shelves_at_end(history: [Movement], year: Int) -> Shelves {
  var shelves = Shelves {}
  in_order = history.sorted_by(movement => (movement.date, movement.id))
  for day in in_order.chunks_by(movement => movement.date) {
    if day[0].date.year > year { break }
    for movement in day.filter(movement => movement.action is not :count(_)) {
      comes_in = movement.action is :receipt(_) | :issue_return(_, _)
      shelves.held[movement.store_id] += movement.quantity * if comes_in { 1 } else { -1 }
      if movement.action is :transfer(to_store_id) {
        shelves.held[to_store_id] += movement.quantity
      }
    }

    for count in day.filter(movement => movement.action is :count(_)) {
      difference = count.quantity - shelves.held[count.store_id]
      shelves.held[count.store_id] = count.quantity
      shelves.all_differences += difference
      if count.date.year == year {
        shelves.difference += difference
        shelves.counted.add(count.store_id)
      }
    }

    if shelves.held.any((_, pieces) => pieces < 0) { shelves.was_overdrawn = true }
  }

  shelves
}

pub fn Shelves.on_hand(self) -> Int { @held.values().sum() }

pub fn Shelves.uncounted(self) -> Int {
  [1, 2].sum(store_id => if @counted.has(store_id) { 0 } else { @held[store_id] })
}

// Whether a new movement has to be refused as `day_counted`.
pub fn is_day_counted(history: [Movement], new: Movement) -> Bool {
  counted = history
    .filter(movement => movement.action is :count(_) and movement.date == new.date)
    .map(count => count.store_id)
  match new.action {
    :count(_) => false
    :transfer(to_store_id) => counted.has(new.store_id) or counted.has(to_store_id)
    :receipt(_) | :issue | :issue_return(_, _) | :scrap => counted.has(new.store_id)
  }
}

fn age(receipt: Movement, year: Int) -> Int {
  (year * 12 + 12) - (receipt.date.year * 12 + receipt.date.month)
}

fn reduction(pieces: [Piece]) -> Euros {
  pieces.chunks_by(piece => piece.receipt.id).sum(lot => {
    :receipt(cost) = lot[0].receipt.action else panic("a piece comes from a receipt")

    // These are the amounts for a whole receipt of such pieces, in hundredths of a cent.
    lost = lot.sum(piece => {
      by_policy = cost.units * (100 - piece.percent)
      as_scrap = piece.scrap_value.units * piece.receipt.quantity * 100
      worth = min(max(by_policy, as_scrap), cost.units * 100)
      cost.units * 100 - worth
    })

    cents = lost.mul_div(1, 100 * lot[0].receipt.quantity, :half_up)
    Euros.units(cents else panic("a share of a cost fits"))
  })
}

fn changes(last: Valued, now: Valued) -> Changes {
  var found = Changes {}, kept = copy last.in_stock
  while kept.first() is some(piece) and piece.place < now.oldest_not_found {
    // Any other was issued, this year or with a return that has since been canceled.
    is_scrapped = now.scrapped.has(piece.place)
    change = reduction(kept[1..]) - reduction(kept)
    if is_scrapped { found.scrapping += change } else { found.usage += change }
    _ = kept.remove(0)
  }

  not_found = now.in_stock.filter(piece => piece.place >= now.oldest_not_found)
  never_left = not_found.filter(piece => piece.place >= last.oldest)
  found.scrapping += reduction(now.in_stock) - reduction(not_found)
  found.usage += reduction(not_found) - reduction(never_left)
  difference = reduction(never_left) - reduction(kept)
  if difference > 0 { found.aging = difference } else { found.recovery = difference }
  found
}

// `last` is how the year before was valued when it was closed, if it was.
pub fn expect_figures(figures: Figures, last: Valued?, now: Valued) {
  expect figures.cost
    == reduction(now.in_stock.map(piece => Piece { ..piece, percent: 100, scrap_value: 0 }))
  expect figures.reduction == reduction(now.in_stock)
  if last is some(closed) and closed.has_line {
    expect figures.last_reduction == reduction(closed.in_stock)
    expect figures.changes == changes(closed, now)
  } else {
    expect figures.last_reduction == 0 and figures.changes == Changes { aging: figures.reduction }
  }
}
