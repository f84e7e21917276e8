// A slow valuation that follows every single piece. It's written from README.md and NOTES.md, and
// mustn't call the code that it checks.
import ./bands { Policy }
import ./figures { Changes, Figures }
import ./ledger { Euros, Movement }

// `place` counts from the first piece that the firm ever received.
data Piece { place: Int, receipt: Movement, percent: Int }

pub type Valued {
  year: Int,
  gone: List<Movement>,  // What took each piece that has left, by its place.
  in_stock: List<Piece>,
}

pub fn value(history: [Movement], year: Int, policy: Policy, needed: Int) -> Valued {
  var received = List<Movement>(), gone = List<Movement>()
  for movement in history.sorted_by(movement => (movement.date, movement.id)) {
    if movement.date.year > year { break }
    returns = history.filter(other => other.action == :issue_return(movement.id, movement.date))
    pieces = movement.quantity - returns.sum(other => Int(other.quantity))
    if movement.action is :receipt(_) { received.grow_by(pieces, movement) }
    if movement.action is :issue | :scrap { gone.grow_by(pieces, movement) }
  }

  used = gone.count(exit => exit.action is :issue and exit.date.year > year - policy.usage_years)
  var in_stock = List<Piece>()
  for place in gone.size..received.size {
    months_of_usage = min(age(received[0], year) + 1, 12 * policy.usage_years)
    reached = policy.bands.filter(band => {
      age(received[place], year) >= band.min_age_months
        and (received.size - gone.size) * months_of_usage * 10
          >= i128(band.min_years_of_supply.units) * 12 * used
    })

    var percent = reached.map(band => Int(band.percent)).max() else 0
    if place >= received.size - needed { percent = min(percent, policy.max_percent_if_needed) }
    in_stock.push(Piece { place, receipt: received[place], percent })
  }

  Valued { year, gone, in_stock }
}

// Counts both stores' shelves at the end of the year.
pub fn count_shelves(history: [Movement], year: Int) -> Int {
  var shelves = Map.of_pairs([(1, 0), (2, 0)])
  for movement in history.filter(movement => movement.date.year <= year) {
    comes_in = movement.action is :receipt(_) | :issue_return(_, _)
    shelves[movement.store_id] += movement.quantity * if comes_in { 1 } else { -1 }
    if movement.action is :transfer(to_store_id) { shelves[to_store_id] += movement.quantity }
  }

  shelves.values().sum()
}

fn age(receipt: Movement, year: Int) -> Int {
  (year * 12 + 12) - (receipt.date.year * 12 + receipt.date.month)
}

fn reduction(pieces: [Piece]) -> Euros {
  pieces.chunks_by(piece => piece.receipt.id).sum(lot => {
    :receipt(cost) = lot[0].receipt.action else panic("a piece comes from a receipt")
    cents =
      cost.units.mul_div(lot.sum(piece => piece.percent), 100 * lot[0].receipt.quantity, :half_up)
    Euros.units(cents else panic("a share of a cost fits"))
  })
}

fn changes(last: Valued, now: Valued) -> Changes {
  var found = Changes {}, kept = copy last.in_stock
  while kept.first() is some(piece) and piece.place < now.gone.size {
    // A piece that left in the closed year is only still here because of a return that's canceled.
    is_scrapped =
      now.gone[piece.place].action is :scrap and now.gone[piece.place].date.year > last.year
    change = reduction(kept[1..]) - reduction(kept)
    if is_scrapped { found.scrapping += change } else { found.usage += change }
    _ = kept.remove(0)
  }

  never_left = now.in_stock.filter(piece => piece.place >= last.gone.size)
  found.usage += reduction(now.in_stock) - reduction(never_left)
  difference = reduction(never_left) - reduction(kept)
  if difference > 0 { found.aging = difference } else { found.recovery = difference }
  found
}

// `last` is how the year before was valued when it was closed, if it was.
pub fn expect_figures(figures: Figures, last: Valued?, now: Valued) {
  closed = last else Valued { year: now.year - 1, gone: [], in_stock: [] }
  expect figures.cost == reduction(now.in_stock.map(piece => Piece { ..piece, percent: 100 }))
  expect figures.reduction == reduction(now.in_stock)
  expect figures.last_reduction == reduction(closed.in_stock)
  expect figures.changes == changes(closed, now)
}
