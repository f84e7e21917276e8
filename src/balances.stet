// What the stores hold of one part, by a history that's settled.
import json { Json }
import time { Date, Year }
import ./ledger { Movement }

part proofs/balances

pub spec fn gain_of(store_id: Int, movement: Movement) -> Int {
  here = if movement.store_id == store_id { movement.quantity } else { 0 }
  match movement.action {
    :receipt(_) | :issue_return(_, _) => here
    :issue | :scrap => -here
    :transfer(to_store_id) => if to_store_id == store_id { movement.quantity - here } else { -here }
    :count(difference) => if movement.store_id == store_id { difference } else { 0 }
  }
}

// What a store holds at the end of a day.
pub spec fn held_on(history: [Movement], store_id: Int, date: Date) -> Int {
  history.sum(movement => if movement.date <= date { gain_of(store_id, movement) } else { 0 })
}

pub spec fn held_after(history: [Movement], store_id: Int) -> Int {
  history.sum(movement => gain_of(store_id, movement))
}

// Adds a movement to what each store holds, by the store's id.
pub fn book(edit held: Map<Int, Int>, movement: Movement) {
  claim every store_id: Int {
    (held.get(store_id) else 0) == ((old held).get(store_id) else 0) + gain_of(store_id, movement)
  }

  held.get_or_insert(movement.store_id, 0) += match movement.action {
    :receipt(_) | :issue_return(_, _) => movement.quantity
    :issue | :transfer(_) | :scrap => -movement.quantity
    :count(difference) => difference
  }

  if movement.action is :transfer(to_store_id) {
    held.get_or_insert(to_store_id, 0) += movement.quantity
  }
}

pub data Balance is Json { store_id: Int, quantity: Int }

// Returns what's on the shelves after all of these movements, leaving out the empty stores.
pub fn by_store(history: [Movement]) -> List<Balance> {
  var held = Map<Int, Int>()
  for movement in history { book(edit held, movement) }
  held
    .filter_map((store_id, quantity) => if quantity == 0 {
      none
    } else {
      Balance { store_id, quantity }
    })
    .sorted_by(balance => balance.store_id)
}

// Returns what all stores together held at the end of the year. Unlike a valuation, this counts a
// return from its own date.
pub fn on_hand(history: [Movement], year: Year) -> Int {
  history.sum(movement => if movement.date.year <= year { total_gain(movement) } else { 0 })
}

fn total_gain(movement: Movement) -> Int {
  match movement.action {
    :receipt(_) | :issue_return(_, _) => movement.quantity
    :issue | :scrap => -movement.quantity
    :transfer(_) => 0
    :count(difference) => difference
  }
}

// Returns how much of `on_hand` is in stores that have no count dated in the year.
pub fn uncounted(history: [Movement], year: Year) -> Int {
  var held = Map<Int, Int>(), counted = Set<Int>()
  for movement in history {
    if movement.date.year <= year { book(edit held, movement) }
    if movement.date.year == year and movement.action is :count(_) {
      counted.add(movement.store_id)
    }
  }

  held.retain((store_id, _) => not counted.has(store_id))
  held.values().sum()
}

spec fn lists_each_store_once(store_ids: [Int], movement: Movement) -> Bool {
  store_ids.count(id => id == movement.store_id) == 1
    and if movement.action is :transfer(to_store_id) {
      store_ids.count(id => id == to_store_id) == 1
    }
}

// What's on hand is the sum of what each store held on 31 December.
pub proof fn on_hand_is_what_the_stores_held(
  history: [Movement],
  store_ids: [Int],
  last_day: Date,
) {
  require last_day.month == 12, last_day.day == 31
  require every movement in history { lists_each_store_once(store_ids, movement) }

  claim on_hand(history, last_day.year) == store_ids.sum(id => held_on(history, id, last_day))

  stores_add_up(history, store_ids, last_day)
}
