// The lemmas behind balances.stet's claims.
part of balances

proof fn stores_add_up(history: [Movement], store_ids: [Int], last_day: Date) {
  require last_day.month == 12, last_day.day == 31
  require every movement in history { lists_each_store_once(store_ids, movement) }

  claim store_ids.sum(id => held_on(history, id, last_day))
    == history.sum(movement => if movement.date.year <= last_day.year {
      total_gain(movement)
    } else {
      0
    })

  if history.last() is some(last) {
    stores_add_up(history[..history.size - 1], store_ids, last_day)
    one_more_movement(history[..history.size - 1], last, store_ids, last_day)
    gains_add_up(last, store_ids)
  }
}

proof fn one_more_movement(earlier: [Movement], last: Movement, store_ids: [Int], date: Date) {
  claim store_ids.sum(id => held_on(earlier + [last], id, date))
    == store_ids.sum(id => held_on(earlier, id, date))
      + if last.date <= date { store_ids.sum(id => gain_of(id, last)) } else { 0 }

  if store_ids.size > 0 {
    one_more_movement(earlier, last, store_ids[..store_ids.size - 1], date)
  }
}

proof fn gains_add_up(movement: Movement, store_ids: [Int]) {
  spec here = store_ids.count(id => id == movement.store_id)
  claim store_ids.sum(id => gain_of(id, movement))
    == if movement.action is :transfer(to_store_id) {
      (store_ids.count(id => id == to_store_id) - here) * movement.quantity
    } else {
      here * total_gain(movement)
    }

  if store_ids.size > 0 { gains_add_up(movement, store_ids[..store_ids.size - 1]) }
}
