// The lemma behind counts.stet's claims.
part of counts

// All that follows a store's last count of a day is for another store or a later day.
proof fn last_count_stands(history: [Movement], at: Int) {
  require is_in_turn(history), has_its_differences(history), 0 <= at < history.size

  spec count = history[at]
  claim if is_last_count_of_its_day(history, at) {
    held_on(history, count.store_id, count.date) == count.quantity
  }

  if is_last_count_of_its_day(history, at) {
    prove every later in history[at + 1..] {
      later.date > count.date or gain_of(count.store_id, later) == 0
    }
  }
}
