// The lemmas behind faults.stet's claims.
part of faults

// The next run of a sorted history is the rest of one day's movements.
proof fn next_day(by_date: [Movement], done: Int, day: [Movement]) {
  require every i in 0..by_date.size {
    every j in 0..i { by_date[j].date <= by_date[i].date }
  }

  require 0 <= done < by_date.size, day == by_date[done..].chunks_by(movement => movement.date)[0]

  spec end = done + day.size
  claim done < end <= by_date.size and by_date[..end] == by_date[..done] + day
  claim by_date[done..].chunks_by(movement => movement.date)[1..]
    == by_date[end..].chunks_by(movement => movement.date)
  claim every movement in day { movement.date == day[0].date }
  claim every movement in by_date[..done] { movement.date <= day[0].date }
  claim every store_id: Int {
    held_on(by_date, store_id, day[0].date) == held_after(by_date[..end], store_id)
  }

  prove end == by_date.size or by_date[end].date != day[0].date
  prove every movement in by_date[end..] { movement.date > day[0].date }
  prove every movement in by_date[..end] { movement.date <= day[0].date }
  prove by_date == by_date[..end] + by_date[end..]
}

// A movement takes nothing from any other store, so a day's check can leave those out.
proof fn only_its_own_store_is_overdrawn(before: [Movement], day: [Movement], today: Date) {
  require is_never_overdrawn(before), every movement in before { movement.date <= today }
  require every movement in day {
    movement.date == today and held_after(before + day, movement.store_id) >= 0
  }

  claim is_never_overdrawn(before + day)

  prove every store_id: Int {
    every date: Date { held_on(before + day, store_id, date) >= 0 }
  } by {
    prove if date < today { held_on(day, store_id, date) == 0 }
  }
}
