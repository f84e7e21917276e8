// Builds the movements of one part, for tests of the rules.
import time { Date }
import ./amounts { Cost, Euros, Pieces, Quantity }
import ./bands { Band, Percent, Policy }
import ./counts
import ./faults
import ./ledger { Action, Movement }
import ./stock

pub fn day(text: Str) -> Date { Date.parse(text) else panic("a test's dates are valid") }

pub data History { movements: List<Movement> = [] }

// Returns the new movement, so that an issue can be returned.
pub fn History.add(
  edit self,
  date: Str,
  quantity: Pieces,
  action: Action,
  store_id: Int = 1,
) -> Movement {
  id = (@movements.last()?.id else 0) + 1
  movement = Movement { id, date: day(date), store_id, quantity, action }
  @movements.push(movement)
  movement
}

pub fn History.receive(edit self, date: Str, quantity: Quantity, cost: Cost) {
  _ = @add(date, quantity, :receipt(cost))
}

pub fn History.issue(edit self, date: Str, quantity: Quantity) { _ = @add(date, quantity, :issue) }

pub fn History.scrap(edit self, date: Str, quantity: Quantity) { _ = @add(date, quantity, :scrap) }

pub fn History.give_back(edit self, date: Str, quantity: Quantity, issue: Movement) {
  _ = @add(date, quantity, :issue_return(issue.id, issue.date))
}

pub fn History.count(edit self, date: Str, quantity: Pieces, store_id: Int = 1) {
  _ = @add(date, quantity, :count(0), store_id)
}

// The movements as the journal would give them to the rules.
pub fn History.settled(self) -> List<Movement> { counts.settled(@movements) }

// Few days, stores and pieces, so that generated movements often meet.
const days: List<Text> = [
  "2021-06-15", "2023-12-31", "2024-01-01", "2024-12-31", "2025-01-01", "2025-07-01", "2025-12-31",
  "2026-01-05", "2026-12-31",
]

pub type DayIndex = Int where 0 <= it < 9
pub type Few = Int where 1 <= it <= 6
pub type StoreId = Int where 1 <= it <= 2
pub type Choice = receive(Cost) | issue | give_back(u8) | transfer | scrap
pub data Step { day: DayIndex, store_id: StoreId, quantity: Few, choice: Choice }

// Adds the step's movement, whether or not it's possible.
pub fn History.take_step(edit self, step: Step) {
  action: Action = match step.choice {
    :receive(cost) => :receipt(cost)
    :issue => :issue
    :transfer => :transfer(3 - step.store_id)
    :scrap => :scrap
    :give_back(which) => {
      issues = @movements.filter(movement => movement.action is :issue)
      if issues.is_empty() { return }
      issue = issues[Int(which) % issues.size]
      :issue_return(issue.id, issue.date)
    }
  }

  _ = @add(days[step.day], step.quantity, action, step.store_id)
}

// Returns a history of those steps that are possible.
pub fn possible_history(steps: [Step]) -> History {
  var history = History {}
  history.receive("2021-06-15", 7, 100)
  for step in steps { history.take_step_if_possible(step) }
  history
}

pub fn History.take_step_if_possible(edit self, step: Step) {
  size = @movements.size
  @take_step(step)
  if faults.fault(@movements) is not none { @movements.truncate(size) }
}

// A part of an issue that comes back.
pub data Back { day: DayIndex, store_id: StoreId, quantity: Few }

pub type Shuffle =
  | transfer(day: DayIndex, store_id: StoreId, quantity: Few)
  | reversed_issue(day: DayIndex, store_id: StoreId, first: Back, second: Back?)

pub fn History.shuffle_if_possible(edit self, shuffle: Shuffle) {
  size = @movements.size
  match shuffle {
    :transfer(day, store_id, quantity) =>
      @take_step(Step { day, store_id, quantity, choice: :transfer })
    :reversed_issue(day, store_id, first, second) => {
      var backs: List<Back> = [first]
      if second is some(back) { backs.push(back) }
      issue = @add(days[day], backs.sum(back => Int(back.quantity)), :issue, store_id)
      for back in backs {
        _ = @add(
          days[max(day, back.day)],
          back.quantity,
          :issue_return(issue.id, issue.date),
          back.store_id,
        )
      }
    }
  }

  if faults.fault(@movements) is not none { @movements.truncate(size) }
}

// Two receipts at costs that don't divide evenly, and issues whose returns straddle the ends of
// 2024 and 2025. So a generated entry often returns more, or cancels a return, after the issue's
// year.
pub fn with_straddling_returns() -> History {
  var history = History {}
  history.receive("2021-06-15", 13, 100.01)
  history.receive("2023-12-31", 11, 0.97)
  for (issued, back) in [("2024-12-31", "2025-01-01"), ("2025-12-31", "2026-01-05")] {
    history.give_back(back, 3, history.add(issued, 7, :issue))
  }

  history
}

pub type Counted = Int where 0 <= it <= 20
pub type Entry = record(Step) | cancel(u8) | count(DayIndex, StoreId, Counted)

// Makes the entry in `year` or later, whether or not it's possible. Returns the movement that it
// recorded or canceled, or none if there's none to cancel or no issue to return.
pub fn History.enter(edit self, entry: Entry, year: Int) -> Movement? {
  (size, first) = (@movements.size, days.count(text => day(text).year < year))
  match entry {
    :count(day, store_id, quantity) =>
      @add(days[first + day % (days.size - first)], quantity, :count(0), store_id)
    :record(step) => {
      @take_step(Step { ..step, day: first + step.day % (days.size - first) })
      @movements.get(size)
    }
    :cancel(which) => {
      open = @movements.filter(movement => movement.date.year >= year)
      if open.is_empty() { return none }
      canceled = open[Int(which) % open.size]
      @movements.retain(movement => movement != canceled)
      canceled
    }
  }
}

pub type Needed = Int where 0 <= it <= 15
pub type Digit = Int where 0 <= it <= 9
pub type ScrapValue = unset | cents(Digit) | euros(Digit) | any_amount(Cost)

// All that happens between one close and the next. A generated list of entries would mostly be too
// short for them to meet.
pub data Period {
  entries: [Entry; 12],
  needed: Needed,
  cap: Percent,
  usage_years: Few,
  drawn_scrap_value: ScrapValue,
}

// The pieces of `with_straddling_returns` cost about 9 cents and 8 euros, so this is often a part
// of what one of them cost.
pub fn Period.scrap_value(self) -> Cost {
  match @drawn_scrap_value {
    :unset => 0
    :cents(cents) => Euros.units(cents)
    :euros(euros) => Euros(euros)
    :any_amount(amount) => amount
  }
}

// Its bands are so narrow that a small error in an age or a supply changes the percentage.
pub fn Period.policy(self) -> Policy {
  by_age = List.filled_by(70, months => Band { min_age_months: months, percent: months })
  by_supply = List.filled_by(70, tenths => Band {
    min_age_months: 12,
    min_years_of_supply: stock.YearsOfSupply.units(tenths),
    percent: 31 + tenths,
  })

  Policy { bands: by_age + by_supply, max_percent_if_needed: @cap, usage_years: @usage_years }
}
