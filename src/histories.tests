// Builds the movements of one part, for tests of the rules.
import time { Date }
import ./ledger { Action, Cost, Movement, Quantity }

pub fn day(text: Str) -> Date { Date.parse(text) else panic("a test's dates are valid") }

pub data History { movements: List<Movement> = [] }

// Returns the new movement, so that an issue can be returned.
pub fn History.add(
  edit self,
  date: Str,
  quantity: Quantity,
  action: Action,
  store_id: Int = 1,
) -> Movement {
  movement = Movement { id: @movements.size + 1, date: day(date), store_id, quantity, action }
  @movements.push(movement)
  movement
}

pub fn History.receive(edit self, date: Str, quantity: Quantity, cost: Cost) {
  _ = @add(date, quantity, :receipt(cost))
}

pub fn History.issue(edit self, date: Str, quantity: Quantity) { _ = @add(date, quantity, :issue) }

pub fn History.scrap(edit self, date: Str, quantity: Quantity) { _ = @add(date, quantity, :scrap) }

pub fn History.give_back(edit self, date: Str, quantity: Quantity, issue: Movement) {
  _ = @add(date, quantity, :issue_return(issue.id, issue.date))
}

// Few days, stores and pieces, so that generated movements often meet.
const days: List<Text> = [
  "2021-06-15", "2023-12-31", "2024-01-01", "2024-12-31", "2025-01-01", "2025-07-01", "2025-12-31",
  "2026-01-05", "2026-12-31",
]

pub type DayIndex = Int where 0 <= it < 9
pub type Few = Int where 1 <= it <= 6
pub type StoreId = Int where 1 <= it <= 2
pub type Choice = receive(Cost) | issue | give_back(u8) | transfer | scrap
pub data Step { day: DayIndex, store_id: StoreId, quantity: Few, choice: Choice }

// Adds the step's movement, whether or not it's possible.
pub fn History.take_step(edit self, step: Step) {
  action: Action = match step.choice {
    :receive(cost) => :receipt(cost)
    :issue => :issue
    :transfer => :transfer(3 - step.store_id)
    :scrap => :scrap
    :give_back(which) => {
      issues = @movements.filter(movement => movement.action is :issue)
      if issues.is_empty() { return }
      issue = issues[Int(which) % issues.size]
      :issue_return(issue.id, issue.date)
    }
  }

  _ = @add(days[step.day], step.quantity, action, step.store_id)
}

// Returns a history of those steps that are possible.
pub fn possible_history(steps: [Step]) -> History {
  var history = History {}
  history.receive("2021-06-15", 7, 100)
  for step in steps { history.take_step_if_possible(step) }
  history
}

pub fn History.take_step_if_possible(edit self, step: Step) {
  size = @movements.size
  @take_step(step)
  if ledger.fault(@movements) is not none { @movements.truncate(size) }
}

// A part of an issue that comes back.
pub data Back { day: DayIndex, store_id: StoreId, quantity: Few }

pub type Shuffle =
  | transfer(day: DayIndex, store_id: StoreId, quantity: Few)
  | reversed_issue(day: DayIndex, store_id: StoreId, first: Back, second: Back?)

pub fn History.shuffle_if_possible(edit self, shuffle: Shuffle) {
  size = @movements.size
  match shuffle {
    :transfer(day, store_id, quantity) =>
      @take_step(Step { day, store_id, quantity, choice: :transfer })
    :reversed_issue(day, store_id, first, second) => {
      var backs: List<Back> = [first]
      if second is some(back) { backs.push(back) }
      issue = @add(days[day], backs.sum(back => Int(back.quantity)), :issue, store_id)
      for back in backs {
        _ = @add(
          days[max(day, back.day)],
          back.quantity,
          :issue_return(issue.id, issue.date),
          back.store_id,
        )
      }
    }
  }

  if ledger.fault(@movements) is not none { @movements.truncate(size) }
}
