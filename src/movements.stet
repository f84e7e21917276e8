// Storekeepers record what comes in, goes out and moves between stores, and what they count.
import error
import format
import json { Json }
import sql { Row }
import time { Date }
import server/db { Page, Tx }
import server/http { Created, SignedIn }
import server/row
import server/row_ids { Id }
import server/verbs { Verbs }
import ./access { Bearer, Movements, Storekeeper }
import ./amounts { Cost, EnteredCost, Pieces, Quantity }
import ./balances { Balance }
import ./calendar { EnteredDate }
import ./catalog { Name, Paging, Part, Store }
import ./counts
import ./faults
import ./journal { Kind }
import ./ledger { Movement }

pub fn add_routes(edit router: http.Router<Bearer>) {
  // Each of these may read the part's whole history.
  router.with(http.Options { cpu: 5s }, group => {
    group.query("GET /parts/:id/movements", list_movements)
    group.query("GET /parts/:id/stock", show_stock)
    group.change("POST /parts/:id/receipts", add_receipt)
    group.change("POST /parts/:id/issues", add_issue)
    group.change("POST /parts/:id/returns", add_return)
    group.change("POST /parts/:id/transfers", add_transfer)
    group.change("POST /parts/:id/scrappings", add_scrapping)
    group.change("POST /parts/:id/counts", add_count)
    group.change("POST /movements/:id/cancel", cancel)
  })
}

// What every kind of movement has. Only the limits of the quantity differ.
data Basics<Q> { date: EnteredDate, store_id: Int, quantity: Q, reference: Name? = none }

Basics<Q: Json> is Json

type Moved = Basics<Quantity>
type Counted = Basics<Pieces>

data NewReceipt is Json { basics: format.Flat<Moved>, cost: EnteredCost }
data NewReturn is Json { basics: format.Flat<Moved>, issue_id: Int }
data NewTransfer is Json { basics: format.Flat<Moved>, to_store_id: Int }

// A movement of any kind that's about to be recorded.
data Draft<Q> {
  kind: Kind,
  basics: Basics<Q>,
  cost: Cost? = none,
  to_store_id: Int? = none,
  issue_id: Int? = none,
}

data Entry is Json, Row {
  id: Id<Movements>,
  part_id: Int,
  kind: Kind,
  date: Date,
  store_id: Int,
  quantity: Pieces,
  cost: Cost?,
  to_store_id: Int?,
  issue_id: Int?,
  reference: Text?,
  recorded_by: Int,
  recorded_at: Moment,
  canceled_by: Int?,
  canceled_at: Moment?,
}

// Only a count that isn't canceled has a difference.
data EntryView is Json { entry: format.Flat<Entry>, difference: Int? }

fn Entry.view(self, history: [Movement]) -> EntryView {
  EntryView { entry: format.Flat(self), difference: counts.difference_of(history, @id.value) }
}

fn add_receipt(keeper: Storekeeper, edit tx: Tx, id: Int, new: NewReceipt) -> Created<EntryView> {
  draft = Draft { kind: :receipt, basics: new.basics.value, cost: new.cost.value }
  record(keeper, edit tx, id, draft)
}

fn add_issue(keeper: Storekeeper, edit tx: Tx, id: Int, new: Moved) -> Created<EntryView> {
  record(keeper, edit tx, id, Draft { kind: :issue, basics: new })
}

fn add_return(keeper: Storekeeper, edit tx: Tx, id: Int, new: NewReturn) -> Created<EntryView> {
  draft = Draft { kind: :issue_return, basics: new.basics.value, issue_id: new.issue_id }
  record(keeper, edit tx, id, draft)
}

fn add_transfer(keeper: Storekeeper, edit tx: Tx, id: Int, new: NewTransfer) -> Created<EntryView> {
  draft = Draft { kind: :transfer, basics: new.basics.value, to_store_id: new.to_store_id }
  record(keeper, edit tx, id, draft)
}

fn add_scrapping(keeper: Storekeeper, edit tx: Tx, id: Int, new: Moved) -> Created<EntryView> {
  record(keeper, edit tx, id, Draft { kind: :scrap, basics: new })
}

fn add_count(keeper: Storekeeper, edit tx: Tx, id: Int, new: Counted) -> Created<EntryView> {
  record(keeper, edit tx, id, Draft { kind: :count, basics: new })
}

fn record<Q: sql.Hole>(
  keeper: Storekeeper,
  edit tx: Tx,
  part_id: Int,
  new: Draft<Q>,
) -> Created<EntryView> {
  claim if succeeds {
    after Tx.execute_one<Entry>(_, _) returned added {
      any journal.history(_, asked) returned history {
        asked == part_id and faults.fault(history) is none and every movement in history {
          if movement.id == added?.id.value { not counts.is_on_a_counted_day(history, movement) }
        }
      }
    }
  }

  check_fields(edit tx, part_id, new)
  books = access.lock_books(edit tx)
  books.refuse_if_closed(new.basics.date.year)
  entry = row.required(tx.execute_one<Entry>("""
    insert into {access.movements_to_change(keeper, books)}
      (part_id, kind, date, store_id, quantity, cost, to_store_id, issue_id, reference, recorded_by)
    values ({part_id}, {new.kind}, {new.basics.date}, {new.basics.store_id}, {new.basics.quantity},
      {new.cost}, {new.to_store_id}, {new.issue_id}, {new.basics.reference}, {keeper.account_id})
    returning *
    """))

  // A refusal rolls the insert back.
  changed = journal.history(edit tx, part_id)
  refuse_if_day_is_counted(changed, entry.id.value)
  refuse_if_impossible(changed)
  Created(entry.view(changed))
}

fn check_fields<Q>(edit tx: Tx, part_id: Int, new: Draft<Q>) {
  _ = catalog.find_part(edit tx, part_id)
  if new.basics.date > calendar.today() { fail bad_field("date", "is in the future") }
  if tx.find<Store>(access.stores(), new.basics.store_id) is none {
    fail bad_field("store_id", "isn't a store")
  }

  if new.to_store_id is some(to_store_id)
      and (to_store_id == new.basics.store_id
        or tx.find<Store>(access.stores(), to_store_id) is none) {
    fail bad_field("to_store_id", "isn't another store")
  }

  if new.issue_id is some(issue_id)
      and tx.find<Entry>(
        access.movements().where("part_id = {part_id} and kind = 'issue'"),
        issue_id,
      ) is none {
    fail bad_field("issue_id", "isn't an issue of this part")
  }
}

fn bad_field(field: Literal, problem: Literal) -> error.Error {
  error.with_field(error.bad_request("{field} {problem}"), field)
}

// A mistake stays in the list of movements, marked as canceled, and no longer counts.
fn cancel(keeper: Storekeeper, edit tx: Tx, id: Int) -> Entry {
  claim if succeeds {
    after Tx.execute_one<Entry>(_, _) returned some(canceled) {
      any journal.history(_, asked) returned history {
        asked == canceled.part_id and faults.fault(history) is none
      }
    }
  }

  books = access.lock_books(edit tx)
  entry = tx.execute_one<Entry>("""
    update {access.movements_to_change(keeper, books)}
    set canceled_by = {keeper.account_id}, canceled_at = now()
    where id = {id} and canceled_at is null returning *
    """)
    else return error.found(tx.find<Entry>(access.movements(), id))

  // A refusal rolls the update back.
  books.refuse_if_closed(entry.date.year)
  refuse_if_impossible(journal.history(edit tx, entry.part_id))
  entry
}

fn refuse_if_day_is_counted(history: [Movement], new_id: Int) {
  if history.any(new => new.id == new_id and counts.is_on_a_counted_day(history, new)) {
    fail error.conflict(
      "that day is already counted, so cancel the count, record this, and count again",
      code: "day_counted",
    )
  }
}

fn refuse_if_impossible(history: [Movement]) {
  fault = faults.fault(history) else return
  fail match fault {
    :overdrawn(store_id, date) => error.conflict(
      "store {store_id} would hold less than nothing on {date.day}.{date.month}.{date.year}",
      code: "overdrawn",
    )
    :unknown_issue(issue_id) =>
      error.conflict("issue {issue_id} can't be both canceled and returned", code: "issue_canceled")
    :returned_before_issue(issue_id) =>
      error.conflict("the return is dated before issue {issue_id}", code: "returned_before_issue")
    :returned_too_many(issue_id) =>
      error.conflict("that's more than is still out on issue {issue_id}", code: "returned_too_many")
    :never_received =>
      error.conflict("a count can't come before the part's first receipt", code: "never_received")
  }
}

fn list_movements(_: SignedIn<Bearer>, edit tx: Tx, id: Int, paging: Paging) -> Page<EntryView> {
  _ = catalog.find_part(edit tx, id)
  page = tx.page<Entry>(access.movements().where("part_id = {id}"), "id", paging.page())
  has_count = page.items.any(entry => entry.kind is :count)
  history: List<Movement> = if has_count { journal.history(edit tx, id) } else { [] }
  Page { items: page.items.map(entry => entry.view(history)), next: page.next }
}

data PartStock is Json { part: Part, quantity: Int, stores: List<Balance> }

fn show_stock(_: SignedIn<Bearer>, edit tx: Tx, id: Int) -> PartStock {
  part = catalog.find_part(edit tx, id)
  stores = balances.by_store(journal.history(edit tx, id))
  PartStock { part, quantity: stores.sum(store => store.quantity), stores }
}
