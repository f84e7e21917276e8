// Engineers note the customers' machines, and which parts each one still needs.
import error
import json { Json }
import sql { Row }
import time { Date, Year }
import server/db { Page, Tx }
import server/http { Created, SignedIn }
import server/row
import server/row_ids { Id }
import server/verbs { Verbs }
import ./access { Bearer, Engineer, Machines }
import ./amounts { Quantity }
import ./calendar { EnteredDate }
import ./catalog { Identifier, Name, Paging }

pub fn add_routes(edit router: http.Router<Bearer>) {
  router.read("GET /machines", list_machines)
  router.change("POST /machines", add_machine)
  router.change("PUT /machines/:id", change_machine)
  router.read("GET /needs", list_needs)
  router.change("PUT /machines/:id/needs/:part_id", set_need)
  router.change("DELETE /machines/:id/needs/:part_id", remove_need)
}

data NewMachine is Json {
  serial: Identifier,
  customer: Name,
  in_service_until: EnteredDate??,  // This is none if it's left out, and some(none) if it's null.
}

data Machine is Json, Row {
  id: Id<Machines>,
  serial: Text,
  customer: Text,
  in_service_until: Date?,
}

fn add_machine(engineer: Engineer, edit tx: Tx, new: NewMachine) -> Created<Machine> {
  machines = access.machines_to_change(engineer, access.lock_books(edit tx))
  Created(
    tx.execute_one<Machine>("""
      insert into {machines} (serial, customer, in_service_until)
      values ({new.serial}, {new.customer}, {new.in_service_until else none})
      on conflict (serial) do nothing returning *
      """)
      else fail error.conflict("another machine has that serial", code: "serial_taken")
  )
}

fn change_machine(engineer: Engineer, edit tx: Tx, id: Int, new: NewMachine) -> Machine {
  machines = access.machines_to_change(engineer, access.lock_books(edit tx))
  saved = error.found(tx.find<Machine>(access.machines(), id))
  last_day: Date? = if new.in_service_until is some(sent) { sent } else { saved.in_service_until }
  row.required(tx.execute_one<Machine>("""
    update {machines}
    set serial = {new.serial}, customer = {new.customer}, in_service_until = {last_day}
    where id = {id} returning *
    """))
}

fn list_machines(_: SignedIn<Bearer>, paging: Paging) -> Page<Machine> {
  db.page<Machine>(access.machines(), "id", paging.page())
}

data NewNeed is Json { quantity: Quantity }
data Need is Json, Row { part_id: Int, machine_id: Int, quantity: Int, noted_by: Int }

fn set_need(engineer: Engineer, edit tx: Tx, id: Int, part_id: Int, new: NewNeed) -> Need {
  _ = error.found(tx.find<Machine>(access.machines(), id))
  _ = catalog.find_part(edit tx, part_id)
  needs = access.needs_to_change(engineer, access.lock_books(edit tx))
  row.required(tx.execute_one<Need>("""
    insert into {needs} (part_id, machine_id, quantity, noted_by)
    values ({part_id}, {id}, {new.quantity}, {engineer.account_id})
    on conflict (part_id, machine_id)
      do update set quantity = excluded.quantity, noted_by = excluded.noted_by
    returning *
    """))
}

fn remove_need(engineer: Engineer, edit tx: Tx, id: Int, part_id: Int) {
  needs = access.needs_to_change(engineer, access.lock_books(edit tx))
  tx.must_change("delete from {needs} where machine_id = {id} and part_id = {part_id}")
}

data NeedFilter is http.Query { part_id: Int? = none, machine_id: Int? = none }

fn list_needs(_: SignedIn<Bearer>, filter: NeedFilter, paging: Paging) -> Page<Need> {
  var rows = access.needs()
  if filter.part_id is some(id) { rows = rows.where("part_id = {id}") }
  if filter.machine_id is some(id) { rows = rows.where("machine_id = {id}") }
  db.page<Need>(rows, "part_id, machine_id", paging.page())
}

data Needed is Row { part_id: Int, quantity: Size }

// Returns how many of each of these parts are needed by machines that are still in service after
// the year's end. A part that none needs is left out.
pub fn needed_after(edit tx: Tx, year: Year, part_ids: [Int]) -> Map<Int, Size> {
  // With a join, Postgres may read every machine for each batch of parts.
  rows = tx.all<Needed>("""
    select part_id, sum(quantity) as quantity from {access.needs()}
    where part_id = any({part_ids})
      and (select in_service_until is null or extract(year from in_service_until) > {year}
        from {access.machines()} where machine.id = need.machine_id)
    group by part_id
    """)
  Map.of(rows, row => (row.part_id, row.quantity))
}
