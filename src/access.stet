// Who is calling, and which tables they may change. A statement takes each table from one of these
// functions, and those that allow writing ask for the caller whose job it is.

import error
import json { Json }
import keys
import sql { Row }
import time { Year }
import server/auth
import server/db { Tx }
import server/http { SignedIn, Staff }
import server/row
import server/row_ids { Id }
import server/tables
import server/verbs

// ## Callers

// The jobs are kept apart, so no role includes another. The admin comes last because the library
// takes the highest number to be its `Staff`.
pub type Role = storekeeper | engineer | accountant | admin
pub Role is Json
pub Role is Row

// The first migration adds this account, which is an admin. Its only token is ADMIN_TOKEN.
const admin_id = 1

// The account that a request signed in to, and its token. ADMIN_TOKEN has no hash.
pub type Bearer { account_id: Int, token_hash: [u8; 32]? }

data TokenOwner is Row { id: Int, role: Role }

// The admin's token is a setting. Every other is stored, as its hash.
pub fn sign_in(request: http.SignInRequest, admin_token: keys.Key) -> auth.SignIn<Bearer> {
  proof = auth.verify_key("ADMIN_TOKEN", request.bearer(), admin_token) catch e {
    return auth.key_unavailable(e)
  }

  if proof is not none {
    return auth.by_proof_lookup_with_id(
      proof,
      _ => :found(Bearer { account_id: admin_id, token_hash: none }, Int(Role.admin)),
      owner_id,
    )
  }

  auth.by_hash_with_id(request.bearer(), hash => {
    owner = Accounts.whole().find_by_token<TokenOwner>("token_hash", hash) else return :unknown
    :found(Bearer { account_id: owner.id, token_hash: hash }, Int(owner.role))
  }, owner_id)
}

fn owner_id(bearer: Bearer) -> Text { "{bearer.account_id}" }

// Fails with 401 if the token has ended since the request signed in. Otherwise it can't end before
// this transaction does.
//
// A row lock wouldn't do, since a query can't take one, and overlapping requests could keep it
// shared forever.
fn hold_token(caller: SignedIn<Bearer>, edit tx: Tx) {
  hash = caller.id.token_hash else return
  id = caller.id.account_id
  _ = tx.one<Int>(
    "select 1 from pg_advisory_xact_lock_shared(hashtextextended(current_schema(), {id}))"
  )
  account = Accounts.readable(caller.owner())
  if tx.one<Int>("select id from {account} where token_hash = {hash}") is none {
    fail error.new(401, code: "token_ended")
  }
}

// Ends the account's token, once the requests that hold it are done. The transaction fails with 404
// if there's no such account.
pub fn set_token(admin: Admin, edit tx: Tx, id: Int, hash: [u8; 32]?) {
  if id == admin_id {
    fail error.conflict(
      "change ADMIN_TOKEN and restart to end this token",
      code: "token_is_a_setting",
    )
  }

  _ = tx.one<Int>("select 1 from pg_advisory_xact_lock(hashtextextended(current_schema(), {id}))")
  tx.must_change("update {accounts(admin)} set token_hash = {hash} where id = {id}")
}

// Returns the caller's account, or fails with 403 unless they have exactly this role.
fn account_in_role(caller: SignedIn<Bearer>, role: Role) -> Int {
  claim succeeds == (caller.role == Int(role))

  if caller.role != Int(role) { fail error.forbidden("this needs the role {role}") }
  caller.id.account_id
}

pub check Storekeeper { pub account_id: Int }

pub Storekeeper is verbs.Caller<Bearer> {
  checks = ["storekeeper"]
  fn admit(take by: SignedIn<Bearer>, _given: (), edit tx: Tx) -> Storekeeper {
    claim succeeds == (by.role == Int(Role.storekeeper) and hold_token returned _)

    hold_token(by, edit tx)
    Storekeeper { account_id: account_in_role(by, :storekeeper) }
  }
}

pub check Engineer { pub account_id: Int }

pub Engineer is verbs.Caller<Bearer> {
  checks = ["engineer"]
  fn admit(take by: SignedIn<Bearer>, _given: (), edit tx: Tx) -> Engineer {
    claim succeeds == (by.role == Int(Role.engineer) and hold_token returned _)

    hold_token(by, edit tx)
    Engineer { account_id: account_in_role(by, :engineer) }
  }
}

pub check Accountant { pub account_id: Int }

pub Accountant is verbs.Caller<Bearer> {
  checks = ["accountant"]
  fn admit(take by: SignedIn<Bearer>, _given: (), edit tx: Tx) -> Accountant {
    claim succeeds == (by.role == Int(Role.accountant) and hold_token returned _)

    hold_token(by, edit tx)
    Accountant { account_id: account_in_role(by, :accountant) }
  }
}

pub check Admin { staff: Staff<Bearer> }

pub Admin is verbs.Caller<Bearer> {
  checks = ["admin"]
  fn admit(take by: Staff<Bearer>, _given: (), edit tx: Tx) -> Admin {
    claim succeeds == (hold_token returned _)

    hold_token(http.caller_of_staff(by), edit tx)
    Admin { staff: by }
  }
}

// ## The books

type Books {}
Books is tables.Shared { name = "books" }

data BooksRow is Row { id: Int, closed_through: Year? }

// Every table that a valuation reads or saves needs this before it can be changed. So those writes
// take turns across all copies of the server, and what one has read is still true when it commits.
pub check LockedBooks { pub closed_through: Year? }

pub fn lock_books(edit tx: Tx) -> LockedBooks {
  books = row.required(tx.find_for_update<BooksRow>(Books.rows(), 1))
  LockedBooks { closed_through: books.closed_through }
}

pub fn closed_through(edit tx: Tx) -> Year? {
  row.required(tx.find<BooksRow>(Books.rows(), 1)).closed_through
}

pub fn close_books(_: Accountant, edit tx: Tx, _: LockedBooks, year: Year) {
  tx.must_change("update {Books.rows()} set closed_through = {year}")
}

pub fn LockedBooks.refuse_if_closed(self, year: Year) {
  claim fails == (@closed_through is some(closed) and year <= closed)

  if @closed_through is some(closed) and year <= closed {
    fail error.conflict("the books are closed through {closed}", code: "year_closed")
  }
}

// ## Tables

pub type Accounts {}

Accounts is tables.OfMember {
  name = "account"
  member_column = "id"
}

pub fn accounts(admin: Admin) -> sql.Writable<Accounts, sql.Everyone> {
  Accounts.whole().for_staff(admin.staff)
}

pub type Parts {}
Parts is tables.Shared { name = "part" }

pub Parts is row_ids.Table {
  Key = Int
  fn column() -> row_ids.Column { Parts.whole().ids_in("id") }
}

pub fn parts() -> sql.Rows<Parts> { Parts.rows().read_only() }
pub fn parts_to_change(_: Storekeeper) -> sql.Writable<Parts, sql.Everyone> { Parts.rows() }

pub type Stores {}
Stores is tables.Shared { name = "store" }

pub Stores is row_ids.Table {
  Key = Int
  fn column() -> row_ids.Column { Stores.whole().ids_in("id") }
}

pub fn stores() -> sql.Rows<Stores> { Stores.rows().read_only() }
pub fn stores_to_change(_: Storekeeper) -> sql.Writable<Stores, sql.Everyone> { Stores.rows() }

pub type Movements {}
Movements is tables.Shared { name = "movement" }

pub Movements is row_ids.Table {
  Key = Int
  fn column() -> row_ids.Column { Movements.whole().ids_in("id") }
}

pub fn movements() -> sql.Rows<Movements> { Movements.rows().read_only() }

pub fn movements_to_change(
  _: Storekeeper,
  _: LockedBooks,
) -> sql.Writable<Movements, sql.Everyone> {
  Movements.rows()
}

pub type Machines {}
Machines is tables.Shared { name = "machine" }

pub Machines is row_ids.Table {
  Key = Int
  fn column() -> row_ids.Column { Machines.whole().ids_in("id") }
}

pub fn machines() -> sql.Rows<Machines> { Machines.rows().read_only() }

pub fn machines_to_change(_: Engineer, _: LockedBooks) -> sql.Writable<Machines, sql.Everyone> {
  Machines.rows()
}

pub type Needs {}
Needs is tables.Shared { name = "need" }

pub fn needs() -> sql.Rows<Needs> { Needs.rows().read_only() }

pub fn needs_to_change(_: Engineer, _: LockedBooks) -> sql.Writable<Needs, sql.Everyone> {
  Needs.rows()
}

pub type Policies {}
Policies is tables.Shared { name = "policy" }

pub fn policies(_: Accountant) -> sql.Rows<Policies> { Policies.rows().read_only() }

pub fn policies_to_change(_: Accountant, _: LockedBooks) -> sql.Writable<Policies, sql.Everyone> {
  Policies.rows()
}

pub type ScrapValues {}
ScrapValues is tables.Shared { name = "scrap_value" }

pub fn scrap_values(_: Accountant) -> sql.Rows<ScrapValues> { ScrapValues.rows().read_only() }

pub fn scrap_values_to_change(
  _: Accountant,
  _: LockedBooks,
) -> sql.Writable<ScrapValues, sql.Everyone> {
  ScrapValues.rows()
}

pub type ClosedYears {}
ClosedYears is tables.Shared { name = "closed_year" }

pub fn closed_years(_: Accountant) -> sql.Rows<ClosedYears> { ClosedYears.rows().read_only() }

pub fn closed_years_to_add(
  _: Accountant,
  _: LockedBooks,
) -> sql.Writable<ClosedYears, sql.Everyone> {
  ClosedYears.rows()
}

pub type ClosedLines {}
ClosedLines is tables.Shared { name = "closed_line" }

pub fn closed_lines(_: Accountant) -> sql.Rows<ClosedLines> { ClosedLines.rows().read_only() }

pub fn closed_lines_to_add(
  _: Accountant,
  _: LockedBooks,
) -> sql.Writable<ClosedLines, sql.Everyone> {
  ClosedLines.rows()
}
