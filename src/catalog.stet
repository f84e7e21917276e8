// The parts that the firm stocks, and the stores that hold them.
import error
import json { Json }
import sql { Row }
import unicode
import server/db { Page, Tx }
import server/http { Created, SignedIn }
import server/owned
import server/row_ids { Id }
import server/verbs { Verbs }
import ./access { Bearer, Parts, Storekeeper, Stores }

pub fn add_routes(edit router: http.Router<Bearer>) {
  router.read("GET /parts", list_parts)
  router.change("POST /parts", add_part)
  router.change("PUT /parts/:id", rename_part)
  router.read("GET /stores", list_stores)
  router.change("POST /stores", add_store)
}

// Reads a list's `after` and `limit` from the query string.
pub type Paging = owned.Wanted<100>

pub type Name = Text where 1 <= it.char_count() <= 200

// A name that tells one part, store or machine from the others. One that's already saved may break
// these rules, so read that as a Text.
pub type Identifier = Visible
  where unicode.nfc(it) == it, "must be in Unicode's composed form (NFC)"

type Visible = Trimmed
  where not it.chars.any(c => unicode.is_default_ignorable(c)), "can't have an invisible character"

type Trimmed = Name where unicode.trim(it) == it, "can't begin or end with white space"

data NewPart is Json { number: Identifier, name: Name }
pub data Part is Json, Row { id: Id<Parts>, number: Text, name: Text }

fn add_part(keeper: Storekeeper, edit tx: Tx, new: NewPart) -> Created<Part> {
  Created(
    tx.execute_one<Part>("""
      insert into {access.parts_to_change(keeper)} (number, name) values ({new.number}, {new.name})
      on conflict (number) do nothing returning *
      """)
      else fail error.conflict("another part has that number", code: "number_taken")
  )
}

fn rename_part(keeper: Storekeeper, edit tx: Tx, id: Int, new: NewPart) -> Part {
  error.found(tx.execute_one<Part>("""
    update {access.parts_to_change(keeper)} set number = {new.number}, name = {new.name}
    where id = {id} returning *
    """))
}

data PartFilter is http.Query { number: Text? = none }

fn list_parts(_: SignedIn<Bearer>, filter: PartFilter, paging: Paging) -> Page<Part> {
  var rows = access.parts()
  if filter.number is some(number) { rows = rows.where("number = {number}") }
  db.page<Part>(rows, "id", paging.page())
}

data NewStore is Json { name: Identifier }
pub data Store is Json, Row { id: Id<Stores>, name: Text }

fn add_store(keeper: Storekeeper, edit tx: Tx, new: NewStore) -> Created<Store> {
  Created(
    tx.execute_one<Store>("""
      insert into {access.stores_to_change(keeper)} (name) values ({new.name})
      on conflict (name) do nothing returning *
      """)
      else fail error.conflict("another store has that name", code: "name_taken")
  )
}

fn list_stores(_: SignedIn<Bearer>, paging: Paging) -> Page<Store> {
  db.page<Store>(access.stores(), "id", paging.page())
}

// Fails with 404 if there's no such part.
pub fn find_part(edit tx: Tx, id: Int) -> Part { error.found(tx.find<Part>(access.parts(), id)) }
