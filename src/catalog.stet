// The parts that the firm stocks.
import error
import json { Json }
import sql { Row }
import server/db { Tx }
import server/http { Created }
import server/row_ids { Id }
import server/verbs { Verbs }
import ./access { Parts, Storekeeper }

pub fn add_routes(edit router: http.Router<Text>) { router.change("POST /parts", add_part) }

pub type Name = Text where 1 <= it.char_count() <= 200

data NewPart is Json { number: Name, name: Name }
pub data Part is Json, Row { id: Id<Parts>, number: Text, name: Text }

fn add_part(keeper: Storekeeper, edit tx: Tx, new: NewPart) -> Created<Part> {
  Created(
    tx.execute_one<Part>("""
      insert into {access.parts_to_change(keeper)} (number, name) values ({new.number}, {new.name})
      on conflict (number) do nothing returning *
      """)
      else fail error.conflict("another part has that number", code: "number_taken")
  )
}
