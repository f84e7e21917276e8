// The accountant notes what one piece of a part fetches from the scrap dealer.
import json { Json }
import sql { Row }
import server/db { Tx }
import server/http
import server/verbs { Verbs }
import ./access { Accountant, Bearer }
import ./amounts { Cost, EnteredCost }
import ./catalog

pub fn add_routes(edit router: http.Router<Bearer>) {
  router.change("PUT /parts/:id/scrap-value", set_scrap_value)
}

data NewScrapValue is Json { scrap_value: EnteredCost }
data ScrapValue is Json, Row { part_id: Int, scrap_value: Cost }

fn set_scrap_value(accountant: Accountant, edit tx: Tx, id: Int, new: NewScrapValue) -> ScrapValue {
  _ = catalog.find_part(edit tx, id)
  scrap_values = access.scrap_values_to_change(accountant, access.lock_books(edit tx))
  tx.execute("""
    insert into {scrap_values} (part_id, scrap_value, set_by)
    values ({id}, {new.scrap_value.value}, {accountant.account_id})
    on conflict (part_id) do update set scrap_value = excluded.scrap_value, set_by = excluded.set_by
    """)
  ScrapValue { part_id: id, scrap_value: new.scrap_value.value }
}

// Returns these parts' scrap values as they're set now. A part that never had one is left out.
pub fn of_parts(accountant: Accountant, edit tx: Tx, part_ids: [Int]) -> Map<Int, Cost> {
  rows = tx.all<ScrapValue>(
    "select * from {access.scrap_values(accountant)} where part_id = any({part_ids})"
  )
  Map.of(rows, row => (row.part_id, row.scrap_value))
}
