// Reads the saved movements in the form that the rules take.
import json { Json }
import sql { Row }
import time { Date }
import server/db { Tx }
import ./access
import ./amounts { Cost, Pieces }
import ./counts
import ./ledger { Action, Movement }

pub type Kind = receipt | issue | issue_return | transfer | scrap | count
pub Kind is Json
pub Kind is Row

data Saved is Row {
  id: Int,
  part_id: Int,
  kind: Kind,
  date: Date,
  store_id: Int,
  quantity: Pieces,
  cost: Cost?,
  to_store_id: Int?,
  issue_id: Int?,
  issued_on: Date?,
}

fn Saved.action(self) -> Action? {
  match @kind {
    :receipt => :receipt(try @cost)
    :issue => :issue
    :issue_return => :issue_return(try @issue_id, try @issued_on)
    :transfer => :transfer(try @to_store_id)
    :scrap => :scrap
    :count => :count(0)  // `histories` settles the difference.
  }
}

// Returns each of these parts' movements, by the part's id, apart from any that were canceled.
pub fn histories(edit tx: Tx, part_ids: [Int]) -> Map<Int, List<Movement>> {
  rows = tx.all<Saved>("""
    select id, part_id, kind, date, store_id, quantity, cost, to_store_id, issue_id,
      (select issue.date from {access.movements()} issue where issue.id = entry.issue_id) as issued_on
    from {access.movements()} entry
    where part_id = any({part_ids}) and canceled_at is null
    order by part_id, id
    """)

  var found = Map.of(part_ids, id => (id, List<Movement>()))
  for row in rows {
    action = row.action() else panic("the table's checks give each kind its columns")
    found[row.part_id].push(Movement {
      id: row.id,
      date: row.date,
      store_id: row.store_id,
      quantity: row.quantity,
      action,
    })
  }

  for _, edit history in found { history = counts.settled(history) }
  found
}

pub fn history(edit tx: Tx, part_id: Int) -> List<Movement> {
  histories(edit tx, [part_id])[part_id]
}
