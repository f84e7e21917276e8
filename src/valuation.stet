// Values parts at a year end, from what's saved about them.
import json { Json }
import sql
import time { Year }
import server/db { Tx }
import ./access { Parts }
import ./appraisal { Appraisal }
import ./bands { Policy }
import ./catalog { Part }
import ./explanation
import ./figures { Figures }
import ./journal
import ./machines

pub data Line is Json { part: Part, figures: Figures, appraisal: Appraisal }

// A year has a line for each part that had been received by its end, even if none is left.
pub fn parts_of(year: Year) -> sql.Rows<Parts> {
  access.parts().where("""
    exists (select 1 from {access.movements()} receipt
      where receipt.part_id = part.id and receipt.kind = 'receipt' and receipt.canceled_at is null
        and extract(year from receipt.date) <= {year})
    """)
}

pub fn propose(edit tx: Tx, year: Year, policy: Policy, parts: [Part]) -> List<Line> {
  ids = parts.map(part => part.id.value)
  histories = journal.histories(edit tx, ids)
  needs = machines.needed_after(edit tx, year, ids)
  parts.map(part => {
    id = part.id.value
    now = appraisal.appraise(histories[id], year, policy, needs.get(id) else 0)
    Line { part, figures: explanation.explain(histories[id], year, none, now), appraisal: now }
  })
}

// Few enough that their histories fit in memory together.
const batch_size = 100

// Returns the total of the proposed lines for all of the year's parts.
pub fn propose_all(edit tx: Tx, year: Year, policy: Policy) -> Figures {
  var total = Figures.zero(), after = 0
  loop {
    parts = tx.all<Part>(
      "select * from {parts_of(year)} where id > {after} order by id limit {batch_size}"
    )
    last = parts.last() else return total
    after = last.id.value
    for line in propose(edit tx, year, policy, parts) { total = total.plus(line.figures) }
  }
}
