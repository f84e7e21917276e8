// Values parts at a year end, from what's saved about them.
import error
import json { Json }
import sql { Row }
import time { Year }
import server/db { Tx }
import ./access { Accountant, LockedBooks, Parts }
import ./amounts { Cost }
import ./appraisal { Appraisal }
import ./balances
import ./bands { Policy }
import ./catalog { Part }
import ./explanation
import ./figures { Figures }
import ./journal
import ./ledger { Movement }
import ./machines
import ./scrap_values
import ./stock

pub data Line is Json {
  part: Part,
  figures: Figures,
  on_hand: Int,
  scrap_value: Cost,
  count_difference: Int,
  uncounted: Int,
  without_cost: Int,
  appraisal: Appraisal,
}

// The numbers of pieces aren't saved with a closed year, since neither its appraisal nor the
// movements that are dated up to its end can change.
fn Line.new(
  part: Part,
  history: [Movement],
  year: Year,
  figures: Figures,
  take appraisal: Appraisal,
) -> Line {
  Line {
    part,
    figures,
    on_hand: balances.on_hand(history, year),
    scrap_value: appraisal.scrap_value,
    count_difference: stock.count_difference(history, year),
    uncounted: balances.uncounted(history, year),
    without_cost: appraisal.without_cost(),
    appraisal,
  }
}

// A year has a line for each part that had been received by its end, even if none is left.
pub fn parts_of(year: Year) -> sql.Rows<Parts> {
  // With `exists`, Postgres scans the movements from the first part again for every batch.
  access.parts().where("""
    (select extract(year from min(receipt.date)) from {access.movements()} receipt
      where receipt.part_id = part.id and receipt.kind = 'receipt' and receipt.canceled_at is null)
    <= {year}
    """)
}

// The rule of `parts_of`, for a history that has already been read. The two have to agree, or a
// preview would change when last year is closed.
fn has_line(history: [Movement], year: Year) -> Bool {
  history.any(movement => movement.action is :receipt(_) and movement.date.year <= year)
}

data ClosedLine is Row {
  year: Year,
  part_id: Int,
  figures: Figures,
  appraisal: json.AsText<Appraisal>,
}

fn find_closed(
  accountant: Accountant,
  edit tx: Tx,
  year: Int,
  parts: [Part],
) -> Map<Int, ClosedLine> {
  ids = parts.map(part => part.id.value)

  // Without the range, Postgres reads all of a year's lines until it has analyzed them.
  rows = tx.all<ClosedLine>("""
    select * from {access.closed_lines(accountant)}
    where year = {year} and part_id between {ids.min()} and {ids.max()} and part_id = any({ids})
    """)
  Map.of(rows, row => (row.part_id, row))
}

// Returns the lines that a year was closed with.
pub fn closed(accountant: Accountant, edit tx: Tx, year: Year, parts: [Part]) -> List<Line> {
  found = find_closed(accountant, edit tx, year, parts)
  histories = journal.histories(edit tx, parts.map(part => part.id.value))
  parts.map(part => {
    saved = found.get(part.id.value) else panic("a closed year has a line for each of its parts")
    Line(part, histories[part.id.value], year, saved.figures, saved.appraisal.value)
  })
}

pub fn save(accountant: Accountant, edit tx: Tx, books: LockedBooks, year: Year, lines: [Line]) {
  rows = lines.map(line => ClosedLine {
    year,
    part_id: line.part.id.value,
    figures: line.figures,
    appraisal: json.AsText(line.appraisal),
  })

  _ = tx.insert_all(access.closed_lines_to_add(accountant, books), rows)
}

// Where a year's `last_reduction` comes from. years.start_of chooses.
pub type Start = zero | last_close | last_proposal(last_policy: Policy)

// What a year is proposed by.
pub data Basis { policy: Policy, start: Start }

// Some parts' movements and scrap values, which serve for any open year.
data Batch { histories: Map<Int, List<Movement>>, scrap_values: Map<Int, Cost> }

fn Batch.appraise(
  self,
  edit tx: Tx,
  year: Year,
  policy: Policy,
  ids: [Int],
) -> Map<Int, Appraisal> {
  needs = machines.needed_after(edit tx, year, ids)
  Map.of(ids, id => {
    needed = needs.get(id) else 0
    scrap_value = @scrap_values.get(id) else 0
    (id, appraisal.appraise(@histories[id], year, policy, needed, scrap_value))
  })
}

pub fn propose(
  accountant: Accountant,
  edit tx: Tx,
  year: Year,
  basis: Basis,
  parts: [Part],
) -> List<Line> {
  ids = parts.map(part => part.id.value)
  batch = Batch {
    histories: journal.histories(edit tx, ids),
    scrap_values: scrap_values.of_parts(accountant, edit tx, ids),
  }

  last_year: Map<Int, Appraisal> = match basis.start {
    :zero => Map()
    :last_close => {
      lines = find_closed(accountant, edit tx, year - 1, parts)
      Map.of_pairs(lines.map((id, line) => (id, line.appraisal.value)))
    }
    :last_proposal(last_policy) => {
      with_a_line = ids.filter(id => has_line(batch.histories[id], year - 1))
      batch.appraise(edit tx, year - 1, last_policy, with_a_line)
    }
  }

  var this_year = batch.appraise(edit tx, year, basis.policy, ids)
  parts.map(part => {
    id = part.id.value
    now = this_year.swap_remove(id) else panic("no part is listed twice")
    figures = explanation.explain(batch.histories[id], year, last_year.get(id), now)
    Line(part, batch.histories[id], year, figures, now)
  })
}

// Few enough that their histories fit in memory together.
const batch_size = 100

// Passes the proposed lines for all of the year's parts to `visit`, a batch at a time, and returns
// their total.
pub fn propose_all(
  accountant: Accountant,
  edit tx: Tx,
  year: Year,
  basis: Basis,
  visit: fn(edit Tx, [Line]) fails error.Error,
) -> Figures {
  // If Postgres overestimates a batch, it spends far longer compiling a statement than running it.
  _ = tx.one<Text>("select set_config('jit', 'off', true)")

  var total = Figures.zero(), after = 0
  loop {
    parts = tx.all<Part>(
      "select * from {parts_of(year)} where id > {after} order by id limit {batch_size}"
    )
    last = parts.last() else return total
    after = last.id.value
    lines = propose(accountant, edit tx, year, basis, parts)
    for line in lines { total = total.plus(line.figures) }
    visit(edit tx, lines)
  }
}
