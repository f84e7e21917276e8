// The database keeps its own rules, even against a statement that no route would send.
import keys
import sql
import server/scenarios
import server/test_db
import ./firm { storekeeper, test_keys, with_server }

with scenarios
with Keys, keys.KeyChecks = test_keys()

fn breaks(rule: Str, statement: sql.Statement) -> Bool {
  with db.Pool = db.new_pool(), db.Db = test_db.of_scene() {
    _ = db.execute(statement) catch e { return e.operator_message().contains(rule) }
  }

  false
}

test "a movement can't be edited or deleted" {
  with_server(() => {
    _ = firm.record(storekeeper(), "1/receipts", "2025-01-10", 10, `,"cost":100`)
    expect breaks(
      "movement_is_only_canceled",
      "update movement set date = '2026-01-10', canceled_at = now()",
    )
    expect breaks("movement_is_kept", "delete from movement")
    expect not breaks("movement_is_only_canceled", "update movement set canceled_at = now()")
    expect breaks("movement_is_only_canceled", "update movement set canceled_at = null")
  })
}

test "a closed year can't be edited, and has to add up" {
  with_server(() => {
    _ = firm.record(storekeeper(), "1/receipts", "2020-01-10", 10, `,"cost":100`)
    firm.close(firm.accountant(), 2025)
    expect breaks("closed_line_is_final", "update closed_line set aging = aging")
    expect breaks("closed_line_is_kept", "delete from closed_line")
    expect breaks("closed_year_is_final", "update closed_year set aging = 0")
    expect breaks(
      "within_cost",
      "insert into closed_line values (2025, 2, 'null', 1, 2, -1, 0, 0, 0, 2, 0)",
    )
    expect breaks(
      "explained",
      "insert into closed_line values (2025, 2, 'null', 1, 1, 0, 0, 0, 0, 0.99, 0)",
    )
    expect breaks(
      "year_starts_from_the_last",
      "insert into closed_year values (2026, 1, now(), 0, 0, 0, 0, 0, 0, 0, 0)",
    )
  })
}
