// The database keeps its own rules, even against a statement that no route would send.
import keys
import sql
import server/scenarios
import server/test_db
import ./amounts { Euros }
import ./firm { storekeeper, test_keys, with_server }
import ./histories
import ./main

with scenarios
with Keys, keys.KeyChecks = test_keys()

// Sends the statements in one transaction, and returns why it was refused.
fn refusal(statements: [sql.Statement]) -> Text? {
  with db.Pool = db.new_pool(), db.Db = test_db.of_scene() {
    db.transaction(tx => {
      for statement in statements { _ = tx.execute(statement) }
    }) catch e {
      return "{e.operator_message()}"
    }
  }

  none
}

fn breaks(rule: Str, statement: sql.Statement) -> Bool { together_break(rule, [statement]) }

fn together_break(rule: Str, statements: [sql.Statement]) -> Bool {
  refusal(statements) is some(reason) and reason.contains(rule)
}

test "a movement can't be edited or deleted" {
  with_server(() => {
    _ = firm.record(storekeeper(), "1/receipts", "2025-01-10", 10, `,"cost":100`)
    expect breaks(
      "movement_is_only_canceled",
      "update movement set date = '2026-01-10', canceled_at = now()",
    )
    expect breaks("movement_is_kept", "delete from movement")
    expect not breaks("movement_is_only_canceled", "update movement set canceled_at = now()")
    expect breaks("movement_is_only_canceled", "update movement set canceled_at = null")
  })
}

test "a closed year can't be edited, and has to add up" {
  with_server(() => {
    _ = firm.record(storekeeper(), "1/receipts", "2020-01-10", 10, `,"cost":100`)
    firm.close(firm.accountant(), 2025)
    expect breaks("closed_line_is_final", "update closed_line set aging = aging")
    expect breaks("closed_line_is_kept", "delete from closed_line")
    expect breaks("closed_year_is_final", "update closed_year set aging = 0")
    expect breaks(
      "within_cost",
      "insert into closed_line values (2025, 2, 'null', 1, 2, -1, 0, 0, 0, 2, 0)",
    )
    expect breaks(
      "explained",
      "insert into closed_line values (2025, 2, 'null', 1, 1, 0, 0, 0, 0, 0.99, 0)",
    )
    expect breaks(
      "year_starts_from_the_last",
      "insert into closed_year values (2026, 1, now(), 0, 0, 0, 0, 0, 0, 0, 0)",
    )
  })
}

test "canceling a movement can't hide who recorded it" {
  with_server(() => {
    _ = firm.record(storekeeper(), "1/receipts", "2025-01-10", 10, `,"cost":100`)
    rule = "cancel_keeps_the_record"
    expect breaks(rule, "update movement set canceled_at = now(), id = 9")
    expect breaks(rule, "update movement set canceled_at = now(), reference = 'other'")
    expect breaks(rule, "update movement set canceled_at = now(), recorded_by = 1")
    expect breaks(rule, "update movement set canceled_at = now(), recorded_at = '2025-01-10'")
  })
}

test "nothing can be added to a closed year or canceled in it, and it can't be reopened" {
  with_server(() => {
    sam = storekeeper()
    _ = firm.record(sam, "1/receipts", "2025-12-31", 10, `,"cost":100`)
    firm.close(firm.accountant(), 2025)
    expect firm.record(sam, "2/receipts", "2026-01-01", 10, `,"cost":100`).status() == 201

    for date in ["2019-01-01", "2025-12-31"] {
      expect breaks(
        "movement_is_in_an_open_year",
        """
          insert into movement (part_id, kind, date, store_id, quantity, cost, recorded_by)
          values (1, 'receipt', {histories.day(date)}, 1, 1, 1, 1)
          """,
      )
    }

    expect breaks(
      "cancel_is_in_an_open_year",
      "update movement set canceled_at = now() where id = 1",
    )
    expect breaks(
      "line_is_in_an_open_year",
      "insert into closed_line values (2025, 2, 'null', 0, 0, 0, 0, 0, 0, 0, 0)",
    )
    expect breaks("books_end_at_the_last_close", "update books set closed_through = null")
    expect breaks("books_end_at_the_last_close", "update books set closed_through = 2024")
    expect sam.post("/movements/2/cancel", "").status() == 200
    expect refusal(["truncate closed_line"]) is not none
  })
}

test "a line can't be slipped into a closed year while the books are open for a moment" {
  with_server(() => {
    _ = firm.record(storekeeper(), "1/receipts", "2020-01-10", 10, `,"cost":100`)
    firm.close(firm.accountant(), 2025)
    expect together_break("line_is_in_an_open_year", [
      "update books set closed_through = null",
      "insert into closed_line values (2025, 2, 'null', 5, 0, 5, 0, 0, 0, 0, 0)",
      "update books set closed_through = 2025",
    ])
  })
}

fn restore_books() -> sql.Statement {
  "insert into books values (1, 2025) on conflict (id) do update set closed_through = 2025"
}

// Each of these alters what was closed with 2025, or covers up for another.
fn tampering() -> List<sql.Statement> {
  [
    "update books set closed_through = null",
    "delete from books",
    "truncate books",
    restore_books(),
    "delete from closed_year",
    "insert into closed_line values (2025, 2, 'null', 5, 0, 5, 0, 0, 0, 0, 0)",
    "delete from closed_line",
    "insert into policy values (2025, 'null', 1)",
    "update policy set policy = 'null' where year = 2020",
    "update policy set year = 2027 where year = 2020",
    "update policy set year = 2025 where year = 2026",
    "delete from policy",
    "truncate policy",
  ]
}

fn closed_rows() -> List<List<Text?>> {
  test_db.rows("""
    select books::text from books
    union all select closed_year::text from closed_year
    union all select closed_line::text from closed_line
    union all select entry::text from policy entry where year <= 2025
    order by 1
    """)
}

test "no one or two of those statements change a closed year, even if the books are then put back" {
  with_server(() => {
    _ = firm.record(storekeeper(), "1/receipts", "2020-01-10", 10, `,"cost":100`)
    ada = firm.accountant()
    firm.close(ada, 2025)
    expect ada.put("/years/2026/policy", `{"max_percent_if_needed":0,"bands":[]}`).status() == 200
    closed = closed_rows()
    for first in tampering() {
      for second in tampering() {
        _ = refusal([first, second])
        expect closed_rows() == closed
        _ = refusal([first, second, restore_books()])
        expect closed_rows() == closed
      }
    }
  })
}

test "a year can't be closed with a line missing, or with totals that aren't its lines' sums" {
  with_server(() => {
    _ = firm.record(storekeeper(), "1/receipts", "2025-12-31", 10, `,"cost":100`)
    expect breaks("received_part_has_a_line", close_with_no_lines(2025))

    // Each total in turn is off by a cent. The fourth is last_reduction, which has its own rule.
    for wrong in 0..8 {
      rule = if wrong == 3 {
        "year_starts_from_the_last"
      } else {
        "totals_are_the_sum_of_the_lines"
      }

      expect together_break(rule, close_with_one_line(wrong))
    }

    expect refusal(close_with_one_line(none)) is none
  })
}

fn close_with_one_line(wrong_total: Int?) -> List<sql.Statement> {
  var totals: List<Euros> = [100, 80, 20, 0, 0, 0, 80, 0]
  if wrong_total is some(at) { totals[at] += 0.01 }
  [
    "insert into closed_line values (2025, 1, 'null', 100, 80, 20, 0, 0, 0, 80, 0)",
    """
      insert into closed_year values (2025, 1, now(), {totals[0]}, {totals[1]}, {totals[2]},
        {totals[3]}, {totals[4]}, {totals[5]}, {totals[6]}, {totals[7]})
      """,
    "update books set closed_through = 2025",
  ]
}

fn close_with_no_lines(year: Int) -> sql.Statement {
  """
    with shut as (update books set closed_through = greatest(closed_through, {year}))
    insert into closed_year values ({year}, 1, now(), 0, 0, 0, 0, 0, 0, 0, 0)
    """
}

test "even empty years are closed in order, and stay closed" {
  with_server(() => {
    firm.close(firm.accountant(), 2024)
    for year in [2023, 2026] {
      expect breaks("year_follows_the_last", close_with_no_lines(year))
    }

    expect breaks(
      "closed_year_is_kept",
      "with opened as (update books set closed_through = null) delete from closed_year",
    )
  })
}

test "an upgrade ends a second token that the first admin was given" {
  earlier_steps = Migrations.steps[..25]
  test_db.run(main.main, earlier_steps, inserts: ["update account set token_hash = 'old'"], () => {
    expect test_db.rows("select id from account where token_hash is not null").is_empty()
    expect breaks("first_admin_has_no_stored_token", "update account set token_hash = 'new'")
  })
}

test "only a count may be of no pieces" {
  with_server(() => {
    _ = storekeeper()
    for (kind, quantity, rule) in [
      ("issue", 0, "only_a_count_is_zero"),
      ("count", -1, "only_a_count_is_zero"),
      ("guess", 1, "known_kind"),
    ] {
      expect breaks(rule, """
        insert into movement (part_id, kind, date, store_id, quantity, recorded_by)
        values (1, {kind}, '2025-01-10', 1, {quantity}, 1)
        """)
    }
  })
}
