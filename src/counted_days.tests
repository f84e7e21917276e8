// A day that a store has counted takes no more movements there. Each case goes on from the last.
import keys
import sql
import server/scenarios
import ./figures { Changes }
import ./firm { Firm, a, b, c, difference, figures_of, is_conflict, record, test_keys, with_server }

with scenarios
with Keys, keys.KeyChecks = test_keys()

fn Firm.the_afternoons_delivery(self) {
  count = record(@sam, "{a}/counts", "2025-12-30", 10)
  expect is_conflict(record(@sam, "{a}/receipts", "2025-12-30", 10, `,"cost":10000`), "day_counted")
  expect @sam.get("/parts/{a}/movements").int_at("items.size") == 2

  @cancel(count)
  receipt = record(@sam, "{a}/receipts", "2025-12-30", 10, `,"cost":10000`)
  expect receipt.status() == 201
  expect difference(record(@sam, "{a}/counts", "2025-12-30", 20)) == 0
  expect figures_of(@line(a)) == (20_000, 9_000, Changes {})

  @cancel(receipt)
  expect @sam.get("/parts/{a}/movements").int_at("items.3.difference") == 10
}

fn Firm.every_kind(self) {
  issue_id = record(@sam, "{b}/issues", "2025-12-20", 2).int_at("id")
  of_issue = ",\"issue_id\":{issue_id}"
  expect difference(record(@sam, "{b}/counts", "2025-12-31", 8)) == 0
  for refused in [
    record(@sam, "{b}/issues", "2025-12-31", 1_000),
    record(@sam, "{b}/scrappings", "2025-12-31", 1),
    record(@sam, "{b}/transfers", "2025-12-31", 1, `,"to_store_id":2`),
    record(@sam, "{b}/returns", "2025-12-31", 1, of_issue),
  ] {
    expect is_conflict(refused, "day_counted")
  }

  to_cologne = "\{\"date\":\"2025-12-31\",\"store_id\":2,\"quantity\":1{of_issue}}"
  expect @sam.post("/parts/{b}/returns", to_cologne).status() == 201
  expect record(@sam, "{b}/returns", "2025-12-30", 1, of_issue).status() == 201
  expect @sam.get("/parts/{b}/movements").int_at("items.2.difference") == -1
  expect difference(record(@sam, "{b}/counts", "2025-12-31", 9)) == 1
  expect @line(b).int_at("on_hand") == 10 and @line(b).int_at("appraisal.used") == 0
  expect figures_of(@line(b)) == (10_000, 9_000, Changes {})
}

fn Firm.into_a_counted_store(self) {
  count = @sam.post("/parts/{c}/counts", `{"date":"2025-12-31","store_id":2,"quantity":0}`)
  expect difference(count) == 0
  for quantity in [10, 11] {
    transfer = record(@sam, "{c}/transfers", "2025-12-31", quantity, `,"to_store_id":2`)
    expect is_conflict(transfer, "day_counted")
  }

  expect record(@sam, "{c}/transfers", "2026-01-01", 10, `,"to_store_id":2`).status() == 201
}

test "a movement on a counted day is refused until the count is canceled" {
  with_server(() => {
    office = Firm.with_idle_parts(["Ulm", "Köln"])
    office.the_afternoons_delivery()
    office.every_kind()
    office.into_a_counted_store()
  })
}

// A's receipt on 2025-12-30 was recorded after that day's count, and its number begins with U+FEFF.
const receipt_after_count: Sql = """
  insert into store (name) values ('Ulm');
  insert into part (number, name) values ('\u{feff}A', 'A');
  insert into movement (part_id, kind, date, store_id, quantity, cost, recorded_by) values
    (1, 'receipt', '2017-03-01', 1, 10, 10000, 1),
    (1, 'count', '2025-12-30', 1, 10, null, 1),
    (1, 'receipt', '2025-12-30', 1, 10, 10000, 1)
  """

test "a movement that's already saved after its day's count stays, counts and holds up no other entry" {
  firm.with_saved([receipt_after_count], () => {
    office = Firm([], [], firm.band_for_idle_parts)
    firm.close(office.ada, 2024)
    line = office.line(a)
    expect line.text_at("part.number") == "\u{feff}A" and line.int_at("count_difference") == -10
    expect figures_of(line) == (10_000, 0, Changes { scrapping: -9_000 })

    issue = record(office.sam, "{a}/issues", "2026-02-01", 1)
    expect issue.status() == 201
    office.cancel(issue)
    expect difference(record(office.sam, "{a}/counts", "2025-12-30", 20)) == 10
    expect figures_of(office.line(a)) == (20_000, 9_000, Changes {})
  })
}
