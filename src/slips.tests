// Everyday slips, none of which may give a wrong figure without warning. Each case goes on from the
// last.
import json
import keys
import sql
import server/scenarios
import ./figures { Changes }
import ./firm {
  Firm, a, amounts, b, c, d, difference, hire, is_bad_field, is_conflict, record, test_keys,
  with_server,
}

with scenarios
with Keys, keys.KeyChecks = test_keys()

fn Firm.the_afternoons_delivery(self) {
  count = record(@sam, "{a}/counts", "2025-12-30", 10)
  expect is_conflict(record(@sam, "{a}/receipts", "2025-12-30", 10, `,"cost":10000`), "day_counted")
  expect @sam.get("/parts/{a}/movements").int_at("items.size") == 2

  @cancel(count)
  receipt = record(@sam, "{a}/receipts", "2025-12-30", 10, `,"cost":10000`)
  expect receipt.status() == 201
  expect difference(record(@sam, "{a}/counts", "2025-12-30", 20)) == 0
  expect amounts(@line(a)) == (20_000, 9_000, Changes {})

  @cancel(receipt)
  expect @sam.get("/parts/{a}/movements").int_at("items.3.difference") == 10
}

fn Firm.every_kind(self) {
  issue_id = record(@sam, "{b}/issues", "2025-12-20", 2).int_at("id")
  of_issue = ",\"issue_id\":{issue_id}"
  expect difference(record(@sam, "{b}/counts", "2025-12-31", 8)) == 0
  for refused in [
    record(@sam, "{b}/issues", "2025-12-31", 1_000),
    record(@sam, "{b}/scrappings", "2025-12-31", 1),
    record(@sam, "{b}/transfers", "2025-12-31", 1, `,"to_store_id":2`),
    record(@sam, "{b}/returns", "2025-12-31", 1, of_issue),
  ] {
    expect is_conflict(refused, "day_counted")
  }

  to_cologne = "\{\"date\":\"2025-12-31\",\"store_id\":2,\"quantity\":1{of_issue}}"
  expect @sam.post("/parts/{b}/returns", to_cologne).status() == 201
  expect record(@sam, "{b}/returns", "2025-12-30", 1, of_issue).status() == 201
  expect @sam.get("/parts/{b}/movements").int_at("items.2.difference") == -1
  expect difference(record(@sam, "{b}/counts", "2025-12-31", 9)) == 1
  expect @line(b).int_at("on_hand") == 10 and @line(b).int_at("appraisal.used") == 0
  expect amounts(@line(b)) == (10_000, 9_000, Changes {})
}

fn Firm.into_a_counted_store(self) {
  count = @sam.post("/parts/{c}/counts", `{"date":"2025-12-31","store_id":2,"quantity":0}`)
  expect difference(count) == 0
  for quantity in [10, 11] {
    transfer = record(@sam, "{c}/transfers", "2025-12-31", quantity, `,"to_store_id":2`)
    expect is_conflict(transfer, "day_counted")
  }

  expect record(@sam, "{c}/transfers", "2026-01-01", 10, `,"to_store_id":2`).status() == 201
}

fn Firm.the_retired_machine(self) {
  retired = `{"serial":"M-1","customer":"Muller","in_service_until":"2020-12-31"}`
  expect @eva.post("/machines", retired).status() == 201
  expect @eva.put("/machines/1/needs/{d}", `{"quantity":10}`).status() == 200

  corrected = @eva.put("/machines/1", `{"serial":"M-1","customer":"Müller"}`)
  expect amounts(@line(d)) == (10_000, 9_000, Changes {})
  expect corrected.status() == 200 and corrected.text_at("customer") == "Müller"
  expect corrected.text_at("in_service_until") == "2020-12-31"

  in_service = `{"serial":"M-1","customer":"Müller","in_service_until":null}`
  expect @eva.put("/machines/1", in_service).status() == 200
  expect amounts(@line(d)) == (10_000, 1_000, Changes { recovery: -8_000 })
}

fn Firm.a_thousands_point(self) {
  id = @sam.post("/parts", `{"number":"E","name":"E"}`).int_at("id")
  for cost in [`"12.500"`, "12.500", `"1.000"`, "1.0000"] {
    expect is_bad_field(record(@sam, "{id}/receipts", "2026-05-01", 1, ",\"cost\":{cost}"), "cost")
  }

  for (cost, saved) in [
    (`"12.50"`, "12.50"),
    ("12.5", "12.50"),
    (`"12500"`, "12500.00"),
    ("12500.00", "12500.00"),
  ] {
    receipt = record(@sam, "{id}/receipts", "2026-05-01", 1, ",\"cost\":{cost}")
    expect receipt.status() == 201 and receipt.json_at("cost") == saved
  }

  for body in [`{"scrap_value":"1.200"}`, `{"scrap_value":1.200}`] {
    expect is_bad_field(@ada.put("/parts/{id}/scrap-value", body), "scrap_value")
  }

  expect @ada.put("/parts/{id}/scrap-value", `{"scrap_value":1.20}`).status() == 200
}

fn Firm.names_that_look_alike(self) {
  expect @sam.post("/parts", `{"number":"P-100","name":"Pump"}`).status() == 201
  expect @sam.post("/parts", `{"number":"\u00d6-1","name":"Pump"}`).status() == 201
  for number in ["P-100\u{200b}", "\u{feff}P-100", "P-1\u{ad}00", "O\u{308}-1"] {
    body = json.object().put("number", number).put("name", "Pump").finish()
    expect is_bad_field(@sam.post("/parts", body), "number")
    expect is_bad_field(@sam.put("/parts/{a}", body), "number")
  }

  expect is_bad_field(@sam.post("/stores", `{"name":"Ko\u0308ln"}`), "name")
  machine = `{"serial":"M-1\u200b","customer":"C"}`
  expect is_bad_field(@eva.post("/machines", machine), "serial")
  expect is_bad_field(@eva.put("/machines/1", machine), "serial")
  expect @sam.post("/parts", `{"number":"F","name":"O\u0308lpumpe, Ko\u0308ln"}`).status() == 201
}

test "a slip is refused, or leaves the figures right" {
  with_server(() => {
    office = Firm.with_idle_parts(["Ulm", "Köln"])
    office.the_afternoons_delivery()
    office.every_kind()
    office.into_a_counted_store()
    office.the_retired_machine()
    office.a_thousands_point()
    office.names_that_look_alike()
  })
}

test "before the first close, this year's preview starts from last year's proposal, if it has bands" {
  with_server(() => {
    (sam, ada) = (firm.storekeeper(), hire("ada", "accountant"))
    expect record(sam, "{a}/receipts", "2017-03-01", 10, `,"cost":10000`).status() == 201
    expect record(sam, "{a}/issues", "2027-01-04", 2).status() == 201
    expect ada.put("/years/2027/policy", firm.band_for_idle_parts).status() == 200
    expect amounts(ada.get("/years/2027")) == (8_000, 7_200, Changes { aging: 7_200 })
    expect ada.get("/years/2027").json_at("figures.last_reduction") == "0.00"

    expect ada.put("/years/2025/policy", firm.band_for_idle_parts).status() == 200
    (totals, line) = (ada.get("/years/2027"), ada.get("/years/2027/parts/{a}"))
    for preview in [totals, line] {
      expect amounts(preview) == (8_000, 7_200, Changes { usage: -1_800 })
      expect preview.json_at("figures.last_reduction") == "9000.00"
    }

    // A year that has ended starts from zero, though the one before it has bands.
    expect ada.get("/years/2026").json_at("figures.last_reduction") == "0.00"
    firm.close(ada, 2026)
    expect amounts(ada.get("/years/2026")) == (10_000, 9_000, Changes { aging: 9_000 })
    expect ada.get("/years/2027").body == totals.body
    expect ada.get("/years/2027/parts/{a}").body == line.body
  })
}

// A's receipt on 2025-12-30 was recorded after that day's count, and its number begins with U+FEFF.
const saved_slips: Sql = """
  insert into store (name) values ('Ulm');
  insert into part (number, name) values ('\u{feff}A', 'A');
  insert into movement (part_id, kind, date, store_id, quantity, cost, recorded_by) values
    (1, 'receipt', '2017-03-01', 1, 10, 10000, 1),
    (1, 'count', '2025-12-30', 1, 10, null, 1),
    (1, 'receipt', '2025-12-30', 1, 10, 10000, 1)
  """

test "a slip that's already saved stays, counts and holds up no other entry" {
  firm.with_saved([saved_slips], () => {
    office = Firm([], [], firm.band_for_idle_parts)
    firm.close(office.ada, 2024)
    line = office.line(a)
    expect line.text_at("part.number") == "\u{feff}A" and line.int_at("count_difference") == -10
    expect amounts(line) == (10_000, 0, Changes { scrapping: -9_000 })

    issue = record(office.sam, "{a}/issues", "2026-02-01", 1)
    expect issue.status() == 201
    office.cancel(issue)
    expect difference(record(office.sam, "{a}/counts", "2025-12-30", 20)) == 10
    expect amounts(office.line(a)) == (20_000, 9_000, Changes {})
  })
}
