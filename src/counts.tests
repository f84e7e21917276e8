import json
import keys
import server/scenarios { Reply, TestClient }
import ./balances { Balance }
import ./faults
import ./figures { Changes }
import ./firm {
  Firm, a, b, c, d, difference, e, f, figures_of, g, is_bad_field, is_conflict, record, test_keys,
  with_server,
}
import ./histories { History, day }

with scenarios
with Keys, keys.KeyChecks = test_keys()

fn differences(history: History) -> List<Int> {
  history.settled().filter_map(movement => {
    :count(difference) = movement.action else return none
    difference
  })
}

test "a count stands, and its difference follows what's recorded or canceled before it" {
  var history = History {}
  history.receive("2025-01-10", 10, 50)
  history.count("2025-12-31", 7)
  history.count("2025-12-31", 1, store_id: 2)
  expect differences(history) == [-3, 1]

  _ = history.add("2025-12-31", 2, :transfer(2))
  expect differences(history) == [-1, -1]
  expect balances.by_store(history.settled())
    == [Balance { store_id: 1, quantity: 7 }, Balance { store_id: 2, quantity: 1 }]
  expect balances.on_hand(history.settled(), 2025) == 8

  history.count("2025-06-30", 0, store_id: 2)
  history.count("2025-12-31", 9)
  expect differences(history) == [0, -1, -1, 2]
}

test "a count can't leave too few for what comes later, and makes up for its own day" {
  var history = History {}
  history.receive("2025-01-10", 10, 50)
  history.issue("2025-05-01", 11)
  history.count("2025-05-01", 3)
  history.issue("2025-06-01", 3)
  expect faults.fault(history.settled()) is none and differences(history) == [4]

  history.count("2025-05-01", 2)
  expect faults.fault(history.settled()) == :overdrawn(1, day("2025-06-01"))
}

// ## From the storekeeper's entry to the accountant's close

// The stores' ids.
const ulm = 1
const cologne = 2

// A to F each have ten pieces from 2017, D has ten more from 2024, G has none, and 2024 is closed.
fn stocked() -> Firm {
  office = Firm(["Ulm", "Köln"], ["A", "B", "C", "D", "E", "F"], firm.bands_by_age)
  expect firm.add_part(office.sam, "G") == g
  office.receive(d, "2024-06-01", 10, 2_000)
  office.close(2024, 62_000, 54_000, Changes { aging: 54_000 })
  office
}

fn Firm.count(self, part_id: Int, date: Str, quantity: Int, store_id: Int = ulm) -> Reply {
  body = json.object().put("date", date).put("store_id", store_id).put("quantity", quantity)
  @sam.post("/parts/{part_id}/counts", body.finish())
}

// The valued quantity, `on_hand`, `count_difference`, `uncounted` and `without_cost`.
fn pieces(line: Reply) -> List<Int> {
  ["appraisal.quantity", "on_hand", "count_difference", "uncounted", "without_cost"].map(
    name => line.int_at(name)
  )
}

fn Firm.in_the_wrong_store(self) {
  expect difference(@count(a, "2025-12-29", 4, cologne)) == 4
  expect pieces(@line(a)) == [14, 14, 4, 10, 4]
  expect figures_of(@line(a)) == (10_000, 9_000, Changes {})

  expect difference(@count(a, "2025-12-30", 6)) == -4
  expect pieces(@line(a)) == [10, 10, 0, 0, 0]
  expect figures_of(@line(a)) == (10_000, 9_000, Changes {})
  expect @sam.get("/parts/{a}/stock").json_at("stores")
    == `[{"store_id":1,"quantity":6},{"store_id":2,"quantity":4}]`
}

fn Firm.a_slip_turns_up(self) {
  expect difference(@count(b, "2025-12-31", 7)) == -3
  expect @line(b).int_at("appraisal.used") == 0
  expect figures_of(@line(b)) == (7_000, 6_300, Changes { scrapping: -2_700 })

  expect record(@sam, "{b}/issues", "2025-12-20", 2).status() == 201
  expect @sam.get("/parts/{b}/movements").int_at("items.1.difference") == -1
  expect pieces(@line(b)) == [7, 7, -1, 0, 0] and @line(b).int_at("appraisal.used") == 2
  expect figures_of(@line(b)) == (7_000, 6_300, Changes { usage: -1_800, scrapping: -900 })
}

fn Firm.a_surplus_across_two_receipts(self) {
  expect record(@sam, "{d}/issues", "2025-03-01", 12).status() == 201
  expect difference(@count(d, "2025-12-31", 11)) == 3
  line = @line(d)
  expect line.int_at("appraisal.used") == 12 and line.int_at("appraisal.lots.size") == 2
  for at, (date, quantity) in [("2024-06-01", 10), ("2017-03-01", 1)] {
    expect line.text_at("appraisal.lots.{at}.receipt.date") == date
    expect line.int_at("appraisal.lots.{at}.quantity") == quantity
  }

  expect figures_of(line) == (3_000, 1_900, Changes { usage: -9_000, scrapping: 1_100, aging: 800 })
}

fn Firm.out_on_the_day(self) {
  issue_id = record(@sam, "{e}/issues", "2025-12-20", 4).int_at("id")
  expect difference(@count(e, "2025-12-31", 6)) == 0
  expect record(@sam, "{e}/returns", "2026-01-05", 4, ",\"issue_id\":{issue_id}").status() == 201
  expect @sam.get("/parts/{e}/movements").int_at("items.2.difference") == 0
  expect pieces(@line(e)) == [10, 6, 0, 0, 0]
  expect figures_of(@line(e)) == (10_000, 9_000, Changes {})
}

fn Firm.a_recount(self) {
  first = @count(f, "2025-05-01", 12)
  expect difference(first) == 2
  expect record(@sam, "{f}/issues", "2025-06-01", 12).status() == 201
  expect is_conflict(@sam.post("/movements/{first.int_at("id")}/cancel", ""), "overdrawn")
  expect is_conflict(@count(f, "2025-05-01", 11), "overdrawn")
  expect difference(@count(f, "2025-05-01", 13)) == 1
  expect pieces(@line(f)) == [1, 1, 3, 0, 0]
  expect figures_of(@line(f)) == (1_000, 900, Changes { usage: -9_000, scrapping: 900 })
}

fn Firm.lost_and_found_after_the_close(self) {
  expect difference(@count(c, "2025-06-30", 0)) == -10
  expect pieces(@line(c)) == [0, 0, -10, 0, 0]
  expect figures_of(@line(c)) == (0, 0, Changes { scrapping: -9_000 })
  @close(2025, 31_000, 27_100, Changes { usage: -19_800, scrapping: -7_900, aging: 800 })

  expect record(@sam, "{c}/receipts", "2026-10-01", 5, `,"cost":6000`).status() == 201
  expect difference(@count(c, "2026-12-31", 15)) == 10
  expect figures_of(@line(c, 2026)) == (16_000, 9_000, Changes { scrapping: 9_000 })
  expect pieces(@line(c)) == [0, 0, -10, 0, 0]
  expect pieces(@line(a, 2026)) == [10, 10, 0, 10, 0]
  expect pieces(@line(a, 2024)) == [10, 10, 0, 10, 0]
}

fn Firm.refusals(self) {
  for (date, quantity, field) in [("2026-05-01", -1, "quantity"), ("2027-03-02", 1, "date")] {
    refused = @count(a, date, quantity)
    expect is_bad_field(refused, field)
  }

  expect record(@eva, "{a}/counts", "2026-05-01", 1).status() == 403
  expect is_conflict(@count(a, "2025-12-31", 1), "year_closed")
  count_id = @sam.get("/parts/{b}/movements").int_at("items.1.id")
  expect is_conflict(@sam.post("/movements/{count_id}/cancel", ""), "year_closed")

  expect is_conflict(@count(g, "2026-05-01", 1), "never_received")
  receipt_id = record(@sam, "{g}/receipts", "2026-05-01", 1, `,"cost":1`).int_at("id")
  expect difference(@count(g, "2026-05-01", 1)) == 0
  expect is_conflict(@sam.post("/movements/{receipt_id}/cancel", ""), "never_received")
}

// Each case goes on from the last.
test "counts are valued and explained, before a close and after it" {
  with_server(() => {
    office = stocked()
    office.in_the_wrong_store()
    office.a_slip_turns_up()
    office.a_surplus_across_two_receipts()
    office.out_on_the_day()
    office.a_recount()
    office.lost_and_found_after_the_close()
    office.refusals()
  })
}

test "a closed line keeps its pieces without cost, whatever comes back later" {
  with_server(() => {
    office = stocked()
    issue_id = record(office.sam, "{a}/issues", "2025-12-20", 4).int_at("id")
    expect difference(office.count(a, "2025-12-31", 5, cologne)) == 5
    firm.close(office.ada, 2025)
    expect record(office.sam, "{a}/returns", "2026-01-05", 4, ",\"issue_id\":{issue_id}").status()
      == 201
    expect pieces(office.line(a)) == [11, 11, 5, 6, 1]
    expect pieces(office.line(a, 2026)) == [15, 15, 0, 15, 5]
  })
}

test "a surplus in a part's first year is aging, in the preview as after last year's close" {
  with_server(() => {
    office = stocked()
    firm.close(office.ada, 2025)
    policy = `{"max_percent_if_needed":0,"bands":[{"percent":50}]}`
    expect office.ada.put("/years/2027/policy", policy).status() == 200
    expect record(office.sam, "{g}/receipts", "2027-01-05", 10, `,"cost":100`).status() == 201
    expect record(office.sam, "{g}/issues", "2027-01-06", 4).status() == 201
    expect difference(office.count(g, "2027-01-07", 8)) == 2

    // A part that had a line, though with no pieces, is explained as usual.
    expect difference(office.count(a, "2026-12-31", 0)) == -10
    expect difference(office.count(a, "2027-01-07", 2)) == 2

    expect figures_of(office.line(g, 2027)) == (80, 40, Changes { aging: 40 })
    expect figures_of(office.line(a, 2027)) == (2_000, 1_000, Changes { scrapping: 1_000 })
    preview = office.ada.get("/years/2027/parts").body
    firm.close(office.ada, 2026)
    expect office.ada.get("/years/2027/parts").body == preview
  })
}
