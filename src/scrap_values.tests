// A scrap value from the accountant's entry to the close. Each case goes on from the last.
import keys
import server/scenarios { Reply, TestClient }
import ./amounts { Euros }
import ./figures { Changes }
import ./firm { Firm, a, b, c, d, e, figures_of, is_bad_field, record, test_keys, with_server }

with scenarios
with Keys, keys.KeyChecks = test_keys()

// A to D each have ten pieces from 2017, C has ten more from 2024, E has three, and 2024 is closed.
fn stocked() -> Firm {
  office = Firm(["Ulm"], ["A", "B", "C", "D"], firm.bands_by_age)
  expect firm.add_part(office.sam, "E") == e
  office.receive(c, "2024-06-01", 10, 4_000)
  office.receive(e, "2017-03-01", 3, 1_000)
  office.close(2024, 45_000, 36_900, Changes { aging: 36_900 })
  office
}

fn put(person: TestClient, part_id: Int, amount: Str) -> Reply {
  person.put("/parts/{part_id}/scrap-value", "\{\"scrap_value\":{amount}}")
}

fn Firm.set(self, part_id: Int, amount: Euros) {
  reply = put(@ada, part_id, "{amount}")
  expect reply.status() == 200 and reply.body == "\{\"part_id\":{part_id},\"scrap_value\":{amount}}"
}

fn euros_at(line: Reply, path: Str) -> Euros { json.decode<Euros>(line.json_at(path)) }

// Returns a line that has to show this scrap value.
fn Firm.valued(self, part_id: Int, scrap_value: Euros, year: Int = 2025) -> Reply {
  line = @line(part_id, year)
  expect euros_at(line, "scrap_value") == scrap_value
  line
}

fn Firm.the_motor(self) {
  expect figures_of(@valued(a, scrap_value: 0)) == (10_000, 9_000, Changes {})
  @set(a, 250)
  expect figures_of(@valued(a, scrap_value: 250)) == (10_000, 7_500, Changes { recovery: -1_500 })
  expect euros_at(@line(a), "figures.value") == 2_500
  expect @line(a).int_at("appraisal.lots.0.percent") == 90
}

fn Firm.at_the_edge(self) {
  @set(b, 100)
  expect figures_of(@valued(b, scrap_value: 100)) == (10_000, 9_000, Changes {})
  @set(b, 100.01)
  expect figures_of(@valued(b, scrap_value: 100.01))
    == (10_000, 8_999.90, Changes { recovery: -0.10 })
  @set(b, 0)
  expect figures_of(@valued(b, scrap_value: 0)) == (10_000, 9_000, Changes {})
}

fn Firm.piece_by_piece(self) {
  @set(c, 150)
  expect euros_at(@line(c), "appraisal.lots.0.reduction") == 2_000
  expect euros_at(@line(c), "appraisal.lots.1.reduction") == 8_500
  expect figures_of(@valued(c, scrap_value: 150)) == (14_000, 10_500, Changes { aging: 1_500 })
}

fn Firm.with_a_need(self) {
  expect @eva.post("/machines", `{"serial":"A","customer":"C"}`).status() == 201
  expect @eva.put("/machines/1/needs/{d}", `{"quantity":4}`).status() == 200
  @set(d, 250)
  expect figures_of(@valued(d, scrap_value: 250)) == (10_000, 4_900, Changes { recovery: -4_100 })
  expect @line(d).int_at("appraisal.lots.0.needed_percent") == 10
}

fn Firm.cents(self) {
  expect record(@sam, "{e}/issues", "2025-05-01", 1).status() == 201
  @set(e, 50)
  expect figures_of(@valued(e, scrap_value: 50))
    == (666.67, 566.67, Changes { usage: -300, recovery: -33.33 })
  expect euros_at(@line(e), "figures.value") == 100
}

fn Firm.the_next_year(self) {
  proposed = @ada.get("/years/2025/parts").body
  @close(2025, 44_666.67, 32_466.67, Changes { usage: -300, aging: 1_500, recovery: -5_633.33 })
  @set(a, 200)
  expect record(@sam, "{a}/scrappings", "2026-03-01", 4).status() == 201
  expect figures_of(@valued(a, scrap_value: 200, year: 2026))
    == (6_000, 4_800, Changes { scrapping: -3_000, aging: 300 })
  expect euros_at(@line(a), "scrap_value") == 250 and euros_at(@line(a, 2024), "scrap_value") == 0
  expect @ada.get("/years/2025/parts").body == proposed
}

fn Firm.refusals(self) {
  for amount in ["-1", "0.001", "100000000.01", "null"] {
    refused = put(@ada, a, amount)
    expect is_bad_field(refused, "scrap_value")
  }

  expect @ada.put("/parts/{a}/scrap-value", `{}`).status() == 400
  expect put(@sam, a, "1").status() == 403 and put(@eva, a, "1").status() == 403
  expect put(@ada, 99, "1").status() == 404
  expect euros_at(@line(a, 2026), "scrap_value") == 200
}

test "scrap values are valued and explained, before a close and after it" {
  with_server(() => {
    office = stocked()
    office.the_motor()
    office.at_the_edge()
    office.piece_by_piece()
    office.with_a_need()
    office.cents()
    office.the_next_year()
    office.refusals()
  })
}

test "the largest scrap value leaves a part at its cost, and taking it away leaves no trace" {
  with_server(() => {
    office = stocked()
    before = office.line(a).body
    office.set(a, 100_000_000)
    expect figures_of(office.valued(a, scrap_value: 100_000_000))
      == (10_000, 0, Changes { recovery: -9_000 })
    office.set(a, 0)
    expect office.line(a).body == before
  })
}

test "a line keeps its scrap value even if no piece is left, or none has a cost" {
  with_server(() => {
    office = stocked()
    expect record(office.sam, "{a}/scrappings", "2025-03-01", 10).status() == 201
    expect record(office.sam, "{b}/counts", "2025-03-01", 12).status() == 201
    for id in [a, b] { office.set(id, 250) }
    firm.close(office.ada, 2025)
    for id in [a, b] { office.set(id, 0) }
    expect figures_of(office.valued(a, scrap_value: 250)) == (0, 0, Changes { scrapping: -9_000 })
    expect figures_of(office.valued(b, scrap_value: 250))
      == (10_000, 7_500, Changes { recovery: -1_500 })
  })
}

test "this year's preview starts from last year's proposal with the scrap value that's set now" {
  with_server(() => {
    office = stocked()
    firm.close(office.ada, 2025)
    office.set(a, 250)
    expect record(office.sam, "{a}/issues", "2027-01-05", 4).status() == 201
    expect figures_of(office.valued(a, scrap_value: 250, year: 2027))
      == (6_000, 4_500, Changes { usage: -3_000 })
    preview = office.ada.get("/years/2027/parts").body
    firm.close(office.ada, 2026)
    expect office.ada.get("/years/2027/parts").body == preview
  })
}

test "a scrap value may be set before the part's first receipt" {
  with_server(() => {
    office = stocked()
    id = firm.add_part(office.sam, "F")
    office.set(id, 60)
    expect record(office.sam, "{id}/receipts", "2025-03-01", 1, `,"cost":100`).status() == 201
    firm.close(office.ada, 2025)
    expect figures_of(office.valued(id, scrap_value: 60, year: 2026))
      == (100, 40, Changes { aging: 40 })
  })
}
