// Helpers for the scenes, which run the real server beside an empty database. Their clock starts on
// 2027-03-01.
import json
import keys { FakeKeys }
import sql
import time
import server/db { Schema }
import server/scenarios { Reply, TestClient, as_user, checkpoint, move_clock }
import server/test_db
import ./amounts { Euros }
import ./database
import ./figures { Changes, Figures }
import ./main

const admin_token: Str = "the admin's token for tests"

// The test database accepts any client, so its password is empty.
pub fn test_keys() -> FakeKeys {
  FakeKeys.with_keys([("DATABASE_URL", "".bytes), ("ADMIN_TOKEN", admin_token.bytes)])
}

pub fn with_server(scene: fn()) { test_db.run(main.main, database.Migrations.steps, scene) }

// Starts with rows that an earlier version saved.
pub fn with_saved(inserts: [Sql], scene: fn()) {
  test_db.run(main.main, database.Migrations.steps, inserts: inserts, scene)
}

fn with_token(name: Str, token: Str) -> TestClient {
  as_user(name).with_header("authorization", "Bearer {token}")
}

pub fn admin() -> TestClient { with_token("admin", admin_token) }

pub fn hire(name: Str, role: Str) -> TestClient {
  body = json.object().put("name", name).put("role", role).finish()
  id = admin().post("/accounts", body).int_at("id")
  with_token(name, admin().post("/accounts/{id}/token", "").text_at("token"))
}

fn add_store(keeper: TestClient, name: Str) {
  expect keeper.post("/stores", json.object().put("name", name).finish()).status() == 201
}

// Returns the id of the new part, which has this as both its number and its name.
pub fn add_part(keeper: TestClient, name: Str) -> Int {
  added = keeper.post("/parts", json.object().put("number", name).put("name", name).finish())
  expect added.status() == 201
  added.int_at("id")
}

// A storekeeper, who has added stores 1 and 2, and parts 1 and 2.
pub fn storekeeper() -> TestClient {
  sam = hire("sam", "storekeeper")
  for name in ["Ulm", "Kiel"] { add_store(sam, name) }
  for name in ["Pump", "Shaft"] { _ = add_part(sam, name) }
  sam
}

// Posts to a path such as "1/issues", in store 1. `more` has any other fields, each after a comma.
pub fn record(keeper: TestClient, path: Str, date: Str, quantity: Int, more: Str = "") -> Reply {
  keeper.post(
    "/parts/{path}",
    "\{\"store_id\":1,\"date\":\"{date}\",\"quantity\":{quantity}{more}}",
  )
}

// An accountant, whose bands from 2020 on take 50% off a year-old piece that would last two years,
// and 80% off any that's five years old.
pub fn accountant() -> TestClient {
  ada = hire("ada", "accountant")
  reply = ada.put(
    "/years/2020/policy",
    """
      \{"max_percent_if_needed":10,"bands":[
        \{"min_age_months":12,"min_years_of_supply":2,"percent":50},
        \{"min_age_months":60,"percent":80}]}
      """,
  )
  expect reply.status() == 200
  ada
}

// Returns the body that approves the year's proposal as it stands.
pub fn approval(ada: TestClient, year: Int) -> Text {
  proposal = ada.get("/years/{year}")
  fields =
    ["cost", "reduction", "changes"].map(name => "\"{name}\":{proposal.json_at("figures.{name}")}")
  "\{{fields.join(",")}}"
}

pub fn close(ada: TestClient, year: Int) {
  expect ada.post("/years/{year}/close", approval(ada, year)).status() == 200
}

// A storekeeper and an accountant with just the store Ulm, and ten of P-100 from 2021 at 100 each.
// From 2024 on, the one band takes 50% off a year-old piece.
pub fn one_part_in_ulm() -> (TestClient, TestClient) {
  (sam, ada) = (hire("sam", "storekeeper"), hire("ada", "accountant"))
  add_store(sam, "Ulm")
  expect sam.post("/parts", `{"number":"P-100","name":"Pump"}`).status() == 201
  expect record(sam, "1/receipts", "2021-06-01", 10, `,"cost":1000`).status() == 201
  policy = `{"max_percent_if_needed":10,"bands":[{"min_age_months":12,"percent":50}]}`
  expect ada.put("/years/2024/policy", policy).status() == 200
  (sam, ada)
}

pub const bands_by_age: Str = `{"max_percent_if_needed":10,"bands":[{"min_age_months":12,"percent":50},{"min_age_months":60,"percent":90}]}`

pub const band_for_idle_parts: Str = `{"max_percent_if_needed":10,"bands":[{"min_age_months":60,"min_years_of_supply":5,"percent":90}]}`

// The ids of a Firm's parts, which are named A, B and so on.
pub const a = 1
pub const b = 2
pub const c = 3
pub const d = 4
pub const e = 5
pub const f = 6
pub const g = 7

// A storekeeper, an engineer and an accountant.
pub data Firm { sam: TestClient, eva: TestClient, ada: TestClient }

// Each of the parts has ten pieces from 2017 at 1,000 each, in the first store. The policy is in
// force from 2024 on, and no year is closed.
pub fn Firm.new(stores: [Str], parts: [Str], policy: Str) -> Firm {
  office = Firm {
    sam: hire("sam", "storekeeper"),
    eva: hire("eva", "engineer"),
    ada: hire("ada", "accountant"),
  }

  for name in stores { add_store(office.sam, name) }
  for name in parts {
    office.receive(add_part(office.sam, name), "2017-03-01", 10, 10_000)
  }

  expect office.ada.put("/years/2024/policy", policy).status() == 200
  office
}

// A to D have never been used, and 2024 is closed with 90% off each.
pub fn Firm.with_idle_parts(stores: [Str]) -> Firm {
  office = Firm(stores, ["A", "B", "C", "D"], band_for_idle_parts)
  office.close(2024, 40_000, 36_000, Changes { aging: 36_000 })
  office
}

pub fn Firm.receive(self, part_id: Int, date: Str, quantity: Int, cost: Int) {
  expect record(@sam, "{part_id}/receipts", date, quantity, ",\"cost\":{cost}").status() == 201
}

pub fn Firm.cancel(self, movement: Reply) {
  expect @sam.post("/movements/{movement.int_at("id")}/cancel", "").status() == 200
}

pub fn Firm.line(self, part_id: Int, year: Int = 2025) -> Reply {
  @ada.get("/years/{year}/parts/{part_id}")
}

// The year has to close with just these totals.
pub fn Firm.close(self, year: Int, cost: Euros, reduction: Euros, changes: Changes) {
  body = json.object().put("cost", cost).put("reduction", reduction).put("changes", changes)
  expect @ada.post("/years/{year}/close", body.finish()).status() == 200
  expect figures_of(@ada.get("/years/{year}")) == (cost, reduction, changes)
}

// The cost, the reduction and the changes.
pub fn figures_of(line: Reply) -> (Euros, Euros, Changes) {
  figures = json.decode<Figures>(line.json_at("figures"))
  (figures.cost, figures.reduction, figures.changes)
}

pub fn difference(count: Reply) -> Int {
  expect count.status() == 201
  count.int_at("difference")
}

pub fn is_bad_field(reply: Reply, field: Str) -> Bool {
  reply.status() == 400 and reply.text_at("field") == field
}

pub fn is_conflict(reply: Reply, code: Str) -> Bool {
  reply.status() == 409 and reply.text_at("code") == code
}

pub fn set_clock(to: Str) {
  moment = time.parse(to) else panic("a test's times are valid")
  move_clock(moment - Moment.from_ms(checkpoint().at))
}
