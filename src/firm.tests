// Helpers for the scenes, which run the real server beside an empty database. Their clock starts on
// 2027-03-01.
import json
import keys { FakeKeys }
import sql
import time
import server/db { Schema }
import server/scenarios { Reply, TestClient, as_user, checkpoint, move_clock }
import server/test_db
import ./database
import ./figures { Changes, Figures }
import ./ledger { Euros }
import ./main

const admin_token: Str = "the admin's token for tests"

// The test database accepts any client, so its password is empty.
pub fn test_keys() -> FakeKeys {
  FakeKeys.with_keys([("DATABASE_URL", "".bytes), ("ADMIN_TOKEN", admin_token.bytes)])
}

pub fn with_server(scene: fn()) { test_db.run(main.main, database.Migrations.steps, scene) }

// Starts with rows that an earlier version saved.
pub fn with_saved(inserts: [Sql], scene: fn()) {
  test_db.run(main.main, database.Migrations.steps, inserts: inserts, scene)
}

fn with_token(name: Str, token: Str) -> TestClient {
  as_user(name).with_header("authorization", "Bearer {token}")
}

pub fn admin() -> TestClient { with_token("admin", admin_token) }

pub fn hire(name: Str, role: Str) -> TestClient {
  body = json.object().put("name", name).put("role", role).finish()
  id = admin().post("/accounts", body).int_at("id")
  with_token(name, admin().post("/accounts/{id}/token", "").text_at("token"))
}

// A storekeeper, who has added stores 1 and 2, and parts 1 and 2.
pub fn storekeeper() -> TestClient {
  sam = hire("sam", "storekeeper")
  for name in ["Ulm", "Kiel"] {
    expect sam.post("/stores", json.object().put("name", name).finish()).status() == 201
  }

  for name in ["Pump", "Shaft"] {
    expect sam.post("/parts", json.object().put("number", name).put("name", name).finish()).status()
      == 201
  }

  sam
}

// Posts to a path such as "1/issues", in store 1. `more` has any other fields, each after a comma.
pub fn record(keeper: TestClient, path: Str, date: Str, quantity: Int, more: Str = "") -> Reply {
  keeper.post(
    "/parts/{path}",
    "\{\"store_id\":1,\"date\":\"{date}\",\"quantity\":{quantity}{more}}",
  )
}

// An accountant, whose bands from 2020 on take 50% off a year-old piece that would last two years,
// and 80% off any that's five years old.
pub fn accountant() -> TestClient {
  ada = hire("ada", "accountant")
  reply = ada.put(
    "/years/2020/policy",
    """
      \{"max_percent_if_needed":10,"bands":[
        \{"min_age_months":12,"min_years_of_supply":2,"percent":50},
        \{"min_age_months":60,"percent":80}]}
      """,
  )
  expect reply.status() == 200
  ada
}

// Returns the body that approves the year's proposal as it stands.
pub fn approval(ada: TestClient, year: Int) -> Text {
  proposal = ada.get("/years/{year}")
  fields =
    ["cost", "reduction", "changes"].map(name => "\"{name}\":{proposal.json_at("figures.{name}")}")
  "\{{fields.join(",")}}"
}

pub fn close(ada: TestClient, year: Int) {
  expect ada.post("/years/{year}/close", approval(ada, year)).status() == 200
}

// A storekeeper and an accountant with just the store Ulm, and ten of P-100 from 2021 at 100 each.
// From 2024 on, the one band takes 50% off a year-old piece.
pub fn one_part_in_ulm() -> (TestClient, TestClient) {
  (sam, ada) = (hire("sam", "storekeeper"), hire("ada", "accountant"))
  expect sam.post("/stores", `{"name":"Ulm"}`).status() == 201
  expect sam.post("/parts", `{"number":"P-100","name":"Pump"}`).status() == 201
  expect record(sam, "1/receipts", "2021-06-01", 10, `,"cost":1000`).status() == 201
  policy = `{"max_percent_if_needed":10,"bands":[{"min_age_months":12,"percent":50}]}`
  expect ada.put("/years/2024/policy", policy).status() == 200
  (sam, ada)
}

// The cost, the reduction and the changes.
pub fn amounts(line: Reply) -> (Euros, Euros, Changes) {
  figures = json.decode<Figures>(line.json_at("figures"))
  (figures.cost, figures.reduction, figures.changes)
}

pub fn difference(count: Reply) -> Int {
  expect count.status() == 201
  count.int_at("difference")
}

pub fn is_bad_field(reply: Reply, field: Str) -> Bool {
  reply.status() == 400 and reply.text_at("field") == field
}

pub fn is_conflict(reply: Reply, code: Str) -> Bool {
  reply.status() == 409 and reply.text_at("code") == code
}

pub fn set_clock(to: Str) {
  moment = time.parse(to) else panic("a test's times are valid")
  move_clock(moment - Moment.from_ms(checkpoint().at))
}
