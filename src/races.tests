// Whatever races a close comes wholly before it or wholly after it. test/races.py forces the
// overlaps that a simulation might miss.
import keys
import tasks
import server/scenarios { Reply, TestClient, wait }
import ./firm { hire, record, test_keys, with_server }

with scenarios
with Keys, keys.KeyChecks = test_keys()

// Each of these changes the totals that are proposed for 2026. The columns are its status if it
// comes before the close, and after. What isn't dated in 2026 is accepted either way.
table Rival               | before: Int | after: Int {
  receipt                 | 201         | 409
  issue                   | 201         | 409
  scrapping               | 201         | 409
  december_return         | 201         | 409
  january_return          | 201         | 201
  count                   | 201         | 409
  canceled_count          | 200         | 409
  canceled_scrapping      | 200         | 409
  canceled_january_return | 200         | 200
  need                    | 200         | 200
  removed_need            | 204         | 204
  retired_machine         | 200         | 200
  bands                   | 200         | 409
  scrap_value             | 200         | 200
}

data Office {
  sam: TestClient,
  eva: TestClient,
  ada: TestClient,
  bea: TestClient,
  approval: Text,
  proposed_lines: Text,
}

// Ada has looked at the proposal, and is about to close the year. Bea is another accountant.
fn Office.new() -> Office {
  (sam, eva, ada) = (firm.storekeeper(), hire("eva", "engineer"), firm.accountant())
  expect record(sam, "1/receipts", "2021-06-01", 10, `,"cost":1000`).status() == 201
  expect record(sam, "1/issues", "2026-12-01", 4).int_at("id") == 2
  expect record(sam, "1/returns", "2027-01-04", 1, `,"issue_id":2`).int_at("id") == 3
  expect record(sam, "1/scrappings", "2026-12-01", 1).int_at("id") == 4
  expect record(sam, "1/counts", "2026-06-01", 9).int_at("id") == 5
  expect eva.post("/machines", `{"serial":"A","customer":"C"}`).status() == 201
  expect eva.put("/machines/1/needs/1", `{"quantity":1}`).status() == 200
  Office {
    sam,
    eva,
    ada,
    bea: hire("bea", "accountant"),
    approval: firm.approval(ada, 2026),
    proposed_lines: ada.get("/years/2026/parts").body,
  }
}

fn Office.close(self) -> Reply { @ada.post("/years/2026/close", @approval) }

fn Office.send(self, rival: Rival) -> Reply {
  match rival {
    :receipt => record(@sam, "2/receipts", "2026-12-31", 1, `,"cost":5`)
    :issue => record(@sam, "1/issues", "2026-12-31", 1)
    :scrapping => record(@sam, "1/scrappings", "2026-12-31", 1)
    :december_return => record(@sam, "1/returns", "2026-12-31", 1, `,"issue_id":2`)
    :january_return => record(@sam, "1/returns", "2027-01-01", 1, `,"issue_id":2`)
    :count => record(@sam, "1/counts", "2026-12-31", 0)
    :canceled_count => @sam.post("/movements/5/cancel", "")
    :canceled_scrapping => @sam.post("/movements/4/cancel", "")
    :canceled_january_return => @sam.post("/movements/3/cancel", "")
    :need => @eva.put("/machines/1/needs/1", `{"quantity":2}`)
    :removed_need => @eva.delete("/machines/1/needs/1")
    :retired_machine =>
      @eva.put("/machines/1", `{"serial":"A","customer":"C","in_service_until":"2026-12-31"}`)
    :bands => @bea.put("/years/2026/policy", `{"max_percent_if_needed":0,"bands":[]}`)
    :scrap_value => @bea.put("/parts/1/scrap-value", `{"scrap_value":50}`)
  }
}

fn Office.expect_one_came_first(self, rival: Rival, entry: Reply, close: Reply) {
  lines = @ada.get("/years/2026/parts").body
  if close.status() == 200 {
    expect entry.status() == rival.after and lines == @proposed_lines
    expect rival.after != 409 or entry.text_at("code") == "year_closed"
  } else {
    expect close.text_at("code") == "proposal_changed"
    expect entry.status() == rival.before and lines != @proposed_lines
  }
}

test "an entry and a close that start together take turns" {
  rival = each(Rival.all)
  with_server(() => {
    office = Office()
    replies = simulate(only: [], () => tasks.map_index(2, i => if i == 0 {
      office.send(rival)
    } else {
      office.close()
    }))

    office.expect_one_came_first(rival, replies[0], replies[1])
  })
}

test "whatever fails during a close, a retry saves the year as it was approved" {
  with_server(() => {
    var office = Office()
    office.ada = office.ada.with_header("idempotency-key", "k")
    _ = simulate(() => office.close())
    expect office.close().status() == 200
    expect firm.approval(office.ada, 2026) == office.approval
    expect office.ada.get("/years/2026").text_at("status") == "closed"
    expect office.ada.get("/years/2026/parts").body == office.proposed_lines
  })
}
