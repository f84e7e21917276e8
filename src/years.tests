import keys
import tasks
import server/scenarios { TestClient }
import server/test_db
import ./firm {
  accountant, approval, close, figures_of, hire, is_conflict, record, storekeeper, test_keys,
  with_server,
}

with scenarios
with Keys, keys.KeyChecks = test_keys()

// Ten pumps from 2021 at 100 each, and ten shafts from 2024 at 20 each.
fn stocked() -> TestClient {
  sam = storekeeper()
  expect record(sam, "1/receipts", "2021-06-01", 10, `,"cost":1000`).status() == 201
  expect record(sam, "2/receipts", "2024-06-01", 10, `,"cost":200`).status() == 201
  sam
}

// A close's body, from the cost, the reduction and the four changes. One that's none is left out.
fn body_with(totals: [Euros?]) -> Text {
  names = ["cost", "reduction", "usage", "scrapping", "aging", "recovery"]
  var body = json.object(), changes = json.object()
  for at, total in totals {
    amount = total else continue
    if at < 2 {
      body = body.put(names[at], amount)
    } else {
      changes = changes.put(names[at], amount)
    }
  }

  body.object("changes", changes).finish()
}

test "a proposal shows each part's value, and how it came about" {
  with_server(() => {
    (sam, ada) = (stocked(), accountant())
    _ = record(sam, "1/issues", "2026-05-01", 3)
    line = ada.get("/years/2026/parts/1")
    expect line.json_at("figures")
      == `{"cost":700.00,"reduction":560.00,"value":140.00,"last_reduction":0.00,`
        + `"changes":{"usage":0.00,"scrapping":0.00,"aging":560.00,"recovery":0.00}}`
    expect line.json_at("appraisal.years_of_supply") == "7.0"
    expect line.int_at("appraisal.lots.0.age_months") == 66

    first = ada.get("/years/2026/parts?limit=1")
    expect first.json_at("items.0") == line.body
    expect ada.get("/years/2026/parts?after={first.text_at("next")}")
        .json_at("items.0.figures.value")
      == "100.00"
    expect ada.get("/years/2026").json_at("figures.value") == "240.00"
  })
}

test "shuffling a part, even across the year end, changes nothing but what was on hand" {
  with_server(() => {
    (sam, ada) = (stocked(), accountant())
    before = ada.get("/years/2026/parts")
    expect record(sam, "1/transfers", "2026-12-01", 10, `,"to_store_id":2`).status() == 201
    id = record(sam, "2/issues", "2026-12-30", 10).int_at("id")
    shafts = before.json_at("items.1")
    all_out =
      shafts.replace(`"on_hand":10`, `"on_hand":0`).replace(`"uncounted":10`, `"uncounted":0`)
    expected = before.body.replace(shafts, all_out)
    expect ada.get("/years/2026/parts").body != expected
    expect record(sam, "2/returns", "2027-01-04", 10, ",\"issue_id\":{id}").status() == 201
    expect ada.get("/years/2026/parts").body == expected
  })
}

test "only machines that outlast the year protect a part" {
  with_server(() => {
    (_, ada, eva) = (stocked(), accountant(), hire("eva", "engineer"))
    for machine in [
      `{"serial":"A","customer":"C"}`,
      `{"serial":"B","customer":"C","in_service_until":"2027-01-01"}`,
      `{"serial":"C","customer":"C","in_service_until":"2026-12-31"}`,
    ] {
      id = eva.post("/machines", machine).int_at("id")
      _ = eva.put("/machines/{id}/needs/1", `{"quantity":2}`)
    }

    line = ada.get("/years/2026/parts/1")
    expect line.int_at("appraisal.needed_by_machines") == 4
    expect line.json_at("figures.reduction") == "520.00"
  })
}

test "a year needs bands and has to have begun, and lists the parts that it had" {
  with_server(() => {
    (_, ada) = (stocked(), accountant())
    expect ada.get("/years/2019").text_at("code") == "no_policy"
    expect ada.get("/years/2027").status() == 200 and ada.get("/years/2028").status() == 404
    expect ada.get("/years/2020").json_at("figures.cost") == "0.00"
    expect ada.get("/years/2023/parts").int_at("items.size") == 1
    expect ada.get("/years/2023/parts/2").status() == 404
  })
}

test "a year is explained from the one that was closed before it" {
  with_server(() => {
    (sam, ada) = (stocked(), accountant())
    close(ada, 2025)
    _ = record(sam, "1/issues", "2026-02-01", 2)
    _ = record(sam, "1/scrappings", "2026-03-01", 3)
    _ = record(sam, "2/issues", "2026-04-01", 6)

    expected = `{"cost":580.00,"reduction":400.00,"value":180.00,"last_reduction":600.00,`
      + `"changes":{"usage":-160.00,"scrapping":-150.00,"aging":150.00,"recovery":-40.00}}`
    expect ada.get("/years/2026").json_at("figures") == expected
    proposed = ada.get("/years/2026/parts").body
    close(ada, 2026)
    expect ada.get("/years/2026").json_at("figures") == expected
    expect ada.get("/years/2026/parts").body == proposed
  })
}

test "nothing changes a closed year, and a late return is explained in the next" {
  with_server(() => {
    (sam, ada, eva) = (stocked(), accountant(), hire("eva", "engineer"))
    id = record(sam, "1/issues", "2026-12-30", 10).int_at("id")
    close(ada, 2026)
    closed = ada.get("/years/2026/parts").body

    expect record(sam, "2/issues", "2026-12-31", 1).text_at("code") == "year_closed"
    expect sam.post("/movements/{id}/cancel", "").text_at("code") == "year_closed"
    expect ada.put("/years/2026/policy", `{"max_percent_if_needed":0,"bands":[]}`).text_at("code")
      == "year_closed"
    expect record(sam, "1/returns", "2027-02-01", 10, ",\"issue_id\":{id}").status() == 201
    _ = eva.post("/machines", `{"serial":"A","customer":"C"}`)
    expect eva.put("/machines/1/needs/2", `{"quantity":2}`).status() == 200

    expect ada.get("/years/2026/parts").body == closed
    expect ada.get("/years/2027/parts/1").json_at("figures.changes")
      == `{"usage":800.00,"scrapping":0.00,"aging":0.00,"recovery":0.00}`
  })
}

// Part 1's valued quantity and its `on_hand`, which the list has to show too.
fn quantities(ada: TestClient, year: Int) -> (Int, Int) {
  line = ada.get("/years/{year}/parts/1")
  expect ada.get("/years/{year}/parts").json_at("items.0") == line.body
  (line.int_at("appraisal.quantity"), line.int_at("on_hand"))
}

test "a line shows what was on the shelves beside what's valued, and a close fixes both" {
  with_server(() => {
    (sam, ada) = firm.one_part_in_ulm()
    close(ada, 2024)
    expect record(sam, "1/issues", "2025-03-01", 4).status() == 201
    close(ada, 2025)
    issue_id = record(sam, "1/issues", "2026-12-20", 5).int_at("id")
    return_id = record(sam, "1/returns", "2027-01-04", 3, ",\"issue_id\":{issue_id}").int_at("id")

    expect quantities(ada, 2026) == (4, 1)
    expect ada.get("/years/2026/parts/1").json_at("figures.cost") == "400.00"
    expect ada.get("/years/2026/parts/1").json_at("figures.reduction") == "200.00"
    expect quantities(ada, 2025) == (6, 6) and quantities(ada, 2027) == (4, 4)

    expect ada.post("/years/2026/close", body_with([400, 200, -100, 0, 0, 0])).status() == 200
    expect quantities(ada, 2026) == (4, 1) and quantities(ada, 2027) == (4, 4)
    expect sam.post("/movements/{return_id}/cancel", "").status() == 200
    expect quantities(ada, 2026) == (4, 1) and quantities(ada, 2027) == (1, 1)
  })
}

test "while last year is still to be closed, this year's preview starts from its proposal" {
  with_server(() => {
    (sam, ada, eva) = (stocked(), accountant(), hire("eva", "engineer"))
    close(ada, 2024)
    expect ada.get("/years/2027").text_at("code") == "not_next_year"
    close(ada, 2025)

    // The two years differ in their bands, their needs and their parts.
    expect ada.put("/years/2027/policy", `{"max_percent_if_needed":0,"bands":[{"percent":90}]}`)
        .status()
      == 200
    _ = eva.post("/machines", `{"serial":"A","customer":"C","in_service_until":"2027-06-30"}`)
    expect eva.put("/machines/1/needs/1", `{"quantity":2}`).status() == 200
    expect sam.post("/parts", `{"number":"Bolt","name":"Bolt"}`).int_at("id") == 3
    expect record(sam, "3/receipts", "2027-01-05", 5, `,"cost":50`).status() == 201
    for (path, date) in [
      ("1/issues", "2026-02-01"),
      ("1/scrappings", "2027-02-01"),
      ("3/issues", "2027-02-01"),
    ] {
      expect record(sam, path, date, 1).status() == 201
    }

    (totals, lines) = (ada.get("/years/2027"), ada.get("/years/2027/parts").body)
    expect totals.json_at("figures.last_reduction")
      == ada.get("/years/2026").json_at("figures.reduction")
    expect ada.post("/years/2027/close", approval(ada, 2027)).text_at("code") == "year_not_ended"
    close(ada, 2026)
    expect ada.get("/years/2027").body == totals.body and ada.get("/years/2027/parts").body == lines
  })
}

test "before the first close, this year's preview starts from last year's proposal, if it has bands" {
  with_server(() => {
    (sam, ada) = (storekeeper(), hire("ada", "accountant"))
    expect record(sam, "1/receipts", "2017-03-01", 10, `,"cost":10000`).status() == 201
    expect record(sam, "1/issues", "2027-01-04", 2).status() == 201
    expect ada.put("/years/2027/policy", firm.band_for_idle_parts).status() == 200
    expect figures_of(ada.get("/years/2027")) == (8_000, 7_200, Changes { aging: 7_200 })
    expect ada.get("/years/2027").json_at("figures.last_reduction") == "0.00"

    expect ada.put("/years/2025/policy", firm.band_for_idle_parts).status() == 200
    (totals, line) = (ada.get("/years/2027"), ada.get("/years/2027/parts/1"))
    for preview in [totals, line] {
      expect figures_of(preview) == (8_000, 7_200, Changes { usage: -1_800 })
      expect preview.json_at("figures.last_reduction") == "9000.00"
    }

    // A year that has ended starts from zero, though the one before it has bands.
    expect ada.get("/years/2026").json_at("figures.last_reduction") == "0.00"
    close(ada, 2026)
    expect figures_of(ada.get("/years/2026")) == (10_000, 9_000, Changes { aging: 9_000 })
    expect ada.get("/years/2027").body == totals.body
    expect ada.get("/years/2027/parts/1").body == line.body
  })
}

test "years are closed once each, in order, and after they end" {
  with_server(() => {
    (_, ada, any_totals) = (stocked(), accountant(), body_with([0, 0, 0, 0, 0, 0]))
    expect ada.post("/years/2027/close", any_totals).text_at("code") == "year_not_ended"
    close(ada, 2024)
    for year in [2023, 2024] {
      expect ada.post("/years/{year}/close", any_totals).text_at("code") == "year_closed"
    }

    expect ada.post("/years/2026/close", any_totals).text_at("code") == "not_next_year"
    for year in [2023, 2026] {
      expect ada.get("/years/{year}").text_at("code") == "not_next_year"
    }

    expect ada.get("/years/2024").text_at("status") == "closed"
    expect ada.get("/years/2025").text_at("status") == "proposed"
  })
}

test "a close is refused if the totals have changed since the accountant looked" {
  with_server(() => {
    (sam, ada) = (stocked(), accountant())
    seen = approval(ada, 2026)
    _ = record(sam, "1/receipts", "2026-12-01", 1, `,"cost":5`)
    expect ada.post("/years/2026/close", seen).text_at("code") == "proposal_changed"
    close(ada, 2026)
  })
}

test "a close has to send all six totals, even those that are zero" {
  with_server(() => {
    (_, ada) = firm.one_part_in_ulm()
    for body in [
      `{"cost":1000,"reduction":500}`,
      `{"cost":1000,"reduction":500,"changes":{"aging":500}}`,
    ] {
      expect ada.post("/years/2024/close", body).status() == 400
    }

    totals: List<Euros?> = [1000, 500, 0, 0, 500, 0]
    for at in 0..6 {
      var sent = copy totals
      sent[at] = none
      expect ada.post("/years/2024/close", body_with(sent)).status() == 400
    }

    expect ada.post("/years/2024/close", body_with(totals)).status() == 200
  })
}

test "a close saves nothing if any total is a cent off, even if another makes up for it" {
  with_server(() => {
    (sam, ada) = (stocked(), accountant())
    close(ada, 2025)
    _ = record(sam, "1/issues", "2026-02-01", 2)
    _ = record(sam, "1/scrappings", "2026-03-01", 3)
    _ = record(sam, "2/issues", "2026-04-01", 6)

    // The place 6 is that of no total, so each is also too high or too low by itself.
    totals: List<Euros> = [580, 400, -160, -150, 150, -40]
    for too_high in 0..=6 {
      for too_low in 0..=6 {
        if too_high == too_low { continue }
        sent = List.filled_by(6, at => {
          some(totals[at] + if at == too_high { 0.01 } else if at == too_low { -0.01 } else { 0 })
        })

        reply = ada.post("/years/2026/close", body_with(sent))
        expect is_conflict(reply, "proposal_changed")
      }
    }

    expect ada.get("/years/2026").text_at("status") == "proposed"
    expect test_db.rows("select part_id from closed_line where year = 2026").is_empty()
    expect ada.post("/years/2026/close", body_with(totals.map(total => some(total)))).status()
      == 200
  })
}

test "a close is refused if a scrapping was rebooked as an issue after the accountant looked" {
  with_server(() => {
    (sam, ada) = firm.one_part_in_ulm()
    close(ada, 2024)
    id = record(sam, "1/scrappings", "2025-03-01", 4).int_at("id")
    expect ada.get("/years/2025").json_at("figures")
      == `{"cost":600.00,"reduction":300.00,"value":300.00,"last_reduction":500.00,`
        + `"changes":{"usage":0.00,"scrapping":-200.00,"aging":0.00,"recovery":0.00}}`
    seen = approval(ada, 2025)
    expect sam.post("/movements/{id}/cancel", "").status() == 200
    expect record(sam, "1/issues", "2025-03-01", 4).status() == 201

    refused = ada.post("/years/2025/close", seen)
    expect is_conflict(refused, "proposal_changed")
    expect ada.get("/years/2025").text_at("status") == "proposed"
    close(ada, 2025)
    expect ada.get("/years/2025").json_at("figures.changes")
      == `{"usage":-200.00,"scrapping":0.00,"aging":0.00,"recovery":0.00}`
  })
}

test "a late entry that races the close is either counted or refused" {
  with_server(() => {
    (sam, ada) = (stocked(), accountant())
    seen = approval(ada, 2026)
    statuses = simulate(only: [], () => tasks.map_index(3, i => {
      if i == 0 {
        record(sam, "1/scrappings", "2026-12-01", 1).status()
      } else {
        ada.post("/years/2026/close", seen).status()
      }
    }))

    expect statuses.sorted() == [200, 409, 409] or statuses == [201, 409, 409]
    expect ada.get("/years/2026/parts/1").int_at("appraisal.quantity")
      == sam.get("/parts/1/stock").int_at("quantity")
  })
}
