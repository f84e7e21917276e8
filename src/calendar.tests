import json
import keys
import sql
import server/scenarios { Reply }
import ./firm { hire, is_bad_field, is_conflict, record, set_clock, test_keys, with_server }
import ./histories { day }

with scenarios
with Keys, keys.KeyChecks = test_keys()

fn expect_taken_if(is_valid: Bool, reply: Reply, field: Str) {
  expect if is_valid { reply.status() < 300 } else { is_bad_field(reply, field) }
}

type PastYear = Int where 0 <= it <= 2026

test "every route that takes a date takes it just if it's from 1900 on" (years: [PastYear; 3]) {
  with_server(() => {
    (sam, eva) = (firm.storekeeper(), hire("eva", "engineer"))
    expect record(sam, "1/receipts", "1900-01-01", 100, `,"cost":1`).status() == 201
    expect record(sam, "1/issues", "1900-01-01", 10).int_at("id") == 2
    expect eva.post("/machines", `{"serial":"A","customer":"C"}`).status() == 201

    edges: List<Text> = ["0000-01-01", "1899-12-31", "1900-01-01"]
    for at, date in edges + years.map(year => "{year.zero_pad(4)}-06-15") {
      is_valid = day(date) >= day("1900-01-01")
      for (kind, more) in [
        ("receipts", `,"cost":1`),
        ("issues", ""),
        ("returns", `,"issue_id":2`),
        ("transfers", `,"to_store_id":2`),
        ("scrappings", ""),
      ] {
        expect_taken_if(is_valid, record(sam, "1/{kind}", date, 1, more), "date")
      }

      count = record(sam, "1/counts", date, 100)
      expect_taken_if(is_valid, count, "date")

      // The same day may be drawn again.
      if is_valid {
        expect sam.post("/movements/{count.int_at("id")}/cancel", "").status() == 200
      }

      for (method, path) in [("POST", "/machines"), ("PUT", "/machines/1")] {
        body = json.object()
          .put("serial", "{method} {at}")
          .put("customer", "C")
          .put("in_service_until", date)
          .finish()
        expect_taken_if(is_valid, eva.call(method, path, body), "in_service_until")
      }
    }
  })
}

const mistyped_years: Sql = """
  insert into store (name) values ('Ulm');
  insert into part (number, name) values ('P-100', 'Pump');
  insert into movement (part_id, kind, date, store_id, quantity, cost, recorded_by)
  values (1, 'receipt', '0026-11-01', 1, 10, 1000, 1);
  insert into machine (serial, customer, in_service_until) values ('M-1', 'C', '0030-12-31')
  """

test "an earlier date that's already saved still counts, and can be canceled or corrected" {
  firm.with_saved([mistyped_years], () => {
    (sam, eva, ada) = (hire("sam", "storekeeper"), hire("eva", "engineer"), firm.accountant())
    expect sam.get("/parts/1/movements").text_at("items.0.date") == "0026-11-01"
    expect ada.get("/years/2026/parts/1").int_at("appraisal.lots.0.age_months") == 24_001
    expect record(sam, "1/receipts", "2026-11-01", 10, `,"cost":1000`).status() == 201
    expect sam.post("/movements/1/cancel", "").status() == 200
    expect ada.get("/years/2026").json_at("figures.value") == "1000.00"

    expect eva.get("/machines").text_at("items.0.in_service_until") == "0030-12-31"
    expect eva.put("/machines/1", `{"serial":"M-1","customer":"D"}`).text_at("in_service_until")
      == "0030-12-31"
    corrected = `{"serial":"M-1","customer":"C","in_service_until":"2030-12-31"}`
    expect eva.put("/machines/1", corrected).status() == 200
  })
}

const no_bands: Str = `{"max_percent_if_needed":0,"bands":[]}`

const no_totals: Str =
  `{"cost":0,"reduction":0,"changes":{"usage":0,"scrapping":0,"aging":0,"recovery":0}}`

test "bands and the first close are for a year from 1900 on" {
  with_server(() => {
    ada = hire("ada", "accountant")
    for year in [0, 26, 1899, 1900] {
      expect_taken_if(year == 1900, ada.put("/years/{year}/policy", no_bands), "year")
      expect_taken_if(year == 1900, ada.post("/years/{year}/close", no_totals), "year")
    }

    expect is_bad_field(ada.put("/years/1899/policy", no_bands), "year")
    expect ada.post("/years/1899/close", no_totals).text_at("code") == "year_closed"
  })
}

const bands_for_26: Sql = """
  insert into policy values (26, '\{"max_percent_if_needed":0,"bands":[]}', 1)
  """

const close_of_26: Sql = """
  with shut as (update books set closed_through = 26)
  insert into closed_year values (26, 1, now(), 0, 0, 0, 0, 0, 0, 0, 0)
  """

test "bands that are already saved for an earlier year carry forward, but it can't be closed" {
  firm.with_saved([bands_for_26], () => {
    ada = hire("ada", "accountant")
    expect ada.get("/years/26/policy").status() == 200
    expect is_bad_field(ada.post("/years/26/close", no_totals), "year")
    expect ada.post("/years/2026/close", no_totals).status() == 200
  })
}

test "books that were already closed in an earlier year go on from there" {
  firm.with_saved([bands_for_26, close_of_26], () => {
    expect hire("ada", "accountant").post("/years/27/close", no_totals).status() == 200
  })
}

test "the year turns at midnight in Germany" {
  with_server(() => {
    (sam, ada) = firm.one_part_in_ulm()
    totals =
      `{"cost":1000,"reduction":500,"changes":{"usage":0,"scrapping":0,"aging":500,"recovery":0}}`

    set_clock("2026-12-31T22:59:59Z")
    expect is_bad_field(record(sam, "1/receipts", "2027-01-01", 1, `,"cost":1`), "date")
    early = ada.post("/years/2026/close", totals)
    expect is_conflict(early, "year_not_ended")
    expect ada.get("/years/2027").status() == 404

    set_clock("2026-12-31T23:00:00Z")
    expect record(sam, "1/receipts", "2027-01-01", 1, `,"cost":1`).status() == 201
    expect ada.post("/years/2026/close", totals).status() == 200
    expect ada.get("/years/2027").status() == 200
  })
}

test "a day turns at midnight in Germany, on both sides of each change of the clocks" {
  with_server(() => {
    sam = firm.storekeeper()
    for (last_second, midnight, new_day) in [
      ("2027-03-27T22:59:59Z", "2027-03-27T23:00:00Z", "2027-03-28"),
      ("2027-03-28T21:59:59Z", "2027-03-28T22:00:00Z", "2027-03-29"),
      ("2027-10-30T21:59:59Z", "2027-10-30T22:00:00Z", "2027-10-31"),
      ("2027-10-31T22:59:59Z", "2027-10-31T23:00:00Z", "2027-11-01"),
    ] {
      for moment in [last_second, midnight] {
        set_clock(moment)
        reply = record(sam, "1/receipts", new_day, 1, `,"cost":1`)
        expect_taken_if(moment == midnight, reply, "date")
      }
    }
  })
}
