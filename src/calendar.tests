import json
import keys
import server/scenarios { Reply }
import ./firm { hire, record, test_keys, with_server }
import ./histories { day }

with scenarios
with Keys, keys.KeyChecks = test_keys()

fn expect_taken_if(is_valid: Bool, reply: Reply, field: Str) {
  if is_valid {
    expect reply.status() < 300
  } else {
    expect reply.status() == 400 and reply.text_at("field") == field
  }
}

type PastYear = Int where 0 <= it <= 2026

test "every route that takes a date takes it just if it's from 1900 on" (years: [PastYear; 3]) {
  with_server(() => {
    (sam, eva) = (firm.storekeeper(), hire("eva", "engineer"))
    expect record(sam, "1/receipts", "1900-01-01", 100, `,"cost":1`).status() == 201
    expect record(sam, "1/issues", "1900-01-01", 10).int_at("id") == 2
    expect eva.post("/machines", `{"serial":"A","customer":"C"}`).status() == 201

    edges: List<Text> = ["0000-01-01", "1899-12-31", "1900-01-01"]
    for at, date in edges + years.map(year => "{year.zero_pad(4)}-06-15") {
      is_valid = day(date) >= day("1900-01-01")
      for (kind, more) in [
        ("receipts", `,"cost":1`),
        ("issues", ""),
        ("returns", `,"issue_id":2`),
        ("transfers", `,"to_store_id":2`),
        ("scrappings", ""),
      ] {
        expect_taken_if(is_valid, record(sam, "1/{kind}", date, 1, more), "date")
      }

      for (method, path) in [("POST", "/machines"), ("PUT", "/machines/1")] {
        body = json.object()
          .put("serial", "{method} {at}")
          .put("customer", "C")
          .put("in_service_until", date)
          .finish()
        expect_taken_if(is_valid, eva.call(method, path, body), "in_service_until")
      }
    }
  })
}
