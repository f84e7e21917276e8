import keys
import tasks
import server/scenarios
import ./firm { is_bad_field, storekeeper, test_keys, with_server }

with scenarios
with Keys, keys.KeyChecks = test_keys()

test "each kind of movement changes what the stores hold" {
  with_server(() => {
    sam = storekeeper()
    receipt = firm.record(sam, "1/receipts", "2025-01-10", 10, `,"cost":99.90,"reference":"PO 7"`)
    expect receipt.status() == 201 and receipt.json_at("cost") == "99.90"
    issue_id = firm.record(sam, "1/issues", "2025-02-01", 4).int_at("id")
    expect firm.record(sam, "1/returns", "2025-02-02", 1, ",\"issue_id\":{issue_id}").status()
      == 201
    expect firm.record(sam, "1/transfers", "2025-03-01", 2, `,"to_store_id":2`).status() == 201
    expect firm.record(sam, "1/scrappings", "2025-04-01", 1).status() == 201

    expect sam.get("/parts/1/stock").json_at("stores")
      == `[{"store_id":1,"quantity":4},{"store_id":2,"quantity":2}]`
    expect sam.get("/parts/2/stock").int_at("quantity") == 0
    listed = sam.get("/parts/1/movements")
    expect listed.int_at("items.size") == 5 and listed.text_at("items.0.reference") == "PO 7"
  })
}

test "an impossible movement is refused, and isn't saved" {
  with_server(() => {
    sam = storekeeper()
    _ = firm.record(sam, "1/receipts", "2025-01-10", 10, `,"cost":100`)
    _ = firm.record(sam, "1/issues", "2025-02-01", 4)
    expect firm.record(sam, "1/issues", "2025-01-20", 7).text_at("code") == "overdrawn"
    expect firm.record(sam, "1/returns", "2025-03-01", 5, `,"issue_id":2`).text_at("code")
      == "returned_too_many"
    expect firm.record(sam, "1/returns", "2025-01-20", 1, `,"issue_id":2`).text_at("code")
      == "returned_before_issue"
    expect sam.get("/parts/1/movements").int_at("items.size") == 2
  })
}

test "a bad field is named" {
  with_server(() => {
    sam = storekeeper()
    expect firm.record(sam, "1/receipts", "2027-03-01", 10, `,"cost":100`).status() == 201
    expect firm.record(sam, "1/issues", "2027-03-01", 1).int_at("id") == 2
    for (path, date, quantity, more, field) in [
      ("1/issues", "2027-03-02", 1, "", "date"),
      ("1/receipts", "0000-01-01", 1, `,"cost":1`, "date"),
      ("1/issues", "2027-03-01", 0, "", "quantity"),
      ("1/issues", "2027-03-01", 1_000_001, "", "quantity"),
      ("1/counts", "2027-03-02", 1, "", "date"),
      ("1/counts", "2027-03-01", -1, "", "quantity"),
      ("1/counts", "2027-03-01", 1_000_000_001, "", "quantity"),
      ("1/receipts", "2027-03-01", 1, `,"cost":-1`, "cost"),
      ("1/receipts", "2027-03-01", 1, `,"cost":0.001`, "cost"),
      ("1/transfers", "2027-03-01", 1, `,"to_store_id":1`, "to_store_id"),
      ("1/transfers", "2027-03-01", 1, `,"to_store_id":3`, "to_store_id"),
      ("1/returns", "2027-03-01", 1, `,"issue_id":1`, "issue_id"),
      ("2/returns", "2027-03-01", 1, `,"issue_id":2`, "issue_id"),
    ] {
      reply = firm.record(sam, path, date, quantity, more)
      expect is_bad_field(reply, field)
    }

    expect sam.post("/parts/1/issues", `{"store_id":3,"date":"2027-03-01","quantity":1}`)
        .text_at("field")
      == "store_id"
    expect firm.record(sam, "3/issues", "2027-03-01", 1).status() == 404
  })
}

test "a receipt from before 1900 is refused" {
  with_server(() => {
    sam = storekeeper()
    for date in ["0026-11-01", "1899-12-31"] {
      reply = firm.record(sam, "2/receipts", date, 1, `,"cost":100`)
      expect is_bad_field(reply, "date")
    }

    expect firm.record(sam, "2/receipts", "1900-01-01", 1, `,"cost":100`).status() == 201
    expect sam.post("/movements/1/cancel", "").status() == 200
  })
}

test "when several storekeepers take the last pieces at once, no more go than there are" {
  with_server(() => {
    sam = storekeeper()
    _ = firm.record(sam, "1/receipts", "2025-01-10", 2, `,"cost":100`)
    statuses = tasks.map_index(5, _ => firm.record(sam, "1/issues", "2025-02-01", 1).status())
    expect statuses.sorted() == [201, 201, 409, 409, 409]
  })
}

test "a retry doesn't record a receipt twice, even if a reply is lost" {
  with_server(() => {
    sam = storekeeper().with_header("idempotency-key", "k")
    _ = simulate(
      only: [:lost_reply],
      () => firm.record(sam, "1/receipts", "2025-01-10", 2, `,"cost":1`),
    )
    expect firm.record(sam, "1/receipts", "2025-01-10", 2, `,"cost":1`).status() == 201
    expect sam.get("/parts/1/stock").int_at("quantity") == 2
  })
}

test "a canceled movement is still listed, and no longer counts" {
  with_server(() => {
    sam = storekeeper()
    _ = firm.record(sam, "1/receipts", "2025-01-10", 10, `,"cost":100`)
    _ = firm.record(sam, "1/scrappings", "2025-02-01", 4)
    for _ in 0..2 {
      expect sam.post("/movements/2/cancel", "").int_at("canceled_by") == 2
    }

    expect sam.post("/movements/3/cancel", "").status() == 404
    expect sam.get("/parts/1/stock").int_at("quantity") == 10
    expect sam.get("/parts/1/movements").int_at("items.1.canceled_by") == 2
  })
}

test "a movement can't be canceled while others depend on it" {
  with_server(() => {
    sam = storekeeper()
    _ = firm.record(sam, "1/receipts", "2025-01-10", 10, `,"cost":100`)
    _ = firm.record(sam, "1/issues", "2025-02-01", 4)
    _ = firm.record(sam, "1/returns", "2025-02-02", 1, `,"issue_id":2`)
    expect sam.post("/movements/1/cancel", "").text_at("code") == "overdrawn"
    expect sam.post("/movements/2/cancel", "").text_at("code") == "issue_canceled"
    for id in [3, 2] {
      expect sam.post("/movements/{id}/cancel", "").status() == 200
    }

    expect firm.record(sam, "1/returns", "2025-02-02", 1, `,"issue_id":2`).text_at("code")
      == "issue_canceled"
  })
}

test "a count shows its difference as it stands now, on any page, until it's canceled" {
  with_server(() => {
    sam = storekeeper()
    expect not firm.record(sam, "1/receipts", "2025-01-10", 10, `,"cost":100`)
      .contains("difference")
    count = firm.record(sam, "1/counts", "2025-06-30", 0, `,"reference":"sheet 4"`)
    expect count.status() == 201 and count.int_at("difference") == -10
    expect count.text_at("kind") == "count" and count.text_at("reference") == "sheet 4"
    expect sam.get("/parts/1/movements").json_at("items.1") == count.body
    expect firm.record(sam, "1/counts", "2025-07-31", 1_000_000_000).int_at("difference")
      == 1_000_000_000

    expect firm.record(sam, "1/scrappings", "2025-06-29", 4).status() == 201
    second_page =
      "/parts/1/movements?limit=1&after={sam.get("/parts/1/movements?limit=1").text_at("next")}"
    expect sam.get(second_page).int_at("items.0.difference") == -6

    canceled = sam.post("/movements/2/cancel", "")
    expect canceled.status() == 200 and not canceled.contains("difference")
    expect sam.get(second_page).json_at("items.0") == canceled.body
    expect sam.get("/parts/1/movements").int_at("items.2.difference") == 999_999_994
    expect sam.get("/parts/1/stock").int_at("quantity") == 1_000_000_000
  })
}

test "a receipt that a count needs can't be canceled, even if that would overdraw a store too" {
  with_server(() => {
    sam = storekeeper()
    _ = firm.record(sam, "1/receipts", "2025-01-10", 10, `,"cost":100`)
    _ = firm.record(sam, "1/issues", "2025-02-01", 4)
    expect firm.record(sam, "1/counts", "2025-03-01", 6).status() == 201
    expect firm.record(sam, "1/counts", "2025-01-09", 0).text_at("code") == "never_received"
    expect sam.post("/movements/1/cancel", "").text_at("code") == "never_received"
    _ = firm.record(sam, "1/receipts", "2025-02-01", 4, `,"cost":100`)
    expect sam.post("/movements/1/cancel", "").status() == 200
  })
}

test "when a store is counted and issued from at once, no issue follows a count, and the last stands" {
  with_server(() => {
    sam = storekeeper()
    _ = firm.record(sam, "1/receipts", "2025-01-10", 10, `,"cost":100`)
    replies = simulate(only: [], () => tasks.map_index(6, i => {
      firm.record(sam, if i % 2 == 0 { "1/counts" } else { "1/issues" }, "2025-02-01", i)
    }))

    counted = [0, 2, 4].map(i => (replies[i].int_at("id"), i))
    expect replies.all(reply => reply.status() == 201 or firm.is_conflict(reply, "day_counted"))
    expect sam.get("/parts/1/stock").int_at("quantity") == counted.max()?.1

    // Each count is still listed with the difference that its reply gave.
    saved = replies.filter(reply => reply.status() == 201).sorted_by(reply => reply.int_at("id"))
    expect saved.last_items(3).all(reply => reply.text_at("kind") == "count")
    listed = sam.get("/parts/1/movements")
    expect listed.int_at("items.size") == 1 + saved.size
    for at, reply in saved { expect listed.json_at("items.{at + 1}") == reply.body }
  })
}

test "a counted day is refused after a bad field or a closed year, and before any other conflict" {
  with_server(() => {
    (sam, ada) = firm.one_part_in_ulm()
    for id in [2, 3] {
      expect firm.record(sam, "1/issues", "2025-07-01", 1).int_at("id") == id
    }

    for id in [4, 5] {
      expect firm.record(sam, "1/counts", "2025-06-30", 10).int_at("id") == id
    }

    expect firm.record(sam, "1/counts", "2025-07-01", 8).status() == 201
    for id in [3, 5] {
      expect sam.post("/movements/{id}/cancel", "").status() == 200
    }

    // These are before the issue, of too many, and of a canceled issue.
    for (date, quantity, issue_id) in [
      ("2025-06-30", 1, 2),
      ("2025-07-01", 2, 2),
      ("2025-07-01", 1, 3),
    ] {
      reply = firm.record(sam, "1/returns", date, quantity, ",\"issue_id\":{issue_id}")
      expect firm.is_conflict(reply, "day_counted")
    }

    expect firm.record(sam, "1/returns", "2025-07-01", 1, `,"issue_id":1`).status() == 400
    firm.close(ada, 2025)
    expect firm.is_conflict(firm.record(sam, "1/issues", "2025-07-01", 1), "year_closed")
  })
}
