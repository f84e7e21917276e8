import keys
import server/scenarios { TestClient }
import ./firm { Firm, is_bad_field, record, test_keys, with_server }

with scenarios
with Keys, keys.KeyChecks = test_keys()

test "an amount with a thousands point is refused, quoted or not" {
  with_server(() => {
    Firm { sam, ada, .. } = Firm.with_idle_parts(["Ulm"])
    id = firm.add_part(sam, "E")
    for cost in [`"12.500"`, "12.500", `"1.000"`, "1.0000"] {
      expect is_bad_field(record(sam, "{id}/receipts", "2026-05-01", 1, ",\"cost\":{cost}"), "cost")
    }

    for (cost, saved) in [
      (`"12.50"`, "12.50"),
      ("12.5", "12.50"),
      (`"12500"`, "12500.00"),
      ("12500.00", "12500.00"),
    ] {
      receipt = record(sam, "{id}/receipts", "2026-05-01", 1, ",\"cost\":{cost}")
      expect receipt.status() == 201 and receipt.json_at("cost") == saved
    }

    for body in [`{"scrap_value":"1.200"}`, `{"scrap_value":1.200}`] {
      expect is_bad_field(ada.put("/parts/{id}/scrap-value", body), "scrap_value")
    }

    expect ada.put("/parts/{id}/scrap-value", `{"scrap_value":1.20}`).status() == 200
  })
}

// Sends this JSON to each route that saves an amount. If `saved` is none, it has to be refused.
fn expect_read_as(sam: TestClient, ada: TestClient, written: Str, saved: Cost?) {
  for (field, reply) in [
    ("cost", firm.record(sam, "1/receipts", "2026-05-01", 1, ",\"cost\":{written}")),
    ("scrap_value", ada.put("/parts/1/scrap-value", "\{\"scrap_value\": {written} }")),
  ] {
    if saved is some(amount) {
      expect reply.status() < 300 and reply.json_at(field) == "{amount}"
    } else {
      expect is_bad_field(reply, field)
    }
  }
}

test "every route takes an amount just if it has at most two digits after the point" (drawn: Cost) {
  with_server(() => {
    (sam, ada) = firm.one_part_in_ulm()
    (euros, cents) = (drawn.units / 100, drawn.units % 100)
    for places in [0, 1, 2, 3, 4, 30] {
      digits = "{cents.zero_pad(2)}{"0".repeat(28)}"
      number = if places == 0 { "{euros}" } else { "{euros}.{digits[..places]}" }
      saved: Cost? = if places <= 2 { drawn.round(places, :down) } else { none }
      for written in [number, "\"{number}\""] { expect_read_as(sam, ada, written, saved) }
    }
  })
}

test "an exponent or an escape hides no digit, and what isn't an amount is refused" {
  with_server(() => {
    (sam, ada) = firm.one_part_in_ulm()
    for written in ["1.25e1", "1.25E+001", "125e-1", `"12.5\u0030"`] {
      expect_read_as(sam, ada, written, 12.50)
    }

    for written in [
      "12.500e0",
      "1.250E1",
      `"12.5\u00300"`,
      `"12\u002e500"`,
      `"1.000.000"`,
      `"12,50"`,
      `"12."`,
      `".50"`,
      `"+1"`,
      `""`,
      "-1",
      "100000000.01",
      "1e30",
      "null",
      "true",
      "[1]",
    ] {
      expect_read_as(sam, ada, written, none)
    }
  })
}
