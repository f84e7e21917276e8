// The proofs begin with a part's history, policy, need, scrap value and last appraisal. This checks
// that the server saves and finds the right ones.
import keys
import server/scenarios { Reply, TestClient }
import ./faults
import ./firm { test_keys, with_server }
import ./histories { Entry, History, Period }
import ./ledger { Movement }
import ./model { Valued }

with scenarios
with Keys, keys.KeyChecks = test_keys()

fn send(keeper: TestClient, part_id: Int, movement: Movement) -> Reply {
  body = json.object()
    .put("date", movement.date)
    .put("store_id", movement.store_id)
    .put("quantity", movement.quantity)
  (kind, whole) = match movement.action {
    :receipt(cost) => ("receipts", body.put("cost", cost))
    :issue => ("issues", body)
    :issue_return(issue_id, _) => ("returns", body.put("issue_id", issue_id))
    :transfer(to_store_id) => ("transfers", body.put("to_store_id", to_store_id))
    :scrap => ("scrappings", body)
    :count(_) => ("counts", body)
  }

  keeper.post("/parts/{part_id}/{kind}", whole.finish())
}

// The server has to accept an entry for part 1 just if it's possible, in an open year, and not a
// movement on a day that's counted.
fn enter_in_both(
  keeper: TestClient,
  edit history: History,
  entry: Entry,
  earliest: Int,
  first_open: Int,
) {
  var next = copy history
  movement = next.enter(entry, earliest) else return
  reply = match entry {
    :record(_) | :count(_, _, _) => send(keeper, 1, movement)
    :cancel(_) => keeper.post("/movements/{movement.id}/cancel", "")
  }

  is_closed = movement.date.year < first_open
  is_counted = entry is not :cancel(_) and model.is_day_counted(history.movements, movement)
  if is_closed or is_counted or faults.fault(next.settled()) is not none {
    expect reply.status() == 409
    expect (reply.text_at("code") == "year_closed") == is_closed
    expect (reply.text_at("code") == "day_counted") == (is_counted and not is_closed)
    return
  }

  expect reply.status() == if entry is :cancel(_) { 200 } else { 201 }
  if entry is not :cancel(_) {
    next.movements[next.movements.size - 1].id = reply.int_at("id")
  }

  history = next
}

data Listed is json.Json { id: Int, date: time.Date, difference: Int? }

fn listed(keeper: TestClient) -> List<Listed> {
  json.decode<List<Listed>>(keeper.get("/parts/1/movements?limit=100").json_at("items"))
}

test "no new movement changes the difference of a count that's recorded for its day" (
  entries: [Entry; 30],
) {
  with_server(() => {
    sam = firm.storekeeper()
    var pumps = histories.with_straddling_returns()
    for movement in pumps.movements { expect send(sam, 1, movement).int_at("id") == movement.id }

    // Another part's count holds nothing up.
    expect firm.record(sam, "2/receipts", "2024-06-01", 3, `,"cost":10`).status() == 201
    expect firm.record(sam, "2/counts", "2025-12-31", 3).status() == 201

    var before = listed(sam)
    for entry in entries {
      enter_in_both(sam, edit pumps, entry, 0, 0)
      after = listed(sam)
      if after.get(before.size) is some(new) {
        expect before.all(earlier => earlier.date != new.date or after.has(earlier))
      }

      before = after
    }
  })
}

fn figures_at(accountant: TestClient, path: Str) -> Figures {
  json.decode<Figures>(accountant.get(path).json_at("figures"))
}

// A part has no line until it has a receipt that isn't canceled.
fn line_of(
  accountant: TestClient,
  year: Int,
  part_id: Int,
  history: History,
  valued: Valued,
) -> Figures {
  path = "/years/{year}/parts/{part_id}"
  if valued.has_line {
    (line, shelves) = (accountant.get(path), model.shelves_at_end(history.movements, year))
    expect line.int_at("on_hand") == shelves.on_hand()
    expect line.int_at("count_difference") == shelves.difference
    expect line.int_at("uncounted") == shelves.uncounted()
    expect line.int_at("without_cost") == valued.without_cost()
    expect line.int_at("on_hand") <= line.int_at("appraisal.quantity")
    return figures_at(accountant, path)
  }

  expect accountant.get(path).status() == 404
  Figures.zero()
}

test "the server matches the model through three closes, and a closed year stays as it was" (
  periods: [Period; 3],
) {
  with_server(() => {
    (sam, ada, eva) = (firm.storekeeper(), firm.accountant(), firm.hire("eva", "engineer"))
    expect eva.post("/machines", `{"serial":"A","customer":"C"}`).status() == 201

    // Part 2 only lies there, and has to be left alone.
    var pumps = histories.with_straddling_returns(), shafts = History {}
    shafts.receive("2024-06-01", 3, 10)
    for movement in pumps.movements { expect send(sam, 1, movement).int_at("id") == movement.id }
    expect send(sam, 2, shafts.movements[0]).status() == 201

    var last = List<Valued>(), closed_lines = List<Text>()
    for at, period in periods {
      (year, policy) = (2024 + at, period.policy())
      first_open = if at == 0 { 0 } else { year }
      for n, entry in period.entries {
        // Every fourth one may be for a closed year.
        enter_in_both(sam, edit pumps, entry, if n % 4 == 0 { 0 } else { first_open }, first_open)
      }

      expect ada.put("/years/{year}/policy", json.encode(policy)).status() == 200
      _ = if period.needed == 0 {
        eva.delete("/machines/1/needs/1")
      } else {
        eva.put("/machines/1/needs/1", json.object().put("quantity", period.needed).finish())
      }

      body = json.object().put("scrap_value", period.scrap_value()).finish()
      expect ada.put("/parts/1/scrap-value", body).status() == 200

      now: List<Valued> = [
        model.value(pumps.movements, year, policy, period.needed, period.scrap_value()),
        model.value(shafts.movements, year, policy, 0),
      ]
      lines = [line_of(ada, year, 1, pumps, now[0]), line_of(ada, year, 2, shafts, now[1])]
      for i, line in lines { model.expect_figures(line, last.get(i), now[i]) }

      closed_lines.push(ada.get("/years/{year}/parts").body)
      firm.close(ada, year)
      expect figures_at(ada, "/years/{year}") == lines[0].plus(lines[1])
      last = now
    }

    for at, lines in closed_lines { expect ada.get("/years/{2024 + at}/parts").body == lines }
  })
}

test "closing last year as proposed never changes this year's preview" (
  last: Period,
  this: Period,
) {
  is_first_close = each(true, false)
  with_server(() => {
    (sam, ada, eva) = (firm.storekeeper(), firm.accountant(), firm.hire("eva", "engineer"))
    var pumps = histories.with_straddling_returns()
    for movement in pumps.movements { expect send(sam, 1, movement).int_at("id") == movement.id }
    for entry in last.entries { enter_in_both(sam, edit pumps, entry, 0, 0) }
    for entry in this.entries { enter_in_both(sam, edit pumps, entry, 2026, 0) }

    // The two years differ in their bands, their needs and their parts.
    for (year, period) in [(2025, last), (2026, this)] {
      expect ada.put("/years/{year}/policy", json.encode(period.policy())).status() == 200
      machine = json.object()
        .put("serial", "{year}")
        .put("customer", "C")
        .put("in_service_until", "{year + 1}-06-30")
      id = eva.post("/machines", machine.finish()).int_at("id")
      need = json.object().put("quantity", period.needed).finish()
      if period.needed > 0 {
        expect eva.put("/machines/{id}/needs/1", need).status() == 200
      }
    }

    expect firm.record(sam, "2/receipts", "2026-01-01", 3, `,"cost":10`).status() == 201
    body = json.object().put("scrap_value", this.scrap_value()).finish()
    expect ada.put("/parts/1/scrap-value", body).status() == 200
    if not is_first_close { firm.close(ada, 2024) }

    firm.set_clock("2026-12-31T12:00:00Z")
    (totals, lines) = (figures_at(ada, "/years/2026"), ada.get("/years/2026/parts").body)
    firm.close(ada, 2025)
    expect figures_at(ada, "/years/2026") == totals and ada.get("/years/2026/parts").body == lines
  })
}
