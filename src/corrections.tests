// Entries that are put right in an open year, through to its close. Each case goes on from the
// last.
import keys
import server/scenarios
import ./figures { Changes }
import ./firm {
  Firm, a, b, c, d, difference, figures_of, is_conflict, record, test_keys, with_server,
}

with scenarios
with Keys, keys.KeyChecks = test_keys()

fn Firm.the_long_way_out_of_a_counted_day(self) {
  count = record(@sam, "{a}/counts", "2025-06-30", 12)
  expect difference(count) == 2
  issue = record(@sam, "{a}/issues", "2025-07-01", 11)
  expect is_conflict(record(@sam, "{a}/receipts", "2025-06-30", 5, `,"cost":6000`), "day_counted")
  expect is_conflict(@sam.post("/movements/{count.int_at("id")}/cancel", ""), "overdrawn")

  @cancel(issue)
  @cancel(count)
  @receive(a, "2025-06-30", 5, 6_000)
  expect difference(record(@sam, "{a}/counts", "2025-06-30", 17)) == 2
  expect record(@sam, "{a}/issues", "2025-07-01", 11).status() == 201
  expect @line(a).int_at("on_hand") == 6 and @line(a).int_at("appraisal.used") == 11
  expect figures_of(@line(a)) == (7_000, 0, Changes { usage: -9_000 })
}

fn Firm.a_count_does_not_undo_an_issue(self) {
  issue = record(@sam, "{b}/issues", "2025-12-20", 10)
  expect difference(record(@sam, "{b}/counts", "2025-12-31", 10)) == 10
  expect @line(b).int_at("appraisal.used") == 10
  expect figures_of(@line(b)) == (10_000, 0, Changes { usage: -9_000 })

  @cancel(issue)
  expect @line(b).int_at("appraisal.used") == 0 and @line(b).int_at("count_difference") == 0
  expect figures_of(@line(b)) == (10_000, 9_000, Changes {})
}

fn Firm.a_faulty_delivery(self) {
  receipt = record(@sam, "{c}/receipts", "2025-06-01", 10, `,"cost":12000`)
  scrapping = record(@sam, "{c}/scrappings", "2025-06-02", 10)
  expect figures_of(@line(c)) == (12_000, 0, Changes { scrapping: -9_000 })

  @cancel(scrapping)
  @cancel(receipt)
  expect figures_of(@line(c)) == (10_000, 9_000, Changes {})
}

fn Firm.a_policy_is_sent_whole(self) {
  expect record(@sam, "{d}/issues", "2025-03-01", 2).status() == 201
  over_one_year = firm.band_for_idle_parts.replace(`"bands"`, `"usage_years":1,"bands"`)
  expect @ada.put("/years/2025/policy", over_one_year).int_at("policy.usage_years") == 1
  expect @line(d).json_at("appraisal.years_of_supply") == "4.0"
  expect figures_of(@line(d)) == (8_000, 0, Changes { usage: -1_800, recovery: -7_200 })

  expect @ada.put("/years/2025/policy", firm.band_for_idle_parts).int_at("policy.usage_years") == 3
  expect @line(d).json_at("appraisal.years_of_supply") == "12.0"
  expect figures_of(@line(d)) == (8_000, 7_200, Changes { usage: -1_800 })
}

test "a mistake counts until it's put right, and the year closes with the corrections" {
  with_server(() => {
    office = Firm.with_idle_parts(["Ulm"])
    office.the_long_way_out_of_a_counted_day()
    office.a_count_does_not_undo_an_issue()
    office.a_faulty_delivery()
    office.a_policy_is_sent_whole()
    office.close(2025, 35_000, 25_200, Changes { usage: -10_800 })
  })
}
