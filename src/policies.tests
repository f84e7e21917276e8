import keys
import server/scenarios
import ./bands { Band }
import ./firm { accountant, is_bad_field, test_keys, with_server }

with scenarios
with Keys, keys.KeyChecks = test_keys()

test "bands carry forward until a later year has its own" {
  with_server(() => {
    ada = accountant()
    for years in [1, 5] {
      body = "\{\"max_percent_if_needed\":0,\"usage_years\":{years},\"bands\":[]}"
      expect ada.put("/years/2026/policy", body).status() == 200
    }

    expect ada.get("/years/2019/policy").status() == 404
    expect ada.get("/years/2025/policy").int_at("policy.bands.size") == 2
    later = ada.get("/years/2027/policy")
    expect later.int_at("since_year") == 2026 and later.int_at("policy.usage_years") == 5
  })
}

test "a band that makes no sense is refused" {
  with_server(() => {
    ada = accountant()
    for band in [
      `{"percent":101}`,
      `{"percent":-1}`,
      `{"min_age_months":12}`,
      `{"percent":5,"min_years_of_supply":-1}`,
      `{"percent":5,"min_age":12}`,
    ] {
      body = "\{\"max_percent_if_needed\":0,\"bands\":[{band}]}"
      expect ada.put("/years/2026/policy", body).status() == 400
    }
  })
}

fn policy_with(bands: Size, usage_years: Int) -> Text {
  json.object()
    .put("max_percent_if_needed", 10)
    .put("usage_years", usage_years)
    .put("bands", List.filled(bands, Band { percent: 50 }))
    .finish()
}

test "a policy has at most 200 bands, and 1 to 30 years of usage" {
  with_server(() => {
    (ada, path) = (accountant(), "/years/2026/policy")
    expect ada.put(path, policy_with(200, 30)).status() == 200
    expect is_bad_field(ada.put(path, policy_with(201, 30)), "bands")
    for years in [0, 31] {
      expect is_bad_field(ada.put(path, policy_with(200, years)), "usage_years")
    }

    kept = ada.get(path)
    expect kept.int_at("policy.bands.size") == 200 and kept.int_at("policy.usage_years") == 30
  })
}
