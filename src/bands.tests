const bands: List<Band> = [
  Band { min_age_months: 60, percent: 90 },
  Band { min_age_months: 12, min_years_of_supply: 2.5, percent: 30 },
  Band { min_age_months: 24, min_years_of_supply: 5, percent: 50 },
]

test "a band starts exactly at its thresholds, and needs both" {
  expect percent(bands, 12, 2.5) == 30
  expect percent(bands, 11, 2.5) == 0 and percent(bands, 12, 2.4) == 0
}

test "the highest band wins, in whatever order they're listed" {
  expect percent(bands, 24, 5.0) == 50 and percent(bands, 60, 5.0) == 90
  expect percent([], 600, none) == 0
}

test "a part that's never used reaches every threshold of supply" {
  expect percent(bands, 24, none) == 50 and percent(bands, 11, none) == 0
}
