// The accountant's rules for how far to write a piece down.
import json { Json }
import ./stock { UsageYears, YearsOfSupply }

pub type Percent = Int where 0 <= it <= 100
pub type Months = Int where it >= 0
pub type SupplyThreshold = YearsOfSupply where it >= 0

// A band applies to a piece that reaches both of its thresholds.
pub data Band is Json {
  min_age_months: Months = 0,
  min_years_of_supply: SupplyThreshold = 0,
  percent: Percent,
}

pub type Bands = List<Band> where it.size <= 200, "can have at most 200 bands"

pub data Policy {
  bands: Bands,
  max_percent_if_needed: Percent,  // The cap for pieces that a customer's machine still needs.
  usage_years: UsageYears = 3,     // How far back usage counts.
}

pub Policy is Json { is_saved = true }

// A supply of none lasts forever.
fn Band.applies(self, age_months: Int, supply: YearsOfSupply?) -> Bool {
  age_months >= @min_age_months and (supply is not some(years) or years >= @min_years_of_supply)
}

// The claims' own account of where a band starts, so that they don't rest on `applies`.
spec fn falls_short(age_months: Int, supply: YearsOfSupply?, band: Band) -> Bool {
  age_months < band.min_age_months or (supply is some(years) and years < band.min_years_of_supply)
}

// Returns the percentage of the highest band that applies, or 0 if none does.
pub fn percent(bands: [Band], age_months: Int, supply: YearsOfSupply?) -> Percent {
  claim every band in bands {
    falls_short(age_months, supply, band) or band.percent <= result
  }

  claim result == 0 or any band in bands {
    not falls_short(age_months, supply, band) and band.percent == result
  }

  var highest: Percent = 0
  for band in bands {
    if band.applies(age_months, supply) { highest = max(highest, band.percent) }
  }

  highest
}

// However the bands are set, a piece never gains value by lying longer or by being used less.
pub proof fn idler_is_never_worth_more(
  bands: [Band],
  age: Int,
  later_age: Int,
  supply: YearsOfSupply,
  longer_supply: YearsOfSupply?,
) {
  require age <= later_age, longer_supply is not some(years) or supply <= years

  claim percent(bands, age, supply) <= percent(bands, later_age, longer_supply)
  claim percent(bands, age, none) <= percent(bands, later_age, none)
}
