import error
import time { Date, Year }
import zone

const german_time: Str = "CET-1CEST,M3.5.0,M10.5.0/3"

// Anything earlier is a typing mistake.
const first_year = 1900

// A date that someone types in. One that's already saved may be earlier, so read that as a Date.
pub type EnteredDate = Date where it.year >= first_year, "can't be before 1900"

// A year in a path that didn't fit its type would get 404, so this is a check instead.
pub fn refuse_if_too_early(year: Year) {
  claim fails == (year < 1900)

  if year < first_year {
    fail error.with_field(error.bad_request("year can't be before 1900"), "year")
  }
}

// The firm's days and years turn at midnight in Germany, wherever the server is.
pub fn date_at(moment: Moment) -> Date {
  germany = zone.parse_posix(german_time) else panic("german_time is a valid zone")
  germany.to_local(moment).date
}

pub fn today() -> Date { date_at(Clock.now()) }

expect time.parse("2026-12-31T22:59:59Z").map(moment => date_at(moment).year) == 2026
expect time.parse("2026-12-31T23:00:00Z").map(moment => date_at(moment).year) == 2027
