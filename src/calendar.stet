import time { Date }
import zone

const german_time: Str = "CET-1CEST,M3.5.0,M10.5.0/3"

// A date that someone types in. One that's already saved may be earlier, so read that as a Date.
pub type EnteredDate = Date where it.year >= 1900, "can't be before 1900"

// The firm's days and years turn at midnight in Germany, wherever the server is.
pub fn date_at(moment: Moment) -> Date {
  germany = zone.parse_posix(german_time) else panic("german_time is a valid zone")
  germany.to_local(moment).date
}

pub fn today() -> Date { date_at(Clock.now()) }

expect time.parse("2026-12-31T22:59:59Z").map(moment => date_at(moment).year) == 2026
expect time.parse("2026-12-31T23:00:00Z").map(moment => date_at(moment).year) == 2027
