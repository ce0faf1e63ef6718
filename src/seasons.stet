// A season is a calendar quarter.
import time { Date }

// The number of quarters since the year 0 began.
pub type Season = Int where 0 <= it < 40_000

// How many seasons a store remembers, counting the current one.
pub type Kept = Int where it >= 1

pub fn of(date: Date) -> Season { date.year * 4 + (date.month - 1) / 3 }

pub fn name(season: Season) -> Text { "{season / 4}-Q{season % 4 + 1}" }

// A season that's yet to come hasn't expired, so a clock that's set back forgets nothing.
pub fn is_expired(season: Season, today: Date, kept: Kept) -> Bool { of(today) - season >= kept }

// With four seasons kept, a pair is hidden for at least the nine calendar months after the one that
// it was recorded in, and is free again in the twelfth.
pub proof fn lasts_as_long_as_promised(recorded: Date, today: Date, kept: Kept) {
  claim if months_apart(recorded, today) <= 3 * (kept - 1) {
    not is_expired(of(recorded), today, kept)
  }

  claim if months_apart(recorded, today) >= 3 * kept { is_expired(of(recorded), today, kept) }
}

spec fn months_apart(from: Date, to: Date) -> Int {
  (to.year - from.year) * 12 + to.month - from.month
}

test "a season expires as a quarter begins" {
  season = of(Date { year: 2027, month: each(1, 3), day: each(1, 31) })
  expect name(season) == "2027-Q1"
  expect not is_expired(season, Date { year: 2027, month: 12, day: 31 }, 4)
  expect is_expired(season, Date { year: 2028, month: 1, day: 1 }, 4)
  expect not is_expired(season, Date { year: 0, month: 1, day: 1 }, 1)
  expect not is_expired(season, Date { year: 9999, month: 12, day: 31 }, Int.max_value())
}
