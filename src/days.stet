// Which day each command goes by. `asked` is the day of --today, if that was given.
//
//   `check`, `status`, an offer   to_read     `asked`, or else the clock's
//   `record`, a pass              to_record   the same, but a clock that's been reset is refused
//   `expire`                      by_clock    since a mistyped year would delete every season
//   the warning of expiry         by_clock    since it's there to catch a mistyped year
//
// `serve` picks a day for each offer or turn, and the other commands pick one as they start.
import time { Date }
import ./refusals { Refusal }
import ./seasons { Season }

// No store is older than this, so a clock that reads earlier has been reset. The message of
// `Refusal.clock_reset` gives the year too.
const first_believed_year = 2027

pub fn by_clock() -> Date { time.date(Clock.now()) }

pub fn to_read(asked: Date?) -> Date { asked else by_clock() }

// A clock that's been reset would put pairs in a season that has expired by the time it's right.
pub fn to_record(asked: Date?) -> Date {
  // No other clock is refused, and no day that was asked for.
  claim fails == (asked is none and last Clock.now returned now and time.date(now).year < 2027)

  day = to_read(asked)
  if asked is none and day.year < first_believed_year { fail Refusal.clock_reset }
  day
}

// Whether `day` is the one that was asked for, or else that of the clock's latest reading.
pub spec fn means(asked: Date?, day: Date) -> Bool {
  asked == day or (asked is none and last Clock.now returned now and day == time.date(now))
}

// The same, of the day's season.
pub spec fn means_season(asked: Date?, season: Season) -> Bool {
  if asked is some(day) {
    season == seasons.of(day)
  } else {
    last Clock.now returned now and season == seasons.of(time.date(now))
  }
}
