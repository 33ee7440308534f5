// Converts between instants and what the league's clock and calendar show.
import calls
import time
import tzdata
import zone { LocalTime, Zone }
import ../share/league_zone { league_zone }

fn eastern() -> Zone {
  tzdata.load(league_zone) else panic("the league's zone is in tzdata")
}

pub fn local(at: Moment) -> LocalTime { eastern().to_local(at) }

// On the night that the clocks go back, a time that comes twice means the first.
pub fn moment(date: time.Date, time_of_day: time.TimeOfDay) -> Moment {
  match eastern().to_moment(LocalTime { date, time: time_of_day }) {
    :unique(at) | :ambiguous(at, _) => at
    :skipped(_, _) => fail calls.invalid("The clocks go forward then, and skip that time.")
  }
}

// When a day begins, and when the next one does. It may be 23 or 25 hours long.
pub fn day_of(date: time.Date) -> (Moment, Moment) {
  start = eastern().start_of_day(date)
  (start, date.plus_days(1).map(next => eastern().start_of_day(next)) else (start + 24h))
}

// As in "Mar 4, 2027 at 7:30 PM".
pub fn in_words(at: Moment) -> Text { eastern().format("%b %-d, %Y at %-I:%M %p", at) }
