// Dates and times as the league's clock shows them, wherever the reader is.
import locale
import time
import ../../share/league_zone { league_zone }
import ../../src/games { Slot }

// As in "Mar 4, 2027, 7:30 PM".
pub fn date_and_time(at: Moment) -> Text { locale.date_time(at, zone: league_zone) }

// As in "Thu, Mar 4".
pub fn short_day(day: time.Date) -> Text {
  "{locale.date(day, :short_weekday)}, {locale.date(day, :month_and_day)}"
}

// As in "Thu, Mar 4, 7:30 PM".
pub fn day_and_time(slot: Slot) -> Text { "{short_day(slot.date)}, {locale.time(slot.time)}" }
