// Dates and times as the league's clock shows them, wherever the reader is.
import locale
import ../../share/league_zone { league_zone }

// As in "Mar 4, 2027, 7:30 PM".
pub fn date_and_time(at: Moment) -> Text { locale.date_time(at, zone: league_zone) }
