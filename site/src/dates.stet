// Moments are always written in the town's time, so that everyone reads the same date.
import locale
import ../../share/town

pub fn day_text(at: Moment) -> Text { locale.moment_date(at, zone: town.time_zone) }

pub fn time_text(at: Moment) -> Text { locale.moment_time(at, zone: town.time_zone) }
