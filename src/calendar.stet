// Days, as the town counts them.
import time { Date }
import tzdata
import /share/town

const town_zone = tzdata.load(town.time_zone) else panic("the town's time zone is unknown")

pub fn day_of(moment: Moment) -> Date { town_zone.to_local(moment).date }

pub fn start_of(day: Date) -> Moment { town_zone.start_of_day(day) }

pub fn end_of(day: Date) -> Moment { start_of(day.plus_days(1) else day) }

// Given the day of each entry in a history, returns how many had been made by the end of `day`.
// Those are always its first ones, even if the server's clock was once set back.
pub fn count_through(entry_days: [Date], day: Date) -> Size {
  claim result <= entry_days.size
  claim every i in 0..result { not (day < entry_days[i]) }
  claim result == entry_days.size or day < entry_days[result]

  entry_days.find_where(it => day < it) else entry_days.size
}
