// Days, as the town counts them.
import time { Date }
import tzdata
import zone { Zone }
import /share/town

fn town_zone() -> Zone {
  tzdata.load(town.time_zone) else panic("the town's time zone is unknown")
}

pub fn day_of(moment: Moment) -> Date { town_zone().to_local(moment).date }
