// Proves that the past never changes. Nothing calls this code. `State.rules` shows that each change
// meets what's required here of `before` and `after`.
import time { Date }
import server/backend { Now, User }
import ./calendar
import ./records
import ./state { State }

// Once a day is over, its record is the same for every reader, whatever has been saved since.
pub proof fn past_day_is_fixed(
  before: State,
  after: State,
  reader: User,
  later_reader: User,
  now: Now,
  later: Now,
  number: Text,
  day: Date,
) {
  require day < calendar.day_of(now) and day < calendar.day_of(later)
  require after.continues(before, number)
  require after.has_only_added_after(before, number, day)
  claim if records.show(reader, before, now, number, day, none) returns first
      and records.show(later_reader, after, later, number, day, none) returns second {
    identical(first.record, second.record)
  }

  if before.history_for(reader, number) returns earlier
      and after.history_for(later_reader, number) returns all {
    prove identical(all[..earlier.size], earlier)
    prove every i in earlier.size..all.size { day < calendar.day_of(all[i].at) }
    count = records.made_by(earlier, day)
    prove records.made_by(all, day) == count
  }
}

// So is the record just after any entry.
pub proof fn past_entry_is_fixed(
  before: State,
  after: State,
  reader: User,
  later_reader: User,
  now: Now,
  later: Now,
  number: Text,
  day: Date?,
  entry: Int,
) {
  require after.continues(before, number)
  claim if records.show(reader, before, now, number, day, entry) returns first
      and records.show(later_reader, after, later, number, day, entry) returns second {
    identical(first.record, second.record)
  }
}
