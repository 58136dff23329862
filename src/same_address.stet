// The other permits at a permit's address, as they stand today.
import time { Date }
import server/backend { User }
import ./calendar
import ./register { Status }
import ./state { State }

pub data OtherPermit {
  key number: Text,
  work: Text,
  contractor: Text,
  issued: Date,
  status: Status,
}

export query others(user: User, db: State, number: Text) -> List<OtherPermit> {
  claim if succeeds {
    every other: Text {
      result.any(it => it.number == other) == db.is_listed_beside(user, number, other)
    }
  }

  claim if succeeds {
    every i in 0..result.size {
      every j in 0..i { result[j].number != result[i].number }
    }
  }

  claim if succeeds {
    every i in 1..result.size { may_come_before(result[i - 1], result[i]) }
  }

  lines = db.others_at_address(user, number).map(((other, saved)) => OtherPermit {
    number: other,
    work: saved.details.work,
    contractor: saved.details.contractor.name,
    issued: calendar.day_of(db.entry_for(user, other, 1).at),
    status: register.status_of(saved),
  })

  // A year's ten thousandth number is higher than the one before it, and longer.
  lines
    .sorted_by(it => (it.status is not :closed, it.issued, it.number.size, it.number[..]))
    .reversed()
}

spec fn may_come_before(one: OtherPermit, next: OtherPermit) -> Bool {
  if (one.status is :closed) != (next.status is :closed) { return next.status is :closed }
  if one.issued != next.issued { return next.issued < one.issued }
  if one.number.size != next.number.size { return next.number.size < one.number.size }
  not (one.number < next.number)
}
