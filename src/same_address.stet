// The other permits at a permit's address, as they stand today.
import time { Date }
import server/backend { User }
import ./calendar
import ./register { Status }
import ./state { State }

pub data OtherPermit {
  key number: Text,
  work: Text,
  contractor: Text,
  issued: Date,
  status: Status,
}

export query others(user: User, db: State, number: Text) -> List<OtherPermit> {
  lines = db.others_at_address(user, number).map(((other, saved)) => OtherPermit {
    number: other,
    work: saved.details.work,
    contractor: saved.details.contractor.name,
    issued: calendar.day_of(db.entry_for(user, other, 1).at),
    status: register.status_of(saved),
  })

  // A year's ten thousandth number is higher than the one before it, and longer.
  lines
    .sorted_by(it => (it.status is not :closed, it.issued, it.number.size, it.number[..]))
    .reversed()
}
