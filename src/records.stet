// A permit's whole record, as its screen shows it.
import server/backend { User }
import ./model/entry { Entry }
import ./model/permit { Permit }
import ./permits { Particulars }
import ./record/history { HistoryLine }
import ./record/stamp { Stamp, stamp_of }
import ./state { State }

pub data Record {
  number: Text,
  particulars: Particulars,
  contractor: Text,
  issued: Stamp,
  closed: Stamp?,
  history: List<HistoryLine>,
}

export query show(user: User, db: State, number: Text) -> Record {
  entries = db.history_for(user, number)
  standing = permit.replay(entries) else panic("a history begins with its permit's issue")
  record_of(number, standing, entries)
}

fn record_of(number: Str, standing: Permit, entries: [Entry]) -> Record {
  Record {
    number,
    particulars: Particulars(standing.details),
    contractor: standing.details.contractor.name,
    issued: stamp_of(entries, 1),
    closed: standing.closed_in.map(it => stamp_of(entries, it)),
    history: history.lines_of(entries),
  }
}
