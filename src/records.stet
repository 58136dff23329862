// A permit's whole record, as it stands or as it once stood. Either is made by replaying its
// history.
import calls
import time { Date }
import server/backend { Now, User }
import /share/sheet_revision { SheetRevision }
import ./calendar
import ./model/entry { Entry }
import ./model/outstanding
import ./model/permit { Permit }
import ./permits { Particulars }
import ./record/drawings { Sheet }
import ./record/findings { Findings }
import ./record/history { HistoryLine }
import ./record/set_records { SetRecord }
import ./record/stamp { Stamp, stamp_of }
import ./record/timeline { Period }
import ./state { Powers, State }

pub data Record {
  number: Text,
  particulars: Particulars,
  contractor: Text,
  issued: Stamp,
  closed: Stamp?,
  sheets: List<Sheet>,
  sets: List<SetRecord>,
  waiting: List<Text>,  // the name of each item that's waiting for review
  in_force: List<SheetRevision>,
  periods: List<Period>,
  findings: Findings,
  obstacles: List<Text>,  // to closing it
  history: List<HistoryLine>,
  may: Powers,
}

// Which part of the history a record is made from.
pub type Viewpoint = present | end_of(Date) | just_after(Stamp)

// The stretch of time that a permit's chart covers. Its ends are the same from any viewpoint.
pub data Axis { start: Moment, end: Moment, shown_until: Moment }

pub data PermitPage {
  record: Record?,  // none for a day before the permit was issued
  viewpoint: Viewpoint,
  axis: Axis,
  may_see_notes: Bool,
  today: Date,
  entry_days: List<Date>,  // the day of each entry in the whole history
}

// Shows the permit as it stood just after `entry`, or else at the end of `day`, or else now.
export query show(
  user: User,
  db: State,
  now: Now,
  number: Text,
  day: Date? = none,
  entry: Int? = none,
) -> PermitPage {
  claim if succeeds and db.history_for(user, number) returns saved {
    if entry is some(last) {
      identical(result.record, as_it_stood(number, saved[..last]))
    } else if day is some(chosen) and chosen < calendar.day_of(now) {
      identical(result.record, as_it_stood(number, saved[..made_by(saved, chosen)]))
    } else {
      identical(result.record, as_it_stands(db, number, saved, user))
    }
  }

  entries = db.history_for(user, number)
  (today, entry_days) = (calendar.day_of(now), entries.map(it => calendar.day_of(it.at)))
  viewpoint = viewpoint_of(entries, today, day, entry)
  known_count = match viewpoint {
    :present => entries.size
    :end_of(past_day) => calendar.count_through(entry_days, past_day)
    :just_after(last) => last.entry
  }

  known = entries[..known_count]
  record = permit.replay(known).map(standing => {
    // The past can only be read.
    may = if viewpoint is :present { db.powers(user, number, standing) } else { Powers {} }
    record_of(number, standing, known, may)
  })

  axis = axis_of(entries, today, viewpoint)
  PermitPage {
    record,
    viewpoint,
    axis,
    may_see_notes: state.may_see_notes(user),
    today,
    entry_days,
  }
}

// A past record is made from these entries alone, and has no buttons.
spec fn as_it_stood(number: Str, known: [Entry]) -> Record? {
  permit.replay(known).map(standing => record_of(number, standing, known, Powers {}))
}

spec fn as_it_stands(db: State, number: Str, entries: [Entry], user: User) -> Record? {
  permit.replay(entries)
    .map(standing => record_of(number, standing, entries, db.powers(user, number, standing)))
}

pub spec fn made_by(entries: [Entry], day: Date) -> Size {
  calendar.count_through(entries.map(it => calendar.day_of(it.at)), day)
}

fn viewpoint_of(entries: [Entry], today: Date, day: Date?, entry: Int?) -> Viewpoint {
  if entry is some(last) {
    if not (1 <= last <= entries.size) { fail calls.not_found("This permit has no entry {last}.") }
    return :just_after(stamp_of(entries, last))
  }

  if day is some(chosen) and chosen < today { :end_of(chosen) } else { :present }
}

fn axis_of(entries: [Entry], today: Date, viewpoint: Viewpoint) -> Axis {
  (first, last) = (entries[0], entries[entries.size - 1])
  end = calendar.end_of(if last.act is :closed { calendar.day_of(last.at) } else { today })
  shown_until = match viewpoint {
    :present => end
    :end_of(past_day) => calendar.end_of(past_day)
    :just_after(latest) => latest.at
  }

  Axis { start: calendar.start_of(calendar.day_of(first.at)), end, shown_until }
}

fn record_of(number: Str, standing: Permit, entries: [Entry], may: Powers) -> Record {
  // The claim on `show` calls this too, so it wouldn't notice a slip here.
  claim result.may == may
  claim every id: SheetRevision {
    result.in_force.has(id) == (standing.in_force.get(id.sheet) == id.label)
  }

  items = outstanding.all(standing)
  sheets = drawings.sheets_of(standing, entries, items)
  waiting = drawings.waiting_names(standing, sheets)
  Record {
    number,
    particulars: Particulars(standing.details),
    contractor: standing.details.contractor.name,
    issued: stamp_of(entries, 1),
    closed: standing.closed_in.map(it => stamp_of(entries, it)),
    sheets,
    sets: set_records.sets_of(standing, entries, items),
    waiting,
    in_force: standing.drawings_in_force(),
    periods: timeline.periods_of(entries),
    findings: findings.findings_of(standing, entries),
    obstacles: standing.obstacles(),
    history: history.lines_of(entries),
    may,
  }
}
