// Writes the history of an invented permit. Each act has to pass the same tests as a real one.
import time { Date }
import /share/inspection_kind { InspectionKind }
import /share/sheet_revision { SheetRevision }
import ../calendar
import ../model/advance { advance }
import ../model/entry { Act, Author, Contractor, Details, Entry, Outcome, Row }
import ../model/outstanding
import ../model/permit { Permit }
import ../model/texts { Line, Reason }
import ../state { Note, Sample }

pub data Cast { technician: Author, reviewer: Author, inspector: Author, contractor: Author }
pub data Site { address: Line, work: Line, owner: Line }

pub type Job {
  cast: Cast,
  today: Date,
  clock: Moment,
  standing: Permit,
  entries: List<Entry> = [],
  notes: List<Note> = [],
}

// Issues the permit. Here and below, `days_ago` counts working days.
pub fn Job.new(
  cast: Cast,
  today: Date,
  days_ago: Int,
  site: Site,
  required: List<InspectionKind>,
) -> Job {
  contractor = Contractor { id: cast.contractor.id, name: cast.contractor.name }
  details = Details { address: site.address, work: site.work, owner: site.owner, contractor }
  var job = Job {
    cast,
    today,
    clock: morning(today, days_ago),
    standing: Permit { details, required },
  }

  job.sign(:issued(details, required), "Application complete and fees paid.")
  job
}

pub fn Job.finish(self) -> Sample { Sample { entries: @entries, notes: @notes } }

pub fn Job.go_to(edit self, days_ago: Int) { @clock = morning(@today, days_ago) }

fn morning(today: Date, days_ago: Int) -> Moment {
  var day = today, left = days_ago
  while left > 0 {
    day = day.plus_days(-1) else panic("the calendar goes back that far")
    if day.weekday() <= 5 { left -= 1 }
  }

  // So that the days don't all begin at the same minute.
  calendar.start_of(day) + 8h + 1m * (days_ago * 37 % 150)
}

pub fn Job.record(edit self, act: Act, reason: Reason) {
  advance(edit @standing, act)
  @sign(act, reason)
}

fn Job.sign(edit self, act: Act, reason: Reason) {
  author = match act.role() {
    :contractor => copy @cast.contractor
    :reviewer => copy @cast.reviewer
    :inspector => copy @cast.inspector
    :technician | :admin => copy @cast.technician
  }

  @entries.push(Entry { at: @clock, author, act, reason })
  @clock = @clock + 7m
}

// Submits revision 0 of each sheet, given its number and title.
pub fn Job.submit_each(edit self, sheets: [(Str, Line)]) {
  for (sheet, title) in sheets {
    @record(:submitted(SheetRevision { sheet, label: "0" }, title), "Issued for permit.")
  }
}

// The same, as one set.
pub fn Job.submit_set(edit self, name: Line, sheets: [(Str, Line)]) {
  rows = sheets.map(((sheet, title)) => Row { id: SheetRevision { sheet, label: "0" }, title })
  @record(:set_submitted(name, rows), "Issued for permit.")
}

pub fn Job.revise(edit self, sheet: Str, label: Str, change: Reason) {
  title =
    @standing.revisions.last_where(it => it.id.sheet == sheet)?.title else panic("no such sheet")
  @record(:submitted(SheetRevision { sheet, label }, title), change)
}

// Approves every revision that's waiting.
pub fn Job.approve(edit self, reason: Reason = "Reviewed for code compliance.") {
  for id in @waiting_revisions() { @record(:approved(id), reason) }
}

pub fn Job.send_back(edit self, reason: Reason) {
  for id in @waiting_revisions() { @record(:returned(id), reason) }
}

fn Job.waiting_revisions(self) -> List<SheetRevision> {
  outstanding.waiting(@standing).filter_map(item => {
    if item.subject is :revision(it) { copy it.id } else { none }
  })
}

pub fn Job.inspect(
  edit self,
  kind: InspectionKind,
  outcome: Outcome,
  sheets: [Str],
  reason: Reason,
) {
  checked = @standing.drawings_in_force().filter(it => sheets.has(it.sheet))
  @record(:inspected(kind, outcome, checked), reason)
}

pub fn Job.strike_last_result(edit self, reason: Reason) {
  last = @standing.inspections.last()?.id else panic("there's no result")
  @record(:result_struck(last), reason)
}

pub fn Job.clear_flags(edit self, reason: Reason) {
  for flag in @standing.open_flags() { @record(:flag_cleared(flag.id), reason) }
}

pub fn Job.note(edit self, author: Author, text: Reason) {
  @notes.push(Note { at: @clock, author, text })
}
