// A slow model of a permit, which answers every question by searching the acts so far, and the
// generated steps to play on it. It's written from NOTES.md, and uses nothing of permit.stet.
import /share/inspection_kind { InspectionKind }
import /share/sheet_revision { SheetRevision }
import ./entry { Act, Details, FlagId, Outcome, Row }

pub type Sheet = plan | section
pub type Trade = framing | plumbing | electrical

// What follows the A in a sheet's number. With so few, two numbers often read the same.
pub table Mark | text: Str {
  one          | "1"
  zero         | "0"
  hyphen       | "-"
  dot          | "."
  letter       | "B"
}

pub type Spelling = List<Mark> where it.size <= 4

// Counts back from the newest.
pub type Pick = Int where 0 <= it <= 3

// A row of a set, with a new label, its sheet's newest label, or a number that may be a slip.
pub type RowPlan = revised(Sheet) | reused(Sheet) | spelled(Spelling)
pub type RowPlans = List<RowPlan> where it.size <= 4

// Each step is aimed at the permit as it stands, since an act that's drawn blind is nearly always
// refused.
pub type Step =
  | submit(Sheet)
  | submit_spelled(Spelling)
  | reuse_label(Pick)
  | approve(Sheet)
  | send_back(Sheet)
  | withdraw(Sheet)
  | rescind(Sheet)
  | rescind_any(Pick)
  | submit_set(RowPlans)
  | submit_both(extra: Spelling?)
  | resubmit_set(Pick)
  | approve_set(Pick)
  | send_back_set(Pick)
  | withdraw_set(Pick)
  | rescind_set(Pick)
  | inspect(Trade, Outcome, skipped: Sheet?)
  | strike(Pick)
  | clear(Pick)
  | require_trade(Trade)
  | waive(Trade)
  | amend(is_sold: Bool)
  | close
  | reopen

pub const first_required: List<InspectionKind> = [:framing, :plumbing]

// Without these, few runs would get as far as a flag or a closing.
pub const head_start: List<Step> = [
  :submit(:plan),
  :send_back(:plan),
  :reuse_label(0),
  :approve(:plan),
  :submit(:section),
  :approve(:section),
  :inspect(:framing, :passed, none),
  :inspect(:plumbing, :passed, :section),
  :submit(:plan),
  :submit(:section),
]

// The same for sets. The last one is waiting.
pub const set_start: List<Step> = [
  :submit_both(none),
  :send_back_set(0),
  :resubmit_set(0),
  :approve_set(0),
  :inspect(:framing, :passed, none),
  :inspect(:plumbing, :passed, :section),
  :submit_both(some([:letter])),
]

// The first act is the issue, and each act's entry number is one more than its index.
pub data Model { acts: List<Act> }

pub fn Model.new(details: Details) -> Model { Model { acts: [:issued(details, first_required)] } }

pub fn Model.act_for(self, step: Step) -> Act? {
  match step {
    :submit(sheet) =>
      :submitted(SheetRevision { sheet: number_of(sheet), label: "{@acts.size}" }, "Plan")
    :submit_spelled(marks) => :submitted(@row_for(:spelled(marks)).id, "Plan")
    :reuse_label(pick) => :submitted(copy try @revisions().reversed().get(pick), "Plan")
    :approve(sheet) => :approved(try @newest(sheet))
    :send_back(sheet) => :returned(try @newest(sheet))
    :withdraw(sheet) => :withdrawn(try @newest(sheet))
    :rescind(sheet) => :rescinded(try @in_force().first_where(it => it.sheet == number_of(sheet)))
    :rescind_any(pick) => :rescinded(copy try @revisions().reversed().get(pick))
    :submit_set(plans) => :set_submitted("Plans", plans.map(it => @row_for(it)))
    :submit_both(extra) => {
      var rows = Sheet.all.map(it => @row_for(:revised(it)))
      if extra is some(marks) { rows.push(@row_for(:spelled(marks))) }
      :set_submitted("Plans", rows)
    }
    :resubmit_set(pick) => copy @acts[(try @sets().reversed().get(pick)) - 1]
    :approve_set(pick) => :set_approved(@sets().size - pick)
    :send_back_set(pick) => :set_returned(@sets().size - pick)
    :withdraw_set(pick) => :set_withdrawn(@sets().size - pick)
    :rescind_set(pick) => :set_rescinded(@sets().size - pick)
    :inspect(trade, outcome, skipped) => {
      checked = @in_force().filter(it => it.sheet != skipped.map(number_of))
      :inspected(kind_of(trade), outcome, checked)
    }
    :strike(pick) => :result_struck(try @results().reversed().get(pick))
    :clear(pick) => :flag_cleared(try @flags().reversed().get(pick))
    :require_trade(trade) => :inspection_required(kind_of(trade))
    :waive(trade) => :inspection_waived(kind_of(trade))
    :amend(is_sold) =>
      :amended(Details { ..@details(), owner: if is_sold { "Otto Orr" } else { "Olive Orr" } })
    :close => :closed
    :reopen => :reopened
  }
}

fn Model.row_for(self, plan: RowPlan) -> Row {
  sheet = match plan {
    :revised(known) | :reused(known) => number_of(known)
    :spelled(marks) => "A{marks.map(it => Text(it.text)).join("")}"
  }

  used = if plan is :reused(known) { @newest(known) } else { none }
  Row { id: used else SheetRevision { sheet, label: "{@acts.size}" }, title: "Plan" }
}

fn number_of(sheet: Sheet) -> Text {
  if sheet is :plan { "A-1" } else { "S-1" }
}

fn kind_of(trade: Trade) -> InspectionKind {
  InspectionKind.from_name(trade.name) else panic("each trade has an inspection")
}

pub fn Model.accepts(self, act: Act) -> Bool {
  if @is_closed() { return act is :reopened }
  match act {
    :issued(_, _) | :reopened => false
    :amended(details) => details != @details()
    :inspection_required(kind) => not @required().has(kind)
    :inspection_waived(kind) =>
      @required().has(kind) and @required().size > 1 and @last_outcome(kind) is none
    :submitted(id, _) => not @is_slip(id.sheet)
      and not @revisions().any(other => other.sheet == id.sheet and @status(other) == "waiting")
      and not @singles_after(0).has(:approved(id))
    :withdrawn(id) | :approved(id) | :returned(id) =>
      @status(id) == "waiting" and not @sets().has(@last_submission(id).entry)
    :set_submitted(_, rows) => rows.size >= 2 and @accepts_in_turn(rows)
    :set_withdrawn(set) | :set_approved(set) | :set_returned(set) =>
      @members(set).any(it => @fate_of(it) == "waiting")
    :set_rescinded(set) => not @members(set).is_empty()
      and @members(set).all(it => @fate_of(it) == "approved" and @in_force().has(it.id))
    :rescinded(id) => @in_force().has(id)
    :inspected(kind, _, checked) => @required().has(kind) and not checked.is_empty()
    :result_struck(_) | :flag_cleared(_) => not @acts.has(act)
    :closed =>
      @required().all(kind => @last_outcome(kind) is some(:passed)) and @open_flags().is_empty()
  }
}

pub fn Model.is_closed(self) -> Bool {
  @acts.count(it => it is :closed) > @acts.count(it => it is :reopened)
}

pub fn Model.details(self) -> Details {
  for _, act in reverse @acts {
    if act is :issued(details, _) | :amended(details) { return details }
  }

  panic("it has been issued")
}

pub fn Model.required(self) -> List<InspectionKind> {
  InspectionKind.all.filter(kind => {
    times_added = @acts.count(it => it == :inspection_required(kind))
      + if first_required.has(kind) { 1 } else { 0 }
    times_added > @acts.count(it => it == :inspection_waived(kind))
  })
}

// ## Sheets

pub data Submission { id: SheetRevision, entry: Int }

pub fn Model.submissions(self) -> List<Submission> {
  var found = List<Submission>()
  for at, act in @acts {
    if act is :submitted(id, _) { found.push(Submission { id, entry: at + 1 }) }
    if act is :set_submitted(_, rows) {
      for row in rows { found.push(Submission { id: row.id, entry: at + 1 }) }
    }
  }

  found
}

fn Model.revisions(self) -> List<SheetRevision> { @submissions().map(it => it.id) }

pub fn Model.last_submission(self, id: SheetRevision) -> Submission {
  @submissions().last_where(it => it.id == id) else panic("it has been submitted")
}

fn Model.is_slip(self, sheet: Str) -> Bool {
  known = @revisions().map(it => it.sheet)
  not known.has(sheet) and known.any(other => {
    runs_of(other) == runs_of(sheet) or other.replace("-", "") == sheet.replace("-", "")
  })
}

fn runs_of(sheet: Str) -> List<Text> {
  var spaced = ""
  for at, byte in sheet.bytes {
    if at > 0 and byte.is_digit() != sheet[at - 1].is_digit() { spaced.add(" ") }
    spaced.push_char(if byte is '-' | '.' { ' ' } else { Char(byte) })
  }

  spaced.words().list().map(run => if run.to_int() is some(value) { "{value}" } else { Text(run) })
}

pub fn Model.newest(self, sheet: Sheet) -> SheetRevision? {
  @revisions().last_where(it => it.sheet == number_of(sheet))
}

pub fn Model.status(self, id: SheetRevision) -> Text { @fate_of(@last_submission(id)) }

// The first decision on its label after it was submitted is the one on it.
pub fn Model.fate_of(self, submission: Submission) -> Text {
  id = submission.id
  later = @singles_after(submission.entry)
  for act in later {
    if act == :returned(id) { return "returned" }
    if act == :withdrawn(id) { return "withdrawn" }
    if act == :approved(id) {
      return if later.has(:rescinded(id)) { "rescinded" } else { "approved" }
    }
  }

  "waiting"
}

// In the order of their sheets' numbers.
pub fn Model.in_force(self) -> List<SheetRevision> {
  singles = @singles_after(0)
  approvals = singles.filter_map(act => if act is :approved(id) { copy id } else { none })
  approvals
    .filter(
      id => id
        == approvals.last_where(it => it.sheet == id.sheet and not singles.has(:rescinded(it)))
    )
    .sorted_by(id => id.sheet)
}

// ## Sets

// The numbers of the entries that submitted one.
pub fn Model.sets(self) -> List<Int> {
  List.filled_by(@acts.size, at => at + 1).filter(it => @acts[it - 1] is :set_submitted(_, _))
}

pub fn Model.members(self, set: Int) -> List<Submission> {
  entry = @sets().get(set - 1) else return []
  @submissions().filter(it => it.entry == entry)
}

// Submitting the rows one by one also refuses a sheet that's there twice, or like an earlier row's.
fn Model.accepts_in_turn(self, rows: [Row]) -> Bool {
  var trial = copy self
  for row in rows {
    single = Act.submitted(row.id, row.title)
    if not trial.accepts(single) { return false }
    trial.acts.push(single)
  }

  true
}

// A decision on a set, as the same decision on each of its revisions.
fn Model.singles(self, act: Act) -> List<Act> {
  match act {
    :set_withdrawn(set) => @members(set).map(it => Act.withdrawn(it.id))
    :set_approved(set) => @members(set).map(it => Act.approved(it.id))
    :set_returned(set) => @members(set).map(it => Act.returned(it.id))
    :set_rescinded(set) => @members(set).map(it => Act.rescinded(it.id))
    else => [copy act]
  }
}

fn Model.singles_after(self, entry: Int) -> List<Act> {
  @acts[entry..].flat_map(it => @singles(it))
}

// ## What the contractor is told

// The entries that returned or rescinded a revision or a set, and that nothing has answered since.
pub fn Model.setbacks(self) -> List<Int> {
  List.filled_by(@acts.size, at => at + 1).filter(entry => {
    submitted = @submissions().filter(it => it.entry > entry).map(it => it.id.sheet)
    match @acts[entry - 1] {
      :returned(id) => not submitted.has(id.sheet)
      :rescinded(id) => not submitted.has(id.sheet)
        and not @singles_after(entry).any(it => it is :approved(other) and other.sheet == id.sheet)
      :set_returned(set) | :set_rescinded(set) =>
        not @members(set).any(it => submitted.has(it.id.sheet))
      else => false
    }
  })
}

// ## Inspections

// The numbers of the entries that recorded one.
fn Model.results(self) -> List<Int> {
  var numbers = List<Int>()
  for at, act in @acts {
    if act is :inspected(_, _, _) { numbers.push(at + 1) }
  }

  numbers
}

pub fn Model.last_outcome(self, kind: InspectionKind) -> Outcome? {
  for at, act in reverse @acts {
    if act is :inspected(done, outcome, _)
        and done == kind
        and not @acts.has(:result_struck(at + 1)) {
      return outcome
    }
  }

  none
}

fn Model.flags(self) -> List<FlagId> {
  var raised = List<FlagId>()
  for at, act in @acts {
    changed = @sheets_changed_by(act)
    for earlier in 0..at {
      :inspected(_, :passed, checked) = @acts[earlier] else continue
      if checked.any(it => changed.has(it.sheet))
          and not @acts[..at].has(:result_struck(earlier + 1)) {
        raised.push(FlagId { inspection: earlier + 1, raised_in: at + 1 })
      }
    }
  }

  raised
}

fn Model.sheets_changed_by(self, act: Act) -> List<Text> {
  @singles(act)
    .filter_map(it => if it is :approved(id) | :rescinded(id) { copy id.sheet } else { none })
}

// Each sheet that the flag lists, with its labels in force before and after.
pub fn Model.listed_by(self, flag: FlagId) -> List<(Text, Text?, Text?)> {
  :inspected(_, _, checked) = @acts[flag.inspection - 1] else panic("a flag is on a result")
  @sheets_changed_by(@acts[flag.raised_in - 1])
    .filter(sheet => checked.any(it => it.sheet == sheet))
    .map(
      sheet => (sheet, @label_after(flag.raised_in - 1, sheet), @label_after(flag.raised_in, sheet))
    )
}

fn Model.label_after(self, entry: Int, sheet: Str) -> Text? {
  Model { acts: @acts[..entry] }.in_force().first_where(it => it.sheet == sheet)?.label
}

pub fn Model.open_flags(self) -> List<FlagId> {
  @flags().filter(id => not @acts.has(:flag_cleared(id)))
}
