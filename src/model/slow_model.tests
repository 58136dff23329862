// A slow model of a permit, which answers every question by searching the acts so far, and the
// generated steps to play on it. It's written from NOTES.md, and uses nothing of permit.stet.
import /share/inspection_kind { InspectionKind }
import /share/sheet_revision { SheetRevision }
import ./entry { Act, Details, FlagId, Outcome }

pub type Sheet = plan | section
pub type Trade = framing | plumbing | electrical

// What follows the A in a sheet's number. With so few, two numbers often read the same.
pub table Mark | text: Str {
  one          | "1"
  zero         | "0"
  hyphen       | "-"
  dot          | "."
  letter       | "B"
}

pub type Spelling = List<Mark> where it.size <= 4

// Counts back from the newest.
pub type Pick = Int where 0 <= it <= 3

// Each step is aimed at the permit as it stands, since an act that's drawn blind is nearly always
// refused.
pub type Step =
  | submit(Sheet)
  | submit_spelled(Spelling)
  | reuse_label(Pick)
  | approve(Sheet)
  | send_back(Sheet)
  | withdraw(Sheet)
  | rescind(Sheet)
  | rescind_any(Pick)
  | inspect(Trade, Outcome, skipped: Sheet?)
  | strike(Pick)
  | clear(Pick)
  | require_trade(Trade)
  | waive(Trade)
  | amend(is_sold: Bool)
  | close
  | reopen

pub const first_required: List<InspectionKind> = [:framing, :plumbing]

// Without these, few runs would get as far as a flag or a closing.
pub const head_start: List<Step> = [
  :submit(:plan),
  :send_back(:plan),
  :reuse_label(0),
  :approve(:plan),
  :submit(:section),
  :approve(:section),
  :inspect(:framing, :passed, none),
  :inspect(:plumbing, :passed, :section),
  :submit(:plan),
  :submit(:section),
]

// The first act is the issue, and each act's entry number is one more than its index.
pub data Model { acts: List<Act> }

pub fn Model.new(details: Details) -> Model { Model { acts: [:issued(details, first_required)] } }

pub fn Model.act_for(self, step: Step) -> Act? {
  match step {
    :submit(sheet) =>
      :submitted(SheetRevision { sheet: number_of(sheet), label: "{@acts.size}" }, "Plan")
    :submit_spelled(marks) => {
      sheet = "A{marks.map(it => Text(it.text)).join("")}"
      :submitted(SheetRevision { sheet, label: "{@acts.size}" }, "Plan")
    }
    :reuse_label(pick) => :submitted(copy try @revisions().reversed().get(pick), "Plan")
    :approve(sheet) => :approved(try @newest(sheet))
    :send_back(sheet) => :returned(try @newest(sheet))
    :withdraw(sheet) => :withdrawn(try @newest(sheet))
    :rescind(sheet) => :rescinded(try @in_force().first_where(it => it.sheet == number_of(sheet)))
    :rescind_any(pick) => :rescinded(copy try @revisions().reversed().get(pick))
    :inspect(trade, outcome, skipped) => {
      checked = @in_force().filter(it => it.sheet != skipped.map(number_of))
      :inspected(kind_of(trade), outcome, checked)
    }
    :strike(pick) => :result_struck(try @results().reversed().get(pick))
    :clear(pick) => :flag_cleared(try @flags().reversed().get(pick))
    :require_trade(trade) => :inspection_required(kind_of(trade))
    :waive(trade) => :inspection_waived(kind_of(trade))
    :amend(is_sold) =>
      :amended(Details { ..@details(), owner: if is_sold { "Otto Orr" } else { "Olive Orr" } })
    :close => :closed
    :reopen => :reopened
  }
}

fn number_of(sheet: Sheet) -> Text {
  if sheet is :plan { "A-1" } else { "S-1" }
}

fn kind_of(trade: Trade) -> InspectionKind {
  InspectionKind.from_name(trade.name) else panic("each trade has an inspection")
}

pub fn Model.accepts(self, act: Act) -> Bool {
  if @is_closed() { return act is :reopened }
  match act {
    :issued(_, _) | :reopened => false
    :amended(details) => details != @details()
    :inspection_required(kind) => not @required().has(kind)
    :inspection_waived(kind) =>
      @required().has(kind) and @required().size > 1 and @last_outcome(kind) is none
    :submitted(id, _) => not @is_slip(id.sheet)
      and not @revisions().any(other => { other.sheet == id.sheet and @status(other) == "waiting" })
      and not @acts.has(:approved(id))
    :withdrawn(id) | :approved(id) | :returned(id) => @status(id) == "waiting"
    :rescinded(id) => @in_force().has(id)
    :inspected(kind, _, checked) => @required().has(kind) and not checked.is_empty()
    :result_struck(_) | :flag_cleared(_) => not @acts.has(act)
    :closed =>
      @required().all(kind => @last_outcome(kind) is some(:passed)) and @open_flags().is_empty()
    else => panic("no step is about a set yet")
  }
}

pub fn Model.is_closed(self) -> Bool {
  @acts.count(it => it is :closed) > @acts.count(it => it is :reopened)
}

pub fn Model.details(self) -> Details {
  for _, act in reverse @acts {
    if act is :issued(details, _) | :amended(details) { return details }
  }

  panic("it has been issued")
}

pub fn Model.required(self) -> List<InspectionKind> {
  InspectionKind.all.filter(kind => {
    times_added = @acts.count(it => it == :inspection_required(kind))
      + if first_required.has(kind) { 1 } else { 0 }
    times_added > @acts.count(it => it == :inspection_waived(kind))
  })
}

// ## Sheets

pub data Submission { id: SheetRevision, entry: Int }

pub fn Model.submissions(self) -> List<Submission> {
  var found = List<Submission>()
  for at, act in @acts {
    if act is :submitted(id, _) { found.push(Submission { id, entry: at + 1 }) }
  }

  found
}

fn Model.revisions(self) -> List<SheetRevision> { @submissions().map(it => it.id) }

pub fn Model.last_submission(self, id: SheetRevision) -> Submission {
  @submissions().last_where(it => it.id == id) else panic("it has been submitted")
}

fn Model.is_slip(self, sheet: Str) -> Bool {
  known = @revisions().map(it => it.sheet)
  not known.has(sheet) and known.any(other => {
    runs_of(other) == runs_of(sheet) or other.replace("-", "") == sheet.replace("-", "")
  })
}

fn runs_of(sheet: Str) -> List<Text> {
  var spaced = ""
  for at, byte in sheet.bytes {
    if at > 0 and byte.is_digit() != sheet[at - 1].is_digit() { spaced.add(" ") }
    spaced.push_char(if byte is '-' | '.' { ' ' } else { Char(byte) })
  }

  spaced.words().list().map(run => if run.to_int() is some(value) { "{value}" } else { Text(run) })
}

pub fn Model.newest(self, sheet: Sheet) -> SheetRevision? {
  @revisions().last_where(it => it.sheet == number_of(sheet))
}

pub fn Model.status(self, id: SheetRevision) -> Text { @fate_of(@last_submission(id)) }

// The first decision on its label after it was submitted is the one on it.
pub fn Model.fate_of(self, submission: Submission) -> Text {
  id = submission.id
  for act in @acts[submission.entry..] {
    if act == :returned(id) { return "returned" }
    if act == :withdrawn(id) { return "withdrawn" }
    if act == :approved(id) {
      return if @acts.has(:rescinded(id)) { "rescinded" } else { "approved" }
    }
  }

  "waiting"
}

// In the order of their sheets' numbers.
pub fn Model.in_force(self) -> List<SheetRevision> {
  approvals = @acts.filter_map(act => if act is :approved(id) { copy id } else { none })
  Sheet.all.filter_map(sheet => {
    approvals.last_where(id => id.sheet == number_of(sheet) and not @acts.has(:rescinded(id)))
  })
}

// ## Inspections

// The numbers of the entries that recorded one.
fn Model.results(self) -> List<Int> {
  var numbers = List<Int>()
  for at, act in @acts {
    if act is :inspected(_, _, _) { numbers.push(at + 1) }
  }

  numbers
}

pub fn Model.last_outcome(self, kind: InspectionKind) -> Outcome? {
  for at, act in reverse @acts {
    if act is :inspected(done, outcome, _)
        and done == kind
        and not @acts.has(:result_struck(at + 1)) {
      return outcome
    }
  }

  none
}

fn Model.flags(self) -> List<FlagId> {
  var raised = List<FlagId>()
  for at, act in @acts {
    (:approved(changed) | :rescinded(changed)) = act else continue
    for earlier in 0..at {
      :inspected(_, :passed, checked) = @acts[earlier] else continue
      if checked.any(it => it.sheet == changed.sheet)
          and not @acts[..at].has(:result_struck(earlier + 1)) {
        raised.push(FlagId { inspection: earlier + 1, raised_in: at + 1 })
      }
    }
  }

  raised
}

pub fn Model.open_flags(self) -> List<FlagId> {
  @flags().filter(id => not @acts.has(:flag_cleared(id)))
}
