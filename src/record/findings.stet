// A permit's inspections and flags, as the page is told them.
import fields
import /share/inspection_kind { InspectionKind }
import /share/sheet_revision { SheetRevision }
import ../model/entry { Entry, FlagId, Outcome }
import ../model/permit { Flag, Inspection, Permit, SheetChange }
import ./drawings { own_description }
import ./stamp { Stamp, stamp_of }

pub data ResultRecord {
  kind: InspectionKind,
  outcome: Outcome,
  checked: List<SheetRevision>,
  recorded: Stamp,
  struck: Stamp?,
}

pub type Progress = not_inspected | failed | flagged | passed

pub data Requirement { kind: InspectionKind, progress: Progress, latest: ResultRecord? }

pub Requirement is fields.Fields

// One of the sheets that a set's flag lists, with its own description of the change if it has one.
pub data FlaggedSheet { summary: Text, description: Text? }

pub data FlagRecord {
  id: FlagId,
  kind: InspectionKind,
  passed_at: Moment,
  summary: Text,
  sheets: List<FlaggedSheet>,  // empty unless a set raised the flag
  submitted: Stamp?,           // says what changed, unless it was a rescinding that raised the flag
  raised: Stamp,
  cleared: Stamp?,
}

pub data Findings {
  required: List<Requirement>,
  other_results: List<ResultRecord>,  // those that were replaced or struck out
  flags: List<FlagRecord>,
}

pub fn findings_of(standing: Permit, entries: [Entry]) -> Findings {
  required = InspectionKind.all
    .filter(kind => standing.required.has(kind))
    .map(kind => Requirement {
      kind,
      progress: progress_of(standing, kind),
      latest: standing.latest_result(kind).map(it => ResultRecord(it, entries)),
    })

  others = standing.inspections.filter(it => standing.latest_result(it.kind)?.id != it.id)
  Findings {
    required,
    other_results: others.map(it => ResultRecord(it, entries)),
    flags: standing.flags.map(flag => FlagRecord(flag, standing, entries)),
  }
}

fn progress_of(standing: Permit, kind: InspectionKind) -> Progress {
  latest = standing.latest_result(kind) else return :not_inspected
  if latest.outcome is :failed { return :failed }
  is_flagged = standing.open_flags().any(flag => standing.kind_of(flag.id.inspection) == kind)
  if is_flagged { :flagged } else { :passed }
}

fn ResultRecord.new(inspection: Inspection, entries: [Entry]) -> ResultRecord {
  ResultRecord {
    kind: inspection.kind,
    outcome: inspection.outcome,
    checked: inspection.checked,
    recorded: stamp_of(entries, inspection.id),
    struck: inspection.struck_in.map(it => stamp_of(entries, it)),
  }
}

fn FlagRecord.new(flag: Flag, standing: Permit, entries: [Entry]) -> FlagRecord {
  cause = entries[flag.id.raised_in - 1].act
  submitted_in = if cause is :approved(_) | :set_approved(_) {
    standing.submission_for(cause)
  } else {
    none
  }

  count = flag.changes.size.with_noun("sheet", "sheets")
  summary = match cause {
    :set_approved(set) => "{standing.title_of(set)} changed {count}"
    :set_rescinded(set) => "Rescinding {standing.title_of(set)} changed {count}"
    else => change_text(flag.changes[0])
  }

  FlagRecord {
    id: flag.id,
    kind: standing.kind_of(flag.id.inspection),
    passed_at: stamp_of(entries, flag.id.inspection).at,
    summary,
    sheets: if cause is :set_approved(_) | :set_rescinded(_) {
      flag.changes.map(change => FlaggedSheet(change, submitted_in, entries))
    } else {
      []
    },
    submitted: submitted_in.map(it => stamp_of(entries, it)),
    raised: stamp_of(entries, flag.id.raised_in),
    cleared: flag.cleared_in.map(it => stamp_of(entries, it)),
  }
}

fn FlaggedSheet.new(change: SheetChange, submitted_in: Int?, entries: [Entry]) -> FlaggedSheet {
  description = if submitted_in is some(entry) {
    own_description(entries[entry - 1], change.sheet)
  } else {
    none
  }

  FlaggedSheet { summary: change_text(change), description }
}

fn change_text(change: SheetChange) -> Text {
  "{change.sheet} went from {label_text(change.was)} to {label_text(change.now)}"
}

fn label_text(label: Text?) -> Text {
  if label is some(known) { "Rev {known}" } else { "no approved revision" }
}
