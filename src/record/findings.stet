// A permit's inspections and flags, as the page is told them.
import fields
import /share/inspection_kind { InspectionKind }
import /share/sheet_revision { SheetRevision }
import ../model/entry { Entry, FlagId, Outcome }
import ../model/permit { Flag, Inspection, Permit, SheetChange }
import ./stamp { Stamp, stamp_of }

pub data ResultRecord {
  kind: InspectionKind,
  outcome: Outcome,
  checked: List<SheetRevision>,
  recorded: Stamp,
  struck: Stamp?,
}

pub type Progress = not_inspected | failed | flagged | passed

pub data Requirement { kind: InspectionKind, progress: Progress, latest: ResultRecord? }

pub Requirement is fields.Fields

pub data FlagRecord {
  id: FlagId,
  kind: InspectionKind,
  passed_at: Moment,
  summary: Text,
  submitted: Stamp?,  // says what changed, unless it was a rescinding that raised the flag
  raised: Stamp,
  cleared: Stamp?,
}

pub data Findings {
  required: List<Requirement>,
  other_results: List<ResultRecord>,  // those that were replaced or struck out
  flags: List<FlagRecord>,
}

pub fn findings_of(standing: Permit, entries: [Entry]) -> Findings {
  required = InspectionKind.all
    .filter(kind => standing.required.has(kind))
    .map(kind => Requirement {
      kind,
      progress: progress_of(standing, kind),
      latest: standing.latest_result(kind).map(it => ResultRecord(it, entries)),
    })

  others = standing.inspections.filter(it => standing.latest_result(it.kind)?.id != it.id)
  Findings {
    required,
    other_results: others.map(it => ResultRecord(it, entries)),
    flags: standing.flags.map(flag => FlagRecord(flag, standing, entries)),
  }
}

fn progress_of(standing: Permit, kind: InspectionKind) -> Progress {
  latest = standing.latest_result(kind) else return :not_inspected
  if latest.outcome is :failed { return :failed }
  is_flagged = standing.open_flags().any(flag => standing.kind_of(flag.id.inspection) == kind)
  if is_flagged { :flagged } else { :passed }
}

fn ResultRecord.new(inspection: Inspection, entries: [Entry]) -> ResultRecord {
  ResultRecord {
    kind: inspection.kind,
    outcome: inspection.outcome,
    checked: inspection.checked,
    recorded: stamp_of(entries, inspection.id),
    struck: inspection.struck_in.map(it => stamp_of(entries, it)),
  }
}

fn FlagRecord.new(flag: Flag, standing: Permit, entries: [Entry]) -> FlagRecord {
  approved = if entries[flag.id.raised_in - 1].act is :approved(id) {
    standing.revision(id)
  } else {
    none
  }

  FlagRecord {
    id: flag.id,
    kind: standing.kind_of(flag.id.inspection),
    passed_at: stamp_of(entries, flag.id.inspection).at,
    summary: flag.changes.map(change_text).join(", "),
    submitted: approved.map(it => stamp_of(entries, it.submitted_in)),
    raised: stamp_of(entries, flag.id.raised_in),
    cleared: flag.cleared_in.map(it => stamp_of(entries, it)),
  }
}

fn change_text(change: SheetChange) -> Text {
  "{change.sheet} went from {label_text(change.was)} to {label_text(change.now)}"
}

fn label_text(label: Text?) -> Text {
  if label is some(known) { "Rev {known}" } else { "no approved revision" }
}
