// A permit's history, in words.
import /share/sheet_revision { SheetRevision }
import ../model/entry { Act, Contractor, Details, Entry, EntryNumber, FlagId, SetNumber }
import ../model/permit { Permit, set_title }
import ./stamp { Stamp, stamp_of }

pub type Topic = permit | drawings | inspections

// One of a set's sheets, with its own description or what the entry did to it.
pub data SetLine { id: SheetRevision, description: Text? = none, effect: Text? = none }

pub data HistoryLine {
  stamp: Stamp,
  topic: Topic,
  summary: Text,
  effects: List<Text>,
  sheets: List<Text>,  // the sheets that it's about
  set_lines: List<SetLine>,
  corrected_in: Int? = none,
}

// Oldest first.
pub fn lines_of(entries: [Entry]) -> List<HistoryLine> {
  var standing = permit.replay(entries[..min(1, entries.size)]) else return []
  var lines = List<HistoryLine>()
  for index, Entry { act, .. } in entries {
    lines.push(HistoryLine {
      stamp: stamp_of(entries, index + 1),
      topic: topic_of(act),
      summary: summary_of(standing, act),
      effects: effects_of(standing, act),
      sheets: sheets_of(standing, act),
      set_lines: set_lines_of(standing, act),
    })

    if entry_corrected_by(standing, act) is some(mistake) {
      lines[mistake - 1].corrected_in = index + 1
    }

    // The rest of a set's approval still stands, so that entry isn't struck through.
    if act is :rescinded(id)
        and standing.revision(id) is some(it)
        and it.set is not none
        and it.decided_in is some(approval) {
      lines[approval - 1].effects.push("{id.name()} was rescinded in entry {index + 1}.")
    }

    if index > 0 { standing.apply(act) }
  }

  lines
}

fn topic_of(act: Act) -> Topic {
  match act.role() {
    :contractor | :reviewer => :drawings
    :inspector => :inspections
    :technician | :admin => :permit
  }
}

// Here and below, `before` is the permit as it stood just before the act.
fn summary_of(before: Permit, act: Act) -> Text {
  match act {
    :issued(details, _) => "Permit issued to {details.contractor.name}"
    :amended(_) => "Details amended"
    :inspection_required(kind) => "{kind.title} inspection required"
    :inspection_waived(kind) => "{kind.title} inspection waived"
    :submitted(id, _) => "{id.name()} submitted"
    :withdrawn(id) => "{id.name()} withdrawn"
    :approved(id) => "{id.name()} approved"
    :returned(id) => "{id.name()} returned"
    :rescinded(id) => "Approval of {id.name()} rescinded"
    :set_submitted(name, _) => "{set_title(before.sets.size + 1, name)} submitted"
    :set_withdrawn(set) => "{before.title_of(set)} withdrawn"
    :set_approved(set) => "{before.title_of(set)} approved"
    :set_returned(set) => "{before.title_of(set)} returned"
    :set_rescinded(set) => "Approval of {before.title_of(set)} rescinded"
    :inspected(kind, outcome, _) => "{kind.title} {outcome.name}"
    :result_struck(id) => "{before.kind_of(id).title} result in entry {id} struck out"
    :flag_cleared(id) => "Flag on {before.kind_of(id.inspection).title} cleared"
    :closed => "Permit closed"
    :reopened => "Permit reopened"
  }
}

fn effects_of(before: Permit, act: Act) -> List<Text> {
  match act {
    :issued(_, required) => ["Requires {required.map(kind => Text(kind.title)).join(", ")}."]
    :amended(details) => amendments(before.details, details)
    :approved(id) => supersession(before, id) + flags_raised(before, id.sheet)
    :rescinded(id) =>
      origin(before, id) + [restoration(before, id)] + flags_raised(before, id.sheet)
    :set_approved(_) | :set_rescinded(_) => flags_raised_by_set(before, act)
    :inspected(_, _, checked) => ["Checked against {checked.map(it => it.name()).join(", ")}."]
    :flag_cleared(id) => [
      "It was raised when {flagged_sheets(before, id).join(", ")} changed, in entry {id.raised_in}.",
    ]
    else => []
  }
}

fn amendments(was: Details, now: Details) -> List<Text> {
  var changes = List<Text>()
  if was.address != now.address { changes.push(change("Site", was.address, now.address)) }
  if was.work != now.work { changes.push(change("Work", was.work, now.work)) }
  if was.owner != now.owner { changes.push(change("Owner", was.owner, now.owner)) }
  if was.contractor != now.contractor {
    changes.push(contractor_change(was.contractor, now.contractor))
  }

  changes
}

fn contractor_change(was: Contractor, now: Contractor) -> Text {
  if was.id == now.id { return change("Contractor's name", was.name, now.name) }
  if was.name == now.name {
    return "Contractor changed to another account, also named “{now.name}”."
  }

  change("Contractor", was.name, now.name)
}

fn change(what: Str, was: Str, now: Str) -> Text { "{what} changed from “{was}” to “{now}”." }

fn supersession(before: Permit, id: SheetRevision) -> List<Text> {
  if before.in_force.get(id.sheet) is some(label) { ["Supersedes Rev {label}."] } else { [] }
}

fn restoration(before: Permit, id: SheetRevision) -> Text {
  label = before.approved_before(id) else return "No revision of {id.sheet} is in force."
  "Rev {label} is back in force."
}

fn flags_raised(before: Permit, sheet: Str) -> List<Text> {
  before.passes_relying_on(sheet).map(it => "Flags the {it.kind.title} pass in entry {it.id}.")
}

fn origin(before: Permit, id: SheetRevision) -> List<Text> {
  if before.revision(id)?.set is some(set) { ["It came in {before.title_of(set)}."] } else { [] }
}

fn ids_of(before: Permit, set: SetNumber) -> List<SheetRevision> {
  before.revisions_of(set).map(it => it.id)
}

fn set_lines_of(before: Permit, act: Act) -> List<SetLine> {
  match act {
    :set_submitted(_, rows) => rows.map(it => SetLine { id: it.id, description: it.description })
    :set_withdrawn(set) | :set_returned(set) => ids_of(before, set).map(id => SetLine { id })
    :set_approved(set) => ids_of(before, set).map(id => SetLine {
      id,
      effect: before.in_force.get(id.sheet).map(label => "Supersedes Rev {label}"),
    })
    :set_rescinded(set) => ids_of(before, set).map(id => SetLine {
      id,
      effect: before.approved_before(id).map(label => "Back to Rev {label}") else "None in force",
    })
    else => []
  }
}

fn flags_raised_by_set(before: Permit, act: Act) -> List<Text> {
  before.flags_for(before.changes_by(act)).map(flag => {
    (pass, sheets) = (flag.id.inspection, flag.changes.map(it => it.sheet).join(", "))
    "Flags the {before.kind_of(pass).title} pass in entry {pass}, for {sheets}."
  })
}

fn flagged_sheets(before: Permit, id: FlagId) -> List<Text> {
  flag = before.flags.first_where(it => it.id == id) else panic("only a flag can be cleared")
  flag.changes.map(it => it.sheet)
}

fn sheets_of(before: Permit, act: Act) -> List<Text> {
  match act {
    :submitted(id, _) | :withdrawn(id) | :approved(id) | :returned(id) | :rescinded(id) => [
      id.sheet,
    ]
    :set_submitted(_, rows) => rows.map(it => it.id.sheet)
    :set_withdrawn(set) | :set_approved(set) | :set_returned(set) | :set_rescinded(set) =>
      ids_of(before, set).map(it => it.sheet)
    :inspected(_, _, checked) => checked.map(it => it.sheet)
    :result_struck(id) => (before.inspection(id)?.checked else []).map(it => it.sheet)
    :flag_cleared(id) => flagged_sheets(before, id)
    else => []
  }
}

fn entry_corrected_by(before: Permit, act: Act) -> EntryNumber? {
  match act {
    :rescinded(id) => if before.revision(id) is some(it) and it.set is none {
      it.decided_in
    } else {
      none
    }
    :set_rescinded(set) => before.set(set)?.decided_in
    :result_struck(id) => id
    else => none
  }
}
