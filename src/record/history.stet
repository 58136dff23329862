// A permit's history, in words.
import /share/sheet_revision { SheetRevision }
import ../model/entry { Act, Contractor, Details, Entry, EntryNumber, FlagId, SetNumber }
import ../model/permit { Permit, SheetChange, set_title }
import ./stamp { Stamp, stamp_of }

pub type Topic = permit | drawings | inspections

// One of a set's sheets, with its own description or what the entry did to it.
pub data SetLine { id: SheetRevision, description: Text? = none, effect: Text? = none }

pub data HistoryLine {
  stamp: Stamp,
  topic: Topic,
  summary: Text,
  effects: List<Text>,
  sheets: List<Text>,  // the sheets that it's about
  set_lines: List<SetLine>,
  corrected_in: Int? = none,
}

// Oldest first.
pub fn lines_of(entries: [Entry]) -> List<HistoryLine> {
  var standing = permit.replay(entries[..min(1, entries.size)]) else return []
  var lines = List<HistoryLine>()
  for index, Entry { act, .. } in entries {
    changes = standing.changes_by(act)
    lines.push(HistoryLine {
      stamp: stamp_of(entries, index + 1),
      topic: topic_of(act),
      summary: summary_of(standing, act),
      effects: effects_of(standing, act, changes),
      sheets: sheets_of(standing, act),
      set_lines: set_lines_of(standing, act, changes),
    })

    mark_correction(edit lines, standing, act, index + 1)
    if index > 0 { standing.apply(act) }
  }

  lines
}

// Marks the earlier line that the act corrects, if any. `entry` is the act's own number. Here and
// below, `before` is the permit as it stood just before the act.
fn mark_correction(edit lines: List<HistoryLine>, before: Permit, act: Act, entry: EntryNumber) {
  match act {
    :result_struck(mistake) => lines[mistake - 1].corrected_in = entry
    :set_rescinded(set) => if before.set(set)?.decided_in is some(approval) {
      lines[approval - 1].corrected_in = entry
    }
    :rescinded(id) => if before.revision(id) is some(it) and it.decided_in is some(approval) {
      if it.set is none {
        lines[approval - 1].corrected_in = entry
      } else {
        // The rest of its set's approval still stands, so that entry isn't struck through.
        lines[approval - 1].effects.push("{id.name()} was rescinded in entry {entry}.")
      }
    }
    else => {}
  }
}

fn topic_of(act: Act) -> Topic {
  match act.role() {
    :contractor | :reviewer => :drawings
    :inspector => :inspections
    :technician | :admin => :permit
  }
}

fn summary_of(before: Permit, act: Act) -> Text {
  match act {
    :issued(details, _) => "Permit issued to {details.contractor.name}"
    :amended(_) => "Details amended"
    :inspection_required(kind) => "{kind.title} inspection required"
    :inspection_waived(kind) => "{kind.title} inspection waived"
    :submitted(id, _) => "{id.name()} submitted"
    :withdrawn(id) => "{id.name()} withdrawn"
    :approved(id) => "{id.name()} approved"
    :returned(id) => "{id.name()} returned"
    :rescinded(id) => "Approval of {id.name()} rescinded"
    :set_submitted(name, _) => "{set_title(before.sets.size + 1, name)} submitted"
    :set_withdrawn(set) => "{before.title_of(set)} withdrawn"
    :set_approved(set) => "{before.title_of(set)} approved"
    :set_returned(set) => "{before.title_of(set)} returned"
    :set_rescinded(set) => "Approval of {before.title_of(set)} rescinded"
    :inspected(kind, outcome, _) => "{kind.title} {outcome.name}"
    :result_struck(id) => "{before.kind_of(id).title} result in entry {id} struck out"
    :flag_cleared(id) => "Flag on {before.kind_of(id.inspection).title} cleared"
    :closed => "Permit closed"
    :reopened => "Permit reopened"
  }
}

// `changes` are what the act did to the drawings in force. A set has one for each of its rows.
fn effects_of(before: Permit, act: Act, changes: [SheetChange]) -> List<Text> {
  match act {
    :issued(_, required) => ["Requires {required.map(kind => Text(kind.title)).join(", ")}."]
    :amended(details) => amendments(before.details, details)
    :approved(_) =>
      changes.filter_map(it => effect_text(act, it)) + flags_raised(before, act, changes)
    :rescinded(id) => origin(before, id)
      + changes.filter_map(it => effect_text(act, it))
      + flags_raised(before, act, changes)
    :set_approved(_) | :set_rescinded(_) => flags_raised(before, act, changes)
    :inspected(_, _, checked) => ["Checked against {checked.map(it => it.name()).join(", ")}."]
    :flag_cleared(id) => [
      "It was raised when {flagged_sheets(before, id).join(", ")} changed, in entry {id.raised_in}.",
    ]
    else => []
  }
}

fn amendments(was: Details, now: Details) -> List<Text> {
  var changes = List<Text>()
  if was.address != now.address { changes.push(change("Site", was.address, now.address)) }
  if was.work != now.work { changes.push(change("Work", was.work, now.work)) }
  if was.owner != now.owner { changes.push(change("Owner", was.owner, now.owner)) }
  if was.contractor != now.contractor {
    changes.push(contractor_change(was.contractor, now.contractor))
  }

  changes
}

fn contractor_change(was: Contractor, now: Contractor) -> Text {
  if was.id == now.id { return change("Contractor's name", was.name, now.name) }
  if was.name == now.name {
    return "Contractor changed to another account, also named “{now.name}”."
  }

  change("Contractor", was.name, now.name)
}

fn change(what: Str, was: Str, now: Str) -> Text { "{what} changed from “{was}” to “{now}”." }

// A single revision's change is a sentence among the effects, and a set's is beside its sheet.
fn effect_text(act: Act, change: SheetChange) -> Text? {
  match (act, change.was, change.now) {
    (:approved(_), some(was), _) => "Supersedes Rev {was}."
    (:set_approved(_), some(was), _) => "Supersedes Rev {was}"
    (:rescinded(_), _, some(now)) => "Rev {now} is back in force."
    (:set_rescinded(_), _, some(now)) => "Back to Rev {now}"
    (:rescinded(_), _, none) => "No revision of {change.sheet} is in force."
    (:set_rescinded(_), _, none) => "None in force"
    else => none
  }
}

fn flags_raised(before: Permit, act: Act, changes: [SheetChange]) -> List<Text> {
  before.flags_for(changes).map(flag => {
    pass = flag.id.inspection
    sheets = if act is :set_approved(_) | :set_rescinded(_) {
      ", for {flag.changes.map(it => it.sheet).join(", ")}"
    } else {
      ""
    }

    "Flags the {before.kind_of(pass).title} pass in entry {pass}{sheets}."
  })
}

fn origin(before: Permit, id: SheetRevision) -> List<Text> {
  if before.revision(id)?.set is some(set) { ["It came in {before.title_of(set)}."] } else { [] }
}

fn ids_of(before: Permit, set: SetNumber) -> List<SheetRevision> {
  before.revisions_of(set).map(it => it.id)
}

fn set_lines_of(before: Permit, act: Act, changes: [SheetChange]) -> List<SetLine> {
  match act {
    :set_submitted(_, rows) => rows.map(it => SetLine { id: it.id, description: it.description })
    :set_withdrawn(set) | :set_returned(set) => ids_of(before, set).map(id => SetLine { id })
    :set_approved(set) | :set_rescinded(set) => {
      ids = ids_of(before, set)
      List.filled_by(ids.size, i => SetLine { id: ids[i], effect: effect_text(act, changes[i]) })
    }
    else => []
  }
}

fn flagged_sheets(before: Permit, id: FlagId) -> List<Text> {
  flag = before.flags.first_where(it => it.id == id) else panic("only a flag can be cleared")
  flag.changes.map(it => it.sheet)
}

fn sheets_of(before: Permit, act: Act) -> List<Text> {
  match act {
    :submitted(id, _) | :withdrawn(id) | :approved(id) | :returned(id) | :rescinded(id) => [
      id.sheet,
    ]
    :set_submitted(_, rows) => rows.map(it => it.id.sheet)
    :set_withdrawn(set) | :set_approved(set) | :set_returned(set) | :set_rescinded(set) =>
      ids_of(before, set).map(it => it.sheet)
    :inspected(_, _, checked) => checked.map(it => it.sheet)
    :result_struck(id) => (before.inspection(id)?.checked else []).map(it => it.sheet)
    :flag_cleared(id) => flagged_sheets(before, id)
    else => []
  }
}
