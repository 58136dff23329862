// A permit's sheets, as the page is told them.
import fields
import extra/text_order
import /share/sheet_revision { SheetRevision }
import ../model/entry { Entry }
import ../model/outstanding { Item }
import ../model/permit { Permit, Revision, RevisionStatus }
import ./stamp { Stamp, stamp_of }

pub data RevisionRecord {
  id: SheetRevision,
  title: Text,
  status: RevisionStatus,
  submitted: Stamp,
  decided: Stamp?,
  set: Text?,  // the number and name of the one that it came in
}

pub data Sheet {
  number: Text,
  title: Text,
  in_force: RevisionRecord?,
  latest: RevisionRecord,
  outstanding: List<RevisionRecord>,  // its revisions that are outstanding items, oldest first
  relied_on_by: List<Text>,           // the passes that a change to it would flag
}

pub Sheet is fields.Fields

// In the order of their numbers. `items` are those that are outstanding.
pub fn sheets_of(standing: Permit, entries: [Entry], items: [Item]) -> List<Sheet> {
  var by_sheet = Map<Text, List<Revision>>()
  for item in items {
    if item.subject is :revision(it) { by_sheet.get_or_insert(it.id.sheet, []).push(it) }
  }

  var sheets = standing.latest_revisions().map(latest => {
    sheet_of(standing, entries, latest, by_sheet.get(latest.id.sheet) else [])
  })

  text_order.sort_by(edit sheets, sheet => sheet.number)
  sheets
}

fn sheet_of(
  standing: Permit,
  entries: [Entry],
  latest: Revision,
  outstanding_revisions: [Revision],
) -> Sheet {
  number = latest.id.sheet
  in_force = standing.revision_in_force(number)
  Sheet {
    number,
    title: in_force?.title else latest.title,
    in_force: in_force.map(it => RevisionRecord(it, standing, entries)),
    latest: RevisionRecord(latest, standing, entries),
    outstanding: outstanding_revisions.map(it => RevisionRecord(it, standing, entries)),
    relied_on_by: standing.passes_relying_on(number).map(it => Text(it.kind.title)),
  }
}

// The names of the items that are waiting: sets first, and then revisions in the order of `sheets`.
pub fn waiting_names(standing: Permit, sheets: [Sheet]) -> List<Text> {
  var places = Map<Str, Int>()
  for place, sheet in sheets { places[sheet.number] = place }
  var waiting = outstanding.waiting(standing)
  waiting.sort_by(it => match it.subject {
    :set(_) => -1
    :revision(revision) => places[revision.id.sheet]
  })

  waiting.map(it => it.name(standing))
}

fn RevisionRecord.new(revision: Revision, standing: Permit, entries: [Entry]) -> RevisionRecord {
  stamp = stamp_of(entries, revision.submitted_in)
  description = own_description(entries[revision.submitted_in - 1], revision.id.sheet)
  RevisionRecord {
    id: revision.id,
    title: revision.title,
    status: revision.status,
    submitted: Stamp { ..stamp, reason: description else stamp.reason },
    decided: revision.decided_in.map(it => stamp_of(entries, it)),
    set: revision.set.map(it => standing.title_of(it)),
  }
}

// What a sheet's row in a set says of the change, if anything.
pub fn own_description(submission: Entry, sheet: Str) -> Text? {
  :set_submitted(_, rows) = submission.act else return none
  copy rows.first_where(it => it.id.sheet == sheet)?.description
}
