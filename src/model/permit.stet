// A permit as it stands after some of its history, and what each further entry does to it.
import /share/inspection_kind { InspectionKind }
import ./entry { Act, Details, Entry, SheetRevision }

// Entries are numbered from 1 on each permit. They hold who did a thing, when and why, so the
// records here just point to them.
pub type EntryNumber = Int

// An approved revision stays `approved` when a later one takes its place.
pub type RevisionStatus = waiting | approved | returned | withdrawn | rescinded

pub data Revision {
  id: SheetRevision,
  title: Text,
  status: RevisionStatus = :waiting,
  submitted_in: EntryNumber,
}

pub data Permit {
  details: Details,
  required: List<InspectionKind>,
  revisions: List<Revision> = [],  // oldest first

  // Each sheet's number, and the label of its revision that's in force. There's no room for two.
  in_force: Map<Text, Text> = Map(),
  entry_count: Int = 1,
}

// Returns the permit that these entries add up to, or none if they don't begin with its issue.
pub fn replay(entries: [Entry]) -> Permit? {
  :issued(details, required) = (try entries.first()).act else return none
  var standing = Permit { details, required }
  for later in entries[1..] { standing.apply(later.act) }
  standing
}

// Whether the act is allowed is for refusals.stet to say.
pub fn Permit.apply(edit self, act: Act) {
  claim if act is :approved(id) { @is_in_force(id) }
  claim if act is :rescinded(id) { @in_force.get(id.sheet) != id.label }

  // Only an approval or its rescinding changes what's in force, and only on its own sheet.
  claim every sheet: Text {
    @in_force.get(sheet) == (old @in_force).get(sheet)
      or (act is :approved(id) | :rescinded(id) and id.sheet == sheet)
  }

  @entry_count += 1
  match act {
    :issued(_, _) => {}
    :amended(details) => @details = details
    :inspection_required(kind) => @required.push(kind)
    :inspection_waived(kind) => @required.retain(other => other != kind)
    :submitted(id, title) => @revisions.push(Revision { id, title, submitted_in: @entry_count })
    :withdrawn(id) => @set_status(id, :withdrawn)
    :returned(id) => @set_status(id, :returned)
    :approved(id) => {
      @set_status(id, :approved)
      @put_in_force(id.sheet, id.label)
    }
    :rescinded(id) => {
      @set_status(id, :rescinded)
      @put_in_force(id.sheet, @approved_before(id))
    }
  }
}

fn Permit.set_status(edit self, id: SheetRevision, status: RevisionStatus) {
  for edit revision in @revisions {
    if revision.id == id { revision.status = status }
  }
}

fn Permit.put_in_force(edit self, sheet: Str, label: Text?) {
  if label is some(new_label) {
    @in_force[sheet] = new_label
  } else {
    _ = @in_force.swap_remove(sheet)
  }
}

// ## Sheets

pub fn Permit.revision(self, id: SheetRevision) -> Revision? {
  @revisions.first_where(other => other.id == id)
}

pub fn Permit.is_in_force(self, id: SheetRevision) -> Bool { @in_force.get(id.sheet) == id.label }

pub fn Permit.waiting(self) -> List<Revision> { @revisions.filter(it => it.status is :waiting) }

// The label that comes back into force if the approval of `id` is rescinded.
pub fn Permit.approved_before(self, id: SheetRevision) -> Text? {
  earlier = @revisions.last_where(other => {
    other.id.sheet == id.sheet and other.id.label != id.label and other.status is :approved
  })

  earlier?.id.label
}
