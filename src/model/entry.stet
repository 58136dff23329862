// The entries that a permit's history is made of. They're the record, and all else about a permit
// is worked out from them.
import server/backend_uploads { SavedFile }
import /share/inspection_kind { InspectionKind }
import /share/sheet_revision { SheetRevision }
import ../roles { Role }
import ./texts { Line, Reason }

pub data Contractor { id: Text, name: Text }
pub data Details { address: Line, work: Line, owner: Line, contractor: Contractor }

// Entries are numbered from 1 on each permit.
pub type EntryNumber = Int

// So are sets.
pub type SetNumber = Int

// One sheet of a set. With no description of its own, it has the set's.
pub data Row { id: SheetRevision, title: Line, description: Reason? = none }

pub type Outcome = passed | failed

// A flag is known by the entry that recorded the pass, and the one that changed a sheet under it.
pub data FlagId { inspection: EntryNumber, raised_in: EntryNumber }

pub type Act =
  | issued(details: Details, required: List<InspectionKind>)
  | amended(Details)
  | inspection_required(InspectionKind)
  | inspection_waived(InspectionKind)
  | submitted(revision: SheetRevision, title: Line)
  | withdrawn(SheetRevision)
  | approved(SheetRevision)
  | returned(SheetRevision)
  | rescinded(SheetRevision)
  | inspected(kind: InspectionKind, outcome: Outcome, checked: List<SheetRevision>)
  | result_struck(EntryNumber)
  | flag_cleared(FlagId)
  | closed
  | reopened
  | set_submitted(name: Line, rows: List<Row>)
  | set_withdrawn(SetNumber)
  | set_approved(SetNumber)
  | set_returned(SetNumber)
  | set_rescinded(SetNumber)

// The one role that may do this.
pub table Act.role(self) -> Role {
  :issued(_, _)           => :technician
  :amended(_)             => :technician
  :inspection_required(_) => :technician
  :inspection_waived(_)   => :technician
  :closed or :reopened    => :technician
  :submitted(_, _)        => :contractor
  :withdrawn(_)           => :contractor
  :set_submitted(_, _)    => :contractor
  :set_withdrawn(_)       => :contractor
  :approved(_)            => :reviewer
  :returned(_)            => :reviewer
  :rescinded(_)           => :reviewer
  :set_approved(_)        => :reviewer
  :set_returned(_)        => :reviewer
  :set_rescinded(_)       => :reviewer
  :inspected(_, _, _)     => :inspector
  :result_struck(_)       => :inspector
  :flag_cleared(_)        => :inspector
}

// The name and role are as they were at the time, so a later promotion doesn't rewrite history.
pub data Author { id: Text, name: Text, role: Role }

pub data Entry {
  at: Moment,
  author: Author,
  act: Act,
  reason: Reason,
  drawing: SavedFile? = none,  // the file that came with a revision or a set
}
