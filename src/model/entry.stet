// The entries that a permit's history is made of. They're the record, and all else about a permit
// is worked out from them.
import /share/inspection_kind { InspectionKind }
import ../roles { Role }
import ./texts { Line, Reason }

pub data Contractor { id: Text, name: Text }
pub data Details { address: Line, work: Line, owner: Line, contractor: Contractor }

// One revision of one sheet, such as revision 2 of A-101.
pub data SheetRevision { sheet: Text, label: Text }

pub fn SheetRevision.name(self) -> Text { "{@sheet} Rev {@label}" }

pub type Act =
  | issued(details: Details, required: List<InspectionKind>)
  | amended(Details)
  | inspection_required(InspectionKind)
  | inspection_waived(InspectionKind)
  | submitted(revision: SheetRevision, title: Line)
  | withdrawn(SheetRevision)
  | approved(SheetRevision)
  | returned(SheetRevision)
  | rescinded(SheetRevision)

// The one role that may do this.
pub table Act.role(self) -> Role {
  :issued(_, _)           => :technician
  :amended(_)             => :technician
  :inspection_required(_) => :technician
  :inspection_waived(_)   => :technician
  :submitted(_, _)        => :contractor
  :withdrawn(_)           => :contractor
  :approved(_)            => :reviewer
  :returned(_)            => :reviewer
  :rescinded(_)           => :reviewer
}

// The name and role are as they were at the time, so a later promotion doesn't rewrite history.
pub data Author { id: Text, name: Text, role: Role }

pub data Entry { at: Moment, author: Author, act: Act, reason: Reason }
