// The entries that a permit's history is made of. They're the record, and all else about a permit
// is worked out from them.
import /share/inspection_kind { InspectionKind }
import ../roles { Role }
import ./texts { Line, Reason }

pub data Contractor { id: Text, name: Text }
pub data Details { address: Line, work: Line, owner: Line, contractor: Contractor }

pub type Act =
  | issued(details: Details, required: List<InspectionKind>)
  | amended(Details)
  | inspection_required(InspectionKind)
  | inspection_waived(InspectionKind)

// The one role that may do this.
pub table Act.role(self) -> Role {
  :issued(_, _)           => :technician
  :amended(_)             => :technician
  :inspection_required(_) => :technician
  :inspection_waived(_)   => :technician
}

// The name and role are as they were at the time, so a later promotion doesn't rewrite history.
pub data Author { id: Text, name: Text, role: Role }

pub data Entry { at: Moment, author: Author, act: Act, reason: Reason }
