// A permit as it stands after some of its history, and what each further entry does to it.
import /share/inspection_kind { InspectionKind }
import ./entry { Act, Details, Entry }

// Entries are numbered from 1, so `entry_count` is also the number of the latest.
pub data Permit { details: Details, required: List<InspectionKind>, entry_count: Int = 1 }

// Returns the permit that these entries add up to, or none if they don't begin with its issue.
pub fn replay(entries: [Entry]) -> Permit? {
  :issued(details, required) = (try entries.first()).act else return none
  var standing = Permit { details, required }
  for later in entries[1..] { standing.apply(later.act) }
  standing
}

// Whether the act is allowed is for refusals.stet to say.
pub fn Permit.apply(edit self, act: Act) {
  @entry_count += 1
  match act {
    :issued(_, _) => {}
    :amended(details) => @details = details
    :inspection_required(kind) => @required.push(kind)
    :inspection_waived(kind) => @required.retain(other => other != kind)
  }
}
