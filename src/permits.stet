// What the permit technician does to a permit.
import calls
import server/backend { Tx, User }
import /share/inspection_kind { InspectionKind }
import ./account
import ./calendar
import ./model/permit { Contractor, Details, Permit }
import ./model/texts { Line }
import ./roles
import ./state { State }

// A permit's details, as a form has them.
pub data Particulars { address: Line, work: Line, owner: Line, contractor_id: Text }

// Returns the new permit's number.
export mutation issue(
  _user: User,
  edit db: State,
  edit tx: Tx,
  particulars: Particulars,
  required: List<InspectionKind>,
) -> Text {
  details = details_from(db, tx, particulars)
  db.issue(tx, calendar.day_of(tx.now).year, Permit { details, required })
}

fn details_from(db: State, tx: Tx, particulars: Particulars) -> Details {
  Particulars { address, work, owner, contractor_id: id } = particulars
  member = tx.members.get(id)
  if member is not some(found) or found.disabled or roles.with_rank(found.role) != :contractor {
    fail calls.invalid("Choose a contractor who has an account.", field: "contractor_id")
  }

  Details { address, work, owner, contractor: Contractor { id, name: account.name_of(db, id) } }
}
