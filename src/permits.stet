// What the permit technician does to a permit.
import calls { Edit, Seen }
import server/backend { Tx }
import /share/inspection_kind { InspectionKind }
import ./account
import ./model/entry { Contractor, Details }
import ./model/texts { Line, Reason }
import ./state { State }

// A permit's details, as a form has them.
pub data Particulars { address: Line, work: Line, owner: Line, contractor_id: Text? }

pub fn Particulars.new(details: Details) -> Particulars {
  Details { address, work, owner, contractor } = details
  Particulars { address, work, owner, contractor_id: contractor.id }
}

// Returns the new permit's number.
export mutation issue(
  edit db: State,
  edit tx: Tx,
  particulars: Particulars,
  required: List<InspectionKind>,
  reason: Reason,
) -> Text {
  claim if succeeds {
    db.saved_permit(result) is some(issued)
      and every kind: InspectionKind { issued.required.has(kind) == required.has(kind) }
  }

  state.check_role(tx, :technician)
  if required.is_empty() {
    fail calls.invalid("Choose at least one inspection.", field: "required")
  }

  details = details_from(particulars, contractor_with_id(db, tx, particulars.contractor_id))
  kinds = InspectionKind.all.filter(kind => required.has(kind))
  prove kinds.has(required[0])
  db.issue(tx, details, kinds, reason)
}

export mutation amend(
  edit db: State,
  edit tx: Tx,
  number: Text,
  change: Edit<Particulars>,
  reason: Reason,
) -> Particulars {
  saved = db.permit_to_change(tx, number, :technician).details
  typed = change.over(Particulars(saved))

  // An address can still be corrected after the contractor's account has been disabled, or removed
  // by an older release.
  contractor = if typed.contractor_id == saved.contractor.id {
    name = db.names.get(saved.contractor.id) else saved.contractor.name
    Contractor { ..saved.contractor, name }
  } else {
    contractor_with_id(db, tx, typed.contractor_id)
  }

  db.record(tx, number, :amended(details_from(typed, contractor)), reason)
  typed
}

export mutation require_inspection(
  edit db: State,
  edit tx: Tx,
  number: Text,
  kind: InspectionKind,
  reason: Reason,
) {
  db.record(tx, number, :inspection_required(kind), reason)
}

export mutation waive_inspection(
  edit db: State,
  edit tx: Tx,
  number: Text,
  kind: InspectionKind,
  reason: Reason,
) {
  db.record(tx, number, :inspection_waived(kind), reason)
}

// `entry_count` is how much of the history the technician had seen.
export mutation close(
  edit db: State,
  edit tx: Tx,
  number: Text,
  entry_count: Seen<Int>,
  reason: Reason,
) {
  claim succeeds
    == ((old db).saved_permit(number)?.entry_count == entry_count.value
      and (old db).accepts(old tx, number, :closed, reason))
  claim if succeeds { db.has_recorded(old db, old tx, number, :closed, reason) }

  entry_count.check_unchanged(db.permit_to_change(tx, number, :technician).entry_count)
  db.record(tx, number, :closed, reason)
}

export mutation reopen(
  edit db: State,
  edit tx: Tx,
  number: Text,
  entry_count: Seen<Int>,
  reason: Reason,
) {
  claim succeeds
    == ((old db).saved_permit(number)?.entry_count == entry_count.value
      and (old db).accepts(old tx, number, :reopened, reason))
  claim if succeeds { db.has_recorded(old db, old tx, number, :reopened, reason) }

  entry_count.check_unchanged(db.permit_to_change(tx, number, :technician).entry_count)
  db.record(tx, number, :reopened, reason)
}

fn details_from(particulars: Particulars, take contractor: Contractor) -> Details {
  Particulars { address, work, owner, .. } = particulars
  Details { address, work, owner, contractor }
}

fn contractor_with_id(db: State, tx: Tx, id: Text?) -> Contractor {
  if tx.members.get(id else "") is some(member) and account.is_active_contractor(member) {
    name = db.names.get(member.id) else panic("every account has a name")
    return Contractor { id: member.id, name }
  }

  fail calls.invalid("Choose a contractor who has an account.", field: "contractor_id")
}
