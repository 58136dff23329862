// What inspectors do to a permit.
import calls { Seen }
import server/backend { Tx }
import /share/inspection_kind { InspectionKind }
import /share/sheet_revision { SheetRevision }
import ./model/entry { FlagId, Outcome }
import ./model/texts { Reason }
import ./state { State }

// `drawings` is the set that the inspector saw in force, and `sheets` has the numbers of those that
// they checked. So a result is never put against a revision that was approved behind their back.
export mutation record_result(
  edit db: State,
  edit tx: Tx,
  number: Text,
  drawings: Seen<List<SheetRevision>>,
  kind: InspectionKind,
  outcome: Outcome,
  sheets: List<Text>,
  reason: Reason,
) {
  // The result names just the sheets that were ticked, at the revisions that the inspector saw.
  claim if succeeds {
    db.saved_permit(number)?.inspections.last() is some(added)
      and added.kind == kind
      and added.outcome == outcome
      and (every id in added.checked { drawings.value.has(id) and sheets.has(id.sheet) })
      and (every sheet in sheets { added.checked.any(id => id.sheet == sheet) })
  }

  in_force = db.permit_to_change(tx, number, :inspector).drawings_in_force()
  drawings.check_unchanged(
    in_force,
    message: "The drawings in force have changed since you saw them. Check the revisions again.",
  )

  if not sheets.all(sheet => in_force.any(revision => revision.sheet == sheet)) {
    fail calls.invalid("One of those sheets has no revision in force.", field: "sheets")
  }

  checked = in_force.filter(revision => sheets.has(revision.sheet))
  db.record(tx, number, :inspected(kind, outcome, checked), reason)
}

// Corrects a result that was a mistake. `inspection` is the number of the entry that recorded it.
export mutation strike_result(
  edit db: State,
  edit tx: Tx,
  number: Text,
  inspection: Int,
  reason: Reason,
) {
  db.record(tx, number, :result_struck(inspection), reason)
}

export mutation clear_flag(
  edit db: State,
  edit tx: Tx,
  number: Text,
  flag: FlagId,
  reason: Reason,
) {
  db.record(tx, number, :flag_cleared(flag), reason)
}
