// What each act does to each part of a permit, and so what it leaves alone. `Permit.apply` is
// proved to do just this. Old histories are replayed by it, so no line may change for those.
part of permit

spec fn details_follow(was: Permit, act: Act, now: Permit) -> Bool {
  if act is :amended(details) { now.details == details } else { now.details == was.details }
}

spec fn closing_follows(was: Permit, act: Act, now: Permit) -> Bool {
  match act {
    :closed => now.closed_in == now.entry_count
    :reopened => now.closed_in is none
    else => now.closed_in == was.closed_in
  }
}

spec fn required_follow(was: Permit, act: Act, now: Permit) -> Bool {
  match act {
    :inspection_required(added) => now.required == was.required + [added]
    :inspection_waived(waived) => now.required == was.required.filter(kind => kind != waived)
    else => now.required == was.required
  }
}

spec fn revisions_follow(was: Permit, act: Act, now: Permit) -> Bool {
  match act {
    :submitted(id, title) => now.revisions
      == was.revisions + [
        Revision { id, title, status: :waiting, submitted_in: now.entry_count, decided_in: none },
      ]
    :withdrawn(id) => only_status_changes(was, id, :waiting, :withdrawn, now)
    :approved(id) => only_status_changes(was, id, :waiting, :approved, now)
    :returned(id) => only_status_changes(was, id, :waiting, :returned, now)
    :rescinded(id) => only_status_changes(was, id, :approved, :rescinded, now)
    else => now.revisions == was.revisions
  }
}

// An earlier submission with the same label keeps its decision.
spec fn only_status_changes(
  was: Permit,
  id: SheetRevision,
  from: RevisionStatus,
  status: RevisionStatus,
  now: Permit,
) -> Bool {
  now.revisions.size == was.revisions.size and every i, revision in was.revisions {
    decided = Revision { ..revision, status, decided_in: now.entry_count }
    now.revisions[i]
      == if revision.id == id and revision.status == from { decided } else { revision }
  }
}

// The sheet goes back to the last of its other approved revisions, or to none if it has no other.
spec fn previous_approval_returns(was: Permit, rescinded: SheetRevision, now: Permit) -> Bool {
  label = now.in_force.get(rescinded.sheet)
    else return every it in was.revisions { not could_return(it, rescinded) }
  any i, revision in was.revisions {
    could_return(revision, rescinded)
      and revision.id.label == label
      and every j in i + 1..was.revisions.size { not could_return(was.revisions[j], rescinded) }
  }
}

spec fn could_return(revision: Revision, rescinded: SheetRevision) -> Bool {
  revision.id.sheet == rescinded.sheet and revision.id != rescinded and revision.status is :approved
}

spec fn inspections_follow(was: Permit, act: Act, now: Permit) -> Bool {
  match act {
    :inspected(kind, outcome, checked) => now.inspections
      == was.inspections
        + [Inspection { id: now.entry_count, kind, outcome, checked, struck_in: none }]
    :result_struck(id) => now.inspections.size == was.inspections.size
      and every i, it in was.inspections {
        struck = Inspection { ..it, struck_in: now.entry_count }
        now.inspections[i] == if it.id == id { struck } else { it }
      }
    else => now.inspections == was.inspections
  }
}

spec fn old_flags_follow(was: Permit, act: Act, now: Permit) -> Bool {
  now.flags.size >= was.flags.size and every i, flag in was.flags {
    cleared = Flag { ..flag, cleared_in: now.entry_count }
    now.flags[i] == if act == :flag_cleared(flag.id) { cleared } else { flag }
  }
}

// A new flag is on a pass that checked the sheet which has just changed, and says how it changed.
spec fn new_flags_are_called_for(was: Permit, act: Act, now: Permit) -> Bool {
  (:approved(id) | :rescinded(id)) = act else return now.flags.size == was.flags.size
  every i in was.flags.size..now.flags.size {
    flag = now.flags[i]
    flag.changes is [change]
      and change.sheet == id.sheet
      and change.was == was.in_force.get(id.sheet)
      and change.now == now.in_force.get(id.sheet)
      and flag.id.raised_in == now.entry_count
      and any pass in was.inspections {
        pass.id == flag.id.inspection
          and pass.outcome is :passed
          and pass.struck_in is none
          and pass.checked.any(it => it.sheet == id.sheet)
      }
  }
}
