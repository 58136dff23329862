// What each act does to each part of a permit, and so what it leaves alone. `Permit.apply` is
// proved to do just this. Old histories are replayed by it, so no line may change for those.
part of permit

spec fn details_follow(was: Permit, act: Act, now: Permit) -> Bool {
  if act is :amended(details) { now.details == details } else { now.details == was.details }
}

spec fn closing_follows(was: Permit, act: Act, now: Permit) -> Bool {
  match act {
    :closed => now.closed_in == now.entry_count
    :reopened => now.closed_in is none
    else => now.closed_in == was.closed_in
  }
}

spec fn required_follow(was: Permit, act: Act, now: Permit) -> Bool {
  match act {
    :inspection_required(added) => now.required == was.required + [added]
    :inspection_waived(waived) => now.required == was.required.filter(kind => kind != waived)
    else => now.required == was.required
  }
}

spec fn revisions_follow(was: Permit, act: Act, now: Permit) -> Bool {
  match act {
    :submitted(id, title) => now.revisions
      == was.revisions + [
        Revision { id, title, status: :waiting, submitted_in: now.entry_count, decided_in: none },
      ]
    :withdrawn(id) => only_status_changes(was, id, :waiting, :withdrawn, now)
    :approved(id) => only_status_changes(was, id, :waiting, :approved, now)
    :returned(id) => only_status_changes(was, id, :waiting, :returned, now)
    :rescinded(id) => only_status_changes(was, id, :approved, :rescinded, now)
    :set_submitted(_, rows) => each_row_is_added(was, rows, now)
    :set_withdrawn(set) => whole_set_changes(was, set, :withdrawn, now)
    :set_approved(set) => whole_set_changes(was, set, :approved, now)
    :set_returned(set) => whole_set_changes(was, set, :returned, now)
    :set_rescinded(set) => whole_set_changes(was, set, :rescinded, now)
    else => now.revisions == was.revisions
  }
}

// An earlier submission with the same label keeps its decision.
spec fn only_status_changes(
  was: Permit,
  id: SheetRevision,
  from: RevisionStatus,
  status: RevisionStatus,
  now: Permit,
) -> Bool {
  now.revisions.size == was.revisions.size and every i, revision in was.revisions {
    decided = Revision { ..revision, status, decided_in: now.entry_count }
    now.revisions[i]
      == if revision.id == id and revision.status == from { decided } else { revision }
  }
}

// The sheet goes back to the last of its other approved revisions, or to none if it has no other.
spec fn previous_approval_returns(was: Permit, rescinded: SheetRevision, now: Permit) -> Bool {
  is_previous_approval(was, rescinded, now.in_force.get(rescinded.sheet))
}

spec fn is_previous_approval(was: Permit, rescinded: SheetRevision, returning: Text?) -> Bool {
  label = returning else return every it in was.revisions { not could_return(it, rescinded) }
  any i, revision in was.revisions {
    could_return(revision, rescinded)
      and revision.id.label == label
      and every j in i + 1..was.revisions.size { not could_return(was.revisions[j], rescinded) }
  }
}

spec fn could_return(revision: Revision, rescinded: SheetRevision) -> Bool {
  revision.id.sheet == rescinded.sheet and revision.id != rescinded and revision.status is :approved
}

spec fn inspections_follow(was: Permit, act: Act, now: Permit) -> Bool {
  match act {
    :inspected(kind, outcome, checked) => now.inspections
      == was.inspections
        + [Inspection { id: now.entry_count, kind, outcome, checked, struck_in: none }]
    :result_struck(id) => now.inspections.size == was.inspections.size
      and every i, it in was.inspections {
        struck = Inspection { ..it, struck_in: now.entry_count }
        now.inspections[i] == if it.id == id { struck } else { it }
      }
    else => now.inspections == was.inspections
  }
}

spec fn old_flags_follow(was: Permit, act: Act, now: Permit) -> Bool {
  now.flags.size >= was.flags.size and every i, flag in was.flags {
    cleared = Flag { ..flag, cleared_in: now.entry_count }
    now.flags[i] == if act == :flag_cleared(flag.id) { cleared } else { flag }
  }
}

// A new flag lists only sheets which its pass checked and this entry changed, and says how.
spec fn new_flags_are_called_for(was: Permit, act: Act, now: Permit) -> Bool {
  every i in was.flags.size..now.flags.size {
    flag = now.flags[i]
    flag.id.raised_in == now.entry_count
      and flag.changes.size > 0
      and (if act is :approved(_) | :rescinded(_) { flag.changes.size == 1 })
      and (every change in flag.changes {
        changes_sheet(was, act, change.sheet)
          and change.was == was.in_force.get(change.sheet)
          and if has_each_sheet_once(was, act) { change.now == now.in_force.get(change.sheet) }
      })
      and any pass in was.inspections {
        pass.id == flag.id.inspection
          and pass.outcome is :passed
          and pass.struck_in is none
          and every change in flag.changes { pass.checked.any(it => it.sheet == change.sheet) }
      }
  }
}

spec fn flags_each_pass_once(was: Permit, now: Permit) -> Bool {
  (results, flags) = (was.inspections, now.flags)
  if every i, it in results {
    every j in 0..i { results[j].id != it.id }
  } {
    every i in was.flags.size..flags.size {
      every j in was.flags.size..i { flags[j].id.inspection != flags[i].id.inspection }
    }
  }
}

spec fn changes_sheet(was: Permit, act: Act, sheet: Str) -> Bool {
  match act {
    :approved(id) | :rescinded(id) => id.sheet == sheet
    :set_approved(set) | :set_rescinded(set) => any it in was.revisions {
      it.set == set and it.id.sheet == sheet
    }
    else => false
  }
}

// ## Sets

spec fn sets_follow(was: Permit, act: Act, now: Permit) -> Bool {
  match act {
    :set_submitted(name, _) => now.sets
      == was.sets
        + [DrawingSet { name, status: :waiting, submitted_in: now.entry_count, decided_in: none }]
    :set_withdrawn(set) => only_set_changes(was, set, :withdrawn, now)
    :set_approved(set) => only_set_changes(was, set, :approved, now)
    :set_returned(set) => only_set_changes(was, set, :returned, now)
    :set_rescinded(set) => only_set_changes(was, set, :rescinded, now)
    else => now.sets == was.sets
  }
}

spec fn only_set_changes(was: Permit, set: SetNumber, status: RevisionStatus, now: Permit) -> Bool {
  now.sets.size == was.sets.size and every i, it in was.sets {
    now.sets[i]
      == if i + 1 == set { DrawingSet { ..it, status, decided_in: now.entry_count } } else { it }
  }
}

spec fn each_row_is_added(was: Permit, rows: [Row], now: Permit) -> Bool {
  count = was.revisions.size
  now.revisions.size == count + rows.size
    and now.revisions[..count] == was.revisions
    and every i, row in rows {
      now.revisions[count + i] == Revision {
        id: row.id,
        title: row.title,
        status: :waiting,
        submitted_in: now.entry_count,
        decided_in: none,
        set: now.sets.size,
      }
    }
}

spec fn whole_set_changes(
  was: Permit,
  set: SetNumber,
  status: RevisionStatus,
  now: Permit,
) -> Bool {
  now.revisions.size == was.revisions.size and every i, revision in was.revisions {
    decided = Revision { ..revision, status, decided_in: now.entry_count }
    now.revisions[i] == if revision.set == set { decided } else { revision }
  }
}

// Each sheet changes as it would if its revision were approved or rescinded alone.
spec fn set_takes_effect(was: Permit, act: Act, now: Permit) -> Bool {
  every it in was.revisions {
    match act {
      :set_approved(set) => if it.set == set { now.in_force.get(it.id.sheet) == it.id.label }
      :set_rescinded(set) => if it.set == set { previous_approval_returns(was, it.id, now) }
      else => true
    }
  }
}

// The act's set doesn't have two labels for a sheet. `advance` never lets in one that does.
spec fn has_each_sheet_once(was: Permit, act: Act) -> Bool {
  (:set_approved(set) | :set_rescinded(set)) = act else return true
  every one in was.revisions {
    every other in was.revisions {
      if one.set == set and other.set == set and one.id.sheet == other.id.sheet {
        one.id == other.id
      }
    }
  }
}
