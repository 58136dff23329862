// The one way that a permit moves on, and the harms that can never come of it. These are worded
// from the town's side, and not from the code's.
import /share/inspection_kind { InspectionKind }
import ./allowed
import ./entry { Act, Details }
import ./permit { Inspection, Permit, Revision }
import ./refusals
import ./sheet_numbers { reading }

// Applies an act, or fails with what to tell the person.
pub fn advance(edit standing: Permit, act: Act) {
  claim succeeds == allowed.is_allowed(old standing, act)
  claim identical(standing, if succeeds { (old standing).after(act) } else { old standing })
  claim if is_sound(old standing) { builds_to_approved_drawings(standing) }
  claim if is_sound(old standing) { no_pass_is_quietly_stale(standing) }
  claim if no_sheet_has_rivals(old standing) { no_sheet_has_rivals(standing) }
  claim if is_sound(old standing) { sets_wait_whole(standing) }
  claim if every_result_counts(old standing) { every_result_counts(standing) }
  claim if findings_are_told_apart(old standing) { findings_are_told_apart(standing) }
  claim if is_sound(old standing) { closed_work_has_passed(standing) }
  claim if is_sound(old standing) { nothing_is_forgotten(old standing, standing) }
  claim gains_no_look_alike(old standing, standing)
  claim if is_sound(old standing) { decides_one_submission(old standing, act, standing) }

  refusals.check_act(standing, act)
  standing.apply(act)
}

// This holds of a new permit, and `advance` keeps it true.
pub spec fn is_sound(standing: Permit) -> Bool {
  builds_to_approved_drawings(standing)
    and no_pass_is_quietly_stale(standing)
    and no_sheet_has_rivals(standing)
    and sets_wait_whole(standing)
    and every_result_counts(standing)
    and findings_are_told_apart(standing)
    and closed_work_has_passed(standing)
}

pub proof fn new_permit_is_sound(details: Details, required: List<InspectionKind>) {
  require not required.is_empty()
  claim is_sound(Permit { details, required })
}

// The record gives a sheet the very submission that was approved, and so its author and its file.
pub proof fn approved_submission_is_in_force(standing: Permit, sheet: Text) {
  require is_sound(standing)
  claim standing.revision_in_force(sheet)?.id.label == standing.in_force.get(sheet)
  claim if standing.revision_in_force(sheet) is some(shown) {
    shown.id.sheet == sheet and shown.status is :approved and every it in standing.revisions {
      if it.id == shown.id and it.status is :approved { it == shown }
    }
  }
}

// Nothing is in force that's still waiting, or that was returned, withdrawn or rescinded.
spec fn builds_to_approved_drawings(standing: Permit) -> Bool {
  revisions = standing.revisions

  // So a label that has been approved names just one submission from then on.
  is_reuse_safe = every i in 0..revisions.size {
    every j in 0..i {
      revisions[i].id != revisions[j].id or revisions[j].status is :returned | :withdrawn
    }
  }

  is_reuse_safe and every sheet: Text {
    if standing.in_force.get(sheet) is some(label) {
      any it in revisions {
        it.id.sheet == sheet and it.id.label == label and it.status is :approved
      }
    }
  }
}

// If a pass was checked against a drawing that's no longer in force, it has a flag that names what
// is. A permit can't be closed until an inspector has cleared that.
spec fn no_pass_is_quietly_stale(standing: Permit) -> Bool {
  every pass in standing.inspections {
    every checked in pass.checked {
      now = standing.in_force.get(checked.sheet)
      if pass.outcome is :passed and pass.struck_in is none and now != checked.label {
        any flag in standing.flags {
          flag.id.inspection == pass.id
            and any change in flag.changes { change.sheet == checked.sheet and change.now == now }
        }
      }
    }
  }
}

// A reviewer never has two waiting revisions of one sheet to choose between.
spec fn no_sheet_has_rivals(standing: Permit) -> Bool {
  every i, later in standing.revisions {
    every j in 0..i {
      earlier = standing.revisions[j]
      earlier.id.sheet != later.id.sheet or earlier.status is not :waiting
    }
  }
}

// Either all of a set is waiting or none of it is, and all of it has one entry's author and file.
// It has no sheet twice.
spec fn sets_wait_whole(standing: Permit) -> Bool {
  Permit { revisions, sets, .. } = standing
  every i, it in revisions {
    if it.set is some(set) {
      1 <= set <= sets.size
        and (it.status is :waiting) == (sets[set - 1].status is :waiting)
        and it.submitted_in == sets[set - 1].submitted_in
        and every j in 0..i {
          revisions[j].set != set or revisions[j].id.sheet != it.id.sheet
        }
    }
  }
}

// There's always something to inspect, and a result can't be got rid of by dropping its inspection.
spec fn every_result_counts(standing: Permit) -> Bool {
  not standing.required.is_empty() and every it in standing.inspections {
    it.struck_in is not none or standing.required.has(it.kind)
  }
}

// No two results or flags share an id, so striking out or clearing one never takes another with it.
spec fn findings_are_told_apart(standing: Permit) -> Bool {
  Permit { inspections, flags, entry_count, .. } = standing
  (every i, it in inspections {
    it.id <= entry_count and every j in 0..i { inspections[j].id != it.id }
  })
    and every i, flag in flags {
      flag.id.raised_in <= entry_count and every j in 0..i { flags[j].id != flag.id }
    }
}

// Whatever was required or waived along the way, a closed permit has been inspected, has no open
// flag, and has no failure that wasn't struck out or followed by a pass.
spec fn closed_work_has_passed(standing: Permit) -> Bool {
  if standing.closed_in is none { return true }
  results = standing.inspections
  (any it in results { it.outcome is :passed and it.struck_in is none })
    and (every flag in standing.flags { flag.cleared_in is not none })
    and every i, failure in results {
      if failure.outcome is :failed and failure.struck_in is none {
        any j in i + 1..results.size {
          results[j].kind == failure.kind
            and results[j].outcome is :passed
            and results[j].struck_in is none
        }
      }
    }
}

// No revision or result is dropped or rewritten. A revision keeps the entry that has its author and
// file, and the only decision that can be undone is an approval.
spec fn nothing_is_forgotten(was: Permit, now: Permit) -> Bool {
  now.revisions.size >= was.revisions.size
    and now.inspections.size >= was.inspections.size
    and (every i, it in was.revisions {
      later = now.revisions[i]
      later == it
        or (Revision { ..later, status: it.status, decided_in: it.decided_in } == it
          and (it.status is :waiting or (it.status is :approved and later.status is :rescinded)))
    })
    and every i, it in was.inspections {
      now.inspections[i] == it
        or (it.struck_in is none and Inspection { ..now.inspections[i], struck_in: none } == it)
    }
}

// Two sheets that read the same would each have a revision in force, and a change to one wouldn't
// flag the passes on the other. An older release let such pairs in, so this is about new sheets.
spec fn gains_no_look_alike(was: Permit, now: Permit) -> Bool {
  every added in now.revisions {
    (any it in was.revisions { it.id.sheet == added.id.sheet }) or every other in now.revisions {
      other.id.sheet == added.id.sheet or reading(other.id.sheet) != reading(added.id.sheet)
    }
  }
}

// Whoever is asked about `submission_for` is asked about every revision that a reviewer changes.
spec fn decides_one_submission(was: Permit, act: Act, now: Permit) -> Bool {
  act.role() is not :reviewer or every i, it in was.revisions {
    now.revisions[i] == it or was.submission_for(act) == it.submitted_in
  }
}
