// The one way that a permit moves on, and the harms that can never come of it. These are worded
// from the town's side, and not from the code's.
import ./allowed
import ./entry { Act }
import ./permit { Permit }
import ./refusals

// Applies an act, or fails with what to tell the person.
pub fn advance(edit standing: Permit, act: Act) {
  claim succeeds == allowed.is_allowed(old standing, act)
  claim identical(standing, if succeeds { (old standing).after(act) } else { old standing })
  claim if builds_to_approved_drawings(old standing) { builds_to_approved_drawings(standing) }
  claim if no_pass_is_quietly_stale(old standing) { no_pass_is_quietly_stale(standing) }

  refusals.check_act(standing, act)
  standing.apply(act)
}

// Both hold of a new permit, and so of every permit.
pub proof fn new_permit_is_sound(issued: Permit) {
  require issued.revisions.is_empty()
    and issued.in_force.is_empty()
    and issued.inspections.is_empty()
  claim builds_to_approved_drawings(issued) and no_pass_is_quietly_stale(issued)
}

// Nothing is in force that's still waiting, or that was returned, withdrawn or rescinded.
spec fn builds_to_approved_drawings(standing: Permit) -> Bool {
  revisions = standing.revisions
  is_each_unique = every i in 0..revisions.size {
    every j in 0..i { revisions[i].id != revisions[j].id }
  }

  is_each_unique and every sheet: Text {
    if standing.in_force.get(sheet) is some(label) {
      any it in revisions {
        it.id.sheet == sheet and it.id.label == label and it.status is :approved
      }
    }
  }
}

// If a pass was checked against a drawing that's no longer in force, it has a flag that names what
// is. A permit can't be closed until an inspector has cleared that.
spec fn no_pass_is_quietly_stale(standing: Permit) -> Bool {
  every pass in standing.inspections {
    every checked in pass.checked {
      now = standing.in_force.get(checked.sheet)
      if pass.outcome is :passed and pass.struck_in is none and now != checked.label {
        any flag in standing.flags {
          flag.id.inspection == pass.id and flag.sheet == checked.sheet and flag.now == now
        }
      }
    }
  }
}
