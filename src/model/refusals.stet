// Whether an act makes sense on a permit as it stands. These tests are the same for everyone, and
// access.stet says who may do what.
import calls { invalid }
import /share/inspection_kind { InspectionKind }
import ./entry { Act }
import ./permit { Permit }

// Fails with what to tell the person, unless the act can be recorded.
pub fn check_act(standing: Permit, act: Act) {
  match act {
    :issued(_, _) => fail invalid("This permit has already been issued.")
    :amended(details) => if details == standing.details {
      fail invalid("Nothing has been changed.")
    }
    :inspection_required(kind) => if standing.required.has(kind) {
      fail invalid("{kind.title} is already required.")
    }
    :inspection_waived(kind) => check_waiver(standing, kind)
  }
}

fn check_waiver(standing: Permit, kind: InspectionKind) {
  if not standing.required.has(kind) { fail invalid("{kind.title} is no longer required.") }
  if standing.required.all(other => other == kind) {
    fail invalid("A permit needs at least one inspection.")
  }
}
