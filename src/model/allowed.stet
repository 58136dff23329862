// When each act is allowed, as SPEC.md and NOTES.md have it. refusals.stet is proved to accept just
// these. So that one slip can't change both, this calls none of its helpers but `reading` and
// `is_legible`, which have tests of their own.
import /share/inspection_kind { InspectionKind }
import /share/sheet_revision { SheetRevision }
import ./entry { Act, Row }
import ./permit { Permit }
import ./sheet_numbers { reading }
import ./texts { is_legible }

pub spec fn is_allowed(standing: Permit, act: Act) -> Bool {
  Permit { required, revisions, in_force, inspections, flags, sets, .. } = standing
  if standing.closed_in is not none { return act is :reopened }

  match act {
    :issued(_, _) | :reopened => false
    :amended(details) => details != standing.details
      and (is_legible(details.address) or details.address == standing.details.address)
      and (is_legible(details.work) or details.work == standing.details.work)
      and (is_legible(details.owner) or details.owner == standing.details.owner)
    :inspection_required(kind) => not required.has(kind)
    :inspection_waived(kind) => required.has(kind)
      and (any other in required { other != kind })
      and (every it in inspections { it.kind != kind or it.struck_in is not none })
    :submitted(id, title) => may_be_submitted(standing, id, title)
    :withdrawn(id) | :approved(id) | :returned(id) => revisions.last_where(it => it.id == id)
        is some(it)
      and it.status is :waiting
      and it.set is none
    :rescinded(id) => in_force.get(id.sheet) == id.label
    :set_submitted(name, rows) => is_legible(name)
      and 2 <= rows.size <= 200
      and every i, row in rows { may_be_a_row(standing, rows[..i], row) }
    :set_withdrawn(set) | :set_approved(set) | :set_returned(set) =>
      1 <= set <= sets.size and sets[set - 1].status is :waiting
    :set_rescinded(set) => 1 <= set <= sets.size and every it in revisions {
      if it.set == set {
        it.status is :approved and in_force.get(it.id.sheet) == it.id.label
      }
    }
    :inspected(kind, _, checked) => required.has(kind)
      and checked.size > 0
      and (every id in checked { in_force.get(id.sheet) == id.label })
    :result_struck(id) =>
      inspections.first_where(it => it.id == id) is some(it) and it.struck_in is none
    :flag_cleared(id) => flags.first_where(it => it.id == id) is some(it) and it.cleared_in is none
    :closed => (every kind in required { ends_in_a_pass(standing, kind) })
      and (every flag in flags { flag.cleared_in is not none })
  }
}

pub spec fn may_be_submitted(standing: Permit, id: SheetRevision, title: Str) -> Bool {
  revisions = standing.revisions
  if revisions.last_where(it => it.id.sheet == id.sheet) is some(latest) {
    (is_legible(title) or title == latest.title) and every it in revisions {
      if it.id.sheet == id.sheet {
        it.status is not :waiting
          and (it.id.label != id.label or it.status is :returned | :withdrawn)
      }
    }
  } else {
    is_legible(title) and every it in revisions { not look_alike(it.id.sheet, id.sheet) }
  }
}

pub spec fn may_be_a_row(standing: Permit, earlier: [Row], row: Row) -> Bool {
  sheet = row.id.sheet
  is_new = every it in standing.revisions { it.id.sheet != sheet }
  may_be_submitted(standing, row.id, row.title)
    and (if row.description is some(text) { is_legible(text) })
    and every it in earlier {
      it.id.sheet != sheet and not (is_new and look_alike(it.id.sheet, sheet))
    }
}

spec fn look_alike(one: Str, other: Str) -> Bool {
  reading(one) == reading(other) or one.replace("-", "") == other.replace("-", "")
}

// There's a pass of this kind, and every result of that kind since has been struck out.
spec fn ends_in_a_pass(standing: Permit, kind: InspectionKind) -> Bool {
  results = standing.inspections
  any i, pass in results {
    pass.kind == kind
      and pass.outcome is :passed
      and pass.struck_in is none
      and every j in i + 1..results.size {
        results[j].kind != kind or results[j].struck_in is not none
      }
  }
}
