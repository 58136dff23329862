// Whether an act makes sense on a permit as it stands. These tests are the same for everyone, and
// access.stet says who may do what.
import calls { invalid }
import /share/inspection_kind { InspectionKind }
import /share/sheet_revision { SheetRevision }
import ./allowed
import ./entry { Act, Details, EntryNumber, FlagId }
import ./permit { Permit }
import ./sheet_numbers { reading }
import ./texts { is_legible }

// Fails with what to tell the person, unless the act can be recorded.
pub fn check_act(standing: Permit, act: Act) {
  claim succeeds == allowed.is_allowed(standing, act)

  if standing.is_closed() and act is not :reopened {
    fail invalid("This permit is closed. A technician has to reopen it before it can change.")
  }

  match act {
    :closed => check_is_ready(standing)
    :reopened => if not standing.is_closed() { fail invalid("This permit is already open.") }
    :issued(_, _) => fail invalid("This permit has already been issued.")
    :amended(details) => {
      if details == standing.details { fail invalid("Nothing has been changed.") }
      check_details(details, saved: standing.details)
    }
    :inspection_required(kind) => if standing.required.has(kind) {
      fail invalid("{kind.title} is already required.")
    }
    :inspection_waived(kind) => check_waiver(standing, kind)
    :submitted(id, title) => {
      check_new_revision(standing, id)
      latest = standing.revisions.last_where(it => it.id.sheet == id.sheet)
      check_text(title, "title", saved: latest?.title)
    }
    :withdrawn(id) | :approved(id) | :returned(id) => check_is_waiting(standing, id)
    :rescinded(id) => check_is_in_force(standing, id)
    :inspected(kind, _, checked) => check_result(standing, kind, checked)
    :result_struck(id) => check_is_unstruck(standing, id)
    :flag_cleared(id) => check_is_open_flag(standing, id)
  }
}

// A text that's left as it was saved isn't tested, so one from an older release stops nobody.
pub fn check_text(text: Str, field: Str, saved: Text? = none) {
  if saved != text and not is_legible(text) {
    fail invalid("Include at least one letter or digit.", field: field)
  }
}

pub fn check_details(details: Details, saved: Details? = none) {
  check_text(details.address, "address", saved: saved?.address)
  check_text(details.owner, "owner", saved: saved?.owner)
  check_text(details.work, "work", saved: saved?.work)
}

fn check_is_ready(standing: Permit) {
  if not standing.is_ready_to_close() {
    fail invalid("This permit can't be closed yet. {standing.obstacles().join(" ")}")
  }
}

fn check_waiver(standing: Permit, kind: InspectionKind) {
  if not standing.required.has(kind) { fail invalid("{kind.title} is no longer required.") }
  if standing.latest_result(kind) is not none {
    fail invalid("{kind.title} already has a result, so it can't be waived.")
  }

  if standing.required.all(other => other == kind) {
    fail invalid("A permit needs at least one inspection.")
  }
}

fn check_new_revision(standing: Permit, id: SheetRevision) {
  for other in standing.revisions {
    if other.id == id and other.status is :approved | :rescinded {
      fail invalid("{id.name()} has been approved before. Use a new label.", field: "label")
    }

    if other.id.sheet == id.sheet and other.status is :waiting {
      fail invalid("{other.id.name()} is still waiting for review. Withdraw it first.")
    }
  }

  if standing.revisions.all(it => it.id.sheet != id.sheet) { check_new_sheet(standing, id.sheet) }
}

// Otherwise a slip of the finger would put two revisions of one drawing in force.
fn check_new_sheet(standing: Permit, sheet: Str) {
  (as_read, unhyphenated) = (reading(sheet), sheet.replace("-", ""))
  alike = standing.revisions.first_where(it => reading(it.id.sheet) == as_read)
    else standing.revisions.first_where(it => it.id.sheet.replace("-", "") == unhyphenated)
  if alike?.id.sheet is some(known) {
    fail invalid("This permit already has {known}. Record a revision of that.", field: "sheet")
  }
}

fn check_is_waiting(standing: Permit, id: SheetRevision) {
  found = standing.revision(id) else fail invalid("This permit has no such revision.")
  if found.status is not :waiting {
    fail invalid("{id.name()} has already been {found.status.name}.")
  }
}

fn check_is_in_force(standing: Permit, id: SheetRevision) {
  if not standing.is_in_force(id) { fail invalid("{id.name()} isn't in force now.") }
}

fn check_result(standing: Permit, kind: InspectionKind, checked: [SheetRevision]) {
  if not standing.required.has(kind) {
    fail invalid("This permit doesn't require that inspection.")
  }

  if checked.is_empty() {
    fail invalid("Tick each sheet that you checked.", field: "sheets")
  }

  for id in checked { check_is_in_force(standing, id) }
}

fn check_is_unstruck(standing: Permit, id: EntryNumber) {
  found = standing.inspection(id) else fail invalid("This permit has no such result.")
  if found.struck_in is not none { fail invalid("That result has already been struck out.") }
}

fn check_is_open_flag(standing: Permit, id: FlagId) {
  found = standing.flags.first_where(flag => flag.id == id)
    else fail invalid("This permit has no such flag.")
  if found.cleared_in is not none { fail invalid("That flag has already been cleared.") }
}
