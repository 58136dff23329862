// Whether an act makes sense on a permit as it stands. These tests are the same for everyone, and
// access.stet says who may do what.
import calls { CallError, invalid }
import /share/inspection_kind { InspectionKind }
import /share/sheet_revision { SheetRevision }
import ./allowed
import ./entry { Act, Details, EntryNumber, FlagId, Row, SetNumber }
import ./permit { Permit }
import ./sheet_numbers { reading }
import ./texts { is_legible }

// Fails with what to tell the person, unless the act can be recorded.
pub fn check_act(standing: Permit, act: Act) {
  claim succeeds == allowed.is_allowed(standing, act)

  if standing.is_closed() and act is not :reopened {
    fail invalid("This permit is closed. A technician has to reopen it before it can change.")
  }

  match act {
    :closed => check_is_ready(standing)
    :reopened => if not standing.is_closed() { fail invalid("This permit is already open.") }
    :issued(_, _) => fail invalid("This permit has already been issued.")
    :amended(details) => {
      if details == standing.details { fail invalid("Nothing has been changed.") }
      check_details(details, saved: standing.details)
    }
    :inspection_required(kind) => if standing.required.has(kind) {
      fail invalid("{kind.title} is already required.")
    }
    :inspection_waived(kind) => check_waiver(standing, kind)
    :submitted(id, title) => check_new_revision(standing, id, title)
    :withdrawn(id) | :approved(id) | :returned(id) => check_is_waiting(standing, id)
    :rescinded(id) => check_is_in_force(standing, id)
    :set_submitted(name, rows) => check_new_set(standing, name, rows)
    :set_withdrawn(set) | :set_approved(set) | :set_returned(set) =>
      check_set_is_waiting(standing, set)
    :set_rescinded(set) => check_set_is_in_force(standing, set)
    :inspected(kind, _, checked) => check_result(standing, kind, checked)
    :result_struck(id) => check_is_unstruck(standing, id)
    :flag_cleared(id) => check_is_open_flag(standing, id)
  }
}

// A text that's left as it was saved isn't tested, so one from an older release stops nobody.
pub fn check_text(text: Str, field: Str, saved: Text? = none) {
  if saved != text and not is_legible(text) {
    fail invalid("Include at least one letter or digit.", field: field)
  }
}

pub fn check_details(details: Details, saved: Details? = none) {
  check_text(details.address, "address", saved: saved?.address)
  check_text(details.owner, "owner", saved: saved?.owner)
  check_text(details.work, "work", saved: saved?.work)
}

fn check_is_ready(standing: Permit) {
  if not standing.is_ready_to_close() {
    fail invalid("This permit can't be closed yet. {standing.obstacles().join(" ")}")
  }
}

fn check_waiver(standing: Permit, kind: InspectionKind) {
  if not standing.required.has(kind) { fail invalid("{kind.title} is no longer required.") }
  if standing.latest_result(kind) is not none {
    fail invalid("{kind.title} already has a result, so it can't be waived.")
  }

  if standing.required.all(other => other == kind) {
    fail invalid("A permit needs at least one inspection.")
  }
}

fn check_new_revision(standing: Permit, id: SheetRevision, title: Str) {
  claim succeeds == allowed.may_be_submitted(standing, id, title)

  for other in standing.revisions {
    if other.id == id and other.status is :approved | :rescinded {
      fail invalid("{id.name()} has been approved before. Use a new label.", field: "label")
    }

    if other.id.sheet == id.sheet and other.status is :waiting {
      what = if other.set is some(set) { "Set {set}" } else { "it" }
      fail invalid("{other.id.name()} is still waiting for review. Withdraw {what} first.")
    }
  }

  latest = standing.latest_revision(id.sheet)
  if latest is none { check_new_sheet(standing, id.sheet) }
  check_text(title, "title", saved: latest?.title)
}

// Otherwise a slip of the finger would put two revisions of one drawing in force.
pub fn check_new_sheet(standing: Permit, sheet: Str) {
  if look_alike_of(sheet, standing.revisions.map(it => it.id.sheet)) is some(known) {
    fail invalid("This permit already has {known}. Record a revision of that.", field: "sheet")
  }
}

fn look_alike_of(sheet: Str, others: [Text]) -> Text? {
  (as_read, unhyphenated) = (reading(sheet), sheet.replace("-", ""))
  others.first_where(it => reading(it) == as_read)
    else others.first_where(it => it.replace("-", "") == unhyphenated)
}

fn check_is_waiting(standing: Permit, id: SheetRevision) {
  found = standing.revision(id) else fail invalid("This permit has no such revision.")
  if found.status is not :waiting {
    fail invalid("{id.name()} has already been {found.status.name}.")
  }

  if found.set is some(set) {
    fail invalid("{id.name()} came in Set {set}, which leaves review as a whole.")
  }
}

fn check_is_in_force(standing: Permit, id: SheetRevision) {
  if not standing.is_in_force(id) { fail invalid("{id.name()} isn't in force now.") }
}

fn check_result(standing: Permit, kind: InspectionKind, checked: [SheetRevision]) {
  if not standing.required.has(kind) {
    fail invalid("This permit doesn't require that inspection.")
  }

  if checked.is_empty() {
    fail invalid("Tick each sheet that you checked.", field: "sheets")
  }

  for id in checked { check_is_in_force(standing, id) }
}

fn check_is_unstruck(standing: Permit, id: EntryNumber) {
  found = standing.inspection(id) else fail invalid("This permit has no such result.")
  if found.struck_in is not none { fail invalid("That result has already been struck out.") }
}

fn check_is_open_flag(standing: Permit, id: FlagId) {
  found = standing.flags.first_where(flag => flag.id == id)
    else fail invalid("This permit has no such flag.")
  if found.cleared_in is not none { fail invalid("That flag has already been cleared.") }
}

// ## Sets

fn check_new_set(standing: Permit, name: Str, rows: [Row]) {
  check_text(name, "name")
  check_row_count(rows.size)
  for index, row in rows {
    check_row(standing, rows[..index], row) catch error { fail in_row(index, error) }
  }
}

pub fn check_row_count(count: Int) {
  if not (2 <= count <= 200) {
    fail invalid("A set has 2 to 200 rows, and this has {count}.")
  }
}

// Makes a refusal name its row, and puts it beside that row's field.
pub fn in_row(index: Int, error: CallError) -> CallError {
  invalid("Row {index + 1}: {error.message}", field: "rows[{index}].{error.field else "sheet"}")
}

fn check_row(standing: Permit, earlier: [Row], row: Row) {
  claim succeeds == allowed.may_be_a_row(standing, earlier, row)

  check_beside(standing, earlier, row.id.sheet)
  check_new_revision(standing, row.id, row.title)
  if row.description is some(text) { check_text(text, "description") }
}

// Two look-alikes that an older release saved are separate sheets, so a set can have both.
pub fn check_beside(standing: Permit, earlier: [Row], sheet: Str) {
  others = earlier.map(it => it.id.sheet)
  if others.has(sheet) { fail invalid("{sheet} is already in this set.") }
  if standing.latest_revision(sheet) is none and look_alike_of(sheet, others) is some(other) {
    fail invalid("{sheet} is too like {other}, which is already in this set.")
  }
}

fn check_set_is_waiting(standing: Permit, set: SetNumber) {
  found = standing.set(set) else fail invalid("This permit has no such set.")
  if found.status is not :waiting {
    fail invalid("Set {set} has already been {found.status.name}.")
  }
}

fn check_set_is_in_force(standing: Permit, set: SetNumber) {
  if standing.set(set) is none { fail invalid("This permit has no such set.") }
  if standing.first_out_of_force(set) is some(revision) {
    fail invalid("Set {set} can't be rescinded, since its {revision.id.name()} isn't in force now.")
  }
}
