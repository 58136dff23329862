// A permit as it stands after some of its history, and what each further entry does to it. The
// entries hold who did a thing, when and why, so the records here just point to them.
part effects

import server/store
import /share/inspection_kind { InspectionKind }
import /share/sheet_revision { SheetRevision }
import ./entry { Act, Details, Entry, EntryNumber, FlagId, Outcome, Row, SetNumber }
import ./texts { Line }

// An approved revision stays `approved` when a later one takes its place.
pub type RevisionStatus = waiting | approved | returned | withdrawn | rescinded

// Each submission is a revision of its own, so two have the same `id` if a label is used again.
pub data Revision {
  id: SheetRevision,
  title: Line,
  status: RevisionStatus = :waiting,
  submitted_in: EntryNumber,
  decided_in: EntryNumber? = none,  // the entry that gave it its status
  set: SetNumber? = none,           // the one that it came in
}

// Revisions that go through review together. It stays `approved` if they're rescinded singly.
pub data DrawingSet {
  name: Line,
  status: RevisionStatus = :waiting,
  submitted_in: EntryNumber,
  decided_in: EntryNumber? = none,
}

pub data Inspection {
  id: EntryNumber,
  kind: InspectionKind,
  outcome: Outcome,
  checked: List<SheetRevision>,
  struck_in: EntryNumber? = none,
}

// `was` and `now` are the labels in force before and after, or none if the sheet was without any.
pub data SheetChange { sheet: Text, was: Text?, now: Text? }

// Says that one entry changed these sheets after they were checked in an inspection that passed.
pub data Flag { id: FlagId, changes: List<SheetChange>, cleared_in: EntryNumber? = none }

pub Flag is store.Row {
  version = 2
  fn upgrade(take old: FlagV1) -> Flag {
    change = SheetChange { sheet: old.sheet, was: old.was, now: old.now }
    Flag { id: old.id, changes: [change], cleared_in: old.cleared_in }
  }
}

// A flag as it was saved before there were sets.
data FlagV1 { id: FlagId, sheet: Text, was: Text?, now: Text?, cleared_in: EntryNumber? = none }

pub FlagV1 is store.Row

pub data Permit {
  details: Details,
  required: List<InspectionKind>,
  revisions: List<Revision> = [],  // oldest first

  // Each sheet's number, and the label of its revision that's in force. There's no room for two.
  in_force: Map<Text, Text> = Map(),
  inspections: List<Inspection> = [],  // oldest first
  flags: List<Flag> = [],
  closed_in: EntryNumber? = none,
  entry_count: Int = 1,
  sets: List<DrawingSet> = [],  // oldest first
}

// Returns the permit that these entries add up to, or none if they don't begin with its issue.
pub fn replay(entries: [Entry]) -> Permit? {
  :issued(details, required) = (try entries.first()).act else return none
  var standing = Permit { details, required }
  for later in entries[1..] { standing.apply(later.act) }
  standing
}

// Whether the act is allowed is for `advance` to check.
pub fn Permit.apply(edit self, act: Act) {
  // What becomes of each field, so that no act can have a side effect that isn't listed.
  claim @entry_count == old @entry_count + 1
  claim details_follow(old self, act, self)
  claim closing_follows(old self, act, self)
  claim required_follow(old self, act, self)
  claim revisions_follow(old self, act, self)
  claim sets_follow(old self, act, self)
  claim inspections_follow(old self, act, self)
  claim old_flags_follow(old self, act, self)
  claim new_flags_are_called_for(old self, act, self)
  claim flags_each_pass_once(old self, self)
  claim if act is :rescinded(id) { previous_approval_returns(old self, id, self) }
  claim if has_each_sheet_once(old self, act) { set_takes_effect(old self, act, self) }

  claim if act is :approved(id) { @is_in_force(id) }
  claim if act is :rescinded(id) { @in_force.get(id.sheet) != id.label }

  // Only an approval or its rescinding changes what's in force, and only on its own sheets.
  claim every sheet: Text {
    @in_force.get(sheet) == (old @in_force).get(sheet) or changes_sheet(old self, act, sheet)
  }

  // Either flags every passed inspection that checked one of those sheets.
  claim every inspection in old @inspections {
    every checked in inspection.checked {
      if inspection.outcome is :passed
          and inspection.struck_in is none
          and changes_sheet(old self, act, checked.sheet) {
        any i in (old @flags).size..@flags.size {
          flag = @flags[i]
          flag.id.inspection == inspection.id
            and flag.changes.any(it => it.sheet == checked.sheet)
            and flag.cleared_in is none
        }
      }
    }
  }

  // A flag begins open, and stays as it is until an entry clears that very flag.
  claim @flags.size >= (old @flags).size
  claim every i in (old @flags).size..@flags.size { @flags[i].cleared_in is none }
  claim every i, flag in old @flags { @flags[i] == flag or act == :flag_cleared(flag.id) }

  @put_in_force(@changes_by(act))
  @entry_count += 1
  match act {
    :issued(_, _) => {}
    :amended(details) => @details = details
    :inspection_required(kind) => @required.push(kind)
    :inspection_waived(kind) => @required.retain(other => other != kind)
    :closed => @closed_in = @entry_count
    :reopened => @closed_in = none
    :submitted(id, title) => @revisions.push(Revision { id, title, submitted_in: @entry_count })
    :withdrawn(id) => @decide(id, :waiting, :withdrawn)
    :returned(id) => @decide(id, :waiting, :returned)
    :approved(id) => @decide(id, :waiting, :approved)
    :rescinded(id) => @decide(id, :approved, :rescinded)
    :set_submitted(name, rows) => @add_set(name, rows)
    :set_withdrawn(set) => @decide_set(set, :withdrawn)
    :set_returned(set) => @decide_set(set, :returned)
    :set_approved(set) => @decide_set(set, :approved)
    :set_rescinded(set) => @decide_set(set, :rescinded)
    :inspected(kind, outcome, checked) =>
      @inspections.push(Inspection { id: @entry_count, kind, outcome, checked })
    :result_struck(id) => @strike(id)
    :flag_cleared(id) => @clear(id)
  }
}

// The permit as the act would leave it, for the claims and rules that compare the two.
pub fn Permit.after(self, act: Act) -> Permit {
  var next = copy self
  next.apply(act)
  next
}

fn Permit.strike(edit self, id: EntryNumber) {
  @inspections = @inspections.map(it => {
    if it.id == id { Inspection { ..it, struck_in: @entry_count } } else { it }
  })
}

fn Permit.clear(edit self, id: FlagId) {
  @flags = @flags.map(it => if it.id == id { Flag { ..it, cleared_in: @entry_count } } else { it })
}

fn Permit.decide(edit self, id: SheetRevision, was: RevisionStatus, status: RevisionStatus) {
  @revisions = @revisions.map(it => {
    if it.id == id and it.status == was {
      Revision { ..it, status, decided_in: @entry_count }
    } else {
      it
    }
  })
}

fn Permit.add_set(edit self, name: Line, rows: [Row]) {
  @sets.push(DrawingSet { name, submitted_in: @entry_count })
  @revisions.extend(rows.map(row => Revision {
    id: row.id,
    title: row.title,
    submitted_in: @entry_count,
    set: @sets.size,
  }))
}

fn Permit.decide_set(edit self, set: SetNumber, status: RevisionStatus) {
  @sets[set - 1].status = status
  @sets[set - 1].decided_in = @entry_count
  @revisions = @revisions.map(it => {
    if it.set == set { Revision { ..it, status, decided_in: @entry_count } } else { it }
  })
}

fn Permit.put_in_force(edit self, changes: [SheetChange]) {
  claim identical(self, Permit { ..old self, flags: @flags, in_force: @in_force })
  claim are_made(changes, old @in_force, @in_force)
  claim flags_each_pass_once(old self, self)
  claim @flags.size >= (old @flags).size and @flags[..(old @flags).size] == old @flags
  claim every i in (old @flags).size..@flags.size {
    flag = @flags[i]
    flag.id.raised_in == @entry_count + 1
      and flag.cleared_in is none
      and 0 < flag.changes.size <= changes.size
      and (every it in flag.changes { changes.has(it) })
      and any pass in @inspections {
        pass.id == flag.id.inspection
          and pass.is_pass()
          and every it in flag.changes { pass.relies_on(it.sheet) }
      }
  }

  claim every pass in @inspections {
    every change in changes {
      if pass.relies_on(change.sheet) {
        any i in (old @flags).size..@flags.size {
          @flags[i].id.inspection == pass.id and @flags[i].changes.has(change)
        }
      }
    }
  }

  @flags.extend(@flags_for(changes))
  for at, change in changes {
    invariant are_made(changes[..at], old @in_force, @in_force)

    if change.now is some(label) {
      @in_force[change.sheet] = label
    } else {
      _ = @in_force.swap_remove(change.sheet)
    }
  }
}

spec fn are_made(changes: [SheetChange], was: Map<Text, Text>, now: Map<Text, Text>) -> Bool {
  every sheet: Text {
    (any it in changes { it.sheet == sheet and now.get(sheet) == it.now })
      or (now.get(sheet) == was.get(sheet) and every it in changes { it.sheet != sheet })
  }
}

// What the act would do to the drawings in force, if it were the next entry.
pub fn Permit.changes_by(self, act: Act) -> List<SheetChange> {
  claim every it in result {
    changes_sheet(self, act, it.sheet) and it.was == @in_force.get(it.sheet)
  }

  claim every sheet: Text {
    if changes_sheet(self, act, sheet) {
      any it in result { it.sheet == sheet }
    }
  }

  claim if has_each_sheet_once(self, act) {
    every one in result {
      every other in result { one.sheet != other.sheet or one.now == other.now }
    }
  }

  claim every it in @revisions {
    if act is :set_rescinded(set) and it.set == set {
      any change in result {
        change.sheet == it.id.sheet and is_previous_approval(self, it.id, change.now)
      }
    }
  }

  match act {
    :approved(id) => [@approval_of(id)]
    :rescinded(id) => [@rescinding_of(id)]
    :set_approved(set) => @revisions_of(set).map(it => @approval_of(it.id))
    :set_rescinded(set) => @revisions_of(set).map(it => @rescinding_of(it.id))
    else => []
  }
}

fn Permit.approval_of(self, id: SheetRevision) -> SheetChange {
  SheetChange { sheet: id.sheet, was: @in_force.get(id.sheet), now: id.label }
}

fn Permit.rescinding_of(self, id: SheetRevision) -> SheetChange {
  SheetChange { sheet: id.sheet, was: @in_force.get(id.sheet), now: @approved_before(id) }
}

// The flags that the next entry would raise by making these changes.
pub fn Permit.flags_for(self, changes: [SheetChange]) -> List<Flag> {
  passes = @inspections.filter(it => changes.any(change => it.relies_on(change.sheet)))
  passes.map(pass => Flag {
    id: FlagId { inspection: pass.id, raised_in: @entry_count + 1 },
    changes: changes.filter(change => pass.relies_on(change.sheet)),
  })
}

// ## Sheets

// The newest submission of this label. No other can be waiting, or ever have been approved.
pub fn Permit.revision(self, id: SheetRevision) -> Revision? {
  @revisions.last_where(other => other.id == id)
}

// The entry that submitted what a reviewer's act decides on.
pub fn Permit.submission_for(self, act: Act) -> EntryNumber? {
  claim result is none or act.role() is :reviewer

  match act {
    :approved(id) | :returned(id) | :rescinded(id) => @revision(id)?.submitted_in
    :set_approved(set) | :set_returned(set) | :set_rescinded(set) => @set(set)?.submitted_in
    else => none
  }
}

pub fn Permit.is_in_force(self, id: SheetRevision) -> Bool { @in_force.get(id.sheet) == id.label }

pub fn Permit.revision_in_force(self, sheet: Str) -> Revision? {
  @revision(SheetRevision { sheet, label: try @in_force.get(sheet) })
}

// In the order of their sheets' numbers.
pub fn Permit.drawings_in_force(self) -> List<SheetRevision> {
  claim every id: SheetRevision { result.has(id) == (@in_force.get(id.sheet) == id.label) }
  claim result.size == @in_force.size

  @in_force.map((sheet, label) => SheetRevision { sheet, label }).sorted_by(it => it.sheet)
}

pub fn Permit.latest_revision(self, sheet: Str) -> Revision? {
  @revisions.last_where(it => it.id.sheet == sheet)
}

// The newest revision of each sheet, whatever has become of it.
pub fn Permit.latest_revisions(self) -> List<Revision> {
  Map.of(@revisions, it => (it.id.sheet, it)).values()
}

// The label that comes back into force if the approval of `id` is rescinded.
fn Permit.approved_before(self, id: SheetRevision) -> Text? {
  claim is_previous_approval(self, id, result)

  earlier = @revisions.last_where(other => {
    other.id.sheet == id.sheet and other.id.label != id.label and other.status is :approved
  })

  earlier?.id.label
}

// ## Sets

pub fn Permit.set(self, number: SetNumber) -> DrawingSet? {
  if 1 <= number <= @sets.size { copy @sets[number - 1] } else { none }
}

pub fn set_title(number: SetNumber, name: Str) -> Text { "Set {number} “{name}”" }

pub fn Permit.title_of(self, set: SetNumber) -> Text { set_title(set, @sets[set - 1].name) }

// In the order of the set's rows.
pub fn Permit.revisions_of(self, set: SetNumber) -> List<Revision> {
  @revisions.filter(it => it.set == set)
}

// The first of a set's revisions that isn't in force. Its label may be, from another submission.
pub fn Permit.first_out_of_force(self, set: SetNumber) -> Revision? {
  @revisions.first_where(
    it => it.set == set and not (it.status is :approved and @is_in_force(it.id))
  )
}

// ## Inspections

pub fn Inspection.is_pass(self) -> Bool { @outcome is :passed and @struck_in is none }

pub fn Permit.inspection(self, id: EntryNumber) -> Inspection? {
  @inspections.first_where(other => other.id == id)
}

pub fn Permit.kind_of(self, id: EntryNumber) -> InspectionKind {
  found = @inspections.get(@inspections.partition_point(it => it.id < id))
  if found is some(it) and it.id == id { return it.kind }
  panic("an entry or a flag names a result that isn't there")
}

// A pass was either recorded against the revision in force, or carried over to it by a flag. So
// every pass that checked a sheet relies on that revision.
fn Inspection.relies_on(self, sheet: Str) -> Bool {
  @is_pass() and @checked.any(id => id.sheet == sheet)
}

pub fn Permit.passes_relying_on(self, sheet: Str) -> List<Inspection> {
  @inspections.filter(it => it.relies_on(sheet))
}

// The result that counts for this kind of inspection.
pub fn Permit.latest_result(self, kind: InspectionKind) -> Inspection? {
  @inspections.last_where(other => other.kind == kind and other.struck_in is none)
}

pub fn Permit.open_flags(self) -> List<Flag> { @flags.filter(flag => flag.cleared_in is none) }

// ## Closing

pub fn Permit.is_closed(self) -> Bool { @closed_in is not none }

pub fn Permit.has_passed(self, kind: InspectionKind) -> Bool {
  // There's a pass, and every result of that kind since has been struck out.
  claim result == any i, inspection in @inspections {
    inspection.kind == kind
      and inspection.outcome is :passed
      and inspection.struck_in is none
      and every j in i + 1..@inspections.size {
        @inspections[j].kind != kind or @inspections[j].struck_in is not none
      }
  }

  @latest_result(kind)?.outcome is some(:passed)
}

pub fn Permit.is_ready_to_close(self) -> Bool {
  claim result
    == ((every kind in @required { @has_passed(kind) })
      and (every flag in @flags { flag.cleared_in is not none }))

  @required.all(kind => @has_passed(kind)) and @flags.all(flag => flag.cleared_in is not none)
}

// What stands in the way of closing, in words.
pub fn Permit.obstacles(self) -> List<Text> {
  claim result.is_empty() == @is_ready_to_close()

  var found = List<Text>()
  if not @required.all(kind => @has_passed(kind)) {
    kinds = InspectionKind.all.filter(kind => @required.has(kind) and not @has_passed(kind))
    found.push("Still to pass: {kinds.map(kind => Text(kind.title)).join(", ")}.")
  }

  flag_count = @flags.count(flag => flag.cleared_in is none)
  if flag_count > 0 {
    found.push("{flag_count.with_noun("flag is", "flags are")} still open.")
  }

  found
}
