// These tests break each rule in `State.rules` on purpose. The mutations never do, so nothing else
// would notice if a rule were weakened or removed.
import /share/sheet_revision { SheetRevision }
import ./helpers { porch_details }
import ./model/entry { Contractor, Row }
import ./model/texts { Line }

const mill_lane = "BP-2027-0001"

fn entry_by(id: Str, role: Role, act: Act) -> Entry {
  Entry { at: Moment.epoch(), author: Author { id, name: id, role }, act, reason: "Because." }
}

// Adds an entry, and brings the permit up to date, without any of `record`'s checks.
fn force(edit current: State, added: Entry) {
  current.history.insert((mill_lane, current.history.count_under(mill_lane) + 1), added)
  entries = current.history.all().under(mill_lane).values()
  current.permits.put(mill_lane, permit.replay(entries) else panic("it has been issued"))
}

fn plan(label: Str) -> SheetRevision { SheetRevision { sheet: "A-101", label } }

// Revision 0 of the plan is in force, revision 1 is waiting, and framing has passed.
fn sample_state() -> State {
  var sample = State {}
  for id in ["ann", "cal", "tess", "tom"] { sample.names.put(id, id) }
  force(edit sample, entry_by("tess", :technician, :issued(porch_details(), [:framing])))
  force(edit sample, entry_by("cal", :contractor, :submitted(plan("0"), "Plan")))
  force(edit sample, entry_by("rae", :reviewer, :approved(plan("0"))))
  force(edit sample, entry_by("cal", :contractor, :submitted(plan("1"), "Plan")))
  force(edit sample, entry_by("ian", :inspector, :inspected(:framing, :passed, [plan("0")])))
  sample
}

fn sample_after(added: Entry) -> State {
  var sample = sample_state()
  force(edit sample, added)
  sample
}

// Returns the rule that this edit breaks, if any.
fn rule_broken(
  user_id: Str,
  role: Role,
  before: State = sample_state(),
  make_edit: fn(edit State),
) -> Text? {
  var after = copy before, tx = saved_state.fake_tx(user_id, Moment.epoch(), role.rank())
  make_edit(edit after)
  saved_state.run_rules(before, after, edit tx)
  tx.broken_rule.map(error => "{error.text()}")
}

test "only a technician or an admin can set someone else's name" {
  expect rule_broken("cal", :contractor, current => current.names.put("cal", "Cal")) is none
  expect rule_broken("rae", :reviewer, current => current.names.put("cal", "Cal")) is not none
  expect rule_broken("tess", :technician, current => current.names.put("cal", "Cal")) is none
}

test "history is permanent" {
  expect rule_broken("tess", :technician, current => {
    _ = current.history.update((mill_lane, 1), first => { first.reason = "Rewritten." })
  }) == "history is permanent"

  expect rule_broken("admin", :admin, current => {
    current.history.remove((mill_lane, 1))
    current.permits.remove(mill_lane)
  }) == "history is permanent"
}

test "an entry can't be made in another's name or role, or at another time" {
  honest = entry_by("tess", :technician, :inspection_required(:footing))
  expect rule_broken("tess", :technician, current => force(edit current, honest)) is none

  rule = "an entry has its author's name, role and time"
  expect rule_broken("tom", :technician, current => force(edit current, honest)) == rule
  expect rule_broken("tess", :reviewer, current => force(edit current, honest)) == rule
  misnamed = Entry { ..honest, author: Author { ..honest.author, name: "tom" } }
  expect rule_broken("tess", :technician, current => force(edit current, misnamed)) == rule
  backdated = Entry { ..honest, at: Moment.epoch() - 24h }
  expect rule_broken("tess", :technician, current => force(edit current, backdated)) == rule
}

test "an entry is made by the role that may make it" (role: Role) {
  added = entry_by("ann", role, :inspection_required(:footing))
  broken = rule_broken("ann", role, current => force(edit current, added))
  expect (broken is none) == (role is :technician)
}

test "only a reviewer changes which revision is in force" (role: Role) {
  broken = rule_broken("ann", role, current => {
    _ = current.permits.update(mill_lane, standing => { standing.in_force["A-101"] = "1" })
  })

  expect (broken == "only a reviewer changes which revision is in force") == (role != :reviewer)
}

test "only an inspector records a result or clears a flag" {
  rule = "only an inspector records a result or clears a flag"
  flagged = sample_after(entry_by("rae", :reviewer, :approved(plan("1"))))
  tampering = each(0..3)
  expect rule_broken("tess", :technician, flagged, current => {
    _ = current.permits.update(mill_lane, standing => match tampering {
      0 => standing.flags.clear()
      1 => standing.flags[0].cleared_in = 7
      else => standing.inspections[0].outcome = :failed
    })
  }) == rule
}

test "a permit isn't closed with a flag open or an inspection to go, or by anyone else" {
  closing = entry_by("tess", :technician, :closed)
  expect rule_broken("tess", :technician, current => force(edit current, closing)) is none

  rule = "only a technician closes a permit, and only once it's ready"
  for act in [Act.approved(plan("1")), Act.result_struck(5), Act.inspection_required(:footing)] {
    unready = sample_after(entry_by("ann", act.role(), act))
    expect rule_broken("tess", :technician, unready, current => force(edit current, closing))
      == rule
  }

  expect rule_broken("admin", :admin, current => {
    _ = current.permits.update(mill_lane, standing => { standing.closed_in = 5 })
  }) == rule
}

test "a closed permit can only be reopened" {
  closed = sample_after(entry_by("tess", :technician, :closed))
  reopening = entry_by("tess", :technician, :reopened)
  expect rule_broken("tess", :technician, closed, current => force(edit current, reopening)) is none

  amending =
    entry_by("tess", :technician, :amended(Details { ..porch_details(), owner: "Otto Orr" }))
  expect rule_broken("tess", :technician, closed, current => force(edit current, amending))
    == "a closed permit can only be reopened, by a technician"
}

test "what's in force doesn't change without a new open flag on each pass that checked it" {
  approving = entry_by("ann", :reviewer, :approved(plan("1")))
  expect rule_broken("ann", :reviewer, current => force(edit current, approving)) is none

  rule = "a change in what's in force flags every pass that checked that sheet"
  slip = each(0..3)
  expect rule_broken("ann", :reviewer, current => {
    force(edit current, approving)
    _ = current.permits.update(mill_lane, standing => match slip {
      0 => standing.flags.clear()
      1 => standing.flags[0].changes[0].sheet = "S-101"
      else => standing.flags[0].id.inspection = 4
    })
  }) == rule

  // The flag from the approval doesn't do for its rescinding too.
  expect rule_broken("ann", :reviewer, sample_after(approving), current => {
    force(edit current, entry_by("ann", :reviewer, :rescinded(plan("1"))))
    _ = current.permits.update(mill_lane, standing => standing.flags.truncate(1))
  }) == rule
}

test "a contractor only changes their own permits, and nobody judges their own" {
  act = each(Act.withdrawn(plan("1")), Act.approved(plan("1")), Act.result_struck(5))
  (fair, unfair) = if act is :withdrawn(_) { ("cal", "ann") } else { ("ann", "cal") }
  role = act.role()
  expect rule_broken(fair, role, current => force(edit current, entry_by(fair, role, act))) is none
  expect rule_broken(unfair, role, current => force(edit current, entry_by(unfair, role, act)))
    == "a contractor only changes their own permits, and nobody judges their own"
}

const own_work_rule =
  "nobody decides on a revision that they submitted, or waives an inspection on their permit"

test "nobody decides on a revision that they submitted, though its permit has passed on" {
  details = Details { ..porch_details(), contractor: Contractor { id: "tom", name: "tom" } }
  passed_on = sample_after(entry_by("tess", :technician, :amended(details)))
  act = each(Act.approved(plan("1")), Act.returned(plan("1")), Act.rescinded(plan("0")))
  id = each("ann", "cal")
  deciding = entry_by(id, :reviewer, act)
  expect rule_broken(id, :reviewer, passed_on, current => force(edit current, deciding))
    == if id == "cal" { some(own_work_rule) } else { none }
}

fn set_of(name: Line, title: Line = "Plan", description: Reason? = none) -> Act {
  :set_submitted(name, ["E-1", "S-1"].map(sheet => Row {
    id: SheetRevision { sheet, label: "0" },
    title,
    description,
  }))
}

test "nobody decides on a set that they submitted, or on one of its revisions" {
  var before = sample_after(entry_by("cal", :contractor, set_of("Plans")))
  details = Details { ..porch_details(), contractor: Contractor { id: "tom", name: "tom" } }
  force(edit before, entry_by("tess", :technician, :amended(details)))
  one = SheetRevision { sheet: "S-1", label: "0" }
  act = each(Act.set_approved(1), Act.set_returned(1), Act.set_rescinded(1), Act.rescinded(one))
  if act is :set_rescinded(_) | :rescinded(_) {
    force(edit before, entry_by("ann", :reviewer, :set_approved(1)))
  }

  id = each("ann", "cal")
  deciding = entry_by(id, :reviewer, act)
  expect rule_broken(id, :reviewer, before, current => force(edit current, deciding))
    == if id == "cal" { some(own_work_rule) } else { none }
}

test "nobody waives an inspection on their own permit" {
  required = sample_after(entry_by("tess", :technician, :inspection_required(:footing)))
  id = each("tess", "cal")
  waiving = entry_by(id, :technician, :inspection_waived(:footing))
  expect rule_broken(id, :technician, required, current => force(edit current, waiving))
    == if id == "cal" { some(own_work_rule) } else { none }
}

test "an open permit's contractor isn't given a staff role" {
  (id, role, is_closed) = (each("ann", "cal"), each(Role.all), each(false, true))
  after = if is_closed {
    sample_after(entry_by("tess", :technician, :closed))
  } else {
    sample_state()
  }

  expect staff_roles_suit_permits(after, [members.NewRole { id, role: role.rank() }])
    == (id == "ann" or role is :contractor or is_closed)
}

test "a permit doesn't go to someone who has no account, or lose its contractor's" {
  rule = "a permit's contractor has an account"
  expect rule_broken("tess", :technician, current => current.names.remove("ann")) is none
  expect rule_broken("tess", :technician, current => current.names.remove("cal")) == rule

  id = each("ann", "nobody")
  details = Details { ..porch_details(), contractor: Contractor { id, name: id } }
  passing_on = entry_by("tess", :technician, :amended(details))
  expect rule_broken("tess", :technician, current => force(edit current, passing_on))
    == if id == "nobody" { some(rule) } else { none }
}

test "an amendment doesn't keep a name that the contractor's account no longer has" {
  var renamed = sample_state()
  renamed.names.put("cal", "Calvin")
  amending =
    entry_by("tess", :technician, :amended(Details { ..porch_details(), owner: "Otto Orr" }))
  expect rule_broken("tess", :technician, renamed, current => force(edit current, amending))
    == "an entry names a permit's contractor as their account does"
}

test "a new name or text in an entry has a letter or a digit" {
  expect rule_broken("cal", :contractor, current => current.names.put("cal", "\u{ad}"))
    == "a new name has a letter or a digit"

  added = each(
    Entry { ..entry_by("ann", :reviewer, :approved(plan("1"))), reason: "\u{ad}" },
    entry_by("tess", :technician, :amended(Details { ..porch_details(), address: "\u{ad}" })),
    entry_by("tess", :technician, :amended(Details { ..porch_details(), work: "\u{ad}" })),
    entry_by("tess", :technician, :amended(Details { ..porch_details(), owner: "\u{ad}" })),
    entry_by("cal", :contractor, :submitted(SheetRevision { sheet: "S-1", label: "0" }, "\u{ad}")),
    entry_by("cal", :contractor, set_of("\u{ad}")),
    entry_by("cal", :contractor, set_of("Plans", title: "\u{ad}")),
    entry_by("cal", :contractor, set_of("Plans", description: "\u{ad}")),
  )

  expect rule_broken(added.author.id, added.author.role, current => force(edit current, added))
    == "each new text in an entry has a letter or a digit"
}

test "a note can't be written in another's name or role, or at another time" {
  author = Author { id: "tess", name: "tess", role: :technician }
  honest = Note { at: Moment.epoch(), author, text: "Dog in the yard." }
  forged = each(
    Note { ..honest, author: Author { ..author, id: "tom" } },
    Note { ..honest, author: Author { ..author, name: "tom" } },
    Note { ..honest, author: Author { ..author, role: :reviewer } },
    Note { ..honest, at: Moment.epoch() - 24h },
  )

  expect rule_broken("tess", :technician, current => {
    current.notes.put((mill_lane, 1), Private(notes_owner, forged))
  }) == "a staff note has its author's name, role and time"
}

test "only staff write notes, and nobody removes one" (role: Role) {
  author = Author { id: "ann", name: "ann", role }
  note = Private(notes_owner, Note { at: Moment.epoch(), author, text: "Dog in the yard." })
  broken = rule_broken("ann", role, current => current.notes.put((mill_lane, 1), note))
  expect (broken is none) == (role != :contractor)

  var noted = sample_state()
  noted.notes.put((mill_lane, 1), note)
  expect rule_broken("ann", role, noted, current => current.notes.remove((mill_lane, 1)))
    == "history is permanent"
}

test "an admin can't pass off a real permit or a note on one as part of the sample town" {
  issuing = entry_by("tess", :technician, :issued(porch_details(), [:framing]))
  expect rule_broken("admin", :admin, State {}, current => force(edit current, issuing))
    == "an admin only adds permits that are marked as samples"

  // This would turn up on the first real permit.
  note = Note { at: issuing.at, author: issuing.author, text: "Dog in the yard." }
  expect rule_broken("admin", :admin, State {}, current => {
    current.notes.put((mill_lane, 1), Private(notes_owner, note))
  }) == "an admin only adds permits that are marked as samples"
}

const step_rule = "a permit changes by one new entry that's allowed, and just as that entry says"

test "a permit doesn't change without an entry, or stay behind after one" {
  expect rule_broken("tess", :technician, current => {
    _ = current.permits.update(mill_lane, standing => standing.required.push(:footing))
  }) == step_rule

  added = entry_by("tess", :technician, :inspection_required(:footing))
  expect rule_broken("tess", :technician, current => {
    current.history.insert((mill_lane, current.history.size() + 1), added)
  }) == step_rule
}

test "an entry has no side effect" {
  amending =
    entry_by("tess", :technician, :amended(Details { ..porch_details(), owner: "Otto Orr" }))
  expect rule_broken("tess", :technician, current => force(edit current, amending)) is none
  expect rule_broken("tess", :technician, current => {
    force(edit current, amending)
    _ = current.permits.update(mill_lane, standing => standing.revisions.truncate(1))
  }) == step_rule
}

test "an act that has to be refused isn't saved, even if a mutation doesn't ask" {
  act = each(
    Act.inspection_waived(:framing),
    Act.approved(plan("0")),
    Act.inspected(:framing, :passed, [plan("1")]),
    Act.issued(porch_details(), [:footing]),
  )

  added = entry_by("ann", act.role(), act)
  expect rule_broken("ann", act.role(), current => force(edit current, added)) == step_rule
}

test "a permit is issued with an inspection to pass" (required: List<InspectionKind>) {
  var empty = State {}
  for id in ["cal", "tess"] { empty.names.put(id, id) }
  issuing = entry_by("tess", :technician, :issued(porch_details(), required))
  broken = rule_broken("tess", :technician, empty, current => force(edit current, issuing))
  expect broken == if required.is_empty() { some(step_rule) } else { none }
}

test "a permit that has strayed from its history can't be saved again" {
  var strayed = sample_state()
  _ = strayed.permits.update(mill_lane, standing => standing.required.push(:plumbing))
  added = entry_by("tess", :technician, :inspection_required(:footing))
  expect rule_broken("tess", :technician, strayed, current => {
    current.history.insert((mill_lane, 6), added)
    _ = current.permits.update(mill_lane, standing => standing.apply(added.act))
  }) == "a permit is what its history says"
}

test "a sample's history isn't saved without its permit" {
  issuing = entry_by("tess", :technician, :issued(porch_details(), [:framing]))
  expect rule_broken("admin", :admin, State {}, current => {
    current.history.insert(("DEMO-2027-0001", 1), issuing)
  }) == "a permit is what its history says"
}
