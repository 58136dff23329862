// These tests break each rule in `State.rules` on purpose. The mutations never do, so nothing else
// would notice if a rule were weakened or removed.
import ./model/entry { Contractor, SheetRevision }

const mill_lane = "BP-2027-0001"

fn porch() -> Details {
  contractor = Contractor { id: "cal", name: "Cal" }
  Details { address: "12 Mill Lane", work: "Porch", owner: "Olive Orr", contractor }
}

fn entry_by(id: Str, role: Role, act: Act) -> Entry {
  Entry { at: Moment.epoch(), author: Author { id, name: id, role }, act, reason: "Because." }
}

// Adds an entry, and brings the permit up to date, without any of `record`'s checks.
fn force(edit current: State, added: Entry) {
  current.history.insert((mill_lane, current.history.count_under(mill_lane) + 1), added)
  entries = current.history.all().under(mill_lane).values()
  current.permits.put(mill_lane, permit.replay(entries) else panic("it has been issued"))
}

fn plan(label: Str) -> SheetRevision { SheetRevision { sheet: "A-101", label } }

// Revision 0 of the plan is in force, and revision 1 is waiting.
fn sample_state() -> State {
  var sample = State {}
  force(edit sample, entry_by("tess", :technician, :issued(porch(), [:framing])))
  force(edit sample, entry_by("cal", :contractor, :submitted(plan("0"), "Plan")))
  force(edit sample, entry_by("rae", :reviewer, :approved(plan("0"))))
  force(edit sample, entry_by("cal", :contractor, :submitted(plan("1"), "Plan")))
  sample
}

// Returns the rule that this edit breaks, if any.
fn rule_broken(user_id: Str, role: Role, make_edit: fn(edit State)) -> Text? {
  before = sample_state()
  var after = copy before, tx = saved_state.fake_tx(user_id, Moment.epoch(), role.rank())
  make_edit(edit after)
  saved_state.run_rules(before, after, edit tx)
  tx.broken_rule.map(error => "{error.text()}")
}

test "only a technician or an admin can set someone else's name" {
  expect rule_broken("cal", :contractor, current => current.names.put("cal", "Cal")) is none
  expect rule_broken("rae", :reviewer, current => current.names.put("cal", "Cal")) is not none
  expect rule_broken("tess", :technician, current => current.names.put("cal", "Cal")) is none
}

test "history is permanent" {
  expect rule_broken("tess", :technician, current => {
    _ = current.history.update((mill_lane, 1), first => { first.reason = "Rewritten." })
  }) == "history is permanent"

  expect rule_broken("admin", :admin, current => {
    current.history.remove((mill_lane, 1))
    current.permits.remove(mill_lane)
  }) == "history is permanent"
}

test "an entry can't be made in another's name or role, or at another time" {
  honest = entry_by("tess", :technician, :inspection_required(:footing))
  expect rule_broken("tess", :technician, current => force(edit current, honest)) is none

  rule = "an entry has its author's name, role and time"
  expect rule_broken("tom", :technician, current => force(edit current, honest)) == rule
  expect rule_broken("tess", :reviewer, current => force(edit current, honest)) == rule
  backdated = Entry { ..honest, at: Moment.epoch() - 24h }
  expect rule_broken("tess", :technician, current => force(edit current, backdated)) == rule
}

test "an entry is made by the role that may make it" (role: Role) {
  added = entry_by("ann", role, :inspection_required(:footing))
  broken = rule_broken("ann", role, current => force(edit current, added))
  expect (broken is none) == (role is :technician)
}

test "only a reviewer changes which revision is in force" (role: Role) {
  broken = rule_broken("ann", role, current => {
    _ = current.permits.update(mill_lane, standing => { standing.in_force["A-101"] = "1" })
  })

  expect (broken == "only a reviewer changes which revision is in force") == (role != :reviewer)
}

test "a permit doesn't change without an entry, or stay behind after one" {
  rule = "a permit is what its history says"
  expect rule_broken("tess", :technician, current => {
    _ = current.permits.update(mill_lane, standing => standing.required.push(:footing))
  }) == rule

  added = entry_by("tess", :technician, :inspection_required(:footing))
  expect rule_broken("tess", :technician, current => {
    current.history.insert((mill_lane, current.history.size() + 1), added)
  }) == rule
}
