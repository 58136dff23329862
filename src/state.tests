// These tests break each rule in `State.rules` on purpose. The mutations never do, so nothing else
// would notice if a rule were weakened or removed.
import ./model/permit { Contractor, Details }

// Returns the rule that Ann breaks by making this edit in this role, if any.
fn rule_broken(role: Role, make_edit: fn(edit State)) -> Text? {
  before = State {}
  var after = copy before, tx = saved_state.fake_tx("ann", Moment.epoch(), role.rank())
  make_edit(edit after)
  saved_state.run_rules(before, after, edit tx)
  tx.broken_rule.map(error => "{error.text()}")
}

test "only a technician or an admin can set someone else's name" {
  expect rule_broken(:contractor, current => current.names.put("ann", "Ann")) is none
  expect rule_broken(:reviewer, current => current.names.put("bo", "Bo")) is not none
  expect rule_broken(:technician, current => current.names.put("bo", "Bo")) is none
}

test "only a technician issues a permit" (role: Role) {
  contractor = Contractor { id: "cal", name: "Cal" }
  details = Details { address: "12 Mill Lane", work: "Porch", owner: "Olive Orr", contractor }
  issued = Permit { details, required: [:framing] }
  broken = rule_broken(role, current => current.permits.put("BP-2027-0001", issued))
  expect (broken is none) == (role is :technician)
}
