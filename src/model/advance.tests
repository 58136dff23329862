// Plays generated acts on a permit, and compares it with the slow model after each.
import ./entry { Contractor }
import ./slow_model { Model, Step, first_required, head_start }

test "a permit agrees with the model after every act" (has_head_start: Bool, steps: List<Step>) {
  contractor = Contractor { id: "cal", name: "Cal" }
  details = Details { address: "12 Mill Lane", work: "Porch", owner: "Olive Orr", contractor }
  var standing = Permit { details, required: first_required }, model = Model(details)
  for step in head_start[..if has_head_start { head_start.size } else { 0 }] + steps {
    act = model.act_for(step) else continue
    is_refused = advance(edit standing, act) fails _
    expect is_refused != model.accepts(act)
    if not is_refused { model.acts.push(act) }

    expect standing.details == model.details() and standing.is_closed() == model.is_closed()
    expect standing.required.sorted_by(kind => Int(kind)) == model.required()
    expect standing.revisions.map(it => "{it.id.name()} {it.status.name}")
      == model.revisions().map(id => "{id.name()} {model.status(id)}")
    expect standing.drawings_in_force() == model.in_force()
    expect standing.open_flags().map(flag => flag.id) == model.open_flags()
    for kind in model.required() {
      expect standing.latest_result(kind)?.outcome == model.last_outcome(kind)
    }
  }
}
