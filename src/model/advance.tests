// Plays generated acts on a permit, and compares it with the slow model after each.
import /share/sheet_revision { SheetRevision }
import ../helpers { porch_details }
import ./entry { Row }
import ./slow_model { Model, Spelling, Step, first_required, head_start, set_start }

fn newly_issued() -> (Permit, Model) {
  details = porch_details()
  (Permit { details, required: first_required }, Model(details))
}

type Start = bare | with_singles | with_sets

test "a permit agrees with the model after every act" (start: Start, steps: List<Step>) {
  first_steps: List<Step> = match start {
    :bare => []
    :with_singles => head_start
    :with_sets => set_start
  }

  var (standing, model) = newly_issued()
  for step in first_steps + steps {
    act = model.act_for(step) else continue
    is_refused = advance(edit standing, act) fails _
    expect is_refused != model.accepts(act)
    if not is_refused { model.acts.push(act) }

    expect standing.details == model.details() and standing.is_closed() == model.is_closed()
    expect standing.required.sorted_by(kind => Int(kind)) == model.required()
    expect standing.revisions.map(it => "{it.id.name()} {it.status.name}")
      == model.submissions().map(it => "{it.id.name()} {model.fate_of(it)}")
    expect standing.drawings_in_force() == model.in_force()
    expect standing.open_flags().map(flag => flag.id) == model.open_flags()
    for kind in model.required() {
      expect standing.latest_result(kind)?.outcome == model.last_outcome(kind)
    }
  }

  for flag in standing.flags {
    expect flag.changes.map(it => (it.sheet, it.was, it.now)) == model.listed_by(flag.id)
  }
}

// `saved` are sheets that an older release let in, however alike they are.
test "a number is taken unless it's new and like another" (
  saved: List<Spelling>,
  typed: List<Spelling>,
) {
  var (standing, model) = newly_issued()
  for index, marks in saved + typed + saved {
    act = model.act_for(:submit_spelled(marks)) else panic("a sheet can always be tried")
    :submitted(id, _) = act else panic("that step submits")
    if index < saved.size {
      standing.apply(act)
    } else {
      is_refused = advance(edit standing, act) fails _
      expect is_refused != model.accepts(act)
      if is_refused { continue }
    }

    standing.apply(:withdrawn(id))
    model.acts.extend([act, :withdrawn(id)])
  }
}

test "a returned set can't be rescinded, though a later one has put its labels in force" {
  var (standing, _) = newly_issued()
  rows = ["A-1", "S-1"].map(sheet => Row { id: SheetRevision { sheet, label: "0" }, title: "Plan" })
  submitting = Act.set_submitted("Plans", rows)
  for act in [copy submitting, :set_returned(1), submitting] { advance(edit standing, act) }
  for act in [Act.set_approved(1), Act.set_approved(3), Act.approved(rows[0].id)] {
    expect advance(edit standing, act) fails _
  }

  advance(edit standing, :set_approved(2))
  expect advance(edit standing, :set_rescinded(1)) fails _
  advance(edit standing, :set_rescinded(2))
}
