// Plays generated acts on a permit, and compares it after each with a slow model, which answers
// every question by searching the acts so far.
import /share/inspection_kind { InspectionKind }
import /share/sheet_revision { SheetRevision }
import ./entry { Contractor, Details, FlagId, Outcome }

type Sheet = plan | section
type Trade = framing | plumbing
type Pick = Int where 0 <= it <= 3

// Each step is aimed at the permit as it stands, since an act that's drawn blind is nearly always
// refused.
type Step =
  | submit(Sheet)
  | approve(Sheet)
  | send_back(Sheet)
  | withdraw(Sheet)
  | rescind(Sheet)
  | inspect(Trade, Outcome, Sheet?)
  | strike(Pick)
  | clear(Pick)
  | close
  | reopen

const required: List<InspectionKind> = [:framing, :plumbing]

fn act_for(standing: Permit, step: Step) -> Act? {
  match step {
    :submit(sheet) =>
      :submitted(SheetRevision { sheet: sheet.name, label: "{standing.entry_count}" }, "Plan")
    :approve(sheet) => :approved(try newest(standing, sheet))
    :send_back(sheet) => :returned(try newest(standing, sheet))
    :withdraw(sheet) => :withdrawn(try newest(standing, sheet))
    :rescind(sheet) =>
      :rescinded(try standing.drawings_in_force().first_where(it => it.sheet == sheet.name))
    :inspect(trade, outcome, skipped) => {
      checked = standing.drawings_in_force().filter(it => it.sheet != skipped?.name)
      :inspected(required[Int(trade)], outcome, checked)
    }
    :strike(pick) => :result_struck((try standing.inspections.reversed().get(pick)).id)
    :clear(pick) => :flag_cleared((try standing.flags.reversed().get(pick)).id)
    :close => :closed
    :reopen => :reopened
  }
}

fn newest(standing: Permit, sheet: Sheet) -> SheetRevision? {
  standing.revisions.last_where(it => it.id.sheet == sheet.name)?.id
}

// ## The model
// `acts` are those after the issue, so the first is entry 2.

fn model_in_force(acts: [Act], sheet: Sheet) -> Text? {
  for _, act in reverse acts {
    if act is :approved(id) and id.sheet == sheet.name and not acts.has(:rescinded(id)) {
      return id.label
    }
  }

  none
}

fn model_open_flags(acts: [Act]) -> List<FlagId> {
  var open = List<FlagId>()
  for at, act in acts {
    (:approved(changed) | :rescinded(changed)) = act else continue
    for earlier in 0..at {
      :inspected(_, :passed, checked) = acts[earlier] else continue
      id = FlagId { inspection: earlier + 2, raised_in: at + 2 }
      if checked.any(it => it.sheet == changed.sheet)
          and not acts[..at].has(:result_struck(id.inspection))
          and not acts.has(:flag_cleared(id)) {
        open.push(id)
      }
    }
  }

  open
}

fn model_has_passed(acts: [Act], kind: InspectionKind) -> Bool {
  for at, act in reverse acts {
    if act is :inspected(done, outcome, _)
        and done == kind
        and not acts.has(:result_struck(at + 2)) {
      return outcome is :passed
    }
  }

  false
}

fn model_may_close(acts: [Act]) -> Bool {
  acts.count(it => it is :closed) == acts.count(it => it is :reopened)
    and required.all(kind => model_has_passed(acts, kind))
    and model_open_flags(acts).is_empty()
}

// Without these, few runs would get as far as a flag or a closing.
const head_start: List<Step> = [
  :submit(:plan),
  :approve(:plan),
  :submit(:section),
  :approve(:section),
  :inspect(:framing, :passed, none),
  :inspect(:plumbing, :passed, :section),
  :submit(:plan),
  :submit(:section),
]

test "a permit agrees with the model after every act" (has_head_start: Bool, steps: List<Step>) {
  contractor = Contractor { id: "cal", name: "Cal" }
  details = Details { address: "12 Mill Lane", work: "Porch", owner: "Olive Orr", contractor }
  var standing = Permit { details, required }, acts = List<Act>()
  for step in head_start[..if has_head_start { head_start.size } else { 0 }] + steps {
    act = act_for(standing, step) else continue
    is_refused = advance(edit standing, act) fails _
    if act is :closed { expect is_refused != model_may_close(acts) }
    if not is_refused { acts.push(act) }

    for sheet in Sheet.all {
      expect standing.in_force.get(sheet.name) == model_in_force(acts, sheet)
    }

    expect standing.open_flags().map(flag => flag.id) == model_open_flags(acts)
  }
}
