// Plays generated steps on the real server, and compares what it shows with the slow model. The
// proofs stop at `State.record`, so this is what checks that each mutation hands it the right act.
import calls { Edit, Seen }
import time { Date }
import extra/text_order
import server/scenarios { TestClient, day, kill, start, wait }
import ./account { signed_in }
import ./calendar
import ./helpers { open_office, porch_details, record_for, refusal }
import ./inspections
import ./main { play }
import ./model/entry { Act, Contractor, Details }
import ./model/slow_model { Model, Step, first_required, head_start, set_start }
import ./model/texts { Reason }
import ./people { invited }
import ./permits { Particulars }
import ./records { Record }
import ./sets { TypedRow }
import ./sheets

// Dee is a contractor too, but not this permit's.
type Person = tess | rae | ian | cal | dee | admin

// A step is taken by the person whose job it is, unless it names someone.
type Turn = step(Step) | step_by(Person, Step) | crash | next_day
type Turns = List<Turn> where it.size <= 24

fn whose_job(act: Act) -> Person {
  match act {
    :submitted(_, _) | :withdrawn(_) | :set_submitted(_, _) | :set_withdrawn(_) => :cal
    :approved(_) | :returned(_) | :rescinded(_) => :rae
    :set_approved(_) | :set_returned(_) | :set_rescinded(_) => :rae
    :inspected(_, _, _) | :result_struck(_) | :flag_cleared(_) => :ian
    else => :tess
  }
}

// Sends the act as the page would, and returns whether it was accepted.
fn send(caller: TestClient, number: Str, model: Model, act: Act, reason: Reason) -> Bool {
  call = match act {
    :issued(_, _) => panic("no step issues a permit")
    :amended(details) => {
      change = Edit.of(Particulars(model.details()), Particulars(details))
      return refusal(caller, Server.permits.amend(number, change, reason)) is none
    }
    :inspection_required(kind) => Server.permits.require_inspection(number, kind, reason)
    :inspection_waived(kind) => Server.permits.waive_inspection(number, kind, reason)
    :closed => Server.permits.close(number, Seen.of(model.acts.size), reason)
    :reopened => Server.permits.reopen(number, Seen.of(model.acts.size), reason)
    :submitted(id, title) => Server.sheets.submit(number, id.sheet, id.label, title, reason)
    :withdrawn(id) => Server.sheets.withdraw(number, id, reason, model.last_submission(id).entry)
    :approved(id) => Server.sheets.approve(number, id, reason, model.last_submission(id).entry)
    :returned(id) => Server.sheets.send_back(number, id, reason, model.last_submission(id).entry)
    :rescinded(id) => Server.sheets.rescind(number, id, reason)
    :set_submitted(name, rows) => {
      typed = rows.map(it => TypedRow { sheet: it.id.sheet, label: it.id.label, title: it.title })
      Server.sets.submit(number, typed, name, reason)
    }
    :set_withdrawn(set) => Server.sets.withdraw(number, set, reason)
    :set_approved(set) => Server.sets.approve(number, set, reason)
    :set_returned(set) => Server.sets.send_back(number, set, reason)
    :set_rescinded(set) => Server.sets.rescind(number, set, reason)
    :inspected(kind, outcome, checked) => {
      (seen, ticked) = (Seen.of(model.in_force()), checked.map(it => it.sheet))
      Server.inspections.record_result(number, seen, kind, outcome, ticked, reason)
    }
    :result_struck(id) => Server.inspections.strike_result(number, id, reason)
    :flag_cleared(id) => Server.inspections.clear_flag(number, id, reason)
  }

  refusal(caller, call) is none
}

fn expect_to_match(record: Record, model: Model) {
  expect record.history.size == model.acts.size
  expect record.particulars == Particulars(model.details())
  expect (record.closed is not none) == model.is_closed()
  expect record.in_force == model.in_force()
  var as_listed = model.in_force()
  text_order.sort_by(edit as_listed, id => id.sheet)
  expect record.sheets.filter_map(sheet => copy sheet.in_force?.id) == as_listed
  expect record.sheets.filter_map(sheet => sheet.in_force?.submitted.entry)
    == as_listed.map(id => model.last_submission(id).entry)
  expect record.periods
      .filter(it => it.until is none)
      .map(it => it.revision)
      .sorted_by(it => it.sheet)
    == model.in_force()
  for sheet in record.sheets {
    expect sheet.latest.status.name == model.status(sheet.latest.id)
  }

  outstanding = record.sheets.flat_map(sheet => copy sheet.outstanding)
  setbacks = outstanding.filter_map(it => it.decided?.entry)
    + record.sets.filter(it => it.is_setback).filter_map(it => it.decided?.entry)
  expect setbacks.sorted() == model.setbacks()
  expect outstanding.filter(it => it.status is :waiting).map(it => it.submitted.entry).sorted()
    == model.submissions()
      .filter(it => model.fate_of(it) == "waiting" and not model.sets().has(it.entry))
      .map(it => it.entry)
  waiting = model.submissions().filter(it => model.fate_of(it) == "waiting")
  expect record.waiting.size == Set.of(waiting.map(it => it.entry)).size

  expect record.sets.size == model.sets().size
  for set in record.sets {
    members = model.members(set.number)
    expect set.rows.map(it => (it.sheet, it.label)) == members.map(it => (it.id.sheet, it.id.label))
    expect members.all(it => (model.fate_of(it) == "waiting") == (set.status is :waiting))
    expect set.is_outstanding == (set.status is :waiting or set.is_setback)
    expect model.is_closed() or set.is_all_in_force == model.accepts(:set_rescinded(set.number))
  }

  expect record.findings.required.map(it => (it.kind, it.latest?.outcome))
    == model.required().map(kind => (kind, model.last_outcome(kind)))
  expect record.findings.flags.filter(it => it.cleared is none).map(it => it.id)
    == model.open_flags()
  expect record.obstacles.is_empty() == (model.is_closed() or model.accepts(:closed))
}

// Returns the acts that were accepted, beginning with the issue.
fn play_turns(turns: [Turn]) -> List<Act> {
  (office, (dee, _)) = (open_office(), invited("dee"))
  clients = [
    copy office.tess,
    copy office.rae,
    copy office.ian,
    copy office.cal,
    dee,
    signed_in("admin"),
  ]
  (number, bystander) = (office.issue(first_required), office.issue())
  untouched = record_for(office.tess, bystander)
  var model = Model(porch_details(office.cal_id))
  var past_days = List<(Date, Model)>()

  for index, turn in turns {
    step = match turn {
      :step(step) | :step_by(_, step) => step
      :crash => {
        kill()
        start([])
        continue
      }
      :next_day => {
        past_days.push((calendar.day_of(Clock.now()), copy model))
        wait(day)
        continue
      }
    }

    act = model.act_for(step) else continue
    actor = if turn is :step_by(person, _) { person } else { whose_job(act) }
    reason = "Turn {index}."
    is_accepted = send(clients[Int(actor)], number, model, act, reason)
    expect is_accepted == (actor == whose_job(act) and model.accepts(act))
    if is_accepted { model.acts.push(act) }

    record = record_for(office.cal, number)
    expect_to_match(record, model)
    if is_accepted and record.history.last() is some(line) {
      expect line.stamp.reason == reason and line.stamp.name == actor.name
    }
  }

  for (date, as_it_was) in past_days {
    shown = office.ian.send(Server.records.show(number, date))
    expect_to_match(shown.record else panic("it had been issued"), as_it_was)
  }

  expect record_for(office.tess, bystander) == untouched
  model.acts
}

fn after_head_start(turns: [Turn]) -> List<Turn> { head_start.map(step => Turn.step(step)) + turns }

test "the server agrees with the model, today and on each past day" (turns: Turns) with scenarios {
  set_time_limit(2m)
  play(() => { _ = play_turns(after_head_start(turns)) })
}

test "the server agrees with the model on a permit that has sets" (turns: Turns) with scenarios {
  set_time_limit(2m)
  play(() => {
    _ = play_turns(set_start.map(step => Turn.step(step)) + turns)
  })
}

// So that every kind of act is both refused and accepted, however few runs the test above gets.
test "each act is tried by everyone, and accepted from just one" with scenarios {
  set_time_limit(2m)
  steps: List<Step> = [
    :approve(:plan),
    :withdraw(:section),
    :rescind(:plan),
    :clear(0),
    :submit(:plan),
    :send_back(:plan),
    :amend(true),
    :require_trade(:electrical),
    :inspect(:electrical, :failed, :plan),
    :strike(0),
    :waive(:electrical),
    :clear(1),
    :clear(2),
    :clear(3),
    :submit_both(none),
    :withdraw_set(0),
    :resubmit_set(0),
    :send_back_set(0),
    :resubmit_set(0),
    :approve_set(0),
    :rescind_set(0),
    :clear(0),
    :clear(1),
    :clear(2),
    :clear(3),
    :close,
    :reopen,
  ]

  by_everyone =
    steps.flat_map(step => Person.all.map(person => Turn.step_by(person, step)) + [Turn.next_day])
  play(() => {
    expect play_turns(after_head_start(by_everyone)).size == 1 + head_start.size + steps.size
  })
}
