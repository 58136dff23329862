// The form in which an inspector records a result, while the drawings change under it.
import test_tabs { BrowserTab, css }
import server/scenarios { wait }
import /share/sheet_revision { SheetRevision }
import ../helpers { Office, open_office, record_for, rev, rows_of, submitting_set }
import ../main { play }
import ../sets
import ../sheets

with scenarios

fn box_for(id: SheetRevision) -> Text { "{id.name()} · Plan {id.sheet}" }

fn begin_a_pass(office: Office, number: Str, ticked: [SheetRevision]) -> BrowserTab {
  tab = office.ian.open_tab("/permits/{number}?part=inspections")
  tab.click("Record Framing")
  for id in ticked { tab.click(box_for(id)) }
  tab.click("Pass")
  tab.type("What you found", "As drawn.")
  tab
}

fn refusals_in(tab: BrowserTab) -> List<Text> { tab.texts(css(".form-error, .field-error")) }

fn told_of(lost_ticks: [Text]) -> Text {
  changed = "The drawings in force have changed since you saw them."
  ([Text(changed)] + lost_ticks + ["Check the revisions again."]).join(" ")
}

test "a tick goes when its revision is superseded, and the inspector is told which" with test_tabs {
  play(() => {
    office = open_office()
    number = office.issue()
    for sheet in ["A-101", "S-201"] { office.put_in_force(number, sheet, "0") }
    (plan, framing) = (rev("A-101", "1"), rev("S-201", "0"))
    tab = begin_a_pass(office, number, [rev("A-101", "0"), framing])

    // The page may or may not have heard by the time of the press.
    office.put_in_force(number, "A-101", "1")
    wait(each(0s, 5s))
    tab.click("Record it")
    expect not tab.is_checked(box_for(plan)) and tab.is_checked(box_for(framing))
    expect refusals_in(tab) == [told_of(["A-101 Rev 0 lost its tick, and Rev 1 is now in force."])]
    expect tab.is_checked("Pass") and tab.value("What you found") == "As drawn."

    tab.click(box_for(plan))
    tab.click("Record it")
    findings = record_for(office.ian, number).findings
    expect findings.required[0].latest?.checked == [plan, framing] and findings.flags.is_empty()
  })
}

test "a second press records nothing against the revision that a rescinding brings back"
    with test_tabs {
  play(() => {
    office = open_office()
    number = office.issue()
    for label in ["0", "1"] { office.put_in_force(number, "A-101", label) }
    tab = begin_a_pass(office, number, [rev("A-101", "1")])
    office.rae.send(Server.sheets.rescind(number, rev("A-101", "1"), "Not stamped."))
    wait(each(0s, 5s))
    for _ in 0..2 {
      tab.click("Record it")
      wait(1s)
    }

    expect record_for(office.ian, number).findings.required[0].latest is none
    expect refusals_in(tab) == ["Tick each sheet that you checked."]
  })
}

test "a new sheet stops one press, and takes no tick and gets none" with test_tabs {
  play(() => {
    office = open_office()
    (number, plan) = (office.issue(), rev("A-1", "0"))
    office.put_in_force(number, "A-1", "0")
    tab = begin_a_pass(office, number, [plan])
    office.put_in_force(number, "S-1", "0")
    wait(each(0s, 5s))
    tab.click("Record it")
    expect refusals_in(tab) == [told_of([])]
    expect tab.is_checked(box_for(plan)) and not tab.is_checked(box_for(rev("S-1", "0")))
    expect record_for(office.ian, number).findings.required[0].latest is none

    wait(1s)
    tab.click("Record it")
    expect record_for(office.ian, number).findings.required[0].latest?.checked == [plan]
  })
}

test "a double click doesn't get past the message that a tick was lost" with test_tabs {
  play(() => {
    office = open_office()
    number = office.issue()
    for sheet in ["A-101", "S-201"] { office.put_in_force(number, sheet, "0") }
    tab = begin_a_pass(office, number, [rev("A-101", "0"), rev("S-201", "0")])
    office.put_in_force(number, "A-101", "1")
    wait(each(0s, 5s))
    tab.double_click("Record it")
    wait(5s)
    expect record_for(office.ian, number).findings.required[0].latest is none
    expect refusals_in(tab) == [told_of(["A-101 Rev 0 lost its tick, and Rev 1 is now in force."])]
  })
}

table Sheet | number: Str {
  plan      | "A-1"
  framing   | "S-1"
}

type Change = revise(Sheet) | rescind(Sheet) | revise_both
type Changes = List<Change> where it.size <= 3

// What happens while the form is open. A press can be overtaken on its way to the server.
type Move = click(Sheet) | change(Change) | press(overtaken_by: Changes)
type Moves = List<Move> where it.size <= 8

// Returns the revisions that are then in force.
fn make_change(office: Office, number: Str, change: Change) -> List<SheetRevision> {
  record = record_for(office.rae, number)
  label = "{record.history.size}"
  match change {
    :revise(sheet) => office.put_in_force(number, sheet.number, label)
    :rescind(sheet) => if record.in_force.first_where(it => it.sheet == sheet.number) is some(id) {
      office.rae.send(Server.sheets.rescind(number, id, "Not stamped."))
    }
    :revise_both => {
      office.cal.send(submitting_set(number, rows_of(["A-1", "S-1"], label)))
      office.rae.send(Server.sets.approve(number, record.sets.size + 1, "Complies."))
    }
  }

  record_for(office.rae, number).in_force
}

fn loss_of(tick: SheetRevision, in_force: [SheetRevision]) -> Text {
  match in_force.first_where(it => it.sheet == tick.sheet) {
    some(now) if now == tick => "{tick.name()} lost its tick, though it's now back in force."
    some(now) => "{tick.name()} lost its tick, and Rev {now.label} is now in force."
    none => "{tick.name()} lost its tick, and no revision is now in force."
  }
}

// What the form should hold. `lost` and `has_changed` are since the last press.
data FormModel {
  in_force: List<SheetRevision>,
  ticked: List<SheetRevision>,
  lost: List<SheetRevision> = [],
  has_changed: Bool = false,
}

fn FormModel.follow(edit self, in_force: List<SheetRevision>) {
  if in_force != @in_force { @has_changed = true }
  @lost.append(@ticked.filter(it => not in_force.has(it)))
  @ticked.retain(it => in_force.has(it))
  @in_force = in_force
}

fn play_moves(moves: [Move]) {
  office = open_office()
  number = office.issue()
  first = make_change(office, number, :revise_both)
  var model = FormModel { in_force: first, ticked: first }
  tab = begin_a_pass(office, number, first)
  for move in moves + [Move.press([]), :press([])] {
    match move {
      :click(sheet) => if model.in_force.first_where(it => it.sheet == sheet.number) is some(id) {
        tab.click(box_for(id))
        model.ticked = model.in_force.filter(it => model.ticked.has(it) != (it == id))
      }
      :change(change) => model.follow(make_change(office, number, change))
      :press(overtaken_by) => {
        pressed = copy model
        tab.set_network(:late_request(3s), optional: true)
        tab.click("Record it")
        if not pressed.has_changed {
          for change in overtaken_by { model.follow(make_change(office, number, change)) }
        }

        wait(5s)
        checked = record_for(office.ian, number).findings.required[0].latest?.checked
        if pressed.has_changed or model.in_force != pressed.in_force {
          losses = model.lost.sorted_by(it => it.sheet).map(it => loss_of(it, model.in_force))
          expect checked is none and refusals_in(tab) == [told_of(losses)]
          model = FormModel { in_force: model.in_force, ticked: model.ticked }
        } else if pressed.ticked.is_empty() {
          expect checked is none and refusals_in(tab) == ["Tick each sheet that you checked."]
        } else {
          expect checked == pressed.ticked
          return
        }
      }
    }

    wait(5s)
    expect model.in_force.filter(it => tab.is_checked(box_for(it))) == model.ticked
    expect tab.is_checked("Pass") and tab.value("What you found") == "As drawn."
  }
}

test "whatever happens to the drawings, a result names just the revisions that were ticked" (
  moves: Moves,
) with test_tabs {
  set_time_limit(2m)
  play(() => play_moves(moves))
}

// Few drawn runs reach these.
test "a tick goes with a set, with a sheet's last revision, and with one that comes back"
    with test_tabs {
  (revised, rescinded) = (Move.change(:revise(:plan)), Move.change(:rescind(:plan)))
  moves: List<Move> = each(
    [Move.change(:revise_both)],
    [Move.press([:revise_both])],
    [rescinded],
    [Move.press([:rescind(:plan)])],
    [revised, rescinded],
    [Move.press([:revise(:plan), :rescind(:plan), :revise(:framing)])],
    [revised, :click(:plan)],
    [rescinded, :press([]), revised, :click(:plan), rescinded],
  )

  play(() => play_moves(moves))
}
