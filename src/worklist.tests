import test_tabs { BrowserTab, css }
import extra/data_table { Query }
import server/scenarios { TestClient, day, wait }
import ./account { signed_in }
import ./helpers { open_office, porch_details, rev, rows_of, submitting, submitting_set }
import ./main { play }
import ./model/slow_model { Model, Step, first_required }
import ./people { invited }
import ./register
import ./samples { larkspur_lane, load_samples, sample_user }
import ./sets
import ./sheets

with scenarios

test "each person's list has just what they can deal with, longest waiting first" with test_tabs {
  play(() => {
    load_samples()
    expect chores_of("reviewer") == [
      "Review Set 1 “Permit set” 9 Meetinghouse Hill Since Feb 24, 2027",
      "Review S-201 Rev 1 42 Larkspur Lane Since Feb 25, 2027",
    ]
    expect chores_of("inspector") == ["Look into 2 flags 42 Larkspur Lane Since Feb 19, 2027"]
    expect chores_of("technician") == ["Ready to close 118 Main Street Since Feb 26, 2027"]
    expect chores_of("dunmore") == [
      "Framing failed 305 Heron Pond Drive Since Feb 17, 2027",
      "S-101 Rev 1 was returned 305 Heron Pond Drive Since Feb 24, 2027",
    ]
    expect chores_of("vega") == ["A-101 Rev 1 was rescinded 16 Old Tannery Row Since Feb 15, 2027"]
    expect signed_in("admin").send(Server.worklist.mine()).is_empty()

    tab = sample_user("inspector").open_tab("/")
    tab.click("Look into 2 flags, 42 Larkspur Lane")
    expect tab.address() == "/permits/{larkspur_lane}?part=inspections"
  })
}

fn chores_of(name: Str) -> List<Text> { sample_user(name).open_tab("/").texts(css(".worklist li")) }

fn chores_for(reader: TestClient) -> List<Text> {
  reader.send(Server.worklist.mine()).map(it => it.text)
}

test "a waiting set counts as one, for the reviewer and in the register" {
  play(() => {
    office = open_office()
    number = office.issue()
    office.cal.send(submitting_set(number, rows_of(["A-1", "A-2", "A-3"], "0")))
    expect chores_for(office.rae) == ["Review Set 1 “Permit set”"]
    office.cal.send(submitting_set(number, rows_of(["S-1", "S-2"], "0")))
    expect chores_for(office.rae) == ["Review 2 sets"]
    office.cal.send(submitting(number, "E-1", "0"))
    expect chores_for(office.rae) == ["Review 2 sets and 1 revision"]
    expect office.rae.send(Server.register.list(Query {})).rows[0].revisions_waiting == 3
    expect chores_for(office.cal).is_empty()
  })
}

test "what's waiting is listed with sets first, and then by sheet, and dates from the oldest"
    with test_tabs {
  play(() => {
    office = open_office()
    number = office.issue()
    office.put_in_force(number, "A-1", "0")
    office.inspect(number, :framing, :passed, [rev("A-1", "0")])
    office.cal.send(submitting(number, "S-1", "0"))
    wait(day)
    office.cal.send(submitting_set(number, rows_of(["E-1", "E-2"], "0")))
    for sheet in ["A-10", "A-2"] { office.cal.send(submitting(number, sheet, "0")) }

    names: List<Text> = ["Set 1 “Permit set”", "A-2 Rev 0", "A-10 Rev 0", "S-1 Rev 0"]
    tab = office.tess.open_tab("/permits/{number}")
    expect tab.texts(css("[role=tab] .badge")) == ["4 waiting"]
    expect tab.texts(css(".proposals > li strong")).map(it => Text(it.cut_text(" · ").0)) == names
    tab.click("Close permit")
    expect tab.texts(css("dialog .alert"))
      == names.map(it => "{it} is waiting for review, and will stay undecided.")
    expect office.rae.open_tab("/").texts(css(".worklist li"))
      == ["Review 1 set and 3 revisions 12 Mill Lane Since Mar 1, 2027"]
  })
}

test "a reviewer's own set counts as waiting, but isn't theirs to review" with test_tabs {
  play(() => {
    (office, (dee, dee_id)) = (open_office(), invited("dee"))
    number = office.issue()
    office.cal.send(submitting_set(number, rows_of(["A-1", "A-2"], "0")))
    office.pass_on(number, dee_id)
    dee.send(submitting(number, "E-1", "0"))
    signed_in("admin").send(Server.people.set_role(office.cal_id, :reviewer))
    expect chores_for(office.cal) == ["Review E-1 Rev 0"]
    expect chores_for(office.rae) == ["Review 1 set and 1 revision"]

    tab = office.cal.open_tab("/")
    expect tab.texts(css("tbody .badge")) == ["2 waiting"]
    tab.click(number)
    expect tab.texts(css("[role=tab] .badge")) == ["2 waiting"]
    for verb in ["Return", "Approve"] {
      expect tab.is_visible("{verb} E-1 Rev 0") and not tab.is_visible("{verb} Set 1")
    }
  })
}

test "a returned revision stays under Not approved while its permit is closed, but isn't a chore"
    with test_tabs {
  play(() => {
    office = open_office()
    number = office.issue()
    office.put_in_force(number, "A-1", "0")
    office.inspect(number, :framing, :passed, [rev("A-1", "0")])
    office.cal.send(submitting(number, "A-1", "Z"))
    office.rae.send(Server.sheets.send_back(number, rev("A-1", "Z"), "Not stamped."))
    office.close(number)
    expect chores_for(office.cal).is_empty()
    tab = office.cal.open_tab("/permits/{number}")
    expect not_approved(tab) == ["A-1 Rev Z · Plan A-1 Returned"] and buttons_there(tab).is_empty()

    office.reopen(number)
    expect chores_for(office.cal) == ["A-1 Rev Z was returned"]
    wait(5s)
    tab.click("Resubmit A-1")
    expect tab.value("Revision, as printed") == ""
  })
}

test "a returned set is one item, until any of its sheets is submitted again" {
  play(() => {
    office = open_office()
    number = office.issue()
    office.cal.send(submitting_set(number, rows_of(["A-1", "A-2", "A-3"], "0")))
    office.rae.send(Server.sets.send_back(number, 1, "Not stamped."))
    office.cal.send(submitting(number, "E-1", "0"))
    expect chores_for(office.cal) == ["Set 1 “Permit set” was returned"]
    office.cal.send(submitting(number, "A-2", "0"))
    expect chores_for(office.cal).is_empty()
  })
}

test "a rescinded set is one item, whatever came before that, and so is a sheet rescinded alone" {
  play(() => {
    office = open_office()
    number = office.issue()
    for i, sheets in [rows_of(["A-1", "A-2"], "0"), rows_of(["S-1", "S-2"], "0")] {
      office.cal.send(submitting_set(number, sheets))
      office.rae.send(Server.sets.approve(number, i + 1, "Complies."))
    }

    office.cal.send(submitting(number, "A-1", "1"))
    office.cal.send(Server.sheets.withdraw(number, rev("A-1", "1"), "Sent by mistake."))
    office.rae.send(Server.sets.rescind(number, 1, "Wrong site."))
    office.rae.send(Server.sheets.rescind(number, rev("S-2", "0"), "Not stamped."))
    expect chores_for(office.cal) == ["Set 1 “Permit set” was rescinded", "S-2 Rev 0 was rescinded"]
    office.cal.send(submitting(number, "A-1", "1"))
    expect chores_for(office.cal) == ["S-2 Rev 0 was rescinded"]
  })
}

// ## Revisions that are rescinded singly

fn not_approved(tab: BrowserTab) -> List<Text> { tab.texts(css(".proposals > li > div > .row")) }

fn buttons_there(tab: BrowserTab) -> List<Text> { tab.texts(css(".proposals button")) }

type Fate = withdrawn | returned | waiting

test "a contractor is told of a rescinding, whatever has become of a later revision"
    with test_tabs {
  fate = each(Fate.all)
  play(() => {
    office = open_office()
    number = office.issue()
    for label in ["0", "1"] { office.put_in_force(number, "A-101", label) }
    office.cal.send(submitting(number, "A-101", "2"))
    later = rev("A-101", "2")
    if fate is :withdrawn {
      office.cal.send(Server.sheets.withdraw(number, later, "Too soon."))
    }

    if fate is :returned {
      office.rae.send(Server.sheets.send_back(number, later, "No scale."))
    }

    office.rae.send(Server.sheets.rescind(number, rev("A-101", "1"), "Inside the setback."))

    var chores: List<Text> = ["A-101 Rev 1 was rescinded"]
    if fate is :returned { chores.insert(0, "A-101 Rev 2 was returned") }
    expect chores_for(office.cal) == chores

    var cards: List<Text> = ["A-101 Rev 1 · Plan A-101 Rescinded"]
    if fate is :returned { cards.push("A-101 Rev 2 · Plan A-101 Returned") }
    if fate is :waiting { cards.push("A-101 Rev 2 · Plan A-101 Waiting for review") }
    tab = office.cal.open_tab("/permits/{number}")
    expect not_approved(tab) == cards
    expect tab.texts(css(".proposals .reason"))[1]
      == "Inside the setback. Rescinded by rae, Mar 1, 2027"
    expect buttons_there(tab).join(" ") == match fate {
      :withdrawn => "Resubmit"
      :returned => "Resubmit Resubmit"
      :waiting => "Withdraw"
    }

    if fate is not :waiting { return }
    office.rae.send(Server.sheets.approve(number, later, "Complies."))
    wait(5s)
    expect chores_for(office.cal).is_empty() and not_approved(tab).is_empty()
    tab.visit("/permits/{number}?entry=7")
    expect not_approved(tab) == cards and buttons_there(tab).is_empty()
  })
}

test "each of a sheet's rescindings is an item until it's next submitted, and then for good"
    with test_tabs {
  play(() => {
    office = open_office()
    number = office.issue()
    for label in ["0", "1", "2"] { office.put_in_force(number, "A-101", label) }
    for label in ["2", "1"] {
      office.rae.send(Server.sheets.rescind(number, rev("A-101", label), "Not stamped."))
    }

    expect chores_for(office.cal) == ["A-101 Rev 2 was rescinded", "A-101 Rev 1 was rescinded"]
    tab = office.cal.open_tab("/permits/{number}")
    tab.click(css(".proposals li:first-child button"))
    expect tab.value("Revision, as printed") == "3"
    tab.type("Description of the change", "Now stamped.")
    tab.click("Submit for review")
    expect chores_for(office.cal).is_empty()
    expect not_approved(tab) == ["A-101 Rev 3 · Plan A-101 Waiting for review"]

    office.cal.send(Server.sheets.withdraw(number, rev("A-101", "3"), "Wrong file."))
    wait(5s)
    expect chores_for(office.cal).is_empty() and not_approved(tab).is_empty()
  })
}

// All that can happen to one sheet, singly or in a set with another.
const drawing_steps: List<Step> = [
  :submit(:plan),
  :approve(:plan),
  :send_back(:plan),
  :withdraw(:plan),
  :rescind(:plan),
  :rescind(:section),
  :submit_both(none),
  :approve_set(0),
  :send_back_set(0),
  :withdraw_set(0),
  :rescind_set(0),
]

fn try_each_history(standing: Permit, model: Model, acts_left: Int) {
  expect setback_needs(standing).map(it => it.entry).sorted() == model.setbacks()
  if acts_left == 0 { return }
  for step in drawing_steps {
    if model.act_for(step) is some(act) and model.accepts(act) {
      try_each_history(standing.after(act), Model { acts: model.acts + [act] }, acts_left - 1)
    }
  }
}

test "after any eight acts on its drawings, a permit's items are just what the model says" {
  set_time_limit(2m)
  details = porch_details()
  try_each_history(Permit { details, required: first_required }, Model(details), 8)
}
