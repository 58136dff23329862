// A set's card, and the dialogs in which it's decided on.
import test_tabs { css }
import server/scenarios { wait }
import ../account { signed_in }
import ../helpers { open_office, record_for, refusal, rev, rows_of, submitting, submitting_set }
import ../main { play }
import ../people { invited }
import ../samples { load_samples, sample_user }
import ../sets
import ../sheets
import ../worklist

with scenarios

test "the sample town's waiting set is one card, now and in the past" with test_tabs {
  play(() => {
    load_samples()
    tab = sample_user("reviewer").open_tab("/permits/DEMO-2027-0003")
    expect tab.texts(css(".proposals > li strong")) == ["Set 1 “Permit set”"]
    expect tab.texts(css("[role=tab] .badge")) == ["1 waiting"]
    tab.click("Approve Set 1")
    expect tab.is_visible("No passed inspection will be flagged.")
    tab.click("Approve it")
    expect tab.count(css(".proposals")) == 0 and tab.count(css(".sheets .revision-tag")) == 4

    tab.visit("/permits/DEMO-2027-0003?entry=2")
    expect tab.texts(css(".proposals .set-rows .sheet-number"))
      == ["G-001 Rev 0", "A-101 Rev 0", "A-501 Rev 0", "S-101 Rev 0"]
    expect not tab.is_visible("Approve Set 1")
  })
}

test "a reviewer sees what each row replaces or goes back to, and what will be flagged"
    with test_tabs {
  play(() => {
    office = open_office()
    number = office.issue([:framing, :plumbing])
    office.put_in_force(number, "A-1", "0")
    office.put_in_force(number, "S-1", "B")
    drawings = [rev("A-1", "0"), rev("S-1", "B")]
    office.inspect(number, :framing, :passed, drawings)
    office.cal.send(submitting_set(number, rows_of(["S-1", "E-1", "A-1"], "2")))
    tab = office.rae.open_tab("/permits/{number}")
    rows: List<Text> = [
      "S-1 Rev 2 Plan S-1 Rev B",
      "E-1 Rev 2 Plan E-1 Nothing",
      "A-1 Rev 2 Plan A-1 Rev 0",
    ]

    tab.click("Approve Set 1")
    expect tab.texts(css("dialog tbody tr")) == rows
    expect tab.texts(css(".would-flag li")) == ["Framing, for S-1, A-1"]
    office.inspect(number, :plumbing, :passed, drawings)
    wait(5s)
    flagged: List<Text> = ["Framing, for S-1, A-1", "Rough plumbing, for S-1, A-1"]
    expect tab.texts(css(".would-flag li")) == flagged
    tab.click("Approve it")
    expect tab.texts(css("[role=tab] .badge")) == ["2 flags"]

    tab.click("Rescind Set 1")
    expect tab.texts(css("dialog tbody tr")) == rows and tab.texts(css(".would-flag li")) == flagged
    tab.type("Reason", "Not stamped.")
    tab.click("Rescind it")
    expect tab.texts(css(".sheets .revision-tag")) == ["Rev 0", "Rev B"]
    expect tab.texts(css(".proposals > li > div > .row")) == ["Set 1 “Permit set” Rescinded"]
  })
}

test "a set that was withdrawn and sent again isn't approved from the old dialog" with test_tabs {
  play(() => {
    office = open_office()
    number = office.issue()
    office.cal.send(submitting_set(number, rows_of(["A-1", "S-1"], "0")))
    (rae, cal) =
      (office.rae.open_tab("/permits/{number}"), office.cal.open_tab("/permits/{number}"))
    rae.click("Approve Set 1")
    cal.click("Withdraw Set 1")
    cal.type("Reason", "Wrong file.")
    cal.click("Withdraw it")
    office.cal.send(submitting_set(number, rows_of(["A-1", "S-1"], "0")))
    wait(5s)
    rae.click("Approve it")
    expect rae.is_visible("Set 1 has already been withdrawn.")
    expect record_for(office.rae, number).sets.map(it => it.status.name) == ["withdrawn", "waiting"]
  })
}

test "a waiting set doesn't block closing, and the technician is warned of it once" with test_tabs {
  play(() => {
    office = open_office()
    number = office.issue()
    office.put_in_force(number, "A-1", "0")
    office.inspect(number, :framing, :passed, [rev("A-1", "0")])
    office.cal.send(submitting_set(number, rows_of(["A-1", "S-1"], "1")))
    office.cal.send(submitting(number, "E-1", "0"))
    tab = office.tess.open_tab("/permits/{number}")
    tab.click("Close permit")
    expect tab.texts(css("dialog .alert")) == [
      "Set 1 “Permit set” is waiting for review, and will stay undecided.",
      "E-1 Rev 0 is waiting for review, and will stay undecided.",
    ]
    tab.click("Close it")
    expect record_for(office.tess, number).closed is not none
  })
}

test "nobody decides on a set that they submitted, or on one of its revisions" with test_tabs {
  play(() => {
    (office, (_, dee_id)) = (open_office(), invited("dee"))
    number = office.issue()
    office.cal.send(submitting_set(number, rows_of(["A-1", "S-1"], "0")))
    office.pass_on(number, dee_id)
    signed_in("admin").send(Server.people.set_role(office.cal_id, :reviewer))
    (cal, rae) =
      (office.cal.open_tab("/permits/{number}"), office.rae.open_tab("/permits/{number}"))
    own_set = "You submitted that set, so a colleague has to decide on it."
    expect refusal(office.cal, Server.sets.approve(number, 1, "Mine.")) == own_set
    expect refusal(office.cal, Server.sets.send_back(number, 1, "Mine.")) == own_set
    expect office.cal.send(Server.worklist.mine()).is_empty()
    for button in ["Approve Set 1", "Return Set 1"] {
      expect rae.is_visible(button) and not cal.is_visible(button)
    }

    office.rae.send(Server.sets.approve(number, 1, "Complies."))
    wait(5s)
    expect refusal(office.cal, Server.sets.rescind(number, 1, "Mine.")) == own_set
    expect refusal(office.cal, Server.sheets.rescind(number, rev("S-1", "0"), "Mine."))
      == "You submitted that revision, so a colleague has to decide on it."
    for button in ["Rescind Set 1", "Rescind S-1 Rev 0"] {
      expect rae.is_visible(button) and not cal.is_visible(button)
    }

    office.rae.send(Server.sheets.rescind(number, rev("S-1", "0"), "Not stamped."))
    wait(5s)
    expect not rae.is_visible("Rescind Set 1")
    expect rae.texts(css(".proposals > li strong")) == ["S-1 Rev 0 · Plan S-1"]
  })
}
