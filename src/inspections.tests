import tasks
import test_tabs { css }
import server/scenarios { wait }
import ./account { signed_in }
import ./helpers { open_office, record_for, recording, refusal, rev, submitting }
import ./main { play }
import ./people { invited }
import ./permits
import ./sheets

with scenarios

test "only an inspector records a result, strikes one out or clears a flag, and only once" {
  play(() => {
    (office, admin) = (open_office(), signed_in("admin"))
    number = office.issue()
    office.pass_framing(number)                // entry 4
    office.put_in_force(number, "A-101", "1")  // entries 5 and 6

    passing = recording(number, :framing, :passed, [rev("A-101", "1")])
    clearing = Server.inspections.clear_flag(number, FlagId { inspection: 4, raised_in: 6 }, "Ok.")
    striking = Server.inspections.strike_result(number, 4, "Wrong site.")
    for call in [passing, copy clearing, copy striking] {
      for caller in [copy office.cal, copy office.tess, copy office.rae, copy admin] {
        expect refusal(caller, call) == "Only an inspector can do that."
      }

      office.ian.send(call)
    }

    expect refusal(office.ian, clearing) == "That flag has already been cleared."
    expect refusal(office.ian, striking) == "That result has already been struck out."
  })
}

test "a contractor who becomes an inspector can inspect any permit but their own" {
  play(() => {
    (office, (_, dee_id)) = (open_office(), invited("dee"))
    number = office.issue()
    office.pass_framing(number)  // entry 4
    office.cal.send(submitting(number, "A-101", "1"))
    office.close(number)
    signed_in("admin").send(Server.people.set_role(office.cal_id, :inspector))
    office.reopen(number)
    office.rae.send(Server.sheets.approve(number, rev("A-101", "1"), "Complies."))  // entry 8

    inspecting = [
      recording(number, :framing, :passed, [rev("A-101", "1")]),
      Server.inspections.clear_flag(number, FlagId { inspection: 4, raised_in: 8 }, "Ok."),
      Server.inspections.strike_result(number, 4, "Wrong site."),
    ]

    expect not record_for(office.cal, number).may.inspect
    for call in inspecting {
      expect refusal(office.cal, call)
        == "You're this permit's contractor, so a colleague has to do that."
    }

    office.pass_on(number, dee_id)
    expect record_for(office.cal, number).may.inspect
    for call in inspecting { expect refusal(office.cal, call) is none }
  })
}

test "a result needs a required inspection, and sheets that are still as the inspector saw them" {
  play(() => {
    office = open_office()
    number = office.issue()
    office.put_in_force(number, "A-101", "0")
    seen: List<SheetRevision> = [rev("A-101", "0")]
    expect refusal(office.ian, recording(number, :footing, :passed, seen))
      == "This permit doesn't require that inspection."
    expect refusal(office.ian, recording(number, :framing, :passed, seen, ticked: []))
      == "Tick each sheet that you checked."
    with_another = recording(number, :framing, :passed, seen, ticked: ["A-101", "S-101"])
    expect refusal(office.ian, with_another) == "One of those sheets has no revision in force."

    office.put_in_force(number, "A-101", "1")
    late = recording(number, :framing, :passed, seen)
    expect office.ian.send(late) fails e and e.message.starts_with("The drawings in force have")
  })
}

test "the technician can't make a failed inspection go away by waiving it" {
  play(() => {
    office = open_office()
    number = office.issue([:footing, :framing])
    office.put_in_force(number, "A-101", "0")
    office.inspect(number, :framing, :failed, [rev("A-101", "0")])
    expect refusal(office.tess, Server.permits.waive_inspection(number, :framing, "Never mind."))
      == "Framing already has a result, so it can't be waived."

    office.tess.send(Server.permits.waive_inspection(number, :footing, "No new footings."))
    expect record_for(office.tess, number).obstacles == ["Still to pass: Framing."]
  })
}

test "a result that was struck out is still shown once its inspection has been waived" {
  play(() => {
    office = open_office()
    number = office.issue([:footing, :framing])
    office.put_in_force(number, "A-101", "0")
    office.inspect(number, :framing, :failed, [rev("A-101", "0")])  // entry 4
    office.ian.send(Server.inspections.strike_result(number, 4, "Wrong site."))
    office.tess.send(Server.permits.waive_inspection(number, :framing, "There's no framing."))
    others = record_for(office.cal, number).findings.other_results
    expect others.map(it => (it.recorded.entry, it.struck?.entry)) == [(4, some(5))]
  })
}

test "a new pass leaves the flag on an earlier one open" {
  play(() => {
    office = open_office()
    number = office.issue()
    for label in ["0", "1"] {
      office.put_in_force(number, "A-101", label)
      office.inspect(number, :framing, :passed, [rev("A-101", label)])
    }

    record = record_for(office.tess, number)
    expect record.findings.required[0].progress is :flagged
    expect record.obstacles == ["1 flag is still open."]
  })
}

test "a pass that races an approval is either refused or flagged" {
  play(() => {
    office = open_office()
    number = office.issue()
    office.put_in_force(number, "A-101", "0")
    office.cal.send(submitting(number, "A-101", "1"))
    racers = [
      (copy office.ian, recording(number, :framing, :passed, [rev("A-101", "0")])),
      (copy office.rae, Server.sheets.approve(number, rev("A-101", "1"), "Complies.")),
    ]

    first = each(0, 1)
    simulate(only: [], () => {
      replies = tasks.map_index(2, i => racers[i ^ first].0.post_call(racers[i ^ first].1))
      (pass, approval) = (replies[first], replies[1 - first])
      expect approval.status() == 200
      progress = record_for(office.tess, number).findings.required[0].progress
      if pass.status() == 200 {
        expect progress is :flagged
      } else {
        expect progress is :not_inspected and pass.contains("The drawings in force have changed")
      }
    })
  })
}

// ## Through the page

const badges = ".requirements .badge"

test "an inspector passes framing, clears the flag that a revision raises, and strikes it out"
    with test_tabs {
  play(() => {
    office = open_office()
    number = office.issue()
    for sheet in ["A-101", "S-101"] { office.put_in_force(number, sheet, "0") }
    tab = office.ian.open_tab("/permits/{number}?part=inspections")
    tab.click("Record Framing")
    tab.click("Pass")
    tab.type("What you found", "As drawn.")
    tab.click("Record it")
    expect tab.is_visible("Tick each sheet that you checked.")
    tab.click("S-101 Rev 0 · Plan S-101")
    tab.click("Record it")
    expect tab.texts(css(".checked")) == ["S-101 Rev 0"]

    office.put_in_force(number, "A-101", "1")
    wait(5s)
    expect tab.texts(css(badges)) == ["Passed"]
    office.put_in_force(number, "S-101", "1")
    wait(5s)
    expect tab.texts(css(badges)) == ["Passed, flagged"]

    tab.click("Clear flag Framing: S-101 went from Rev 0 to Rev 1")
    tab.type("Why it can be cleared", "Only a note changed.")
    tab.click("Clear it")
    expect tab.texts(css(badges)) == ["Passed"]

    tab.click("Strike out entry 6")
    tab.type("Reason", "Wrong site.")
    tab.click("Strike it out")
    expect tab.texts(css(badges)) == ["Not inspected"]
  })
}

test "the technician requires another inspection, and waives one" with test_tabs {
  play(() => {
    office = open_office()
    tab = office.tess.open_tab("/permits/{office.issue([:framing, :insulation])}?part=inspections")
    tab.click("Require another")
    tab.click("Footing")
    tab.type("Reason", "New piers.")
    tab.click("Require it")
    tab.click("Waive Insulation")
    expect tab.value("Reason") == ""
    tab.type("Reason", "It isn't heated.")
    tab.click("Waive it")
    expect tab.texts(css(".requirements strong")) == ["Footing", "Framing"]
    expect not tab.is_visible("Record Framing")
  })
}
