import tasks
import test_tabs { css }
import time
import server/scenarios { day, wait }
import ./account { signed_in }
import ./helpers {
  field_errors, needs_a_letter, open_office, porch_for, record_for, refusal, rev, submitting,
}
import ./main { play }
import ./model/entry { FlagId }
import ./people { id_of, invited }
import ./inspections
import ./sheets

with scenarios

test "permits that are issued at once get different numbers, which start again each year" {
  play(() => {
    office = open_office()
    numbers = tasks.map_index(3, _ => office.issue())
    expect numbers.sorted() == ["BP-2027-0001", "BP-2027-0002", "BP-2027-0003"]

    wait(day * 310)
    issuing = Server.permits.issue(porch_for(office.cal_id), [:framing], "Accepted.")
    expect signed_in("tess").send(issuing) == "BP-2028-0001"
  })
}

test "a permit that's issued on the town's New Year's Eve has the old year's number" {
  play(() => {
    (office, eve) = (open_office(), time.parse("2028-01-01T04:30:00Z") else panic("it's a time"))
    wait(eve - Clock.now())
    issuing = Server.permits.issue(porch_for(office.cal_id), [:framing], "Accepted.")
    expect signed_in("tess").send(issuing) == "BP-2027-0001"
  })
}

test "a permit needs an inspection, and a contractor with a working account" {
  play(() => {
    (office, (_, reviewer_id)) = (open_office(), invited("rex", :reviewer))
    expect refusal(office.tess, Server.permits.issue(porch_for(office.cal_id), [], "Accepted."))
      == "Choose at least one inspection."

    office.tess.send(Server.people.set_disabled(office.cal_id, true))
    for id in [copy office.cal_id, reviewer_id, "nobody"] {
      expect refusal(office.tess, Server.permits.issue(porch_for(id), [:framing], "Accepted."))
        == "Choose a contractor who has an account."
    }
  })
}

test "an amendment can't overwrite one that the technician hasn't seen" {
  play(() => {
    office = open_office()
    (number, seen) = (office.issue(), porch_for(office.cal_id))
    first = Edit.of(seen, porch_for(office.cal_id, "21 Mill Lane"))
    _ = office.tess.send(Server.permits.amend(number, first, "Digits swapped."))

    second = Edit.of(seen, Particulars { ..seen, owner: "Otto Orr" })
    expect office.tess.send(Server.permits.amend(number, second, "Sold.")) fails e
      and e.code == "changed_elsewhere"
  })
}

test "a permit only passes to a working contractor, but can be amended while its own is disabled" {
  play(() => {
    (office, (_, reviewer_id)) = (open_office(), invited("rex", :reviewer))
    (number, seen) = (office.issue(), porch_for(office.cal_id))
    for id in [reviewer_id, "nobody"] {
      expect refusal(
        office.tess,
        Server.permits.amend(number, Edit.of(seen, porch_for(id)), "Sold."),
      ) == "Choose a contractor who has an account."
    }

    office.tess.send(Server.people.set_disabled(office.cal_id, true))
    moved = Edit.of(seen, porch_for(office.cal_id, "21 Mill Lane"))
    expect refusal(office.tess, Server.permits.amend(number, moved, "Digits swapped.")) is none
  })
}

test "a contractor's name that was misspelled on their invitation is corrected by a new entry"
    with test_tabs {
  play(() => {
    office = open_office()
    office.tess.send(Server.people.invite("Dea", "dee@example.com", :contractor))
    number = office.issue_with(porch_for(id_of(office.tess, "dee")))
    office.tess.send(Server.people.invite("Dee", "dee@example.com", :contractor))

    tab = office.tess.open_tab("/permits/{number}?part=history")
    tab.click("Amend details")
    tab.type("Reason", "Misspelled.")
    tab.click("Amend it")
    expect tab.texts(css(".title-block dd"))[1] == "Dee"
    expect tab.texts(css(".history .summary")) == ["Details amended", "Permit issued to Dea"]
    expect tab.texts(css(".history .effect"))[0] == "Contractor's name changed from “Dea” to “Dee”."
  })
}

test "the history says when a permit passes to another contractor of the same name" {
  play(() => {
    office = open_office()
    number = office.issue()
    office.tess.send(Server.people.invite("cal", "namesake@example.com", :contractor))
    change = Edit.of(porch_for(office.cal_id), porch_for(id_of(office.tess, "namesake")))
    _ = office.tess.send(Server.permits.amend(number, change, "The other one."))
    expect record_for(office.tess, number).history[1].effects
      == ["Contractor changed to another account, also named “cal”."]
  })
}

test "an inspection is required once, and the last one can't be waived" {
  play(() => {
    office = open_office()
    number = office.issue([:framing, :footing, :framing])
    expect refusal(office.tess, Server.permits.require_inspection(number, :footing, "Again."))
      == "Footing is already required."

    office.tess.send(Server.permits.waive_inspection(number, :footing, "No new footings."))
    expect refusal(office.tess, Server.permits.waive_inspection(number, :framing, "Nor this."))
      == "A permit needs at least one inspection."
  })
}

test "a technician can't waive an inspection on their own permit, but can close it" with test_tabs {
  play(() => {
    office = open_office()
    number = office.reopen_for_staff(:technician)
    office.tess.send(Server.permits.require_inspection(number, :insulation, "It's heated."))
    waiving = Server.permits.waive_inspection(number, :insulation, "It isn't heated.")
    expect refusal(office.cal, waiving)
      == "You're this permit's contractor, so a colleague has to do that."

    address = "/permits/{number}?part=inspections"
    (cal, tess) = (office.cal.open_tab(address), office.tess.open_tab(address))
    expect tess.is_visible("Waive Insulation") and not cal.is_visible("Waive Insulation")
    expect cal.is_visible("Require another") and cal.is_visible("Amend details")

    office.tess.send(waiving)
    expect refusal(each(copy office.cal, copy office.tess), office.closing(number)) is none
  })
}

// ## Closing

test "a permit closes once each inspection's latest result is a pass and each flag is cleared" {
  play(() => {
    office = open_office()
    number = office.issue([:footing, :framing])
    office.put_in_force(number, "A-101", "0")
    office.inspect(number, :footing, :passed, [rev("A-101", "0")])  // entry 4
    office.put_in_force(number, "A-101", "1")
    expect refusal(office.tess, office.closing(number))
      == "This permit can't be closed yet. Still to pass: Framing. 1 flag is still open."

    office.inspect(number, :framing, :passed, [rev("A-101", "1")])
    office.inspect(number, :framing, :failed, [rev("A-101", "1")])  // entry 8
    office.ian.send(
      Server.inspections.clear_flag(number, FlagId { inspection: 4, raised_in: 6 }, "Ok.")
    )
    expect refusal(office.tess, office.closing(number))
      == "This permit can't be closed yet. Still to pass: Framing."

    office.ian.send(Server.inspections.strike_result(number, 8, "That was next door."))
    office.cal.send(submitting(number, "A-101", "2"))
    expect refusal(office.ian, office.closing(number)) == "Only a permit technician can do that."
    expect refusal(office.tess, office.closing(number)) is none
  })
}

test "a closed permit takes no change until it's reopened, and a late Close doesn't undo that" {
  play(() => {
    office = open_office()
    number = office.issue()
    office.pass_framing(number)
    closing = office.closing(number)
    office.tess.send(closing)
    expect refusal(office.cal, submitting(number, "A-101", "1"))
      == "This permit is closed. A technician has to reopen it before it can change."

    office.reopen(number)
    expect office.tess.send(closing) fails e and e.code == "changed_elsewhere"
    expect refusal(office.cal, submitting(number, "A-101", "1")) is none
  })
}

test "a late Reopen doesn't undo a later closing, and the record says who closed it and why" {
  play(() => {
    office = open_office()
    number = office.issue_and_close()
    reopening = office.reopening(number)
    office.tess.send(reopening)
    office.close(number)
    expect office.tess.send(reopening) fails e and e.code == "changed_elsewhere"

    stamp = record_for(office.cal, number).closed else panic("it's closed")
    expect stamp.entry == 7 and stamp.name == "tess" and stamp.reason == "Complete."
  })
}

test "when closing races an approval that would raise a flag, only one is recorded" {
  play(() => {
    office = open_office()
    number = office.issue()
    office.pass_framing(number)
    office.cal.send(submitting(number, "A-101", "1"))
    racers = [
      (copy office.tess, office.closing(number)),
      (copy office.rae, Server.sheets.approve(number, rev("A-101", "1"), "Complies.")),
    ]

    simulate(only: [], () => {
      replies = tasks.map_index(2, i => racers[i].0.post_call(racers[i].1))
      expect replies.count(reply => reply.status() == 200) == 1
    })
  })
}

// ## Through the page

test "the technician issues a permit, and then passes it to another contractor" with test_tabs {
  play(() => {
    (office, _) = (open_office(), invited("dee"))
    expect not office.rae.open_tab("/").is_visible("Issue a permit")
    tab = office.tess.open_tab("/")
    tab.click("Issue a permit")
    tab.type("Site address", "5 Quarry Road")
    tab.type("Owner", "Olive Orr")
    tab.type("Work", "Garden shed")
    tab.type("Contractor", "ca")
    tab.click("cal (cal@example.com)")
    tab.click("Issue permit")
    expect tab.is_visible("Choose at least one inspection.")
    tab.click("Final building")
    tab.click("Footing")
    tab.click("Issue permit")
    expect tab.address() == "/permits/BP-2027-0001"
    expect tab.texts(css(".title-block dd")) == ["Olive Orr", "cal", "Mar 1, 2027 by tess"]
    expect tab.texts(css(".readiness"))
      == ["Not ready to close. Still to pass: Footing, Final building."]

    tab.click("Amend details")
    tab.type("Reason", "The owner's choice.")
    tab.click("Amend it")
    expect tab.is_visible("Nothing has been changed.")
    tab.type("Contractor", "dee")
    tab.click("dee (dee@example.com)")
    tab.click("Amend it")
    expect tab.texts(css(".title-block dd"))[1] == "dee"
  })
}

test "an invisible address, owner, work or reason is refused beside its field" with test_tabs {
  play(() => {
    tab = open_office().tess.open_tab("/issue")
    tab.type("Contractor", "ca")
    tab.click("cal (cal@example.com)")
    tab.click("Framing")
    for (button, reason) in [("Issue permit", "Grounds for issue"), ("Amend it", "Reason")] {
      labels = ["Site address", "Owner", "Work", reason]
      for label in labels { tab.type(label, "\u{ad}") }
      for label in labels {
        tab.click(button)
        expect field_errors(tab) == ["{label} {needs_a_letter}"]
        tab.type(label, "{label} for {button}")
      }

      tab.click(button)
      expect tab.texts(css("h1")) == ["Site address for {button}"]
      tab.click("Amend details")
    }
  })
}

test "Close is offered once a permit is ready, and stopped if that changes meanwhile"
    with test_tabs {
  play(() => {
    office = open_office()
    number = office.issue()
    office.put_in_force(number, "A-101", "0")
    tab = office.tess.open_tab("/permits/{number}")
    expect tab.is_disabled("Close permit")

    office.inspect(number, :framing, :passed, [rev("A-101", "0")])
    office.cal.send(submitting(number, "A-101", "1"))
    wait(5s)
    tab.click("Close permit")
    expect tab.is_visible("A-101 Rev 1 is waiting for review, and will stay undecided.")

    office.rae.send(Server.sheets.approve(number, rev("A-101", "1"), "Complies."))
    wait(5s)
    tab.click("Close it")
    expect tab.has_text(css("dialog"), "changed since")
    tab.click("Close it")
    expect tab.is_visible("This permit can't be closed yet. 1 flag is still open.")

    flag = FlagId { inspection: 4, raised_in: 6 }
    tab.click("Cancel")
    office.ian.send(Server.inspections.clear_flag(number, flag, "Still complies."))
    wait(5s)
    tab.click("Close permit")
    tab.click("Close it")
    expect tab.texts(css(".seal")) == ["Closed"] and not tab.is_visible("Amend details")

    tab.click("Reopen permit")
    tab.type("Reason", "Closed too soon.")
    tab.click("Reopen it")
    expect tab.texts(css(".seal")) == ["Open"]
  })
}
