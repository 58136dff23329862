import test_tabs { css }
import server/scenarios { day, wait }
import ./account { signed_in }
import ./helpers { open_office, refusal }
import ./main { play }
import ./people

with scenarios

test "staff share notes, and a past date shows only those written by then" with test_tabs {
  play(() => {
    office = open_office()
    number = office.issue()
    wait(1s)
    office.ian.send(Server.notes.add(number, "Dog in the yard."))
    wait(day)
    tab = office.tess.open_tab("/permits/{number}")
    tab.click("Staff notes")
    tab.type("New note", "Call before visiting.")
    tab.click("Add note")
    expect tab.texts(css(".notes .reason")) == [
      "tess, technician · Mar 2, 2027 at 4:00 AM Call before visiting.",
      "ian, inspector · Mar 1, 2027 at 4:00 AM Dog in the yard.",
    ]

    tab.type("As it stood on", "2027-03-01")
    expect tab.count(css(".notes li")) == 1 and not tab.is_visible("Add note")

    tab.visit("/permits/{number}?part=notes&entry=1")
    expect tab.is_visible("There are no staff notes.")
  })
}

test "a note from the town's late evening belongs to that day, though it's the next in UTC"
    with test_tabs {
  play(() => {
    office = open_office()
    number = office.issue()
    wait(19h + 30m)
    office.ian.send(Server.notes.add(number, "Dog in the yard."))
    wait(day)
    tab = office.tess.open_tab("/permits/{number}?part=notes&day=2027-03-01")
    expect tab.texts(css(".notes .reason"))
      == ["ian, inspector · Mar 1, 2027 at 11:30 PM Dog in the yard."]
  })
}

test "a contractor can't read or write notes, even on their own permit" with test_tabs {
  play(() => {
    office = open_office()
    number = office.issue()
    office.ian.send(Server.notes.add(number, "Dog in the yard."))
    tab = office.cal.open_tab("/permits/{number}?part=notes")
    expect tab.texts(css("[role=tab]")) == ["Drawings", "Inspections", "History"]
    expect not tab.screen().contains("Dog")

    expect refusal(office.cal, Server.notes.list(number)) == "Notes are only for staff."
    expect refusal(office.cal, Server.notes.add(number, "Hello.")) == "Notes are only for staff."
    expect refusal(office.ian, Server.notes.add("BP-2027-0099", "Hello.")) is not none
  })
}

test "someone who stops being staff loses the notes, even their own" {
  play(() => {
    (office, admin) = (open_office(), signed_in("admin"))
    number = office.reopen_for_staff(:inspector)
    office.cal.send(Server.notes.add(number, "Dog in the yard."))
    expect office.cal.send(Server.notes.list(number)).size == 1
    admin.send(Server.people.set_role(office.cal_id, :contractor))
    expect refusal(office.cal, Server.notes.list(number)) == "Notes are only for staff."
  })
}

// ## Unsent notes

const unsent = "Consider a stop-work order."

test "an unsent note waits under Staff notes, and isn't on the history or the extract"
    with test_tabs {
  play(() => {
    office = open_office()
    number = office.issue()
    tab = office.tess.open_tab("/permits/{number}")
    tab.click("Staff notes")
    tab.type("New note", unsent)
    tab.click("History")
    expect not tab.screen().contains(unsent)
    tab.click("Staff notes")
    expect tab.value("New note") == unsent

    tab.click("Extract")
    expect not tab.screen().contains(unsent)
    wait(1m)
    expect not tab.screen().contains(unsent)
    expect office.tess.send(Server.notes.list(number)).is_empty()
  })
}
