import calls { Edit }
import test_tabs { css }
import server/scenarios { TestClient, day, kill, move_clock, start, wait }
import ./account { signed_in }
import ./helpers { Office, open_office, porch_for, record_for, refusal, rev, submitting }
import ./inspections
import ./main { play }
import ./people { invited }
import ./sheets
import ./notes

with scenarios

test "the history gives each change its name, time, reason and effects" with test_tabs {
  play(() => {
    office = open_office()
    number = office.issue()
    office.pass_framing(number)
    office.put_in_force(number, "A-101", "1")

    tab = office.cal.open_tab("/")
    tab.click(number)
    tab.click("History")
    expect tab.texts(css(".history li")) == [
      "6 Mar 1, 2027 4:00 AM A-101 Rev 1 approved Complies. Supersedes Rev 0. Flags the Framing pass in entry 4. rae reviewer",
      "5 Mar 1, 2027 4:00 AM A-101 Rev 1 submitted Change 1 to A-101. cal contractor",
      "4 Mar 1, 2027 4:00 AM Framing passed Seen on site. Checked against A-101 Rev 0. ian inspector",
      "3 Mar 1, 2027 4:00 AM A-101 Rev 0 approved Complies. rae reviewer",
      "2 Mar 1, 2027 4:00 AM A-101 Rev 0 submitted Change 0 to A-101. cal contractor",
      "1 Mar 1, 2027 4:00 AM Permit issued to cal Application accepted. Requires Framing. tess technician",
    ]

    tab.click("Show Inspections")
    expect tab.texts(css(".history .summary")) == ["Framing passed"]
  })
}

test "a correction is a new entry, and the mistake stays in the history, marked" {
  play(() => {
    office = open_office()
    number = office.issue()
    for label in ["0", "1"] { office.put_in_force(number, "A-101", label) }
    office.inspect(number, :framing, :passed, [rev("A-101", "1")])
    office.ian.send(Server.inspections.strike_result(number, 6, "Wrong site."))
    office.rae.send(Server.sheets.rescind(number, rev("A-101", "1"), "Not stamped."))

    lines = record_for(office.tess, number).history
    expect lines.map(line => line.corrected_in else 0) == [0, 0, 0, 0, 8, 7, 0, 0]
    expect lines[6].summary == "Framing result in entry 6 struck out"
    expect lines[7].effects == ["Rev 0 is back in force."]
  })
}

test "an amendment's entry says what each detail was, and what it became" {
  play(() => {
    office = open_office()
    (number, was) = (office.issue(), porch_for(office.cal_id))
    now = Particulars { ..was, address: "21 Mill Lane", work: "New deck", owner: "Otto Orr" }
    _ = office.tess.send(Server.permits.amend(number, Edit.of(was, now), "Wrong form."))
    expect record_for(office.cal, number).history[1].effects == [
      "Site changed from “12 Mill Lane” to “21 Mill Lane”.",
      "Work changed from “New porch” to “New deck”.",
      "Owner changed from “Olive Orr” to “Otto Orr”.",
    ]
  })
}

test "a permit that passes to another contractor is gone for the first" {
  play(() => {
    (office, (dee, dee_id)) = (open_office(), invited("dee"))
    number = office.issue()
    missing = refusal(dee, Server.records.show("BP-2027-0099"))
    expect missing is not none and refusal(dee, Server.records.show(number)) == missing

    change = Edit.of(porch_for(office.cal_id), porch_for(dee_id))
    _ = office.tess.send(Server.permits.amend(number, change, "The owner's choice."))
    expect record_for(dee, number).history[1].effects == ["Contractor changed from “cal” to “dee”."]
    expect refusal(office.cal, Server.records.show(number)) == missing
    expect refusal(office.cal, Server.records.show(number, none, 1)) == missing
  })
}

// ## The past

// A scene starts at 4 in the morning, town time. Cal's first revision is approved just before
// midnight on March 1, and his second just after. It's then March 5.
fn permit_with_a_past(office: Office) -> Text {
  number = office.issue()
  wait(19h + 58m)
  office.put_in_force(number, "A-101", "0")
  wait(4m)
  office.put_in_force(number, "A-101", "1")
  wait(day * 3)
  change = Edit.of(porch_for(office.cal_id), porch_for(office.cal_id, "21 Mill Lane"))
  _ = office.tess.send(Server.permits.amend(number, change, "Digits swapped."))
  number
}

test "a past date shows the permit as it stood at the town's midnight, even after a restart"
    with test_tabs {
  play(() => {
    office = open_office()
    number = permit_with_a_past(office)
    kill()
    start([])
    tab = office.tess.open_tab("/permits/{number}?part=history")
    expect tab.texts(css("h1")) == ["21 Mill Lane"]

    tab.type("As it stood on", "2027-03-01")
    expect tab.texts(css("h1")) == ["12 Mill Lane"]
    expect tab.texts(css(".viewpoint"))
      == ["As it stood at the end of Monday, March 1, 2027. 3 later entries aren't shown."]
    expect tab.texts(css(".history .summary"))[0] == "A-101 Rev 0 approved"

    tab.click("Next change")
    expect tab.value("As it stood on") == "2027-03-02"
    expect tab.texts(css(".history .summary"))[0] == "A-101 Rev 1 approved"
    tab.click("Next change")
    expect tab.texts(css("h1")) == ["21 Mill Lane"] and tab.is_disabled("Next change")
    tab.click("Previous change")
    expect tab.value("As it stood on") == "2027-03-02"
  })
}

fn wait_until(moment: Str, early: Duration) {
  wait((time.parse(moment) else panic("it's a time")) - early - Clock.now())
}

fn record_on(reader: TestClient, number: Str, date: Str) -> Record {
  shown = Server.records.show(number, Date.parse(date) else panic("it's a date"))
  reader.send(shown).record else panic("it had been issued")
}

// The first of these days has 23 hours, and the second has 25.
test "a day on which the clocks change ends at the town's midnight" {
  (eve, date, begins, ends) = each(
    ("2027-03-13", "2027-03-14", "2027-03-14T05:00:00Z", "2027-03-15T04:00:00Z"),
    ("2027-11-06", "2027-11-07", "2027-11-07T04:00:00Z", "2027-11-08T05:00:00Z"),
  )

  play(() => {
    issued = open_office()
    number = issued.issue()
    for i, midnight in [begins, ends] {
      wait_until(midnight, early: 1m)
      office = Office { ..issued, cal: signed_in("cal"), rae: signed_in("rae") }
      office.put_in_force(number, "A-101", "E{i}")
      wait(2m)
      office.put_in_force(number, "A-101", "L{i}")
    }

    tess = signed_in("tess")
    expect record_on(tess, number, eve).in_force == [rev("A-101", "E0")]
    expect record_on(tess, number, date).in_force == [rev("A-101", "E1")]
    expect record_for(tess, number).in_force == [rev("A-101", "L1")]
    axis = tess.send(Server.records.show(number, Date.parse(date))).axis
    expect axis.shown_until == time.parse(ends)
  })
}

test "a past day's record is the same after later changes, even with the clock set back" {
  play(() => {
    office = open_office()
    number = office.issue()
    office.pass_framing(number)
    as_it_was = Record { ..record_for(office.tess, number), may: Powers {} }

    wait(day)
    office.put_in_force(number, "A-101", "1")
    office.ian.send(Server.inspections.strike_result(number, 4, "Wrong site."))
    move_clock(0s - day)
    office.rae.send(Server.sheets.rescind(number, rev("A-101", "1"), "Not stamped."))
    move_clock(day)
    expect record_on(office.cal, number, "2027-03-01") == as_it_was
    expect record_for(office.cal, number).history.size == 8
  })
}

test "an extract says so if a clock that once ran fast has kept that day's approval out of it"
    with test_tabs {
  play(() => {
    office = open_office()
    number = office.issue()
    office.put_in_force(number, "A-101", "0")
    move_clock(day * 5)
    office.cal.send(submitting(number, "A-101", "1"))
    move_clock(0s - day * 5)
    wait(day)
    office.rae.send(Server.sheets.approve(number, rev("A-101", "1"), "Complies."))  // entry 5
    wait(day)

    tab = office.tess.open_tab("/permits/{number}/extract?day=2027-03-02")
    expect tab.texts(css(".sheets .revision-tag")) == ["Rev 0"]
    expect tab.texts(css(".viewpoint")) == [
      "As it stood at the end of Tuesday, March 2, 2027. 2 later entries aren't shown. Of those, entry 5 is dated on or before that day. The server's clock was once wrong, so check this against today's history.",
    ]
  })
}

// What the server's clock says as each entry is made, in any order.
type DayInMarch = Int where 1 <= it <= 4
type ClockDays = List<DayInMarch> where 1 <= it.size <= 5

fn set_clock_to(day_in_march: Int) {
  move_clock(day * (day_in_march - Int(calendar.day_of(Clock.now()).day)))
}

test "a past day has every entry that's dated by then, or else names the first that it lacks" (
  days: ClockDays,
  chosen: DayInMarch,
  is_extract: Bool,
) with test_tabs {
  set_time_limit(2m)
  screen = if is_extract { "/extract" } else { "" }
  play(() => {
    office = open_office()
    set_clock_to(days[0])
    number = office.issue()
    for i, later_day in days[1..] {
      set_clock_to(later_day)
      office.cal.send(submitting(number, "A-{i}", "0"))
    }

    set_clock_to(5)
    due = List.filled_by(days.size, i => i + 1).filter(entry => days[entry - 1] <= chosen)
    tab = office.tess.open_tab("/permits/{number}{screen}?part=history&day=2027-03-0{chosen}")
    (shown, caption) = (tab.texts(css(".entry-number")), tab.texts(css(".viewpoint"))[0])
    expect shown.all(text => due.any(entry => "{entry}" == text))
    if due.first_where(entry => not shown.has("{entry}")) is some(lacking) {
      expect caption.contains("entry {lacking} is dated on or before that day")
    } else {
      expect not caption.contains("clock")
    }
  })
}

test "a day before the issue shows nothing, and today or one to come shows the present"
    with test_tabs {
  play(() => {
    office = open_office()
    number = permit_with_a_past(office)
    tab = office.tess.open_tab("/permits/{number}?day={each("2027-02-28", "0001-01-01")}")
    expect tab.is_visible("This permit hadn't been issued yet.")
    tab.click("Back to today")
    expect tab.texts(css("h1")) == ["21 Mill Lane"]

    tab.visit("/permits/{number}?day={each("2027-03-05", "9999-12-31")}")
    expect tab.texts(css(".viewpoint")) == ["As it stands today."]
  })
}

test "an entry's number shows the permit just after it, between one day's changes" with test_tabs {
  play(() => {
    office = open_office()
    number = permit_with_a_past(office)
    tab = office.tess.open_tab("/permits/{number}?part=history")
    tab.click("Show the permit just after entry 4")
    tab.click("History")
    expect tab.texts(css(".viewpoint")) == [
      "As it stood just after entry 4, on Mar 2, 2027 at 12:02 AM. 2 later entries aren't shown.",
    ]
    expect tab.texts(css(".history .summary"))[0] == "A-101 Rev 1 submitted"
    expect refusal(office.tess, Server.records.show(number, none, 7))
      == "This permit has no entry 7."
  })
}

test "an extract has the record for the chosen day, oldest entry first, and no notes"
    with test_tabs {
  play(() => {
    office = open_office()
    number = permit_with_a_past(office)
    office.ian.send(Server.notes.add(number, "Dog in the yard."))
    tab = office.tess.open_tab("/permits/{number}")
    tab.type("As it stood on", "2027-03-01")
    tab.click("Extract")
    expect tab.texts(css(".sheets .revision-tag")) == ["Rev 0"]
    expect tab.texts(css(".history .summary"))
      == ["Permit issued to cal", "A-101 Rev 0 submitted", "A-101 Rev 0 approved"]

    tab.visit("/permits/{number}/extract")
    expect tab.count(css(".history li")) == 6 and not tab.screen().contains("Dog")
  })
}
