import calls { Edit }
import test_tabs { css }
import server/scenarios
import ./helpers { open_office, porch_for, refusal, rev }
import ./inspections
import ./main { play }
import ./people { invited }
import ./sheets

with scenarios

test "the history gives each change its name, time, reason and effects" with test_tabs {
  play(() => {
    office = open_office()
    number = office.issue()
    office.put_in_force(number, "A-101", "0")
    office.inspect(number, :framing, :passed, [rev("A-101", "0")])
    office.put_in_force(number, "A-101", "1")

    tab = office.cal.open_tab("/")
    tab.click(number)
    expect tab.texts(css(".history li")) == [
      "6 Mar 1, 2027 4:00 AM A-101 Rev 1 approved Complies. Supersedes Rev 0. Flags the Framing pass in entry 4. rae reviewer",
      "5 Mar 1, 2027 4:00 AM A-101 Rev 1 submitted Change 1 to A-101. cal contractor",
      "4 Mar 1, 2027 4:00 AM Framing passed Seen on site. Checked against A-101 Rev 0. ian inspector",
      "3 Mar 1, 2027 4:00 AM A-101 Rev 0 approved Complies. rae reviewer",
      "2 Mar 1, 2027 4:00 AM A-101 Rev 0 submitted Change 0 to A-101. cal contractor",
      "1 Mar 1, 2027 4:00 AM Permit issued to cal Application accepted. Requires Framing. tess technician",
    ]

    tab.click("Show Inspections")
    expect tab.texts(css(".history .summary")) == ["Framing passed"]
  })
}

test "a correction is a new entry, and the mistake stays in the history, marked" {
  play(() => {
    office = open_office()
    number = office.issue()
    for label in ["0", "1"] { office.put_in_force(number, "A-101", label) }
    office.inspect(number, :framing, :passed, [rev("A-101", "1")])
    office.ian.send(Server.inspections.strike_result(number, 6, "Wrong site."))
    office.rae.send(Server.sheets.rescind(number, rev("A-101", "1"), "Not stamped."))

    lines = office.tess.send(Server.records.show(number)).history
    expect lines.map(line => line.corrected_in else 0) == [0, 0, 0, 0, 8, 7, 0, 0]
    expect lines[6].summary == "Framing result in entry 6 struck out"
    expect lines[7].effects == ["Rev 0 is back in force."]
  })
}

test "a permit that passes to another contractor is gone for the first" {
  play(() => {
    (office, (dee, dee_id)) = (open_office(), invited("dee"))
    number = office.issue()
    missing = refusal(dee, Server.records.show("BP-2027-0099"))
    expect missing is not none and refusal(dee, Server.records.show(number)) == missing

    change = Edit.of(porch_for(office.cal_id), porch_for(dee_id))
    _ = office.tess.send(Server.permits.amend(number, change, "The owner's choice."))
    expect dee.send(Server.records.show(number)).history[1].effects
      == ["Contractor changed from “cal” to “dee”."]
    expect refusal(office.cal, Server.records.show(number)) == missing
  })
}
