import test_tabs { BrowserTab, css }
import server/scenarios { day, wait }
import ../helpers { open_office, rev }
import ../main { play }
import ../samples { load_samples, sample_user }
import ../sheets

with scenarios

fn style_of(tab: BrowserTab, label: Str) -> Text { tab.attribute(label, "style") else "" }

// The chart covers ten days, so each is 10% of it. The entries are made at noon, town time.
test "the chart draws each time in force and each inspection at its date" with test_tabs {
  play(() => {
    office = open_office()
    number = office.issue()
    wait(day + 8h)
    office.put_in_force(number, "A-101", "0")
    wait(day * 2)
    office.inspect(number, :framing, :passed, [rev("A-101", "0")])
    wait(day)
    office.put_in_force(number, "A-101", "1")
    wait(day * 3)
    office.rae.send(Server.sheets.rescind(number, rev("A-101", "1"), "Not stamped."))
    wait(day * 2)

    tab = office.tess.open_tab("/permits/{number}")
    expect style_of(tab, "A-101 Rev 0: in force from Mar 2, 2027 to Mar 5, 2027")
      == "left: 15%; right: 55%;"
    expect style_of(tab, "A-101 Rev 1: in force from Mar 5, 2027 to Mar 8, 2027")
      == "left: 45%; right: 25%;"
    expect style_of(tab, "A-101 Rev 0: in force since Mar 8, 2027") == "left: 75%; right: 0%;"
    expect style_of(tab, "A-101: Framing passed on Mar 4, 2027") == "left: 35%;"
    expect tab.texts(css(".ticks span")) == ["Mar 1", "Mar 3", "Mar 5", "Mar 7", "Mar 9"]

    tab.type("As it stood on", "2027-03-06")
    expect tab.texts(css(".lane .bar")) == ["Rev 0", "Rev 1"]
    expect style_of(tab, "A-101 Rev 1: in force since Mar 5, 2027") == "left: 45%; right: 40%;"

    tab.click("A-101: Framing passed on Mar 4, 2027")
    expect tab.texts(css(".sheets .revision-tag")) == ["Rev 0"]
  })
}

test "the chart leaves out a struck result, and ends when the permit was closed" with test_tabs {
  play(() => {
    load_samples()
    tab = sample_user("vega").open_tab("/permits/DEMO-2027-0002")
    expect tab.count(css(".lane .visit")) == 1

    // The garage was open for the 56 days from October 16 to December 10.
    tab.visit("/permits/DEMO-2026-0001")
    expect tab.texts(css(".ticks span")) == ["Oct 16", "Oct 28", "Nov 9", "Nov 21", "Dec 3"]
  })
}
