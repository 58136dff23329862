import test_tabs { css }
import server/scenarios
import ../helpers { open_office, record_for }
import ../main { play }
import ../samples { larkspur_lane, load_samples, sample_user }
import ../sheets

with scenarios

const tags = ".sheets .revision-tag"

test "the sheets show what's in force, and not what's waiting or was returned" with test_tabs {
  play(() => {
    load_samples()
    tab = sample_user("dunmore").open_tab("/permits/{larkspur_lane}")
    expect tab.texts(css(".sheets .sheet-number")) == ["A-101", "A-201", "E-101", "S-101", "S-201"]
    expect tab.texts(css(tags)) == ["Rev 2", "Rev 0", "Rev 0", "Rev 1", "Rev 0"]
    expect tab.texts(css(".sheets .reason"))[..2] == [
      "10 ft kitchen opening, with a triple LVL header on new posts. Submitted by Carl Dunmore, Feb 16, 2027",
      "Header and posts agree with the calculations. Approved by Raymond Voss, Feb 19, 2027",
    ]
    expect tab.texts(css(".proposals strong")) == ["S-201 Rev 1 · Floor and roof framing"]

    tab.type("As it stood on", "2027-02-12")
    expect tab.texts(css(tags)) == ["Rev 0", "Rev 0", "Rev 0", "Rev 1", "Rev 0"]
    expect tab.texts(css(".proposals .row")) == ["A-101 Rev 1 · First floor plan Returned"]

    tab.type("As it stood on", "2026-12-15")
    expect tab.count(css(tags)) == 0 and tab.count(css(".proposals li")) == 5
  })
}

test "a contractor is shown that an approval was rescinded, and why" with test_tabs {
  play(() => {
    load_samples()
    tab = sample_user("vega").open_tab("/permits/DEMO-2027-0002")
    expect tab.texts(css(tags))[0] == "Rev 0"
    expect tab.texts(css(".proposals .reason"))[1]
      == "The window well would be inside the side setback. Rescinded by Raymond Voss, Feb 15, 2027"
  })
}

test "a sheet's drawer has its revisions, and the inspections that checked it" with test_tabs {
  play(() => {
    load_samples()
    tab = sample_user("technician").open_tab("/permits/{larkspur_lane}")
    tab.click("S-101")
    expect tab.texts(css(".periods li"))
      == ["Rev 1 in force since Jan 6, 2027", "Rev 0 in force from Dec 21, 2026 to Jan 6, 2027"]
    expect tab.texts(css(".drawer .summary")) == [
      "Foundation passed",
      "Flag on Footing cleared",
      "S-101 Rev 1 approved",
      "S-101 Rev 1 submitted",
      "Footing passed",
      "S-101 Rev 0 approved",
      "S-101 Rev 0 submitted",
    ]
  })
}

test "a sheet keeps its approved title while a revision with another is waiting" {
  play(() => {
    office = open_office()
    number = office.issue()
    office.put_in_force(number, "A-101", "0")
    office.cal.send(Server.sheets.submit(number, "A-101", "1", "Ground floor", "Renamed."))
    expect record_for(office.cal, number).sheets[0].title == "Plan A-101"
  })
}
