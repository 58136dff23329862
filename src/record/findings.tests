import test_tabs { css }
import server/scenarios
import ../main { play }
import ../samples { larkspur_lane, load_samples, sample_user }

with scenarios

const badges = ".requirements .badge"

test "each inspection shows its latest result, and the flags that were open that day"
    with test_tabs {
  play(() => {
    load_samples()
    tab = sample_user("dunmore").open_tab("/permits/{larkspur_lane}?part=inspections")
    expect tab.texts(css(badges)) == [
      "Passed", "Passed", "Passed, flagged", "Passed, flagged", "Not inspected", "Not inspected",
    ]
    expect tab.texts(css(".requirements .checked")) == [
      "S-101 Rev 0 now Rev 1",
      "S-101 Rev 1",
      "A-101 Rev 0 now Rev 2 S-201 Rev 0",
      "A-101 Rev 0 now Rev 2 E-101 Rev 0",
    ]
    expect tab.texts(css(".flags strong")) == [
      "Framing, passed Feb 1, 2027: A-101 went from Rev 0 to Rev 2",
      "Rough electrical, passed Feb 4, 2027: A-101 went from Rev 0 to Rev 2",
    ]
    expect tab.texts(css("[role=tab] .badge")) == ["1 waiting", "2 flags"]
    expect tab.texts(css(".cleared-flags .reason")) == [
      "North wall stepped up 16 in. to clear ledge. Submitted by Carl Dunmore, Jan 4, 2027",
      "The engineer's letter confirms bearing on rock. Approved by Raymond Voss, Jan 6, 2027",
      "Stepped footing is pinned to ledge as shown. Cleared by Imani Brooks, Jan 11, 2027",
    ]
    expect tab.texts(css(".other-results .row")) == ["Framing failed Replaced by a later result"]

    tab.type("As it stood on", "2027-01-29")
    expect tab.texts(css(badges))[..4] == ["Passed", "Passed", "Failed", "Not inspected"]
    expect tab.count(css(".flags")) == 0

    tab.type("As it stood on", "2027-01-08")
    expect tab.texts(css(".flags strong"))
      == ["Footing, passed Dec 29, 2026: S-101 went from Rev 0 to Rev 1"]
  })
}

test "a result that was struck out doesn't count, but is still shown" with test_tabs {
  play(() => {
    load_samples()
    tab = sample_user("vega").open_tab("/permits/DEMO-2027-0002?part=inspections")
    expect tab.texts(css(badges)) == ["Passed", "Not inspected", "Not inspected", "Not inspected"]
    expect tab.texts(css(".other-results .row")) == ["Rough plumbing passed Struck out"]
    expect tab.has_text(css(".other-results"), "Entered on the wrong permit.")
  })
}
