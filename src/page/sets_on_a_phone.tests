// A long set, on a narrow screen.
import test_tabs { BrowserTab, css }
import server/scenarios
import /share/inspection_kind { InspectionKind }
import ../helpers { numbered, open_office, rev, rows_of, submitting_set }
import ../main { play }
import ../sets
import ./set_form { open_set_form, paste_box }

with scenarios

test "thirty rows fit a phone, in the form, the card, the approval and the history" with test_tabs {
  set_time_limit(2m)
  play(() => {
    office = open_office()
    number = office.issue()
    cal = open_set_form(office, number)
    cal.resize(390, 800)
    cal.paste(
      paste_box,
      numbered(0, 30).map(it => "FP{it}.10B\tAB12\t{"W".repeat(120)}").join("\n"),
    )
    expect not cal.overflows_horizontally(css("dialog"))
    cal.click("Submit for review")

    rae = office.rae.open_tab("/permits/{number}")
    rae.resize(390, 800)
    rae.click("30 sheets in Set 1")
    expect rae.count(css(".set-rows tbody tr")) == 30
    expect not rae.overflows_horizontally(css("html"))
      and not rae.overflows_horizontally(css(".set-rows"))
    rae.click("Approve Set 1")
    expect not rae.overflows_horizontally(css("dialog .set-rows"))
    rae.click("Approve it")
    rae.visit("/permits/{number}?part=history")
    expect rae.count(css(".set-lines li")) == 60 and not rae.overflows_horizontally(css("html"))
  })
}

fn is_within(tab: BrowserTab, inner: Str, outer: Str) -> Bool {
  (part, whole) = (tab.bounding_box(inner), tab.bounding_box(outer))
  whole.y <= part.y and part.y + part.height <= whole.y + whole.height + 1.0
}

test "on a phone, deciding on a set says how many sheets it has, and that the list goes on"
    with test_tabs {
  set_time_limit(2m)
  play(() => {
    office = open_office()
    number = office.issue()
    office.cal.send(submitting_set(number, rows_of(numbered(0, 30), "0")))
    tab = office.rae.open_tab("/permits/{number}")
    tab.resize(390, 700)
    (list, last) = (css("dialog .set-rows"), css("dialog tbody tr:last-child"))
    for verb in ["Approve", "Rescind"] {
      tab.click("{verb} Set 1")
      for text in ["This set has 30 sheets.", "Scroll the list to see all 30."] {
        expect is_within(tab, css("p", text: text), css("dialog"))
      }

      expect not is_within(tab, last, list)
      tab.scroll_by(list, 0.0, 5000.0)
      expect is_within(tab, last, list) and tab.texts(last) == ["A-129 Rev 0 Plan A-129 Nothing"]
      tab.type("Reason", "Checked.")
      tab.click("{verb} it")
    }

    office.cal.send(submitting_set(number, rows_of(numbered(0, 2), "1")))
    tab.reload()
    tab.click("Approve Set 2")
    expect tab.is_visible("This set has 2 sheets.") and tab.count(css(".goes-on")) == 0
  })
}

test "a set's count is in sight on a phone, however long its description and its flags"
    with test_tabs {
  set_time_limit(2m)
  play(() => {
    (office, sheets) = (open_office(), numbered(0, 30))
    number = office.issue(InspectionKind.all)
    office.cal.send(submitting_set(number, rows_of(sheets, "0")))
    office.rae.send(Server.sets.approve(number, 1, "Complies."))
    in_force = sheets.map(it => rev(it, "0"))
    for kind in InspectionKind.all { office.inspect(number, kind, :passed, in_force) }
    office.cal.send(
      Server.sets.submit(number, rows_of(sheets, "1"), "Again", "Wider. ".repeat(250))
    )
    tab = office.rae.open_tab("/permits/{number}")
    tab.resize(390, 700)
    tab.click("Approve Set 2")
    expect is_within(tab, css("p", text: "This set has 30 sheets."), css("dialog"))
  })
}
