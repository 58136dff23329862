import test_tabs { css }
import server/scenarios { wait }
import ../helpers { open_office, record_for, rev, rows_of, submitting, submitting_set }
import ../main { play }
import ../model/entry { Contractor }
import ../sets
import ../sheets
import ../worklist

// Each of the five parts is one of two words, so the numbers below 32 give every combination.
fn details_of(choices: Int) -> Details {
  words = [1, 2, 4, 8, 16].map(bit => if choices & bit == 0 { Text("ash") } else { Text("elm") })
  contractor = Contractor { id: words[3], name: words[4] }
  Details { address: words[0], work: words[1], owner: words[2], contractor }
}

test "amendments only read the same if they did the same" {
  was = details_of(each(0..32))
  wordings = List.filled_by(32, choices => amendments(was, details_of(choices)))
  for wording in wordings { expect wordings.count(other => other == wording) == 1 }
}

test "an approval names each pass that it flags, even two of one kind" with scenarios, test_tabs {
  play(() => {
    office = open_office()
    number = office.issue()
    office.put_in_force(number, "A-1", "0")
    for _ in 0..2 { office.inspect(number, :framing, :passed, [rev("A-1", "0")]) }
    for (sheet, label) in [("A-1", "1"), ("S-1", "0")] {
      office.cal.send(submitting(number, sheet, label))
    }

    tab = office.rae.open_tab("/permits/{number}")
    tab.click("Approve S-1 Rev 0")
    expect not tab.has_text(css("dialog"), "flag")
    tab.click("Cancel")
    tab.click("Approve A-1 Rev 1")
    expect tab.is_visible("This will flag 2 passed inspections: Framing and Framing.")
    tab.click("Approve it")
    expect record_for(office.rae, number).history[7].effects == [
      "Supersedes Rev 0.",
      "Flags the Framing pass in entry 4.",
      "Flags the Framing pass in entry 5.",
    ]
  })
}

test "a set's approval isn't corrected by rescinding each of its revisions, but names each"
    with scenarios, test_tabs {
  play(() => {
    office = open_office()
    number = office.issue()
    office.cal.send(submitting_set(number, rows_of(["A-1", "A-2"], "0")))
    office.rae.send(Server.sets.approve(number, 1, "Complies."))
    office.inspect(number, :framing, :passed, [rev("A-1", "0"), rev("A-2", "0")])
    for sheet in ["A-2", "A-1"] {
      wait(1s)
      office.rae.send(Server.sheets.rescind(number, rev(sheet, "0"), "Not stamped."))
    }

    lines = record_for(office.rae, number).history
    expect lines[2].corrected_in is none
    expect lines[2].effects
      == ["A-2 Rev 0 was rescinded in entry 5.", "A-1 Rev 0 was rescinded in entry 6."]
    expect lines[4].effects == [
      "It came in Set 1 “Permit set”.",
      "No revision of A-2 is in force.",
      "Flags the Framing pass in entry 4.",
    ]

    expect office.cal.send(Server.worklist.mine()).map(it => it.text)
      == ["A-2 Rev 0 was rescinded", "A-1 Rev 0 was rescinded"]
    tab = office.rae.open_tab("/permits/{number}")
    expect tab.texts(css(".proposals strong")) == ["A-1 Rev 0 · Plan A-1", "A-2 Rev 0 · Plan A-2"]
    expect tab.texts(css(".other-sets .row")) == ["Set 1 “Permit set” Approved"]
    expect not tab.is_visible("Rescind Set 1")
  })
}
