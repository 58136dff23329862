import tasks
import test_tabs { css }
import server/scenarios
import /share/inspection_kind { InspectionKind }
import ./helpers {
  Office, needs_a_letter, numbered, open_office, record_for, refusal, rev, row, rows_of, submitting,
  submitting_set,
}
import ./inspections
import ./main { play }
import ./model/entry { FlagId }
import ./people { invited }
import ./sheets

with scenarios

test "a set with a bad row is refused whole, with that row's number and the reason" {
  play(() => {
    office = open_office()
    number = office.issue()
    office.put_in_force(number, "A-101", "0")
    office.cal.send(submitting(number, "S-201", "0"))
    for (bad, why) in [
      (row("A.101", "1"), "This permit already has A-101. Record a revision of that."),
      (row("A.101", "1", "Plan"), "This permit already has A-101. Record a revision of that."),
      (row("A-101", "0"), "A-101 Rev 0 has been approved before. Use a new label."),
      (row("S-201", "1"), "S-201 Rev 0 is still waiting for review. Withdraw it first."),
      (row("e-101", "1", "Power"), "E-101 is already in this set."),
      (row("e-101", "1"), "E-101 is already in this set."),
      (row("E.101", "0", "Power"), "E.101 is too like E-101, which is already in this set."),
      (row("E1-01", "0", "Power"), "E1-01 is too like E-101, which is already in this set."),
      (row("M-101", "0", " "), "M-101 is new to this permit, so it needs a title."),
      (row("M 101", "0", "Ducts"), texts.row_sheet_rule),
      (row("M-101", "", "Ducts"), texts.row_label_rule),
      (row("M-101", "0", "\u{ad}"), needs_a_letter),
      (row("M-101", "0", "Ducts", "..."), needs_a_letter),
      (row("M-101", "0", "a".repeat(121)), "Keep the title to 120 characters."),
      (row("M-101", "0", "Ducts", "a".repeat(2_001)), "Keep the description to 2,000 characters."),
    ] {
      expect refusal(office.cal, submitting_set(number, [row("E-101", "0", "Power"), bad]))
        == "Row 2: {why}"
    }

    for count in [0, 1, 201] {
      expect refusal(office.cal, submitting_set(number, rows_of(numbered(100, count), "0")))
        == "A set has 2 to 200 rows, and this has {count}."
    }

    rows = rows_of(numbered(100, 200), "0")
    expect refusal(office.cal, Server.sets.submit(number, rows, "...", "New.")) == needs_a_letter
    expect record_for(office.cal, number).history.size == 4
    office.cal.send(submitting_set(number, rows))
    office.rae.send(Server.sets.approve(number, 1, "Complies."))
    expect record_for(office.cal, number).in_force.size == 201
  })
}

test "a set's file has to be a drawing, and its rows tell a stranger nothing" {
  play(() => {
    (office, (dee, _)) = (open_office(), invited("dee"))
    number = office.issue()
    script = Upload<25_000_000> {
      client_file_name: "a.pdf",
      client_content_type: "application/pdf",
      bytes: "<script>".bytes,
    }

    expect refusal(
      office.cal,
      Server.sets.submit(number, rows_of(numbered(0, 2), "0"), "Plans", "New.", script),
    ) == "Choose a PDF or a picture."
    expect refusal(dee, submitting_set(number, [row("A-1", "0"), row("A-2", "0")]))
      == "There's no such permit in your register."
  })
}

test "when an approval, a return and a withdrawal of a set race, exactly one is recorded" {
  play(() => {
    office = open_office()
    number = office.issue()
    office.cal.send(submitting_set(number, rows_of(numbered(0, 2), "0")))
    racers = [
      (copy office.rae, Server.sets.approve(number, 1, "Yes.")),
      (copy office.rae, Server.sets.send_back(number, 1, "No.")),
      (copy office.cal, Server.sets.withdraw(number, 1, "Oops.")),
    ]

    simulate(only: [], () => {
      replies = tasks.map_index(3, i => racers[i].0.post_call(racers[i].1))
      expect replies.count(reply => reply.status() == 200) == 1
      expect replies.count(reply => reply.contains("Set 1 has already been")) == 2
    })
  })
}

test "when a set and one of its sheets race, exactly one is recorded, and whole" {
  play(() => {
    office = open_office()
    number = office.issue()
    racers = [
      submitting_set(number, rows_of(numbered(0, 3), "0")),
      submitting(number, "A-101", "0"),
    ]
    simulate(only: [], () => {
      replies = tasks.map_index(2, i => office.cal.post_call(racers[i]))
      expect replies.count(reply => reply.status() == 200) == 1
      expect record_for(office.cal, number).sheets.size
        == if replies[0].status() == 200 { 3 } else { 1 }
    })
  })
}

// ## One permit, through two sets

pub fn with_first_set(office: Office) -> Text {
  number = office.issue([:framing, :electrical, :plumbing])
  rows = [
    row("a-101", "0", "Floor plan"), row("S-201", "0", "Framing plan"), row("E-101", "0", "Power"),
  ]
  office.cal.send(submitting_set(number, rows, "plans.pdf"))
  number
}

test "a set is one entry, leaves review whole, and gives its file to each sheet" with test_tabs {
  play(() => {
    (office, (dee, _)) = (open_office(), invited("dee"))
    (number, plan) = (with_first_set(office), rev("A-101", "0"))
    alone = "A-101 Rev 0 came in Set 1, which leaves review as a whole."
    expect refusal(office.rae, Server.sheets.approve(number, plan, "Yes.", 2)) == alone
    expect refusal(office.rae, Server.sheets.send_back(number, plan, "No.", 2)) == alone
    expect refusal(office.cal, Server.sheets.withdraw(number, plan, "No.", 2)) == alone
    expect refusal(office.cal, submitting(number, "A-101", "1"))
      == "A-101 Rev 0 is still waiting for review. Withdraw Set 1 first."
    office.rae.send(Server.sets.approve(number, 1, "Complies."))

    tab = office.cal.open_tab("/permits/{number}/extract?entry=2")
    expect tab.count(css(".sheets .revision-tag")) == 0
    tab.visit("/permits/{number}/extract?entry=3")
    expect tab.texts(css(".sheets .revision-tag")) == ["Rev 0", "Rev 0", "Rev 0"]
    expect tab.count(css(".sheets a[href='/drawings/{number}/2']")) == 3
    listed = "A-101 Rev 0 S-201 Rev 0 E-101 Rev 0"
    expect tab.texts(css(".history .what"))[1..] == [
      "Set 1 “Permit set” submitted Issued for permit. plans.pdf {listed}",
      "Set 1 “Permit set” approved Complies. {listed}",
    ]

    expect office.ian.get("/drawings/{number}/2").contains("%PDF-1.7 plans.pdf")
    (hidden, missing) = (dee.get("/drawings/{number}/2"), dee.get("/drawings/BP-2027-0099/2"))
    expect hidden.status() == 404 and missing.status() == 404 and hidden.body == missing.body
  })
}

// The second set is approved in entry 8, and Plumbing passes in entry 9.
fn with_second_set(office: Office) -> Text {
  number = with_first_set(office)
  office.rae.send(Server.sets.approve(number, 1, "Complies."))
  first = record_for(office.ian, number).in_force
  office.inspect(number, :framing, :passed, first, ticked: ["A-101", "S-201"])
  office.inspect(number, :electrical, :passed, first, ticked: ["E-101"])
  office.inspect(number, :plumbing, :failed, first, ticked: ["A-101"])
  rows = [
    row("A-101", "1"),
    row("S-201", "1", description: "Adds a header"),
    row("S-202", "0", "Header details"),
  ]
  office.cal.send(Server.sets.submit(number, rows, "Kitchen", "Wider kitchen opening"))
  office.rae.send(Server.sets.approve(number, 2, "Complies."))
  second = record_for(office.ian, number).in_force
  office.inspect(number, :plumbing, :passed, second, ticked: ["A-101"])
  number
}

const framing_flag = FlagId { inspection: 4, raised_in: 8 }

test "a set's approval raises one flag on a pass, which blocks closing until it's cleared"
    with test_tabs {
  play(() => {
    office = open_office()
    number = with_second_set(office)
    tab = office.ian.open_tab("/permits/{number}")
    expect tab.texts(css(".sheets .sheet-number + small"))
      == ["Floor plan", "Power", "Framing plan", "Header details"]
    expect tab.texts(css(".sheets .reason")).chunks(2).map(it => it[0]) == [
      "Wider kitchen opening Submitted in Set 2 “Kitchen” by cal, Mar 1, 2027",
      "Issued for permit. Submitted in Set 1 “Permit set” by cal, Mar 1, 2027",
      "Adds a header Submitted in Set 2 “Kitchen” by cal, Mar 1, 2027",
      "Wider kitchen opening Submitted in Set 2 “Kitchen” by cal, Mar 1, 2027",
    ]

    tab.visit("/permits/{number}?part=history&entry=8")
    expect tab.texts(css(".set-lines li, .history .effect"))[..7] == [
      "A-101 Rev 1 Supersedes Rev 0",
      "S-201 Rev 1 Supersedes Rev 0",
      "S-202 Rev 0",
      "Flags the Framing pass in entry 4, for A-101, S-201.",
      "A-101 Rev 1",
      "S-201 Rev 1 Adds a header",
      "S-202 Rev 0",
    ]

    tab.visit("/permits/{number}")
    tab.click("S-202")
    expect tab.texts(css(".drawer .summary, .drawer .set-lines"))
      == ["Set 2 “Kitchen” approved", "S-202 Rev 0", "Set 2 “Kitchen” submitted", "S-202 Rev 0"]

    tab.visit("/permits/{number}?part=inspections")
    expect tab.texts(css(".flags strong, .flagged-sheets li")) == [
      "Framing, passed Mar 1, 2027: Set 2 “Kitchen” changed 2 sheets",
      "A-101 went from Rev 0 to Rev 1",
      "S-201 went from Rev 0 to Rev 1 Adds a header",
    ]
    expect refusal(office.tess, office.closing(number))
      == "This permit can't be closed yet. 1 flag is still open."

    tab.click("Clear flag Framing: Set 2 “Kitchen” changed 2 sheets")
    expect tab.count(css("dialog .flagged-sheets li")) == 2
    tab.type("Why it can be cleared", "Header seen.")
    tab.click("Clear it")
    office.close(number)
  })
}

test "a set is rescinded whole only while all of it is in force, and each sheet goes back" {
  play(() => {
    office = open_office()
    number = with_second_set(office)
    office.ian.send(Server.inspections.clear_flag(number, framing_flag, "Header seen."))
    expect refusal(office.rae, Server.sets.rescind(number, 1, "Wrong site."))
      == "Set 1 can't be rescinded, since its A-101 Rev 0 isn't in force now."

    office.rae.send(Server.sets.rescind(number, 2, "Not stamped."))
    record = record_for(office.cal, number)
    expect record.in_force == [rev("A-101", "0"), rev("E-101", "0"), rev("S-201", "0")]
    expect office.open_flags(number) == [
      "Framing: Rescinding Set 2 “Kitchen” changed 2 sheets; A-101 went from Rev 1 to Rev 0; S-201 went from Rev 1 to Rev 0",
      "Rough plumbing: Rescinding Set 2 “Kitchen” changed 1 sheet; A-101 went from Rev 1 to Rev 0",
    ]
    expect record.history[7].corrected_in == 11
    expect record.history[10].summary == "Approval of Set 2 “Kitchen” rescinded"
    expect record.history[10].set_lines.map(it => it.effect else "")
      == ["Back to Rev 0", "Back to Rev 0", "None in force"]
    expect refusal(office.cal, submitting(number, "A-101", "1"))
      == "A-101 Rev 1 has been approved before. Use a new label."
    expect refusal(office.rae, Server.sets.rescind(number, 1, "Wrong site.")) is none
  })
}

test "one of a set's revisions is rescinded alone, and the rest of its approval stands" {
  play(() => {
    office = open_office()
    number = with_second_set(office)
    office.ian.send(Server.inspections.clear_flag(number, framing_flag, "Header seen."))
    office.rae.send(Server.sheets.rescind(number, rev("S-201", "1"), "Not stamped."))
    record = record_for(office.cal, number)
    expect record.in_force
      == [rev("A-101", "1"), rev("E-101", "0"), rev("S-201", "0"), rev("S-202", "0")]
    expect office.open_flags(number) == ["Framing: S-201 went from Rev 1 to Rev 0"]
    expect record.history[7].corrected_in is none
    expect record.history[7].effects.last() == "S-201 Rev 1 was rescinded in entry 11."
    expect record.history[10].effects[0] == "It came in Set 2 “Kitchen”."
    expect refusal(office.rae, Server.sets.rescind(number, 2, "Not stamped."))
      == "Set 2 can't be rescinded, since its S-201 Rev 1 isn't in force now."
  })
}

test "thirty sheets with twelve reissued take 11 entries, and leave six flags" {
  play(() => {
    (office, kinds) = (open_office(), InspectionKind.all[..6])
    number = office.issue(kinds)
    office.cal.send(submitting_set(number, rows_of(numbered(0, 30), "0")))
    office.rae.send(Server.sets.approve(number, 1, "Complies."))
    in_force = record_for(office.ian, number).in_force
    for i, kind in kinds {
      office.inspect(number, kind, :passed, in_force, ticked: numbered(i * 2, 8))
    }

    office.cal.send(submitting_set(number, rows_of(numbered(0, 12), "1")))
    office.rae.send(Server.sets.approve(number, 2, "Complies."))
    record = record_for(office.tess, number)
    expect record.history.size == 11
    expect record.findings.flags.map(it => it.sheets.size) == [8, 8, 8, 6, 4, 2]
  })
}
