import tasks
import test_tabs { BrowserTab, css }
import server/scenarios { wait }
import /share/inspection_kind { InspectionKind }
import ./helpers {
  Office, needs_a_letter, open_office, record_for, refusal, rev, rows_of, submitting,
  submitting_set,
}
import ./inspections
import ./main { play }
import ./model/entry { FlagId, Outcome }
import ./people { invited }
import ./sheets
import ./worklist

with scenarios

// Sheet numbers from A-100 up.
fn numbered(from: Int, count: Int) -> List<Text> {
  List.filled_by(count, i => "A-{100 + from + i}")
}

fn row(sheet: Str, label: Str, title: Str = "", description: Str = "") -> TypedRow {
  TypedRow { sheet, label, title, description }
}

test "a set with a bad row is refused whole, with that row's number and the reason" {
  play(() => {
    office = open_office()
    number = office.issue()
    office.put_in_force(number, "A-101", "0")
    office.cal.send(submitting(number, "S-201", "0"))
    for (bad, why) in [
      (row("A.101", "1"), "This permit already has A-101. Record a revision of that."),
      (row("A.101", "1", "Plan"), "This permit already has A-101. Record a revision of that."),
      (row("A-101", "0"), "A-101 Rev 0 has been approved before. Use a new label."),
      (row("S-201", "1"), "S-201 Rev 0 is still waiting for review. Withdraw it first."),
      (row("e-101", "1", "Power"), "E-101 is already in this set."),
      (row("e-101", "1"), "E-101 is already in this set."),
      (row("E.101", "0", "Power"), "E.101 is too like E-101, which is already in this set."),
      (row("E1-01", "0", "Power"), "E1-01 is too like E-101, which is already in this set."),
      (row("M-101", "0", " "), "M-101 is new to this permit, so it needs a title."),
      (row("M 101", "0", "Ducts"), sheet_number_rule),
      (row("M-101", "", "Ducts"), label_rule),
      (row("M-101", "0", "\u{ad}"), needs_a_letter),
      (row("M-101", "0", "Ducts", "..."), needs_a_letter),
      (row("M-101", "0", "a".repeat(121)), "Keep the title to 120 characters."),
      (row("M-101", "0", "Ducts", "a".repeat(2_001)), "Keep the description to 2,000 characters."),
    ] {
      expect refusal(office.cal, submitting_set(number, [row("E-101", "0", "Power"), bad]))
        == "Row 2: {why}"
    }

    for count in [0, 1, 201] {
      expect refusal(office.cal, submitting_set(number, rows_of(numbered(100, count), "0")))
        == "A set has 2 to 200 rows, and this has {count}."
    }

    rows = rows_of(numbered(100, 200), "0")
    expect refusal(office.cal, Server.sets.submit(number, rows, "...", "New.")) == needs_a_letter
    expect record_for(office.cal, number).history.size == 4
    office.cal.send(submitting_set(number, rows))
    office.rae.send(Server.sets.approve(number, 1, "Complies."))
    expect record_for(office.cal, number).in_force.size == 201
  })
}

test "a set's file has to be a drawing, and its rows tell a stranger nothing" {
  play(() => {
    (office, (dee, _)) = (open_office(), invited("dee"))
    number = office.issue()
    script = Upload<25_000_000> {
      client_file_name: "a.pdf",
      client_content_type: "application/pdf",
      bytes: "<script>".bytes,
    }

    expect refusal(
      office.cal,
      Server.sets.submit(number, rows_of(numbered(0, 2), "0"), "Plans", "New.", script),
    ) == "Choose a PDF or a picture."
    expect refusal(dee, submitting_set(number, [row("A-1", "0"), row("A-2", "0")]))
      == "There's no such permit in your register."
  })
}

test "when an approval, a return and a withdrawal of a set race, exactly one is recorded" {
  play(() => {
    office = open_office()
    number = office.issue()
    office.cal.send(submitting_set(number, rows_of(numbered(0, 2), "0")))
    racers = [
      (copy office.rae, Server.sets.approve(number, 1, "Yes.")),
      (copy office.rae, Server.sets.send_back(number, 1, "No.")),
      (copy office.cal, Server.sets.withdraw(number, 1, "Oops.")),
    ]

    simulate(only: [], () => {
      replies = tasks.map_index(3, i => racers[i].0.post_call(racers[i].1))
      expect replies.count(reply => reply.status() == 200) == 1
      expect replies.count(reply => reply.contains("Set 1 has already been")) == 2
    })
  })
}

test "when a set and one of its sheets race, exactly one is recorded, and whole" {
  play(() => {
    office = open_office()
    number = office.issue()
    racers = [
      submitting_set(number, rows_of(numbered(0, 3), "0")),
      submitting(number, "A-101", "0"),
    ]
    simulate(only: [], () => {
      replies = tasks.map_index(2, i => office.cal.post_call(racers[i]))
      expect replies.count(reply => reply.status() == 200) == 1
      expect record_for(office.cal, number).sheets.size
        == if replies[0].status() == 200 { 3 } else { 1 }
    })
  })
}

// ## One permit, through two sets

// Each open flag's inspection, and what it lists.
fn open_flags(office: Office, number: Str) -> List<Text> {
  record_for(office.ian, number).findings.flags.filter(it => it.cleared is none).map(flag => {
    "{flag.kind.title}: {([flag.summary] + flag.sheets.map(it => it.summary)).join("; ")}"
  })
}

fn with_first_set(office: Office) -> Text {
  number = office.issue([:framing, :electrical, :plumbing])
  rows = [
    row("a-101", "0", "Floor plan"), row("S-201", "0", "Framing plan"), row("E-101", "0", "Power"),
  ]
  office.cal.send(submitting_set(number, rows, "plans.pdf"))
  number
}

test "a set is one entry, leaves review whole, and gives its file to each sheet" with test_tabs {
  play(() => {
    (office, (dee, _)) = (open_office(), invited("dee"))
    (number, plan) = (with_first_set(office), rev("A-101", "0"))
    alone = "A-101 Rev 0 came in Set 1, which leaves review as a whole."
    expect refusal(office.rae, Server.sheets.approve(number, plan, "Yes.", 2)) == alone
    expect refusal(office.rae, Server.sheets.send_back(number, plan, "No.", 2)) == alone
    expect refusal(office.cal, Server.sheets.withdraw(number, plan, "No.", 2)) == alone
    expect refusal(office.cal, submitting(number, "A-101", "1"))
      == "A-101 Rev 0 is still waiting for review. Withdraw Set 1 first."
    office.rae.send(Server.sets.approve(number, 1, "Complies."))

    tab = office.cal.open_tab("/permits/{number}/extract?entry=2")
    expect tab.count(css(".sheets .revision-tag")) == 0
    tab.visit("/permits/{number}/extract?entry=3")
    expect tab.texts(css(".sheets .revision-tag")) == ["Rev 0", "Rev 0", "Rev 0"]
    expect tab.count(css(".sheets a[href='/drawings/{number}/2']")) == 3
    listed = "A-101 Rev 0 S-201 Rev 0 E-101 Rev 0"
    expect tab.texts(css(".history .what"))[1..] == [
      "Set 1 “Permit set” submitted Issued for permit. plans.pdf {listed}",
      "Set 1 “Permit set” approved Complies. {listed}",
    ]

    expect office.ian.get("/drawings/{number}/2").contains("%PDF-1.7 plans.pdf")
    (hidden, missing) = (dee.get("/drawings/{number}/2"), dee.get("/drawings/BP-2027-0099/2"))
    expect hidden.status() == 404 and missing.status() == 404 and hidden.body == missing.body
  })
}

// The second set is approved in entry 8, and Plumbing passes in entry 9.
fn with_second_set(office: Office) -> Text {
  number = with_first_set(office)
  office.rae.send(Server.sets.approve(number, 1, "Complies."))
  first = record_for(office.ian, number).in_force
  office.inspect(number, :framing, :passed, first, ticked: ["A-101", "S-201"])
  office.inspect(number, :electrical, :passed, first, ticked: ["E-101"])
  office.inspect(number, :plumbing, :failed, first, ticked: ["A-101"])
  rows = [
    row("A-101", "1"),
    row("S-201", "1", description: "Adds a header"),
    row("S-202", "0", "Header details"),
  ]
  office.cal.send(Server.sets.submit(number, rows, "Kitchen", "Wider kitchen opening"))
  office.rae.send(Server.sets.approve(number, 2, "Complies."))
  second = record_for(office.ian, number).in_force
  office.inspect(number, :plumbing, :passed, second, ticked: ["A-101"])
  number
}

const framing_flag = FlagId { inspection: 4, raised_in: 8 }

test "a set's approval raises one flag on a pass, which blocks closing until it's cleared"
    with test_tabs {
  play(() => {
    office = open_office()
    number = with_second_set(office)
    tab = office.ian.open_tab("/permits/{number}")
    expect tab.texts(css(".sheets .sheet-number + small"))
      == ["Floor plan", "Power", "Framing plan", "Header details"]
    expect tab.texts(css(".sheets .reason")).chunks(2).map(it => it[0]) == [
      "Wider kitchen opening Submitted in Set 2 “Kitchen” by cal, Mar 1, 2027",
      "Issued for permit. Submitted in Set 1 “Permit set” by cal, Mar 1, 2027",
      "Adds a header Submitted in Set 2 “Kitchen” by cal, Mar 1, 2027",
      "Wider kitchen opening Submitted in Set 2 “Kitchen” by cal, Mar 1, 2027",
    ]

    tab.visit("/permits/{number}?part=history&entry=8")
    expect tab.texts(css(".set-lines li, .history .effect"))[..7] == [
      "A-101 Rev 1 Supersedes Rev 0",
      "S-201 Rev 1 Supersedes Rev 0",
      "S-202 Rev 0",
      "Flags the Framing pass in entry 4, for A-101, S-201.",
      "A-101 Rev 1",
      "S-201 Rev 1 Adds a header",
      "S-202 Rev 0",
    ]

    tab.visit("/permits/{number}")
    tab.click("S-202")
    expect tab.texts(css(".drawer .summary, .drawer .set-lines"))
      == ["Set 2 “Kitchen” approved", "S-202 Rev 0", "Set 2 “Kitchen” submitted", "S-202 Rev 0"]

    tab.visit("/permits/{number}?part=inspections")
    expect tab.texts(css(".flags strong, .flagged-sheets li")) == [
      "Framing, passed Mar 1, 2027: Set 2 “Kitchen” changed 2 sheets",
      "A-101 went from Rev 0 to Rev 1",
      "S-201 went from Rev 0 to Rev 1 Adds a header",
    ]
    expect refusal(office.tess, office.closing(number))
      == "This permit can't be closed yet. 1 flag is still open."

    tab.click("Clear flag Framing: Set 2 “Kitchen” changed 2 sheets")
    expect tab.count(css("dialog .flagged-sheets li")) == 2
    tab.type("Why it can be cleared", "Header seen.")
    tab.click("Clear it")
    office.close(number)
  })
}

test "a set is rescinded whole only while all of it is in force, and each sheet goes back" {
  play(() => {
    office = open_office()
    number = with_second_set(office)
    office.ian.send(Server.inspections.clear_flag(number, framing_flag, "Header seen."))
    expect refusal(office.rae, Server.sets.rescind(number, 1, "Wrong site."))
      == "Set 1 can't be rescinded, since its A-101 Rev 0 isn't in force now."

    office.rae.send(Server.sets.rescind(number, 2, "Not stamped."))
    record = record_for(office.cal, number)
    expect record.in_force == [rev("A-101", "0"), rev("E-101", "0"), rev("S-201", "0")]
    expect open_flags(office, number) == [
      "Framing: Rescinding Set 2 “Kitchen” changed 2 sheets; A-101 went from Rev 1 to Rev 0; S-201 went from Rev 1 to Rev 0",
      "Rough plumbing: Rescinding Set 2 “Kitchen” changed 1 sheet; A-101 went from Rev 1 to Rev 0",
    ]
    expect record.history[7].corrected_in == 11
    expect record.history[10].summary == "Approval of Set 2 “Kitchen” rescinded"
    expect record.history[10].set_lines.map(it => it.effect else "")
      == ["Back to Rev 0", "Back to Rev 0", "None in force"]
    expect refusal(office.cal, submitting(number, "A-101", "1"))
      == "A-101 Rev 1 has been approved before. Use a new label."
    expect refusal(office.rae, Server.sets.rescind(number, 1, "Wrong site.")) is none
  })
}

test "one of a set's revisions is rescinded alone, and the rest of its approval stands" {
  play(() => {
    office = open_office()
    number = with_second_set(office)
    office.ian.send(Server.inspections.clear_flag(number, framing_flag, "Header seen."))
    office.rae.send(Server.sheets.rescind(number, rev("S-201", "1"), "Not stamped."))
    record = record_for(office.cal, number)
    expect record.in_force
      == [rev("A-101", "1"), rev("E-101", "0"), rev("S-201", "0"), rev("S-202", "0")]
    expect open_flags(office, number) == ["Framing: S-201 went from Rev 1 to Rev 0"]
    expect record.history[7].corrected_in is none
    expect record.history[7].effects.last() == "S-201 Rev 1 was rescinded in entry 11."
    expect record.history[10].effects[0] == "It came in Set 2 “Kitchen”."
    expect refusal(office.rae, Server.sets.rescind(number, 2, "Not stamped."))
      == "Set 2 can't be rescinded, since its S-201 Rev 1 isn't in force now."
  })
}

test "thirty sheets with twelve reissued take 11 entries, and leave six flags" {
  play(() => {
    (office, kinds) = (open_office(), InspectionKind.all[..6])
    number = office.issue(kinds)
    office.cal.send(submitting_set(number, rows_of(numbered(0, 30), "0")))
    office.rae.send(Server.sets.approve(number, 1, "Complies."))
    in_force = record_for(office.ian, number).in_force
    for i, kind in kinds {
      office.inspect(number, kind, :passed, in_force, ticked: numbered(i * 2, 8))
    }

    office.cal.send(submitting_set(number, rows_of(numbered(0, 12), "1")))
    office.rae.send(Server.sets.approve(number, 2, "Complies."))
    record = record_for(office.tess, number)
    expect record.history.size == 11
    expect record.findings.flags.map(it => it.sheets.size) == [8, 8, 8, 6, 4, 2]
  })
}

// ## Through the form

const paste_box = "Paste rows from a spreadsheet"

fn attach(tab: BrowserTab, file_name: Str) {
  tab.add_file(file_name, "application/pdf", "%PDF-1.7 {file_name}")
  tab.type(css("[name=drawing]"), file_name)
}

fn open_set_form(office: Office, number: Str) -> BrowserTab {
  tab = office.cal.open_tab("/permits/{number}")
  tab.click("Submit a set")
  tab.type("Name of the set", "Permit set")
  tab.type("Description of the change", "Issued for permit.")
  tab
}

test "a contractor pastes a set's rows, and it's saved once whatever the network does"
    with test_tabs {
  play(() => {
    office = open_office()
    number = office.issue()
    tab = open_set_form(office, number)
    tab.paste(
      each(paste_box, "Row 1 sheet number"),
      "a-101\t0\tFloor plan\n\nS-201\t0\tFraming plan\nE-101\t0\tPower\tTwo panels\n",
    )
    attach(tab, "plans.pdf")
    tab.set_network(each(:ok, :lost_reply(1)))
    tab.click("Submit for review")
    wait(45s)
    expect tab.count(css("dialog")) == 0
    expect tab.texts(css(".proposals tbody tr")) == [
      "A-101 Rev 0 Floor plan Nothing",
      "S-201 Rev 0 Framing plan Nothing",
      "E-101 Rev 0 Power Two panels Nothing",
    ]
    expect tab.attribute("plans.pdf", "href") == "/drawings/{number}/2"
    expect record_for(office.cal, number).history.size == 2
  })
}

test "a bad row is named beside its field, and what was typed stays" with test_tabs {
  play(() => {
    office = open_office()
    number = office.issue()
    tab = open_set_form(office, number)
    attach(tab, "plans.pdf")
    for _ in 0..2 { tab.click("Add a row") }
    for (at, sheet) in [(1, "E-101"), (3, "X-1"), (4, "M-101")] {
      tab.type("Row {at} sheet number", sheet)
      tab.type("Row {at} revision", "0")
    }

    tab.type("Row 1 title", "Power")
    tab.press_in("Row 1 title", "enter")
    expect tab.count(css(".field-error")) == 0
    tab.click("Remove row 3")
    tab.click("Submit for review")
    expect tab.texts(css(".field-error"))
      == ["Row 2: M-101 is new to this permit, so it needs a title."]
    expect tab.is_focused("Row 2 title") and tab.value("Row 2 sheet number") == "M-101"
    expect tab.value("Row 1 title") == "Power" and tab.value("Name of the set") == "Permit set"
    expect record_for(office.cal, number).history.size == 1

    tab.type("Row 2 title", "Ducts")
    tab.click("Submit for review")
    set = record_for(office.cal, number).sets[0]
    expect set.rows.map(it => it.title) == ["Power", "Ducts"]
      and set.submitted.drawing == "plans.pdf"
  })
}

fn typed_rows(tab: BrowserTab) -> List<Text> {
  List.filled_by(tab.count(css(".set-form li")), i => {
    ["sheet number", "revision", "title"].map(it => tab.value("Row {i + 1} {it}")).join("|")
  })
}

// Each row's sheet number, revision, title and description.
fn whole_rows(tab: BrowserTab) -> List<Text> {
  rows = typed_rows(tab)
  List.filled_by(rows.size, i => "{rows[i]}|{tab.value("Row {i + 1} description")}")
}

fn with_ditto_marks(third_description: Str) -> Text {
  "A-101\t1\tFirst floor\tWindows moved\nA-102\t1\tSecond floor\t\"\n"
    + "A-103\t1\tRoof\t{third_description}\nA-104\t1\tSections\tNew stair"
}

test "ditto marks copy nothing and lose no row, so each sheet is revised and its pass flagged"
    with test_tabs {
  play(() => {
    (office, sheets) = (open_office(), numbered(1, 4))
    number = office.issue()
    office.cal.send(submitting_set(number, rows_of(sheets, "0")))
    office.rae.send(Server.sets.approve(number, 1, "Complies."))
    office.inspect(number, :framing, :passed, sheets.map(it => rev(it, "0")), ticked: ["A-103"])

    tab = open_set_form(office, number)
    tab.paste(each(paste_box, "Row 1 sheet number"), with_ditto_marks("\""))
    expect whole_rows(tab) == [
      "A-101|1|First floor|Windows moved",
      "A-102|1|Second floor|\"",
      "A-103|1|Roof|\"",
      "A-104|1|Sections|New stair",
    ]

    tab.click("Submit for review")
    expect tab.texts(css(".field-error")) == ["Row 2: {needs_a_letter}"]
    expect record_for(office.cal, number).history.size == 4

    for at in [2, 3] { tab.type("Row {at} description", "Windows moved") }
    tab.click("Submit for review")
    office.rae.send(Server.sets.approve(number, 2, "Complies."))
    expect record_for(office.cal, number).in_force == sheets.map(it => rev(it, "1"))
    expect open_flags(office, number)
      == ["Framing: Set 2 “Permit set” changed 1 sheet; A-103 went from Rev 0 to Rev 1"]
  })
}

test "an inch mark doesn't close a ditto mark, and a quoted cell can span lines" with test_tabs {
  play(() => {
    office = open_office()
    tab = open_set_form(office, office.issue())
    tab.paste(paste_box, with_ditto_marks("Ridge raised 6\""))
    expect whole_rows(tab)[1..]
      == ["A-102|1|Second floor|\"", "A-103|1|Roof|Ridge raised 6\"", "A-104|1|Sections|New stair"]

    tab.click("Cancel")
    tab.click("Submit a set")
    tab.paste(paste_box, "A-1\t0\tPlan\t\"Two\nlines\"\nA-2\t0\t6\" slab")
    expect whole_rows(tab) == ["A-1|0|Plan|Two\nlines", "A-2|0|6\" slab|"]
  })
}

test "rows that are pasted into a blank row go after those that were typed" with test_tabs {
  play(() => {
    office = open_office()
    tab = open_set_form(office, office.issue())
    tab.type("Row 2 sheet number", "G-1")
    tab.paste("Row 1 sheet number", "A-1\t0\t\"6\"\" slab\"\tWider\t\tagain\n\nA-2")
    expect whole_rows(tab) == ["G-1|||", "A-1|0|6\" slab|Wider again", "A-2|||"]
  })
}

fn titles_of(office: Office, number: Str) -> List<Text> {
  record_for(office.cal, number).sheets.map(it => it.title)
}

test "a line break in a pasted title is a space, in the form and through a revision"
    with test_tabs {
  play(() => {
    office = open_office()
    number = office.issue()
    tab = open_set_form(office, number)
    tab.paste(
      paste_box,
      "A-103\t0\t\"Plan, level 1\n2 of 3\"\nA-104\t0\t\"Second floor\nframing plan\"",
    )
    titles: List<Text> = ["Plan, level 1 2 of 3", "Second floor framing plan"]
    expect [1, 2].map(it => tab.value("Row {it} title")) == titles
    tab.click("Submit for review")
    office.rae.send(Server.sets.approve(number, 1, "Complies."))
    expect titles_of(office, number) == titles

    wait(5s)
    for sheet in ["A-103", "A-104"] {
      tab.click("Revise {sheet}")
      tab.type("Description of the change", "Stair moved.")
      tab.click("Submit for review")
      office.rae.send(Server.sheets.approve(number, rev(sheet, "1"), "Complies."))
    }

    expect titles_of(office, number) == titles
  })
}

test "a title that was saved with a line break keeps it, and is offered with a space"
    with test_tabs {
  play(() => {
    office = open_office()
    number = office.issue()
    saved = "Second floor\nframing plan"
    office.cal.send(submitting_set(number, [row("A-104", "0", saved), row("A-105", "0", "Roof")]))
    office.rae.send(Server.sets.approve(number, 1, "Complies."))
    tab = office.cal.open_tab("/permits/{number}")
    tab.click("Revise A-104")
    expect tab.value("Sheet title") == "Second floor framing plan"
    expect titles_of(office, number)[0] == saved
  })
}

table Gap | text: Str {
  space   | " "
  unix    | "\n"
  windows | "\r\n"
  old_mac | "\r"
}

type Gaps = List<Gap> where 1 <= it.size <= 3

// Every way in which a title gets into a field without being typed there.
type Offer = pasted | revising | resubmitting | resubmitting_its_set

test "however a title gets into a form, it's shown and saved with its words apart" (gaps: Gaps)
    with test_tabs {
  set_time_limit(2m)
  offer = each(Offer.all)
  title = "Plan{gaps.map(it => "{it.text}2").join("")}"
  spaced = "Plan{" 2".repeat(gaps.size)}"
  play(() => {
    office = open_office()
    number = office.issue()
    if offer is not :pasted {
      rows = [row("A-1", "0", title), row("A-2", "0", "Roof")]
      office.cal.send(Server.sets.submit(number, rows, title, "New."))
      decide = if offer is :resubmitting_its_set {
        Server.sets.send_back(number, 1, "Not stamped.")
      } else {
        Server.sets.approve(number, 1, "Complies.")
      }

      office.rae.send(decide)
    }

    if offer is :resubmitting {
      office.rae.send(Server.sheets.rescind(number, rev("A-1", "0"), "Not stamped."))
    }

    tab = office.cal.open_tab("/permits/{number}")
    (button, field) = match offer {
      :pasted => ("Submit a set", "Row 1 title")
      :revising => ("Revise A-1", "Sheet title")
      :resubmitting => ("Resubmit A-1", "Sheet title")
      :resubmitting_its_set => ("Resubmit Set 1", "Row 1 title")
    }

    tab.click(button)
    if offer is :pasted {
      tab.type("Name of the set", "Permit set")
      tab.paste("Row 1 sheet number", "A-1\t0\t\"{title}\"\nA-2\t0\tRoof")
    }

    expect tab.value(field) == spaced
    if offer is :resubmitting_its_set { expect tab.value("Name of the set") == spaced }
    tab.type("Description of the change", "Stair moved.")
    tab.click("Submit for review")
    latest = record_for(office.cal, number).sheets[0].latest
    expect latest.status is :waiting and latest.title == spaced
  })
}

test "no message keeps a row's old number once an earlier row has gone" with test_tabs {
  play(() => {
    office = open_office()
    tab = open_set_form(office, office.issue())
    for _ in 0..2 { tab.click("Add a row") }
    for i, title in ["Plan", "Roof", "", "Stair"] {
      tab.type("Row {i + 1} sheet number", "A-{i + 1}")
      tab.type("Row {i + 1} revision", "0")
      tab.type("Row {i + 1} title", title)
    }

    tab.click("Submit for review")
    why = "A-3 is new to this permit, so it needs a title."
    expect tab.texts(css(".field-error")) == ["Row 3: {why}"]
    if each(true, false) {
      tab.click("Remove row 1")
    } else {
      // Pasting drops the rows that are blank.
      for cell in ["sheet number", "revision", "title"] { tab.type("Row 1 {cell}", "") }
      tab.paste(paste_box, "A-5\t0\tDeck")
      tab.click("Remove row 4")
    }

    expect tab.texts(css(".field-error")).is_empty()
    expect typed_rows(tab) == ["A-2|0|Roof", "A-3|0|", "A-4|0|Stair"]
    tab.click("Submit for review")
    tab.click("Remove row 3")
    expect tab.texts(css(".field-error")) == ["Row 2: {why}"]
  })
}

test "a returned set is resubmitted with its labels and a new file, and keeps its own"
    with test_tabs {
  set_time_limit(2m)
  play(() => {
    office = open_office()
    number = office.issue()
    var rows = rows_of(numbered(0, 30), "0")
    rows[7].description = "Shows the guard."
    office.cal.send(submitting_set(number, rows, "first.pdf"))
    rae = office.rae.open_tab("/permits/{number}")
    rae.click("Return Set 1")
    rae.type("What has to change", "Not stamped.")
    rae.click("Return it")

    cal = office.cal.open_tab("/")
    expect cal.texts(css(".worklist strong")) == ["Set 1 “Permit set” was returned"]
    cal.click("Set 1 “Permit set” was returned, 12 Mill Lane")
    expect cal.count(css(".proposals > li")) == 1
    cal.click("Resubmit Set 1")
    expect cal.value("Name of the set") == "Permit set" and cal.is_visible("30 rows")
    expect cal.value("Description of the change") == ""
    cal.type("Description of the change", "Now stamped.")
    attach(cal, "second.pdf")
    cal.click("Submit for review")
    expect office.cal.send(Server.worklist.mine()).is_empty()

    office.rae.send(Server.sets.approve(number, 2, "Complies."))
    record = record_for(office.cal, number)
    expect record.sets[1].rows.map(it => row(it.sheet, it.label, it.title, it.description else ""))
      == rows
    expect record.in_force == numbered(0, 30).map(sheet => rev(sheet, "0"))
    cal.reload()
    expect cal.count(css(".sheets a[href='/drawings/{number}/4']")) == 30
    expect cal.texts(css(".other-sets > li > :first-child"))[1]
      == "Set 1 “Permit set” Returned Issued for permit. Submitted by cal, Mar 1, 2027 first.pdf Not stamped. Returned by rae, Mar 1, 2027"
    expect cal.attribute("first.pdf", "href") == "/drawings/{number}/2"
    for (entry, file_name) in [(2, "first.pdf"), (4, "second.pdf")] {
      expect office.cal.get("/drawings/{number}/{entry}").contains("%PDF-1.7 {file_name}")
    }
  })
}

test "a withdrawn set can be resubmitted, but without its file, and isn't a chore" with test_tabs {
  play(() => {
    office = open_office()
    number = with_first_set(office)
    office.cal.send(Server.sets.withdraw(number, 1, "Wrong file."))
    expect office.cal.send(Server.worklist.mine()).is_empty()
    expect not office.rae.open_tab("/permits/{number}").is_visible("Resubmit Set 1")
    tab = office.cal.open_tab("/permits/{number}")
    tab.click("Resubmit Set 1")
    tab.type("Description of the change", "Sent again.")
    tab.click("Submit for review")
    expect record_for(office.cal, number).sets.map(it => it.submitted.drawing else "none")
      == ["plans.pdf", "none"]
  })
}

test "thirty rows fit a phone, in the form, the card, the approval and the history" with test_tabs {
  set_time_limit(2m)
  play(() => {
    office = open_office()
    number = office.issue()
    cal = open_set_form(office, number)
    cal.resize(390, 800)
    cal.paste(
      paste_box,
      numbered(0, 30).map(it => "FP{it}.10B\tAB12\t{"W".repeat(120)}").join("\n"),
    )
    expect not cal.overflows_horizontally(css("dialog"))
    cal.click("Submit for review")

    rae = office.rae.open_tab("/permits/{number}")
    rae.resize(390, 800)
    rae.click("30 sheets in Set 1")
    expect rae.count(css(".set-rows tbody tr")) == 30
    expect not rae.overflows_horizontally(css("html"))
      and not rae.overflows_horizontally(css(".set-rows"))
    rae.click("Approve Set 1")
    expect not rae.overflows_horizontally(css("dialog .set-rows"))
    rae.click("Approve it")
    rae.visit("/permits/{number}?part=history")
    expect rae.count(css(".set-lines li")) == 60 and not rae.overflows_horizontally(css("html"))
  })
}

fn is_within(tab: BrowserTab, inner: Str, outer: Str) -> Bool {
  (part, whole) = (tab.bounding_box(inner), tab.bounding_box(outer))
  whole.y <= part.y and part.y + part.height <= whole.y + whole.height + 1.0
}

test "on a phone, deciding on a set says how many sheets it has, and that the list goes on"
    with test_tabs {
  set_time_limit(2m)
  play(() => {
    office = open_office()
    number = office.issue()
    office.cal.send(submitting_set(number, rows_of(numbered(0, 30), "0")))
    tab = office.rae.open_tab("/permits/{number}")
    tab.resize(390, 700)
    (list, last) = (css("dialog .set-rows"), css("dialog tbody tr:last-child"))
    for verb in ["Approve", "Rescind"] {
      tab.click("{verb} Set 1")
      for text in ["This set has 30 sheets.", "Scroll the list to see all 30."] {
        expect is_within(tab, css("p", text: text), css("dialog"))
      }

      expect not is_within(tab, last, list)
      tab.scroll_by(list, 0.0, 5000.0)
      expect is_within(tab, last, list) and tab.texts(last) == ["A-129 Rev 0 Plan A-129 Nothing"]
      tab.type("Reason", "Checked.")
      tab.click("{verb} it")
    }

    office.cal.send(submitting_set(number, rows_of(numbered(0, 2), "1")))
    tab.reload()
    tab.click("Approve Set 2")
    expect tab.is_visible("This set has 2 sheets.") and tab.count(css(".goes-on")) == 0
  })
}

test "a set's count is in sight on a phone, however long its description and its flags"
    with test_tabs {
  set_time_limit(2m)
  play(() => {
    (office, sheets) = (open_office(), numbered(0, 30))
    number = office.issue(InspectionKind.all)
    office.cal.send(submitting_set(number, rows_of(sheets, "0")))
    office.rae.send(Server.sets.approve(number, 1, "Complies."))
    in_force = sheets.map(it => rev(it, "0"))
    for kind in InspectionKind.all { office.inspect(number, kind, :passed, in_force) }
    office.cal.send(
      Server.sets.submit(number, rows_of(sheets, "1"), "Again", "Wider. ".repeat(250))
    )
    tab = office.rae.open_tab("/permits/{number}")
    tab.resize(390, 700)
    tab.click("Approve Set 2")
    expect is_within(tab, css("p", text: "This set has 30 sheets."), css("dialog"))
  })
}
