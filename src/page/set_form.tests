// The form in which a contractor types or pastes a set's rows.
import test_tabs { BrowserTab, css }
import server/scenarios { wait }
import ../helpers {
  Office, needs_a_letter, numbered, open_office, record_for, rev, row, rows_of, submitting_set,
}
import ../main { play }
import ../sets { with_first_set }
import ../sheets
import ../worklist

with scenarios

pub const paste_box = "Paste rows from a spreadsheet"

fn attach(tab: BrowserTab, file_name: Str) {
  tab.add_file(file_name, "application/pdf", "%PDF-1.7 {file_name}")
  tab.type(css("[name=drawing]"), file_name)
}

pub fn open_set_form(office: Office, number: Str) -> BrowserTab {
  tab = office.cal.open_tab("/permits/{number}")
  tab.click("Submit a set")
  tab.type("Name of the set", "Permit set")
  tab.type("Description of the change", "Issued for permit.")
  tab
}

test "a contractor pastes a set's rows, and it's saved once whatever the network does"
    with test_tabs {
  play(() => {
    office = open_office()
    number = office.issue()
    tab = open_set_form(office, number)
    tab.paste(
      each(paste_box, "Row 1 sheet number"),
      "a-101\t0\tFloor plan\n\nS-201\t0\tFraming plan\nE-101\t0\tPower\tTwo panels\n",
    )
    attach(tab, "plans.pdf")
    tab.set_network(each(:ok, :lost_reply(1)))
    tab.click("Submit for review")
    wait(45s)
    expect tab.count(css("dialog")) == 0
    expect tab.texts(css(".proposals tbody tr")) == [
      "A-101 Rev 0 Floor plan Nothing",
      "S-201 Rev 0 Framing plan Nothing",
      "E-101 Rev 0 Power Two panels Nothing",
    ]
    expect tab.attribute("plans.pdf", "href") == "/drawings/{number}/2"
    expect record_for(office.cal, number).history.size == 2
  })
}

test "a bad row is named beside its field, and what was typed stays" with test_tabs {
  play(() => {
    office = open_office()
    number = office.issue()
    tab = open_set_form(office, number)
    attach(tab, "plans.pdf")
    for _ in 0..2 { tab.click("Add a row") }
    for (at, sheet) in [(1, "E-101"), (3, "X-1"), (4, "M-101")] {
      tab.type("Row {at} sheet number", sheet)
      tab.type("Row {at} revision", "0")
    }

    tab.type("Row 1 title", "Power")
    tab.press_in("Row 1 title", "enter")
    expect tab.count(css(".field-error")) == 0
    tab.click("Remove row 3")
    tab.click("Submit for review")
    expect tab.texts(css(".field-error"))
      == ["Row 2: M-101 is new to this permit, so it needs a title."]
    expect tab.is_focused("Row 2 title") and tab.value("Row 2 sheet number") == "M-101"
    expect tab.value("Row 1 title") == "Power" and tab.value("Name of the set") == "Permit set"
    expect record_for(office.cal, number).history.size == 1

    tab.type("Row 2 title", "Ducts")
    tab.click("Submit for review")
    set = record_for(office.cal, number).sets[0]
    expect set.rows.map(it => it.title) == ["Power", "Ducts"]
      and set.submitted.drawing == "plans.pdf"
  })
}

fn typed_rows(tab: BrowserTab) -> List<Text> {
  List.filled_by(tab.count(css(".set-form li")), i => {
    ["sheet number", "revision", "title"].map(it => tab.value("Row {i + 1} {it}")).join("|")
  })
}

// Each row's sheet number, revision, title and description.
fn whole_rows(tab: BrowserTab) -> List<Text> {
  rows = typed_rows(tab)
  List.filled_by(rows.size, i => "{rows[i]}|{tab.value("Row {i + 1} description")}")
}

fn with_ditto_marks(third_description: Str) -> Text {
  "A-101\t1\tFirst floor\tWindows moved\nA-102\t1\tSecond floor\t\"\n"
    + "A-103\t1\tRoof\t{third_description}\nA-104\t1\tSections\tNew stair"
}

test "ditto marks copy nothing and lose no row, so each sheet is revised and its pass flagged"
    with test_tabs {
  play(() => {
    (office, sheets) = (open_office(), numbered(1, 4))
    number = office.issue()
    office.cal.send(submitting_set(number, rows_of(sheets, "0")))
    office.rae.send(Server.sets.approve(number, 1, "Complies."))
    office.inspect(number, :framing, :passed, sheets.map(it => rev(it, "0")), ticked: ["A-103"])

    tab = open_set_form(office, number)
    tab.paste(each(paste_box, "Row 1 sheet number"), with_ditto_marks("\""))
    expect whole_rows(tab) == [
      "A-101|1|First floor|Windows moved",
      "A-102|1|Second floor|\"",
      "A-103|1|Roof|\"",
      "A-104|1|Sections|New stair",
    ]

    tab.click("Submit for review")
    expect tab.texts(css(".field-error")) == ["Row 2: {needs_a_letter}"]
    expect record_for(office.cal, number).history.size == 4

    for at in [2, 3] { tab.type("Row {at} description", "Windows moved") }
    tab.click("Submit for review")
    office.rae.send(Server.sets.approve(number, 2, "Complies."))
    expect record_for(office.cal, number).in_force == sheets.map(it => rev(it, "1"))
    expect office.open_flags(number)
      == ["Framing: Set 2 “Permit set” changed 1 sheet; A-103 went from Rev 0 to Rev 1"]
  })
}

test "an inch mark doesn't close a ditto mark, and a quoted cell can span lines" with test_tabs {
  play(() => {
    office = open_office()
    tab = open_set_form(office, office.issue())
    tab.paste(paste_box, with_ditto_marks("Ridge raised 6\""))
    expect whole_rows(tab)[1..]
      == ["A-102|1|Second floor|\"", "A-103|1|Roof|Ridge raised 6\"", "A-104|1|Sections|New stair"]

    tab.click("Cancel")
    tab.click("Submit a set")
    tab.paste(paste_box, "A-1\t0\tPlan\t\"Two\nlines\"\nA-2\t0\t6\" slab")
    expect whole_rows(tab) == ["A-1|0|Plan|Two\nlines", "A-2|0|6\" slab|"]
  })
}

test "rows that are pasted into a blank row go after those that were typed" with test_tabs {
  play(() => {
    office = open_office()
    tab = open_set_form(office, office.issue())
    tab.type("Row 2 sheet number", "G-1")
    tab.paste("Row 1 sheet number", "A-1\t0\t\"6\"\" slab\"\tWider\t\tagain\n\nA-2")
    expect whole_rows(tab) == ["G-1|||", "A-1|0|6\" slab|Wider again", "A-2|||"]
  })
}

fn titles_of(office: Office, number: Str) -> List<Text> {
  record_for(office.cal, number).sheets.map(it => it.title)
}

test "a line break in a pasted title is a space, in the form and through a revision"
    with test_tabs {
  play(() => {
    office = open_office()
    number = office.issue()
    tab = open_set_form(office, number)
    tab.paste(
      paste_box,
      "A-103\t0\t\"Plan, level 1\n2 of 3\"\nA-104\t0\t\"Second floor\nframing plan\"",
    )
    titles: List<Text> = ["Plan, level 1 2 of 3", "Second floor framing plan"]
    expect [1, 2].map(it => tab.value("Row {it} title")) == titles
    tab.click("Submit for review")
    office.rae.send(Server.sets.approve(number, 1, "Complies."))
    expect titles_of(office, number) == titles

    wait(5s)
    for sheet in ["A-103", "A-104"] {
      tab.click("Revise {sheet}")
      tab.type("Description of the change", "Stair moved.")
      tab.click("Submit for review")
      office.rae.send(Server.sheets.approve(number, rev(sheet, "1"), "Complies."))
    }

    expect titles_of(office, number) == titles
  })
}

test "a title that was saved with a line break keeps it, and is offered with a space"
    with test_tabs {
  play(() => {
    office = open_office()
    number = office.issue()
    saved = "Second floor\nframing plan"
    office.cal.send(submitting_set(number, [row("A-104", "0", saved), row("A-105", "0", "Roof")]))
    office.rae.send(Server.sets.approve(number, 1, "Complies."))
    tab = office.cal.open_tab("/permits/{number}")
    tab.click("Revise A-104")
    expect tab.value("Sheet title") == "Second floor framing plan"
    expect titles_of(office, number)[0] == saved
  })
}

table Gap | text: Str {
  space   | " "
  unix    | "\n"
  windows | "\r\n"
  old_mac | "\r"
}

type Gaps = List<Gap> where 1 <= it.size <= 3

// Every way in which a title gets into a field without being typed there.
type Offer = pasted | revising | resubmitting | resubmitting_its_set

test "however a title gets into a form, it's shown and saved with its words apart" (gaps: Gaps)
    with test_tabs {
  set_time_limit(2m)
  offer = each(Offer.all)
  title = "Plan{gaps.map(it => "{it.text}2").join("")}"
  spaced = "Plan{" 2".repeat(gaps.size)}"
  play(() => {
    office = open_office()
    number = office.issue()
    if offer is not :pasted {
      rows = [row("A-1", "0", title), row("A-2", "0", "Roof")]
      office.cal.send(Server.sets.submit(number, rows, title, "New."))
      decide = if offer is :resubmitting_its_set {
        Server.sets.send_back(number, 1, "Not stamped.")
      } else {
        Server.sets.approve(number, 1, "Complies.")
      }

      office.rae.send(decide)
    }

    if offer is :resubmitting {
      office.rae.send(Server.sheets.rescind(number, rev("A-1", "0"), "Not stamped."))
    }

    tab = office.cal.open_tab("/permits/{number}")
    (button, field) = match offer {
      :pasted => ("Submit a set", "Row 1 title")
      :revising => ("Revise A-1", "Sheet title")
      :resubmitting => ("Resubmit A-1", "Sheet title")
      :resubmitting_its_set => ("Resubmit Set 1", "Row 1 title")
    }

    tab.click(button)
    if offer is :pasted {
      tab.type("Name of the set", "Permit set")
      tab.paste("Row 1 sheet number", "A-1\t0\t\"{title}\"\nA-2\t0\tRoof")
    }

    expect tab.value(field) == spaced
    if offer is :resubmitting_its_set { expect tab.value("Name of the set") == spaced }
    tab.type("Description of the change", "Stair moved.")
    tab.click("Submit for review")
    latest = record_for(office.cal, number).sheets[0].latest
    expect latest.status is :waiting and latest.title == spaced
  })
}

test "no message keeps a row's old number once an earlier row has gone" with test_tabs {
  play(() => {
    office = open_office()
    tab = open_set_form(office, office.issue())
    for _ in 0..2 { tab.click("Add a row") }
    for i, title in ["Plan", "Roof", "", "Stair"] {
      tab.type("Row {i + 1} sheet number", "A-{i + 1}")
      tab.type("Row {i + 1} revision", "0")
      tab.type("Row {i + 1} title", title)
    }

    tab.click("Submit for review")
    why = "A-3 is new to this permit, so it needs a title."
    expect tab.texts(css(".field-error")) == ["Row 3: {why}"]
    if each(true, false) {
      tab.click("Remove row 1")
    } else {
      // Pasting drops the rows that are blank.
      for cell in ["sheet number", "revision", "title"] { tab.type("Row 1 {cell}", "") }
      tab.paste(paste_box, "A-5\t0\tDeck")
      tab.click("Remove row 4")
    }

    expect tab.texts(css(".field-error")).is_empty()
    expect typed_rows(tab) == ["A-2|0|Roof", "A-3|0|", "A-4|0|Stair"]
    tab.click("Submit for review")
    tab.click("Remove row 3")
    expect tab.texts(css(".field-error")) == ["Row 2: {why}"]
  })
}

test "a returned set is resubmitted with its labels and a new file, and keeps its own"
    with test_tabs {
  set_time_limit(2m)
  play(() => {
    office = open_office()
    number = office.issue()
    var rows = rows_of(numbered(0, 30), "0")
    rows[7].description = "Shows the guard."
    office.cal.send(submitting_set(number, rows, "first.pdf"))
    rae = office.rae.open_tab("/permits/{number}")
    rae.click("Return Set 1")
    rae.type("What has to change", "Not stamped.")
    rae.click("Return it")

    cal = office.cal.open_tab("/")
    expect cal.texts(css(".worklist strong")) == ["Set 1 “Permit set” was returned"]
    cal.click("Set 1 “Permit set” was returned, 12 Mill Lane")
    expect cal.count(css(".proposals > li")) == 1
    cal.click("Resubmit Set 1")
    expect cal.value("Name of the set") == "Permit set" and cal.is_visible("30 rows")
    expect cal.value("Description of the change") == ""
    cal.type("Description of the change", "Now stamped.")
    attach(cal, "second.pdf")
    cal.click("Submit for review")
    expect office.cal.send(Server.worklist.mine()).is_empty()

    office.rae.send(Server.sets.approve(number, 2, "Complies."))
    record = record_for(office.cal, number)
    expect record.sets[1].rows.map(it => row(it.sheet, it.label, it.title, it.description else ""))
      == rows
    expect record.in_force == numbered(0, 30).map(sheet => rev(sheet, "0"))
    cal.reload()
    expect cal.count(css(".sheets a[href='/drawings/{number}/4']")) == 30
    expect cal.texts(css(".other-sets > li > :first-child"))[1]
      == "Set 1 “Permit set” Returned Issued for permit. Submitted by cal, Mar 1, 2027 first.pdf Not stamped. Returned by rae, Mar 1, 2027"
    expect cal.attribute("first.pdf", "href") == "/drawings/{number}/2"
    for (entry, file_name) in [(2, "first.pdf"), (4, "second.pdf")] {
      expect office.cal.get("/drawings/{number}/{entry}").contains("%PDF-1.7 {file_name}")
    }
  })
}

test "a withdrawn set can be resubmitted, but without its file, and isn't a chore" with test_tabs {
  play(() => {
    office = open_office()
    number = with_first_set(office)
    office.cal.send(Server.sets.withdraw(number, 1, "Wrong file."))
    expect office.cal.send(Server.worklist.mine()).is_empty()
    expect not office.rae.open_tab("/permits/{number}").is_visible("Resubmit Set 1")
    tab = office.cal.open_tab("/permits/{number}")
    tab.click("Resubmit Set 1")
    tab.type("Description of the change", "Sent again.")
    tab.click("Submit for review")
    expect record_for(office.cal, number).sets.map(it => it.submitted.drawing else "none")
      == ["plans.pdf", "none"]
  })
}
