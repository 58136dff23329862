import tasks
import test_tabs { css }
import server/scenarios { anonymous, checkpoint, day, kill, start, wait }
import ./account { mailed_code, signed_in }
import ./helpers {
  field_errors, needs_a_letter, open_office, porch_for, record_for, refusal, rev, submitting,
  submitting_file,
}
import ./main { play }
import ./people { id_of, invited }
import ./reset
import ./worklist

with scenarios

test "only a reviewer decides on a revision, and only its contractor records or withdraws one" {
  play(() => {
    (office, (dee, _), admin) = (open_office(), invited("dee"), signed_in("admin"))
    (number, first) = (office.issue(), rev("A-101", "0"))
    office.cal.send(submitting(number, "A-101", "0"))
    for caller in [copy office.cal, copy office.tess, copy office.ian, copy admin] {
      for deciding in [
        Server.sheets.approve(number, first, "Yes."),
        Server.sheets.send_back(number, first, "No."),
        Server.sheets.rescind(number, first, "No."),
      ] {
        expect refusal(caller, deciding) == "Only a reviewer can do that."
      }
    }

    for call in [submitting(number, "A-102", "0"), Server.sheets.withdraw(number, first, "No.")] {
      expect refusal(office.rae, call) == "Only the permit's contractor can do that."
      expect refusal(dee, call) == "There's no such permit in your register."
    }
  })
}

test "a contractor who becomes a reviewer can't approve their own drawings" {
  play(() => {
    office = open_office()
    number = office.issue()
    office.pass_framing(number)
    office.cal.send(submitting(number, "A-101", "1"))
    office.close(number)
    signed_in("admin").send(Server.people.set_role(office.cal_id, :reviewer))
    office.reopen(number)
    expect refusal(office.cal, Server.sheets.approve(number, rev("A-101", "1"), "Mine."))
      == "You're this permit's contractor, so a colleague has to do that."
  })
}

test "nobody decides on a revision that they submitted, whoever holds the permit now"
    with test_tabs {
  play(() => {
    (office, (dee, dee_id)) = (open_office(), invited("dee"))
    number = office.issue()
    office.put_in_force(number, "A-1", "0")
    office.cal.send(submitting(number, "S-1", "0"))
    office.pass_on(number, dee_id)
    for (sheet, label) in [("E-1", "0"), ("A-1", "1")] {
      dee.send(submitting(number, sheet, label))
    }

    signed_in("admin").send(Server.people.set_role(office.cal_id, :reviewer))
    for deciding in [
      Server.sheets.approve(number, rev("S-1", "0"), "Mine."),
      Server.sheets.send_back(number, rev("S-1", "0"), "Mine."),
      Server.sheets.rescind(number, rev("A-1", "0"), "Mine."),
    ] {
      expect refusal(office.cal, deciding)
        == "You submitted that revision, so a colleague has to decide on it."
    }

    expect office.cal.send(Server.worklist.mine()).map(it => it.text) == ["Review 2 revisions"]
    expect office.rae.send(Server.worklist.mine()).map(it => it.text) == ["Review 3 revisions"]
    (cal, rae) =
      (office.cal.open_tab("/permits/{number}"), office.rae.open_tab("/permits/{number}"))
    for button in ["Approve S-1 Rev 0", "Return S-1 Rev 0", "Rescind A-1 Rev 0"] {
      expect rae.is_visible(button) and not cal.is_visible(button)
    }

    for name in ["E-1 Rev 0", "A-1 Rev 1"] {
      cal.click("Approve {name}")
      cal.click("Approve it")
    }

    expect cal.is_visible("Rescind E-1 Rev 0") and cal.is_visible("Rescind A-1 Rev 1")
    expect office.cal.send(Server.worklist.mine()).is_empty()
    office.rae.send(Server.sheets.approve(number, rev("S-1", "0"), "Complies."))
    expect record_for(dee, number).in_force == [rev("A-1", "1"), rev("E-1", "0"), rev("S-1", "0")]
  })
}

test "a reviewer can decide on a namesake's revision, and on another permit's of the same name" {
  play(() => {
    (office, (_, dee_id), admin) = (open_office(), invited("dee"), signed_in("admin"))
    first = office.issue()
    office.cal.send(submitting(first, "A-1", "0"))
    office.pass_on(first, dee_id)
    admin.send(Server.people.set_role(office.cal_id, :reviewer))

    since = checkpoint()
    admin.send(Server.people.invite("cal", "namesake@example.com", :contractor))
    anonymous().send(Server.reset.set_password(mailed_code("namesake", since), "a-password"))
    second = office.issue_with(porch_for(id_of(admin, "namesake")))
    signed_in("namesake").send(submitting(second, "A-1", "0"))
    expect refusal(office.cal, Server.sheets.approve(second, rev("A-1", "0"), "Complies.")) is none
  })
}

test "a sheet has one revision waiting, and only uses a label again if it was never approved" {
  play(() => {
    office = open_office()
    number = office.issue()
    office.cal.send(submitting(number, "a-101", "b"))
    expect refusal(office.cal, submitting(number, "A-101", "C"))
      == "A-101 Rev B is still waiting for review. Withdraw it first."

    office.cal.send(Server.sheets.withdraw(number, rev("A-101", "B"), "Wrong file."))
    office.cal.send(submitting(number, "A-101", "B"))
    expect refusal(office.cal, submitting(number, "A-101", "B"))
      == "A-101 Rev B is still waiting for review. Withdraw it first."

    office.rae.send(Server.sheets.send_back(number, rev("A-101", "B"), "Not stamped.", 4))
    office.cal.send(submitting(number, "A-101", "B"))
    office.rae.send(Server.sheets.approve(number, rev("A-101", "B"), "Complies.", 6))
    used = "A-101 Rev B has been approved before. Use a new label."
    expect refusal(office.cal, submitting(number, "A-101", "B")) == used
    office.rae.send(Server.sheets.rescind(number, rev("A-101", "B"), "Wrong site."))
    expect refusal(office.cal, submitting(number, "A-101", "B")) == used
    expect record_for(office.cal, number).history.map(it => it.corrected_in else 0)
      == [0, 0, 0, 0, 0, 0, 8, 0]

    expect refusal(office.cal, submitting(number, "A101", "C"))
      == "This permit already has A-101. Record a revision of that."
    expect refusal(office.cal, submitting(number, "A-101", "C")) is none
  })
}

const replaced = "A-101 Rev 1 has been submitted again since you saw it. Look at the new one."

test "a decision or a withdrawal is refused if its submission has been replaced" {
  play(() => {
    office = open_office()
    (number, id) = (office.issue(), rev("A-101", "1"))
    office.cal.send(submitting(number, "A-101", "1"))
    office.rae.send(Server.sheets.send_back(number, id, "Not stamped.", 2))
    office.cal.send(submitting(number, "A-101", "1"))
    for seen in [some(2), none] {
      expect refusal(office.rae, Server.sheets.approve(number, id, "Yes.", seen)) == replaced
      expect refusal(office.rae, Server.sheets.send_back(number, id, "No.", seen)) == replaced
      expect refusal(office.cal, Server.sheets.withdraw(number, id, "No.", seen)) == replaced
    }

    expect refusal(office.cal, Server.sheets.withdraw(number, id, "No.", 4)) is none
  })
}

test "an open approval doesn't reach a new file under the same label" with test_tabs {
  play(() => {
    office = open_office()
    number = office.issue()
    office.cal.send(submitting_file(number, "A-101", "1", "%PDF-1.7 first", "first.pdf"))
    rae = office.rae.open_tab("/permits/{number}")
    rae.click("Approve A-101 Rev 1")
    office.cal.send(Server.sheets.withdraw(number, rev("A-101", "1"), "Wrong file.", 2))
    office.cal.send(submitting_file(number, "A-101", "1", "%PDF-1.7 second", "second.pdf"))
    wait(5s)
    rae.click("Approve it")
    expect rae.is_visible(replaced)
    expect record_for(office.rae, number).sheets[0].latest.status is :waiting

    rae.click("Cancel")
    rae.click("Approve A-101 Rev 1")
    rae.click("Approve it")
    office.put_in_force(number, "A-101", "2")
    office.rae.send(Server.sheets.rescind(number, rev("A-101", "2"), "Not stamped."))
    rae.reload()
    expect rae.texts(css(".sheets .revision-tag, .sheets .drawing-link")) == ["Rev 1", "second.pdf"]
    address = rae.attribute("second.pdf", "href") else panic("it's a link")
    expect office.rae.get(address).contains("%PDF-1.7 second")

    rae.click("A-101")
    expect rae.texts(css(".drawer .summary, .drawer .drawing-link")).reversed()[..6] == [
      "first.pdf", "A-101 Rev 1 submitted", "A-101 Rev 1 withdrawn",
      "second.pdf", "A-101 Rev 1 submitted", "A-101 Rev 1 approved",
    ]
  })
}

test "a reviewer can decide on someone else's submission of a label that they once used"
    with test_tabs {
  play(() => {
    (office, (dee, dee_id)) = (open_office(), invited("dee"))
    number = office.issue()
    office.cal.send(submitting(number, "A-1", "0"))
    office.cal.send(Server.sheets.withdraw(number, rev("A-1", "0"), "Leaving the job."))
    office.pass_on(number, dee_id)
    dee.send(submitting(number, "A-1", "0"))
    signed_in("admin").send(Server.people.set_role(office.cal_id, :reviewer))
    cal = office.cal.open_tab("/")
    cal.click("Review A-1 Rev 0, 12 Mill Lane")
    cal.click("Approve A-1 Rev 0")
    cal.click("Approve it")
    expect cal.is_visible("Rescind A-1 Rev 0")
    expect record_for(dee, number).sheets[0].in_force?.submitted.name == "dee"
  })
}

test "a new sheet can't differ from another by hyphens alone" {
  (known, slip) = each(("A101", "A-101"), ("A-101", "A1-01"))
  play(() => {
    office = open_office()
    number = office.issue()
    office.put_in_force(number, known, "0")
    expect refusal(office.cal, submitting(number, slip, "0"))
      == "This permit already has {known}. Record a revision of that."
  })
}

test "a new sheet can't read the same as one that its permit has" {
  play(() => {
    office = open_office()
    number = office.issue()
    office.put_in_force(number, "A-101", "0")
    for slip in ["A.101", "a-0101", "A101"] {
      expect refusal(office.cal, submitting(number, slip, "1"))
        == "This permit already has A-101. Record a revision of that."
    }

    expect record_for(office.cal, number).history.size == 3
    for other in ["A-101A", "A-101.1", "A-110"] { office.cal.send(submitting(number, other, "0")) }
    office.cal.send(submitting(office.issue(), "A.101", "0"))
  })
}

test "a dot separates two runs of digits, and each counts by its value" {
  play(() => {
    office = open_office()
    number = office.issue()
    for sheet in ["A1.11", "A11.1", "A1.1", "A1.10", "A111"] {
      office.cal.send(submitting(number, sheet, "0"))
    }

    for (slip, known) in [("A1-11", "A1.11"), ("A1.01", "A1.1")] {
      expect refusal(office.cal, submitting(number, slip, "0"))
        == "This permit already has {known}. Record a revision of that."
    }
  })
}

test "when two spellings of a new sheet race, exactly one is recorded" {
  play(() => {
    office = open_office()
    number = office.issue()
    racers = [submitting(number, "A-101", "0"), submitting(number, "A.101", "0")]
    simulate(only: [], () => {
      replies = tasks.map_index(2, i => office.cal.post_call(racers[i]))
      expect replies.count(reply => reply.status() == 200) == 1
      expect replies.count(reply => reply.contains("This permit already has A")) == 1
    })
  })
}

test "when an approval, a return and a withdrawal race, exactly one is recorded" {
  play(() => {
    office = open_office()
    (number, first) = (office.issue(), rev("A-101", "0"))
    office.cal.send(submitting(number, "A-101", "0"))
    racers = [
      (copy office.rae, Server.sheets.approve(number, first, "Yes.")),
      (copy office.rae, Server.sheets.send_back(number, first, "No.")),
      (copy office.cal, Server.sheets.withdraw(number, first, "Oops.")),
    ]

    simulate(only: [], () => {
      replies = tasks.map_index(3, i => racers[i].0.post_call(racers[i].1))
      expect replies.count(reply => reply.status() == 200) == 1
      expect replies.count(reply => reply.contains("A-101 Rev 0 has already been")) == 2
    })
  })
}

test "only the revision in force can be rescinded, and the one before it then returns" {
  play(() => {
    office = open_office()
    number = office.issue()
    for label in ["0", "1"] { office.put_in_force(number, "A-101", label) }
    rescinding_first = Server.sheets.rescind(number, rev("A-101", "0"), "Wrong set.")
    expect refusal(office.rae, rescinding_first) == "A-101 Rev 0 isn't in force now."

    office.rae.send(Server.sheets.rescind(number, rev("A-101", "1"), "Not stamped."))
    expect refusal(office.rae, rescinding_first) is none
  })
}

test "an approval's reason needs a letter or a digit, in any script" {
  play(() => {
    office = open_office()
    number = office.issue()
    for index, reason in ["7", "é", "改", "re\u{ad}vised"] {
      office.cal.send(submitting(number, "A-101", "{index}"))
      revision = rev("A-101", "{index}")
      for unreadable in ["\u{ad}", "\u{0}", "\u{200e}", "..."] {
        expect refusal(office.rae, Server.sheets.approve(number, revision, unreadable))
          == needs_a_letter
      }

      expect record_for(office.rae, number).sheets[0].latest.status is :waiting
      office.rae.send(Server.sheets.approve(number, revision, reason))
      expect record_for(office.rae, number).history.last()?.stamp.reason == reason
    }
  })
}

// ## Through the page

test "an invisible title or reason is refused beside its field" with test_tabs {
  play(() => {
    office = open_office()
    address = "/permits/{office.issue()}"
    cal = office.cal.open_tab(address)
    cal.click("Add a sheet")
    cal.type("Sheet number", "A-101")
    for label in ["Sheet title", "Description of the change"] { cal.type(label, "\u{ad}") }
    for label in ["Sheet title", "Description of the change"] {
      cal.click("Submit for review")
      expect field_errors(cal) == ["{label} {needs_a_letter}"]
      cal.type(label, "Floor plan")
    }

    cal.click("Submit for review")
    rae = office.rae.open_tab(address)
    rae.click("Approve A-101 Rev 0")
    rae.type("Reason", "\u{ad}")
    rae.click("Approve it")
    expect field_errors(rae) == ["Reason {needs_a_letter}"]
  })
}

test "a contractor adds a sheet, has it returned, resubmits it and sees it approved"
    with test_tabs {
  play(() => {
    office = open_office()
    address = "/permits/{office.issue()}"
    (cal, rae) = (office.cal.open_tab(address), office.rae.open_tab(address))
    cal.click("Add a sheet")
    cal.type("Sheet number", "A 101")
    cal.type("Sheet title", "Floor plan")
    cal.click("Submit for review")
    expect cal.has_text(css("dialog"), "Enter a number such as A-101")
    cal.type("Sheet number", "a-101")
    cal.click("Submit for review")

    wait(5s)
    rae.click("Return A-101 Rev 0")
    rae.type("What has to change", "Show the guard's height.")
    rae.click("Return it")

    wait(5s)
    expect cal.has_text(css(".proposals"), "Show the guard's height.")
    cal.click("Resubmit A-101")
    expect cal.value("Revision, as printed") == "1" and cal.value("Sheet title") == "Floor plan"
    cal.type("Description of the change", "Guard shown at 36 in.")
    cal.click("Submit for review")

    wait(5s)
    expect not cal.is_visible("Approve A-101 Rev 1")
    rae.click("Approve A-101 Rev 1")
    rae.click("Approve it")
    wait(5s)
    expect cal.texts(css(".sheets .revision-tag")) == ["Rev 1"]
      and cal.count(css(".proposals")) == 0
  })
}

test "a reviewer is warned of flags, and is told if the revision was withdrawn meanwhile"
    with test_tabs {
  play(() => {
    office = open_office()
    number = office.issue()
    office.pass_framing(number)
    office.cal.send(submitting(number, "A-101", "1"))
    rae = office.rae.open_tab("/permits/{number}")
    rae.click("Approve A-101 Rev 1")
    expect rae.is_visible("This will flag 1 passed inspection: Framing.")

    cal = office.cal.open_tab("/permits/{number}")
    cal.click("Withdraw A-101 Rev 1")
    cal.type("Reason", "Wrong drawing.")
    cal.click("Withdraw it")
    office.cal.send(submitting(number, "A-101", "2"))
    wait(5s)
    rae.click("Approve it")
    expect rae.is_visible("A-101 Rev 1 has already been withdrawn.")
    expect rae.texts(css(".sheets .revision-tag")) == ["Rev 0"]
  })
}

test "a rescinding is recorded once, whatever the network does" with test_tabs {
  play(() => {
    office = open_office()
    number = office.issue()
    for label in ["0", "1"] { office.put_in_force(number, "A-101", label) }
    tab = office.rae.open_tab("/permits/{number}")
    tab.click("Rescind A-101 Rev 1")
    tab.type("Reason", "Not stamped.")
    tab.set_network(each(:lost_request(1), :lost_reply(1), :repeat(5s)))
    tab.click("Rescind it")
    wait(45s)
    expect tab.texts(css(".sheets .revision-tag")) == ["Rev 0"] and tab.count(css("dialog")) == 0
    expect record_for(office.rae, number).history.size == 6
  })
}

test "the past has no buttons" with test_tabs {
  play(() => {
    office = open_office()
    number = office.issue()
    office.cal.send(submitting(number, "A-101", "0"))
    tab = office.rae.open_tab("/permits/{number}?entry=2")
    expect tab.is_visible("Waiting for review") and not tab.is_visible("Approve A-101 Rev 0")
  })
}

test "an approval is saved whole and once, even if the server crashes or its disk fails" {
  play(() => {
    office = open_office()
    number = office.issue()
    office.pass_framing(number)
    office.cal.send(submitting(number, "A-101", "1"))

    same_call = office.rae.with_header("idempotency-key", "approval")
    approving = Server.sheets.approve(number, rev("A-101", "1"), "Complies.")
    _ = simulate(() => same_call.post_call(approving))
    same_call.send(approving)
    lines = record_for(office.rae, number).history
    expect lines.size == 6
    expect lines[5].effects == ["Supersedes Rev 0.", "Flags the Framing pass in entry 4."]
  })
}

// ## Files

test "a revision's file is kept after it's superseded, for those who may see the permit"
    with test_tabs {
  play(() => {
    (office, (dee, _)) = (open_office(), invited("dee"))
    number = office.issue()
    tab = office.cal.open_tab("/permits/{number}")
    tab.click("Add a sheet")
    tab.type("Sheet number", "A-101")
    tab.type("Sheet title", "Floor plan")
    tab.add_file("plan.pdf", "application/pdf", "%PDF-1.7 first")
    tab.type(css("[name=drawing]"), "plan.pdf")
    tab.click("Submit for review")
    address = tab.attribute("plan.pdf", "href") else panic("it's a link")

    office.rae.send(Server.sheets.approve(number, rev("A-101", "0"), "Complies."))
    office.cal.send(submitting_file(number, "A-101", "1", "%PDF-1.7 second"))
    office.rae.send(Server.sheets.approve(number, rev("A-101", "1"), "Complies."))
    tab.reload()
    expect tab.attribute("A-101.pdf", "href") == "/drawings/{number}/4"

    kill()
    start([])
    wait(day * 7)  // A file only stays on disk for as long as a row has it.
    expect office.ian.get(address).contains("%PDF-1.7 first")
    expect office.ian.get("/drawings/{number}/4").contains("%PDF-1.7 second")
    expect dee.get(address).status() == 404 and anonymous().get(address).status() == 401
  })
}

test "a file that isn't a drawing is refused, with its revision" {
  play(() => {
    office = open_office()
    number = office.issue()
    expect refusal(office.cal, submitting_file(number, "A-101", "0", "<script></script>"))
      == "Choose a PDF or a picture."
    expect record_for(office.cal, number).sheets.is_empty()
  })
}

test "a drawing may be a picture" {
  play(() => {
    office = open_office()
    number = office.issue()
    png_start: List<u8> = [0x89, 'P', 'N', 'G', 13, 10, 26, 10, 0, 0, 0, 13, 'I', 'H', 'D', 'R']
    office.cal.send(submitting_file(number, "A-101", "0", png_start))
    expect office.rae.get("/drawings/{number}/2").header("content-type") == "image/png"
  })
}

test "a script that begins as a PDF does is downloaded as a PDF, and not as a program" {
  play(() => {
    office = open_office()
    number = office.issue()
    script = "%PDF-1.7\r\ncalc.exe\r\n"
    office.cal.send(submitting_file(number, "A-101", "0", script, file_name: "plan.pdf.bat"))
    expect office.rae.get("/drawings/{number}/2").header("content-disposition")
      == "attachment; filename=\"plan.pdf.bat.pdf\"; filename*=UTF-8''plan.pdf.bat.pdf"
  })
}

table Format | start: [u8]                   | ending: Str {
  pdf        | "%PDF-1.7"                    | ".pdf"
  gif        | "GIF89a, and then the pixels" | ".gif"
}

table NamePart | text: Str {
  word         | "plan"
  pdf          | ".pdf"
  capitals     | ".PDF"
  gif          | ".gif"
  program      | ".bat"
  web_page     | ".html"
  dot          | "."
  space        | " "
  folder       | "../"
  backwards    | "\u{202e}"
}

// A name is cut off at 255 bytes when it's saved, which this many two-byte letters run past.
type Padding = Int where 0 <= it <= 130
type Naming = (Format, Padding, List<NamePart>)
type Namings = List<Naming> where it.size <= 12

// The name is what decides which program opens a download. Browsers go by the header's last one.
test "whatever a drawing was called, it's sent under a name that says what it is" (
  namings: Namings,
) {
  set_time_limit(2m)
  play(() => {
    office = open_office()
    number = office.issue()
    for i, (format, padding, parts) in namings {
      file_name = "a{"é".repeat(padding)}{parts.map(it => Text(it.text)).join("")}"
      office.cal.send(submitting_file(number, "A-{i}", "0", format.start, file_name: file_name))
      reply = office.rae.get("/drawings/{number}/{i + 2}")
      disposition = reply.header("content-disposition")
      expect reply.contains(format.start.utf8_lossy())
      expect disposition.lower_ascii().ends_with(format.ending)
    }
  })
}
