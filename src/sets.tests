import tasks
import server/scenarios
import ./helpers {
  needs_a_letter, open_office, record_for, refusal, rev, rows_of, submitting, submitting_set,
}
import ./main { play }
import ./people { invited }

with scenarios

// Sheet numbers from A-100 up.
fn numbered(from: Int, count: Int) -> List<Text> {
  List.filled_by(count, i => "A-{100 + from + i}")
}

fn row(sheet: Str, label: Str, title: Str = "", description: Str = "") -> TypedRow {
  TypedRow { sheet, label, title, description }
}

test "a set with a bad row is refused whole, with that row's number and the reason" {
  play(() => {
    office = open_office()
    number = office.issue()
    office.put_in_force(number, "A-101", "0")
    office.cal.send(submitting(number, "S-201", "0"))
    for (bad, why) in [
      (row("A.101", "1"), "This permit already has A-101. Record a revision of that."),
      (row("A.101", "1", "Plan"), "This permit already has A-101. Record a revision of that."),
      (row("A-101", "0"), "A-101 Rev 0 has been approved before. Use a new label."),
      (row("S-201", "1"), "S-201 Rev 0 is still waiting for review. Withdraw it first."),
      (row("e-101", "1", "Power"), "E-101 is already in this set."),
      (row("e-101", "1"), "E-101 is already in this set."),
      (row("E.101", "0", "Power"), "E.101 is too like E-101, which is already in this set."),
      (row("E1-01", "0", "Power"), "E1-01 is too like E-101, which is already in this set."),
      (row("M-101", "0", " "), "M-101 is new to this permit, so it needs a title."),
      (row("M 101", "0", "Ducts"), sheet_number_rule),
      (row("M-101", "", "Ducts"), label_rule),
      (row("M-101", "0", "\u{ad}"), needs_a_letter),
      (row("M-101", "0", "Ducts", "..."), needs_a_letter),
      (row("M-101", "0", "a".repeat(121)), "Keep the title to 120 characters."),
      (row("M-101", "0", "Ducts", "a".repeat(2_001)), "Keep the description to 2,000 characters."),
    ] {
      expect refusal(office.cal, submitting_set(number, [row("E-101", "0", "Power"), bad]))
        == "Row 2: {why}"
    }

    for count in [0, 1, 201] {
      expect refusal(office.cal, submitting_set(number, rows_of(numbered(100, count), "0")))
        == "A set has 2 to 200 rows, and this has {count}."
    }

    rows = rows_of(numbered(100, 200), "0")
    expect refusal(office.cal, Server.sets.submit(number, rows, "...", "New.")) == needs_a_letter
    expect record_for(office.cal, number).history.size == 4
    office.cal.send(submitting_set(number, rows))
    office.rae.send(Server.sets.approve(number, 1, "Complies."))
    expect record_for(office.cal, number).in_force.size == 201
  })
}

test "a set's file has to be a drawing, and its rows tell a stranger nothing" {
  play(() => {
    (office, (dee, _)) = (open_office(), invited("dee"))
    number = office.issue()
    script = Upload<25_000_000> {
      client_file_name: "a.pdf",
      client_content_type: "application/pdf",
      bytes: "<script>".bytes,
    }

    expect refusal(
      office.cal,
      Server.sets.submit(number, rows_of(numbered(0, 2), "0"), "Plans", "New.", script),
    ) == "Choose a PDF or a picture."
    expect refusal(dee, submitting_set(number, [row("A-1", "0"), row("A-2", "0")]))
      == "There's no such permit in your register."
  })
}

test "when an approval, a return and a withdrawal of a set race, exactly one is recorded" {
  play(() => {
    office = open_office()
    number = office.issue()
    office.cal.send(submitting_set(number, rows_of(numbered(0, 2), "0")))
    racers = [
      (copy office.rae, Server.sets.approve(number, 1, "Yes.")),
      (copy office.rae, Server.sets.send_back(number, 1, "No.")),
      (copy office.cal, Server.sets.withdraw(number, 1, "Oops.")),
    ]

    simulate(only: [], () => {
      replies = tasks.map_index(3, i => racers[i].0.post_call(racers[i].1))
      expect replies.count(reply => reply.status() == 200) == 1
      expect replies.count(reply => reply.contains("Set 1 has already been")) == 2
    })
  })
}

test "when a set and one of its sheets race, exactly one is recorded, and whole" {
  play(() => {
    office = open_office()
    number = office.issue()
    racers = [
      submitting_set(number, rows_of(numbered(0, 3), "0")),
      submitting(number, "A-101", "0"),
    ]
    simulate(only: [], () => {
      replies = tasks.map_index(2, i => office.cal.post_call(racers[i]))
      expect replies.count(reply => reply.status() == 200) == 1
      expect record_for(office.cal, number).sheets.size
        == if replies[0].status() == 200 { 3 } else { 1 }
    })
  })
}
