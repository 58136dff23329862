import tasks
import server/scenarios
import ./account { signed_in }
import ./helpers { open_office, refusal, rev, submitting }
import ./main { play }
import ./people { invited }

with scenarios

test "only a reviewer decides on a revision, and only its contractor records or withdraws one" {
  play(() => {
    (office, (dee, _), admin) = (open_office(), invited("dee"), signed_in("admin"))
    (number, first) = (office.issue(), rev("A-101", "0"))
    office.cal.send(submitting(number, "A-101", "0"))
    for caller in [copy office.cal, copy office.tess, copy office.ian, copy admin] {
      for deciding in [
        Server.sheets.approve(number, first, "Yes."),
        Server.sheets.send_back(number, first, "No."),
        Server.sheets.rescind(number, first, "No."),
      ] {
        expect refusal(caller, deciding) == "Only a reviewer can do that."
      }
    }

    for call in [submitting(number, "A-102", "0"), Server.sheets.withdraw(number, first, "No.")] {
      expect refusal(office.rae, call) == "Only the permit's contractor can do that."
      expect refusal(dee, call) == "There's no such permit in your register."
    }
  })
}

test "a contractor who becomes a reviewer can't approve their own drawings" {
  play(() => {
    office = open_office()
    number = office.issue()
    office.cal.send(submitting(number, "A-101", "0"))
    signed_in("admin").send(Server.people.set_role(office.cal_id, :reviewer))
    expect refusal(office.cal, Server.sheets.approve(number, rev("A-101", "0"), "Mine."))
      == "You're this permit's contractor, so a colleague has to do that."
  })
}

test "a sheet has one revision waiting, and never uses a label twice" {
  play(() => {
    office = open_office()
    number = office.issue()
    office.cal.send(submitting(number, "a-101", "b"))
    expect refusal(office.cal, submitting(number, "A-101", "C"))
      == "A-101 Rev B is still waiting for review. Withdraw it first."

    office.cal.send(Server.sheets.withdraw(number, rev("A-101", "B"), "Wrong file."))
    expect refusal(office.cal, submitting(number, "A-101", "B"))
      == "A-101 Rev B is already in the register. Use a new label."
    expect refusal(office.cal, submitting(number, "A101", "C"))
      == "This permit already has A-101. Record a revision of that."
    expect refusal(office.cal, submitting(number, "A-101", "C")) is none
  })
}

test "when an approval, a return and a withdrawal race, exactly one is recorded" {
  play(() => {
    simulate(only: [], () => {
      office = open_office()
      (number, first) = (office.issue(), rev("A-101", "0"))
      office.cal.send(submitting(number, "A-101", "0"))
      racers = [
        (copy office.rae, Server.sheets.approve(number, first, "Yes.")),
        (copy office.rae, Server.sheets.send_back(number, first, "No.")),
        (copy office.cal, Server.sheets.withdraw(number, first, "Oops.")),
      ]

      replies = tasks.map_index(3, i => racers[i].0.post_call(racers[i].1))
      expect replies.count(reply => reply.status() == 200) == 1
      expect replies.count(reply => reply.contains("A-101 Rev 0 has already been")) == 2
    })
  })
}

test "only the revision in force can be rescinded, and the one before it then returns" {
  play(() => {
    office = open_office()
    number = office.issue()
    for label in ["0", "1"] { office.put_in_force(number, "A-101", label) }
    rescinding_first = Server.sheets.rescind(number, rev("A-101", "0"), "Wrong set.")
    expect refusal(office.rae, rescinding_first) == "A-101 Rev 0 isn't in force now."

    office.rae.send(Server.sheets.rescind(number, rev("A-101", "1"), "Not stamped."))
    expect refusal(office.rae, rescinding_first) is none
  })
}
