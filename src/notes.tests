import test_tabs { BrowserTab, TabStorageArea, css, role }
import server/scenarios { day, wait }
import ./account { sign_in_by_form, signed_in }
import ./helpers { Office, field_errors, needs_a_letter, open_office, refusal }
import ./main { play }
import ./people { id_of }

with scenarios

test "staff share notes, and a past date shows only those written by then" with test_tabs {
  play(() => {
    office = open_office()
    number = office.issue()
    wait(1s)
    office.ian.send(Server.notes.add(number, "Dog in the yard."))
    wait(day)
    tab = office.tess.open_tab("/permits/{number}")
    tab.click("Staff notes")
    tab.type("New note", "Call before visiting.")
    tab.click("Add note")
    expect tab.texts(css(".notes .reason")) == [
      "tess, technician · Mar 2, 2027 at 4:00 AM Call before visiting.",
      "ian, inspector · Mar 1, 2027 at 4:00 AM Dog in the yard.",
    ]

    tab.type("As it stood on", "2027-03-01")
    expect tab.count(css(".notes li")) == 1 and not tab.is_visible("Add note")

    tab.visit("/permits/{number}?part=notes&entry=1")
    expect tab.is_visible("There are no staff notes.")
  })
}

test "a note from the town's late evening belongs to that day, though it's the next in UTC"
    with test_tabs {
  play(() => {
    office = open_office()
    number = office.issue()
    wait(19h + 30m)
    office.ian.send(Server.notes.add(number, "Dog in the yard."))
    wait(day)
    tab = office.tess.open_tab("/permits/{number}?part=notes&day=2027-03-01")
    expect tab.texts(css(".notes .reason"))
      == ["ian, inspector · Mar 1, 2027 at 11:30 PM Dog in the yard."]
  })
}

test "a contractor can't read or write notes, even on their own permit" with test_tabs {
  play(() => {
    office = open_office()
    number = office.issue()
    office.ian.send(Server.notes.add(number, "Dog in the yard."))
    tab = office.cal.open_tab("/permits/{number}?part=notes")
    expect tab.texts(css("[role=tab]")) == ["Drawings", "Inspections", "History"]
    expect not tab.screen().contains("Dog")

    expect refusal(office.cal, Server.notes.list(number)) == "Notes are only for staff."
    expect refusal(office.cal, Server.notes.add(number, "Hello.")) == "Notes are only for staff."
    expect refusal(office.ian, Server.notes.add("BP-2027-0099", "Hello.")) is not none
  })
}

test "someone who stops being staff loses the notes, even their own" {
  play(() => {
    (office, admin) = (open_office(), signed_in("admin"))
    number = office.reopen_for_staff(:inspector)
    office.cal.send(Server.notes.add(number, "Dog in the yard."))
    expect office.cal.send(Server.notes.list(number)).size == 1
    admin.send(Server.people.set_role(office.cal_id, :contractor))
    expect refusal(office.cal, Server.notes.list(number)) == "Notes are only for staff."
  })
}

test "an invisible note is refused beside its box" with test_tabs {
  play(() => {
    office = open_office()
    number = office.issue()
    tab = office.tess.open_tab("/permits/{number}?part=notes")
    tab.type("New note", "\u{ad}")
    tab.click("Add note")
    expect field_errors(tab) == [needs_a_letter]
    expect office.tess.send(Server.notes.list(number)).is_empty()
  })
}

// ## Unsent notes

const unsent = "Consider a stop-work order."

test "an unsent note waits under Staff notes, and isn't on the history or the extract"
    with test_tabs {
  play(() => {
    office = open_office()
    number = office.issue()
    tab = office.tess.open_tab("/permits/{number}")
    tab.click("Staff notes")
    tab.type("New note", unsent)
    tab.click("History")
    expect not tab.screen().contains(unsent)
    tab.click("Staff notes")
    expect tab.value("New note") == unsent

    tab.click("Extract")
    expect not tab.screen().contains(unsent)
    wait(1m)
    expect not tab.screen().contains(unsent)
    expect office.tess.send(Server.notes.list(number)).is_empty()
  })
}

table Part    | title: Str {
  drawings    | "Drawings"
  inspections | "Inspections"
  history     | "History"
  notes       | "Staff notes"
}

// What can happen to a note before it's saved, on the first of two permits.
type Move =
  | write
  | choose(Part)
  | past_day
  | past_entry
  | today
  | colleague_writes
  | fail_to_send(is_waited_for: Bool)
  | extract
  | open_this_permit
  | open_other_permit
  | back
  | back_and_forward
  | reload
  | lose_session
  | lose_role

type Moves = List<Move> where it.size <= 10

const first_permit = "BP-2027-0001"

// A move that the screen doesn't offer is skipped.
fn make_move(office: Office, tab: BrowserTab, move: Move) {
  match move {
    :write => if has_box(tab) {
      tab.type("New note", " {unsent}\n\nWritten  at {Clock.now()}. ")
    }
    :choose(part) => click_each(tab, [part.title])
    :past_day => if tab.is_visible("As it stood on") { tab.type("As it stood on", "2027-03-01") }
    :past_entry => click_each(tab, ["History", "Show the permit just after entry 1"])
    :today => click_each(tab, ["Back to today"])
    :colleague_writes => office.ian.send(Server.notes.add(first_permit, "Dog in the yard."))
    :fail_to_send(is_waited_for) => if has_box(tab) and not tab.value("New note").is_empty() {
      tab.set_network(:offline)
      click_each(tab, ["Add note"])
      if not is_waited_for { click_each(tab, ["History"]) }
      wait(1m)
      tab.set_network(:ok)
    }
    :extract => click_each(tab, ["Extract"])
    :open_this_permit => click_each(tab, ["Register", first_permit])
    :open_other_permit => click_each(tab, ["Register", "BP-2027-0002", "Staff notes"])
    :back => if tab.address() != "/" { tab.back() }
    :back_and_forward => if tab.address() != "/" {
      tab.back()
      tab.forward()
    }
    :reload => tab.reload()
    :lose_session => {
      admin = signed_in("admin")
      for is_disabled in [true, false] {
        admin.send(Server.people.set_disabled(id_of(admin, "tess"), is_disabled))
      }
    }
    :lose_role => {
      admin = signed_in("admin")
      admin.send(Server.people.set_role(id_of(admin, "tess"), :contractor))
    }
  }

  wait(5s)
}

fn click_each(tab: BrowserTab, names: [Str]) {
  for name in names {
    controls = [role(:tab, name), role(:link, name), role(:button, name)]
    if controls.first_where(it => tab.count(it) > 0) is some(control) { tab.click(control) }
  }
}

fn has_box(tab: BrowserTab) -> Bool {
  tab.address().starts_with("/permits/{first_permit}") and tab.is_visible("New note")
}

fn play_moves(moves: [Move]) {
  office = open_office()
  _ = (office.issue(), office.issue())
  wait(day)
  tab = office.tess.open_tab("/")
  var is_kept = false
  for move in [Move.open_this_permit, :choose(:notes), :write] + moves + [Move.choose(:notes)] {
    if move is :write and has_box(tab) { is_kept = true }
    make_move(office, tab, move)
    if move is :open_this_permit | :open_other_permit | :extract | :back | :back_and_forward
        | :reload {
      is_kept = false
    }

    is_in_box = has_box(tab) and tab.value("New note").contains(unsent)
    expect tab.screen().split_text(unsent).list().size - 1 == if is_in_box { 1 } else { 0 }
    if is_kept and has_box(tab) { expect is_in_box }
    for area in TabStorageArea.all {
      for key in tab.stored_keys(area) {
        expect not (tab.stored(area, key) else "").contains(unsent)
      }
    }
  }
}

test "whatever its writer does, an unsent note is only in its own permit's box" (moves: Moves)
    with test_tabs {
  set_time_limit(2m)
  play(() => play_moves(moves))
}

// These are the ways in which Stet might quote a field's text, and few drawn runs reach them.
test "an unsent note isn't quoted after a past date, a failed save, a return or a demotion"
    with test_tabs {
  moves: List<Move> = each(
    [Move.past_day, :today],
    [Move.fail_to_send(true), :choose(:history), :extract],
    [Move.fail_to_send(false), :extract],
    [Move.fail_to_send(true), :open_other_permit, :back, :back],
    [Move.open_other_permit, :open_this_permit],
    [Move.extract, :open_this_permit, :choose(:notes), :write, :back, :back, :back],
    [
      Move.fail_to_send(true), :extract, :open_this_permit, :choose(:notes), :write, :back, :back,
      :back,
    ],
    [Move.fail_to_send(true), :write, :choose(:history), :extract, :back],
    [Move.fail_to_send(true), :write, :fail_to_send(false), :choose(:notes), :write, :extract],
    [Move.lose_role],
  )

  play(() => play_moves(moves))
}

test "a note that couldn't be sent is reported, and is sent from its box later" with test_tabs {
  play(() => {
    office = open_office()
    tab = office.tess.open_tab("/permits/{office.issue()}?part=notes")
    tab.type("New note", unsent)
    make_move(office, tab, :fail_to_send(false))
    expect tab.screen().contains("The server can't be reached.")

    click_each(tab, ["Staff notes", "Add note"])
    expect tab.value("New note") == ""
    expect office.tess.send(Server.notes.list(first_permit)).map(it => it.text) == [unsent]
  })
}

test "an unsent note is gone for whoever signs in next" with test_tabs {
  play(() => {
    office = open_office()
    address = "/permits/{office.issue()}?part=notes"
    tab = office.tess.open_tab(address)
    tab.type("New note", unsent)
    tab.click("Sign out")
    sign_in_by_form(tab, "rae", "a-password")
    click_each(tab, [first_permit, "Staff notes"])
    expect tab.value("New note") == "" and not tab.screen().contains(unsent)
  })
}
