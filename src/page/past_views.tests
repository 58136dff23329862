// Nothing on a past view changes the permit.
import test_tabs { BrowserTab, css, role }
import server/scenarios { TestClient, day, wait }
import ../helpers { Office, open_office, record_for, rev, rows_of, submitting, submitting_set }
import ../main { play }
import ../samples { larkspur_lane, load_samples, sample_user }
import ../sets

with scenarios

test "Forward to a past view closes a dialog, and Back doesn't reopen it" with test_tabs {
  (name, number, button) = each(
    ("reviewer", larkspur_lane, "Approve S-201 Rev 1"),
    ("reviewer", "DEMO-2027-0003", "Approve Set 1"),
    ("dunmore", larkspur_lane, "Submit a set"),
  )

  play(() => {
    load_samples()
    person = sample_user(name)
    as_it_was = record_for(person, number)
    tab = person.open_tab("/permits/{number}")

    // Nothing has been in force on the permit with the set, so it has no chart.
    if number == larkspur_lane {
      tab.click(css(".lane:nth-child(2) .bar:first-child"))
    } else {
      for it in ["A-101", "Show the permit just after entry 2", "Close"] { tab.click(it) }
    }

    tab.back()
    tab.click(button)
    expect tab.count(css("dialog")) == 1
    tab.forward()
    expect tab.is_visible("Back to today") and tab.count(css("dialog")) == 0
    tab.back()
    wait(5s)
    expect tab.is_visible(button) and tab.count(css("dialog")) == 0
    expect record_for(person, number) == as_it_was
  })
}

test "dialogs stay open again once a past view has been left, by any way" with test_tabs {
  play(() => {
    office = open_office()
    tab = office.tess.open_tab("/permits/{office.issue()}?entry=1")
    tab.click("People")
    tab.click("Invite someone")
    wait(5s)
    expect tab.texts(css("dialog h2")) == ["Invite someone"]

    tab.click("Cancel")
    tab.back()
    tab.click("Back to today")
    tab.click("Amend details")
    wait(5s)
    expect tab.texts(css("dialog h2")) == ["Amend the details"]
  })
}

// A permit with something for every button to act on.
fn busy_permit(office: Office) -> Text {
  number = office.issue([:framing, :plumbing])
  office.put_in_force(number, "A-1", "0")
  office.inspect(number, :framing, :passed, [rev("A-1", "0")])
  office.put_in_force(number, "A-1", "1")
  office.cal.send(submitting(number, "A-2", "0"))
  for trade in ["E", "M", "S"] {
    office.cal.send(submitting_set(number, rows_of(["{trade}-1", "{trade}-2"], "0")))
  }

  office.rae.send(Server.sets.approve(number, 1, "Complies."))
  office.rae.send(Server.sets.send_back(number, 2, "Not stamped."))
  number
}

// Finds them as a keyboard does, so one that's added later is tried too.
fn buttons_in(tab: BrowserTab) -> List<Text> {
  (control, button) =
    (css("main :focus:not(.timeline *)"), css(":is(.close-out, [role=tabpanel]) button:focus"))
  var names = List<Text>()
  tab.focus("Extract")
  while tab.count(control) == 1 {
    if tab.count(button) == 1 { names.push(tab.name_of(button)) }
    tab.press("tab")
  }

  names
}

fn press_button(tab: BrowserTab, name: Str) {
  tab.click(role(:button, name))
  if tab.count(role(:menuitem)) > 0 { tab.click(role(:menuitem, "Footing")) }
}

type PastView = past_entry | past_day | before_its_issue | on_another_part

const unsent = "Typed and never sent."

// Opens each dialog that the screen offers, types in it, and moves to the past and back. Returns
// the verbs that begin their titles.
fn leave_each_dialog(person: TestClient, number: Str, part: Str, past: PastView) -> List<Text> {
  as_it_was = record_for(person, number)
  tab = person.open_tab("/permits/{number}")
  tab.click("History")
  tab.click("Show the permit just after entry 4")
  tab.click(css("[role=tab]", showing: if past is :on_another_part { "History" } else { part }))
  if past is :past_day { tab.type("As it stood on", "2027-03-01") }
  if past is :before_its_issue { tab.type("As it stood on", "2027-02-28") }
  tab.back()
  tab.click(css("[role=tab]", showing: part))

  var verbs = Set<Text>()
  for name in buttons_in(tab) {
    press_button(tab, name)
    if tab.count(css("dialog form")) == 0 {
      tab.press("escape")
      continue
    }

    verbs.add(tab.texts(css("dialog h2"))[0].cut(' ').0)
    tab.type(css("dialog [name=reason]"), unsent)
    tab.forward()
    expect tab.is_visible("Back to today") and tab.count(css("dialog, form")) == 0
    expect not tab.screen().contains(unsent)
    tab.back()
    wait(5s)
    expect tab.count(css("dialog")) == 0

    // If the whole part of the screen went, Stet quotes the words, as after any other Back.
    if past is :before_its_issue | :on_another_part and tab.is_visible("Dismiss") {
      tab.click("Dismiss")
    }

    expect not tab.screen().contains(unsent)

    press_button(tab, name)
    expect tab.value(css("dialog [name=reason]")) != unsent
    tab.click("Cancel")
  }

  expect record_for(person, number) == as_it_was
  verbs.into_list()
}

type Screen = contractors | reviewers | inspectors | technicians | ready_permit | closed_permit

test "every dialog closes as if cancelled, on every kind of past view" with test_tabs {
  set_time_limit(3m)
  (screen, past) = (each(Screen.all), each(PastView.all))
  play(() => {
    office = open_office()
    number = if screen is :ready_permit | :closed_permit {
      office.issue_and_close()
    } else {
      busy_permit(office)
    }

    if screen is :ready_permit { office.reopen(number) }

    wait(day)
    (person, part, verbs) = match screen {
      :contractors => (office.cal, "Drawings", "Resubmit Withdraw Add Submit Revise")
      :reviewers => (office.rae, "Drawings", "Return Approve Rescind")
      :inspectors => (office.ian, "Inspections", "Clear Strike Record")
      :technicians => (office.tess, "Inspections", "Amend Require Waive")
      :ready_permit => (office.tess, "Drawings", "Amend Close")
      :closed_permit => (office.tess, "Drawings", "Reopen")
    }

    expect leave_each_dialog(person, number, part, past).join(" ") == verbs
  })
}
