// The words for each decision, on a revision and on a set.
import test_tabs { css }
import server/scenarios
import ../helpers { open_office, rev, rows_of, submitting, submitting_set }
import ../main { play }
import ../sets
import ../sheets

with scenarios

test "each decision's dialog says what it's about, asks for its reason, and says what was done"
    with test_tabs {
  is_set = each(false, true)
  (verb, heading, label, usual_reason, outcome) = each(
    ("Withdraw", "Withdraw", "Reason", "", "is withdrawn"),
    ("Return", "Return", "What has to change", "", "is returned to the contractor"),
    ("Approve", "Approve", "Reason", "Reviewed for code compliance.", "is now in force"),
    ("Rescind", "Rescind the approval of", "Reason", "", "is no longer in force"),
  )

  (name, full_name) = if is_set {
    ("Set 1", "Set 1 “Permit set”")
  } else {
    ("E-1 Rev 0", "E-1 Rev 0")
  }

  play(() => {
    office = open_office()
    number = office.issue()
    office.cal.send(submitting_set(number, rows_of(["A-1", "S-1"], "0")))
    office.cal.send(submitting(number, "E-1", "0"))
    if verb == "Rescind" {
      office.rae.send(Server.sets.approve(number, 1, "Complies."))
      office.rae.send(Server.sheets.approve(number, rev("E-1", "0"), "Complies."))
    }

    person = if verb == "Withdraw" { copy office.cal } else { copy office.rae }
    tab = person.open_tab("/permits/{number}")
    tab.click("{verb} {name}")
    expect tab.texts(css("dialog h2")) == ["{heading} {full_name}"]
    expect tab.value(label) == usual_reason
    tab.type(label, "Checked.")
    tab.click("{verb} it")
    expect tab.is_visible("{name} {outcome}.")
  })
}
