// Nothing on a past view changes the permit.
import test_tabs { css }
import server/scenarios { wait }
import ./helpers { record_for }
import ./main { play }
import ./samples { larkspur_lane, load_samples, sample_user }

with scenarios

test "Forward to a past view closes a dialog, and Back doesn't reopen it" with test_tabs {
  (name, number, past_link, button) = each(
    ("reviewer", larkspur_lane, ".lane:nth-child(2) .bar:first-child", "Approve S-201 Rev 1"),
    ("reviewer", "DEMO-2027-0003", "", "Approve Set 1"),
    ("dunmore", larkspur_lane, ".lane:nth-child(2) .bar:first-child", "Submit a set"),
  )

  play(() => {
    load_samples()
    person = sample_user(name)
    as_it_was = record_for(person, number)
    tab = person.open_tab("/permits/{number}")

    // Nothing has been in force on the permit with the set, so it has no chart.
    tab.click(if past_link.is_empty() { "Previous change" } else { css(past_link) })
    tab.back()
    tab.click(button)
    expect tab.count(css("dialog")) == 1
    tab.forward()
    expect tab.is_visible("Back to today") and tab.count(css("dialog")) == 0
    tab.back()
    wait(5s)
    expect tab.is_visible(button) and tab.count(css("dialog")) == 0
    expect record_for(person, number) == as_it_was
  })
}
