import test_tabs { css }
import server/scenarios { TestClient, anonymous, as_user }
import ./account { signed_in }
import ./helpers { open_office, porch_for, record_for, refusal }
import ./main { play }

with scenarios

pub const larkspur_lane = "DEMO-2026-0003"

pub fn load_samples() { signed_in("admin").send(Server.samples.load("a-password")) }

// `name` is the part of a sample account's address before the @.
pub fn sample_user(name: Str) -> TestClient {
  signing_in = Server.account.sign_in("{name}@wrenfield.example", "a-password")
  as_user(name).with_login(anonymous().post_call(signing_in))
}

test "the admin loads the sample town, once, and its people can sign in" with test_tabs {
  play(() => {
    admin = signed_in("admin")
    tab = admin.open_tab("/")
    tab.type("A password for the sample accounts", "a-password")
    tab.click("Load the sample town")
    expect tab.count(css("tbody .permit-number")) == 7
    expect not tab.is_visible("Load the sample town")
    expect refusal(admin, Server.samples.load("a-password"))
      == "The sample town can only be loaded into an empty register."

    expect sample_user("dunmore").open_tab("/").texts(css("tbody .permit-number"))
      == ["DEMO-2027-0004", "DEMO-2027-0003", "DEMO-2027-0001", larkspur_lane]
    lines = record_for(sample_user("reviewer"), larkspur_lane).history
    expect lines.is_sorted_by(line => line.stamp.at)
  })
}

test "README.md's example goes as it says" with test_tabs {
  play(() => {
    load_samples()
    tab = sample_user("reviewer").open_tab("/")
    tab.click("Review S-201 Rev 1, 42 Larkspur Lane")
    tab.click("Approve S-201 Rev 1")
    expect tab.is_visible("This will flag 1 passed inspection: Framing.")
    tab.click("Approve it")
    tab.click(css("[role=tab]", showing: "Inspections"))
    expect tab.texts(css(".flags strong")).last()
      == "Framing, passed Feb 1, 2027: S-201 went from Rev 0 to Rev 1"

    tab.click("Drawings")
    last_sheet = css(".sheets tr:last-child :is(.sheet-number, .revision-tag)")
    expect tab.texts(last_sheet) == ["S-201", "Rev 1"]
    tab.click("Previous change")
    expect tab.texts(last_sheet) == ["S-201", "Rev 0"]
  })
}

test "Carl has a second, closed permit at 42 Larkspur Lane" with test_tabs {
  play(() => {
    load_samples()
    tab = sample_user("dunmore").open_tab("/permits/{larkspur_lane}")
    expect tab.texts(css(".other-permits li")) == [
      "DEMO-2027-0004 Water heater replaced and moved Carl Dunmore · Issued Feb 25, 2027 Closed",
    ]
  })
}

test "the samples don't use up real permit numbers" {
  play(() => {
    load_samples()
    expect open_office().issue() == "BP-2027-0001"
  })
}

test "only an admin can load the samples, and never beside a real permit" {
  play(() => {
    (office, loading) = (open_office(), Server.samples.load("a-password"))
    expect refusal(office.tess, loading) == "Only an admin can do that."
    for caller in [copy office.rae, copy office.ian, copy office.cal] {
      expect caller.send(loading) fails e and e.kind is :forbidden
    }

    expect anonymous().send(loading) fails e and e.kind is :signed_out
    _ = office.issue()
    expect refusal(signed_in("admin"), loading)
      == "The sample town can only be loaded into an empty register."
  })
}
