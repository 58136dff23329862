import server/access_test { Customer }
import server/scenarios { TestClient, anonymous }
import server/two_worlds
import /share/inspection_kind { InspectionKind }
import ./account { joined, signed_in }
import ./helpers {
  Office, open_office, porch_for, record_for, recording, rev, rows_of, submitting, submitting_file,
  submitting_set,
}
import ./main { play }
import ./people { invited }
import ./permits { Particulars }
import ./sets
import ./sheets
import ./model/entry { FlagId }
import ./notes
import ./records
import ./roles { Role }
import ./same_address
import ./inspections

// This fails if a user can see or change what's another's, or use what's only for staff. It finds
// each export by itself.
test "each route keeps users apart" with scenarios {
  set_time_limit(5m)
  access_test.run(play, set_up_users, [
    :shared("/_calls/account/join"),
    :shared("/_calls/reset/*"),
    :untested("/_calls/samples/load"),  // It needs an empty register, as in samples.tests.
  ])
}

// Each test below plays a scene twice, changing only a secret, and fails if any route then sends an
// outsider something different.
test "only staff can tell what a member's email address is" with scenarios {
  set_time_limit(5m)
  two_worlds.run(play, worlds => {
    (admin, (bo, _)) = (signed_in("admin"), invited("bo"))
    _ = worlds.secretly_either(
      owner: admin,
      outsiders: [bo, anonymous()],
      () => admin.post_call(Server.people.invite("Ann", "ann@example.com", :contractor)),
      () => admin.post_call(Server.people.invite("Ann", "amy@example.com", :contractor)),
    )
  })
}

test "a contractor can't tell that their permit has a staff note" with scenarios {
  set_time_limit(5m)
  two_worlds.run(play, worlds => {
    office = open_office()
    number = office.issue()
    _ = worlds.secretly(
      owner: office.ian,
      outsiders: [office.cal, anonymous()],
      () => office.ian.post_call(Server.notes.add(number, "Dog in the yard.")),
    )

    office.put_in_force(number, "A-1", "0")
    flag = FlagId { inspection: 1, raised_in: 2 }
    _ = office.cal.post_call(Server.inspections.clear_flag(number, flag, "Trying it."))
    in_force = record_for(office.cal, number).in_force
    _ = office.cal.post_call(recording(number, :framing, :passed, in_force))
    office.cal.send(submitting(number, "A-1", "1"))
    office.cal.send(Server.sheets.withdraw(number, rev("A-1", "1"), "Sent by mistake.", 4))
    office.cal.send(submitting_set(number, rows_of(["A-1", "S-1"], "1")))
  })
}

test "a contractor can't tell that another has a permit, even at the same address" with scenarios {
  set_time_limit(5m)
  two_worlds.run(play, worlds => {
    (office, (dee, dee_id)) = (open_office(), invited("dee"))
    _ = office.issue_with(porch_for(dee_id))
    issuing = Server.permits.issue(porch_for(office.cal_id), [:framing], "Accepted.")
    _ = worlds.secretly(
      owner: office.cal,
      outsiders: [dee, anonymous()],
      () => office.tess.post_call(issuing),
    )

    _ = dee.post_call(Server.records.show("BP-2027-0002"))
    for number in ["BP-2027-0001", "BP-2027-0002"] {
      _ = dee.post_call(Server.same_address.others(number))
    }

    _ = dee.post_call(submitting("BP-2027-0002", "A-1", "0"))
    _ = dee.post_call(submitting_set("BP-2027-0002", rows_of(["A-1", "S-1"], "0")))
  })
}

// These list what a role may use after `except`, so that a route that's added later is refused too.
const only_for_staff = """
  /_calls/people/* /_calls/permits/* /_calls/inspections/* /_calls/notes/* /_calls/sheets/*
  /_calls/sets/*
  except /_calls/sheets/submit /_calls/sheets/withdraw /_calls/sets/submit /_calls/sets/withdraw
  """

const only_for_admins = """
  /_calls/people/* except /_calls/people/list /_calls/people/invite /_calls/people/withdraw
  /_calls/people/set_disabled /_calls/people/contractors
  """

// This is called for each of two users, on one server. If the test can't make an export work, it
// prints a line to add here, and a release waits for that.
fn set_up_users(name: Str) -> Customer {
  ((user, user_id), signed_out, admin) = (invited(name), joined("old-{name}"), signed_in("admin"))
  expect signed_out.post("/_calls/sign_out", "").status() == 204
  ((clerk, _), (leaver, leaver_id)) =
    (invited("clerk-{name}", :technician), invited("left-{name}", :technician))
  (reviewer, inspector) = (invited("rae-{name}", :reviewer).0, invited("ian-{name}", :inspector).0)
  office = Office { tess: clerk, rae: reviewer, ian: inspector, cal: user, cal_id: user_id }
  try_each_role(admin, name)
  start_job(office, name)
  _ = office.issue_close_and_reopen()
  submit_sets(office, name)
  share_an_address(office, name)
  Customer {
    people: [user],
    staff: [copy admin, copy clerk, reviewer, inspector],  // They may see every user's data.
    staff_only: [only_for_staff],
    refused: [(signed_out, "/_calls/account/me"), (clerk, only_for_admins)],
    leavers: [(leaver, admin.new_call(Server.people.set_disabled(leaver_id, true)))],
  }
}

// Leaves a permit with a revision waiting and a flag open, so that every route has work to do.
fn start_job(office: Office, name: Str) {
  particulars = porch_for(office.cal_id, "1 {name} Road")
  number = office.tess.send(Server.permits.issue(particulars, InspectionKind.all, "For {name}"))
  office.put_in_force(number, "A-1", "0")
  office.inspect(number, :framing, :passed, [rev("A-1", "0")])
  office.put_in_force(number, "A-1", "1")
  office.inspect(number, :footing, :failed, [rev("A-1", "1")])
  office.ian.send(Server.notes.add(number, "About {name}"))
  for sheet in ["A-2", "A-3"] {
    office.cal.send(submitting_file(number, sheet, "0", "%PDF-1.7 {name}"))
  }

  expect office.cal.get("/drawings/{number}/8").status() == 200
  office.cal.send(Server.sheets.withdraw(number, rev("A-3", "0"), "Sent by mistake."))
  for sheet in ["A-3", "A-4", "A-5"] { office.cal.send(submitting(number, sheet, "0")) }
  office.cal.send(Server.sheets.withdraw(number, rev("A-3", "0"), "Sent again.", 11))
  office.rae.send(Server.sheets.approve(number, rev("A-4", "0"), "Complies.", 12))
  office.rae.send(Server.sheets.send_back(number, rev("A-5", "0"), "Not stamped.", 13))
}

// Takes a set through each decision, and leaves one waiting.
fn submit_sets(office: Office, name: Str) {
  number = office.issue()
  for (label, deciding) in [
    ("0", (copy office.cal, Server.sets.withdraw(number, 1, "Sent by mistake."))),
    ("0", (copy office.rae, Server.sets.send_back(number, 2, "Not stamped."))),
    ("0", (copy office.rae, Server.sets.approve(number, 3, "Complies."))),
    ("1", (copy office.rae, Server.sets.rescind(number, 3, "Wrong site."))),
  ] {
    office.cal.send(submitting_set(number, rows_of(["A-1", "S-1"], label), "{name}.pdf"))
    deciding.0.send(deciding.1)
  }
}

// Both users have permits at this address.
fn share_an_address(office: Office, name: Str) {
  _ = office.issue_with(Particulars { ..porch_for(office.cal_id), work: "Roof for {name}" })
  _ = office.cal.send(Server.same_address.others(office.issue()))
}

// The users hold open permits, so it takes someone else to show that a staff role can be given.
fn try_each_role(admin: TestClient, name: Str) {
  (_, id) = invited("spare-{name}")
  for role in Role.all.reversed() { admin.send(Server.people.set_role(id, role)) }
}
