import server/access_test { Customer }
import server/scenarios { anonymous }
import server/two_worlds
import /share/inspection_kind { InspectionKind }
import ./account { joined, signed_in }
import ./helpers { rev }
import ./main { play }
import ./people { invited }
import ./permits { Particulars }
import ./sheets

// This fails if a user can see or change what's another's, or use what's only for staff. It finds
// each export by itself.
test "each route keeps users apart" with scenarios {
  set_time_limit(5m)
  access_test.run(play, set_up_users, [
    :shared("/_calls/account/join"),
    :shared("/_calls/reset/*"),
  ])
}

// Each test below plays a scene twice, changing only a secret, and fails if any route then sends an
// outsider something different.
test "only staff can tell what a member's email address is" with scenarios {
  set_time_limit(5m)
  two_worlds.run(play, worlds => {
    (admin, (bo, _)) = (signed_in("admin"), invited("bo"))
    _ = worlds.secretly_either(
      owner: admin,
      outsiders: [bo, anonymous()],
      () => admin.post_call(Server.people.invite("Ann", "ann@example.com", :contractor)),
      () => admin.post_call(Server.people.invite("Ann", "amy@example.com", :contractor)),
    )
  })
}

// These list what a role may use after `except`, so that a route that's added later is refused too.
const only_for_staff = """
  /_calls/people/* /_calls/permits/* /_calls/sheets/* except /_calls/sheets/submit
  /_calls/sheets/withdraw
  """

const only_for_admins = """
  /_calls/people/* except /_calls/people/list /_calls/people/invite /_calls/people/withdraw
  /_calls/people/set_disabled
  """

// This is called for each of two users, on one server. If the test can't make an export work, it
// prints a line to add here, and a release waits for that.
fn set_up_users(name: Str) -> Customer {
  ((user, user_id), signed_out, admin) = (invited(name), joined("old-{name}"), signed_in("admin"))
  expect signed_out.post("/_calls/sign_out", "").status() == 204
  ((clerk, _), (leaver, leaver_id)) =
    (invited("clerk-{name}", :technician), invited("left-{name}", :technician))
  particulars = Particulars {
    address: "1 {name} Road",
    work: name,
    owner: name,
    contractor_id: user_id,
  }

  number = clerk.send(Server.permits.issue(particulars, InspectionKind.all, "For {name}"))
  (reviewer, _) = invited("reviewer-{name}", :reviewer)
  for sheet in ["A-1", "A-2"] {
    user.send(Server.sheets.submit(number, sheet, "0", name, name))
  }

  reviewer.send(Server.sheets.approve(number, rev("A-1", "0"), name))
  Customer {
    people: [user],
    staff: [copy admin, copy clerk, copy reviewer],  // They may see every user's data.
    staff_only: [only_for_staff],
    refused: [(signed_out, "/_calls/account/me"), (clerk, only_for_admins)],
    leavers: [(leaver, admin.new_call(Server.people.set_disabled(leaver_id, true)))],
  }
}
