import calls { Edit }
import tasks
import test_tabs { css }
import server/scenarios { TestClient, anonymous, checkpoint }
import ./account { mailed_code, signed_in }
import ./helpers { field_errors, needs_a_letter, open_office, porch_for, refusal }
import ./main { play }
import ./people
import ./permits
import ./reset
import ./roles { Role }

// Returns someone whom the admin has invited, and their account's id.
pub fn invited(name: Str, role: Role = :contractor) -> (TestClient, Text) {
  (admin, since) = (signed_in("admin"), checkpoint())
  admin.send(Server.people.invite(name, "{name}@example.com", role))
  anonymous().send(Server.reset.set_password(mailed_code(name, since), "a-password"))
  (signed_in(name), id_of(admin, name))
}

pub fn id_of(staff: TestClient, name: Str) -> Text {
  everyone = staff.send(Server.people.list())
  copy (everyone.first_where(it => it.email == "{name}@example.com") else panic("not listed")).id
}

test "an admin invites someone as a technician, demotes them, and disables them"
    with scenarios, test_tabs {
  play(() => {
    (office, since) = (signed_in("admin").open_tab("/account"), checkpoint())
    office.click("People")
    office.click("Invite someone")
    office.type("Their name", "ann")
    office.type("Their email", "ann@example.com")
    office.type("Their role", "technician")
    office.click("Invite")
    anonymous().send(Server.reset.set_password(mailed_code("ann", since), "a-password"))

    ann = signed_in("ann")
    expect ann.send(Server.people.list()).size == 2
    office.click("Change ann@example.com")
    office.click("Make contractor")
    expect ann.send(Server.people.list()) fails e and e.kind is :forbidden
    office.click("Change ann@example.com")
    office.click("Disable")
    expect office.texts(css("tbody .role, tbody .status"))
      == ["admin", "Active", "contractor", "Disabled"]
    expect ann.send(Server.people.list()) fails e and e.kind is :signed_out
  })
}

test "a technician withdraws a contractor's invitation, and other staff have no list"
    with scenarios, test_tabs {
  play(() => {
    ((tess, _), (rae, _)) = (invited("tess", :technician), invited("rae", :reviewer))
    tess.send(Server.people.invite("cal", "cal@example.com", :contractor))
    tab = tess.open_tab("/people")
    expect not tab.is_visible("Change rae@example.com")
    tab.click("Change cal@example.com")
    tab.click("Withdraw invitation")
    tab.click("Withdraw it")
    expect tab.count(css("tbody .role")) == 3

    expect not rae.open_tab("/").is_visible("People")
    expect rae.send(Server.people.list()) fails e and e.kind is :forbidden
  })
}

test "an invitation isn't withdrawn until its contractor's permits have passed to another"
    with scenarios {
  play(() => {
    office = open_office()
    office.tess.send(Server.people.invite("dee", "dee@example.com", :contractor))
    dee_id = id_of(office.tess, "dee")
    number = office.issue_with(porch_for(dee_id))
    withdrawing = Server.people.withdraw(dee_id)
    expect refusal(office.tess, withdrawing)
      == "{number} is theirs. Pass it to another contractor first, or disable their account."

    change = Edit.of(porch_for(dee_id), porch_for(office.cal_id))
    _ = office.tess.send(Server.permits.amend(number, change, "Wrong contractor."))
    expect refusal(office.tess, withdrawing) is none
  })
}

test "an invisible name is refused beside its field in an invitation" with scenarios, test_tabs {
  play(() => {
    admin = signed_in("admin")
    tab = admin.open_tab("/people")
    tab.click("Invite someone")
    tab.type("Their name", "\u{ad}")
    tab.type("Their email", "ann@example.com")
    tab.click("Invite")
    expect field_errors(tab) == ["Their name {needs_a_letter}"]
    expect admin.send(Server.people.list()).size == 1
  })
}

fn still_holds(number: Str) -> Text {
  "{number} is theirs and still open, so they can't be given a staff role. "
    + "Close it or pass it to another contractor first."
}

fn name_and_role(admin: TestClient, id: Str) -> (Text, Role) {
  found = admin.send(Server.people.list()).first_where(it => it.id == id) else panic("not listed")
  (found.name, found.role)
}

test "a contractor gets no staff role until their open permit has passed on" with scenarios {
  role = each(Role.inspector, Role.reviewer, Role.technician, Role.admin)
  play(() => {
    (office, (_, dee_id), admin) = (open_office(), invited("dee"), signed_in("admin"))
    (_, open) = (office.issue_and_close(), office.issue())
    promoting = Server.people.set_role(office.cal_id, role)
    expect refusal(admin, promoting) == still_holds(open)
    expect name_and_role(admin, office.cal_id) == ("cal", :contractor)

    office.pass_on(open, dee_id)
    admin.send(promoting)
    expect name_and_role(admin, office.cal_id) == ("cal", role)
  })
}

test "the admin's page says which permit stands in the way of a role" with scenarios, test_tabs {
  play(() => {
    number = open_office().issue()
    tab = signed_in("admin").open_tab("/people")
    tab.click("Change cal@example.com")
    tab.click("Make reviewer")
    expect tab.is_visible(still_holds(number))
  })
}

test "an open permit's contractor can be invited again, but only as a contractor" with scenarios {
  address = each("dee@example.com", "DEE@example.com")
  play(() => {
    (office, admin) = (open_office(), signed_in("admin"))
    admin.send(Server.people.invite("Dea", "dee@example.com", :contractor))
    dee_id = id_of(admin, "dee")
    number = office.issue_with(porch_for(dee_id))
    expect refusal(admin, Server.people.invite("Dee", address, :inspector)) == still_holds(number)
    expect name_and_role(admin, dee_id) == ("Dea", :contractor)

    admin.send(Server.people.invite("Dee", address, :contractor))
    expect name_and_role(admin, dee_id) == ("Dee", :contractor)
  })
}

test "staff whose permit is reopened keep their role, and can only change it for a contractor's"
    with scenarios {
  play(() => {
    (office, admin) = (open_office(), signed_in("admin"))
    number = office.reopen_for_staff(:inspector)
    expect refusal(admin, Server.people.set_role(office.cal_id, :reviewer)) == still_holds(number)
    expect name_and_role(admin, office.cal_id) == ("cal", :inspector)
    expect refusal(admin, Server.people.set_role(office.cal_id, :contractor)) is none
  })
}

test "when a staff role races a new permit for the same person, only one is saved" with scenarios {
  play(() => {
    (office, admin) = (open_office(), signed_in("admin"))
    racers = [
      admin.new_call(Server.people.set_role(office.cal_id, :reviewer)),
      office.tess.new_call(Server.permits.issue(porch_for(office.cal_id), [:framing], "Accepted.")),
    ]

    first = each(0, 1)
    simulate(only: [], () => {
      replies = tasks.map_index(2, i => racers[(first + i) % 2].send())
      expect replies.map(reply => reply.status()).sorted() == [200, 400]
    })
  })
}

test "a technician can't give a role, or change the account of any member of staff" with scenarios {
  play(() => {
    role = each(Role.inspector, Role.reviewer, Role.technician)
    ((ann, _), _) = (invited("ann", :technician), invited("bo", role))
    inviting = Server.people.invite("cy", "cy@example.com", role)
    expect ann.send(inviting) fails e and e.kind is :forbidden
    for person in ann.send(Server.people.list()) {
      expect ann.send(Server.people.set_disabled(person.id, true)) fails e and e.kind is :forbidden
    }
  })
}

test "a technician can't take over a reviewer's invitation by sending it again" with scenarios {
  play(() => {
    (ann, _) = invited("ann", :technician)
    signed_in("admin").send(Server.people.invite("bo", "bo@example.com", :reviewer))
    inviting = Server.people.invite("bo", each("bo@example.com", "BO@example.com"), :contractor)
    expect ann.send(inviting) fails e and e.kind is :forbidden
    expect ann.send(Server.people.withdraw(id_of(ann, "bo"))) fails e and e.kind is :forbidden
  })
}

test "an admin can disable another, even the first, but not themselves" with scenarios {
  play(() => {
    ((ann, ann_id), first) = (invited("ann", :admin), signed_in("admin"))
    ann.send(Server.people.set_disabled(id_of(ann, "admin"), true))
    expect first.send(Server.people.list()) fails e and e.kind is :signed_out
    expect ann.send(Server.people.set_disabled(ann_id, true)) fails e and e.kind is :forbidden
  })
}
