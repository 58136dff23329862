import tasks
import server/scenarios { day, wait }
import ./account { signed_in }
import ./helpers { open_office, porch_for, refusal }
import ./main { play }
import ./people { invited }

with scenarios

test "permits that are issued at once get different numbers, which start again each year" {
  play(() => {
    office = open_office()
    numbers = tasks.map_index(3, _ => office.issue())
    expect numbers.sorted() == ["BP-2027-0001", "BP-2027-0002", "BP-2027-0003"]

    wait(day * 310)
    issuing = Server.permits.issue(porch_for(office.cal_id), [:framing], "Accepted.")
    expect signed_in("tess").send(issuing) == "BP-2028-0001"
  })
}

test "a permit needs an inspection, and a contractor with a working account" {
  play(() => {
    (office, (_, reviewer_id)) = (open_office(), invited("rex", :reviewer))
    expect refusal(office.tess, Server.permits.issue(porch_for(office.cal_id), [], "Accepted."))
      == "Choose at least one inspection."

    office.tess.send(Server.people.set_disabled(office.cal_id, true))
    for id in [copy office.cal_id, reviewer_id, "nobody"] {
      expect refusal(office.tess, Server.permits.issue(porch_for(id), [:framing], "Accepted."))
        == "Choose a contractor who has an account."
    }
  })
}

test "an amendment can't overwrite one that the technician hasn't seen" {
  play(() => {
    office = open_office()
    (number, seen) = (office.issue(), porch_for(office.cal_id))
    first = Edit.of(seen, porch_for(office.cal_id, "21 Mill Lane"))
    _ = office.tess.send(Server.permits.amend(number, first, "Digits swapped."))

    second = Edit.of(seen, Particulars { ..seen, owner: "Otto Orr" })
    expect office.tess.send(Server.permits.amend(number, second, "Sold.")) fails e
      and e.code == "changed_elsewhere"
  })
}

test "an inspection is required once, and the last one can't be waived" {
  play(() => {
    office = open_office()
    number = office.issue([:framing, :footing, :framing])
    expect refusal(office.tess, Server.permits.require_inspection(number, :footing, "Again."))
      == "Footing is already required."

    office.tess.send(Server.permits.waive_inspection(number, :footing, "No new footings."))
    expect refusal(office.tess, Server.permits.waive_inspection(number, :framing, "Nor this."))
      == "A permit needs at least one inspection."
  })
}
