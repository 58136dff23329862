import test_tabs { css }
import server/scenarios { anonymous }
import ./helpers { open_office, porch_for }
import ./main { play }
import ./people { invited }
import ./samples { load_samples, sample_user }

with scenarios

const first_column = "tbody .permit-number"

test "staff see every permit, newest first, and a contractor only their own" with test_tabs {
  play(() => {
    (office, (dee, dee_id)) = (open_office(), invited("dee"))
    expect dee.open_tab("/").is_visible("No permits have been issued to you yet.")

    _ = office.issue()
    _ = office.issue_with(porch_for(dee_id))
    expect office.ian.open_tab("/").texts(css(first_column)) == ["BP-2027-0002", "BP-2027-0001"]
    expect office.cal.open_tab("/").texts(css(first_column)) == ["BP-2027-0001"]
    expect anonymous().send(Server.register.list(Query {})) fails e and e.kind is :signed_out
  })
}

test "the register is searched by every word, and sorted by house number" with test_tabs {
  play(() => {
    office = open_office()
    for address in ["9 Mill Lane", "100 Mill Lane", "12 Mill Lane", "3 Quarry Road"] {
      _ = office.issue_with(porch_for(office.cal_id, address))
    }

    tab = office.tess.open_tab("/?search=mill+olive&sort=address")
    expect tab.texts(css(first_column)) == ["BP-2027-0001", "BP-2027-0003", "BP-2027-0002"]
  })
}

test "each row counts its sheets, revisions, passes and flags, and can be filtered by status"
    with test_tabs {
  play(() => {
    load_samples()
    tab = sample_user("technician").open_tab("/")
    expect tab.texts(css("tbody .row, tbody .status")).chunks(3).map(cells => cells.join(" | "))
      == [
        "1 in force | 1 of 1 passed | Closed",
        "0 in force 1 waiting | 0 of 3 passed | Open",
        "3 in force | 1 of 4 passed | Open",
        "2 in force | 1 of 3 passed | Open",
        "5 in force 1 waiting | 4 of 6 passed 2 flags | Open",
        "3 in force | 4 of 4 passed | Ready to close",
        "2 in force | 3 of 3 passed | Closed",
      ]

    tab.visit("/?filter=status:ready,status:closed")
    expect tab.texts(css(first_column)) == ["DEMO-2027-0004", "DEMO-2026-0002", "DEMO-2026-0001"]
  })
}
