import test_tabs { css }
import server/scenarios { anonymous }
import ./helpers { open_office, porch_for }
import ./main { play }
import ./people { invited }

with scenarios

const first_column = "tbody .permit-number"

test "staff see every permit, newest first, and a contractor only their own" with test_tabs {
  play(() => {
    (office, (dee, dee_id)) = (open_office(), invited("dee"))
    expect dee.open_tab("/").is_visible("No permits have been issued to you yet.")

    _ = office.issue()
    _ = office.issue_with(porch_for(dee_id))
    expect office.ian.open_tab("/").texts(css(first_column)) == ["BP-2027-0002", "BP-2027-0001"]
    expect office.cal.open_tab("/").texts(css(first_column)) == ["BP-2027-0001"]
    expect anonymous().send(Server.register.list(Query {})) fails e and e.kind is :signed_out
  })
}

test "the register is searched by every word, and sorted by house number" with test_tabs {
  play(() => {
    office = open_office()
    for address in ["9 Mill Lane", "100 Mill Lane", "12 Mill Lane", "3 Quarry Road"] {
      _ = office.issue_with(porch_for(office.cal_id, address))
    }

    tab = office.tess.open_tab("/?search=mill+olive&sort=address")
    expect tab.texts(css(first_column)) == ["BP-2027-0001", "BP-2027-0003", "BP-2027-0002"]
  })
}
