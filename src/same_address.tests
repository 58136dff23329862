import calls { Edit }
import tasks
import test_tabs { BrowserTab, css }
import server/scenarios { TestClient, day, kill, move_clock, start, wait }
import ./helpers { Office, open_office, porch_for, record_for, refusal, rev }
import ./main { play }
import ./people { invited }
import ./permits { Particulars }
import ./same_address

with scenarios

fn issue_at(office: Office, address: Str) -> Text {
  office.issue_with(porch_for(office.cal_id, address))
}

fn listed(reader: TestClient, number: Str) -> List<Text> {
  reader.send(Server.same_address.others(number)).map(it => it.number)
}

test "nothing is guessed about an address" {
  play(() => {
    office = open_office()
    numbers = [
      "12 Mill Ln",
      "112 Mill Lane",
      "1.2 Mill Lane",
      "12 Mill Lane, Unit 2",
      "12 Mill Lane",
    ].map(it => issue_at(office, it))
    for number in numbers { expect listed(office.tess, number).is_empty() }
    expect listed(office.tess, issue_at(office, "12 mill lane unit 2")) == [copy numbers[3]]

    (accented, plain) = (issue_at(office, "8 Côte Road"), issue_at(office, "8 Cote Road"))
    expect listed(office.tess, accented) == [copy plain]
    expect listed(office.tess, plain) == [copy accented]
  })
}

test "the date of issue decides the order, and then the number, even with the clock set back" {
  play(() => {
    office = open_office()
    own = office.issue()
    move_clock(day + 2h)
    first = office.issue()
    move_clock(0s - 1h)
    same_day = office.issue()
    move_clock(0s - day)
    day_before = office.issue()
    expect listed(office.tess, own) == [same_day, first, day_before]
  })
}

test "permits that are issued at once at one address each list the others once" {
  play(() => {
    office = open_office()
    numbers = tasks.map_index(3, _ => office.issue()).sorted().reversed()
    for number in numbers {
      expect listed(office.tess, number) == numbers.filter(it => it != number)
    }
  })
}

test "someone else's permit gives a contractor the same refusal as one that doesn't exist" {
  play(() => {
    (office, (dee, dee_id)) = (open_office(), invited("dee"))
    (cals, _) = (office.issue(), office.issue_with(porch_for(dee_id)))
    for number in [cals, "BP-2027-0099"] {
      expect refusal(dee, Server.same_address.others(number))
        == "There's no such permit in your register."
    }
  })
}

// ## On the page

const heading = css(".other-permits h2")

fn lines_on(tab: BrowserTab) -> List<Text> { tab.texts(css(".other-permits li")) }

fn numbers_on(tab: BrowserTab) -> List<Text> { tab.texts(css(".other-permits li a")) }

fn has_no_list(tab: BrowserTab) -> Bool { not tab.screen().contains("Other permits") }

test "staff see a second permit at an address from the first, and can follow it" with test_tabs {
  play(() => {
    (office, (_, dee_id)) = (open_office(), invited("dee"))
    porch = office.issue()
    expect has_no_list(office.tess.open_tab("/permits/{porch}"))
    wait(day)
    roof =
      office.issue_with(Particulars { ..porch_for(dee_id, "12  MILL lane."), work: "New roof" })
    for reader in [copy office.tess, copy office.rae, copy office.ian] {
      tab = reader.open_tab("/permits/{porch}")
      expect tab.texts(heading) == ["Other permits at this address (1)"]
      expect lines_on(tab) == ["{roof} New roof dee · Issued Mar 2, 2027 Open"]
      tab.click(roof)
      expect tab.address() == "/permits/{roof}"
      expect lines_on(tab) == ["{porch} New porch cal · Issued Mar 1, 2027 Open"]
    }

    for (number, other) in [(copy porch, copy roof), (roof, porch)] {
      expect record_for(office.tess, number).history.size == 1
      extract = office.tess.open_tab("/permits/{number}/extract")
      expect has_no_list(extract) and not extract.screen().contains(other)
    }
  })
}

test "closed permits come last, and one's flag doesn't keep another open" with test_tabs {
  play(() => {
    office = open_office()
    [p, q, r, s] = List.filled_by(4, _ => {
      wait(day)
      office.issue()
    }) else panic("there are four")

    for number in [copy p, copy r, copy s] { office.pass_framing(number) }
    office.close(r)
    office.put_in_force(s, "A-101", "1")

    tab = office.tess.open_tab("/permits/{q}")
    shown = css(".other-permits a, .other-permits .status")
    expect tab.texts(shown).join(", ") == "{s}, Open, {p}, Ready to close, {r}, Closed"
    office.reopen(r)
    wait(5s)
    expect tab.texts(shown).join(", ") == "{s}, Open, {r}, Ready to close, {p}, Ready to close"

    expect record_for(office.tess, s).obstacles == ["1 flag is still open."]
    office.close(p)
    expect record_for(office.tess, p).closed is not none
  })
}

test "five are shown until the reader asks for all" with test_tabs {
  play(() => {
    office = open_office()
    var numbers = List.filled_by(6, _ => office.issue())
    for number in numbers {
      tab = office.tess.open_tab("/permits/{number}")
      expect numbers_on(tab).size == 5 and not tab.is_visible("Show all")
      tab.close()
    }

    numbers.push(office.issue())
    tab = office.tess.open_tab("/permits/{numbers[0]}")
    expect tab.texts(heading) == ["Other permits at this address (6)"]
    expect numbers_on(tab) == numbers[2..].reversed()
    tab.click("Show all")
    expect numbers_on(tab) == numbers[1..].reversed()
    expect tab.is_focused(numbers[1]) and not tab.is_visible("Show all")
    tab.click(numbers[1])
    expect numbers_on(tab).size == 5 and tab.is_visible("Show all")
  })
}

test "an amended address counts, and the one that it replaced doesn't" with test_tabs {
  play(() => {
    office = open_office()
    (p, q, r) = (office.issue(), office.issue(), issue_at(office, "21 Mill Lane"))
    change = Edit.of(porch_for(office.cal_id), porch_for(office.cal_id, "21 Mill Lane"))
    _ = office.tess.send(Server.permits.amend(q, change, "Digits swapped."))
    expect has_no_list(office.tess.open_tab("/permits/{p}"))
    expect numbers_on(office.tess.open_tab("/permits/{q}")) == [copy r]
    expect numbers_on(office.tess.open_tab("/permits/{r}")) == [copy q]
  })
}

test "a contractor's list and its count have just the permits that are theirs now" with test_tabs {
  play(() => {
    (office, (dee, dee_id)) = (open_office(), invited("dee"))
    (first, second) = (office.issue(), office.issue())
    expect numbers_on(office.cal.open_tab("/permits/{second}")) == [copy first]
    dees = office.issue_with(porch_for(dee_id))
    expect has_no_list(dee.open_tab("/permits/{dees}"))

    tab = office.cal.open_tab("/permits/{first}")
    expect tab.texts(heading) == ["Other permits at this address (1)"]
    expect numbers_on(tab) == [copy second] and not tab.received_text().contains(dees)
    office.pass_on(second, dee_id)
    wait(5s)
    expect has_no_list(tab)
    expect numbers_on(dee.open_tab("/permits/{dees}")) == [copy second]
  })
}

test "a past view has no list, so a later permit doesn't change it" with test_tabs {
  play(() => {
    office = open_office()
    first = office.issue()
    wait(day)
    second = office.issue()
    for query in ["day=2027-03-01", "entry=1"] {
      tab = office.ian.open_tab("/permits/{first}?{query}")
      expect has_no_list(tab)
      tab.click("Back to today")
      expect numbers_on(tab) == [copy second]
    }
  })
}

test "the longest lines fit a phone" with test_tabs {
  play(() => {
    (office, (_, id)) = (open_office(), invited("w".repeat(60)))
    number = office.issue()
    _ = office.issue_with(Particulars { ..porch_for(id), work: "W".repeat(120) })
    tab = office.ian.open_tab("/permits/{number}")
    tab.resize(390, 800)
    expect not tab.overflows_horizontally(css(".other-permits"))
      and not tab.overflows_horizontally(css("html"))
  })
}

// ## Against a plain list

table Spelling | text: Str             | place: Int {
  mill         | "12 Mill Lane"        | 1
  shouted      | "12,MILL  lane."      | 1
  accented     | "12 Míll Lane"        | 1
  unit         | "12 Mill Lane Unit 2" | 2
}

type Pick = Int where 0 <= it <= 3

type Step =
  | issue(Spelling, is_cals: Bool)
  | amend(Pick, Spelling, is_cals: Bool)
  | close_or_reopen(Pick)
  | next_day
  | day_before
  | crash

type Steps = List<Step> where it.size <= 8

data Plain { number: Text, spelling: Spelling, is_cals: Bool, day: Int, status: Status = :open }

// The model is in the order of issue, which is that of the numbers.
fn expected_for(model: [Plain], own: Plain) -> List<(Text, Status)> {
  var lines = List<(Text, Status)>()
  for is_closed in [false, true] {
    for issued_on in reverse -8..9 {
      for _, other in reverse model {
        if other.number != own.number
            and other.spelling.place == own.spelling.place
            and other.day == issued_on
            and (other.status is :closed) == is_closed {
          lines.push((other.number, other.status))
        }
      }
    }
  }

  lines
}

test "each reader's lists agree with a plain list of permits" (steps: Steps) {
  set_time_limit(2m)
  play(() => {
    (office, (dee, dee_id)) = (open_office(), invited("dee"))
    head_start: List<Step> = [:issue(:mill, true), :issue(:shouted, false), :issue(:mill, true)]
    var model = List<Plain>(), today = 0
    for step in head_start + steps {
      match step {
        :issue(spelling, is_cals) => {
          holder = if is_cals { copy office.cal_id } else { copy dee_id }
          number = office.issue_with(porch_for(holder, spelling.text))
          model.push(Plain { number, spelling, is_cals, day: today })
        }
        :amend(pick, spelling, is_cals) => {
          edit chosen = model[pick % model.size]
          if chosen.status is :closed or (chosen.spelling, chosen.is_cals) == (spelling, is_cals) {
            continue
          }

          holder = if is_cals { copy office.cal_id } else { copy dee_id }
          seen = record_for(office.tess, chosen.number).particulars
          change = Edit.of(seen, porch_for(holder, spelling.text))
          _ = office.tess.send(Server.permits.amend(chosen.number, change, "A slip."))
          (chosen.spelling, chosen.is_cals) = (spelling, is_cals)
        }
        :close_or_reopen(pick) => {
          edit chosen = model[pick % model.size]
          if chosen.status is :closed {
            office.reopen(chosen.number)
            chosen.status = :ready
          } else {
            holder = if chosen.is_cals { copy office.cal } else { copy dee }
            if chosen.status is :open {
              Office { ..office, cal: holder }.pass_framing(chosen.number)
            }

            office.close(chosen.number)
            chosen.status = :closed
          }
        }
        :next_day => {
          move_clock(day)
          today += 1
        }
        :day_before => {
          move_clock(0s - day)
          today -= 1
        }
        :crash => {
          kill()
          start([])
        }
      }
    }

    for own in model {
      holder = if own.is_cals { copy office.cal } else { copy dee }
      theirs = model.filter(it => it.is_cals == own.is_cals)
      for (reader, seen) in [(copy office.ian, copy model), (holder, theirs)] {
        lines = reader.send(Server.same_address.others(own.number))
        expect lines.map(it => (it.number, it.status)) == expected_for(seen, own)
      }
    }
  })
}
