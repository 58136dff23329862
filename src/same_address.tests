import calls { Edit, Seen }
import tasks
import server/scenarios { TestClient, day, kill, move_clock, start, wait }
import ./helpers { Office, open_office, porch_for, record_for, refusal, rev }
import ./main { play }
import ./people { invited }
import ./permits
import ./same_address

with scenarios

fn issue_at(office: Office, address: Str) -> Text {
  office.issue_with(porch_for(office.cal_id, address))
}

fn listed(reader: TestClient, number: Str) -> List<Text> {
  reader.send(Server.same_address.others(number)).map(it => it.number)
}

fn make_ready(office: Office, number: Str) {
  office.put_in_force(number, "A-1", "0")
  office.inspect(number, :framing, :passed, [rev("A-1", "0")])
}

fn close(office: Office, number: Str) {
  seen = Seen.of(record_for(office.tess, number).history.size)
  office.tess.send(Server.permits.close(number, seen, "Complete."))
}

fn reopen(office: Office, number: Str) {
  seen = Seen.of(record_for(office.tess, number).history.size)
  office.tess.send(Server.permits.reopen(number, seen, "Closed too soon."))
}

test "nothing is guessed about an address" {
  play(() => {
    office = open_office()
    numbers = [
      "12 Mill Ln",
      "112 Mill Lane",
      "1.2 Mill Lane",
      "12 Mill Lane, Unit 2",
      "12 Mill Lane",
    ].map(it => issue_at(office, it))
    for number in numbers { expect listed(office.tess, number).is_empty() }
    expect listed(office.tess, issue_at(office, "12 mill lane unit 2")) == [copy numbers[3]]

    (accented, plain) = (issue_at(office, "8 Côte Road"), issue_at(office, "8 Cote Road"))
    expect listed(office.tess, accented) == [copy plain]
    expect listed(office.tess, plain) == [copy accented]
  })
}

test "the date of issue decides the order, and then the number, even with the clock set back" {
  play(() => {
    office = open_office()
    own = office.issue()
    move_clock(day + 2h)
    first = office.issue()
    move_clock(0s - 1h)
    same_day = office.issue()
    move_clock(0s - day)
    day_before = office.issue()
    expect listed(office.tess, own) == [same_day, first, day_before]
  })
}

test "permits that are issued at once at one address each list the others once" {
  play(() => {
    office = open_office()
    numbers = tasks.map_index(3, _ => office.issue()).sorted().reversed()
    for number in numbers {
      expect listed(office.tess, number) == numbers.filter(it => it != number)
    }
  })
}

test "someone else's permit gives a contractor the same refusal as one that doesn't exist" {
  play(() => {
    (office, (dee, dee_id)) = (open_office(), invited("dee"))
    (cals, _) = (office.issue(), office.issue_with(porch_for(dee_id)))
    for number in [cals, "BP-2027-0099"] {
      expect refusal(dee, Server.same_address.others(number))
        == "There's no such permit in your register."
    }
  })
}

// ## Against a plain list

table Spelling | text: Str             | place: Int {
  mill         | "12 Mill Lane"        | 1
  shouted      | "12,MILL  lane."      | 1
  accented     | "12 Míll Lane"        | 1
  unit         | "12 Mill Lane Unit 2" | 2
}

type Pick = Int where 0 <= it <= 3

type Step =
  | issue(Spelling, is_cals: Bool)
  | amend(Pick, Spelling, is_cals: Bool)
  | close_or_reopen(Pick)
  | next_day
  | day_before
  | crash

type Steps = List<Step> where it.size <= 8

data Plain { number: Text, spelling: Spelling, is_cals: Bool, day: Int, status: Status = :open }

// The model is in the order of issue, which is that of the numbers.
fn expected_for(model: [Plain], own: Plain) -> List<(Text, Status)> {
  var lines = List<(Text, Status)>()
  for is_closed in [false, true] {
    for issued_on in reverse -8..9 {
      for _, other in reverse model {
        if other.number != own.number
            and other.spelling.place == own.spelling.place
            and other.day == issued_on
            and (other.status is :closed) == is_closed {
          lines.push((other.number, other.status))
        }
      }
    }
  }

  lines
}

test "each reader's lists agree with a plain list of permits" (steps: Steps) {
  set_time_limit(2m)
  play(() => {
    (office, (dee, dee_id)) = (open_office(), invited("dee"))
    head_start: List<Step> = [:issue(:mill, true), :issue(:shouted, false), :issue(:mill, true)]
    var model = List<Plain>(), today = 0
    for step in head_start + steps {
      match step {
        :issue(spelling, is_cals) => {
          holder = if is_cals { copy office.cal_id } else { copy dee_id }
          number = office.issue_with(porch_for(holder, spelling.text))
          model.push(Plain { number, spelling, is_cals, day: today })
        }
        :amend(pick, spelling, is_cals) => {
          edit chosen = model[pick % model.size]
          if chosen.status is :closed or (chosen.spelling, chosen.is_cals) == (spelling, is_cals) {
            continue
          }

          holder = if is_cals { copy office.cal_id } else { copy dee_id }
          seen = record_for(office.tess, chosen.number).particulars
          change = Edit.of(seen, porch_for(holder, spelling.text))
          _ = office.tess.send(Server.permits.amend(chosen.number, change, "A slip."))
          (chosen.spelling, chosen.is_cals) = (spelling, is_cals)
        }
        :close_or_reopen(pick) => {
          edit chosen = model[pick % model.size]
          if chosen.status is :closed {
            reopen(office, chosen.number)
            chosen.status = :ready
          } else {
            holder = if chosen.is_cals { copy office.cal } else { copy dee }
            if chosen.status is :open {
              make_ready(Office { ..office, cal: holder }, chosen.number)
            }

            close(office, chosen.number)
            chosen.status = :closed
          }
        }
        :next_day => {
          move_clock(day)
          today += 1
        }
        :day_before => {
          move_clock(0s - day)
          today -= 1
        }
        :crash => {
          kill()
          start([])
        }
      }
    }

    for own in model {
      holder = if own.is_cals { copy office.cal } else { copy dee }
      theirs = model.filter(it => it.is_cals == own.is_cals)
      for (reader, seen) in [(copy office.ian, copy model), (holder, theirs)] {
        lines = reader.send(Server.same_address.others(own.number))
        expect lines.map(it => (it.number, it.status)) == expected_for(seen, own)
      }
    }
  })
}
