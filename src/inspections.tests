import calls { ExportCall }
import server/scenarios
import ./account { signed_in }
import ./helpers { open_office, refusal, rev }
import ./main { play }
import ./permits

with scenarios

// Records a pass from a screen on which only this revision of A-101 is in force.
fn passing(number: Str, label: Str, kind: InspectionKind, sheets: List<Text>) -> ExportCall<()> {
  seen: List<SheetRevision> = [rev("A-101", label)]
  Server.inspections.record_result(number, Seen.of(seen), kind, :passed, sheets, "Fine.")
}

test "only an inspector records a result, strikes one out or clears a flag, and only once" {
  play(() => {
    (office, admin) = (open_office(), signed_in("admin"))
    number = office.issue()
    office.put_in_force(number, "A-101", "0")
    office.inspect(number, :framing, :passed, [rev("A-101", "0")])  // entry 4
    office.put_in_force(number, "A-101", "1")                       // entries 5 and 6

    recording = passing(number, "1", :framing, ["A-101"])
    clearing = Server.inspections.clear_flag(number, FlagId { inspection: 4, raised_in: 6 }, "Ok.")
    striking = Server.inspections.strike_result(number, 4, "Wrong site.")
    for call in [recording, copy clearing, copy striking] {
      for caller in [copy office.cal, copy office.tess, copy office.rae, copy admin] {
        expect refusal(caller, call) == "Only an inspector can do that."
      }

      office.ian.send(call)
    }

    expect refusal(office.ian, clearing) == "That flag has already been cleared."
    expect refusal(office.ian, striking) == "That result has already been struck out."
  })
}

test "a result needs a required inspection, and sheets that are still as the inspector saw them" {
  play(() => {
    office = open_office()
    number = office.issue()
    office.put_in_force(number, "A-101", "0")
    expect refusal(office.ian, passing(number, "0", :footing, ["A-101"]))
      == "This permit doesn't require that inspection."
    expect refusal(office.ian, passing(number, "0", :framing, []))
      == "Tick each sheet that you checked."
    expect refusal(office.ian, passing(number, "0", :framing, ["A-101", "S-101"]))
      == "One of those sheets has no revision in force."

    office.put_in_force(number, "A-101", "1")
    late = passing(number, "0", :framing, ["A-101"])
    expect office.ian.send(late) fails e and e.message.starts_with("The drawings in force have")
  })
}

test "the technician can't make a failed inspection go away by waiving it" {
  play(() => {
    office = open_office()
    number = office.issue([:footing, :framing])
    office.put_in_force(number, "A-101", "0")
    office.inspect(number, :framing, :failed, [rev("A-101", "0")])
    expect refusal(office.tess, Server.permits.waive_inspection(number, :framing, "Never mind."))
      == "Framing already has a result, so it can't be waived."
  })
}
