// The dialogs in which an inspector records what they found, and a technician says what's required.
import ../../../share/inspection_kind { InspectionKind }
import ../../../src/inspections
import ../../../src/permits
import ../../../src/record/findings { FlagRecord, ResultRecord }
import ../../../src/records { Record }
import ./parts { FlaggedSheets, Reasoned }
import ./result_dialog { ResultDialog }
import ../dialogs { ReasonDialog }

pub type InspectionTask =
  | record_result(InspectionKind)
  | strike(ResultRecord)
  | clear(FlagRecord)
  | add_requirement(InspectionKind)
  | waive(InspectionKind)

pub view InspectionDialog(record: Record, chosen: InspectionTask, on.close) {
  live number = record.number

  match chosen {
    :record_result(kind) => <ResultDialog record={record} kind={kind} on.close={on.close()}/>
    :strike(mistake) => <ReasonDialog
      title="Strike out this {mistake.kind.title} result"
      accept="Strike it out"
      done="The result is struck out."
      on.confirm={await Server.inspections.strike_result(@number, mistake.recorded.entry, value)}
      on.close={on.close()}
    >
      <Reasoned verb="Recorded as {mistake.outcome.name}" stamp={mistake.recorded}/>
      <p>"It will stay in the history, but no longer count."</p>
    </ReasonDialog>
    :clear(flag) => <ReasonDialog
      title="Clear the flag on {flag.kind.title}"
      accept="Clear it"
      done="The flag is cleared."
      label="Why it can be cleared"
      on.confirm={await Server.inspections.clear_flag(@number, flag.id, value)}
      on.close={on.close()}
    >
      <p>"{flag.summary} after this inspection passed."</p>
      <FlaggedSheets flag={flag}/>
      if flag.submitted is some(submission) { <Reasoned verb="Submitted" stamp={submission}/> }
      <p class="alert">
        "If the work no longer complies, leave the flag open and record a new result."
      </p>
    </ReasonDialog>
    :add_requirement(kind) => <ReasonDialog
      title="Require {kind.title}"
      accept="Require it"
      done="{kind.title} is now required."
      on.confirm={await Server.permits.require_inspection(@number, kind, value)}
      on.close={on.close()}
    />
    :waive(kind) => <ReasonDialog
      title="Waive {kind.title}"
      accept="Waive it"
      done="{kind.title} is no longer required."
      on.confirm={await Server.permits.waive_inspection(@number, kind, value)}
      on.close={on.close()}
    />
  }
}
