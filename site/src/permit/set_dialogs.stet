// The dialogs in which a set is submitted, decided on or withdrawn.
import icons { Icon }
import page
import ../../../src/record/set_records { RowRecord, SetRecord }
import ../../../src/records { Record }
import ../../../src/sets
import ./drawing_link { DrawingLink }
import ./parts { Reasoned }
import ./set_form { SubmitSetDialog }
import ./set_rows { Outlook, SetRows }
import ../dialogs { ReasonDialog }

pub type SetTask =
  | submit
  | resubmit(SetRecord)
  | withdraw(SetRecord)
  | approve(SetRecord)
  | send_back(SetRecord)
  | rescind(SetRecord)

pub view SetDialog(record: Record, chosen: SetTask, on.close) {
  live number = record.number

  match chosen {
    :submit => <SubmitSetDialog number={@number} earlier={none} on.close={on.close()}/>
    :resubmit(set) => <SubmitSetDialog number={@number} earlier={set} on.close={on.close()}/>
    :withdraw(set) => <ReasonDialog
      title="Withdraw {set.title}"
      accept="Withdraw it"
      done="Set {set.number} is withdrawn."
      on.confirm={await Server.sets.withdraw(@number, set.number, value)}
      on.close={on.close()}
    >
      <p>"None of its {set.rows.size} sheets will be reviewed. Their labels can be used again."</p>
    </ReasonDialog>
    :approve(set) => <ReasonDialog
      title="Approve {set.title}"
      accept="Approve it"
      done="Set {set.number} is now in force."
      usual_reason="Reviewed for code compliance."
      on.confirm={await Server.sets.approve(@number, set.number, value)}
      on.close={on.close()}
    >
      <Reasoned verb="Submitted" stamp={set.submitted}/>
      <DrawingLink number={@number} submitted={set.submitted}/>
      <Consequences record={record} set_number={set.number} outlook={:replacing}/>
    </ReasonDialog>
    :send_back(set) => <ReasonDialog
      title="Return {set.title}"
      accept="Return it"
      done="Set {set.number} is returned to the contractor."
      label="What has to change"
      on.confirm={await Server.sets.send_back(@number, set.number, value)}
      on.close={on.close()}
    >
      <Reasoned verb="Submitted" stamp={set.submitted}/>
      <p>"All {set.rows.size} sheets go back to the contractor."</p>
    </ReasonDialog>
    :rescind(set) => <ReasonDialog
      title="Rescind the approval of {set.title}"
      accept="Rescind it"
      done="Set {set.number} is no longer in force."
      on.confirm={await Server.sets.rescind(@number, set.number, value)}
      on.close={on.close()}
    >
      <p>"Each sheet goes back as shown. The days in between still show this set."</p>
      <Consequences record={record} set_number={set.number} outlook={:going_back}/>
    </ReasonDialog>
  }
}

// This follows the record, since an inspection may be passed while the dialog is open. It shows
// nothing once the decision can't be made, and the server then says why.
view Consequences(record: Record, set_number: Int, outlook: Outlook) {
  set = record.sets.get(set_number - 1) else return

  if (if outlook is :replacing { set.status is :waiting } else { set.is_all_in_force }) {
    <CountedRows rows={set.rows} outlook={outlook}/>
    if set.would_flag.is_empty() {
      <p class="muted">"No passed inspection will be flagged."</p>
    } else {
      <div class="alert warning">
        <div>
          "This will flag {set.would_flag.size.with_noun("passed inspection", "passed inspections")}:"
          <ul class="would-flag">
            for i, pass in set.would_flag key i { <li>{pass}</li> }
          </ul>
        </div>
      </div>
    }
  }
}

// The list scrolls by itself, and a phone draws no scroll bar to say so.
view CountedRows(rows: List<RowRecord>, outlook: Outlook) {
  var goes_on = false

  task measure {
    await page.watch_rect("dialog .set-rows table", table => {
      @goes_on = (table?.height else 0.0) > (page.rect("dialog .set-rows")?.height else 0.0)
    })
  }

  <p class="sheet-count">"This set has {rows.size} sheets."</p>
  <div>
    <SetRows rows={rows} label="What changes on each sheet" outlook={outlook}/>
    if @goes_on {
      <p class="goes-on">
        <Icon name={icons.chevrons_down}/>"Scroll the list to see all {rows.size}."
      </p>
    }
  </div>
}
