// The dialogs in which a set is submitted, decided on or withdrawn.
import icons { Icon }
import page
import ../../../src/model/texts { Reason }
import ../../../src/record/set_records { RowRecord, SetRecord }
import ../../../src/records { Record }
import ../../../src/sets
import ./decisions { Decision, DecisionDialog }
import ./drawing_link { DrawingLink }
import ./parts { Reasoned }
import ./set_form { SubmitSetDialog }
import ./set_rows { Outlook, SetRows }

pub type SetTask = submit | resubmit(SetRecord) | decide(Decision, SetRecord)

pub view SetDialog(record: Record, chosen: SetTask, on.close) {
  live number = record.number

  match chosen {
    :submit => <SubmitSetDialog number={@number} earlier={none} on.close={on.close()}/>
    :resubmit(set) => <SubmitSetDialog number={@number} earlier={set} on.close={on.close()}/>
    :decide(decision, set) => <SetDecision
      record={record}
      decision={decision}
      set={set}
      on.close={on.close()}
    />
  }
}

view SetDecision(record: Record, decision: Decision, set: SetRecord, on.close) {
  fn save(reason: Reason) {
    match decision {
      :withdraw => await Server.sets.withdraw(record.number, set.number, reason)
      :approve => await Server.sets.approve(record.number, set.number, reason)
      :send_back => await Server.sets.send_back(record.number, set.number, reason)
      :rescind => await Server.sets.rescind(record.number, set.number, reason)
    }
  }

  <DecisionDialog
    decision={decision}
    name="Set {set.number}"
    full_name={set.title}
    on.confirm={await save(value)}
    on.close={on.close()}
  >
    match decision {
      :withdraw => <p>
        "None of its {set.rows.size} sheets will be reviewed. Their labels can be used again."
      </p>
      :approve => {
        <Reasoned verb="Submitted" stamp={set.submitted}/>
        <DrawingLink number={record.number} submitted={set.submitted}/>
        <Consequences record={record} set_number={set.number} decision={decision}/>
      }
      :send_back => {
        <Reasoned verb="Submitted" stamp={set.submitted}/>
        <p>"All {set.rows.size} sheets go back to the contractor."</p>
      }
      :rescind => {
        <p>"Each sheet goes back as shown. The days in between still show this set."</p>
        <Consequences record={record} set_number={set.number} decision={decision}/>
      }
    }
  </DecisionDialog>
}

// This follows the record, since an inspection may be passed while the dialog is open. It shows
// nothing once the decision can't be made, and the server then says why.
view Consequences(record: Record, set_number: Int, decision: Decision) {
  set = record.sets.get(set_number - 1) else return
  (can_be_made, outlook) = match decision {
    :approve => (set.status is :waiting, Outlook.replacing)
    :rescind => (set.is_all_in_force, Outlook.going_back)
    :withdraw | :send_back => return
  }

  if can_be_made {
    <CountedRows rows={set.rows} outlook={outlook}/>
    if set.would_flag.is_empty() {
      <p class="muted">"No passed inspection will be flagged."</p>
    } else {
      <div class="alert warning">
        <div>
          "This will flag {set.would_flag.size.with_noun("passed inspection", "passed inspections")}:"
          <ul class="would-flag">
            for i, pass in set.would_flag key i { <li>{pass}</li> }
          </ul>
        </div>
      </div>
    }
  }
}

// The list scrolls by itself, and a phone draws no scroll bar to say so.
view CountedRows(rows: List<RowRecord>, outlook: Outlook) {
  var goes_on = false

  task measure {
    await page.watch_rect("dialog .set-rows table", table => {
      @goes_on = (table?.height else 0.0) > (page.rect("dialog .set-rows")?.height else 0.0)
    })
  }

  <p class="sheet-count">"This set has {rows.size} sheets."</p>
  <div>
    <SetRows rows={rows} label="What changes on each sheet" outlook={outlook}/>
    if @goes_on {
      <p class="goes-on">
        <Icon name={icons.chevrons_down}/>"Scroll the list to see all {rows.size}."
      </p>
    }
  </div>
}
