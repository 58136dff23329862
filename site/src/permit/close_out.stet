// Whether a permit can be closed, and the buttons that act on the whole permit.
import calls
import icons { Icon }
import router
import ../../../src/permits
import ../../../src/records { Record }
import ./amend_dialog { AmendDialog }
import ../dialogs { ReasonDialog }

type PermitTask = amend | close | reopen

pub view CloseOut(record: Record) {
  var chosen: PermitTask? = none

  <div class="close-out">
    <Readiness record={record}/>
    <a class="button ghost" href={router.with_current_query("/permits/{record.number}/extract")}>
      <Icon name={icons.printer}/>"Extract"
    </a>
    if record.may.manage {
      <button class="ghost" on.click={@chosen = :amend}>"Amend details"</button>
      <button
        class="primary"
        disabled={not record.obstacles.is_empty()}
        on.click={@chosen = :close}
      >
        "Close permit"
      </button>
    }
    if record.may.reopen {
      <button on.click={@chosen = :reopen}>"Reopen permit"</button>
    }
  </div>

  match @chosen {
    some(:amend) => <AmendDialog record={record} on.close={@chosen = none}/>
    some(:close) => <CloseDialog record={record} on.close={@chosen = none}/>
    some(:reopen) => <ReopenDialog record={record} on.close={@chosen = none}/>
    none => {}
  }
}

pub view Readiness(record: Record) {
  <p class="readiness">
    if record.closed is some(closing) {
      <Icon name={icons.lock}/>
      <span><strong>"Closed. "</strong> {closing.reason}</span>
    } else if record.obstacles.is_empty() {
      <Icon name={icons.circle_check} class="success"/>
      <span>
        <strong>"Ready to close. "</strong> "Every inspection has passed, and no flag is open."
      </span>
    } else {
      <Icon name={icons.circle_dashed}/>
      <span><strong>"Not ready to close. "</strong> {record.obstacles.join(" ")}</span>
    }
  </p>
}

view CloseDialog(record: Record, on.close) {
  live entry_count = calls.deciding_on(record.history.size)

  <ReasonDialog
    title="Close {record.number}"
    accept="Close it"
    done="The permit is closed."
    usual_reason="Every inspection has passed."
    on.confirm={await Server.permits.close(record.number, @entry_count.seen, value)}
    on.close={on.close()}
  >
    <p>"Nothing can be recorded on a closed permit, unless it's reopened."</p>
    for name in record.waiting {
      <p class="alert warning">"{name} is waiting for review, and will stay undecided."</p>
    }
  </ReasonDialog>
}

view ReopenDialog(record: Record, on.close) {
  live entry_count = calls.deciding_on(record.history.size)

  <ReasonDialog
    title="Reopen {record.number}"
    accept="Reopen it"
    done="The permit is open again."
    on.confirm={await Server.permits.reopen(record.number, @entry_count.seen, value)}
    on.close={on.close()}
  />
}
