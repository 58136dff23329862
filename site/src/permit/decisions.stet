// The buttons and the dialog for deciding on a revision or a set, which are the same for both. Here
// `name` is short, as in "A-101 Rev 2" or "Set 1".
import ../../../src/model/texts { Reason }
import ../../../src/record/stamp { Stamp }
import ../../../src/state { Powers }
import ../dialogs { ReasonDialog }

pub table Decision | verb: Str  | outcome: Str {
  withdraw         | "Withdraw" | "is withdrawn"
  approve          | "Approve"  | "is now in force"
  send_back        | "Return"   | "is returned to the contractor"
  rescind          | "Rescind"  | "is no longer in force"
}

// A reviewer isn't offered a decision on what they submitted themselves.
fn may_review(may: Powers, submitted: Stamp) -> Bool {
  may.review and not may.review_except.has(submitted.entry)
}

// What the reader may do with one that's waiting.
pub view WaitingButtons(name: Str, submitted: Stamp, may: Powers, on.decide: Decision) {
  if may_review(may, submitted) {
    <div class="row">
      <button aria-label="Return {name}" on.click={on.decide(:send_back)}>"Return"</button>
      <button class="primary" aria-label="Approve {name}" on.click={on.decide(:approve)}>
        "Approve"
      </button>
    </div>
  } else if may.submit {
    <button aria-label="Withdraw {name}" on.click={on.decide(:withdraw)}>"Withdraw"</button>
  }
}

// What they may do with one that's in force.
pub view InForceButtons(name: Str, submitted: Stamp, may: Powers, on.decide: Decision) {
  if may_review(may, submitted) {
    <button class="ghost small" aria-label="Rescind {name}" on.click={on.decide(:rescind)}>
      "Rescind"
    </button>
  }
}

// `children` says what will follow from the decision.
pub view DecisionDialog(
  decision: Decision,
  name: Str,
  full_name: Str,
  children: view(),
  on.confirm: Reason,
  on.close,
) {
  live subject = if decision is :rescind { "the approval of {full_name}" } else { Text(full_name) }

  <ReasonDialog
    title="{decision.verb} {@subject}"
    accept="{decision.verb} it"
    done="{name} {decision.outcome}."
    label={if decision is :send_back { "What has to change" } else { "Reason" }}
    usual_reason={if decision is :approve { "Reviewed for code compliance." } else { "" }}
    on.confirm={await on.confirm(value)}
    on.close={on.close()}
  >
    children()
  </ReasonDialog>
}
