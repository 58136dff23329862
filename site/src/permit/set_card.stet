// One set, with what has become of it and the buttons that act on all of it.
import icons { Icon }
import ../../../src/model/permit { RevisionStatus }
import ../../../src/record/set_records { SetRecord }
import ../../../src/records { Record }
import ./drawing_link { DrawingLink }
import ./parts { Reasoned }
import ./set_dialogs { SetTask }
import ./set_rows { SetRows }

table status_title(status: RevisionStatus) -> Str {
  :waiting   => "Waiting for review"
  :approved  => "Approved"
  :returned  => "Returned"
  :withdrawn => "Withdrawn"
  :rescinded => "Rescinded"
}

pub view SetCard(record: Record, set: SetRecord, on.choose: SetTask) {
  var shows_rows = set.status is :waiting and set.rows.size <= 8

  <li class="set" class.is-bad={set.is_setback}>
    <div>
      <p class="row">
        <strong>{set.title}</strong>
        <span
          class="badge"
          class.warning={set.status is :waiting}
          class.success={set.status is :approved}
          class.danger={set.status is :returned | :rescinded}
        >
          {status_title(set.status)}
        </span>
      </p>
      <Reasoned verb="Submitted" stamp={set.submitted}/>
      <DrawingLink number={record.number} submitted={set.submitted}/>
      if set.decided is some(decision) {
        <Reasoned verb={status_title(set.status)} stamp={decision}/>
      }
    </div>
    <SetButtons record={record} set={set} on.choose={on.choose(value)}/>
    <div class="set-sheets">
      <button
        class="link"
        aria-expanded={@shows_rows}
        aria-label="{set.rows.size} sheets in Set {set.number}"
        on.click={@shows_rows = not @shows_rows}
      >
        <Icon name={if @shows_rows { icons.chevron_down } else { icons.chevron_right }}/>
        "{set.rows.size} sheets"
      </button>
      if @shows_rows {
        <SetRows
          rows={set.rows}
          label="Sheets in Set {set.number}"
          outlook={if set.status is :waiting { :replacing } else { :no_change }}
        />
      }
    </div>
  </li>
}

view SetButtons(record: Record, set: SetRecord, on.choose: SetTask) {
  live name = "Set {set.number}"
  live may_decide = record.may.review and not record.may.review_except.has(set.submitted.entry)

  if set.status is :waiting and @may_decide {
    <div class="row">
      <button aria-label="Return {@name}" on.click={on.choose(:send_back(set))}>"Return"</button>
      <button class="primary" aria-label="Approve {@name}" on.click={on.choose(:approve(set))}>
        "Approve"
      </button>
    </div>
  } else if set.is_all_in_force and @may_decide {
    <button class="ghost small" aria-label="Rescind {@name}" on.click={on.choose(:rescind(set))}>
      "Rescind"
    </button>
  } else if set.status is :waiting and record.may.submit {
    <button aria-label="Withdraw {@name}" on.click={on.choose(:withdraw(set))}>"Withdraw"</button>
  } else if set.status is :returned | :withdrawn and record.may.submit {
    <button
      class.primary={set.is_setback}
      aria-label="Resubmit {@name}"
      on.click={on.choose(:resubmit(set))}
    >
      "Resubmit"
    </button>
  }
}
