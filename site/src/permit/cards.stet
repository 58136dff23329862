// The card for a revision or a set, with what has become of it and the buttons that act on it.
import icons { Icon }
import ../../../src/model/permit { RevisionStatus }
import ../../../src/record/drawings { RevisionRecord, Sheet }
import ../../../src/record/set_records { SetRecord }
import ../../../src/record/stamp { Stamp }
import ../../../src/records { Record }
import ./decisions { InForceButtons, WaitingButtons }
import ./drawing_dialogs { DrawingTask }
import ./drawing_link { DrawingLink }
import ./parts { Reasoned, Submitted }
import ./set_dialogs { SetTask }
import ./set_rows { SetRows }

table status_title(status: RevisionStatus) -> Str {
  :waiting   => "Waiting for review"
  :approved  => "Approved"
  :returned  => "Returned"
  :withdrawn => "Withdrawn"
  :rescinded => "Rescinded"
}

// `set` is the one that a revision came in, if any.
view CardText(
  number: Str,
  title: Str,
  status: RevisionStatus,
  submitted: Stamp,
  decided: read Stamp?,
  set: Str? = none,
) {
  <div>
    <p class="row">
      <strong>{title}</strong>
      <span
        class="badge"
        class.warning={status is :waiting}
        class.success={status is :approved}
        class.danger={status is :returned | :rescinded}
      >
        {status_title(status)}
      </span>
    </p>
    <Submitted stamp={submitted} set={set}/>
    <DrawingLink number={number} submitted={submitted}/>
    if decided is some(decision) { <Reasoned verb={status_title(status)} stamp={decision}/> }
  </div>
}

// A revision only has a card while it's outstanding.
pub view RevisionCard(
  record: Record,
  sheet: Sheet,
  revision: RevisionRecord,
  on.choose: DrawingTask,
) {
  <li class.is-bad={revision.status is not :waiting}>
    <CardText
      number={record.number}
      title="{revision.id.name()} · {revision.title}"
      status={revision.status}
      submitted={revision.submitted}
      decided={revision.decided}
      set={revision.set}
    />
    if revision.status is :waiting {
      <WaitingButtons
        name={revision.id.name()}
        submitted={revision.submitted}
        may={record.may}
        on.decide={on.choose(:decide(value, revision))}
      />
    } else if record.may.submit and sheet.latest.status is not :waiting {
      <button
        class="primary"
        aria-label="Resubmit {sheet.number}"
        on.click={on.choose(:revise(sheet))}
      >
        "Resubmit"
      </button>
    }
  </li>
}

pub view SetCard(record: Record, set: SetRecord, on.choose: SetTask) {
  var shows_rows = set.status is :waiting and set.rows.size <= 8

  <li class="set" class.is-bad={set.is_setback}>
    <CardText
      number={record.number}
      title={set.title}
      status={set.status}
      submitted={set.submitted}
      decided={set.decided}
    />
    <SetButtons record={record} set={set} on.choose={on.choose(value)}/>
    <div class="set-sheets">
      <button
        class="link"
        aria-expanded={@shows_rows}
        aria-label="{set.rows.size} sheets in Set {set.number}"
        on.click={@shows_rows = not @shows_rows}
      >
        <Icon name={if @shows_rows { icons.chevron_down } else { icons.chevron_right }}/>
        "{set.rows.size} sheets"
      </button>
      if @shows_rows {
        <SetRows
          rows={set.rows}
          label="Sheets in Set {set.number}"
          outlook={if set.status is :waiting { :replacing } else { :no_change }}
        />
      }
    </div>
  </li>
}

view SetButtons(record: Record, set: SetRecord, on.choose: SetTask) {
  live name = "Set {set.number}"

  if set.status is :waiting {
    <WaitingButtons
      name={@name}
      submitted={set.submitted}
      may={record.may}
      on.decide={on.choose(:decide(value, set))}
    />
  } else if set.is_all_in_force {
    <InForceButtons
      name={@name}
      submitted={set.submitted}
      may={record.may}
      on.decide={on.choose(:decide(value, set))}
    />
  } else if set.status is :returned | :withdrawn and record.may.submit {
    <button
      class.primary={set.is_setback}
      aria-label="Resubmit {@name}"
      on.click={on.choose(:resubmit(set))}
    >
      "Resubmit"
    </button>
  }
}
