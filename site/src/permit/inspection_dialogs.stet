// The dialogs in which an inspector records what they found, and a technician says what's required.
import calls { Seen }
import widgets/toasts
import ../../../share/inspection_kind { InspectionKind }
import ../../../share/sheet_revision { SheetRevision }
import ../../../src/inspections
import ../../../src/model/entry { Outcome }
import ../../../src/model/texts { Reason }
import ../../../src/permits
import ../../../src/record/findings { FlagRecord, ResultRecord }
import ../../../src/records { Record }
import ./parts { FlaggedSheets, Reasoned }
import ../dialogs { FormButtons, FormDialog, ReasonDialog, ReasonField }

pub type InspectionTask =
  | record_result(InspectionKind)
  | strike(ResultRecord)
  | clear(FlagRecord)
  | add_requirement(InspectionKind)
  | waive(InspectionKind)

pub view InspectionDialog(record: Record, chosen: InspectionTask, on.close) {
  live number = record.number

  match chosen {
    :record_result(kind) => <ResultDialog record={record} kind={kind} on.close={on.close()}/>
    :strike(mistake) => <ReasonDialog
      title="Strike out this {mistake.kind.title} result"
      accept="Strike it out"
      done="The result is struck out."
      on.confirm={await Server.inspections.strike_result(@number, mistake.recorded.entry, value)}
      on.close={on.close()}
    >
      <Reasoned verb="Recorded as {mistake.outcome.name}" stamp={mistake.recorded}/>
      <p>"It will stay in the history, but no longer count."</p>
    </ReasonDialog>
    :clear(flag) => <ReasonDialog
      title="Clear the flag on {flag.kind.title}"
      accept="Clear it"
      done="The flag is cleared."
      label="Why it can be cleared"
      on.confirm={await Server.inspections.clear_flag(@number, flag.id, value)}
      on.close={on.close()}
    >
      <p>"{flag.summary} after this inspection passed."</p>
      <FlaggedSheets flag={flag}/>
      if flag.submitted is some(submission) { <Reasoned verb="Submitted" stamp={submission}/> }
      <p class="alert">
        "If the work no longer complies, leave the flag open and record a new result."
      </p>
    </ReasonDialog>
    :add_requirement(kind) => <ReasonDialog
      title="Require {kind.title}"
      accept="Require it"
      done="{kind.title} is now required."
      on.confirm={await Server.permits.require_inspection(@number, kind, value)}
      on.close={on.close()}
    />
    :waive(kind) => <ReasonDialog
      title="Waive {kind.title}"
      accept="Waive it"
      done="{kind.title} is no longer required."
      on.confirm={await Server.permits.waive_inspection(@number, kind, value)}
      on.close={on.close()}
    />
  }
}

// What an inspector ticks: a revision, and the entry that put it in force. So a tick doesn't pass
// to the sheet's next revision, and doesn't return if its own does.
data Drawing { revision: SheetRevision, since: Int }

view ResultDialog(record: Record, kind: InspectionKind, on.close) {
  live drawings = drawings_of(record)

  // These fall behind the record until a press has told the inspector what changed.
  var seen = record.periods
  var ticks = Set<Drawing>()

  fn stop_if_changed(latest: Record) {
    if latest.periods == @seen { return }
    now = drawings_of(latest)
    lost = @ticks.filter(it => now.get(it.revision.sheet) != it)
    @ticks.remove_all(lost)
    @seen = latest.periods
    fail calls.invalid(change_text(lost.keys(), now))
  }

  fn save(outcome: Outcome, reason: Reason) {
    stop_if_changed(record)
    await Server.inspections.record_result(
      record.number,
      // allow(unchecked-edit): `stop_if_changed` has just compared this with what was seen.
      Seen.of(record.in_force),
      kind,
      outcome,
      @ticks.map(it => it.revision.sheet),
      reason,
    ) catch error {
      // The server heard of the change first, and `record` stays as it was at the press.
      if error.code == "changed_elsewhere" {
        answer = await Server.records.show(record.number)
        stop_if_changed(answer.record else panic("it has been issued"))
      }

      fail error
    }

    toasts.show("The result is recorded.", kind: :success)
    on.close()
  }

  <FormDialog title="Record the {kind.title} inspection" on.close={on.close()}>
    // allow(unchecked-edit): this adds a result, and no field starts from a saved value.
    <form key={kind} on.submit={await save(form)}>
      <fieldset name="sheets" class="choices">
        <legend>"Sheets that you checked"</legend>
        if record.in_force.is_empty() {
          <p class="alert warning">
            "No drawing has been approved yet, so there's nothing to inspect against."
          </p>
        }
        for sheet in record.sheets key sheet.number {
          drawing = @drawings.get(sheet.number) else continue
          <label>
            <input
              type="checkbox"
              key={drawing}
              name="sheets"
              value={sheet.number}
              checked={@ticks.has(drawing)}
              on.change={if checked { @ticks.add(drawing) } else { @ticks.swap_remove(drawing) }}
            />
            <span>
              <span class="sheet-number">{drawing.revision.name()}</span> " · {sheet.title}"
            </span>
          </label>
        }
      </fieldset>
      <fieldset name="outcome" class="choices in-columns">
        <legend>"Result"</legend>
        <label><input type="radio" name="outcome" value="passed" required/> "Pass"</label>
        <label><input type="radio" name="outcome" value="failed" required/> "Fail"</label>
      </fieldset>
      <ReasonField label="What you found"/>
      <FormButtons accept="Record it" on.cancel={on.close()}/>
    </form>
  </FormDialog>
}

// Those in force, by their sheets' numbers.
fn drawings_of(record: Record) -> Map<Text, Drawing> {
  current = record.periods.filter(it => it.until is none)
  Map.of(current, it => (it.revision.sheet, Drawing { revision: it.revision, since: it.entry }))
}

fn change_text(lost: [Drawing], drawings: Map<Text, Drawing>) -> Text {
  var text = "The drawings in force have changed since you saw them. "
  for Drawing { revision, .. } in lost.sorted_by(it => it.revision.sheet) {
    now = match drawings.get(revision.sheet)?.revision.label {
      some(label) if label == revision.label => "though it's now back in force"
      some(label) => "and Rev {label} is now in force"
      none => "and no revision is now in force"
    }

    text.add("{revision.name()} lost its tick, {now}. ")
  }

  "{text}Check the revisions again."
}
