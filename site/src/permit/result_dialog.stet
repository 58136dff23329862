// The form in which an inspector ticks the revisions that they checked, and records a result.
import calls { Seen }
import widgets/toasts
import ../../../share/inspection_kind { InspectionKind }
import ../../../share/sheet_revision { SheetRevision }
import ../../../src/inspections
import ../../../src/model/entry { Outcome }
import ../../../src/model/texts { Reason }
import ../../../src/records { Record }
import ../dialogs { FormButtons, FormDialog, ReasonField }

// A tick is on a revision, and on the entry that put it in force. So it doesn't pass to the sheet's
// next revision, and doesn't return if its own does.
data Tick { revision: SheetRevision, since: Int }

pub view ResultDialog(record: Record, kind: InspectionKind, on.close) {
  live offered = ticks_on_offer(record)

  // These fall behind the record until a press has told the inspector what changed.
  var seen = record.periods
  var ticks = Set<Tick>()

  fn stop_if_changed(latest: Record) {
    if latest.periods == @seen { return }
    now = ticks_on_offer(latest)
    lost = @ticks.filter(it => now.get(it.revision.sheet) != it)
    @ticks.remove_all(lost)
    @seen = latest.periods
    fail calls.invalid(change_text(lost.keys(), now))
  }

  fn save(outcome: Outcome, reason: Reason) {
    stop_if_changed(record)
    await Server.inspections.record_result(
      record.number,
      // allow(unchecked-edit): `stop_if_changed` has just compared this with what was seen.
      Seen.of(record.in_force),
      kind,
      outcome,
      @ticks.map(it => it.revision.sheet),
      reason,
    ) catch error {
      // The server heard of the change first, and `record` stays as it was at the press.
      if error.code == "changed_elsewhere" {
        answer = await Server.records.show(record.number)
        stop_if_changed(answer.record else panic("it has been issued"))
      }

      fail error
    }

    toasts.show("The result is recorded.", kind: :success)
    on.close()
  }

  <FormDialog title="Record the {kind.title} inspection" on.close={on.close()}>
    // allow(unchecked-edit): this adds a result, and no field starts from a saved value.
    <form key={kind} on.submit={await save(form)}>
      <fieldset name="sheets" class="choices">
        <legend>"Sheets that you checked"</legend>
        if record.in_force.is_empty() {
          <p class="alert warning">
            "No drawing has been approved yet, so there's nothing to inspect against."
          </p>
        }
        for sheet in record.sheets key sheet.number {
          tick = @offered.get(sheet.number) else continue
          <label>
            <input
              type="checkbox"
              key={tick}
              name="sheets"
              value={sheet.number}
              checked={@ticks.has(tick)}
              on.change={if checked { @ticks.add(tick) } else { @ticks.swap_remove(tick) }}
            />
            <span>
              <span class="sheet-number">{tick.revision.name()}</span> " · {sheet.title}"
            </span>
          </label>
        }
      </fieldset>
      <fieldset name="outcome" class="choices in-columns">
        <legend>"Result"</legend>
        <label><input type="radio" name="outcome" value="passed" required/> "Pass"</label>
        <label><input type="radio" name="outcome" value="failed" required/> "Fail"</label>
      </fieldset>
      <ReasonField label="What you found"/>
      <FormButtons accept="Record it" on.cancel={on.close()}/>
    </form>
  </FormDialog>
}

// One for each revision in force, by its sheet's number.
fn ticks_on_offer(record: Record) -> Map<Text, Tick> {
  current = record.periods.filter(it => it.until is none)
  Map.of(current, it => (it.revision.sheet, Tick { revision: it.revision, since: it.entry }))
}

fn change_text(lost: [Tick], offered: Map<Text, Tick>) -> Text {
  var text = "The drawings in force have changed since you saw them. "
  for Tick { revision, .. } in lost.sorted_by(it => it.revision.sheet) {
    now = match offered.get(revision.sheet)?.revision.label {
      some(label) if label == revision.label => "though it's now back in force"
      some(label) => "and Rev {label} is now in force"
      none => "and no revision is now in force"
    }

    text.add("{revision.name()} lost its tick, {now}. ")
  }

  "{text}Check the revisions again."
}
