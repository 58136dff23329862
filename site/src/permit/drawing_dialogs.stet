// The dialogs in which a contractor records a revision, and a reviewer decides on it.
import locale
import widgets/toasts
import ../../../share/sheet_revision { SheetRevision }
import ../../../src/model/texts { Reason }
import ../../../src/record/drawings { RevisionRecord, Sheet }
import ../../../src/records { Record }
import ../../../src/sheets
import ../layout { Field }
import ../one_line { on_one_line }
import ./decisions { Decision, DecisionDialog }
import ./drawing_link { DrawingLink }
import ./parts { Reasoned }
import ../dialogs { FormButtons, FormDialog, ReasonField }

// Each holds what the person was looking at. If that's decided by someone else meanwhile, their
// dialog stays, and the server tells them what happened.
pub type DrawingTask = add_sheet | revise(Sheet) | decide(Decision, RevisionRecord)

pub view DrawingDialog(record: Record, chosen: DrawingTask, on.close) {
  live number = record.number

  match chosen {
    :add_sheet => <SubmitDialog number={@number} sheet={none} on.close={on.close()}/>
    :revise(sheet) => <SubmitDialog number={@number} sheet={sheet} on.close={on.close()}/>
    :decide(decision, revision) => <RevisionDecision
      record={record}
      decision={decision}
      revision={revision}
      on.close={on.close()}
    />
  }
}

view RevisionDecision(record: Record, decision: Decision, revision: RevisionRecord, on.close) {
  live name = revision.id.name()

  fn save(reason: Reason) {
    (number, id, seen) = (record.number, revision.id, revision.submitted.entry)
    match decision {
      :withdraw => await Server.sheets.withdraw(number, id, reason, seen)
      :approve => await Server.sheets.approve(number, id, reason, seen)
      :send_back => await Server.sheets.send_back(number, id, reason, seen)
      :rescind => await Server.sheets.rescind(number, id, reason)
    }
  }

  <DecisionDialog
    decision={decision}
    name={@name}
    full_name={@name}
    on.confirm={await save(value)}
    on.close={on.close()}
  >
    match decision {
      :withdraw => <p>"It won't be reviewed, and its label can be used again."</p>
      :approve => {
        <Reasoned verb="Submitted" stamp={revision.submitted}/>
        <DrawingLink number={record.number} submitted={revision.submitted}/>
        <FlagWarning record={record} revision={revision.id}/>
      }
      :send_back => <Reasoned verb="Submitted" stamp={revision.submitted}/>
      :rescind => {
        <p>
          "If an earlier revision was approved, that comes back into force. The days in between still show this one."
        </p>
        <FlagWarning record={record} revision={revision.id}/>
      }
    }
  </DecisionDialog>
}

view FlagWarning(record: Record, revision: SheetRevision) {
  live passes = record.sheets.first_where(it => it.number == revision.sheet)?.relied_on_by else []

  if not @passes.is_empty() {
    <p class="alert warning">
      "This will flag {@passes.size.with_noun("passed inspection", "passed inspections")}: {locale.list(@passes)}."
    </p>
  }
}

// `sheet` is none for one that's new to the permit.
view SubmitDialog(number: Str, sheet: read Sheet?, on.close) {
  live title = if sheet is some(known) { "Revise {known.number}" } else { "Add a sheet" }

  <FormDialog title={@title} on.close={on.close()}>
    <form
      key={@title}
      on.submit={
        // allow(unchecked-edit): this adds a revision, and its defaults are only suggestions.
        await Server.sheets.submit(number, form)
        toasts.show("The revision is waiting for review.", kind: :success)
        on.close()
      }
    >
      <div class="pair">
        <Field
          label="Sheet number"
          name="sheet"
          value={sheet?.number else ""}
          readonly={sheet is not none}
          placeholder="A-101"
          required
          autocomplete="off"
        />
        <Field
          label="Revision, as printed"
          name="label"
          value={sheet.map(it => label_after(it.latest.id.label)) else "0"}
          required
          autocomplete="off"
        />
      </div>
      <Field
        label="Sheet title"
        name="title"
        value={on_one_line(sheet?.latest.title else "")}
        required
        autocomplete="off"
      />
      <ReasonField
        label="Description of the change"
        usual_reason={if sheet is none { "Issued for permit." } else { "" }}
        autofocus={sheet is not none}
      />
      <Field
        label="The drawing, as a PDF or a picture of up to 25 MB (optional)"
        name="drawing"
        type="file"
        accept="application/pdf,image/*"
      />
      <FormButtons accept="Submit for review" on.cancel={on.close()}/>
    </form>
  </FormDialog>
}

// A guess at the next label, or "" if there's no plain one.
fn label_after(label: Str) -> Text {
  if label.to_int() is some(number) and number < 9_999 { return "{number + 1}" }
  if label.bytes is [letter] and letter is 'A'..='Y' { "{Char(letter + 1)}" } else { "" }
}

expect ["0", "9", "B", "Z", "1A"].map(label_after) == ["1", "10", "C", "", ""]
