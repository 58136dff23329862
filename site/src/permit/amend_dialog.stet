// Where the technician corrects a permit's details, or passes it to another contractor.
import editing { Draft }
import widgets/combobox { Option }
import widgets/toasts
import ../../../src/people
import ../../../src/permits
import ../../../src/records { Record }
import ../contractor_options
import ../layout { Field }
import ../dialogs { FormButtons, FormDialog, ReasonField }

pub view AmendDialog(record: Record, on.close) {
  live contractors = Server.people.contractors()
  live saved = Option { value: record.particulars.contractor_id else "", label: record.contractor }
  var draft = Draft.of(record.particulars)
  var typed = ""

  <FormDialog title="Amend the details" on.close={on.close()}>
    <form
      edits={edit @draft}
      key={record.number}
      on.submit={
        await Server.permits.amend(record.number, form)
        toasts.show("The details are amended.", kind: :success)
        on.close()
      }
    >
      <div class="pair">
        <Field label="Site address" value={edit @draft.address} required/>
        <Field label="Owner" value={edit @draft.owner} required/>
      </div>
      <Field label="Work" value={edit @draft.work} required/>
      <div>
        <label>
          "Contractor"
          <combobox.SelectField
            value={edit @draft.contractor_id}
            saved={@saved}
            options={@contractors.map(it => contractor_options.matching(it, @typed))}
            on.search={@typed = value}
          />
        </label>
      </div>
      <ReasonField label="Reason"/>
      <FormButtons accept="Amend it" on.cancel={on.close()}/>
    </form>
  </FormDialog>
}
