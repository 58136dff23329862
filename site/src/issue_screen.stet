// Where the technician issues a permit.
import router
import widgets/combobox
import ../../share/inspection_kind { InspectionKind }
import ../../src/people
import ../../src/permits
import ./contractor_options
import ./layout { Field, Shell }
import ./dialogs { FormButtons, ReasonField }

view IssueScreen() at "/issue" in Shell {
  live contractors = await Server.people.contractors()
  var typed = ""

  <title>"Issue a permit"</title>
  <h1>"Issue a permit"</h1>
  <form
    class="card long-form"
    on.submit={
      // allow(unchecked-edit): the only default is the usual wording for a new entry.
      number = await Server.permits.issue(form)
      router.replace("/permits/{number}")
    }
  >
    <div class="pair">
      <Field label="Site address" name="address" required autocomplete="off" autofocus/>
      <Field label="Owner" name="owner" required autocomplete="off"/>
    </div>
    <Field label="Work" name="work" required autocomplete="off"/>
    <div>
      <label>
        "Contractor"
        <combobox.SearchableSelect
          name="contractor_id"
          placeholder="Search by name or email"
          required
          options={contractor_options.matching(@contractors, @typed)}
          on.search={@typed = value}
        />
      </label>
      <small class="muted">
        "If they have no account, " <a href="/people">"invite them"</a> " first."
      </small>
    </div>
    <fieldset name="required" class="choices in-columns">
      <legend>"Required inspections"</legend>
      for kind in InspectionKind.all key kind {
        <label><input type="checkbox" name="required" value={kind.name}/> {kind.title}</label>
      }
    </fieldset>
    <ReasonField label="Grounds for issue" usual_reason="Application complete and fees paid."/>
    <FormButtons accept="Issue permit" on.cancel={router.push("/")}/>
  </form>
}
