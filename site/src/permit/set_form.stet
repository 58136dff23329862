// The dialog in which a contractor types or pastes a set's rows, and submits it.
import icons { Icon }
import widgets/toasts
import ../../../src/record/set_records { SetRecord }
import ../../../src/sets { TypedRow }
import ../layout { Field }
import ../one_line { on_one_line }
import ./pasted_rows { is_blank, rows_in }
import ../dialogs { FormButtons, FormDialog, ReasonField }

data FormRow { key id: Int, typed: TypedRow }

// `earlier` is the set that's being resubmitted, if any.
pub view SubmitSetDialog(number: Str, earlier: read SetRecord?, on.close) {
  var rows = first_rows(earlier)
  var next_id = first_rows(earlier).size
  var pasted = ""
  live title = if earlier is some(set) { "Resubmit {set.title}" } else { "Submit a set" }

  fn add_row(typed: TypedRow) {
    @rows.push(FormRow { id: @next_id, typed })
    @next_id += 1
  }

  // So that the server counts the rows as the form does.
  fn drop_blank_rows() { @rows.retain(row => not is_blank(row.typed)) }

  fn add_pasted(text: Str) {
    added = rows_in(text)
    @pasted = ""
    if added.is_empty() { return }
    drop_blank_rows()
    for typed in added { add_row(typed) }
  }

  <FormDialog title={@title} on.close={on.close()}>
    <form
      class="set-form"
      key={@title}
      on.submit={
        drop_blank_rows()
        // allow(unchecked-edit): this adds a set, and its defaults are only suggestions.
        await Server.sets.submit(number, @rows.map(it => it.typed), form)
        toasts.show("The set is waiting for review.", kind: :success)
        on.close()
      }
    >
      <Field
        label="Name of the set"
        name="name"
        value={on_one_line(earlier?.name else "")}
        required
        autocomplete="off"
      />
      <ReasonField label="Description of the change"/>
      <label>
        "Paste rows from a spreadsheet"
        <textarea
          rows="1"
          placeholder="Sheet number, revision, title, description"
          value={edit @pasted}
          on.input={if value.has('\t') { add_pasted(value) }}
          on.change={add_pasted(value)}
        ></textarea>
      </label>
      <p class="muted">
        "A sheet that the permit has keeps its title if you leave that empty. A row with no description has the set's."
      </p>
      <ol>
        // A row that moves up is drawn afresh, which drops any refusal that has its old number.
        for i, row in @rows key (row.id, i) {
          <RowFields
            index={i}
            typed={edit @rows[i].typed}
            on.paste={add_pasted(value)}
            on.remove={@rows.retain(it => it.id != row.id)}
          />
        }
      </ol>
      <div class="row">
        <button type="button" on.click={add_row(TypedRow {})}>
          <Icon name={icons.plus}/>"Add a row"
        </button>
        <span class="muted" role="status">{@rows.size.with_noun("row", "rows")}</span>
      </div>
      <Field
        label="The drawings, as one PDF or picture of up to 25 MB (optional)"
        name="drawing"
        type="file"
        accept="application/pdf,image/*"
      />
      <FormButtons accept="Submit for review" on.cancel={on.close()}/>
    </form>
  </FormDialog>
}

// The fields have names so that the server can point at one. Enter doesn't submit half a set.
view RowFields(index: Int, edit typed: TypedRow, on.paste: Text, on.remove) {
  live row = "Row {index + 1}"

  <li>
    <span class="row-number" aria-hidden="true">"{index + 1}"</span>
    <input
      class="sheet"
      name="rows[{index}].sheet"
      aria-label="{@row} sheet number"
      placeholder="Sheet"
      autocomplete="off"
      value={edit @typed.sheet}
      on.keydown.enter={event.prevent_default()}
      on.paste={
        if event.text.has('\t') {
          event.prevent_default()
          on.paste(event.text)
        }
      }
    />
    <input
      class="label"
      name="rows[{index}].label"
      aria-label="{@row} revision"
      placeholder="Rev"
      autocomplete="off"
      value={edit @typed.label}
      on.keydown.enter={event.prevent_default()}
    />
    <input
      class="title"
      name="rows[{index}].title"
      aria-label="{@row} title"
      placeholder="Title"
      autocomplete="off"
      value={edit @typed.title}
      on.keydown.enter={event.prevent_default()}
    />
    <textarea
      class="description"
      name="rows[{index}].description"
      aria-label="{@row} description"
      placeholder="Description"
      rows="1"
      value={edit @typed.description}
    ></textarea>
    <button
      type="button"
      class="ghost icon"
      aria-label="Remove row {index + 1}"
      on.click={on.remove()}
    >
      <Icon name={icons.x}/>
    </button>
  </li>
}

fn first_rows(earlier: read SetRecord?) -> List<FormRow> {
  set = earlier else return List.filled_by(2, id => FormRow { id, typed: TypedRow {} })
  List.filled_by(set.rows.size, id => {
    row = set.rows[id]
    typed = TypedRow {
      sheet: row.sheet,
      label: row.label,
      title: on_one_line(row.title),
      description: row.description else "",
    }

    FormRow { id, typed }
  })
}
