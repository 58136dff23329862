// The sheets, each with the revision that's in force.
import extra/data_table { Query }
import ../../../src/record/drawings { RevisionRecord, Sheet }
import ../../../src/records { Record }
import ../../../src/state { Powers }
import ./decisions { InForceButtons }
import ./drawing_dialogs { DrawingTask }
import ./drawing_link { DrawingLink }
import ./parts { Reasoned, RevisionTag, Submitted }

pub view SheetTable(
  record: Record,
  is_for_paper: Bool = false,
  on.open: Text,
  on.choose: DrawingTask,
) {
  live has_buttons = not is_for_paper and (record.may.submit or record.may.review)
  var query = Query { page_size: 1_000 }
  live columns = [
    data_table.column("number", "Sheet", sortable: false, width: 190, cell_class: "wrap"),
    data_table.column("in_force", "In force", width: 110, cell_class: "card-top", has_data: false),
    data_table.column("change", "Change", cell_class: "wrap", has_data: false),
    data_table.column("approval", "Approval", cell_class: "wrap", has_data: false),
    data_table.actions_column("Actions", width: 96),
  ].filter(column => @has_buttons or not column.is_actions)

  live table = data_table.table(
    record.sheets,
    sheet => sheet.number,
    @columns,
    @query,
    on.query: @query = value,
  )

  <data_table.Table
    table={@table}
    label="Sheets"
    class="sheets"
    empty="No sheets have been recorded."
  >
    view cell(sheet, field) {
      if field == "number" {
        <div>
          if is_for_paper {
            <span class="sheet-number">{sheet.number}</span>
          } else {
            <button class="link sheet-number" on.click={on.open(sheet.number)}>
              {sheet.number}
            </button>
          }
          <small>{sheet.title}</small>
        </div>
      } else if field == "actions" {
        <SheetButtons sheet={sheet} may={record.may} on.choose={on.choose(value)}/>
      } else if sheet.in_force is some(revision) {
        <InForceCell number={record.number} revision={revision} field={field}/>
      } else if field == "in_force" {
        <span class="muted">"None"</span>
      }
    }
  </data_table.Table>
  if @table.page_count > 1 { <data_table.Footer table={@table}/> }
}

view InForceCell(number: Str, revision: RevisionRecord, field: Str) {
  match field {
    "in_force" => <RevisionTag label={revision.id.label}/>
    "change" => <div>
      <Submitted stamp={revision.submitted} set={revision.set}/>
      <DrawingLink number={number} submitted={revision.submitted}/>
    </div>
    else => if revision.decided is some(approval) { <Reasoned verb="Approved" stamp={approval}/> }
  }
}

view SheetButtons(sheet: Sheet, may: Powers, on.choose: DrawingTask) {
  if may.submit and sheet.latest.status is not :waiting {
    <button class="small" aria-label="Revise {sheet.number}" on.click={on.choose(:revise(sheet))}>
      "Revise"
    </button>
  }
  if sheet.in_force is some(revision) {
    <InForceButtons
      name={revision.id.name()}
      submitted={revision.submitted}
      may={may}
      on.decide={on.choose(:decide(value, revision))}
    />
  }
}
