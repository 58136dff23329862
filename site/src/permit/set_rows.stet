// A set's sheets. They stay in rows on a phone, where thirty cards would be too long to read.
import extra/data_table { Query }
import ../../../src/record/set_records { RowRecord }

// Which label the last column gives for each sheet, if any.
pub type Outlook = no_change | replacing | going_back

pub view SetRows(rows: List<RowRecord>, label: Str, outlook: Outlook) {
  var query = Query { page_size: 200 }
  live columns = [
    data_table.column("sheet", "Sheet", sortable: false, cell_class: "wrap"),
    data_table.column("title", "Title and change", sortable: false, cell_class: "wrap"),
    data_table.column(
      "outlook",
      if outlook is :replacing { "Replaces" } else { "Back to" },
      hidden: outlook is :no_change,
      has_data: false,
    ),
  ]

  live table = data_table.table(rows, row => row.sheet, @columns, @query, on.query: @query = value)

  <data_table.Table table={@table} label={label} class="set-rows" cards={false}>
    view cell(row, field) {
      match field {
        "sheet" => <div class="sheet-number">
          <span>{row.sheet}</span> " " <span>"Rev {row.label}"</span>
        </div>
        "title" => <div>
          {row.title}
          if row.description is some(text) { <small class="reason">{text}</small> }
        </div>
        else => <OtherLabel
          label={if outlook is :replacing { row.replaces } else { row.goes_back_to }}
        />
      }
    }
  </data_table.Table>
}

view OtherLabel(label: Str?) {
  if label is some(known) { "Rev {known}" } else { <span class="muted">"Nothing"</span> }
}
