// The inspections that a permit requires, each with the result that counts.
import extra/data_table
import ../../../share/sheet_revision { SheetRevision }
import ../../../src/record/findings { Progress, Requirement, ResultRecord }
import ../../../src/records { Record }
import ../../../src/state { Powers }
import ./inspection_dialogs { InspectionTask }
import ./parts { Reasoned }

pub view RequirementTable(record: Record, is_for_paper: Bool = false, on.choose: InspectionTask) {
  live has_buttons = not is_for_paper and (record.may.inspect or record.may.waive)
  live columns = [
    data_table.column("kind", "Inspection", sortable: false, width: 150),
    data_table.column("progress", "Result", sortable: false, width: 140, cell_class: "card-top"),
    data_table.column(
      "checked",
      "Checked against",
      width: 200,
      cell_class: "wrap",
      has_data: false,
    ),
    data_table.column("remarks", "Remarks", cell_class: "wrap", has_data: false),
    data_table.actions_column("Actions", width: 180),
  ].filter(column => @has_buttons or not column.is_actions)

  live table = data_table.table(record.findings.required, row => row.kind.name, @columns)

  <data_table.Table table={@table} label="Required inspections" class="requirements">
    view cell(row, field) {
      match (field, row.latest) {
        ("kind", _) => <strong>{row.kind.title}</strong>
        ("progress", _) => <ProgressBadge progress={row.progress}/>
        ("actions", _) => <RequirementButtons
          row={row}
          may={record.may}
          on.choose={on.choose(value)}
        />
        ("checked", some(latest)) => <CheckedSheets
          checked={latest.checked}
          in_force={record.in_force}
        />
        ("remarks", some(latest)) => <Reasoned verb="Recorded" stamp={latest.recorded}/>
        else => <span class="muted">"—"</span>
      }
    }
  </data_table.Table>
}

view ProgressBadge(progress: Progress) {
  match progress {
    :not_inspected => <span class="badge">"Not inspected"</span>
    :failed => <span class="badge danger">"Failed"</span>
    :flagged => <span class="badge warning">"Passed, flagged"</span>
    :passed => <span class="badge success">"Passed"</span>
  }
}

pub view CheckedSheets(checked: [SheetRevision], in_force: [SheetRevision]) {
  <ul class="checked">
    for revision in checked key revision.sheet {
      <li>
        <span class="sheet-number">{revision.name()}</span>
        match in_force.first_where(it => it.sheet == revision.sheet) {
          some(now) => if now != revision { <span class="muted">" now Rev {now.label}"</span> }
          none => <span class="muted">" rescinded"</span>
        }
      </li>
    }
  </ul>
}

view RequirementButtons(row: Requirement, may: Powers, on.choose: InspectionTask) {
  <div class="row-buttons">
    if may.inspect {
      if row.latest is some(latest) {
        <StrikeButton mistake={latest} on.choose={on.choose(value)}/>
      }
      <button
        class="small"
        aria-label="Record {row.kind.title}"
        on.click={on.choose(:record_result(row.kind))}
      >
        "Record"
      </button>
    }
    if may.waive and row.latest is none {
      <button
        class="ghost small"
        aria-label="Waive {row.kind.title}"
        on.click={on.choose(:waive(row.kind))}
      >
        "Waive"
      </button>
    }
  </div>
}

pub view StrikeButton(mistake: ResultRecord, on.choose: InspectionTask) {
  <button
    class="ghost small"
    aria-label="Strike out entry {mistake.recorded.entry}"
    on.click={on.choose(:strike(mistake))}
  >
    "Strike out"
  </button>
}
