// A permit's drawings: what's in force, and what's outstanding.
import icons { Icon }
import widgets/dialog
import ../../../src/record/drawings { Sheet }
import ../../../src/records { Axis, Record }
import ./cards { RevisionCard, SetCard }
import ./drawing_dialogs { DrawingDialog, DrawingTask }
import ./history_list { HistoryList }
import ./parts { RevisionTag }
import ./set_dialogs { SetDialog, SetTask }
import ./sheet_table { SheetTable }
import ./timeline_chart { TimelineChart, period_text }

pub view DrawingsTab(record: Record, axis: Axis) {
  var opened: Text? = none
  var chosen: DrawingTask? = none
  var set_task: SetTask? = none
  live outstanding_sheets = record.sheets.filter(sheet => not sheet.outstanding.is_empty())
  live outstanding_sets = record.sets.filter(set => set.is_outstanding)
  live other_sets = record.sets.filter(set => not set.is_outstanding)

  if not @outstanding_sheets.is_empty() or not @outstanding_sets.is_empty() {
    <h2>"Not approved"</h2>
    <ul class="attention proposals">
      for set in @outstanding_sets key set.number {
        <SetCard record={record} set={set} on.choose={@set_task = value}/>
      }
      for sheet in @outstanding_sheets key sheet.number {
        for revision in sheet.outstanding key revision.submitted.entry {
          <RevisionCard
            record={record}
            sheet={sheet}
            revision={revision}
            on.choose={@chosen = value}
          />
        }
      }
    </ul>
  }

  <header class="part-header">
    <h2>"Sheets"</h2>
    if record.may.submit {
      <div class="row">
        <button on.click={@chosen = :add_sheet}><Icon name={icons.plus}/>"Add a sheet"</button>
        <button on.click={@set_task = :submit}><Icon name={icons.layers}/>"Submit a set"</button>
      </div>
    }
  </header>
  <SheetTable record={record} on.open={@opened = value} on.choose={@chosen = value}/>
  if not @other_sets.is_empty() {
    <h2>"Sets"</h2>
    <ul class="attention settled other-sets">
      for set in @other_sets.reversed() key set.number {
        <SetCard record={record} set={set} on.choose={@set_task = value}/>
      }
    </ul>
  }

  if not record.periods.is_empty() { <TimelineChart record={record} axis={axis}/> }

  if @chosen is some(chosen) {
    <DrawingDialog record={record} chosen={chosen} on.close={@chosen = none}/>
  }

  if @set_task is some(set_task) {
    <SetDialog record={record} chosen={set_task} on.close={@set_task = none}/>
  }

  if record.sheets.first_where(it => it.number == @opened) is some(sheet) {
    <SheetDrawer record={record} sheet={sheet} on.close={@opened = none}/>
  }
}

// Everything that has happened to one sheet.
view SheetDrawer(record: Record, sheet: Sheet, on.close) {
  live lines = record.history.filter(line => line.sheets.has(sheet.number)).reversed()

  <dialog.Sheet
    side={:right}
    class="drawer"
    aria-label="Sheet {sheet.number}"
    on.close={on.close()}
  >
    <header class="part-header">
      <h2>"{sheet.number} · {sheet.title}"</h2>
      <button class="ghost icon" aria-label="Close" on.click={on.close()}>
        <Icon name={icons.x}/>
      </button>
    </header>
    if sheet.in_force is none { <p>"No revision is in force."</p> }
    <ul class="periods">
      for period in record.periods.reversed()
          if period.revision.sheet == sheet.number
          key period.entry {
        <li class.muted={period.until is not none}>
          <RevisionTag label={period.revision.label}/> " {period_text(period)}"
        </li>
      }
    </ul>
    <HistoryList number={record.number} lines={@lines} sheet={sheet.number}/>
  </dialog.Sheet>
}
