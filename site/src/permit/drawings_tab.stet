// A permit's drawings: what's in force, and what has been proposed.
import icons { Icon }
import widgets/dialog
import ../../../src/record/drawings { Sheet }
import ../../../src/records { Record }
import ./history_list { HistoryList }
import ./parts { Reasoned, RevisionTag }
import ./sheet_table { SheetTable }

pub view DrawingsTab(record: Record) {
  var opened: Text? = none
  live proposed = record.sheets.filter(sheet => sheet.latest.status is :waiting | :returned)

  if not @proposed.is_empty() {
    <h2>"Not approved"</h2>
    <ul class="attention proposals">
      for sheet in @proposed key sheet.number { <Proposal sheet={sheet}/> }
    </ul>
  }

  <header class="part-header"><h2>"Sheets"</h2></header>
  <SheetTable sheets={record.sheets}>
    view name(sheet) {
      <button class="link sheet-number" on.click={@opened = sheet.number}>{sheet.number}</button>
    }
  </SheetTable>

  if record.sheets.first_where(it => it.number == @opened) is some(sheet) {
    <SheetDrawer record={record} sheet={sheet} on.close={@opened = none}/>
  }
}

// A sheet's latest revision, which is waiting for review or has been returned.
view Proposal(sheet: Sheet) {
  live revision = sheet.latest

  <li class.is-bad={@revision.status is :returned}>
    <div>
      <p class="row">
        <strong>"{@revision.id.name()} · {@revision.title}"</strong>
        if @revision.status is :waiting {
          <span class="badge warning">"Waiting for review"</span>
        } else {
          <span class="badge danger">"Returned"</span>
        }
      </p>
      <Reasoned verb="Submitted" stamp={@revision.submitted}/>
      if @revision.decided is some(decision) {
        <Reasoned verb="Returned" stamp={decision}/>
      }
    </div>
  </li>
}

// Everything that has happened to one sheet.
view SheetDrawer(record: Record, sheet: Sheet, on.close) {
  live lines = record.history.filter(line => line.sheets.has(sheet.number)).reversed()

  <dialog.Sheet
    side={:right}
    class="drawer"
    aria-label="Sheet {sheet.number}"
    on.close={on.close()}
  >
    <header class="part-header">
      <h2>"{sheet.number} · {sheet.title}"</h2>
      <button class="ghost icon" aria-label="Close" on.click={on.close()}>
        <Icon name={icons.x}/>
      </button>
    </header>
    <p class="row">
      if sheet.in_force is some(revision) {
        <span>"In force: " <RevisionTag label={revision.id.label}/></span>
      } else {
        "No revision is in force."
      }
    </p>
    <HistoryList lines={@lines}/>
  </dialog.Sheet>
}
