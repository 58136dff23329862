// A permit's record on one page, to print or to save as a PDF. It may be handed to an owner or a
// contractor, so it never has the staff notes.
import icons { Icon }
import locale
import router
import time { Date }
import ../../../share/town
import ../../../src/records
import ../layout { Shell }
import ./close_out { Readiness }
import ./date_bar { viewpoint_text }
import ./history_list { HistoryList }
import ./inspections_tab { FlagText }
import ./requirement_table { RequirementTable }
import ./sheet_table { SheetTable }
import ./title_block { TitleBlock }

view ExtractScreen(
  number: Text,
  day: Date? = none,
  entry: Int? = none,
) at "/permits/{number}/extract" in Shell {
  live page = await Server.records.show(number, day, entry)

  <title>"Extract of {number}"</title>
  <div class="row screen-only">
    <a href={router.with_current_query("/permits/{number}")}>"Back to the permit"</a>
    <button class="primary end" on.click={Window.print()}>
      <Icon name={icons.printer}/>"Print"
    </button>
  </div>
  <hgroup>
    <p class="eyebrow">"{town.name} · Building Department"</p>
    <h2>"Extract from the Permit Drawing Register, made {locale.date(@page.today, :long)}"</h2>
    <p class="viewpoint">{viewpoint_text(@page)}</p>
  </hgroup>
  if @page.record is some(record) {
    open_flags = record.findings.flags.filter(flag => flag.cleared is none)
    <TitleBlock record={record}><Readiness record={record}/></TitleBlock>
    <h2>"Sheets"</h2>
    <SheetTable record={record} is_for_paper={true}/>
    <h2>"Required inspections"</h2>
    <RequirementTable record={record} is_for_paper={true}/>
    if not open_flags.is_empty() {
      <h2>"Open flags"</h2>
      <ul class="attention flags">
        for flag in open_flags key flag.id { <li><FlagText flag={flag}/></li> }
      </ul>
    }
    <h2>"History"</h2>
    <HistoryList number={number} lines={record.history}/>
  } else {
    <p class="empty">"This permit hadn't been issued yet."</p>
  }
}
