// One permit's record. The date that's chosen is kept in the address, so it can be sent as a link.
import time { Date }
import widgets/tabs
import ../../../src/records { Record }
import ../../../src/same_address
import ../dialogs { CloseAllFormDialogs }
import ../layout { Shell }
import ./close_out { CloseOut }
import ./date_bar { DateBar }
import ./drawings_tab { DrawingsTab }
import ./history_list { HistoryTab }
import ./inspections_tab { InspectionsTab }
import ./notes_tab { NotesTab }
import ./other_permits { OtherPermits }
import ./title_block { TitleBlock }

table Part    | title: Str {
  drawings    | "Drawings"
  inspections | "Inspections"
  history     | "History"
  notes       | "Staff notes"
}

view PermitScreen(
  number: Text,
  edit part: Part = :drawings,
  edit day: Date? = none,
  edit entry: Int? = none,
) at "/permits/{number}" in Shell {
  live page = await Server.records.show(number, @day, @entry)
  live others = await Server.same_address.others(number)
  live parts = Part.all.filter(it => it is not :notes or @page.may_see_notes)
  live shown_part = if @parts.has(@part) { @part } else { :drawings }

  <title>"{number} · Permit Drawing Register"</title>
  <DateBar page={@page} day={@day} on.choose={(@day, @entry) = (value, none)}/>

  // Back and Forward can bring up a past view while a dialog is open. This sets a global in
  // dialogs.stet, which closes it.
  if @page.viewpoint is not :present { <CloseAllFormDialogs/> }
  if @page.record is some(record) {
    <TitleBlock record={record}><CloseOut record={record}/></TitleBlock>
    // The list is today's, and nothing that happens later may change a past day.
    if @page.viewpoint is :present { <OtherPermits others={@others}/> }
    <tabs.Tabs
      id="parts"
      aria-label="Parts of the record"
      items={@parts}
      selected={@shown_part}
      on.select={@part = value}
    >
      view label(choice) { <PartLabel part={choice} record={record}/> }
    </tabs.Tabs>
    <tabs.Panel id="parts">
      match @shown_part {
        :drawings => <DrawingsTab record={record} axis={@page.axis}/>
        :inspections => <InspectionsTab record={record}/>
        :history => <HistoryTab number={number} lines={record.history}/>
        :notes => <NotesTab number={number} viewpoint={@page.viewpoint}/>
      }
    </tabs.Panel>
  } else {
    <p class="empty">"This permit hadn't been issued yet."</p>
  }
}

// A tab's name, and how much behind it is waiting for someone.
view PartLabel(part: Part, record: Record) {
  live waiting = record.waiting.size
  live flags = record.findings.flags.count(flag => flag.cleared is none)

  {part.title}
  if part is :drawings and @waiting > 0 {
    <span class="badge warning wide-only">"{@waiting} waiting"</span>
  }
  if part is :inspections and @flags > 0 {
    <span class="badge warning wide-only">{@flags.with_noun("flag", "flags")}</span>
  }
}
