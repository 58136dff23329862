// One permit's record. The date that's chosen is kept in the address, so it can be sent as a link.
import time { Date }
import ../../../src/records
import ../layout { Shell }
import ./date_bar { DateBar }
import ./history_list { HistoryTab }
import ./title_block { TitleBlock }

view PermitScreen(
  number: Text,
  edit day: Date? = none,
  edit entry: Int? = none,
) at "/permits/{number}" in Shell {
  live page = await Server.records.show(number, @day, @entry)

  <title>"{number} · Permit Drawing Register"</title>
  <DateBar page={@page} day={@day} on.choose={(@day, @entry) = (value, none)}/>
  if @page.record is some(record) {
    <TitleBlock record={record}/>
    <HistoryTab lines={record.history}/>
  } else {
    <p class="empty">"This permit hadn't been issued yet."</p>
  }
}
