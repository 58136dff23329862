// One permit's record.
import ../../../src/records
import ../layout { Shell }
import ./history_list { HistoryTab }
import ./title_block { TitleBlock }

view PermitScreen(number: Text) at "/permits/{number}" in Shell {
  live record = await Server.records.show(number)

  <title>"{number} · {@record.particulars.address}"</title>
  <TitleBlock record={@record}/>
  <HistoryTab lines={@record.history}/>
}
