// Entries from a permit's history, each with its name, time and reason.
import icons { Icon }
import ../../../src/record/history { HistoryLine, Topic }
import ../dates { day_text, time_text }
import ./drawing_link { DrawingLink }

table topic_title(topic: Topic?) -> Str {
  none               => "Everything"
  some(:permit)      => "Permit"
  some(:drawings)    => "Drawings"
  some(:inspections) => "Inspections"
}

pub view HistoryTab(number: Str, lines: [HistoryLine]) {
  var topic: Topic? = none
  live choices: List<Topic?> = [none, :drawings, :inspections, :permit]
  live shown = lines.filter(line => @topic is none or @topic == line.topic).reversed()

  <header class="part-header">
    <p class="muted">
      "Entries are permanent. Choose one's number to see the permit just after it."
    </p>
    <div class="segmented" role="group" aria-label="Entries to show">
      for i, choice in @choices key i {
        <button
          aria-pressed={@topic == choice}
          aria-label="Show {topic_title(choice)}"
          on.click={@topic = choice}
        >
          {topic_title(choice)}
        </button>
      }
    </div>
  </header>
  if @shown.is_empty() { <p class="empty">"There are no entries of that kind."</p> }
  <HistoryList number={number} lines={@shown}/>
}

// With a `sheet`, a set's other sheets are left out.
pub view HistoryList(number: Str, lines: [HistoryLine], sheet: Str? = none) {
  <ol class="history">
    for line in lines key line.stamp.entry {
      <HistoryRow number={number} line={line} sheet={sheet}/>
    }
  </ol>
}

view HistoryRow(number: Str, line: HistoryLine, sheet: Str?) {
  live stamp = line.stamp

  <li>
    <a
      class="entry-number"
      href="?entry={@stamp.entry}"
      aria-label="Show the permit just after entry {@stamp.entry}"
    >
      "{@stamp.entry}"
    </a>
    <p class="when">{day_text(@stamp.at)} <small>{time_text(@stamp.at)}</small></p>
    <div class="what">
      <p>
        <strong class="summary" class.corrected={line.corrected_in is not none}>
          {line.summary}
        </strong>
        if line.corrected_in is some(correction) {
          <span class="badge">"Corrected in entry {correction}"</span>
        }
      </p>
      <p class="reason">{@stamp.reason}</p>
      <DrawingLink number={number} submitted={@stamp}/>
      if not line.set_lines.is_empty() {
        <ul class="set-lines">
          for it in line.set_lines if sheet is none or sheet == it.id.sheet key it.id.sheet {
            <li class.is-described={it.description is not none}>
              <span class="sheet-number">{it.id.name()}</span>
              if (it.description else it.effect) is some(text) {
                <small class="reason">{text}</small>
              }
            </li>
          }
        </ul>
      }
      for i, effect in line.effects key i {
        <p class="effect"><Icon name={icons.corner_down_right}/>{effect}</p>
      }
    </div>
    <p class="who">{@stamp.name} <small class="role">{@stamp.role.name}</small></p>
  </li>
}
