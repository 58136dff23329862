// What's waiting for this person, as links to where they can deal with it.
import ../../src/worklist { Chore }
import ./dates { day_text }

const shown_at_first = 8

pub view WorklistCards(chores: [Chore]) {
  var shows_all = false
  live shown = chores[..if @shows_all { chores.size } else { min(chores.size, shown_at_first) }]

  <h2 class="eyebrow">"Waiting for you"</h2>
  <ul class="worklist">
    for chore in @shown key (chore.number, chore.text) {
      part = if chore.topic is :drawings { "drawings" } else { "inspections" }
      <li>
        <a href="/permits/{chore.number}?part={part}" aria-label="{chore.text}, {chore.address}">
          <strong>{chore.text}</strong>
          <span>{chore.address}</span>
          <small class="muted">"Since {day_text(chore.since)}"</small>
        </a>
      </li>
    }
  </ul>
  if @shown.size < chores.size {
    <p><button class="link" on.click={@shows_all = true}>"Show all {chores.size}"</button></p>
  }
}
