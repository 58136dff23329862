// Says which moment of a permit's life is shown, and lets the reader choose another day.
import icons { Icon }
import locale
import time { Date }
import ../../../src/records { PermitPage }
import ../dates { day_text, time_text }

// `day` is what the reader has chosen, which is none for today.
pub view DateBar(page: PermitPage, day: Date?, on.choose: Date?) {
  live is_past = page.viewpoint is not :present
  live shown_day = match page.viewpoint {
    :present => page.today
    :end_of(past_day) => past_day
    :just_after(last) => page.entry_days.get(last.entry - 1) else page.today
  }

  live previous = page.entry_days.filter(it => it < @shown_day).max()
  live next = page.entry_days.get(page.record?.history.size else 0)

  fn choose(chosen: Date?) {
    on.choose(if chosen == page.today { none } else { chosen })
  }

  <div class="date-bar" class.is-past={@is_past}>
    <Icon name={if @is_past { icons.history } else { icons.calendar_check }}/>
    <p class="viewpoint" role="status">{viewpoint_text(page)}</p>
    <div class="controls">
      if @is_past {
        <button class="small" on.click={choose(none)}>"Back to today"</button>
      } else {
        <label for="day">"Past date"</label>
      }
      <button
        class="icon small"
        aria-label="Previous change"
        disabled={@previous is none}
        on.click={choose(@previous)}
      >
        <Icon name={icons.chevron_left}/>
      </button>
      // The field has no value while a date is half typed.
      <input
        id="day"
        type="date"
        aria-label="As it stood on"
        data-never-store=""
        value={some(day else @shown_day)}
        on.change={if value is not none { choose(value) }}
      />
      <button
        class="icon small"
        aria-label="Next change"
        disabled={@next is none}
        on.click={choose(@next)}
      >
        <Icon name={icons.chevron_right}/>
      </button>
    </div>
  </div>
}

pub fn viewpoint_text(page: PermitPage) -> Text {
  moment = match page.viewpoint {
    :present => return "As it stands today."
    :end_of(past_day) => "at the end of {locale.date(past_day, :full)}"
    :just_after(last) =>
      "just after entry {last.entry}, on {day_text(last.at)} at {time_text(last.at)}"
  }

  shown_count = page.record?.history.size else 0
  left_out = page.entry_days[shown_count..]
  if left_out.is_empty() { return "As it stood {moment}. Nothing has changed since." }

  later = left_out.size.with_noun("later entry isn't", "later entries aren't")
  text = "As it stood {moment}. {later} shown."

  // A day's record stops at the first entry that's dated later. If one that follows is dated
  // earlier, nothing says which of the two dates is wrong, so the reader has to judge.
  :end_of(chosen) = page.viewpoint else return text
  index = left_out.find_where(it => it <= chosen) else return text
  "{text} Of those, entry {shown_count + index + 1} is dated on or before that day. "
    + "The server's clock was once wrong, so check this against today's history."
}
