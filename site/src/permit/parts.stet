// Small pieces that the parts of a permit's record share.
import ../../../src/record/findings { FlagRecord }
import ../../../src/record/stamp { Stamp }
import ../dates { day_text }

// Why something was done, by whom and when. `verb` says what, as in "Approved".
pub view Reasoned(verb: Str, stamp: Stamp) {
  <div class="reason">
    {stamp.reason}
    <small class="byline">"{verb} by {stamp.name}, {day_text(stamp.at)}"</small>
  </div>
}

// A description of the change. `set` is the one that a revision came in, if any.
pub view Submitted(stamp: Stamp, set: Str?) {
  <Reasoned
    verb={if set is some(title) { "Submitted in {title}" } else { "Submitted" }}
    stamp={stamp}
  />
}

pub view RevisionTag(label: Str) { <span class="revision-tag">"Rev {label}"</span> }

pub view FlaggedSheets(flag: FlagRecord) {
  if not flag.sheets.is_empty() {
    <ul class="flagged-sheets">
      for sheet in flag.sheets key sheet.summary {
        <li>
          {sheet.summary}
          if sheet.description is some(text) { <small class="byline reason">{text}</small> }
        </li>
      }
    </ul>
  }
}
