// Small pieces that the parts of a permit's record share.
import ../../../src/record/stamp { Stamp }
import ../dates { day_text }

// Why something was done, by whom and when. `verb` says what, as in "Approved".
pub view Reasoned(verb: Str, stamp: Stamp) {
  <div class="reason">
    {stamp.reason}
    <small class="byline">"{verb} by {stamp.name}, {day_text(stamp.at)}"</small>
  </div>
}

pub view RevisionTag(label: Str) { <span class="revision-tag">"Rev {label}"</span> }
