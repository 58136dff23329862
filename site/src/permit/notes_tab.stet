// The notes that staff keep on a permit.
import avatar { Avatar }
import icons { Icon }
import notices
import ../../../src/notes { StaffNote }
import ../../../src/records { Viewpoint }
import ../dates { day_text, time_text }

// What has been typed and not saved, by permit number. When a field goes, Stet quotes its text in a
// notice that follows the person to other screens, unless the field is tied to a var like this one.
var unsent = Map<Text, Text>()

// It's quoted even so if its save has failed. The box still has it, and the failure is shown too.
task dismiss_quoted_notes {
  restart on notices.all

  for notice in copy notices.all {
    if notice.kind is not :text_removed | :unsaved_work or notice.quote.is_empty() { continue }
    if @unsent.any((_, text) => text.contains(notice.quote)) { notice.choose(:dismiss) }
  }
}

pub view NotesTab(number: Str, viewpoint: Viewpoint) {
  live all_notes = Server.notes.list(number)

  task start_blank { _ = @unsent.get_or_insert(number, "") }

  <p class="muted privacy">
    <Icon name={icons.eye_off}/>"Contractors never see these. A note can't be edited or removed."
  </p>
  if viewpoint is :present and @unsent.has(number) { <NoteForm number={number}/> }
  if @all_notes is some(all_notes) {
    shown = all_notes.filter(note => was_written_by(viewpoint, note))
    if shown.is_empty() { <p class="empty">"There are no staff notes."</p> }
    <ul class="notes">
      for i, note in shown.reversed() key i {
        <li>
          <Avatar name={note.name}/>
          <div class="reason">
            <small class="byline">
              "{note.name}, {note.role.name} · {day_text(note.at)} at {time_text(note.at)}"
            </small>
            {note.text}
          </div>
        </li>
      }
    </ul>
  }
}

fn was_written_by(viewpoint: Viewpoint, note: StaffNote) -> Bool {
  match viewpoint {
    :present => true
    :end_of(day) => note.day <= day
    :just_after(last) => note.at <= last.at
  }
}

// A contractor may use this device next, so nothing that's typed here is kept on it.
view NoteForm(number: Str) {
  <form
    class="long-form"
    data-never-store=""
    on.submit={
      await Server.notes.add(number, form)
      @unsent[number] = ""
    }
  >
    <div>
      <textarea
        name="text"
        value={edit @unsent[number]}
        aria-label="New note"
        placeholder="Write a note for your colleagues"
        required
      ></textarea>
    </div>
    <button>"Add note"</button>
  </form>
}
