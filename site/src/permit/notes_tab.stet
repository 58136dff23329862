// The notes that staff keep on a permit.
import avatar { Avatar }
import icons { Icon }
import ../../../src/notes { StaffNote }
import ../../../src/records { Viewpoint }
import ../dates { day_text, time_text }

pub view NotesTab(number: Str, viewpoint: Viewpoint) {
  live all_notes = Server.notes.list(number)

  <p class="muted privacy">
    <Icon name={icons.eye_off}/>"Contractors never see these. A note can't be edited or removed."
  </p>
  if viewpoint is :present { <NoteForm number={number}/> }
  if @all_notes is some(all_notes) {
    shown = all_notes.filter(note => was_written_by(viewpoint, note))
    if shown.is_empty() { <p class="empty">"There are no staff notes."</p> }
    <ul class="notes">
      for i, note in shown.reversed() key i {
        <li>
          <Avatar name={note.name}/>
          <div class="reason">
            <small class="byline">
              "{note.name}, {note.role.name} · {day_text(note.at)} at {time_text(note.at)}"
            </small>
            {note.text}
          </div>
        </li>
      }
    </ul>
  }
}

fn was_written_by(viewpoint: Viewpoint, note: StaffNote) -> Bool {
  match viewpoint {
    :present => true
    :end_of(day) => note.day <= day
    :just_after(last) => note.at <= last.at
  }
}

// A contractor may use this device next, so nothing that's typed here is kept on it.
view NoteForm(number: Str) {
  <form
    class="long-form"
    data-never-store=""
    on.submit={
      await Server.notes.add(number, form)
      form.reset()
    }
  >
    <div>
      <textarea
        name="text"
        aria-label="New note"
        placeholder="Write a note for your colleagues"
        required
      ></textarea>
    </div>
    <button>"Add note"</button>
  </form>
}
