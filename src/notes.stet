// Staff notes. They're kept apart from a permit's history, so that they leave no gap in its
// numbering for the contractor to notice.
import time { Date }
import server/backend { Tx, User }
import ./calendar
import ./model/texts { Reason }
import ./roles { Role }
import ./state { State }

pub data StaffNote { at: Moment, day: Date, name: Text, role: Role, text: Text }

// Oldest first.
export query list(user: User, db: State, number: Text) -> List<StaffNote> {
  db.notes_for(user, number).map(note => StaffNote {
    at: note.at,
    day: calendar.day_of(note.at),
    name: note.author.name,
    role: note.author.role,
    text: note.text,
  })
}

export mutation add(edit db: State, edit tx: Tx, number: Text, text: Reason) {
  db.add_note(tx, number, text)
}
