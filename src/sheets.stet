// What contractors and reviewers do to a permit's drawings, one revision at a time.
import calls { Upload }
import server/backend { After, Request, Tx, User }
import server/backend_uploads { SavedFile }
import server/http
import /share/sheet_revision { SheetRevision }
import ./model/advance { is_sound }
import ./model/entry { Act }
import ./model/texts { Line, Reason, RevisionLabel, SheetNumber }
import ./state { database, State }

// A sheet's first revision adds it to the permit.
export mutation submit(
  _user: User,
  number: Text,
  sheet: SheetNumber,
  label: RevisionLabel,
  title: Line,
  reason: Reason,
  drawing: Upload<25_000_000>? = none,
) -> After<Submission, ()> {
  revision = SheetRevision { sheet: sheet.upper_ascii(), label: label.upper_ascii() }
  After(Submission { number, revision, title, reason, drawing })
}

data Submission {
  number: Text,
  revision: SheetRevision,
  title: Line,
  reason: Reason,
  drawing: Upload<25_000_000>?,
}

Submission is backend_uploads.Change {
  fn save(self, _user: User, edit db: State, edit tx: Tx, file: SavedFile?) {
    check_is_drawing(file)
    db.record(tx, @number, :submitted(@revision, @title), @reason, file)
  }
}

pub fn check_is_drawing(file: SavedFile?) {
  if file is some(sent) and not sent.is_picture() and sent.media_type != "application/pdf" {
    fail calls.invalid("Choose a PDF or a picture.", field: "drawing")
  }
}

// Sends the file that came with an entry, to those who may see its permit.
pub fn send_drawing(
  caller: http.SignedIn<Text>,
  edit out: http.Stream,
  request: Request,
  number: Str,
  entry: Int,
) {
  folder = database.upload_folder()
  backend_uploads.send(request, caller, database.state(), folder, edit out, (db, user) => {
    saved = db.entry_for(user, number, entry).drawing else fail calls.not_found()
    SavedFile { ..saved, name: download_name(saved) }
  })
}

// A script can begin as a PDF does, and it's the name that decides which program opens a download.
// Stet gives a picture the right ending by itself.
fn download_name(drawing: SavedFile) -> Text {
  name = drawing.name
  if drawing.is_picture() or name.lower_ascii().ends_with(".pdf") { return name }
  "{name.first_bytes(250)}.pdf"  // A disk takes names of up to 255 bytes.
}

// A label can be used again, so `submitted_in` is the entry that the caller was looking at. A page
// from before that was possible sends none, and means the label's first submission.
fn decide(edit db: State, tx: Tx, number: Str, act: Act, submitted_in: Int?, reason: Reason) {
  // No other submission is touched.
  claim if succeeds
      and submitted_in is not none
      and (old db).saved_permit(number) is some(was)
      and is_sound(was) {
    db.saved_permit(number) is some(now)
      and every i, it in was.revisions { now.revisions[i] == it or it.submitted_in == submitted_in }
  }

  (:withdrawn(id) | :approved(id) | :returned(id)) = act else panic("that's not such a decision")
  standing = db.permit_to_change(tx, number, act.role())
  seen = submitted_in else standing.revisions.first_where(it => it.id == id)?.submitted_in
  if standing.revision(id) is some(newest) and newest.submitted_in != seen {
    fail calls.invalid(
      "{id.name()} has been submitted again since you saw it. Look at the new one."
    )
  }

  db.record(tx, number, act, reason)
}

export mutation withdraw(
  edit db: State,
  edit tx: Tx,
  number: Text,
  revision: SheetRevision,
  reason: Reason,
  submitted_in: Int? = none,
) {
  decide(edit db, tx, number, :withdrawn(revision), submitted_in, reason)
}

export mutation approve(
  edit db: State,
  edit tx: Tx,
  number: Text,
  revision: SheetRevision,
  reason: Reason,
  submitted_in: Int? = none,
) {
  decide(edit db, tx, number, :approved(revision), submitted_in, reason)
}

export mutation send_back(
  edit db: State,
  edit tx: Tx,
  number: Text,
  revision: SheetRevision,
  reason: Reason,
  submitted_in: Int? = none,
) {
  decide(edit db, tx, number, :returned(revision), submitted_in, reason)
}

// Corrects an approval that was a mistake. An approved label is never used again, so naming it says
// exactly which submission this is about.
export mutation rescind(
  edit db: State,
  edit tx: Tx,
  number: Text,
  revision: SheetRevision,
  reason: Reason,
) {
  db.record(tx, number, :rescinded(revision), reason)
}
