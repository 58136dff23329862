// What contractors and reviewers do to a permit's drawings. A revision never changes once it's
// recorded, so naming it says exactly what a decision is about.
import calls { Upload }
import server/backend { After, Request, Tx, User }
import server/backend_uploads { SavedFile }
import server/http
import /share/sheet_revision { SheetRevision }
import ./model/texts { Line, Reason, RevisionLabel, SheetNumber }
import ./state { database, State }

// A sheet's first revision adds it to the permit.
export mutation submit(
  _user: User,
  number: Text,
  sheet: SheetNumber,
  label: RevisionLabel,
  title: Line,
  reason: Reason,
  drawing: Upload<25_000_000>? = none,
) -> After<Submission, ()> {
  revision = SheetRevision { sheet: sheet.upper_ascii(), label: label.upper_ascii() }
  After(Submission { number, revision, title, reason, drawing })
}

data Submission {
  number: Text,
  revision: SheetRevision,
  title: Line,
  reason: Reason,
  drawing: Upload<25_000_000>?,
}

Submission is backend_uploads.Change {
  fn save(self, _user: User, edit db: State, edit tx: Tx, file: SavedFile?) {
    if file is some(sent) and not sent.is_picture() and sent.media_type != "application/pdf" {
      fail calls.invalid("Choose a PDF or a picture.", field: "drawing")
    }

    db.record(tx, @number, :submitted(@revision, @title), @reason, file)
  }
}

// Sends the file that came with an entry, to those who may see its permit.
pub fn send_drawing(
  caller: http.SignedIn<Text>,
  edit out: http.Stream,
  request: Request,
  number: Str,
  entry: Int,
) {
  folder = database.upload_folder()
  backend_uploads.send(request, caller, database.state(), folder, edit out, (db, user) => {
    saved = db.entry_for(user, number, entry).drawing else fail calls.not_found()
    SavedFile { ..saved, name: download_name(saved) }
  })
}

// A script can begin as a PDF does, and it's the name that decides which program opens a download.
// Stet gives a picture the right ending by itself.
fn download_name(drawing: SavedFile) -> Text {
  name = drawing.name
  if drawing.is_picture() or name.lower_ascii().ends_with(".pdf") { return name }
  "{name.first_bytes(250)}.pdf"  // A disk takes names of up to 255 bytes.
}

export mutation withdraw(
  edit db: State,
  edit tx: Tx,
  number: Text,
  revision: SheetRevision,
  reason: Reason,
) {
  db.record(tx, number, :withdrawn(revision), reason)
}

export mutation approve(
  edit db: State,
  edit tx: Tx,
  number: Text,
  revision: SheetRevision,
  reason: Reason,
) {
  db.record(tx, number, :approved(revision), reason)
}

export mutation send_back(
  edit db: State,
  edit tx: Tx,
  number: Text,
  revision: SheetRevision,
  reason: Reason,
) {
  db.record(tx, number, :returned(revision), reason)
}

// Corrects an approval that was a mistake.
export mutation rescind(
  edit db: State,
  edit tx: Tx,
  number: Text,
  revision: SheetRevision,
  reason: Reason,
) {
  db.record(tx, number, :rescinded(revision), reason)
}
