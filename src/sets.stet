// What contractors and reviewers do to a set of drawings. A set never changes once it's submitted,
// so its number says exactly what a decision is about.
import calls { Upload, invalid }
import server/backend { After, Tx, User }
import server/backend_uploads { SavedFile }
import /share/sheet_revision { SheetRevision }
import ./model/entry { Row }
import ./model/permit { Permit }
import ./model/refusals
import ./model/texts { Line, Reason, RevisionLabel, SheetNumber }
import ./sheets
import ./state { database, State }

// A row as it was typed or pasted. These are plain texts, so that a refusal can name the row.
pub data TypedRow { sheet: Text = "", label: Text = "", title: Text = "", description: Text = "" }

export mutation submit(
  _user: User,
  number: Text,
  rows: List<TypedRow>,
  name: Line,
  reason: Reason,
  drawing: Upload<25_000_000>? = none,
) -> After<SetSubmission, ()> {
  After(SetSubmission { number, rows, name, reason, drawing })
}

data SetSubmission {
  number: Text,
  rows: List<TypedRow>,
  name: Line,
  reason: Reason,
  drawing: Upload<25_000_000>?,
}

SetSubmission is backend_uploads.Change {
  fn save(self, _user: User, edit db: State, edit tx: Tx, file: SavedFile?) {
    sheets.check_is_drawing(file)
    rows = rows_from(db.permit_to_change(tx, @number, :contractor), @rows)
    db.record(tx, @number, :set_submitted(@name, rows), @reason, file)
  }
}

fn rows_from(standing: Permit, typed: [TypedRow]) -> List<Row> {
  refusals.check_row_count(typed.size)
  var rows = List<Row>()
  for index, it in typed {
    row = row_from(standing, rows, it) catch error { fail refusals.in_row(index, error) }
    rows.push(row)
  }

  rows
}

fn row_from(standing: Permit, earlier: [Row], typed: TypedRow) -> Row {
  sheet = SheetNumber.of(typed.sheet) else fail invalid(texts.row_sheet_rule, field: "sheet")
  label = RevisionLabel.of(typed.label) else fail invalid(texts.row_label_rule, field: "label")
  id = SheetRevision { sheet: sheet.upper_ascii(), label: label.upper_ascii() }
  title = title_for(standing, earlier, id.sheet, typed.title)
  if typed.description.is_blank() { return Row { id, title } }
  description =
    Reason.of(typed.description) else fail invalid(texts.row_description_rule, field: "description")
  Row { id, title, description }
}

fn title_for(standing: Permit, earlier: [Row], sheet: Str, typed: Str) -> Line {
  if not typed.is_blank() {
    return Line.of(typed) else fail invalid(texts.row_title_rule, field: "title")
  }

  if standing.latest_revision(sheet) is some(latest) { return latest.title }

  // If the number is a slip, it's that which needs mending.
  refusals.check_new_sheet(standing, sheet)
  refusals.check_beside(standing, earlier, sheet)
  fail invalid("{sheet} is new to this permit, so it needs a title.", field: "title")
}

export mutation withdraw(edit db: State, edit tx: Tx, number: Text, set: Int, reason: Reason) {
  db.record(tx, number, :set_withdrawn(set), reason)
}

export mutation approve(edit db: State, edit tx: Tx, number: Text, set: Int, reason: Reason) {
  db.record(tx, number, :set_approved(set), reason)
}

export mutation send_back(edit db: State, edit tx: Tx, number: Text, set: Int, reason: Reason) {
  db.record(tx, number, :set_returned(set), reason)
}

export mutation rescind(edit db: State, edit tx: Tx, number: Text, set: Int, reason: Reason) {
  db.record(tx, number, :set_rescinded(set), reason)
}
