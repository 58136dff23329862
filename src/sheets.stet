// What contractors and reviewers do to a permit's drawings. A revision never changes once it's
// recorded, so naming it says exactly what a decision is about.
import server/backend { Tx }
import /share/sheet_revision { SheetRevision }
import ./model/texts { Line, Reason, RevisionLabel, SheetNumber }
import ./state { State }

// A sheet's first revision adds it to the permit.
export mutation submit(
  edit db: State,
  edit tx: Tx,
  number: Text,
  sheet: SheetNumber,
  label: RevisionLabel,
  title: Line,
  reason: Reason,
) {
  revision = SheetRevision { sheet: sheet.upper_ascii(), label: label.upper_ascii() }
  db.record(tx, number, :submitted(revision, title), reason)
}

export mutation withdraw(
  edit db: State,
  edit tx: Tx,
  number: Text,
  revision: SheetRevision,
  reason: Reason,
) {
  db.record(tx, number, :withdrawn(revision), reason)
}

export mutation approve(
  edit db: State,
  edit tx: Tx,
  number: Text,
  revision: SheetRevision,
  reason: Reason,
) {
  db.record(tx, number, :approved(revision), reason)
}

export mutation send_back(
  edit db: State,
  edit tx: Tx,
  number: Text,
  revision: SheetRevision,
  reason: Reason,
) {
  db.record(tx, number, :returned(revision), reason)
}

// Corrects an approval that was a mistake.
export mutation rescind(
  edit db: State,
  edit tx: Tx,
  number: Text,
  revision: SheetRevision,
  reason: Reason,
) {
  db.record(tx, number, :rescinded(revision), reason)
}
