// The people that most scenes need, and short ways to do what they do.
import calls { Edit, ExportCall, Seen }
import test_tabs { BrowserTab, css }
import server/scenarios { TestClient }
import /share/inspection_kind { InspectionKind }
import /share/sheet_revision { SheetRevision }
import ./account { signed_in }
import ./inspections
import ./model/entry { Contractor, Details, Outcome }
import ./model/texts { RevisionLabel, SheetNumber }
import ./people { invited }
import ./permits { Particulars }
import ./records { Record }
import ./roles { Role }
import ./sets { TypedRow }
import ./sheets

// Tess is the technician, Rae a reviewer, Ian an inspector, and Cal a contractor.
pub data Office {
  tess: TestClient,
  rae: TestClient,
  ian: TestClient,
  cal: TestClient,
  cal_id: Text,
}

pub fn open_office() -> Office {
  (cal, cal_id) = invited("cal")
  Office {
    tess: invited("tess", :technician).0,
    rae: invited("rae", :reviewer).0,
    ian: invited("ian", :inspector).0,
    cal,
    cal_id,
  }
}

pub fn porch_for(contractor_id: Str, address: Str = "12 Mill Lane") -> Particulars {
  Particulars { address, work: "New porch", owner: "Olive Orr", contractor_id }
}

// The same for Cal, as a permit holds them.
pub fn porch_details(cal_id: Str = "cal") -> Details {
  Particulars { address, work, owner, .. } = porch_for(cal_id)
  Details { address, work, owner, contractor: Contractor { id: cal_id, name: "cal" } }
}

pub fn Office.issue_with(self, particulars: Particulars) -> Text {
  @tess.send(Server.permits.issue(particulars, [:framing], "Application accepted."))
}

// Issues a permit to Cal, and returns its number.
pub fn Office.issue(self, required: List<InspectionKind> = [:framing]) -> Text {
  @tess.send(Server.permits.issue(porch_for(@cal_id), required, "Application accepted."))
}

pub fn rev(sheet: Str, label: Str) -> SheetRevision { SheetRevision { sheet, label } }

pub fn submitting(number: Str, sheet: SheetNumber, label: RevisionLabel) -> ExportCall<()> {
  Server.sheets.submit(number, sheet, label, "Plan {sheet}", "Change {label} to {sheet}.")
}

pub fn submitting_file(
  number: Str,
  sheet: SheetNumber,
  label: RevisionLabel,
  bytes: [u8],
  file_name: Text? = none,
) -> ExportCall<()> {
  file = calls.Upload<25_000_000> {
    client_file_name: file_name else "{sheet}.pdf",
    client_content_type: "application/pdf",
    bytes,
  }

  Server.sheets.submit(number, sheet, label, "Plan {sheet}", "With its file.", file)
}

// Sheet numbers from A-100 up.
pub fn numbered(from: Int, count: Int) -> List<Text> {
  List.filled_by(count, i => "A-{100 + from + i}")
}

pub fn row(sheet: Str, label: Str, title: Str = "", description: Str = "") -> TypedRow {
  TypedRow { sheet, label, title, description }
}

// A row for each sheet, all at one label.
pub fn rows_of(sheets: [Text], label: Str) -> List<TypedRow> {
  sheets.map(sheet => TypedRow { sheet, label, title: "Plan {sheet}" })
}

pub fn submitting_set(number: Str, rows: List<TypedRow>, pdf_name: Text? = none) -> ExportCall<()> {
  file = pdf_name.map(name => calls.Upload<25_000_000> {
    client_file_name: name,
    client_content_type: "application/pdf",
    bytes: "%PDF-1.7 {name}".bytes,
  })

  Server.sets.submit(number, rows, "Permit set", "Issued for permit.", file)
}

// Has Cal record a revision, and Rae approve it.
pub fn Office.put_in_force(self, number: Str, sheet: SheetNumber, label: RevisionLabel) {
  @cal.send(submitting(number, sheet, label))
  @rae.send(Server.sheets.approve(number, rev(sheet, label), "Complies."))
}

// Records a result from a screen that shows these revisions in force. All their sheets are ticked,
// unless `ticked` says which.
pub fn recording(
  number: Str,
  kind: InspectionKind,
  outcome: Outcome,
  in_force: List<SheetRevision>,
  ticked: List<Text>? = none,
) -> ExportCall<()> {
  sheets = ticked else in_force.map(it => it.sheet)
  Server.inspections.record_result(
    number,
    Seen.of(in_force),
    kind,
    outcome,
    sheets,
    "Seen on site.",
  )
}

// Has Ian send that.
pub fn Office.inspect(
  self,
  number: Str,
  kind: InspectionKind,
  outcome: Outcome,
  in_force: List<SheetRevision>,
  ticked: List<Text>? = none,
) {
  @ian.send(recording(number, kind, outcome, in_force, ticked))
}

// Puts A-101 Rev 0 in force on a new permit, and passes Framing against it in entry 4.
pub fn Office.pass_framing(self, number: Str) {
  @put_in_force(number, "A-101", "0")
  @inspect(number, :framing, :passed, [rev("A-101", "0")])
}

// These two go by the permit as it stands now, so one that's kept past a later entry is refused.
// They read it to count its entries, unless they're told how many it has.
pub fn Office.closing(self, number: Str, entry_count: Int? = none) -> ExportCall<()> {
  Server.permits.close(number, @entries_seen(number, entry_count), "Complete.")
}

pub fn Office.reopening(self, number: Str, entry_count: Int? = none) -> ExportCall<()> {
  Server.permits.reopen(number, @entries_seen(number, entry_count), "Closed too soon.")
}

fn Office.entries_seen(self, number: Str, entry_count: Int?) -> Seen<Int> {
  Seen.of(entry_count else record_for(@tess, number).history.size)
}

pub fn Office.close(self, number: Str) { @tess.send(@closing(number)) }

pub fn Office.reopen(self, number: Str) { @tess.send(@reopening(number)) }

// Issues a permit to Cal, sees it through to its closing, and returns its number. This and the next
// don't read it, since access.tests tries fewer routes if its set-up reads a permit.
pub fn Office.issue_and_close(self) -> Text {
  number = @issue()
  @pass_framing(number)
  @tess.send(@closing(number, entry_count: 4))
  number
}

pub fn Office.issue_close_and_reopen(self) -> Text {
  number = @issue_and_close()
  @tess.send(@reopening(number, entry_count: 5))
  number
}

// Makes Cal a member of staff while his only permit is closed, and then reopens it.
pub fn Office.reopen_for_staff(self, role: Role) -> Text {
  number = @issue_and_close()
  signed_in("admin").send(Server.people.set_role(@cal_id, role))
  @reopen(number)
  number
}

// Passes one of Cal's permits to another contractor.
pub fn Office.pass_on(self, number: Str, contractor_id: Str) {
  change = Edit.of(porch_for(@cal_id), porch_for(contractor_id))
  _ = @tess.send(Server.permits.amend(number, change, "The owner's choice."))
}

pub const needs_a_letter = "Include at least one letter or digit."

// Each message that's beside a field, after that field's label if it has one.
pub fn field_errors(tab: BrowserTab) -> List<Text> { tab.texts(css("div:has(> .field-error)")) }

pub fn record_for(reader: TestClient, number: Str) -> Record {
  reader.send(Server.records.show(number)).record else panic("it has been issued")
}

// Each open flag's inspection, and what it lists.
pub fn Office.open_flags(self, number: Str) -> List<Text> {
  record_for(@ian, number).findings.flags.filter(it => it.cleared is none).map(flag => {
    "{flag.kind.title}: {([flag.summary] + flag.sheets.map(it => it.summary)).join("; ")}"
  })
}

// Returns what the caller is told when their call is refused, or none if it isn't.
pub fn refusal<T: Owned>(caller: TestClient, call: ExportCall<T>) -> Text? {
  _ = caller.send(call) catch error { return error.message }
  none
}
