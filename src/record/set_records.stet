// A permit's sets, as the page is told them.
import fields
import ../model/entry { Act, Entry, SetNumber }
import ../model/outstanding { Item }
import ../model/permit { Permit, RevisionStatus }
import ./stamp { Stamp, stamp_of }

pub data RowRecord {
  sheet: Text,
  label: Text,
  title: Text,
  description: Text?,
  replaces: Text?,      // the label in force, if the set is waiting
  goes_back_to: Text?,  // the label that would return, if the set can be rescinded
}

pub RowRecord is fields.Fields

pub data SetRecord {
  number: SetNumber,
  name: Text,
  title: Text,  // its number and name
  status: RevisionStatus,
  submitted: Stamp,
  decided: Stamp?,
  rows: List<RowRecord>,
  is_outstanding: Bool,
  is_setback: Bool,
  is_all_in_force: Bool,
  would_flag: List<Text>,  // each pass that approving or rescinding it would flag, with the sheets
}

// Oldest first. `items` are those that are outstanding.
pub fn sets_of(standing: Permit, entries: [Entry], items: [Item]) -> List<SetRecord> {
  List.filled_by(standing.sets.size, index => SetRecord(index + 1, standing, entries, items))
}

fn SetRecord.new(
  number: SetNumber,
  standing: Permit,
  entries: [Entry],
  items: [Item],
) -> SetRecord {
  set = standing.sets[number - 1]
  :set_submitted(_, rows) = entries[set.submitted_in - 1].act else panic("that entry submitted it")
  (is_waiting, is_all_in_force) =
    (set.status is :waiting, standing.first_out_of_force(number) is none)
  next: Act = if is_waiting { :set_approved(number) } else { :set_rescinded(number) }
  changes = if is_waiting or is_all_in_force { standing.changes_by(next) } else { [] }
  is_outstanding = items.any(it => it.subject == :set(number))

  SetRecord {
    number,
    name: set.name,
    title: standing.title_of(number),
    status: set.status,
    submitted: stamp_of(entries, set.submitted_in),
    decided: set.decided_in.map(it => stamp_of(entries, it)),
    rows: List.filled_by(rows.size, index => RowRecord {
      sheet: rows[index].id.sheet,
      label: rows[index].id.label,
      title: rows[index].title,
      description: rows[index].description,
      replaces: if is_waiting { copy changes[index].was } else { none },
      goes_back_to: if is_all_in_force { copy changes[index].now } else { none },
    }),
    is_outstanding,
    is_setback: is_outstanding and not is_waiting,
    is_all_in_force,
    would_flag: standing.flags_for(changes).map(flag => {
      sheets = flag.changes.map(it => it.sheet).join(", ")
      "{standing.kind_of(flag.id.inspection).title}, for {sheets}"
    }),
  }
}
