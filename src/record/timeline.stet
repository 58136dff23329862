// When each revision was in force, and when each sheet was checked on site.
import /share/sheet_revision { SheetRevision }
import ../model/entry { Entry }
import ../model/permit

// `entry` put the revision in force. `until` is none if it still is.
pub data Period { revision: SheetRevision, entry: Int, from: Moment, until: Moment? = none }

// Oldest first. A revision has two periods if it came back after a later one was rescinded.
pub fn periods_of(entries: [Entry]) -> List<Period> {
  var standing = permit.replay(entries[..min(1, entries.size)]) else return []
  var periods = List<Period>()
  for index in 1..entries.size {
    Entry { at, act, .. } = entries[index]
    standing.apply(act)
    (:approved(id) | :rescinded(id)) = act else continue

    for edit period in periods {
      if period.revision.sheet == id.sheet and period.until is none { period.until = at }
    }

    if standing.in_force.get(id.sheet) is some(label) {
      revision = SheetRevision { sheet: id.sheet, label }
      periods.push(Period { revision, entry: index + 1, from: at })
    }
  }

  periods
}
