// When each revision was in force.
import /share/sheet_revision { SheetRevision }
import ../model/entry { Entry }
import ../model/permit { SheetChange }

// `entry` put the revision in force. `until` is none if it still is.
pub data Period { revision: SheetRevision, entry: Int, from: Moment, until: Moment? = none }

// Oldest first. A revision has two periods if it came back after a later one was rescinded.
pub fn periods_of(entries: [Entry]) -> List<Period> {
  var standing = permit.replay(entries[..min(1, entries.size)]) else return []
  var periods = List<Period>()
  for index in 1..entries.size {
    Entry { at, act, .. } = entries[index]
    for SheetChange { sheet, now, .. } in standing.changes_by(act) {
      for edit period in periods {
        if period.revision.sheet == sheet and period.until is none { period.until = at }
      }

      if now is some(label) {
        periods.push(Period {
          revision: SheetRevision { sheet, label },
          entry: index + 1,
          from: at,
        })
      }
    }

    standing.apply(act)
  }

  periods
}
