// Who did something, when and why, as the page is told it. `drawing` is a file's name.
import ../model/entry { Entry, EntryNumber }
import ../roles { Role }

pub data Stamp { entry: Int, at: Moment, name: Text, role: Role, reason: Text, drawing: Text? }

pub fn stamp_of(entries: [Entry], number: EntryNumber) -> Stamp {
  Entry { at, author, reason, drawing, .. } = entries[number - 1]
  Stamp { entry: number, at, name: author.name, role: author.role, reason, drawing: drawing?.name }
}
