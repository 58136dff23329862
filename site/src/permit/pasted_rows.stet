// Reads a set's rows from text that was copied from a spreadsheet.
import unicode
import extra/data_table/clipboard_text
import ../../../src/sets { TypedRow }
import ../one_line { on_one_line }

// Any cells past the fourth join the description, where they can be seen and aren't lost.
pub fn rows_in(text: Str) -> List<TypedRow> {
  rows = lines_in(text).map(line => {
    cells = line.map(cell => Text(unicode.trim(cell)))
    TypedRow {
      sheet: on_one_line(cells.get(0) else ""),
      label: on_one_line(cells.get(1) else ""),
      title: on_one_line(cells.get(2) else ""),
      description: cells[min(3, cells.size)..].filter(it => not it.is_empty()).join(" "),
    }
  })

  rows.filter(row => not is_blank(row))
}

pub fn is_blank(row: TypedRow) -> Bool {
  "{row.sheet}{row.label}{row.title}{row.description}".is_blank()
}

// No cell holds a tab, so each stretch between two is read by itself. Otherwise a ditto mark would
// open a quotation, and that would swallow every row down to the next one.
fn lines_in(text: Str) -> List<List<Text>> {
  var lines = List<List<Text>>(), line = List<Text>()
  for stretch in text.replace("\r\n", "\n").replace("\r", "\n").split('\t') {
    // The reader drops a last line break, so it's given one to drop.
    for index, cells in clipboard_text.read("{stretch}\n") {
      if index > 0 { lines.push(replace(edit line, [])) }
      line.extend(cells)
    }
  }

  lines + [line]
}
