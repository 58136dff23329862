// Pastes are drawn from the few characters that mean something to the reader of rows.
table Piece  | text: Str {
  word       | "Plan"
  space      | " "
  quote_mark | "\""
  line_break | "\n"
}

table LineEnd | text: Str {
  unix        | "\n"
  windows     | "\r\n"
  old_mac     | "\r"
}

type Cell = List<Piece> where it.size <= 4
type Cells = List<Cell> where it.size <= 3

fn text_of(cell: Cell) -> Text { cell.map(it => Text(it.text)).join("") }

test "a line that begins with a sheet number and a tab is a row, whatever is around it" (
  lines: List<Cells>,
  end: LineEnd,
) {
  numbers = List.filled_by(lines.size, i => "A-{i}")
  typed = List.filled_by(lines.size, i => "{numbers[i]}\t{lines[i].map(text_of).join("\t")}")
  rows = rows_in(typed.join(end.text))
  expect rows.map(it => it.sheet).filter(it => it.starts_with("A-")) == numbers
  expect not rows.any(it => "{it.sheet}{it.label}{it.title}{it.description}".has('\t'))
}

test "descriptions that a spreadsheet has copied come back as they were" (cells: List<Cell>) {
  copied: List<List<Text>> = cells.map(it => ["A-1", "0", "Plan", text_of(it)])
  expect rows_in(clipboard_text.write(copied)).map(it => it.description)
    == cells.map(it => Text(text_of(it).trim()))
}
