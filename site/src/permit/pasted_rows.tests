// The rows that are read, with | between cells and ; between rows.
fn cells_in(text: Str) -> Text {
  rows_in(text).map(it => "{it.sheet}|{it.label}|{it.title}|{it.description}").join(";")
}

test cells_in {
  "A-1\t0\tPlan\r\n\r\n \t\t\r\nS-1\t1\t\tAdds a header\r\n" => "A-1|0|Plan|;S-1|1||Adds a header"
  " A-1\u{a0}\t0 \tPlan\tWider\t\tagain"  => "A-1|0|Plan|Wider again"
  "A-1\t0\t6\" slab\nA-2\t0\t4\" slab"    => "A-1|0|6\" slab|;A-2|0|4\" slab|"
  "A-1\t0\t\"North\" wall\nA-2\t0\tRoof"  => "A-1|0|\"North\" wall|;A-2|0|Roof|"
  "A-1\t0\t\"North wall\nA-2\t0\tRoof"    => "A-1|0|\"North wall|;A-2|0|Roof|"
  "A-1\t0\tPlan\t\"Two\nlines\""          => "A-1|0|Plan|Two\nlines"
  "A-1\t0\t\"Plan\tWider\""               => "A-1|0|\"Plan|Wider\""
  "A-1\t0\tPlan\t\"\nA-2\t0\tRoof\t\""    => "A-1|0|Plan|\";A-2|0|Roof|\""
  "A-1\t0\tPlan\rA-2\t0\tRoof"            => "A-1|0|Plan|;A-2|0|Roof|"
  "\"A-1\n01\"\t\"1\n2\"\t\"Two\nlines\"" => "A-1 01|1 2|Two lines|"
  "A-1"                                   => "A-1|||"
}

// Pastes are drawn from the few characters that mean something to the reader of rows.
table Piece  | text: Str {
  word       | "Plan"
  space      | " "
  quote_mark | "\""
  line_break | "\n"
}

table LineEnd | text: Str {
  unix        | "\n"
  windows     | "\r\n"
  old_mac     | "\r"
}

type Cell = List<Piece> where it.size <= 4
type Cells = List<Cell> where it.size <= 3

fn text_of(cell: Cell) -> Text { cell.map(it => Text(it.text)).join("") }

test "a line that begins with a sheet number and a tab is a row, whatever is around it" (
  lines: List<Cells>,
  end: LineEnd,
) {
  numbers = List.filled_by(lines.size, i => "A-{i}")
  typed = List.filled_by(lines.size, i => "{numbers[i]}\t{lines[i].map(text_of).join("\t")}")
  rows = rows_in(typed.join(end.text))
  expect rows.map(it => it.sheet).filter(it => it.starts_with("A-")) == numbers
  expect not rows.any(it => "{it.sheet}{it.label}{it.title}{it.description}".has('\t'))
}

test "descriptions that a spreadsheet has copied come back as they were" (cells: List<Cell>) {
  copied: List<List<Text>> = cells.map(it => ["A-1", "0", "Plan", text_of(it)])
  expect rows_in(clipboard_text.write(copied)).map(it => it.description)
    == cells.map(it => Text(text_of(it).trim()))
}
