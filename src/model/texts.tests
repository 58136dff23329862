// The server reads each argument as its type, so these limits hold whatever the page sends.

test "a reason can't be blank, and its limit is in characters" {
  expect Reason.of(each("", " \t\n")) is none
  expect Reason.of("é".repeat(2_000)) is not none and Reason.of("a".repeat(2_001)) is none
}

test "a line can't be blank, and its limit is in characters" {
  expect Line.of(each("", " \t\n")) is none
  expect Line.of("é".repeat(120)) is not none and Line.of("a".repeat(121)) is none
}

// Otherwise two that look alike could be told apart, and a sheet could have two revisions in force.
test "sheet numbers and labels have no spaces, and no letters that look like others" {
  for good in ["A-101", "a1.2", "123456789012"] { expect SheetNumber.of(good) is not none }
  for bad in ["", "-A", "A 101", "A-101 ", "A–101", "Α-101", "1234567890123"] {
    expect SheetNumber.of(bad) is none
  }

  for good in ["0", "b", "AB12"] { expect RevisionLabel.of(good) is not none }
  for bad in ["", "B ", "1.1", "Β", "12345"] { expect RevisionLabel.of(bad) is none }
}

// Such as " to 120 ", going by the longest text that fits.
fn limit_of(fits: fn(Str) -> Bool) -> Text {
  var size = 1
  while fits("a".repeat(size + 1)) { size += 1 }
  " to {size.with_commas()} "
}

test "what's said of a set's row gives the limit that its type has" {
  expect row_title_rule.contains(limit_of(it => Line.of(it) is not none))
  expect row_description_rule.contains(limit_of(it => Reason.of(it) is not none))
  expect row_sheet_rule.contains(limit_of(it => SheetNumber.of(it) is not none))
  expect row_label_rule.contains(limit_of(it => RevisionLabel.of(it) is not none))
}

const illegible: List<Char> = [
  '\u{0}', '\u{7f}', ' ', '\u{a0}', '\u{ad}', '\u{200b}', '\u{200e}', '\u{feff}', '\u{e0041}',
  '\u{301}', '\u{2800}', '\u{115f}', '\u{1160}', '\u{3164}', '\u{ffa0}', '.', '_', '—', '👍',
]

const legible: List<Char> = ['a', 'Z', '0', '7', 'é', 'Ж', 'ש', '٣', 'क', '७', '한', '改', '𠮷']

test "one letter or digit of any script makes a text legible, and nothing else does" (
  before: List<u8>,
  after: List<u8>,
) {
  [start, end] = [before, after].map(picks => {
    picks.map(it => "{illegible[it % illegible.size]}").join("")
  }) else panic("there are two")

  for other in illegible { expect not is_legible("{start}{other}{end}") }
  for letter in legible { expect is_legible("{start}{letter}{end}") }
}
