// The texts that people type into the register. A form shows the message after each `where`.
import unicode

pub type Line = Text
  where not it.is_blank() and it.char_count() <= 120, "Fill this in, with up to 120 characters."

pub type Reason = Text
  where not it.is_blank() and it.char_count() <= 2_000, "Fill this in, with up to 2,000 characters."

pub type SheetNumber = Text
  where it.size <= 12
      and it.bytes.first() is some('A'..='Z' | 'a'..='z' | '0'..='9')
      and it.bytes.all(c => c is 'A'..='Z' | 'a'..='z' | '0'..='9' | '-' | '.'),
    "Enter a number such as A-101, with up to 12 letters, digits, hyphens and dots."

pub type RevisionLabel = Text
  where 1 <= it.size <= 4 and it.bytes.all(c => c is 'A'..='Z' | 'a'..='z' | '0'..='9'),
    "Enter up to 4 letters or digits, such as 2 or B."

// What's said of a set's row that doesn't fit those types. A `where` can't share a constant with
// its message, so texts.tests checks that each of these gives its type's limit.
pub const row_title_rule = "Keep the title to 120 characters."
pub const row_description_rule = "Keep the description to 2,000 characters."

pub const row_sheet_rule =
  "Enter a sheet number such as A-101, with up to 12 letters, digits, hyphens and dots."

pub const row_label_rule = "Enter a revision of up to 4 letters or digits, such as 2 or B."

// Whether it has a letter or a digit, in any script. Unicode counts Hangul's fillers as letters,
// but they show nothing. This can't be in a `where`, since an older release saved texts that fail
// it.
pub fn is_legible(text: Str) -> Bool {
  text.chars.any(it => {
    (unicode.is_letter(it) or unicode.is_digit(it)) and not unicode.is_default_ignorable(it)
  })
}
