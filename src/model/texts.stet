// The texts that people type into the register. A form shows the message after each `where`.

pub type Line = Text
  where not it.is_blank() and it.char_count() <= 120, "Fill this in, with up to 120 characters."

pub type Reason = Text
  where not it.is_blank() and it.char_count() <= 2_000, "Fill this in, with up to 2,000 characters."
