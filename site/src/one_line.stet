// A one-line field drops each line break in its text, which would join two words.

// Any text that's put in such a field goes through this.
pub fn on_one_line(text: Str) -> Text {
  text.replace("\r\n", " ").replace("\r", " ").replace("\n", " ")
}
