// One revision of one sheet, such as revision 2 of A-101.
pub data SheetRevision { sheet: Text, label: Text }

pub fn SheetRevision.name(self) -> Text { "{@sheet} Rev {@label}" }
