fn is_match(one: Str, other: Str) -> Bool { key_of(one) is some(key) and key_of(other) == key }

test is_match {
  "12 Mill Lane", "12  MILL lane."              => true
  "12 Mill Lane, Unit 2", "12 mill lane unit 2" => true
  "12 Mill Lane", " ,12\u{a0}Mill.Lane\t"       => true
  "8 Côte Road", "8 Cote Road"                  => true
  "8 CO\u{302}TE Road", "8 côte road"           => true
  "3 Łódź Straße", "3 LODZ STRASSE"             => true
  "1 Ærø Way", "1 Aero Way"                     => true
  "5 Οδός Ερμού", "5 ΟΔΟΣ ΕΡΜΟΥ"                => true
  "2 か\u{3099}き", "2 がき"                    => true
  "12 Mill Lane", "12 Mill Ln"                  => false
  "12 Mill Lane", "112 Mill Lane"               => false
  "12 Mill Lane", "1.2 Mill Lane"               => false
  "12 Mill Lane", "012 Mill Lane"               => false
  "12 Mill Lane", "12 Mill Lane, Unit 2"        => false
  "12 Mill Lane", "Mill Lane 12"                => false
  "12 Mill Lane", "12 Milllane"                 => false
  "12 Mill Lane", "12 Mill-Lane"                => false
  "12 Mill Lane", "12½ Mill Lane"               => false
  "12-14 Mill Lane", "12–14 Mill Lane"          => false
  "2 かき", "2 がき"                            => false
  "4 कमल मार्ग", "4 कुमल मार्ग"                    => false
  "...", "..."                                  => false
  "\u{ad}", "\u{ad}"                            => false
}

// Each is one word, however it's spelled.
table Word | plain: Str | shouted: Str | accented: Str {
  one      | "1"        | "1"          | "1"
  two      | "2"        | "2"          | "2"
  twelve   | "12"       | "12"         | "12"
  cote     | "cote"     | "COTE"       | "Côte"
  lane     | "lane"     | "LANE"       | "La\u{301}ne"
}

table Gap | text: Str {
  space   | " "
  comma   | ","
  period  | "."
  several | " ., "
}

type Spelling = plain | shouted | accented
type Written = List<(Word, Spelling, Gap)> where 1 <= it.size <= 3

fn text_of(written: Written) -> Text {
  written
    .map(((word, spelling, gap)) => match spelling {
      :plain => "{word.plain}{gap.text}"
      :shouted => "{word.shouted}{gap.text}"
      :accented => "{gap.text}{word.accented} "
    })
    .join("")
}

test "an address's key is its words in order, however they're written" (written: Written) {
  expect key_of(text_of(written)) == written.map(it => Text(it.0.plain)).join(" ")
}
