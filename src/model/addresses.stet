// When two addresses name the same place.
import text_search
import unicode
import ./texts { is_legible }

// Two addresses match if they have the same key, which is their words without case or accents.
// Spaces, commas and periods only separate words. An older release saved addresses with no letter
// or digit, which name no place and so have no key.
pub fn key_of(address: Str) -> Text? {
  if not is_legible(address) { return none }
  var plain = ""
  for char in unicode.nfc(unicode.fold_full(address)).chars {
    if char is ',' | '.' {
      plain.push(' ')
    } else if unicode.is_letter(char) or unicode.mark_category(char) is not none {
      plain.add(text_search.fold("{char}"))
    } else {
      plain.push_char(char)  // `fold` would also guess that one dash or quote stands for another.
    }
  }

  unicode.words(plain).join(" ")
}
