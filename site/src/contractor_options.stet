// The contractors that a permit can be issued to, for a combobox.
import text_search
import widgets/combobox { Option }
import ../../src/people { Person }

// Anyone can join under any name, so the confirmed address is what tells them apart.
pub fn option_for(person: Person) -> Option {
  Option { value: person.id, label: "{person.name} ({person.email})" }
}

pub fn matching(contractors: [Person], typed: Str) -> List<Option> {
  var options = contractors.map(option_for).filter(it => text_search.contains(it.label, typed))
  options.truncate(100)
  options
}
