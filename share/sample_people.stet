// The invented people of the sample town. Each signs in with their address.
pub table SamplePerson | full_name: Str  | email: Str {
  teresa               | "Teresa Okafor" | "technician@wrenfield.example"
  raymond              | "Raymond Voss"  | "reviewer@wrenfield.example"
  imani                | "Imani Brooks"  | "inspector@wrenfield.example"
  carl                 | "Carl Dunmore"  | "dunmore@wrenfield.example"
  marisol              | "Marisol Vega"  | "vega@wrenfield.example"
}
