// How a person reads a sheet's number.

// Its runs of letters and its runs of digits, in order. Hyphens and dots only separate runs, and a
// run of digits loses its leading zeros. So A-101, A.101 and A0101 all read "A 101".
pub fn reading(number: Str) -> Text {
  var runs = List<Text>(), rest = number
  while rest.bytes.first() is some(first) {
    size = rest.bytes.find_where(it => kind_of(it) != kind_of(first)) else rest.size
    run = rest[..size]
    match kind_of(first) {
      :letter => runs.push(run)
      :digit => runs.push(run[run.bytes.find_where(it => it != '0') else size - 1..])
      :separator => {}
    }

    rest = rest[size..]
  }

  runs.join(" ")
}

type Kind = letter | digit | separator

table kind_of(byte: u8) -> Kind {
  '0'..='9'  => :digit
  '-' or '.' => :separator
  else       => :letter
}

test reading {
  "A-101"        => "A 101"
  "A0101"        => "A 101"
  "FP.-1.10B."   => "FP 1 10 B"
  "A-B"          => "A B"
  "A-000"        => "A 0"
  "099999999999" => "99999999999"
}
