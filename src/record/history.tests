import ../model/entry { Contractor }

// Each of the five parts is one of two words, so the numbers below 32 give every combination.
fn details_of(choices: Int) -> Details {
  words = [1, 2, 4, 8, 16].map(bit => if choices & bit == 0 { Text("ash") } else { Text("elm") })
  contractor = Contractor { id: words[3], name: words[4] }
  Details { address: words[0], work: words[1], owner: words[2], contractor }
}

test "amendments only read the same if they did the same" {
  was = details_of(each(0..32))
  wordings = List.filled_by(32, choices => amendments(was, details_of(choices)))
  for wording in wordings { expect wordings.count(other => other == wording) == 1 }
}
