import ../helpers { porch_details, rev }

fn after(acts: [Act]) -> Permit {
  var standing = Permit { details: porch_details(), required: [:framing] }
  for act in acts { standing.apply(act) }
  standing
}

// Each open flag's inspection, sheets and changes.
fn flagged(standing: Permit) -> List<Text> {
  standing.open_flags().map(flag => {
    changes = flag.changes.map(it => "{it.sheet} {it.was else "-"}>{it.now else "-"}")
    "{flag.id.inspection} {changes.join(", ")}"
  })
}

test "an approval flags the passes on its sheet, and no failed or struck result" {
  standing = after([
    :approved(rev("A", "0")),
    :approved(rev("S", "0")),
    :inspected(:footing, :passed, [rev("S", "0")]),  // entry 4
    :inspected(:framing, :failed, [rev("A", "0"), rev("S", "0")]),
    :inspected(:framing, :passed, [rev("A", "0"), rev("S", "0")]),  // entry 6
    :inspected(:plumbing, :passed, [rev("A", "0")]),
    :inspected(:mechanical, :passed, [rev("S", "0")]),  // entry 8
    :result_struck(8),
    :approved(rev("S", "1")),
  ])

  expect flagged(standing) == ["4 S 0>1", "6 S 0>1"]
}

test "a pass whose flag was cleared is flagged again by the next revision" {
  standing = after([
    :approved(rev("A", "0")),
    :inspected(:framing, :passed, [rev("A", "0")]),
    :approved(rev("A", "1")),
    :flag_cleared(FlagId { inspection: 3, raised_in: 4 }),
    :approved(rev("A", "2")),
  ])

  expect flagged(standing) == ["3 A 1>2"]
}

test "rescinding skips revisions that were never approved, and flags the passes" {
  var standing = after([
    :submitted(rev("A", "0"), "Plan"),
    :approved(rev("A", "0")),
    :submitted(rev("A", "1"), "Plan"),
    :returned(rev("A", "1")),
    :submitted(rev("A", "2"), "Plan"),
    :approved(rev("A", "2")),
    :inspected(:framing, :passed, [rev("A", "2")]),
    :rescinded(rev("A", "2")),
  ])

  expect standing.drawings_in_force() == [rev("A", "0")]
  standing.apply(:rescinded(rev("A", "0")))
  expect standing.drawings_in_force().is_empty()
  expect flagged(standing) == ["8 A 2>0", "8 A 0>-"]
}

fn set_of(ids: [SheetRevision]) -> Act {
  :set_submitted("Plans", ids.map(id => Row { id, title: "Plan" }))
}

test "a set raises one flag on each pass, which lists just the sheets that it checked" {
  var standing = after([
    set_of([rev("A", "0"), rev("S", "0"), rev("E", "0")]),
    :set_approved(1),
    :inspected(:framing, :passed, [rev("A", "0"), rev("E", "0"), rev("S", "0")]),  // entry 4
    :inspected(:electrical, :passed, [rev("E", "0")]),
    :inspected(:plumbing, :failed, [rev("A", "0")]),
    :inspected(:footing, :passed, [rev("S", "0")]),  // entry 7
    :result_struck(7),
    set_of([rev("A", "1"), rev("S", "1"), rev("M", "0")]),
    :set_approved(2),
    :inspected(:mechanical, :passed, [rev("M", "0")]),  // entry 11
  ])

  expect flagged(standing) == ["4 A 0>1, S 0>1"]
  standing.apply(:set_rescinded(2))
  expect flagged(standing) == ["4 A 0>1, S 0>1", "4 A 1>0, S 1>0", "11 M 0>-"]
  expect standing.drawings_in_force() == [rev("A", "0"), rev("E", "0"), rev("S", "0")]
}
