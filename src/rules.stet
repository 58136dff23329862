// The rules that every change has to follow, whichever mutation makes it. If one is broken, nothing
// is saved. `stet prove` shows that no mutation can break those that have a `proved require`.
part of state

fn guard_history(before: State, after: State, edit tx: Tx) {
  is_permanent = after.history.all_old_rows(before.history, _ => false)
  kept_permanent = tx.keeps_rule("history is permanent", is_permanent)
  proved require kept_permanent

  role = roles.with_rank(tx.role)
  is_signed = after.history.all_changes(before.history, (_, _, row) => {
    added = row else return true
    added.author.id == tx.user_id and added.author.role == role and added.at == tx.now
  })

  kept_signed = tx.keeps_rule("an entry has its author's name, role and time", is_signed)
  proved require kept_signed

  is_by_right_role = after.history.all_changes(before.history, (_, _, row) => {
    added = row else return true
    added.act.role() == added.author.role
  })

  tx.guard_rule("an entry is made by the role that may make it", is_by_right_role)
}

// The table of permits is only there to save replaying every history for every list.
fn permits_match_history(before: State, after: State) -> Bool {
  is_replayed = after.permits.all_changes(before.permits, (number, _, standing) => {
    standing == permit.replay(after.history.all().under(number).values())
  })

  is_replayed and after.history.all_changes(before.history, ((number, position), _, _) => {
    after.permits.get(number) is some(standing) and 1 <= position <= standing.entry_count
  })
}
