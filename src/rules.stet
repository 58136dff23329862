// The tests behind the rules in state.stet. Each compares the State before a change with the one
// after it.
part of state

fn history_is_permanent(before: State, after: State) -> Bool {
  after.history.all_old_rows(before.history, _ => false)
    and after.notes.all_old_rows(before.notes, _ => false)
}

fn only_samples_changed(before: State, after: State) -> Bool {
  after.permits.all_changes(before.permits, (number, _, _) => number.starts_with(sample_series))
    and after.history.all_changes(
      before.history,
      ((number, _), _, _) => number.starts_with(sample_series),
    )
    and after.notes.all_changes(
      before.notes,
      ((number, _), _, _) => number.starts_with(sample_series),
    )
}

fn entries_are_signed(before: State, after: State, tx: Tx) -> Bool {
  after.history.all_changes(before.history, (_, _, row) => {
    Entry { author, at, .. } = row else return true
    is_signature(after, tx, author, at)
  })
}

// This looks inside each new note, but all that it gives away is whether the change is refused.
fn notes_are_signed(before: State, after: State, tx: Tx) -> Bool {
  reader = private_rows.read_as(notes_owner)
  after.notes.all_changes(before.notes, (_, _, row) => {
    stored = row else return true
    stored.read(reader) is some(note) and is_signature(after, tx, note.author, note.at)
  })
}

fn is_signature(after: State, tx: Tx, author: Author, at: Moment) -> Bool {
  author.id == tx.user_id
    and after.names.get(tx.user_id) == author.name
    and author.role == roles.with_rank(tx.role)
    and at == tx.now
}

fn entries_suit_roles(before: State, after: State) -> Bool {
  after.history.all_changes(before.history, (_, _, row) => {
    Entry { author, act, .. } = row else return true
    author.role == act.role()
  })
}

fn in_force_is_unchanged(before: State, after: State) -> Bool {
  after.permits.all_changes(before.permits, (_, was, now) => match (was, now) {
    (some(earlier), some(later)) => later.in_force == earlier.in_force
    (none, some(later)) => later.in_force.is_empty()
    (_, none) => false
  })
}

// Anyone's change may raise a flag, but those that were there stay as they were.
fn findings_are_unchanged(before: State, after: State) -> Bool {
  after.permits.all_changes(before.permits, (_, was, now) => {
    later = now else return false
    earlier = was else return later.inspections.is_empty() and later.flags.is_empty()
    later.inspections == earlier.inspections
      and later.flags.size >= earlier.flags.size
      and later.flags[..earlier.flags.size] == earlier.flags
      and later.flags[earlier.flags.size..].all(flag => flag.cleared_in is none)
  })
}

fn closings_are_earned(before: State, after: State, role: Role) -> Bool {
  after.permits.all_changes(before.permits, (_, _, now) => {
    later = now else return true
    not later.is_closed() or (role is :technician and later.is_ready_to_close())
  })
}

fn closed_permits_are_frozen(before: State, after: State, role: Role) -> Bool {
  after.permits.all_changes(before.permits, (_, was, now) => {
    earlier = was else return true
    if not earlier.is_closed() { return true }
    reopened = Permit { ..earlier, closed_in: none, entry_count: earlier.entry_count + 1 }
    role is :technician and now == reopened
  })
}

// The flag has to be a new one, so a pass whose earlier flag was cleared is flagged again.
fn changes_are_flagged(before: State, after: State) -> Bool {
  after.permits.all_changes(before.permits, (_, was, now) => {
    (some(earlier), some(later)) = (was, now) else return true
    if later.flags.size < earlier.flags.size { return false }
    raised = later.flags[earlier.flags.size..]
    earlier.inspections.all(it => {
      if it.outcome is :failed or it.struck_in is not none { return true }
      it.checked.all(checked => {
        sheet = checked.sheet
        later.in_force.get(sheet) == earlier.in_force.get(sheet) or raised.any(flag => {
          flag.id.inspection == it.id
            and flag.changes.any(change => change.sheet == sheet)
            and flag.cleared_in is none
        })
      })
    })
  })
}

fn actors_suit_permits(before: State, after: State, user_id: Str, role: Role) -> Bool {
  after.permits.all_changes(before.permits, (_, was, _) => {
    is_own = was?.details.contractor.id == user_id
    match role {
      :contractor => is_own
      :reviewer | :inspector => not is_own
      :technician | :admin => true
    }
  })
}

// The code calls `submitted_by` and `submission_for` too, so those have claims of their own.
fn nobody_passes_own_work(before: State, after: State) -> Bool {
  after.history.all_changes(before.history, ((number, _), _, row) => {
    Entry { author, act, .. } = row else return true
    was = before.permits.get(number) else return true
    if act is :inspection_waived(_) { return was.details.contractor.id != author.id }
    position = was.submission_for(act) else return true
    not before.submitted_by(author.id, number).has(position)
  })
}

// This is about the roles that a change gives, since a reopened permit's contractor keeps theirs.
fn staff_roles_suit_permits(after: State, given: [members.NewRole]) -> Bool {
  given.all(new => {
    roles.with_rank(new.role) is :contractor
      or after.permits.all_with_key(it => it.contractor, new.id).values().all(it => it.is_closed())
  })
}

// Each account has a row in `names` for as long as it lasts.
fn contractors_have_accounts(before: State, after: State) -> Bool {
  after.permits.all_new_values(
    before.permits,
    it => it.details.contractor.id,
    id => after.names.has(id),
  )
    and after.names.all_changes(before.names, (id, _, name) => {
      name is not none or after.permits.count_by(it => it.contractor, id) == 0
    })
}

// An older release could leave a permit with an account that's gone, and that can still be amended.
fn contractors_are_named(before: State, after: State) -> Bool {
  after.history.all_changes(before.history, (_, _, row) => {
    Entry { act, .. } = row else return true
    (:issued(details, _) | :amended(details)) = act else return true
    name = after.names.get(details.contractor.id) else return true
    details.contractor.name == name
  })
}

// A text that's carried over from the permit as it was isn't new.
fn entries_are_legible(before: State, after: State) -> Bool {
  after.history.all_changes(before.history, ((number, _), _, row) => {
    Entry { act, reason, .. } = row else return true
    was = before.permits.get(number)
    is_legible(reason) and match act {
      :issued(details, _) | :amended(details) => (is_legible(details.address)
          or was?.details.address == details.address)
        and (is_legible(details.work) or was?.details.work == details.work)
        and (is_legible(details.owner) or was?.details.owner == details.owner)
      :submitted(id, title) => is_legible_title(was, id.sheet, title)
      :set_submitted(name, rows) => is_legible(name) and rows.all(it => {
        is_legible_title(was, it.id.sheet, it.title) and is_legible(it.description else reason)
      })
      else => true
    }
  })
}

fn is_legible_title(was: Permit?, sheet: Str, title: Str) -> Bool {
  is_legible(title)
    or (was is some(earlier)
      and earlier.revisions.any(it => it.id.sheet == sheet and it.title == title))
}

fn permits_follow_entries(before: State, after: State) -> Bool {
  after.permits.all_changes(before.permits, (number, was, now) => {
    later = now else return false
    added = after.history.get((number, later.entry_count)) else return false
    not before.history.has((number, later.entry_count)) and leads_to(was, added.act, later)
  })
}

fn leads_to(was: Permit?, act: Act, later: Permit) -> Bool {
  earlier = was else {
    :issued(details, required) = act else return false
    return not required.is_empty() and later == Permit { details, required }
  }

  var expected = copy earlier
  advance(edit expected, act) catch _ { return false }
  later == expected
}

// A new entry is its permit's last, and the one that has just moved it on.
fn entries_reach_permits(before: State, after: State) -> Bool {
  after.history.all_changes(before.history, ((number, position), _, _) => {
    after.permits.get(number)?.entry_count == position
      and before.permits.get(number)?.entry_count != position
  })
}

// A permit is sound when it's issued, and stays so.
spec fn permits_stay_sound(before: State, after: State) -> Bool {
  every number: Text {
    if after.permits.row(number) is some(later) and not is_sound(later) {
      before.permits.row(number) is some(earlier) and not is_sound(earlier)
    }
  }
}

// The table of permits is only there to save replaying every history for every list.
fn permits_match_history(before: State, after: State) -> Bool {
  is_replayed = after.permits.all_changes(before.permits, (number, _, standing) => {
    standing == permit.replay(after.history.all().under(number).values())
  })

  is_replayed and after.history.all_changes(before.history, ((number, position), _, _) => {
    after.permits.get(number) is some(standing) and 1 <= position <= standing.entry_count
  })
}

// ## What past.stet relies on

spec fn histories_only_grow(before: State, after: State, now: Moment) -> Bool {
  every number: Text {
    after.continues(before, number) and every day: Date {
      if day < calendar.day_of(now) { after.has_only_added_after(before, number, day) }
    }
  }
}

// The permit still has every entry that it had.
pub spec fn State.continues(self, earlier: State, number: Str) -> Bool {
  @entry_count(number) >= earlier.entry_count(number)
    and every position in 1..=earlier.entry_count(number) {
      identical(@history.row((number, position)), earlier.history.row((number, position)))
    }
}

pub spec fn State.has_only_added_after(self, earlier: State, number: Str, day: Date) -> Bool {
  every position in earlier.entry_count(number) + 1..=@entry_count(number) {
    if @history.row((number, position)) is some(added) { day < calendar.day_of(added.at) }
  }
}

spec fn State.entry_count(self, number: Str) -> Int { @permits.row(number)?.entry_count else 0 }
