// Every write to the register's tables. Each asks access.stet first.
part of state

// Adds a permit, and returns its number.
pub fn State.issue(
  edit self,
  tx: Tx,
  details: Details,
  required: List<InspectionKind>,
  reason: Reason,
) -> Text {
  claim succeeds
    == (roles.with_rank(tx.role) is :technician
      and is_legible(details.address)
      and is_legible(details.work)
      and is_legible(details.owner)
      and is_legible(reason))
  claim if succeeds {
    (old @permits).row(result) is none
      and @permits.row(result) == Permit { details, required }
      and @has_entry(tx, result, 1, :issued(details, required), reason, none)
  }

  check_role(tx, :technician)
  check_details(details)
  check_text(reason, "reason")
  number = @next_number("BP", tx.now)
  first = Entry { at: tx.now, author: @author(tx), act: :issued(details, required), reason }
  @history.insert((number, 1), first)
  @permits.insert(number, Permit { details, required })
  number
}

// Adds an entry to a permit's history. Every change to a permit is made here.
pub fn State.record(
  edit self,
  tx: Tx,
  number: Str,
  act: Act,
  reason: Reason,
  drawing: SavedFile? = none,
) {
  // The rules would all hold if every act were refused, so these say exactly when one is accepted.
  claim succeeds == (old self).accepts(tx, number, act, reason)
  claim if act is :closed {
    succeeds
      == (roles.with_rank(tx.role) is :technician
        and (old @permits).row(number) is some(saved)
        and not saved.is_closed()
        and saved.is_ready_to_close()
        and is_legible(reason))
  }

  claim if act is :closed and succeeds { @permits.row(number) is some(saved) and saved.is_closed() }

  // It saves the entry that was asked for, applies it, and touches nothing else.
  claim if succeeds and (old @permits).row(number) is some(saved) {
    @has_entry(tx, number, saved.entry_count + 1, act, reason, drawing)
      and @history.differs_only_at(old @history, (number, saved.entry_count + 1))
      and @permits.row(number) == saved.after(act)
      and @permits.differs_only_at(old @permits, number)
      and identical(@notes, old @notes)
  }

  var standing = @permit_to_change(tx, number, act.role())
  @check_is_impartial(tx.user_id, number, standing, act)
  advance(edit standing, act)
  check_text(reason, "reason")
  added = Entry { at: tx.now, author: @author(tx), act, reason, drawing }
  @history.insert((number, standing.entry_count), added)
  @permits.put(number, standing)
}

pub spec fn State.accepts(self, tx: Tx, number: Str, act: Act, reason: Str) -> Bool {
  saved = @permits.row(number) else return false
  @may_act(tx.user_id, roles.with_rank(tx.role), number, saved, act)
    and allowed.is_allowed(saved, act)
    and is_legible(reason)
}

pub spec fn State.saved_permit(self, number: Str) -> Permit? { @permits.row(number) }

// The act was added to the permit's history with its reason, and has taken effect.
pub spec fn State.has_recorded(
  self,
  earlier: State,
  tx: Tx,
  number: Str,
  act: Act,
  reason: Str,
) -> Bool {
  saved = earlier.permits.row(number) else return false
  @has_entry(tx, number, saved.entry_count + 1, act, reason, none)
    and @permits.row(number) == saved.after(act)
}

spec fn State.has_entry(
  self,
  tx: Tx,
  number: Str,
  position: Int,
  act: Act,
  reason: Str,
  drawing: SavedFile?,
) -> Bool {
  saved = @history.row((number, position)) else return false
  saved.author.id == tx.user_id
    and saved.act == act
    and saved.reason == reason
    and saved.drawing == drawing
}

pub fn State.add_note(edit self, tx: Tx, number: Str, text: Reason) {
  claim succeeds
    == (roles.with_rank(tx.role) != :contractor
      and (old @permits).row(number) is not none
      and is_legible(text))

  @check_notes(tx.user_id, roles.with_rank(tx.role), number)
  check_text(text, "text")
  note = Note { at: tx.now, author: @author(tx), text }
  @notes.insert((number, @notes.count_under(number) + 1), Private(notes_owner, note))
}

// Numbers count from 1 in each series and year, as in BP-2027-0001.
fn State.next_number(self, series: Str, issued_at: Moment) -> Text {
  prefix = "{series}-{calendar.day_of(issued_at).year}-"
  "{prefix}{(@permits.count_prefix(prefix) + 1).zero_pad(4)}"
}

fn State.author(self, tx: Tx) -> Author {
  name = @names.get(tx.user_id) else panic("every account has a name")
  Author { id: tx.user_id, name, role: roles.with_rank(tx.role) }
}

// ## The sample town

const sample_series = "DEMO"

pub data Sample { entries: List<Entry>, notes: List<Note> }

// This is the only way to save an entry in another's name, or with an earlier date.
pub fn State.add_samples(edit self, tx: Tx, samples: [Sample]) {
  @check_takes_samples(tx)
  for Sample { entries, notes } in samples {
    number = @next_number(sample_series, entries[0].at)
    for index, added in entries { @history.insert((number, index + 1), added) }
    for index, note in notes {
      @notes.insert((number, index + 1), Private(notes_owner, note))
    }

    @permits.insert(number, permit.replay(entries) else panic("a sample begins with its issue"))
  }
}
