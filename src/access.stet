// Who may see and do what. The register's tables are private to this module, so queries and
// mutations get their rows from these functions, and don't test the user themselves.
part of state

fn role_of(user: User) -> Role { roles.with_rank(user.role) }

// ## Reading

// Every permit that the user may see, with its number, in the order of those.
pub fn State.permits_for(self, user: User) -> List<(Text, Permit)> {
  claim if roles.with_rank(user.role) is :contractor {
    every (_, listed) in result { listed.details.contractor.id == user.id }
  }

  // It has each permit that they may see, once, as it's saved.
  claim every (number, listed) in result {
    @permits.row(number) is some(saved) and identical(saved, listed)
  }

  claim every number: Text {
    if @is_visible_to(user, number) {
      any row in result { row.0 == number }
    }
  }

  claim every i in 0..result.size {
    every j in 0..i { result[j].0 < result[i].0 }
  }

  if role_of(user) is :contractor {
    @permits.all_with_key(it => it.contractor, user.id).to_list()
  } else {
    @permits.all().to_list()
  }
}

// The other permits at this one's address that the user may see, in the order of their numbers.
pub fn State.others_at_address(self, user: User, number: Str) -> List<(Text, Permit)> {
  claim succeeds == @is_visible_to(user, number)
  claim if succeeds {
    every (other, listed) in result {
      @is_listed_beside(user, number, other)
        and @permits.row(other) is some(saved)
        and identical(saved, listed)
    }
  }

  claim if succeeds {
    every other: Text {
      if @is_listed_beside(user, number, other) {
        any row in result { row.0 == other }
      }
    }
  }

  claim if succeeds {
    every i in 0..result.size {
      every j in 0..i { result[j].0 < result[i].0 }
    }
  }

  role = role_of(user)
  address = @visible_permit(user.id, role, number).details.address
  key = addresses.key_of(address) else return []
  @permits.all_with_key(it => it.address, key).to_list().filter(((other, saved)) => {
    other != number and (role != :contractor or saved.details.contractor.id == user.id)
  })
}

pub spec fn State.is_listed_beside(self, user: User, number: Str, other: Str) -> Bool {
  other != number
    and @is_visible_to(user, other)
    and @address_key(number) is not none
    and @address_key(other) == @address_key(number)
}

spec fn State.address_key(self, number: Str) -> Text? {
  addresses.key_of((try @permits.row(number)).details.address)
}

// Oldest first. Each entry is fetched by its number, since a proof can't follow a walk's order.
pub fn State.history_for(self, user: User, number: Str) -> List<Entry> {
  claim succeeds == @is_visible_to(user, number)
  claim if succeeds { @is_history_of(number, result) }

  count = @visible_permit(user.id, role_of(user), number).entry_count
  List.filled_by(count, i => @history.get((number, i + 1)) else panic("a history has no gaps"))
}

pub spec fn State.is_history_of(self, number: Str, entries: [Entry]) -> Bool {
  @permits.row(number)?.entry_count == entries.size and every i, it in entries {
    @history.row((number, i + 1)) is some(saved) and identical(saved, it)
  }
}

pub fn State.entry_for(self, user: User, number: Str, position: Int) -> Entry {
  claim succeeds == (@is_visible_to(user, number) and @history.row((number, position)) is not none)
  claim if succeeds { @history.row((number, position)) == result }

  _ = @visible_permit(user.id, role_of(user), number)
  @history.get((number, position)) else fail calls.not_found()
}

pub spec fn State.is_visible_to(self, user: User, number: Str) -> Bool {
  saved = @permits.row(number) else return false
  roles.with_rank(user.role) != :contractor or saved.details.contractor.id == user.id
}

// The two have the same name for the user, and the same rows for each permit that they may see.
// Their notes, and all other permits, may differ in any way.
pub spec fn State.agrees_with(self, other: State, user: User) -> Bool {
  @names.row(user.id) == other.names.row(user.id) and every number: Text {
    if @is_visible_to(user, number) or other.is_visible_to(user, number) {
      identical(@permits.row(number), other.permits.row(number)) and every position: Int {
        identical(@history.row((number, position)), other.history.row((number, position)))
      }
    }
  }
}

// A contractor gets the same answer for someone else's permit as for one that doesn't exist.
fn State.visible_permit(self, user_id: Str, role: Role, number: Str) -> Permit {
  claim succeeds
    == (@permits.row(number) is some(saved)
      and (role != :contractor or saved.details.contractor.id == user_id))
  claim if succeeds {
    @permits.row(number) is some(saved) and identical(saved, result)
  }

  if @permits.get(number) is some(found)
      and (role != :contractor or found.details.contractor.id == user_id) {
    return found
  }

  fail calls.not_found("There's no such permit in your register.")
}

// ## Changing

// The table in NOTES.md. It doesn't call `Act.role`, so that a slip there can't change it too.
spec fn State.may_act(
  self,
  user_id: Str,
  role: Role,
  number: Str,
  standing: Permit,
  act: Act,
) -> Bool {
  is_own = standing.details.contractor.id == user_id
  match role {
    :contractor =>
      is_own and act is :submitted(_, _) | :withdrawn(_) | :set_submitted(_, _) | :set_withdrawn(_)
    :reviewer => not is_own
      and (act is :approved(_) | :returned(_) | :rescinded(_)
        or act is :set_approved(_) | :set_returned(_) | :set_rescinded(_))
      and not @decides_on_own(user_id, number, standing, act)
    :inspector => not is_own and act is :inspected(_, _, _) | :result_struck(_) | :flag_cleared(_)
    :technician => act is :amended(_) | :inspection_required(_) | :closed | :reopened
      or (not is_own and act is :inspection_waived(_))
    :admin => false
  }
}

spec fn State.decides_on_own(self, user_id: Str, number: Str, standing: Permit, act: Act) -> Bool {
  standing.submission_for(act) is some(position) and @has_submitted(user_id, number, position)
}

spec fn State.has_submitted(self, user_id: Str, number: Str, position: Int) -> Bool {
  @history.row((number, position)) is some(saved)
    and saved.author.id == user_id
    and saved.act is :submitted(_, _) | :set_submitted(_, _)
}

pub fn check_role(tx: Tx, needed: Role) {
  if roles.with_rank(tx.role) != needed { fail calls.forbidden(only_for(needed)) }
}

table only_for(role: Role) -> Str {
  :contractor => "Only the permit's contractor can do that."
  :inspector  => "Only an inspector can do that."
  :reviewer   => "Only a reviewer can do that."
  :technician => "Only a permit technician can do that."
  :admin      => "Only an admin can do that."
}

// A contractor may have joined the staff since the permit was issued.
fn would_judge_own_work(user_id: Str, role: Role, standing: Permit) -> Bool {
  role is :reviewer | :inspector and standing.details.contractor.id == user_id
}

// The entries in which this account submitted drawings on a permit, whoever holds it now.
fn State.submitted_by(self, user_id: Str, number: Str) -> List<EntryNumber> {
  claim every position: Int {
    result.has(position) == @has_submitted(user_id, number, position)
  }

  rows = @history.all().under(number).to_list()
  prove every (key, saved) in rows { key.0 == number and @history.row(key) == saved }
  rows.filter_map(((key, it)) => {
    if it.author.id == user_id and it.act is :submitted(_, _) | :set_submitted(_, _) {
      key.1
    } else {
      none
    }
  })
}

// Which buttons the page offers on a permit.
pub data Powers {
  submit: Bool = false,
  review: Bool = false,
  review_except: List<EntryNumber> = [],  // what the reviewer submitted as a contractor
  inspect: Bool = false,
  manage: Bool = false,
  waive: Bool = false,
  reopen: Bool = false,
}

pub fn State.powers(self, user: User, number: Str, standing: Permit) -> Powers {
  // Each button is offered to just those who may use it. A closed permit only has Reopen.
  claim if roles.with_rank(user.role) != :contractor or standing.details.contractor.id == user.id {
    every act: Act {
      result.offers(standing, act)
        == (@may_act(user.id, roles.with_rank(user.role), number, standing, act)
          and (act is :reopened) == (standing.closed_in is not none))
    }
  }

  var may = powers_by_role(user, standing)
  if may.review { may.review_except = @submitted_by(user.id, number) }
  may
}

// The same without `review_except`, which takes a walk through the permit's history.
pub fn powers_by_role(user: User, standing: Permit) -> Powers {
  role = role_of(user)
  if standing.is_closed() { return Powers { reopen: role is :technician } }
  if would_judge_own_work(user.id, role, standing) { return Powers {} }
  Powers {
    submit: role is :contractor,
    review: role is :reviewer,
    inspect: role is :inspector,
    manage: role is :technician,
    waive: role is :technician and standing.details.contractor.id != user.id,
  }
}

spec fn Powers.offers(self, standing: Permit, act: Act) -> Bool {
  match act {
    :submitted(_, _) | :withdrawn(_) | :set_submitted(_, _) | :set_withdrawn(_) => @submit
    :approved(_)
      | :returned(_)
      | :rescinded(_)
      | :set_approved(_)
      | :set_returned(_)
      | :set_rescinded(_) => @review
        and not (standing.submission_for(act) is some(position) and @review_except.has(position))
    :inspected(_, _, _) | :result_struck(_) | :flag_cleared(_) => @inspect
    :amended(_) | :inspection_required(_) | :closed => @manage
    :inspection_waived(_) => @waive
    :reopened => @reopen
    :issued(_, _) => false
  }
}

// Returns the permit, if the caller may act on it in the role that's needed.
pub fn State.permit_to_change(self, tx: Tx, number: Str, needed: Role) -> Permit {
  check_role(tx, needed)
  found = @visible_permit(tx.user_id, needed, number)
  if would_judge_own_work(tx.user_id, needed, found) { fail calls.forbidden(own_permit) }
  found
}

// Refuses the acts that someone's role allows, but not on their own work.
fn State.check_is_impartial(self, user_id: Str, number: Str, standing: Permit, act: Act) {
  if act is :inspection_waived(_) and standing.details.contractor.id == user_id {
    fail calls.forbidden(own_permit)
  }

  if standing.submission_for(act) is some(position)
      and @submitted_by(user_id, number).has(position) {
    what = if act is :approved(_) | :returned(_) | :rescinded(_) { "revision" } else { "set" }
    fail calls.forbidden("You submitted that {what}, so a colleague has to decide on it.")
  }
}

const own_permit = "You're this permit's contractor, so a colleague has to do that."

pub fn may_issue(user: User) -> Bool { role_of(user) is :technician }

// ## Staff notes

const notes_owner = "staff"

pub fn may_see_notes(user: User) -> Bool { role_of(user) != :contractor }

pub fn State.notes_for(self, user: User, number: Str) -> List<Note> {
  claim succeeds == (roles.with_rank(user.role) != :contractor and @permits.row(number) is not none)
  claim if succeeds {
    every note in result {
      any key: (Text, Int) { key.0 == number and @note_at(key) == note }
    }
  }

  claim if succeeds {
    every position: Int {
      if @note_at((number, position)) is some(note) { result.has(note) }
    }
  }

  @check_notes(user.id, role_of(user), number)
  reader = private_rows.read_as(notes_owner)
  rows = @notes.all().under(number).to_list()
  prove every (key, stored) in rows { key.0 == number and @note_at(key) == stored.read(reader) }
  rows.filter_map(((_, stored)) => copy stored.read(reader))
}

spec fn State.note_at(self, key: (Text, Int)) -> Note? {
  stored = try @notes.row(key)
  copy stored.read(private_rows.read_as(notes_owner))
}

fn State.check_notes(self, user_id: Str, role: Role, number: Str) {
  if role is :contractor { fail calls.forbidden("Notes are only for staff.") }
  _ = @visible_permit(user_id, role, number)
}

// ## The sample town

fn State.takes_samples(self, role: Role) -> Bool { role is :admin and @permits.size() == 0 }

pub fn State.is_offering_samples(self, user: User) -> Bool { @takes_samples(role_of(user)) }

pub fn State.check_takes_samples(self, tx: Tx) {
  check_role(tx, :admin)
  if not @takes_samples(:admin) {
    fail calls.invalid("The sample town can only be loaded into an empty register.")
  }
}

// ## Accounts

// The roles of the people whom `manager` may invite or disable.
pub fn roles_managed_by(manager: User) -> List<Role> {
  match role_of(manager) {
    :admin => Role.all
    :technician => [:contractor]
    else => []
  }
}

pub fn check_manages(manager: User, role: Role) {
  if not roles_managed_by(manager).has(role) {
    fail calls.forbidden("Only an admin can do that for a member of staff.")
  }
}

// A new invitation to the same address makes a new account, which wouldn't have the permit.
pub fn State.check_holds_no_permit(self, _asker: Staff, id: Str) {
  if @permits.all_with_key(it => it.contractor, id).keys() is [number, ..] {
    fail calls.invalid(
      "{number} is theirs. Pass it to another contractor first, or disable their account."
    )
  }
}

// As staff, they could judge the work that they're doing.
pub fn State.check_may_take_role(self, _asker: Staff, id: Str, role: Role) {
  claim fails
    == (role != :contractor and any number: Text {
      @permits.row(number) is some(held)
        and held.details.contractor.id == id
        and held.closed_in is none
    })

  if role is :contractor { return }
  for (number, held) in @permits.all_with_key(it => it.contractor, id).to_list() {
    if held.is_closed() { continue }
    fail calls.invalid(
      "{number} is theirs and still open, so they can't be given a staff role. "
        + "Close it or pass it to another contractor first."
    )
  }
}

pub fn is_admin(user: User) -> Bool { role_of(user) is :admin }

pub fn check_is_admin(user: User) {
  if not is_admin(user) { fail calls.forbidden(only_for(:admin)) }
}
