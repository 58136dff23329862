// Proves that no reply tells a contractor of a staff note, or of someone else's permit. Each
// function makes the same call on two registers that differ only in those, and compares the
// answers, refusals included. Nothing calls this code. Add a function for each new query that a
// contractor can use.
import time { Date }
import extra/data_table { Query }
import server/backend { Now, Tx, User }
import ./account
import ./model/entry { Act }
import ./model/texts { Reason }
import ./notes
import ./records
import ./register
import ./roles
import ./same_address
import ./samples
import ./state { State }
import ./worklist

spec fn differ_only_in_secrets(one: State, other: State, user: User) -> Bool {
  roles.with_rank(user.role) is :contractor and one.agrees_with(other, user)
}

type Outcome<T, E> = replied(T) | refused(E)

fn outcome<T, E>(f: fn() -> T fails E) -> Outcome<T, E> {
  :replied(f() catch failure { return :refused(failure) })
}

// ## Reading

pub fn record_is_discreet(
  one: State,
  other: State,
  user: User,
  now: Now,
  number: Text,
  day: Date?,
  entry: Int?,
) -> ProofOnly<Bool> fails nothing {
  proved require differ_only_in_secrets(one, other, user)
  claim result

  first = outcome(() => records.show(user, one, now, number, day, entry))
  second = outcome(() => records.show(user, other, now, number, day, entry))
  proof_only(identical(first, second))
}

// This is how the route for drawings finds a file.
pub fn drawing_is_discreet(
  one: State,
  other: State,
  user: User,
  number: Text,
  entry: Int,
) -> ProofOnly<Bool> fails nothing {
  proved require differ_only_in_secrets(one, other, user)
  claim result

  first = outcome(() => one.entry_for(user, number, entry))
  second = outcome(() => other.entry_for(user, number, entry))
  proof_only(identical(first, second))
}

pub fn notes_are_discreet(one: State, other: State, user: User, number: Text) -> ProofOnly<Bool>
    fails nothing {
  proved require differ_only_in_secrets(one, other, user)
  claim result

  first = outcome(() => notes.list(user, one, number))
  second = outcome(() => notes.list(user, other, number))
  proof_only(identical(first, second))
}

pub fn register_is_discreet(one: State, other: State, user: User, query: Query) -> ProofOnly<Bool>
    fails nothing {
  proved require differ_only_in_secrets(one, other, user)
  claim result

  proof lists_agree(one, other, user)
  first = outcome(() => register.list(user, one, query))
  second = outcome(() => register.list(user, other, query))
  proof_only(identical(first, second))
}

pub fn other_permits_are_discreet(
  one: State,
  other: State,
  user: User,
  number: Text,
) -> ProofOnly<Bool> fails nothing {
  proved require differ_only_in_secrets(one, other, user)
  claim result

  proof others_agree(one, other, user, number)
  first = outcome(() => same_address.others(user, one, number))
  second = outcome(() => same_address.others(user, other, number))
  proof_only(identical(first, second))
}

pub fn worklist_is_discreet(one: State, other: State, user: User) -> ProofOnly<Bool> fails nothing {
  proved require differ_only_in_secrets(one, other, user)
  claim result

  proof lists_agree(one, other, user)
  first = outcome(() => worklist.mine(user, one))
  second = outcome(() => worklist.mine(user, other))
  proof_only(identical(first, second))
}

pub proof fn account_is_discreet(one: State, other: State, user: User) {
  require differ_only_in_secrets(one, other, user)
  claim account.me(user, one) == account.me(user, other)
  claim samples.is_offered(user, one) == samples.is_offered(user, other)
}

proof fn lists_agree(one: State, other: State, user: User) {
  require one.agrees_with(other, user)
  claim identical(one.permits_for(user), other.permits_for(user))

  same_members_sorted(one.permits_for(user), other.permits_for(user), (a, b) => a.0 < b.0)
}

proof fn others_agree(one: State, other: State, user: User, number: Str) {
  require one.agrees_with(other, user)
  claim if one.others_at_address(user, number) returns first
      and other.others_at_address(user, number) returns second {
    identical(first, second)
  }

  if one.others_at_address(user, number) returns first
      and other.others_at_address(user, number) returns second {
    same_members_sorted(first, second, (a, b) => a.0 < b.0)
  }
}

// ## Writing

pub type Write = entry(Act) | note

fn attempt(edit db: State, tx: Tx, number: Str, write: Write, text: Reason) {
  match write {
    :entry(act) => db.record(tx, number, act, text)
    :note => db.add_note(tx, number, text)
  }
}

pub fn refusals_are_discreet(
  edit one: State,
  edit other: State,
  user: User,
  tx: Tx,
  number: Text,
  write: Write,
  text: Reason,
) -> ProofOnly<Bool> fails nothing {
  proved require differ_only_in_secrets(one, other, user)
  proved require tx.user_id == user.id and tx.role == user.role
  claim result

  first = outcome(() => attempt(edit one, tx, number, write, text))
  second = outcome(() => attempt(edit other, tx, number, write, text))
  proof_only(identical(first, second))
}

// A note, or an entry on someone else's permit, isn't copied to anywhere that the user can see.
pub fn secrets_stay_put(
  edit db: State,
  user: User,
  tx: Tx,
  number: Text,
  write: Write,
  text: Reason,
) -> ProofOnly<Bool> {
  claim if succeeds { result }

  before = copy db
  attempt(edit db, tx, number, write, text)
  spec is_theirs = before.is_visible_to(user, number) or db.is_visible_to(user, number)
  proof_only(before.agrees_with(db, user) or (write is :entry(_) and is_theirs))
}
