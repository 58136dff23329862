// What the server saves. Rows are held in memory, and each change is synced to a log on disk before
// the reply is sent.
part access
part changes
part rules

import calls
import time { Date }
import server/backend { Staff, User }
import server/backend_uploads { SavedFile }
import server/members
import server/private_rows { Private }
import server/saved_state { Tx }
import server/store
import /share/inspection_kind { InspectionKind }
import ./calendar
import ./model/addresses
import ./model/advance { advance, is_sound }
import ./model/allowed
import ./model/entry { Act, Author, Details, Entry, EntryNumber }
import ./model/permit { Permit }
import ./model/refusals { check_details, check_text }
import ./model/texts { Reason, is_legible }
import ./roles { Role }

// A form shows the message that follows each `where`.
pub type UserName = Text
  where not it.is_blank() and it.char_count() <= 100, "Enter a name of up to 100 characters."

pub data Note { at: Moment, author: Author, text: Reason }

pub data PermitIndexes { contractor: store.Index<Text>, address: store.Index<Text> }

pub PermitIndexes is store.Indexes<Text, Permit> {
  fn add_keys(edit self, _number: Text, saved: Permit) {
    @contractor.add(saved.details.contractor.id)
    if addresses.key_of(saved.details.address) is some(key) { @address.add(key) }
  }
}

// Other modules can only reach the register's tables through access.stet and changes.stet.
pub type State {
  // By user id. Show these to others, and not email addresses.
  pub names: store.Table<Text, UserName> = store.Table(),

  // By permit number and entry number.
  history: store.Table<(Text, Int), Entry> = store.Table(),

  // What each permit's history adds up to, by permit number.
  permits: store.Table<Text, Permit, store.InMemory, PermitIndexes> = store.Table(),

  // By permit number and position.
  notes: store.Table<(Text, Int), Private<Note>> = store.Table(),
}

pub State is store.Tables

pub const database = saved_state.Database<State>.new()

// Users sign in with an email address that they've shown is theirs. Their session is in a cookie.
pub const store_options: saved_state.Options = saved_state.Options {
  members: members.Options {
    token_transport: :cookie,
    names: :confirmed_emails,
    top_role: Role.admin.rank(),  // so that an admin who leaves can be removed by another
  },
}

pub State is saved_state.Stored {
  keeps_members = true
  keeps_jobs = true
  keeps_files = true
  staff_role = Role.technician.rank()  // Only the exports that manage accounts take `Staff`.

  // This runs after every change, whichever mutation made it, and nothing is saved if a rule is
  // broken. Where a rule has a `proved require`, `stet prove` shows that no mutation can break it.
  fn rules(before: State, after: State, edit tx: Tx) {
    // A new table won't compile until it's listed here.
    State { names, history: _, permits: _, notes } = after
    role = roles.with_rank(tx.role)

    only_own_name = names.all_changes(before.names, (member_id, _, _) => member_id == tx.user_id)
    tx.guard_rule(
      "only a technician or an admin can set someone else's name",
      only_own_name or role is :technician | :admin,
    )

    permanent = tx.keeps_rule("history is permanent", history_is_permanent(before, after))
    proved require permanent

    no_new_notes = notes.all_changes(before.notes, (_, _, _) => false)
    noted = tx.keeps_rule("only staff write notes", no_new_notes or role != :contractor)
    proved require noted

    // The sample town comes with an invented past, which the rules below would refuse.
    if before.takes_samples(role) {
      tx.guard_rule(
        "an admin only adds permits that are marked as samples",
        only_samples_changed(before, after),
      )
      return
    }

    signed = tx.keeps_rule(
      "an entry has its author's name, role and time",
      entries_are_signed(before, after, tx),
    )
    proved require signed

    by_role = tx.keeps_rule(
      "an entry is made by the role that may make it",
      entries_suit_roles(before, after),
    )
    proved require by_role

    reviewed = tx.keeps_rule(
      "only a reviewer changes which revision is in force",
      in_force_is_unchanged(before, after) or role is :reviewer,
    )
    proved require reviewed

    inspected = tx.keeps_rule(
      "only an inspector records a result or clears a flag",
      findings_are_unchanged(before, after) or role is :inspector,
    )
    proved require inspected

    closed = tx.keeps_rule(
      "only a technician closes a permit, and only once it's ready",
      closings_are_earned(before, after, role),
    )
    proved require closed

    frozen = tx.keeps_rule(
      "a closed permit can only be reopened, by a technician",
      closed_permits_are_frozen(before, after, role),
    )
    proved require frozen

    flagged = tx.keeps_rule(
      "a change in what's in force flags every pass that checked that sheet",
      changes_are_flagged(before, after),
    )
    proved require flagged

    impartial = tx.keeps_rule(
      "a contractor only changes their own permits, and nobody judges their own",
      actors_suit_permits(before, after, tx.user_id, role),
    )
    proved require impartial

    recused = tx.keeps_rule(
      "nobody decides on a revision that they submitted, or waives an inspection on their permit",
      nobody_passes_own_work(before, after),
    )
    proved require recused

    tx.guard_rule(
      "an open permit's contractor isn't given a staff role",
      staff_roles_suit_permits(after, tx.members.new_roles()),
    )

    held = tx.keeps_rule(
      "a permit's contractor has an account",
      contractors_have_accounts(before, after),
    )
    proved require held

    named = tx.keeps_rule(
      "an entry names a permit's contractor as their account does",
      contractors_are_named(before, after),
    )
    proved require named

    legibly_named = tx.keeps_rule(
      "a new name has a letter or a digit",
      names.all_changes(before.names, (_, _, row) => is_legible(row else return true)),
    )
    proved require legibly_named

    legible = tx.keeps_rule(
      "each new text in an entry has a letter or a digit",
      entries_are_legible(before, after),
    )
    proved require legible

    attributed = tx.keeps_rule(
      "a staff note has its author's name, role and time",
      notes_are_signed(before, after, tx),
    )
    proved require attributed

    // So what's proved of `advance` holds of every saved permit, whichever mutation changed it.
    stepped = tx.keeps_rule(
      "a permit changes by one new entry that's allowed, and just as that entry says",
      permits_follow_entries(before, after) and entries_reach_permits(before, after),
    )
    proved require stepped
    if not tx.skips_proof {
      proved require permits_stay_sound(before, after)
      proved require histories_only_grow(before, after, tx.now)
    }
  }

  // A new release tests this on all the rows too, so it can't start if it would read an old history
  // differently.
  fn invariants(before: State, after: State, edit checks: saved_state.Checks) {
    checks.guard_rule("a permit is what its history says", permits_match_history(before, after))
  }
}
