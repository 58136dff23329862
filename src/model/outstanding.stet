// What's outstanding among a permit's drawings. Each count of what's waiting, the worklists and Not
// approved all come from here. These words mean the same throughout the program:
// - An *item* is a set, or a revision that came alone or was rescinded alone.
// - An item is *waiting* until it's decided on or withdrawn.
// - A *setback* is an item that was returned or rescinded, and hasn't been answered since.
// - An item is *outstanding* while it's waiting or a setback.
import ./entry { EntryNumber, SetNumber }
import ./permit { Permit, Revision, RevisionStatus }

pub type Subject = set(SetNumber) | revision(Revision)

// `since` is the entry that gave it its status. If it's waiting, that's the one that submitted it.
pub data Item { subject: Subject, status: RevisionStatus, since: EntryNumber }

pub fn Item.name(self, standing: Permit) -> Text {
  match @subject {
    :set(number) => standing.title_of(number)
    :revision(revision) => revision.id.name()
  }
}

// In these lists the sets come first, and otherwise the order is that of submission.
pub fn all(standing: Permit) -> List<Item> {
  outstanding_with(standing, [:waiting, :returned, :rescinded])
}

pub fn waiting(standing: Permit) -> List<Item> { outstanding_with(standing, [:waiting]) }

pub fn setbacks(standing: Permit) -> List<Item> {
  outstanding_with(standing, [:returned, :rescinded])
}

// The outstanding items that have one of these statuses.
fn outstanding_with(standing: Permit, statuses: [RevisionStatus]) -> List<Item> {
  var items = List<Item>()
  for index, set in standing.sets {
    if not statuses.has(set.status) { continue }
    since = set.decided_in else set.submitted_in
    items.push(Item { subject: :set(index + 1), status: set.status, since })
  }

  for revision in standing.revisions {
    if not statuses.has(revision.status) or goes_with_its_set(standing, revision) { continue }
    since = revision.decided_in else revision.submitted_in
    items.push(Item { subject: :revision(revision), status: revision.status, since })
  }

  items.retain(it => it.status is :waiting or not is_answered(standing, it))
  items
}

// A set's revisions have its status, unless they were rescinded alone.
fn goes_with_its_set(standing: Permit, revision: Revision) -> Bool {
  revision.set is some(set) and standing.sets[set - 1].status == revision.status
}

fn is_answered(standing: Permit, item: Item) -> Bool {
  match item.subject {
    :set(number) => is_set_answered(standing, number, item.since)
    :revision(revision) => is_revision_answered(standing, revision, item.since)
  }
}

// Whether any of its sheets has been submitted since it was turned down.
fn is_set_answered(standing: Permit, set: SetNumber, turned_down_in: EntryNumber) -> Bool {
  sheets = Set.of(standing.revisions_of(set).map(it => it.id.sheet))
  standing.revisions.any(it => it.submitted_in > turned_down_in and sheets.has(it.id.sheet))
}

// Whether a revision of its sheet has been submitted or approved since it was turned down.
fn is_revision_answered(standing: Permit, revision: Revision, turned_down_in: EntryNumber) -> Bool {
  first_later = standing.revisions.partition_point(it => it.submitted_in <= revision.submitted_in)
  standing.revisions[first_later..].any(it => {
    if it.id.sheet != revision.id.sheet { return false }

    // Rescinding a later one loses the entry that approved it. But that came afterwards too, since
    // `revision` could only be rescinded while no later one was approved.
    was_approved = it.status is :approved | :rescinded
    it.submitted_in > turned_down_in
      or (was_approved and it.decided_in is some(entry) and entry > turned_down_in)
  })
}
