// What's waiting for the person who is signed in.
import server/backend { User }
import ./model/entry { EntryNumber }
import ./model/permit { Permit }
import ./record/history { Topic }
import ./state { Powers, State }

pub data Chore { number: Text, address: Text, text: Text, topic: Topic, since: Moment }

// Those that have waited longest come first.
export query mine(user: User, db: State) -> List<Chore> {
  permits = db.permits_for(user)
  powers = permits.map(((number, standing)) => {
    // Who submitted what only matters here if a revision is waiting.
    if standing.waiting().is_empty() { return state.powers_by_role(user, standing) }
    db.powers(user, number, standing)
  })

  chores = needs_among(permits, powers).map(((number, address, need)) => {
    since = db.entry_for(user, number, need.entry).at
    Chore { number, address, text: need.text, topic: need.topic, since }
  })

  chores.sorted_by(chore => chore.since)
}

// Each comes with its permit's number and address. This isn't given the State, so that privacy.stet
// needn't look inside its loop.
fn needs_among(permits: [(Text, Permit)], powers: [Powers]) -> List<(Text, Text, Need)> {
  var found = List<(Text, Text, Need)>()
  for index, (number, standing) in permits {
    for need in needs_of(standing, powers[index]) {
      found.push((number, standing.details.address, need))
    }
  }

  found
}

// `entry` is the one that it has been waiting since.
data Need { text: Text, topic: Topic, entry: EntryNumber }

fn needs_of(standing: Permit, may: Powers) -> List<Need> {
  var needs = List<Need>()
  to_review =
    standing.waiting().filter(it => may.review and not may.review_except.has(it.submitted_in))
  if to_review is [oldest, ..] {
    count = to_review.size
    what = if count == 1 { oldest.id.name() } else { "{count} revisions" }
    needs.push(Need { text: "Review {what}", topic: :drawings, entry: oldest.submitted_in })
  }

  if may.inspect and standing.open_flags() is [oldest, ..] {
    text = "Look into {standing.open_flags().size.with_noun("flag", "flags")}"
    needs.push(Need { text, topic: :inspections, entry: oldest.id.raised_in })
  }

  if may.manage and standing.is_ready_to_close() {
    needs.push(Need { text: "Ready to close", topic: :permit, entry: standing.entry_count })
  }

  if may.submit { needs.append(setbacks(standing)) }
  needs
}

fn setbacks(standing: Permit) -> List<Need> {
  var needs = List<Need>()
  for revision in standing.latest_revisions() {
    if revision.status is :returned | :rescinded and revision.decided_in is some(entry) {
      text = "{revision.id.name()} was {revision.status.name}"
      needs.push(Need { text, topic: :drawings, entry })
    }
  }

  for kind in standing.required {
    if standing.latest_result(kind) is some(latest) and latest.outcome is :failed {
      needs.push(Need { text: "{kind.title} failed", topic: :inspections, entry: latest.id })
    }
  }

  needs
}
