// What's waiting for the person who is signed in.
import server/backend { User }
import ./model/entry { EntryNumber }
import ./model/outstanding
import ./model/permit { Permit }
import ./record/history { Topic }
import ./state { Powers, State }

pub data Chore { number: Text, address: Text, text: Text, topic: Topic, since: Moment }

// Those that have waited longest come first.
export query mine(user: User, db: State) -> List<Chore> {
  permits = db.permits_for(user)
  powers = permits.map(((number, standing)) => {
    // Who submitted what only matters here if something is waiting.
    if outstanding.waiting(standing).is_empty() { return state.powers_by_role(user, standing) }
    db.powers(user, number, standing)
  })

  chores = needs_among(permits, powers).map(((number, address, need)) => {
    since = db.entry_for(user, number, need.entry).at
    Chore { number, address, text: need.text, topic: need.topic, since }
  })

  chores.sorted_by(chore => chore.since)
}

// Each comes with its permit's number and address. This isn't given the State, so that privacy.stet
// needn't look inside its loop.
fn needs_among(permits: [(Text, Permit)], powers: [Powers]) -> List<(Text, Text, Need)> {
  var found = List<(Text, Text, Need)>()
  for index, (number, standing) in permits {
    for need in needs_of(standing, powers[index]) {
      found.push((number, standing.details.address, need))
    }
  }

  found
}

// `entry` is the one that it has been waiting since.
data Need { text: Text, topic: Topic, entry: EntryNumber }

fn needs_of(standing: Permit, may: Powers) -> List<Need> {
  var needs = List<Need>()
  if may.review and review_need(standing, may.review_except) is some(need) { needs.push(need) }

  if may.inspect and standing.open_flags() is [oldest, ..] {
    text = "Look into {standing.open_flags().size.with_noun("flag", "flags")}"
    needs.push(Need { text, topic: :inspections, entry: oldest.id.raised_in })
  }

  if may.manage and standing.is_ready_to_close() {
    needs.push(Need { text: "Ready to close", topic: :permit, entry: standing.entry_count })
  }

  if may.submit {
    needs.append(setback_needs(standing) + failure_needs(standing))
  }

  needs
}

fn review_need(standing: Permit, own: [EntryNumber]) -> Need? {
  var waiting = outstanding.waiting(standing)
  waiting.retain(it => not own.has(it.since))
  oldest = try waiting.min_by(it => it.since)
  sets = waiting.count(it => it.subject is :set(_))
  var counts = List<Text>()
  if sets > 0 { counts.push(sets.with_noun("set", "sets")) }
  if sets < waiting.size {
    counts.push((waiting.size - sets).with_noun("revision", "revisions"))
  }

  what = if waiting.size == 1 { oldest.name(standing) } else { counts.join(" and ") }
  Need { text: "Review {what}", topic: :drawings, entry: oldest.since }
}

fn setback_needs(standing: Permit) -> List<Need> {
  outstanding.setbacks(standing).map(it => {
    Need { text: "{it.name(standing)} was {it.status.name}", topic: :drawings, entry: it.since }
  })
}

fn failure_needs(standing: Permit) -> List<Need> {
  var needs = List<Need>()
  for kind in standing.required {
    if standing.latest_result(kind) is some(latest) and latest.outcome is :failed {
      needs.push(Need { text: "{kind.title} failed", topic: :inspections, entry: latest.id })
    }
  }

  needs
}
