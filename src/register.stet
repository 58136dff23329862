// The list of permits, a page at a time.
import fields
import text_search
import extra/data_table { Query, ServerPage }
import extra/text_order
import server/backend { User }
import ./model/outstanding
import ./model/permit { Permit }
import ./state { State }

pub type Status = open | ready | closed

pub data PermitRow {
  number: Text,
  address: Text,
  work: Text,
  owner: Text,
  contractor: Text,
  status: Status,
  sheets_in_force: Int,
  revisions_waiting: Int,  // A set counts as one.
  passed: Int,
  required: Int,
  open_flags: Int,
}

pub PermitRow is fields.Fields

export query list(user: User, db: State, query: Query) -> ServerPage<PermitRow> {
  (words, statuses) = (query.search_words(), query.filter_values("status"))
  var rows = db.permits_for(user).map(((number, saved)) => PermitRow(number, saved))
  rows.retain(row => words.all(word => row.mentions(word)))
  rows.retain(row => statuses.is_empty() or statuses.has(row.status.name))

  order = query.order("-number")
  match order.field {
    "address" => text_order.sort_by(edit rows, row => row.address)
    "contractor" => text_order.sort_by(edit rows, row => row.contractor)
    "status" => rows.sort_by(row => Int(row.status))
    else => {}
  }

  if order.is_descending { rows.reverse() }
  query.page_of(rows)
}

fn PermitRow.new(number: Str, saved: Permit) -> PermitRow {
  details = saved.details
  PermitRow {
    number,
    address: details.address,
    work: details.work,
    owner: details.owner,
    contractor: details.contractor.name,
    status: status_of(saved),
    sheets_in_force: saved.in_force.size,
    revisions_waiting: outstanding.waiting(saved).size,
    passed: saved.required.count(kind => saved.has_passed(kind)),
    required: saved.required.size,
    open_flags: saved.open_flags().size,
  }
}

pub fn status_of(saved: Permit) -> Status {
  if saved.is_closed() { :closed } else if saved.is_ready_to_close() { :ready } else { :open }
}

fn PermitRow.mentions(self, word: Str) -> Bool {
  text_search.contains("{@number} {@address} {@work} {@owner} {@contractor}", word)
}
