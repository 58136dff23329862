// The list of permits, a page at a time.
import fields
import text_search
import extra/data_table { Query, ServerPage }
import extra/text_order
import server/backend { User }
import ./model/permit { Permit }
import ./state { State }

pub data PermitRow { number: Text, address: Text, work: Text, owner: Text, contractor: Text }

pub PermitRow is fields.Fields

export query list(user: User, db: State, query: Query) -> ServerPage<PermitRow> {
  words = query.search_words()
  var rows = db.permits_for(user).map(((number, saved)) => PermitRow(number, saved))
  rows.retain(row => words.all(word => row.mentions(word)))

  order = query.order("-number")
  match order.field {
    "address" => text_order.sort_by(edit rows, row => row.address)
    "contractor" => text_order.sort_by(edit rows, row => row.contractor)
    else => {}
  }

  if order.is_descending { rows.reverse() }
  query.page_of(rows)
}

fn PermitRow.new(number: Str, saved: Permit) -> PermitRow {
  details = saved.details
  PermitRow {
    number,
    address: details.address,
    work: details.work,
    owner: details.owner,
    contractor: details.contractor.name,
  }
}

fn PermitRow.mentions(self, word: Str) -> Bool {
  text_search.contains("{@number} {@address} {@work} {@owner} {@contractor}", word)
}
