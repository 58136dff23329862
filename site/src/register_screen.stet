// The first screen, which lists the permits.
import icons { Icon }
import extra/data_table { Query }
import ../../src/account
import ../../src/register { PermitRow }
import ../../src/samples
import ./layout { Shell }
import ./sample_offer { SampleOffer }

view RegisterScreen(
  edit search: Text = "",
  edit filter: Text = "",
  edit sort: Text = "",
  edit page: Int = 1,
  edit page_size: Int = 25,
) at "/" in Shell {
  live me = await Server.account.me()
  live is_offering_samples = await Server.samples.is_offered()
  live found = await Server.register.list(Query {
    search: @search,
    filter: @filter,
    sort: @sort,
    page: @page,
    page_size: @page_size,
  })

  live query = Query {
    search: @search,
    filter: @filter,
    sort: @sort,
    page: @page,
    page_size: @page_size,
  }

  live is_contractor = @me.role is :contractor
  live columns = [
    data_table.column("number", "Permit"),
    data_table.column("address", "Site and work", cell_class: "wrap"),
    data_table.column("contractor", "Contractor", hidden: @is_contractor),
  ]

  live table = data_table.table(
    @found.rows,
    row => row.number,
    @columns,
    @query,
    default_sort: "-number",
    server_total: @found.total,
    is_loading: @found.query != @query,
    on.query: (@search, @filter, @sort, @page, @page_size) = value.parts(),
  )

  <title>"Permit Drawing Register"</title>
  <header>
    <h1>
      if @is_contractor { "Your permits" } else { "Register of permits" }
    </h1>
    if @me.may_issue {
      <a class="button primary" href="/issue"><Icon name={icons.plus}/>"Issue a permit"</a>
    }
  </header>
  if @is_offering_samples { <SampleOffer/> }
  <data_table.DataTable
    table={@table}
    label="Permits"
    empty={
      if @is_contractor {
        "No permits have been issued to you yet."
      } else {
        "The register is empty."
      }
    }
  >
    view cell(row, field) { <PermitCell row={row} field={field}/> }
  </data_table.DataTable>
}

view PermitCell(row: PermitRow, field: Str) {
  match field {
    "number" => <a class="row-link permit-number" href="/permits/{row.number}">{row.number}</a>
    "address" => <div>{row.address} <small>{row.work}</small></div>
    else => "{row.contractor}"
  }
}
