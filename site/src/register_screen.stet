// The first screen, which lists the permits.
import icons { Icon }
import extra/data_table { FilterOption, Query }
import ../../src/account
import ../../src/register { PermitRow, Status }
import ../../src/samples
import ../../src/worklist
import ./layout { Shell }
import ./permit_status { PermitStatus, status_title }
import ./sample_offer { SampleOffer }
import ./worklist_cards { WorklistCards }

view RegisterScreen(
  edit search: Text = "",
  edit filter: Text = "",
  edit sort: Text = "",
  edit page: Int = 1,
  edit page_size: Int = 25,
) at "/" in Shell {
  live me = await Server.account.me()
  live is_offering_samples = await Server.samples.is_offered()
  live chores = await Server.worklist.mine()
  live found = await Server.register.list(Query {
    search: @search,
    filter: @filter,
    sort: @sort,
    page: @page,
    page_size: @page_size,
  })

  live query = Query {
    search: @search,
    filter: @filter,
    sort: @sort,
    page: @page,
    page_size: @page_size,
  }

  live is_contractor = @me.role is :contractor
  live columns = [
    data_table.column("number", "Permit"),
    data_table.column("address", "Site and work", cell_class: "wrap"),
    data_table.column("contractor", "Contractor", hidden: @is_contractor),
    data_table.column("drawings", "Drawings", has_data: false),
    data_table.column("inspections", "Inspections", has_data: false),
    data_table.column(
      "status",
      "Status",
      options: Status.all.map(it => FilterOption { value: it.name, label: status_title(it) }),
      cell_class: "card-top",
    ),
  ]

  live table = data_table.table(
    @found.rows,
    row => row.number,
    @columns,
    @query,
    default_sort: "-number",
    server_total: @found.total,
    is_loading: @found.query != @query,
    on.query: (@search, @filter, @sort, @page, @page_size) = value.parts(),
  )

  <title>"Permit Drawing Register"</title>
  <header>
    <h1>
      if @is_contractor { "Your permits" } else { "Register of permits" }
    </h1>
    if @me.may_issue {
      <a class="button primary" href="/issue"><Icon name={icons.plus}/>"Issue a permit"</a>
    }
  </header>
  if @is_offering_samples { <SampleOffer/> }
  if not @chores.is_empty() { <WorklistCards chores={@chores}/> }
  <data_table.DataTable
    table={@table}
    label="Permits"
    empty={
      if @is_contractor {
        "No permits have been issued to you yet."
      } else {
        "The register is empty."
      }
    }
  >
    view cell(row, field) { <PermitCell row={row} field={field}/> }
  </data_table.DataTable>
}

view PermitCell(row: PermitRow, field: Str) {
  match field {
    "number" => <a class="row-link permit-number" href="/permits/{row.number}">{row.number}</a>
    "address" => <div class="site">{row.address} <small>{row.work}</small></div>
    "contractor" => "{row.contractor}"
    "drawings" => <div class="row">
      <span>"{row.sheets_in_force} in force"</span>
      if row.revisions_waiting > 0 {
        <span class="badge warning">"{row.revisions_waiting} waiting"</span>
      }
    </div>
    "inspections" => <div class="row">
      <span>"{row.passed} of {row.required} passed"</span>
      if row.open_flags > 0 {
        <span class="badge warning">{row.open_flags.with_noun("flag", "flags")}</span>
      }
    </div>
    else => <PermitStatus status={row.status}/>
  }
}
