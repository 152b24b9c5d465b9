// Every job that there has ever been, a page at a time.
import locale
import extra/data_table { DataTable, Query }
import ../../share/wording { job_code }
import ../../src/history
import ./job_card { StageBadge }
import ./layout { Shell }
import ./link_names { LinkNames }

view JobsScreen(
  edit search: Text = "",
  edit filter: Text = "",
  edit sort: Text = "",
  edit page: Int = 1,
  edit page_size: Int = 25,
) at "/jobs" in Shell {
  live query = Query {
    search: @search,
    filter: @filter,
    sort: @sort,
    page: @page,
    page_size: @page_size,
  }

  live found = await Server.history.jobs(Query {
    search: @search,
    filter: @filter,
    sort: @sort,
    page: @page,
    page_size: @page_size,
  })

  live columns = [
    data_table.column("code", "Job", cell_class: "card-top"),
    data_table.column("title", "Title", sortable: false, cell_class: "wrap"),
    data_table.column("links", "Links", sortable: false, cell_class: "wrap"),
    data_table.column("stage", "Stage", sortable: false, filter: true),
    data_table.column("since", "Since"),
    data_table.column("engineer", "Engineer", sortable: false),
  ]
  live table = data_table.table(
    @found.rows,
    row => "{row.number}",
    @columns,
    @query,
    default_sort: "-code",
    server_total: @found.total,
    is_loading: @found.query != @query,
    on.query: (@search, @filter, @sort, @page, @page_size) = value.parts(),
  )

  <title>"Jobs"</title>
  <header>
    <hgroup><h1>"Jobs"</h1><p>"Past and present. Search by title, link or engineer."</p></hgroup>
  </header>
  <DataTable table={@table} label="Jobs" empty="There are no jobs yet.">
    view cell(row, field) {
      match field {
        "code" => "{job_code(row.number)}"
        "title" => <a class="row-link" href="/jobs/{row.number}">{row.title}</a>
        "links" => <LinkNames names={row.links}/>
        "stage" => <StageBadge stage={row.stage}/>
        "since" => "{locale.date_time(row.since)}"
        else => "{row.engineer}"
      }
    }
  </DataTable>
}
