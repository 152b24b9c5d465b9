// Every fault that there has ever been, a page at a time.
import locale
import extra/data_table { DataTable, Query }
import ../../share/wording { fault_code }
import ../../src/history { Signed }
import ./layout { Shell }
import ./link_names { LinkNames }

view FaultsScreen(
  edit search: Text = "",
  edit page: Int = 1,
  edit page_size: Int = 25,
) at "/faults" in Shell {
  live query = Query { search: @search, page: @page, page_size: @page_size }
  live found =
    await Server.history.faults(Query { search: @search, page: @page, page_size: @page_size })
  live columns = [
    data_table.column("code", "Fault", sortable: false, cell_class: "card-top"),
    data_table.column("title", "Title and notes", sortable: false, cell_class: "wrap"),
    data_table.column("links", "Links", sortable: false, cell_class: "wrap"),
    data_table.column("reported", "Reported", sortable: false),
    data_table.column("cleared", "Cleared", sortable: false),
  ]
  live table = data_table.table(
    @found.rows,
    row => "{row.number}",
    @columns,
    @query,
    server_total: @found.total,
    is_loading: @found.query != @query,
    on.query: (@search, @page, @page_size) = (value.search, value.page, value.page_size),
  )

  <title>"Faults"</title>
  <header>
    <hgroup>
      <h1>"Faults"</h1>
      <p>"Open ones first, and then the newest. Search by title, link, note or person."</p>
    </hgroup>
  </header>
  <DataTable table={@table} label="Faults" empty="No fault has been reported.">
    view cell(row, field) {
      match field {
        "code" => "{fault_code(row.number)}"
        "title" => <div>
          <b>{row.title}</b>
          if not row.notes.is_blank() { <div class="notes muted">{row.notes}</div> }
        </div>
        "links" => <LinkNames names={row.links}/>
        "reported" => <WhoAndWhen signed={row.reported}/>
        else => if row.cleared is some(cleared) {
          <WhoAndWhen signed={cleared}/>
        } else {
          <span class="badge danger">"Still open"</span>
        }
      }
    }
  </DataTable>
}

view WhoAndWhen(signed: Signed) {
  <div class="signed">
    "{signed.person} " <div class="muted">{locale.date_time(signed.at)}</div>
  </div>
}
