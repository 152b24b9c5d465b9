// Every link, with a form for a lead to add one.
import fields
import extra/data_table { DataTable }
import ../../src/account
import ../../src/board
import ../../src/links
import ./layout { Field, Shell }

data LinkRow { id: Text, name: Text, note: Text }

LinkRow is fields.Fields

view LinksScreen() at "/links" in Shell {
  live current = await Server.board.current()
  live network = @current.network
  live me = await Server.account.me()
  live rows = @network.links.map((id, link) => LinkRow { id, name: link.name, note: link.note })
  live columns = [data_table.column("name", "Link"), data_table.column("note", "Description")]
  live table = data_table.table(@rows, row => row.id, @columns, default_sort: "name")

  <title>"Links"</title>
  <header>
    <hgroup><h1>"Links"</h1><p>"What paths are made of, and what jobs take down."</p></hgroup>
  </header>
  if @me.role is :lead { <NewLinkForm/> }
  <DataTable table={@table} label="Links" empty="There are no links yet.">
    view cell(row, field) {
      match field {
        "name" => <span class="link-name">{row.name}</span>
        else => "{@table.cell_text(row, field)}"
      }
    }
  </DataTable>
}

view NewLinkForm() {
  <form
    class="card inline-form"
    on.submit={
      _ = await Server.links.add(form)
      form.reset()
      Window.focus("new-link")
    }
  >
    <Field
      label="Name"
      id="new-link"
      name="name"
      placeholder="LDS-YRK"
      required
      autocomplete="off"
    />
    <Field
      label="Description (optional)"
      name="note"
      placeholder="Leeds to York, 100G"
      autocomplete="off"
    />
    <button class="primary">"Add link"</button>
  </form>
}
