// Every link and whether it's up, with a lead's forms to add, edit, replace and remove one.
import calls
import editing { Draft }
import fields
import icons { Icon }
import extra/data_table { DataTable }
import widgets/dialog
import ../../share/network { Link, Network }
import ../../share/wording
import ../../src/account
import ../../src/board
import ../../src/links
import ./layout { Field, Shell }
import ./replace_dialog { ReplaceDialog }

// The table searches these fields, so `services` has them all, though its cell may name only a few.
data LinkRow { id: Text, name: Text, note: Text, is_up: Bool, state: Text, services: List<Text> }

LinkRow is fields.Fields

fn LinkRow.new(network: Network, id: Text, link: Link) -> LinkRow {
  causes = network.causes_on([id])
  state = if causes.is_empty() { "Up" } else { "Down for {wording.codes(causes)}" }
  using = network.services.values().filter(service => service.has_link(id))
  services = using.map(service => Text(service.name)).sorted()
  LinkRow { id, name: link.name, note: link.note, is_up: causes.is_empty(), state, services }
}

view LinksScreen() at "/links" in Shell {
  live current = await Server.board.current()
  live me = await Server.account.me()
  live network = @current.network
  live rows = @network.links.map((id, link) => LinkRow(@network, id, link))
  live columns = [
    data_table.column("name", "Link"),
    data_table.column("note", "Description", cell_class: "wrap"),
    data_table.column("state", "State"),
    data_table.column("services", "Services", cell_class: "wrap"),
    data_table.actions_column("Actions", width: 140),
  ]
  live table = data_table.table(@rows, row => row.id, @columns, default_sort: "name")
  var editing_id = ""
  var replacing_id: Text? = none

  <title>"Links"</title>
  <header>
    <hgroup>
      <h1>"Links"</h1><p>"What paths are made of, and what jobs and faults take down."</p>
    </hgroup>
  </header>
  if @me.role is :lead { <NewLinkForm/> }
  <DataTable table={@table} label="Links" empty="There are no links yet.">
    view cell(row, field) {
      match field {
        "name" => <span class="link-name">{row.name}</span>
        "state" => <span class="status" class.success={row.is_up} class.danger={not row.is_up}>
          {row.state}
        </span>
        "services" => "{wording.first_few(row.services)}"
        "actions" => if @me.role is :lead {
          <button
            class="ghost small"
            aria-label="Replace {row.name}"
            on.click={@replacing_id = row.id}
          >
            "Replace"
          </button>
          <button
            class="ghost icon small"
            aria-label="Edit {row.name}"
            on.click={@editing_id = row.id}
          >
            <Icon name={icons.pencil}/>
          </button>
        }
        else => "{@table.cell_text(row, field)}"
      }
    }
  </DataTable>
  if @network.links.get(@editing_id) is some(link) {
    <LinkEditor id={@editing_id} link={link} on.close={@editing_id = ""}/>
  }
  if @replacing_id is some(id) {
    <ReplaceDialog network={@network} old_link={id} on.close={@replacing_id = none}/>
  }
}

view NewLinkForm() {
  <form
    class="card inline-form"
    on.submit={
      _ = await Server.links.add(form)
      form.reset()
      Window.focus("new-link")
    }
  >
    <Field
      label="Name"
      id="new-link"
      name="name"
      placeholder="LDS-YRK"
      required
      autocomplete="off"
    />
    <Field
      label="Description (optional)"
      name="note"
      placeholder="Leeds to York, 100G"
      autocomplete="off"
    />
    <button class="primary">"Add link"</button>
  </form>
}

view LinkEditor(id: Text, link: Link, on.close) {
  var draft = Draft.of(link)
  live decision = calls.deciding_on(link)

  <dialog.Dialog aria-label="Edit {link.name}" on.close={on.close()}>
    <form
      edits={edit @draft}
      key={id}
      on.submit={
        await Server.links.update(id, form)
        on.close()
      }
    >
      <h2>"Edit {link.name}"</h2>
      <Field label="Link's name" value={edit @draft.name} required autocomplete="off"/>
      <Field label="Description" value={edit @draft.note} autocomplete="off"/>
      <footer>
        <button
          type="button"
          class="ghost danger"
          on.click={await Server.links.remove(id, @decision.seen)}
        >
          "Remove link"
        </button>
        <button type="button" class="end" on.click={on.close()}>"Cancel"</button>
        <button class="primary">"Save"</button>
      </footer>
    </form>
  </dialog.Dialog>
}
