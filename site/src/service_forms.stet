// A lead's form for a service and its paths.
import calls
import drafts
import editing { Draft }
import icons { Icon }
import router
import widgets/combobox { MultiSelect }
import widgets/dialog
import ../../share/network { Network, Path, Service }
import ../../src/board
import ../../src/services
import ./layout { DraftButtons, Field, Shell }
import ./link_names { names_of }
import ./link_picker { as_options, chosen_links, suggestions }
import ./service_card { Drawing, ServiceCard }

view NewService() at "/services/new" in Shell {
  live current = await Server.board.current()
  var draft = Draft<Service>.blank().preset((edit new) => {
    add_path(edit new, 1, "Primary")
    add_path(edit new, 2, "Backup")
  })

  <title>"New service"</title>
  <h1>"New service"</h1>
  <div class="editor">
    <form
      class="card"
      edits={edit @draft}
      key={1}
      on.submit={
        _ = await Server.services.add(form)
        router.push("/services")
      }
    >
      <ServiceFields network={@current.network} service={edit @draft}/>
      <drafts.Autosave name="service"/>
      <DraftButtons accept="Add service" on.cancel={router.push("/services")}/>
    </form>
    <Preview network={@current.network} typed={@draft.value()} drawing={:proposal}/>
  </div>
}

view EditService(id: Text) at "/services/{id}/edit" in Shell {
  live current = await Server.board.current()

  <title>"Edit a service"</title>
  if @current.network.services.get(id) is some(service) {
    <ServiceEditor network={@current.network} id={id} service={service}/>
  } else {
    <h1>"That service has been removed."</h1>
    <a href="/services">"Go to the services"</a>
  }
}

view ServiceEditor(network: Network, id: Text, service: Service) {
  var draft = Draft.of(service)
  live decision = calls.deciding_on(service)

  // A service that's down isn't cut off by an edit that leaves it down (rule 19).
  live drawing: Drawing = if service.is_down(network.down_links()) { :present } else { :proposal }

  fn remove() {
    detail = "Jobs will no longer wait for it to have a working path."
    if await dialog.confirm(
      "Remove {service.name}?",
      detail: detail,
      accept: "Remove",
      is_destructive: true,
    ) {
      await Server.services.remove(id, @decision.seen)
      router.push("/services")
    }
  }

  <header>
    <h1>"Edit {service.name}"</h1>
    <button class="ghost danger" on.click={await remove()}>"Remove service"</button>
  </header>
  <div class="editor">
    <form
      class="card"
      edits={edit @draft}
      key={id}
      on.submit={
        await Server.services.update(id, form)
        router.push("/services")
      }
    >
      <ServiceFields network={network} service={edit @draft}/>
      <drafts.Autosave name="service"/>
      <DraftButtons accept="Save" on.cancel={router.push("/services")}/>
    </form>
    <Preview network={network} typed={@draft.value()} drawing={@drawing}/>
  </div>
}

fn add_path(edit service: Draft<Service>, id: Int, name: Str) {
  edit path = service.paths.add()
  path.id.set(id)
  path.name.set(name)
}

view ServiceFields(network: Network, edit service: Draft<Service>) {
  <Field label="Name" value={edit @service.name} required autocomplete="off"/>
  <Field label="Description (optional)" value={edit @service.note} autocomplete="off"/>
  for i, path in @service.paths {
    // allow(old-index): The position is only for labels, and no handler uses it.
    <PathFields network={network} path={edit @service.paths[i]} position={i + 1}>
      <button
        type="button"
        class="ghost icon"
        aria-label="Remove path {i + 1}"
        disabled={@service.paths.size == 1}
        on.click={@service.paths.retain(other => other.id.value() != path.id.value())}
      >
        <Icon name={icons.trash}/>
      </button>
    </PathFields>
  }
  <div>
    <button
      type="button"
      on.click={add_path(edit @service, Random.below(1 << 50), "Path {@service.paths.size + 1}")}
    >
      <Icon name={icons.plus}/>"Add a path"
    </button>
  </div>
}

view PathFields(network: Network, edit path: Draft<Path>, position: Int, children: view()) {
  var search = ""
  live chosen = chosen_links(@path.links)
  live found = network.find_links(@search)

  // What's only typed isn't in the draft, so it has to stop the form, or a save would leave it out.
  live problem: Text? = if @search.is_blank() {
    none
  } else {
    "“{@search.trim()}” hasn't been added. Pick a link, or clear the text."
  }

  <div class="path-fields">
    <div>
      <input
        aria-label="Name of path {position}"
        value={edit @path.name}
        required
        autocomplete="off"
      />
    </div>
    children()
    <div class="path-links">
      <MultiSelect
        aria-label="Links of path {position}"
        placeholder={
          if @chosen.is_empty() { "Add its links, from end to end" } else { "Next link" }
        }
        form-part={edit @path.links}
        form-problem={@problem}
        chosen={as_options(network, @chosen)}
        options={suggestions(network, @found)}
        no_options="No link matches. Add it under Links first."
        on.search={@search = value}
        on.change={
          @path.links.clear()
          for option in value { @path.links.push(Draft.of(option.value)) }
        }
      />
    </div>
  </div>
}

view Preview(network: Network, typed: Service?, drawing: Drawing) {
  <aside class="stack">
    <h2>"Preview"</h2>
    if typed is some(service) {
      <ServiceCard network={network} service={service} drawing={drawing}/>
      (vital, faulty) = (service.links_on_every_path(), network.faulty_links())
      (whole, broken) = (vital.filter(id => not faulty.has(id)), vital.filter(id => faulty.has(id)))
      if not whole.is_empty() {
        <p class="alert warning">
          "There's no way round {names_of(network, whole)}, so no job there could start."
        </p>
      }
      if not broken.is_empty() {
        <p class="alert warning">
          "There's no way round {names_of(network, broken)}, so a job there can only start while it has an open fault."
        </p>
      }
    } else {
      <p class="muted">"Name the service and give each path a link, and it's drawn here."</p>
    }
  </aside>
}
