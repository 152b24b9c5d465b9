// What the rules, the changes and access.stet all need to know about the saved rows.
part of state

fn State.current_network(self) -> Network {
  Network { links: @current_links(), services: @current_services() }
}

fn State.current_links(self) -> Map<Text, Link> {
  var found = Map<Text, Link>()
  for id, saved in @links.all().to_map() {
    if not saved.is_removed { found[id] = saved.link }
  }

  found
}

fn State.current_services(self) -> Map<Text, Service> {
  var found = Map<Text, Service>()
  for id, saved in @services.all().to_map() { found[id] = saved.service }
  found
}

fn State.has_links(self, ids: [Text]) -> Bool { ids.all(id => @links.get(id)?.is_removed == false) }

// The names of everything that keeps a link from being removed.
fn State.users_of(self, link: Text) -> List<Text> {
  using = @services.all().values().filter(saved => saved.service.has_link(link))
  using.map(saved => Text(saved.service.name))
}
