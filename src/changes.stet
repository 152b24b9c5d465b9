// The only functions that edit State's private tables.
part of state

pub fn State.save_link(edit self, id: Str, link: Link) {
  if @links.find(it => it.name, name_key(link.name)) is some((other_id, other)) and other_id != id {
    fail calls.invalid("There's already a link called {other.link.name}.", field: "name")
  }

  @links.put(id, SavedLink { link })
}

pub fn State.remove_link(edit self, id: Text, link: Link) {
  users = @users_of(id)
  if not users.is_empty() {
    fail calls.invalid("{link.name} can't be removed while it's used by {users.join(", ")}.")
  }

  @links.put(id, SavedLink { link, is_removed: true })
}

pub fn State.save_service(edit self, id: Str, service: Service) {
  if @services.find(it => it.name, name_key(service.name)) is some((other_id, other))
      and other_id != id {
    fail calls.invalid("There's already a service called {other.service.name}.", field: "name")
  }

  for path in service.paths { @check_links(path.links) }
  @services.put(id, SavedService { service })
}

pub fn State.remove_service(edit self, id: Str) { @services.remove(id) }

fn State.check_links(self, ids: [Text]) {
  if not @has_links(ids) {
    fail calls.invalid("One of those links has been removed. Check them and try again.")
  }

  if Set.of(ids).size < ids.size { fail calls.invalid("The same link is listed twice.") }
}
