// The only functions that edit State's private tables.
part of state

pub fn State.save_link(edit self, id: Str, link: Link) {
  if @links.find(it => it.name, name_key(link.name)) is some((other_id, other)) and other_id != id {
    fail calls.invalid("There's already a link called {other.link.name}.", field: "name")
  }

  @links.put(id, SavedLink { link })
}
