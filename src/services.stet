// Services and their paths, which a lead keeps.
import calls { Edit, Seen }
import server/backend { Tx }
import ../share/network { Service }
import ./state { State }

export mutation add(edit db: State, edit tx: Tx, service: Service) -> Text {
  state.check_is_lead(tx)
  check_paths_differ(service)
  id = tx.new_id()
  db.add_service(edit tx, id, service)
  id
}

export mutation update(edit db: State, edit tx: Tx, id: Text, change: Edit<Service>) -> Service {
  service = change.over(db.service_to_change(tx, id))
  check_paths_differ(service)
  db.save_service(edit tx, id, service)
  service
}

export mutation remove(edit db: State, edit tx: Tx, id: Text, seen: Seen<Service>) {
  service = db.service_to_change(tx, id)
  seen.check_unchanged(service)
  db.remove_service(edit tx, id, service)
}

fn check_paths_differ(service: Service) {
  var ids = Set<Int>(), names = Set<Text>()
  for path in service.paths {
    if not ids.add(path.id) { fail calls.invalid("The same path is listed twice.") }
    if not names.add(state.name_key(path.name)) {
      fail calls.invalid("Two paths are called {path.name}. Give each its own name.")
    }
  }
}
