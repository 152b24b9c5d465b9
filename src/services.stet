// Services and their paths, which a lead keeps. rules.stet can't see what was sent, so the claims
// here say that just that is saved.
import calls { Edit, Seen }
import server/backend { Tx }
import ../share/network { Service }
import ./roles { Role }
import ./state { State }

export mutation add(edit db: State, edit tx: Tx, service: Service) -> Text {
  claim if succeeds { only_saves(old db, db, result, none, service) }

  state.check_is_lead(tx)
  id = tx.new_id()
  db.add_service(edit tx, id, service)
  id
}

export mutation update(edit db: State, edit tx: Tx, id: Text, change: Edit<Service>) -> Service {
  claim if succeeds {
    (old db).service_row(id) is some(was)
      and only_saves(old db, db, id, was, result)
      and if change.over(was).is_same_as(was) {
        identical(db, old db)
      } else {
        result == change.over(was)
      }
  }

  saved = db.service_to_change(tx, id)
  db.edit_service(edit tx, id, saved, change.over(saved))
}

export mutation remove(edit db: State, edit tx: Tx, id: Text, seen: Seen<Service>) {
  claim if succeeds { only_saves(old db, db, id, seen.value, none) }

  service = db.service_to_change(tx, id)
  seen.check_unchanged(service)
  db.remove_service(edit tx, id, service)
}

// Moves every service from one link to another. `seen` has the ids of the services that the lead
// was told would change.
export mutation replace_link(
  edit db: State,
  edit tx: Tx,
  old_link: Text,
  new_link: Text,
  seen: Seen<Set<Text>>,
) {
  spec saw_them_all = every id: Text { seen.value.has(id) == uses(old db, id, old_link) }
  claim succeeds
    == (tx.role >= Role.lead.rank
      and old_link != new_link
      and (old db).can_name([old_link])
      and (old db).can_name([new_link])
      and saw_them_all
      and (any id: Text { uses(old db, id, old_link) })
      and (old db).can_replace_link(old_link, new_link))

  claim if fails { identical(db, old db) }
  claim if succeeds { db.has_link_replaced(old db, old_link, new_link) }
  claim every id: Text { identical(db.link_row(id), (old db).link_row(id)) }
  claim every number: Int {
    identical(db.job_row(number), (old db).job_row(number))
      and identical(db.fault_row(number), (old db).fault_row(number))
  }

  // The lead may now cut the old fiber, so nothing is left on it. Nor are they surprised by a
  // change to a service that they weren't shown.
  claim if succeeds {
    every id: Text { not uses(db, id, old_link) }
  }

  claim every id: Text {
    seen.value.has(id) or db.service_row(id) == (old db).service_row(id)
  }

  state.check_is_lead(tx)
  db.replace_link(edit tx, old_link, new_link, seen)
}

spec fn uses(db: State, id: Text, link: Text) -> Bool {
  db.service_row(id) is some(service) and service.uses(link)
}

// The service `id` goes from `was` to `now`, and every other stays as it was.
spec fn only_saves(before: State, after: State, id: Text, was: Service?, now: Service?) -> Bool {
  before.service_row(id) == was and after.service_row(id) == now and every other: Text {
    other == id or after.service_row(other) == before.service_row(other)
  }
}
