// The list of links, which a lead keeps. As in services.stet, the claims say that just what was
// sent is saved.
import calls { Edit, Seen }
import server/backend { Tx }
import ../share/network { Link }
import ./state { SavedLink, State }

export mutation add(edit db: State, edit tx: Tx, link: Link) -> Text {
  claim if succeeds {
    (old db).link_row(result) is none and only_saves(old db, db, result, SavedLink { link })
  }

  state.check_is_lead(tx)
  id = tx.new_id()
  db.add_link(edit tx, id, link)
  id
}

export mutation update(edit db: State, edit tx: Tx, id: Text, change: Edit<Link>) -> Link {
  claim if succeeds {
    (old db).link_row(id) is some(was)
      and result == change.over(was.link)
      and only_saves(old db, db, id, SavedLink { link: result })
  }

  saved = db.link_to_change(tx, id)
  db.edit_link(edit tx, id, saved, change.over(saved))
}

export mutation remove(edit db: State, edit tx: Tx, id: Text, seen: Seen<Link>) {
  claim if succeeds {
    only_saves(old db, db, id, SavedLink { link: seen.value, is_removed: true })
  }

  link = db.link_to_change(tx, id)
  seen.check_unchanged(link)
  db.remove_link(edit tx, id, link)
}

// The link `id` has this row, and every other link and every service stays as it was.
spec fn only_saves(before: State, after: State, id: Text, row: SavedLink) -> Bool {
  after.link_row(id) == row
    and every other: Text {
      other == id or after.link_row(other) == before.link_row(other)
    }
    and every service_id: Text {
      after.service_row(service_id) == before.service_row(service_id)
    }
}
