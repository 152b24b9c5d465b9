// The list of links, which a lead keeps.
import calls { Edit, Seen }
import server/backend { Tx }
import ../share/network { Link }
import ./state { State }

export mutation add(edit db: State, edit tx: Tx, link: Link) -> Text {
  state.check_is_lead(tx)
  id = tx.new_id()
  db.add_link(edit tx, id, link)
  id
}

export mutation update(edit db: State, edit tx: Tx, id: Text, change: Edit<Link>) -> Link {
  link = change.over(db.link_to_change(tx, id))
  db.save_link(edit tx, id, link)
  link
}

export mutation remove(edit db: State, edit tx: Tx, id: Text, seen: Seen<Link>) {
  link = db.link_to_change(tx, id)
  seen.check_unchanged(link)
  db.remove_link(edit tx, id, link)
}
