// The list of links, which a lead keeps.
import server/backend { Tx, User }
import ../share/network { Link, Name, Network }
import ./state { State }

export query list(user: User, db: State) -> Network { db.network(user) }

export mutation add(edit db: State, edit tx: Tx, link: Link) -> Text {
  state.check_is_lead(tx)
  id = tx.new_id()
  db.save_link(id, link)
  id
}
