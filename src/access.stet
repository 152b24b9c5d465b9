// Who may see and do what. Reading takes a User, which only someone who is signed in has.
part of state

pub fn check_is_lead(tx: Tx) {
  if tx.role < Role.lead.rank {
    fail calls.forbidden("Only an operations lead can change links and services.")
  }
}

pub fn State.network(self, _reader: User) -> Network {
  var network = Network {}
  for row in @links.all() { network.links[row.key()] = row.value().link }
  network
}
