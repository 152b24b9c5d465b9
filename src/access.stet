// Who may see and do what. Reading takes a User, which only someone who is signed in has.
part of state

pub fn check_is_lead(tx: Tx) {
  if tx.role < Role.lead.rank {
    fail calls.forbidden("Only an operations lead can change links and services.")
  }
}

pub fn State.network(self, _reader: User) -> Network { @current_network() }

pub fn State.link_to_change(self, tx: Tx, id: Str) -> Link {
  check_is_lead(tx)
  if @links.get(id) is some(saved) and not saved.is_removed { return saved.link }
  fail calls.not_found("That link has been removed.")
}

pub fn State.service_to_change(self, tx: Tx, id: Str) -> Service {
  check_is_lead(tx)
  @services.get(id)?.service else fail calls.not_found("That service has been removed.")
}
