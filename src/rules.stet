// The rules that every change has to follow, whichever mutation makes it. A change that breaks one
// saves nothing, and each `proved require` has `stet prove` show that no mutation would.
part of state

pub State is saved_state.Stored {
  keeps_members = true
  keeps_jobs = true
  staff_role = Role.lead.rank  // The lowest rank for an export that takes `Staff`.

  fn rules(before: State, after: State, edit tx: Tx) {
    State { names, links, services } = after
    is_lead = tx.role >= Role.lead.rank

    only_own_name = names.all_changes(before.names, (id, _, _) => id == tx.user_id)
    tx.guard_rule("only a lead can set someone else's name", only_own_name or is_lead)

    same_network = links.all_changes(before.links, (_, _, _) => false)
      and services.all_changes(before.services, (_, _, _) => false)
    kept_network = tx.keeps_rule("only a lead changes the network", is_lead or same_network)
    proved require kept_network
  }

  // A new release also tests these on the rows that it starts with.
  fn invariants(before: State, after: State, edit checks: saved_state.Checks) {
    State { links, services, .. } = after

    links_exist = services.all_new_values(
      before.services,
      saved => saved.service.paths,
      paths => paths.all(path => after.has_links(path.links)),
    )
    links_stay = links.all_changes(
      before.links,
      (id, _, _) => after.has_links([id]) or after.users_of(id).is_empty(),
    )
    checks.guard_rule("every link that's in use is on the list", links_exist and links_stay)
  }
}
