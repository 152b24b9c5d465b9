// Replacing a link in every service that uses it (rules 22 to 24). The mutation and its claims are
// in services.stet, and what becomes of one service is `Service.with_link_replaced`.
part of state

// `seen` has the ids of the services that the lead was told would change.
pub fn State.replace_link(
  edit self,
  edit tx: Tx,
  old_link: Text,
  new_link: Text,
  seen: calls.Seen<Set<Text>>,
) {
  @check_links([old_link])
  @check_links([new_link])
  if old_link == new_link {
    fail calls.invalid("A link can't replace itself. Choose another.")
  }

  network = @current_network()
  (name, using) = (network.link_name(old_link), network.services_using(old_link))
  prove (seen.value == using) == (every id: Text { seen.value.has(id) == using.has(id) })
  seen.check_unchanged(using, message: wording.look_again(name))
  if using.size == 0 { fail calls.invalid(wording.nothing_to_change(name)) }

  proof replacement_checks_agree(self, network, old_link, new_link)
  changed = services_after_replacement(network, old_link, new_link)
  @save_replaced_services(edit tx, changed)
  proof edits_add_no_outage(old self, self, changed)
  prove @has_link_replaced(old self, old_link, new_link)
  proof replacement_keeps_links(old self, self, old_link, new_link)
}

// The services that use the old link, by id, as they would be with the new one. This fails if any
// of them couldn't be saved like that by hand.
fn services_after_replacement(
  network: Network,
  old_link: Text,
  new_link: Text,
) -> Map<Text, Service> {
  require old_link != new_link
  claim succeeds == allows_replacement(network, old_link, new_link)

  claim if succeeds {
    every id: Text {
      if network.services.get(id) is some(was) and was.uses(old_link) {
        identical(result.get(id), some(was.with_link_replaced(old_link, new_link)))
      } else {
        not result.has(id)
      }
    }
  }

  (down, name) = (network.down_links(), network.link_name(new_link))
  var changed = Map<Text, Service>(), cut_off = List<Text>()
  for id, was in network.services {
    invariant cut_off.is_empty() == (every other, it in network.services {
      _rest.has(other)
        or not it.uses(old_link)
        or can_become(network, it, it.with_link_replaced(old_link, new_link))
    })

    if not was.has_link(old_link) { continue }
    service = was.with_link_replaced(old_link, new_link)
    check_spares(service) catch refusal {
      fail calls.invalid("{service.name} can't be saved with {name}: {refusal.message}")
    }

    // An earlier release allowed this, and the rule's own message wouldn't say where to look.
    if not is_service_legible(service) {
      fail calls.invalid(
        "{service.name} has a hidden character in a name. Edit that service first."
      )
    }

    if service.is_down(down) and not was.is_down(down) { cut_off.push(service.name) }
    changed[id] = service
  }

  if cut_off.is_empty() { return changed }
  causes = wording.codes(network.causes_on([new_link]))
  fail calls.invalid(
    "{name} is down for {causes}, so this would cut off {wording.first_few(cut_off.sorted())}."
  )
}

fn State.save_replaced_services(edit self, edit tx: Tx, changed: Map<Text, Service>) {
  proved require every id, _ in changed { @services.row(id) is not none }
  claim @only_logs_edits(old self, changed, tx.user_id, tx.now)
  claim every id: Text {
    if changed.get(id) is some(service) {
      @has_edit(old self, id, service)
    } else {
      identical(@services.row(id), (old @services).row(id))
    }
  }

  for id, service in changed {
    invariant @only_logs_edits(old self, changed, tx.user_id, tx.now)
    invariant every other: Text {
      if changed.get(other) is some(edited) and not _rest.has(other) {
        @has_edit(old self, other, edited)
      } else {
        identical(@services.row(other), (old @services).row(other))
      }
    }

    @add_to_log(edit tx, :edited, :service(id), service.name)
    @services.put(id, SavedService { service })
  }
}

// ## What the mutation's claims mean

// Each service that uses the old link could be saved with the new one (rules 1 and 16).
pub spec fn State.can_replace_link(self, old_link: Text, new_link: Text) -> Bool {
  old_link != new_link and every id: Text {
    if @services.row(id) is some(saved) and saved.service.uses(old_link) {
      service = saved.service.with_link_replaced(old_link, new_link)
      has_a_path = any path in service.paths {
        every link in path.links { not @is_down(link) }
      }

      service.has_true_spares() and is_service_legible(service) and (has_a_path or @has_outage(id))
    }
  }
}

// Every service that used the old link has the new one instead, and no other has changed (rule 22).
pub spec fn State.has_link_replaced(self, before: State, old_link: Text, new_link: Text) -> Bool {
  every id: Text {
    if before.services.row(id) is some(was) and was.service.uses(old_link) {
      @services.row(id) is some(now)
        and now.service.has_link_replaced(was.service, old_link, new_link)
    } else {
      identical(@services.row(id), before.services.row(id))
    }
  }
}

// ## Steps of the proof

// Only the services and the log differ, and each new line is a true account of one of these edits.
spec fn State.only_logs_edits(
  self,
  before: State,
  changed: Map<Text, Service>,
  user_id: Str,
  now: Moment,
) -> Bool {
  identical(self, State { ..before, services: @services, log: @log })
    and @services.has_same_origin(before.services)
    and @log.has_same_origin(before.log)
    and every key: Text {
      identical(@log.row(key), before.log.row(key))
        or (before.log.row(key) is none
          and @log.row(key) is some(line)
          and line.user_id == user_id
          and line.person is not none
          and line.person == before.names.row(user_id)
          and line.at == now
          and line.subject is :service(id)
          and changed.get(id) is some(service)
          and line.name == service.name
          and line.was is some(past)
          and before.services.row(id) is some(saved)
          and before.is_copy_of(past, saved.service))
    }
}

// This service is saved, and a new line says that it was edited.
spec fn State.has_edit(self, before: State, id: Text, service: Service) -> Bool {
  identical(@services.row(id), some(SavedService { service })) and any key: Text {
    before.log.row(key) is none
      and @log.row(key) is some(line)
      and line.deed is :edited
      and line.subject == :service(id)
  }
}

// `can_replace_link`, said of a network and not of the saved rows.
spec fn allows_replacement(network: Network, old_link: Text, new_link: Text) -> Bool {
  old_link != new_link and every _, was in network.services {
    not was.uses(old_link) or can_become(network, was, was.with_link_replaced(old_link, new_link))
  }
}

spec fn can_become(network: Network, was: Service, now: Service) -> Bool {
  has_a_path = any path in now.paths {
    every link in path.links { not network.is_down(link) }
  }

  was_down = every path in was.paths {
    any link in path.links { network.is_down(link) }
  }

  now.has_true_spares() and is_service_legible(now) and (has_a_path or was_down)
}

proof fn replacement_checks_agree(db: State, network: Network, old_link: Text, new_link: Text) {
  require db.agrees_with(network), every link: Text { network.is_down(link) == db.is_down(link) }
  claim db.can_replace_link(old_link, new_link) == allows_replacement(network, old_link, new_link)
}

proof fn edits_add_no_outage(before: State, after: State, changed: Map<Text, Service>) {
  require identical(after.jobs, before.jobs), identical(after.faults, before.faults)
  require every id: Text {
    if changed.get(id) is some(service) {
      identical(after.services.row(id), some(SavedService { service }))
        and (before.has_outage(id) or any path in service.paths {
          every link in path.links { not before.is_down(link) }
        })
    } else {
      identical(after.services.row(id), before.services.row(id))
    }
  }

  claim after.adds_no_outage(before)
}

proof fn replacement_keeps_links(before: State, after: State, old_link: Text, new_link: Text) {
  require identical(after, State { ..before, services: after.services, log: after.log })
  require after.has_link_replaced(before, old_link, new_link), before.lists_links([new_link])
  claim if before.lists_every_link_in_use() { after.lists_every_link_in_use() }
}
