// Proofs only, for the mutations that change several rows.
part of state

// A mutation that adds rows in a loop, as example.stet does, keeps this true as it goes, and that's
// enough to show that it follows rules.stet.
pub spec fn State.builds_on(self, before: State, user_id: Str, now: Moment) -> Bool {
  identical(@names, before.names)
    and identical(@faults, before.faults)
    and @extends_log(before, user_id, now)
    and @only_adds_to(before)
    and @adds_no_false_spare(before)
    and @adds_no_outage(before)
    and @lengthens_no_outage(before)
    and (not before.lists_every_link_in_use() or @lists_every_link_in_use())
}

pub proof fn steps_add_up(first: State, second: State, third: State, user_id: Str, now: Moment) {
  require second.builds_on(first, user_id, now), third.builds_on(second, user_id, now)
  claim third.builds_on(first, user_id, now)
}

spec fn State.extends_log(self, before: State, user_id: Str, now: Moment) -> Bool {
  @log.has_same_origin(before.log) and every id: Text {
    identical(@log.row(id), before.log.row(id))
      or (before.log.row(id) is none
        and @log.row(id) is some(line)
        and line.user_id == user_id
        and line.person is not none
        and line.person == before.names.row(user_id)
        and line.at == now
        and line.was is none
        and not before.has_row_for(line.subject)
        and @is_called(line.subject, line.name))
  }
}

spec fn State.only_adds_to(self, before: State) -> Bool {
  of_jobs = every number: Int {
    identical(before.jobs.row(number), @jobs.row(number)) or @logs_as_added(before, :job(number))
  }

  of_services = every id: Text {
    identical(before.services.row(id), @services.row(id)) or @logs_as_added(before, :service(id))
  }

  of_links = every id: Text {
    identical(before.links.row(id), @links.row(id)) or @logs_as_added(before, :link(id))
  }

  of_jobs and of_services and of_links
}

spec fn State.logs_as_added(self, before: State, subject: Subject) -> Bool {
  not before.has_row_for(subject) and any id: Text {
    before.log.row(id) is none
      and @log.row(id) is some(line)
      and line.deed is :added
      and line.subject == subject
  }
}

// ## Replacing a link, which edits several services

// Only the services and the log differ, and each new line is a true account of one of these edits.
spec fn State.only_logs_edits(
  self,
  before: State,
  changed: Map<Text, Service>,
  user_id: Str,
  now: Moment,
) -> Bool {
  identical(self, State { ..before, services: @services, log: @log })
    and @services.has_same_origin(before.services)
    and @log.has_same_origin(before.log)
    and every key: Text {
      identical(@log.row(key), before.log.row(key))
        or (before.log.row(key) is none
          and @log.row(key) is some(line)
          and line.user_id == user_id
          and line.person is not none
          and line.person == before.names.row(user_id)
          and line.at == now
          and line.subject is :service(id)
          and changed.get(id) is some(service)
          and line.name == service.name
          and line.was is some(past)
          and before.services.row(id) is some(saved)
          and before.is_copy_of(past, saved.service))
    }
}

// This service is saved, and a new line says that it was edited.
spec fn State.has_edit(self, before: State, id: Text, service: Service) -> Bool {
  identical(@services.row(id), some(SavedService { service })) and any key: Text {
    before.log.row(key) is none
      and @log.row(key) is some(line)
      and line.deed is :edited
      and line.subject == :service(id)
  }
}

spec fn allows_rerouting(network: Network, old_link: Text, new_link: Text) -> Bool {
  old_link != new_link and every _, was in network.services {
    not was.uses(old_link) or can_become(network, was, was.with_link_replaced(old_link, new_link))
  }
}

spec fn can_become(network: Network, was: Service, now: Service) -> Bool {
  has_a_path = any path in now.paths {
    every link in path.links { not network.is_down(link) }
  }

  was_down = every path in was.paths {
    any link in path.links { network.is_down(link) }
  }

  now.has_true_spares() and is_service_legible(now) and (has_a_path or was_down)
}

proof fn reroutes_alike(db: State, network: Network, old_link: Text, new_link: Text) {
  require db.agrees_with(network), every link: Text { network.is_down(link) == db.is_down(link) }
  claim db.can_reroute(old_link, new_link) == allows_rerouting(network, old_link, new_link)
}

proof fn edits_add_no_outage(before: State, after: State, changed: Map<Text, Service>) {
  require identical(after.jobs, before.jobs), identical(after.faults, before.faults)
  require every id: Text {
    if changed.get(id) is some(service) {
      identical(after.services.row(id), some(SavedService { service }))
        and (before.has_outage(id) or any path in service.paths {
          every link in path.links { not before.is_down(link) }
        })
    } else {
      identical(after.services.row(id), before.services.row(id))
    }
  }

  claim after.adds_no_outage(before)
}

proof fn rerouting_keeps_links(before: State, after: State, old_link: Text, new_link: Text) {
  require identical(after, State { ..before, services: after.services, log: after.log })
  require after.has_rerouted(before, old_link, new_link), before.lists_links([new_link])
  claim if before.lists_every_link_in_use() { after.lists_every_link_in_use() }
}
