// The functions that edit State's private tables, apart from replacement.stet's. Each one logs what
// it changes.
//
// Each `edit_` function returns what's saved once it's done. If the edit changes nothing (rule 10),
// that's what was there, and nothing is logged.
part of state

// ## Links

pub fn State.add_link(edit self, edit tx: Tx, id: Str, link: Link) {
  claim if succeeds { @builds_on(old self, tx.user_id, tx.now) }

  if @links.has(id) { panic("a new link has a new id") }
  @save_link(edit tx, :added, id, link)
}

pub fn State.edit_link(edit self, edit tx: Tx, id: Str, was: Link, link: Link) -> Link {
  if link == was { return was }
  @save_link(edit tx, :edited, id, link)
  link
}

fn State.save_link(edit self, edit tx: Tx, deed: Deed, id: Str, link: Link) {
  if @links.find(it => it.name, name_key(link.name)) is some((other_id, other)) and other_id != id {
    fail calls.invalid("There's already a link called {other.link.name}.", field: "name")
  }

  @add_to_log(edit tx, deed, :link(id), link.name)
  @links.put(id, SavedLink { link })
}

pub fn State.remove_link(edit self, edit tx: Tx, id: Text, link: Link) {
  users = @users_of(id)
  if not users.is_empty() {
    fail calls.invalid("{link.name} can't be removed while it's used by {wording.listed(users)}.")
  }

  @add_to_log(edit tx, :removed, :link(id), link.name)
  @links.put(id, SavedLink { link, is_removed: true })
}

// ## Services
// A save is refused by the first check that fails: those in `check_paths`, then `save_service`'s.

pub fn State.add_service(edit self, edit tx: Tx, id: Str, service: Service) {
  claim if succeeds { @builds_on(old self, tx.user_id, tx.now) }

  if @services.has(id) { panic("a new service has a new id") }
  check_paths(service)
  @save_service(edit tx, :added, id, service)
}

pub fn State.edit_service(
  edit self,
  edit tx: Tx,
  id: Str,
  was: Service,
  service: Service,
) -> Service {
  check_paths(service)  // An old service with a false spare is refused even if it's unchanged.
  if service.is_same_as(was) { return was }
  @save_service(edit tx, :edited, id, service)
  service
}

fn check_paths(service: Service) {
  check_paths_differ(service)
  check_spares(service)
}

fn State.save_service(edit self, edit tx: Tx, deed: Deed, id: Str, service: Service) {
  @check_service_name(id, service.name)
  for path in service.paths { @check_links(path.links) }
  @check_adds_no_outage(id, service)

  @add_to_log(edit tx, deed, :service(id), service.name)
  @services.put(id, SavedService { service })
}

pub fn State.remove_service(edit self, edit tx: Tx, id: Str, service: Service) {
  @add_to_log(edit tx, :removed, :service(id), service.name)
  @services.remove(id)
}

fn check_paths_differ(service: Service) {
  var ids = Set<Int>(), names = Set<Text>()
  for path in service.paths {
    if not ids.add(path.id) { fail calls.invalid("The same path is listed twice.") }
    if not names.add(name_key(path.name)) {
      fail calls.invalid("Two paths are called {path.name}. Give each its own name.")
    }
  }
}

fn check_spares(service: Service) {
  claim succeeds == service.has_true_spares()

  for i, path in service.paths {
    links = Set.of(path.links)
    for j, other in service.paths {
      if i != j and other.links.all(link => links.has(link)) {
        fail calls.invalid("{path.name} has all the links of {other.name}, so it isn't a spare.")
      }
    }
  }
}

fn State.check_service_name(self, id: Str, name: Str) {
  if @services.find(it => it.name, name_key(name)) is some((other_id, other)) and other_id != id {
    fail calls.invalid("There's already a service called {other.service.name}.", field: "name")
  }
}

// A lead may edit a service that's down, even if it stays down.
fn State.check_adds_no_outage(self, id: Str, service: Service) {
  spec has_a_path = any path in service.paths {
    every link in path.links { not @is_down(link) }
  }

  claim succeeds == (has_a_path or @has_outage(id))

  network = @current_network()
  down = network.down_links()
  if not service.is_down(down) { return }
  if network.services.get(id) is some(was) and was.is_down(down) { return }

  causes = network.causes_on(service.paths.flat_map(path => path.links))
  if causes.all(cause => cause is :job(_)) {
    fail calls.invalid(
      "Running jobs have every one of those paths down. Add another path, or wait for a job to finish."
    )
  }

  fail calls.invalid(
    "Every one of those paths is down, for {wording.codes(causes)}. Add another path, or wait for one to come back."
  )
}

// ## Jobs

pub fn State.add_job(edit self, edit tx: Tx, work: Work) -> Int {
  claim if succeeds { @builds_on(old self, tx.user_id, tx.now) }

  @check_links(work.links)
  number = @jobs.size() + 1  // Jobs are never deleted, so this is a new number.
  @add_to_log(edit tx, :added, :job(number), work.title)
  @jobs.insert(number, SavedJob { work, stage: :waiting, engineer_id: tx.user_id, since: tx.now })
  number
}

pub fn State.edit_job(edit self, edit tx: Tx, number: Int, was: SavedJob, work: Work) -> Work {
  @check_links(work.links)  // A list that repeats a link would otherwise count as the same.
  if work.is_same_as(was.work) { return was.work }
  @save_job(edit tx, :edited, number, SavedJob { ..was, work })
  work
}

pub fn State.start_job(edit self, edit tx: Tx, number: Int, job: SavedJob) {
  @check_can_take(number, job.work.links)
  running = SavedJob { ..job, stage: :running, engineer_id: tx.user_id, since: tx.now }
  @save_job(edit tx, :started, number, running)
}

pub fn State.save_job(edit self, edit tx: Tx, deed: Deed, number: Int, job: SavedJob) {
  @add_to_log(edit tx, deed, :job(number), job.work.title)
  @jobs.put(number, job)
}

// The rules would all hold if every start were refused, so this claims exactly when one isn't.
fn State.check_can_take(self, number: Int, links: [Text]) {
  claim succeeds == @allows_work_on(links)

  network = @current_network()
  at_risk = risks.of_taking(network, links)
  if at_risk.size == 0 { return }

  reasons = wording.describe_risks(network, at_risk.values())
  fail calls.invalid("{job_code(number)} can't start. {reasons}")
}

// ## Faults

pub fn State.report_fault(edit self, edit tx: Tx, fault: Fault) -> Int {
  @check_links(fault.links)
  number = @faults.size() + 1  // Faults are never deleted, so this is a new number.
  @add_to_log(edit tx, :reported, :fault(number), fault.title)
  @faults.insert(number, SavedFault {
    fault,
    reported: Signature { user_id: tx.user_id, at: tx.now },
  })

  number
}

pub fn State.clear_fault(edit self, edit tx: Tx, number: Int, saved: SavedFault) {
  @add_to_log(edit tx, :cleared, :fault(number), saved.fault.title)
  @faults.put(number, SavedFault {
    ..saved,
    cleared: Signature { user_id: tx.user_id, at: tx.now },
  })
}

// ## Shared steps

// This comes before the edit that it logs, so that it can keep what was there.
fn State.add_to_log(edit self, edit tx: Tx, deed: Deed, subject: Subject, name: Str) {
  person = @names.get(tx.user_id) else panic("every account is made with a name")
  was = if subject is :service(id) { @past_service(id) } else { none }
  entry = SavedEntry { at: tx.now, user_id: tx.user_id, deed, subject, name, person, was }
  @log.insert(tx.new_id(), entry)
}

fn State.check_links(self, ids: [Text]) {
  if not @has_links(ids) {
    fail calls.invalid("One of those links has been removed. Check them and try again.")
  }

  if Set.of(ids).size < ids.size { fail calls.invalid("The same link is listed twice.") }
}
