// The only functions that edit State's private tables.
part of state

pub fn State.save_link(edit self, id: Str, link: Link) {
  if @links.find(it => it.name, name_key(link.name)) is some((other_id, other)) and other_id != id {
    fail calls.invalid("There's already a link called {other.link.name}.", field: "name")
  }

  @links.put(id, SavedLink { link })
}

pub fn State.remove_link(edit self, id: Text, link: Link) {
  users = @users_of(id)
  if not users.is_empty() {
    fail calls.invalid("{link.name} can't be removed while it's used by {wording.listed(users)}.")
  }

  @links.put(id, SavedLink { link, is_removed: true })
}

pub fn State.save_service(edit self, id: Str, service: Service) {
  if @services.find(it => it.name, name_key(service.name)) is some((other_id, other))
      and other_id != id {
    fail calls.invalid("There's already a service called {other.service.name}.", field: "name")
  }

  for path in service.paths { @check_links(path.links) }
  if service.health(@current_network().down_links()) is :cut_off {
    fail calls.invalid(
      "Running jobs have every one of those paths down. Add another path, or wait for a job to finish."
    )
  }

  @services.put(id, SavedService { service })
}

pub fn State.remove_service(edit self, id: Str) { @services.remove(id) }

pub fn State.add_job(edit self, edit tx: Tx, work: Work) -> Int {
  @check_links(work.links)
  number = @jobs.size() + 1  // Jobs are never deleted, so this is a new number.
  @jobs.insert(number, SavedJob { work, stage: :waiting, engineer_id: tx.user_id, since: tx.now })
  number
}

pub fn State.edit_job(edit self, number: Int, job: SavedJob) {
  @check_links(job.work.links)
  @save_job(number, job)
}

pub fn State.start_job(edit self, edit tx: Tx, number: Int, job: SavedJob) {
  @check_can_take(number, job.work.links)
  @save_job(number, SavedJob { ..job, stage: :running, engineer_id: tx.user_id, since: tx.now })
}

pub fn State.save_job(edit self, number: Int, job: SavedJob) { @jobs.put(number, job) }

// The rules would all hold if every start were refused, so this claims exactly when one isn't.
fn State.check_can_take(self, number: Int, links: [Text]) {
  claim succeeds == @keeps_every_service_up(links)

  network = @current_network()
  at_risk = risks.of_taking(network, links)
  if at_risk.size == 0 { return }

  reasons = at_risk.map((_, risk) => wording.describe_risk(network, risk))
  fail calls.invalid("{job_code(number)} can't start. {reasons.join(" ")}")
}

fn State.check_links(self, ids: [Text]) {
  if not @has_links(ids) {
    fail calls.invalid("One of those links has been removed. Check them and try again.")
  }

  if Set.of(ids).size < ids.size { fail calls.invalid("The same link is listed twice.") }
}
