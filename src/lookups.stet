// What the rules, the changes and access.stet all need to know about the saved rows.
part of state

// These let other modules make claims about a row, though their code can't read the tables.
pub spec fn State.job_row(self, number: Int) -> SavedJob? { @jobs.row(number) }
pub spec fn State.link_row(self, id: Text) -> SavedLink? { @links.row(id) }
pub spec fn State.service_row(self, id: Text) -> Service? { @services.row(id)?.service }
pub spec fn State.fault_row(self, number: Int) -> SavedFault? { @faults.row(number) }
pub spec fn State.fault_count(self) -> Int { @faults.size() }

// Each of these links is on the list, and none is named twice.
pub spec fn State.can_name(self, ids: [Text]) -> Bool {
  @lists_links(ids) and Set.of(ids).size == ids.size
}

// Whether a running job or an open fault other than `ending` has this link down.
pub spec fn State.is_down_without(self, ending: Cause, link: Text) -> Bool {
  for_a_job = any number: Int {
    ending != :job(number)
      and @jobs.row(number) is some(job)
      and job.stage is :running
      and job.work.links.has(link)
  }

  for_a_fault = any number: Int {
    ending != :fault(number)
      and @faults.row(number) is some(saved)
      and saved.cleared is none
      and saved.fault.links.has(link)
  }

  for_a_job or for_a_fault
}

// Whether `network` has just the saved services, the running jobs and the open faults.
pub spec fn State.agrees_with(self, network: Network) -> Bool {
  same_services = every id: Text {
    identical(network.services.get(id), @services.row(id)?.service)
  }

  same_jobs = every number: Int {
    if @jobs.row(number) is some(job) and job.stage is :running {
      identical(network.running.get(number), some(job.work))
    } else {
      not network.running.has(number)
    }
  }

  same_faults = every number: Int {
    if @faults.row(number) is some(saved) and saved.cleared is none {
      identical(network.faults.get(number), some(saved.fault))
    } else {
      not network.faults.has(number)
    }
  }

  same_services and same_jobs and same_faults
}

// What the page works out from such a network is what jobs.stet and faults.stet claim that a start,
// a finish or a clearing does.
pub proof fn forecasts_match_decisions(db: State, network: Network, ending: Cause, links: [Text]) {
  require db.agrees_with(network)
  claim risks.is_safe(network, links) == db.allows_work_on(links)
  claim every link: Text {
    network.is_down_without(ending, link) == db.is_down_without(ending, link)
  }
}

fn State.current_network(self) -> Network {
  claim @agrees_with(result)
  claim every link: Text { result.is_down(link) == @is_down(link) }
  claim every link: Text { result.has_fault(link) == @has_fault(link) }

  Network {
    links: @current_links(),
    services: @current_services(),
    running: @running_work(),
    faults: @current_faults(),
  }
}

fn State.uncleared_faults(self) -> Map<Int, SavedFault> {
  claim every number: Int {
    if @faults.row(number) is some(saved) and saved.cleared is none {
      identical(result.get(number), some(saved))
    } else {
      not result.has(number)
    }
  }

  @faults.all_with_key(it => it.is_open, true).to_map()
}

fn State.current_faults(self) -> Map<Int, Fault> {
  claim every number: Int {
    if @faults.row(number) is some(saved) and saved.cleared is none {
      identical(result.get(number), some(saved.fault))
    } else {
      not result.has(number)
    }
  }

  var found = Map<Int, Fault>()
  for number, saved in @uncleared_faults() { found[number] = saved.fault }
  found
}

fn State.unfinished_jobs(self) -> Map<Int, SavedJob> {
  claim every number: Int {
    if @jobs.row(number) is some(job) and job.stage is :waiting | :running {
      identical(result.get(number), some(job))
    } else {
      not result.has(number)
    }
  }

  @jobs.all_with_key(it => it.is_open, true).to_map()
}

fn State.running_work(self) -> Map<Int, Work> {
  claim every number: Int {
    if @jobs.row(number) is some(job) and job.stage is :running {
      identical(result.get(number), some(job.work))
    } else {
      not result.has(number)
    }
  }

  var found = Map<Int, Work>()
  for number, job in @unfinished_jobs() {
    if job.stage is :running { found[number] = job.work }
  }

  found
}

fn State.current_links(self) -> Map<Text, Link> {
  var found = Map<Text, Link>()
  for id, saved in @links.all().to_map() {
    if not saved.is_removed { found[id] = saved.link }
  }

  found
}

fn State.current_services(self) -> Map<Text, Service> {
  claim every id: Text { identical(result.get(id), @services.row(id)?.service) }

  var found = Map<Text, Service>()
  for id, saved in @services.all().to_map() { found[id] = saved.service }
  found
}

fn State.names_of(self, ids: [Text]) -> List<Text> {
  claim @are_names_of(result, ids)

  ids.map(id => Text(@links.get(id)?.link.name else panic("a link's row is never deleted")))
}

// The service as it is now, for the log to keep.
fn State.past_service(self, id: Str) -> PastService? {
  claim if @services.row(id) is some(saved) {
    result is some(past) and @is_copy_of(past, saved.service)
  } else {
    result is none
  }

  service = try @services.get(id)?.service
  paths = service.paths.map(path => PastPath { name: path.name, links: @names_of(path.links) })
  PastService { name: service.name, note: service.note, paths }
}

// This goes up with each change to a job, since every change is logged, and no line is removed.
pub fn State.revision_of(self, number: Int) -> Int {
  @log.count_by(it => it.subject, Subject.job(number).key())
}

// Services, jobs and faults need links, so this is a board that has never had a link.
pub fn State.is_blank(self) -> Bool {
  @links.size() == 0 and @services.size() == 0 and @jobs.size() == 0
}

fn State.has_links(self, ids: [Text]) -> Bool {
  claim result == @lists_links(ids)

  ids.all(id => @links.get(id)?.is_removed == false)
}

// The names of everything that keeps a link from being removed.
fn State.users_of(self, link: Text) -> List<Text> {
  spec is_on_a_path = any id: Text {
    @services.row(id) is some(saved) and any path in saved.service.paths { path.links.has(link) }
  }

  spec is_in_a_job = any number: Int {
    @jobs.row(number) is some(job) and job.stage is :waiting | :running and job.work.links.has(link)
  }

  claim result.is_empty() == (not is_on_a_path and not is_in_a_job and not @has_fault(link))

  services = @current_services().values().filter(service => service.has_link(link))
  var users: List<Text> = services.map(service => Text(service.name))
  prove users.is_empty() != is_on_a_path
  for number, job in @unfinished_jobs() {
    invariant users.is_empty() or is_on_a_path or is_in_a_job

    if job.work.links.has(link) { users.push(job_code(number)) }
  }

  users + @faults_on(link)
}

fn State.faults_on(self, link: Text) -> List<Text> {
  claim result.is_empty() != @has_fault(link)

  open = @current_faults()
  prove @has_fault(link) == (any _, fault in open { fault.links.has(link) })
  var codes = List<Text>()
  for number, fault in open {
    invariant codes.is_empty()
      == (every seen, it in open { _rest.has(seen) or not it.links.has(link) })

    if fault.links.has(link) { codes.push(fault_code(number)) }
  }

  codes
}

pub spec fn State.has_namesake(self, user_id: Str, name: Str) -> Bool {
  any id: Text {
    id != user_id and @names.row(id) is some(other) and name_key(other) == name_key(name)
  }
}

// Those who have left keep their names, since the log still shows them.
pub fn State.is_someone_elses(self, user_id: Str, name: Str) -> Bool {
  claim result == @has_namesake(user_id, name)

  key = name_key(name)
  @names.all().to_map().any((id, other) => id != user_id and name_key(other) == key)
}
