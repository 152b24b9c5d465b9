// The rules that every change has to follow, whichever mutation makes it. A change that breaks one
// saves nothing, and each `proved require` has `stet prove` show that no mutation would.
part of state

// These are rules 1 to 3, said of the saved rows. They share nothing with the code that decides, so
// a slip there can't change them too.
pub spec fn State.has_fault(self, link: Text) -> Bool {
  any number: Int {
    @faults.row(number) is some(saved) and saved.cleared is none and saved.fault.links.has(link)
  }
}

pub spec fn State.is_down(self, link: Text) -> Bool {
  @has_fault(link) or any number: Int {
    @jobs.row(number) is some(job) and job.stage is :running and job.work.links.has(link)
  }
}

pub spec fn State.has_outage(self, id: Text) -> Bool {
  @services.row(id) is some(saved) and every path in saved.service.paths {
    any link in path.links { @is_down(link) }
  }
}

// No service blocks a job that takes these links.
pub spec fn State.allows_work_on(self, taken: [Text]) -> Bool {
  every id: Text {
    if @services.row(id) is some(saved) {
      @only_takes_faults(saved.service, taken) or any path in saved.service.paths {
        every link in path.links { not @is_down(link) and not taken.has(link) }
      }
    }
  }
}

spec fn State.only_takes_faults(self, service: Service, taken: [Text]) -> Bool {
  every path in service.paths {
    every link in path.links { not taken.has(link) or @has_fault(link) }
  }
}

spec fn State.adds_no_outage(self, before: State) -> Bool {
  every id: Text { before.has_outage(id) or not @has_outage(id) }
}

// No job has started on a link of a service that was down, unless that link had an open fault.
spec fn State.lengthens_no_outage(self, before: State) -> Bool {
  every number: Int {
    if @jobs.row(number) is some(job)
        and job.stage is :running
        and before.jobs.row(number)?.stage != :running {
      every id: Text {
        if before.has_outage(id) and before.services.row(id) is some(saved) {
          before.only_takes_faults(saved.service, job.work.links)
        }
      }
    }
  }
}

spec fn State.lists_links(self, ids: [Text]) -> Bool {
  every id in ids { @links.row(id) is some(saved) and not saved.is_removed }
}

spec fn State.lists_every_link_in_use(self) -> Bool {
  of_services = every id: Text {
    if @services.row(id) is some(saved) {
      every path in saved.service.paths { @lists_links(path.links) }
    }
  }

  of_jobs = every number: Int {
    if @jobs.row(number) is some(job) and job.stage is :waiting | :running {
      @lists_links(job.work.links)
    }
  }

  of_faults = every number: Int {
    if @faults.row(number) is some(saved) and saved.cleared is none {
      @lists_links(saved.fault.links)
    }
  }

  of_services and of_jobs and of_faults
}

// An earlier release allowed a false spare, so a service that hasn't been edited may have one.
spec fn State.adds_no_false_spare(self, before: State) -> Bool {
  every id: Text {
    if @services.row(id) is some(saved) {
      identical(before.services.row(id), some(saved)) or saved.service.has_true_spares()
    }
  }
}

// Each new line has the name that the change left its subject with, or the last that it had.
spec fn State.logs_right_names(self, before: State) -> Bool {
  every key: Text {
    if before.log.row(key) is none and @log.row(key) is some(line) {
      if @has_row_for(line.subject) {
        @is_called(line.subject, line.name)
      } else {
        before.is_called(line.subject, line.name)
      }
    }
  }
}

spec fn State.has_row_for(self, subject: Subject) -> Bool {
  match subject {
    :job(number) => @jobs.row(number) is not none
    :service(id) => @services.row(id) is not none
    :link(id) => @links.row(id) is not none
    :fault(number) => @faults.row(number) is not none
  }
}

spec fn State.is_called(self, subject: Subject, name: Text) -> Bool {
  match subject {
    :job(number) => @jobs.row(number) is some(job) and job.work.title == name
    :service(id) => @services.row(id) is some(saved) and saved.service.name == name
    :link(id) => @links.row(id) is some(saved) and saved.link.name == name
    :fault(number) => @faults.row(number) is some(saved) and saved.fault.title == name
  }
}

// Each new line about a service that was already there shows it as it was, and no other line shows
// one.
spec fn State.logs_past_services(self, before: State) -> Bool {
  every key: Text {
    if before.log.row(key) is none and @log.row(key) is some(line) {
      if line.subject is :service(id) and before.services.row(id) is some(saved) {
        line.was is some(past) and before.is_copy_of(past, saved.service)
      } else {
        line.was is none
      }
    }
  }
}

spec fn State.is_copy_of(self, past: PastService, service: Service) -> Bool {
  past.name == service.name
    and past.note == service.note
    and past.paths.size == service.paths.size
    and every i in 0..service.paths.size {
      past.paths[i].name == service.paths[i].name
        and @are_names_of(past.paths[i].links, service.paths[i].links)
    }
}

spec fn State.are_names_of(self, names: [Text], ids: [Text]) -> Bool {
  names.size == ids.size and every i in 0..ids.size {
    @links.row(ids[i]) is some(saved) and saved.link.name == names[i]
  }
}

// The rules keep every link in use on the list, and let only a fault add an outage. This is what
// they start from.
pub proof fn new_board_starts_clean() {
  claim State {}.lists_every_link_in_use()
  claim every id: Text { not State {}.has_outage(id) }
}

pub State is saved_state.Stored {
  keeps_members = true
  keeps_jobs = true
  staff_role = Role.lead.rank  // The lowest rank for an export that takes `Staff`.

  fn rules(before: State, after: State, edit tx: Tx) {
    // A new table won't compile until it's listed here, so give it rules too.
    State { names: _, links: _, services: _, jobs: _, log: _, faults: _ } = after

    keep_name_rules(before, after, edit tx)
    keep_job_rules(before, after, edit tx)
    keep_fault_rules(before, after, edit tx)
    keep_network_rules(before, after, edit tx)
    keep_log_rules(before, after, edit tx)

    // Keep these in `rules` itself. It only passes those five functions' proofs on to the mutations
    // if it has a `proved require` of its own.
    if not tx.skips_proof {
      // Rule 5. No mutation leaves it to the guard below to stop the loss of a link.
      proved require if before.lists_every_link_in_use() { after.lists_every_link_in_use() }

      // These are only proved, and aren't checked as it runs.
      proved require after.lengthens_no_outage(before)  // Rule 3.
      proved require after.adds_no_false_spare(before)  // Rule 16.
      proved require after.logs_right_names(before)     // Rule 10.
      proved require after.logs_past_services(before)   // Rule 17.
    }
  }

  // Rule 5. A new release also tests this on the rows that it starts with.
  fn invariants(before: State, after: State, edit checks: saved_state.Checks) {
    checks.guard_rule("every link that's in use is on the list", keeps_links_listed(before, after))
  }
}

// `all_changes` tests each row that was added, edited or removed, so a test that's always false
// passes just when there's none.
fn is_unchanged<K: store.SavedKey, V: Copy + Equal + Owned, By: store.Indexes<K, V>>(
  before: store.Table<K, V, store.InMemory, By>,
  after: store.Table<K, V, store.InMemory, By>,
) -> Bool {
  after.all_changes(before, (_, _, _) => false)
}

// Likewise, `all_old_rows` tests each row that was edited or removed.
fn only_gains_rows<K: store.SavedKey, V: Copy + Equal + Owned, By: store.Indexes<K, V>>(
  before: store.Table<K, V, store.InMemory, By>,
  after: store.Table<K, V, store.InMemory, By>,
) -> Bool {
  after.all_old_rows(before, _ => false)
}

fn keep_name_rules(before: State, after: State, edit tx: Tx) {
  // Rule 14.
  by_lead = tx.role >= Role.lead.rank or is_unchanged(before.names, after.names)
  kept_names = tx.keeps_rule("only a lead changes a name", by_lead)
  proved require kept_names

  // Rule 15. This isn't an invariant, so that a board that already has two Anns still starts.
  are_new = after.names.all_changes(before.names, (id, _, now) => {
    name = now else return true
    not after.is_someone_elses(id, name)
  })

  kept_apart = tx.keeps_rule("nobody is given a colleague's name", are_new)
  proved require kept_apart

  // Rule 6. No mutation tests this first, so its message is the one that people see.
  tx.guard_rule(
    "a new name can be read",
    has_legible_names(before, after),
    message: "A name has a hidden character in it, which may have been pasted. Type it afresh.",
  )
}

fn keep_job_rules(before: State, after: State, edit tx: Tx) {
  // Rules 7 and 8.
  in_order = after.jobs.all_changes(before.jobs, (_, was, now) => is_next_step(was, now))
  kept_order = tx.keeps_rule("a job only goes forward, and is fixed once it starts", in_order)
  proved require kept_order

  // Rules 12 to 14.
  actor = Actor { id: tx.user_id, rank: tx.role }
  by_right_person =
    after.jobs.all_changes(before.jobs, (_, was, now) => may_take_step(actor, was, now))
  kept_owners = tx.keeps_rule("a job is only changed by its engineer or a lead", by_right_person)
  proved require kept_owners
}

fn keep_fault_rules(before: State, after: State, edit tx: Tx) {
  // Rule 21.
  cleared_once =
    after.faults.all_changes(before.faults, (_, was, now) => is_report_or_clearing(was, now))
  kept_faults =
    tx.keeps_rule("a fault is reported and then cleared, and never edited", cleared_once)
  proved require kept_faults

  // Rules 12 and 13.
  signature = Signature { user_id: tx.user_id, at: tx.now }
  by_staff = after.faults.all_changes(before.faults, (_, _, now) => {
    saved = now else return false
    tx.role >= Role.engineer.rank and (saved.cleared else saved.reported) == signature
  })

  kept_reporters =
    tx.keeps_rule("a fault is signed by the engineer or lead who changes it", by_staff)
  proved require kept_reporters
}

fn keep_network_rules(before: State, after: State, edit tx: Tx) {
  same_network =
    is_unchanged(before.links, after.links) and is_unchanged(before.services, after.services)

  // Rule 14.
  by_lead = tx.role >= Role.lead.rank or same_network
  kept_network = tx.keeps_rule("only a lead changes the network", by_lead)
  proved require kept_network

  // Rules 1 and 19. A report touches no job and no service, so it can't carry another change past
  // these.
  only_reports = only_gains_rows(before.faults, after.faults)
    and is_unchanged(before.jobs, after.jobs)
    and same_network
  kept_up = tx.keeps_rule(
    "only the report of a fault takes a service down",
    only_reports or has_no_new_outage(before, after),
  )
  proved require kept_up
}

// All but the last of these are rule 10.
fn keep_log_rules(before: State, after: State, edit tx: Tx) {
  kept_log = tx.keeps_rule("the log is never rewritten", only_gains_rows(before.log, after.log))
  proved require kept_log

  kept_logging = tx.keeps_rule("every change is logged", logs_every_change(before, after))
  proved require kept_logging

  are_changes = after.log.all_new_values(
    before.log,
    line => line.subject,
    subject => has_changed(before, after, subject),
  )
  kept_to_changes = tx.keeps_rule("only what has changed is logged", are_changes)
  proved require kept_to_changes

  is_signed = signs_new_lines(before, after, tx)
  kept_signing = tx.keeps_rule("a new line of the log says who made it, and when", is_signed)
  proved require kept_signing

  // Rule 9 rests on this. A revision counts a job's lines, and stops at 2^50, which no job will
  // reach.
  are_revised = after.jobs.all_changes(before.jobs, (number, was, _) => {
    was is none or after.revision_of(number) > min(before.revision_of(number), (1 << 50) - 1)
  })

  kept_revisions = tx.keeps_rule("a job that changes gets a higher revision", are_revised)
  proved require kept_revisions
}

fn has_no_new_outage(before: State, after: State) -> Bool {
  claim result == after.adds_no_outage(before)

  down_now = after.current_network().outages()
  if down_now.size == 0 { return true }
  down_before = before.current_network().outages()
  down_now.all((id, _) => down_before.has(id))
}

fn has_legible_names(before: State, after: State) -> Bool {
  State { names, links, services, .. } = after

  names.all_new_values(before.names, name => name, name => is_legible(name))
    and links.all_new_values(before.links, saved => saved.link.name, name => is_legible(name))
    and services.all_new_values(
      before.services,
      saved => saved.service,
      service => is_service_legible(service),
    )
}

fn is_service_legible(service: Service) -> Bool {
  is_legible(service.name) and service.paths.all(path => is_legible(path.name))
}

fn keeps_links_listed(before: State, after: State) -> Bool {
  // This never refuses a fair change.
  claim if after.lists_every_link_in_use() { result }

  State { links, services, jobs, faults, .. } = after

  links_exist = services.all_new_values(
    before.services,
    saved => saved.service.paths,
    paths => paths.all(path => after.has_links(path.links)),
  )
    and jobs.all_changes(before.jobs, (_, _, now) => {
      job = now else return true
      job.stage is :finished | :canceled or after.has_links(job.work.links)
    })
    and faults.all_changes(before.faults, (_, _, now) => {
      saved = now else return true
      saved.cleared is not none or after.has_links(saved.fault.links)
    })

  links_stay = links.all_changes(
    before.links,
    (id, _, _) => after.has_links([id]) or after.users_of(id).is_empty(),
  )

  links_exist and links_stay
}

// A job is none before it's added, and would be after it was deleted.
fn is_next_step(was: SavedJob?, now: SavedJob?) -> Bool {
  new_job = now else return false
  old_job = was else return new_job.stage is :waiting
  match (old_job.stage, new_job.stage) {
    (:waiting, :waiting) => true
    (:waiting, :running | :canceled) | (:running, :running | :finished) =>
      new_job.work == old_job.work
    else => false
  }
}

fn may_take_step(actor: Actor, was: SavedJob?, now: SavedJob?) -> Bool {
  new_job = now else return false
  if actor.rank < Role.engineer.rank { return false }

  // Any engineer may add a job, start one or take one over, but only in their own name.
  old_job = was else return new_job.engineer_id == actor.id
  if new_job.stage is :running { return new_job.engineer_id == actor.id }

  new_job.engineer_id == old_job.engineer_id
    and (old_job.engineer_id == actor.id or actor.rank >= Role.lead.rank)
}

fn is_report_or_clearing(was: SavedFault?, now: SavedFault?) -> Bool {
  new_fault = now else return false
  old_fault = was else return new_fault.cleared is none
  new_fault.cleared is not none and old_fault == SavedFault { ..new_fault, cleared: none }
}

fn logs_every_change(before: State, after: State) -> Bool {
  State { links, services, jobs, faults, .. } = after

  jobs.all_changes(
    before.jobs,
    (id, was, now) => is_logged(before, after, job_deed(was, now), :job(id)),
  )
    and services.all_changes(
      before.services,
      (id, was, now) => is_logged(before, after, service_deed(was, now), :service(id)),
    )
    and links.all_changes(
      before.links,
      (id, was, now) => is_logged(before, after, link_deed(was, now), :link(id)),
    )
    and faults.all_changes(
      before.faults,
      (id, was, _) => is_logged(before, after, fault_deed(was), :fault(id)),
    )
}

fn signs_new_lines(before: State, after: State, tx: Tx) -> Bool {
  after.log.all_new_values(before.log, line => line.user_id, id => id == tx.user_id)
    and after.log.all_new_values(before.log, line => line.at, at => at == tx.now)
    and after.log.all_new_values(
      before.log,
      line => line.person,
      person => person is not none and person == before.names.get(tx.user_id),
    )
}

// Whether the log has a new line that says this.
fn is_logged(before: State, after: State, deed: Deed, subject: Subject) -> Bool {
  not after.log.all_changes(
    before.log,
    (_, _, line) => line?.deed != deed or line?.subject != subject,
  )
}

// Two rows may differ and still say the same. Any change to a row has to be logged, so this also
// keeps one from being rewritten like that.
fn has_changed(before: State, after: State, subject: Subject) -> Bool {
  match subject {
    :job(number) => match (before.jobs.get(number), after.jobs.get(number)) {
      (some(was), some(now)) => not now.work.is_same_as(was.work)
        or was != SavedJob { ..now, work: was.work }
      (was, now) => was != now
    }
    :service(id) => match (before.services.get(id), after.services.get(id)) {
      (some(was), some(now)) => not now.service.is_same_as(was.service)
      (was, now) => was != now
    }
    :link(id) => before.links.get(id) != after.links.get(id)
    :fault(number) => before.faults.get(number) != after.faults.get(number)
  }
}

fn job_deed(was: SavedJob?, now: SavedJob?) -> Deed {
  match (was?.stage, now?.stage) {
    (none, _) => :added
    (_, none) => :removed
    (_, some(:waiting)) => :edited
    (_, some(:canceled)) => :canceled
    (some(:running), some(:running)) => :took_over
    (_, some(:running)) => :started
    (_, some(:finished)) => :finished
  }
}

fn service_deed(was: SavedService?, now: SavedService?) -> Deed {
  if was is none { :added } else if now is none { :removed } else { :edited }
}

fn link_deed(was: SavedLink?, now: SavedLink?) -> Deed {
  if was is none { :added } else if now?.is_removed == false { :edited } else { :removed }
}

fn fault_deed(was: SavedFault?) -> Deed {
  if was is none { :reported } else { :cleared }
}
