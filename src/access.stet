// Who may see and do what. Reading takes a User, which only someone who is signed in has.
part of state

pub fn check_is_lead(tx: Tx) {
  if tx.role < Role.lead.rank {
    fail calls.forbidden("Only an operations lead can change links and services.")
  }
}

pub fn check_is_engineer(tx: Tx) {
  if tx.role < Role.engineer.rank { fail calls.forbidden(only_engineers) }
}

const only_engineers = "Observers can't change jobs. Ask a lead to make you an engineer."

pub fn check_may_change_faults(tx: Tx) {
  if tx.role < Role.engineer.rank {
    fail calls.forbidden(
      "Observers can't report or clear faults. Ask a lead to make you an engineer."
    )
  }
}

pub fn State.open_jobs(self, _reader: User) -> Map<Int, SavedJob> { @unfinished_jobs() }

pub fn State.open_faults(self, _reader: User) -> Map<Int, SavedFault> { @uncleared_faults() }

pub fn State.network(self, _reader: User) -> Network { @current_network() }

pub fn State.every_job(self, _reader: User) -> Map<Int, SavedJob> { @jobs.all().to_map() }

pub fn State.every_fault(self, _reader: User) -> Map<Int, SavedFault> { @faults.all().to_map() }

pub fn State.job(self, _reader: User, number: Int) -> SavedJob {
  @jobs.get(number) else fail calls.not_found("There's no such job.")
}

pub fn State.fault(self, _reader: User, number: Int) -> SavedFault {
  @faults.get(number) else fail calls.not_found("There's no such fault.")
}

pub fn State.link_names(self, _reader: User, ids: [Text]) -> List<Text> { @names_of(ids) }

pub fn State.log_of(self, _reader: User, subject: Subject) -> Map<Text, SavedEntry> {
  @log.all_with_key(it => it.subject, subject.key()).to_map()
}

pub fn State.log_page(
  self,
  _reader: User,
  cursor: Str,
  size: Int,
) -> store.Page<(Text, SavedEntry)> {
  @log.all().reversed().page(cursor, size, (id, entry) => some((copy id, copy entry)))
}

pub fn State.link_to_change(self, tx: Tx, id: Str) -> Link {
  check_is_lead(tx)
  if @links.get(id) is some(saved) and not saved.is_removed { return saved.link }
  fail calls.not_found("That link has been removed.")
}

pub fn State.service_to_change(self, tx: Tx, id: Str) -> Service {
  check_is_lead(tx)
  @services.get(id)?.service else fail calls.not_found("That service has been removed.")
}

// Any engineer may clear a fault, whoever reported it.
pub fn State.fault_to_clear(self, tx: Tx, number: Int) -> SavedFault {
  check_may_change_faults(tx)
  saved = @faults.get(number) else fail calls.not_found("There's no such fault.")
  cleared = saved.cleared else return saved
  fail calls.invalid(
    "{@names.get(cleared.user_id) else "Someone"} has already cleared {fault_code(number)}."
  )
}

// ## Who may do what to a job

pub data Actor { id: Text, rank: Int }
pub type JobAction = update | cancel | start | take_over | finish
pub type Refusal = observer | wrong_stage | not_theirs

// Returns why `actor` may not do this, or none if they may. The board asks this too, so the page
// offers only what the server would allow.
pub fn job_refusal(actor: Actor, job: SavedJob, action: JobAction) -> Refusal? {
  if actor.rank < Role.engineer.rank { return :observer }
  job_rules(
    action,
    job.stage,
    is_theirs: job.engineer_id == actor.id,
    is_lead: actor.rank >= Role.lead.rank,
  )
}

// The first row that matches wins.
table job_rules(action: JobAction, stage: Stage, is_theirs: Bool, is_lead: Bool) -> Refusal? {
  :start             | :waiting | _     | _     => none
  :update or :cancel | :waiting | false | false => :not_theirs
  :update or :cancel | :waiting | _     | _     => none
  :take_over         | :running | false | _     => none
  :finish            | :running | false | false => :not_theirs
  :finish            | :running | _     | _     => none
  _                  | _        | _     | _     => :wrong_stage
}

// Returns the job if the caller may do `action` to it. Otherwise the page shows why they may not.
pub fn State.job_to_change(self, tx: Tx, number: Int, action: JobAction) -> SavedJob {
  job = @jobs.get(number) else fail calls.not_found("There's no such job.")
  refusal = job_refusal(Actor { id: tx.user_id, rank: tx.role }, job, action) else return job
  fail explain(refusal, job_code(number), job.stage, @names.get(job.engineer_id) else "someone")
}

fn explain(refusal: Refusal, code: Str, stage: Stage, engineer: Str) -> calls.CallError {
  match (refusal, stage) {
    (:observer, _) => calls.forbidden(only_engineers)
    (:not_theirs, _) =>
      calls.forbidden("{code} is {engineer}'s job, so only they or a lead can do that.")
    (_, :waiting) => calls.invalid("{code} hasn't started yet.")
    (_, :running) => calls.invalid("{engineer} is already running {code}.")
    (_, :finished) => calls.invalid("{code} has already finished.")
    (_, :canceled) => calls.invalid("{code} has been canceled.")
  }
}
