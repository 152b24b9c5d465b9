// The network, and its open jobs and faults. They're sent together, so that a screen never mixes
// two moments.
import server/backend { User }
import ../share/network { Fault, Network, Work }
import ./account
import ./state { Actor, JobAction, SavedFault, SavedJob, Stage, State }

// All that a decision about a job depends on. Its engineer's name isn't here, since a name can
// change harmlessly, or pass to someone else.
pub data Job {
  key number: Int,
  revision: Int,
  work: Work,
  stage: Stage,
  engineer_id: Text,
  since: Moment,
}

// Whether this is the job as it's saved now.
pub spec fn Job.is_current(self, db: State) -> Bool {
  saved = SavedJob { work: @work, stage: @stage, engineer_id: @engineer_id, since: @since }
  db.job_row(@number) == saved and db.revision_of(@number) == @revision
}

pub fn Job.new(db: State, number: Int, saved: SavedJob) -> Job {
  SavedJob { work, stage, engineer_id, since } = saved
  Job { number, revision: db.revision_of(number), work, stage, engineer_id, since }
}

// `engineer` is a name. `allowed` is what this reader may do to the job, though starting it also
// needs the network to allow it.
pub data ListedJob { job: Job, engineer: Text, allowed: List<JobAction> }

pub fn ListedJob.new(db: State, user: User, number: Int, saved: SavedJob) -> ListedJob {
  actor = Actor { id: user.id, rank: user.role }
  allowed = JobAction.all.filter(action => state.job_refusal(actor, saved, action) is none)
  engineer = account.name_of(db, saved.engineer_id)
  ListedJob { job: Job(db, number, saved), engineer, allowed }
}

// `reporter` is a name.
pub data OpenFault { key number: Int, fault: Fault, reporter: Text, since: Moment }

fn OpenFault.new(db: State, number: Int, saved: SavedFault) -> OpenFault {
  reporter = account.name_of(db, saved.reported.user_id)
  OpenFault { number, fault: saved.fault, reporter, since: saved.reported.at }
}

// `jobs` are those that are waiting or running. They and the faults are oldest first. A blank board
// has never had a link.
pub data Board { network: Network, jobs: List<ListedJob>, faults: List<OpenFault>, is_blank: Bool }

pub spec fn Board.is_current(self, db: State) -> Bool {
  lists_open_jobs = every number: Int {
    (any listed in @jobs { listed.job.number == number })
      == (db.job_row(number) is some(saved) and saved.stage is :waiting | :running)
  }

  lists_open_faults = every number: Int {
    (any open in @faults { open.number == number }) == @network.faults.has(number)
  }

  db.agrees_with(@network)
    and lists_open_faults
    and every open in @faults { @network.faults.get(open.number) == open.fault }
    and lists_open_jobs
    and every listed in @jobs { listed.job.is_current(db) }
}

pub fn Board.new(db: State, user: User) -> Board {
  claim result.is_current(db)

  jobs = db.open_jobs(user).map((number, saved) => ListedJob(db, user, number, saved))
  faults = db.open_faults(user).map((number, saved) => OpenFault(db, number, saved))
  Board { network: db.network(user), jobs, faults, is_blank: db.is_blank() }
}

export query current(user: User, db: State) -> Board {
  claim succeeds and result.is_current(db)

  Board(db, user)
}
