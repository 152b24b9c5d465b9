// What engineers do to jobs. A screen may be out of date, so each decision comes with the job as
// the person saw it, and is refused if that has changed.
//
// rules.stet would hold if everything were refused, so the claims here say just when each decision
// is accepted, and what it then saves.
import calls { Edit, Seen }
import server/backend { Tx }
import ../share/network { Work }
import ../share/wording { job_code }
import ./board { Job }
import ./roles { Role }
import ./state { JobAction, SavedJob, Stage, State }

// Returns the job's number.
export mutation add(edit db: State, edit tx: Tx, work: Work) -> Int {
  claim if succeeds {
    db.job_row(result) == SavedJob { work, stage: :waiting, engineer_id: tx.user_id, since: tx.now }
  }

  state.check_is_engineer(tx)
  db.add_job(edit tx, work)
}

export mutation update(edit db: State, edit tx: Tx, number: Int, change: Edit<Work>) -> Work {
  claim if succeeds { db.job_row(number)?.work == result }

  // A save that changes nothing leaves the job's revision too, so it stops nobody's start.
  claim if succeeds {
    (old db).job_row(number) is some(was)
      and if change.over(was.work).is_same_as(was.work) {
        identical(db, old db)
      } else {
        result == change.over(was.work)
      }
  }

  saved = db.job_to_change(tx, number, :update)
  db.edit_job(edit tx, number, saved, change.over(saved.work))
}

export mutation cancel(edit db: State, edit tx: Tx, seen: Seen<Job>) {
  spec job = seen.value
  claim succeeds == (may_decide(old db, tx, job, :waiting) and is_in_charge(tx, job))
  claim if succeeds {
    only_moves(old db, db, job, :canceled, job.engineer_id, tx.now)
  }

  saved = job_as_seen(db, tx, seen, :cancel)
  canceled = SavedJob { ..saved, stage: :canceled, since: tx.now }
  db.save_job(edit tx, :canceled, seen.value.number, canceled)
}

// Mutations run one at a time, so of two that are sent together, the second sees the first's links
// as down.
export mutation start(edit db: State, edit tx: Tx, seen: Seen<Job>) {
  spec job = seen.value
  claim succeeds
    == (may_decide(old db, tx, job, :waiting) and (old db).allows_work_on(job.work.links))
  claim if succeeds { only_moves(old db, db, job, :running, tx.user_id, tx.now) }

  // The links that go down are the ones that the engineer saw.
  claim if succeeds {
    every link: Text {
      db.is_down(link) == ((old db).is_down(link) or job.work.links.has(link))
    }
  }

  saved = job_as_seen(db, tx, seen, :start)
  db.start_job(edit tx, seen.value.number, saved)
}

// For a job that outlasts its engineer's shift.
export mutation take_over(edit db: State, edit tx: Tx, seen: Seen<Job>) {
  spec job = seen.value
  claim succeeds == (may_decide(old db, tx, job, :running) and job.engineer_id != tx.user_id)
  claim if succeeds { only_moves(old db, db, job, :running, tx.user_id, job.since) }

  saved = job_as_seen(db, tx, seen, :take_over)
  taken = SavedJob { ..saved, engineer_id: tx.user_id }
  db.save_job(edit tx, :took_over, seen.value.number, taken)
}

export mutation finish(edit db: State, edit tx: Tx, seen: Seen<Job>) {
  spec job = seen.value
  claim succeeds == (may_decide(old db, tx, job, :running) and is_in_charge(tx, job))
  claim if succeeds {
    only_moves(old db, db, job, :finished, job.engineer_id, tx.now)
  }

  // No link comes back while someone else is still working on it, or while it has a fault.
  claim if succeeds {
    every link: Text {
      db.is_down(link) == (old db).is_down_without(:job(job.number), link)
    }
  }

  saved = job_as_seen(db, tx, seen, :finish)
  finished = SavedJob { ..saved, stage: :finished, since: tx.now }
  db.save_job(edit tx, :finished, seen.value.number, finished)
}

fn job_as_seen(db: State, tx: Tx, seen: Seen<Job>, action: JobAction) -> SavedJob {
  number = seen.value.number
  saved = db.job_to_change(tx, number, action)
  message = "{job_code(number)} has changed since you saw it. Go back and look at it again."
  seen.check_unchanged(Job(db, number, saved), message: message)
  saved
}

// The caller is an engineer or a lead, and has seen the job as it is now, which is at this stage.
spec fn may_decide(db: State, tx: Tx, job: Job, stage: Stage) -> Bool {
  tx.role >= Role.engineer.rank and job.is_current(db) and job.stage == stage
}

spec fn is_in_charge(tx: Tx, job: Job) -> Bool {
  job.engineer_id == tx.user_id or tx.role >= Role.lead.rank
}

// The job keeps the work that was seen, and every other job and every fault stays as it was.
spec fn only_moves(
  before: State,
  after: State,
  job: Job,
  stage: Stage,
  engineer_id: Text,
  since: Moment,
) -> Bool {
  after.job_row(job.number) == SavedJob { work: job.work, stage, engineer_id, since }
    and every other: Int {
      other == job.number or identical(after.job_row(other), before.job_row(other))
    }
    and every number: Int { identical(after.fault_row(number), before.fault_row(number)) }
}
