// What engineers do to jobs. A screen may be out of date, so each decision comes with the job as
// the person saw it, and is refused if that has changed.
import calls { Edit, Seen }
import server/backend { Tx }
import ../share/network { Work }
import ../share/wording { job_code }
import ./board { Job }
import ./state { JobAction, SavedJob, State }

// Returns the job's number.
export mutation add(edit db: State, edit tx: Tx, work: Work) -> Int {
  state.check_is_engineer(tx)
  db.add_job(edit tx, work)
}

export mutation update(edit db: State, edit tx: Tx, number: Int, change: Edit<Work>) -> Work {
  saved = db.job_to_change(tx, number, :update)
  work = change.over(saved.work)
  if work != saved.work { db.edit_job(edit tx, number, SavedJob { ..saved, work }) }
  work
}

export mutation cancel(edit db: State, edit tx: Tx, seen: Seen<Job>) {
  saved = job_as_seen(db, tx, seen, :cancel)
  canceled = SavedJob { ..saved, stage: :canceled, since: tx.now }
  db.save_job(edit tx, :canceled, seen.value.number, canceled)
}

// Mutations run one at a time, so of two that are sent together, the second sees the first's links
// as down.
export mutation start(edit db: State, edit tx: Tx, seen: Seen<Job>) {
  saved = job_as_seen(db, tx, seen, :start)
  db.start_job(edit tx, seen.value.number, saved)
}

// For a job that outlasts its engineer's shift.
export mutation take_over(edit db: State, edit tx: Tx, seen: Seen<Job>) {
  saved = job_as_seen(db, tx, seen, :take_over)
  taken = SavedJob { ..saved, engineer_id: tx.user_id }
  db.save_job(edit tx, :took_over, seen.value.number, taken)
}

export mutation finish(edit db: State, edit tx: Tx, seen: Seen<Job>) {
  saved = job_as_seen(db, tx, seen, :finish)
  finished = SavedJob { ..saved, stage: :finished, since: tx.now }
  db.save_job(edit tx, :finished, seen.value.number, finished)
}

fn job_as_seen(db: State, tx: Tx, seen: Seen<Job>, action: JobAction) -> SavedJob {
  number = seen.value.number
  saved = db.job_to_change(tx, number, action)
  message = "{job_code(number)} has changed since you saw it. Go back and look at it again."
  seen.check_unchanged(Job(db, number, saved), message: message)
  saved
}
