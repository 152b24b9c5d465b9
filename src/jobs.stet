// What engineers do to jobs. A screen may be out of date, so each decision comes with the job as
// the person saw it, and is refused if that has changed.
import calls { Seen }
import server/backend { Tx }
import ../share/network { Work }
import ./board { Job }
import ./state { JobAction, SavedJob, State }

// Returns the job's number.
export mutation add(edit db: State, edit tx: Tx, work: Work) -> Int {
  state.check_is_engineer(tx)
  db.add_job(edit tx, work)
}

// Mutations run one at a time, so of two that are sent together, the second sees the first's links
// as down.
export mutation start(edit db: State, edit tx: Tx, seen: Seen<Job>) {
  saved = job_as_seen(db, tx, seen, :start)
  db.start_job(edit tx, seen.value.number, saved)
}

export mutation finish(edit db: State, edit tx: Tx, seen: Seen<Job>) {
  saved = job_as_seen(db, tx, seen, :finish)
  db.save_job(seen.value.number, SavedJob { ..saved, stage: :finished, since: tx.now })
}

fn job_as_seen(db: State, tx: Tx, seen: Seen<Job>, action: JobAction) -> SavedJob {
  number = seen.value.number
  saved = db.job_to_change(tx, number, action)
  seen.check_unchanged(Job(db, number, saved))
  saved
}
