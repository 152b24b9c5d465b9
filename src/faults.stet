// Reporting an unplanned fault, and clearing it. As in jobs.stet, the claims say just when each is
// accepted, and what it then saves.
import server/backend { Tx }
import ../share/network { Fault }
import ./roles { Role }
import ./state { SavedFault, Signature, State }

// Returns the fault's number. The link is broken whatever the board says, so no service has a say.
export mutation report(edit db: State, edit tx: Tx, fault: Fault) -> Int {
  claim succeeds == (tx.role >= Role.engineer.rank and (old db).can_name(fault.links))
  claim if succeeds {
    result == (old db).fault_count() + 1
      and (old db).fault_row(result) is none
      and only_saves(old db, db, result, SavedFault { fault, reported: signed(tx) })
  }

  claim if succeeds {
    every link: Text {
      db.is_down(link) == ((old db).is_down(link) or fault.links.has(link))
    }
  }

  state.check_may_change_faults(tx)
  db.report_fault(edit tx, fault)
}

// An open fault never changes, so its number says all that the person saw.
export mutation clear(edit db: State, edit tx: Tx, number: Int) {
  spec is_open = (old db).fault_row(number) is some(saved) and saved.cleared is none
  claim succeeds == (tx.role >= Role.engineer.rank and is_open)
  claim if succeeds {
    (old db).fault_row(number) is some(was)
      and only_saves(old db, db, number, SavedFault { ..was, cleared: signed(tx) })
  }

  // No link comes back while a job or another fault still has it.
  claim if succeeds {
    every link: Text {
      db.is_down(link) == (old db).is_down_without(:fault(number), link)
    }
  }

  db.clear_fault(edit tx, number, db.fault_to_clear(tx, number))
}

spec fn signed(tx: Tx) -> Signature { Signature { user_id: tx.user_id, at: tx.now } }

// The fault `number` has this row, and every other fault and every job stays as it was.
spec fn only_saves(before: State, after: State, number: Int, row: SavedFault) -> Bool {
  after.fault_row(number) == row and every other: Int {
    (other == number or identical(after.fault_row(other), before.fault_row(other)))
      and identical(after.job_row(other), before.job_row(other))
  }
}
