// The log of who did what, and when.
import server/backend { User }
import ./account
import ./state { Deed, SavedEntry, State, Subject }

pub data Entry { key id: Text, at: Moment, person: Text, deed: Deed, subject: Subject, name: Text }

pub fn Entry.new(db: State, id: Str, saved: SavedEntry) -> Entry {
  person = account.name_of(db, saved.user_id)
  Entry { id, at: saved.at, person, deed: saved.deed, subject: saved.subject, name: saved.name }
}

// `next` is what to pass as `before` for the following page, if there is one.
pub data LogPage { entries: List<Entry>, next: Text? = none }

const page_size = 50

// Gives the newest entries first.
export query log(user: User, db: State, before: Text?) -> LogPage {
  page = db.log_page(user, before else "", page_size)
  LogPage { entries: page.items.map(((id, saved)) => Entry(db, id, saved)), next: page.next }
}
