// What has happened: the log, and every job and fault that there has been.
import fields
import text_search
import extra/data_table { Query, ServerPage }
import server/backend { User }
import ../share/wording { fault_code, job_code }
import ./account
import ./board { Board, ListedJob }
import ./state {
  Deed, PastService, SavedEntry, SavedFault, SavedJob, Signature, Stage, State, Subject,
}

pub data Entry {
  key id: Text,
  at: Moment,
  person: Text,
  deed: Deed,
  subject: Subject,
  name: Text,
  was: PastService?,
}

pub fn Entry.new(db: State, id: Str, saved: SavedEntry) -> Entry {
  person: Text = saved.person else account.name_of(db, saved.user_id)
  SavedEntry { at, deed, subject, name, was, .. } = saved
  Entry { id, at, person, deed, subject, name, was }
}

// Every new line has a person, and no line is rewritten. So whatever has been renamed or removed
// since, it reads as it did.
pub proof fn new_line_never_changes(at_first: State, later: State, id: Str, saved: SavedEntry) {
  require saved.person is not none
  claim Entry(later, id, saved) == Entry(at_first, id, saved)
}

// `next` is what to pass as `before` for the following page, if there is one.
pub data LogPage { entries: List<Entry>, next: Text? = none }

const page_size = 50

// Gives the newest entries first.
export query log(user: User, db: State, before: Text?) -> LogPage {
  page = db.log_page(user, before else "", page_size)
  LogPage { entries: page.items.map(((id, saved)) => Entry(db, id, saved)), next: page.next }
}

// `link_names` has those of removed links too, which the board's network doesn't.
pub data JobDetail { listed: ListedJob, link_names: List<Text>, entries: List<Entry>, board: Board }

export query job(user: User, db: State, number: Int) -> JobDetail {
  claim if succeeds {
    result.listed.job.number == number
      and result.listed.job.is_current(db)
      and result.board.is_current(db)
  }

  saved = db.job(user, number)
  JobDetail {
    listed: ListedJob(db, user, number, saved),
    link_names: db.link_names(user, saved.work.links),
    entries: db.log_of(user, :job(number)).map((id, entry) => Entry(db, id, entry)),
    board: Board(db, user),
  }
}

pub data JobRow {
  number: Int,
  title: Text,
  links: List<Text>,
  stage: Stage,
  since: Moment,
  engineer: Text,
}

pub JobRow is fields.Fields

fn JobRow.new(db: State, user: User, number: Int, saved: SavedJob) -> JobRow {
  JobRow {
    number,
    title: saved.work.title,
    links: db.link_names(user, saved.work.links),
    stage: saved.stage,
    since: saved.since,
    engineer: account.name_of(db, saved.engineer_id),
  }
}

fn JobRow.mentions(self, word: Str) -> Bool {
  text_search.contains("{job_code(@number)} {@title} {@links.join(" ")} {@engineer}", word)
}

export query jobs(user: User, db: State, query: Query) -> ServerPage<JobRow> {
  (words, stages) = (query.search_words(), query.filter_values("stage"))
  var rows = db.every_job(user).map((number, saved) => JobRow(db, user, number, saved))
  rows.retain(row => stages.is_empty() or stages.has(row.stage.name))
  rows.retain(row => words.all(word => row.mentions(word)))

  order = query.order("-code")
  if order.field == "since" { rows.sort_by(row => row.since) }
  if order.is_descending { rows.reverse() }
  query.page_of(rows)
}

// `person` is a name.
pub data Signed { person: Text, at: Moment }

fn Signed.new(db: State, signature: Signature) -> Signed {
  Signed { person: account.name_of(db, signature.user_id), at: signature.at }
}

pub data FaultRow {
  number: Int,
  title: Text,
  links: List<Text>,
  notes: Text,
  reported: Signed,
  cleared: Signed?,
}

pub FaultRow is fields.Fields

fn FaultRow.new(db: State, user: User, number: Int, saved: SavedFault) -> FaultRow {
  FaultRow {
    number,
    title: saved.fault.title,
    links: db.link_names(user, saved.fault.links),
    notes: saved.fault.notes,
    reported: Signed(db, saved.reported),
    cleared: saved.cleared.map(signature => Signed(db, signature)),
  }
}

export query fault(user: User, db: State, number: Int) -> FaultRow {
  claim succeeds == (db.fault_row(number) is not none)
  claim if succeeds {
    db.fault_row(number) is some(saved)
      and result.number == number
      and result.title == saved.fault.title
      and result.notes == saved.fault.notes
      and (result.cleared is none) == (saved.cleared is none)
  }

  FaultRow(db, user, number, db.fault(user, number))
}

// A code has to be whole, since someone who searches for F-1 doesn't mean F-10.
fn FaultRow.mentions(self, word: Str) -> Bool {
  people = "{@reported.person} {@cleared?.person else ""}"
  word == text_search.fold(fault_code(@number))
    or text_search.contains("{@title} {@links.join(" ")} {@notes} {people}", word)
}

// Gives the open faults first, and each group newest first.
export query faults(user: User, db: State, query: Query) -> ServerPage<FaultRow> {
  words = query.search_words()
  var rows = db.every_fault(user).map((number, saved) => FaultRow(db, user, number, saved))
  rows.retain(row => words.all(word => row.mentions(word)))
  rows.sort_by(row => (row.cleared is not none, -row.number))
  query.page_of(rows)
}
