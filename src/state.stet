// What the server saves. Rows are held in memory, and each change is synced to a log on disk before
// the reply is sent.
part access
part batches
part changes
part lookups
part replacement
part rules

import calls
import unicode
import server/backend { User }
import server/members
import server/saved_state { Tx }
import server/store
import ../share/network { Cause, Fault, Link, Network, Service, Work }
import ../share/risks
import ../share/wording { fault_code, job_code }
import ./roles { Role }

// A form shows the message that follows each `where`.
pub type UserName = Text
  where not it.is_blank() and it.char_count() <= 100, "Enter a name of up to 100 characters."

// Names that have the same key count as the same name. One that was pasted may have a no-break
// space or an invisible character, and look just like another.
pub fn name_key(name: Str) -> Text {
  var visible = ""
  for char in name.chars {
    if not char.is_space() and not unicode.is_default_ignorable(char) { visible.push_char(char) }
  }

  unicode.name_key(visible)
}

expect name_key(each(" ANN  lee", "Ann\tLee", "Ann\u{a0}Lee", "Ann\u{200b} Lee"))
  == name_key("Ann Lee")

expect name_key(each("Ann-Lee", "Ann Lée", "Ann Le")) != name_key("Ann Lee")

// Whether a reader sees this name, and sees what its key has. This isn't on a type or in name_key,
// since names that are already saved have to pass those.
fn is_legible(name: Str) -> Bool {
  for char in name.chars {
    is_control = unicode.category(char) is :control and not char.is_space()
    reorders_text = char is '\u{202a}'..='\u{202e}' | '\u{2066}'..='\u{2069}'
    has_no_ink = char is '\u{2800}' | '\u{fff9}'..='\u{fffc}'
    if is_control or reorders_text or has_no_ink { return false }
  }

  not name_key(name).is_empty()
}

// A removed link keeps its row, so that old jobs and faults can still show its name.
pub data SavedLink { link: Link, is_removed: Bool = false }

pub data LinkIndexes { name: store.Index<Text> }

pub LinkIndexes is store.Indexes<Text, SavedLink> {
  fn add_keys(edit self, _id: Text, saved: SavedLink) {
    if not saved.is_removed { @name.add_unique(name_key(saved.link.name)) }
  }
}

pub data SavedService { service: Service }

pub data ServiceIndexes { name: store.Index<Text> }

pub ServiceIndexes is store.Indexes<Text, SavedService> {
  fn add_keys(edit self, _id: Text, saved: SavedService) {
    @name.add_unique(name_key(saved.service.name))
  }
}

pub type Stage = waiting | running | finished | canceled

// A job belongs to whoever added it, and then to whoever starts it or takes it over. `since` is
// when it came to its stage.
pub data SavedJob { work: Work, stage: Stage, engineer_id: Text, since: Moment }

pub data JobIndexes { is_open: store.Index<Bool> }

pub JobIndexes is store.Indexes<Int, SavedJob> {
  fn add_keys(edit self, _number: Int, job: SavedJob) {
    @is_open.add(job.stage is :waiting | :running)
  }
}

pub data Signature { user_id: Text, at: Moment }

// A fault is open until it's cleared.
pub data SavedFault { fault: Fault, reported: Signature, cleared: Signature? = none }

pub data FaultIndexes { is_open: store.Index<Bool> }

pub FaultIndexes is store.Indexes<Int, SavedFault> {
  fn add_keys(edit self, _number: Int, saved: SavedFault) { @is_open.add(saved.cleared is none) }
}

pub type Deed =
  | added
  | edited
  | removed
  | canceled
  | started
  | took_over
  | finished
  | reported
  | cleared

pub type Subject = job(number: Int) | service(id: Text) | link(id: Text) | fault(number: Int)

fn Subject.key(self) -> Text {
  match self {
    :job(number) => "job {number}"
    :service(id) => "service {id}"
    :link(id) => "link {id}"
    :fault(number) => "fault {number}"
  }
}

// A service as it once was. Its paths have the names of their links, and not their ids.
pub data PastService { name: Text, note: Text, paths: List<PastPath> }
pub data PastPath { name: Text, links: List<Text> }

// One line of the log. `name` is what the subject was called at the time, and `person` what the
// user was. `was` is a service just before it was edited or removed. An earlier release's lines
// have no `person` or `was`.
pub data SavedEntry {
  at: Moment,
  user_id: Text,
  deed: Deed,
  subject: Subject,
  name: Text,
  person: UserName? = none,
  was: PastService? = none,
}

pub data LogIndexes { subject: store.Index<Text> }

pub LogIndexes is store.Indexes<Text, SavedEntry> {
  fn add_keys(edit self, _id: Text, entry: SavedEntry) { @subject.add(entry.subject.key()) }
}

// A map of the network shows where to cut it, so its tables are private to this module. Other
// modules read them through access.stet, and edit them through changes.stet and replacement.stet.
pub type State {
  // By user id. Show these to others, and not email addresses.
  pub names: store.Table<Text, UserName> = store.Table(),
  links: store.Table<Text, SavedLink, store.InMemory, LinkIndexes> = store.Table(),
  services: store.Table<Text, SavedService, store.InMemory, ServiceIndexes> = store.Table(),
  jobs: store.Table<Int, SavedJob, store.InMemory, JobIndexes> = store.Table(),
  log: store.Table<Text, SavedEntry, store.InMemory, LogIndexes> = store.Table(),
  faults: store.Table<Int, SavedFault, store.InMemory, FaultIndexes> = store.Table(),
}

pub State is store.Tables

pub const database = saved_state.Database<State>.new()

// Users sign in with an email address that they've shown is theirs. Their session is in a cookie.
pub const store_options: saved_state.Options = saved_state.Options {
  members: members.Options {
    token_transport: :cookie,
    names: :confirmed_emails,
    // This lets a lead demote or disable another who has left.
    top_role: Role.lead.rank,
  },
}
