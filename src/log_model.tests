// The log against one that's written down, a line at a time, from what the board shows as drawn
// changes are made. The server's has to equal it after every step, so no line can change later.
import calls { Edit, Seen }
import server/scenarios { TestClient }
import ../share/network { Fault, Link, Network, Service, Work }
import ./account
import ./board { Board }
import ./faults
import ./history { Entry }
import ./jobs
import ./links
import ./main { play, restart }
import ./services
import ./state { PastPath, PastService }
import ./team { Team }
import ./users { renaming }

// Three words are few enough that one thing often takes a name that another has given up.
type Word = red | green | blue
type Account = ann | lead

table Letter | link: Str {
  a          | "A"
  b          | "B"
  c          | "C"
}

table Routes | paths: Str {
  two        | "A B"
  long       | "CA B"
  one        | "B"
}

type Step =
  | rename(Account, Word)
  | edit_link(Letter, name: Word, note: Word)
  | remove_link(Letter)
  | save_service(name: Word, note: Word, Routes)
  | replace_link(Letter, Letter)
  | remove_service
  | add_job(Word)
  | retitle_job(Word)
  | advance_job
  | report(Word)
  | clear
  | crash

type Steps = List<Step> where it.size <= 24

// What a line should say, apart from its deed and its time, which the proved rules cover.
data Line { person: Text, name: Text, was: PastService? = none }

fn Line.new(entry: Entry) -> Line {
  Line { person: entry.person, name: entry.name, was: entry.was }
}

fn line_by(client: TestClient, name: Str, was: PastService? = none) -> Line {
  Line { person: client.send(Server.account.me()).name, name, was }
}

fn as_drawn(network: Network, service: Service) -> PastService {
  var paths = List<PastPath>()
  for path in service.paths {
    paths.push(PastPath { name: path.name, links: path.links.map(id => network.link_name(id)) })
  }

  PastService { name: service.name, note: service.note, paths }
}

// Takes the step, and returns the line that it should add. It may be refused, or change nothing.
fn take_step(team: Team, shown: Board, step: Step) -> Line? {
  Team { lead, ann, .. } = team
  network = shown.network
  match step {
    :rename(account, word) => {
      _ = lead.send(renaming(account.name, word.name))
      none
    }
    :edit_link(letter, name, note) => {
      id = team.id(letter.link)
      (was, now) = (try network.links.get(id), Link { name: name.name, note: note.name })
      _ = lead.send(Server.links.update(id, Edit.of(was, now)))
      if now != was { line_by(lead, now.name) } else { none }
    }
    :remove_link(letter) => {
      was = try network.links.get(team.id(letter.link))
      team.remove_link(letter.link)
      line_by(lead, was.name)
    }
    :save_service(name, note, routes) => {
      now = Service { ..team.service(name.name, routes.paths.words().list()), note: note.name }
      for id, was in network.services {
        _ = lead.send(Server.services.update(id, Edit.of(was, now)))
        return if now != was { line_by(lead, now.name, was: as_drawn(network, was)) } else { none }
      }

      _ = lead.send(Server.services.add(now))
      line_by(lead, now.name)
    }
    :replace_link(from, to) => {
      team.replace(from.link, to.link)
      was = network.services.values().first() else panic("it was accepted with no service")
      line_by(lead, was.name, was: as_drawn(network, was))
    }
    :remove_service => {
      for id, was in network.services {
        lead.send(Server.services.remove(id, Seen.of(was)))
        return line_by(lead, was.name, was: as_drawn(network, was))
      }

      none
    }
    :add_job(word) => {
      _ = ann.send(Server.jobs.add(Work { ..team.work("F"), title: word.name, notes: "notes" }))
      line_by(ann, word.name)
    }
    :retitle_job(word) => {
      job = (try shown.jobs.last()).job
      now = Work { ..job.work, title: word.name }
      _ = lead.send(Server.jobs.update(job.number, Edit.of(job.work, now)))
      if now != job.work { line_by(lead, now.title) } else { none }
    }
    :advance_job => {
      job = (try shown.jobs.first()).job
      if job.stage is :waiting { team.start(job.number) } else { team.finish(job.number) }
      line_by(ann, job.work.title)
    }
    :report(word) => {
      _ = ann.send(Server.faults.report(Fault { ..team.fault("E"), title: word.name }))
      line_by(ann, word.name)
    }
    :clear => {
      number = try network.faults.keys().first()
      lead.send(Server.faults.clear(number))
      line_by(lead, network.title_of(:fault(number)))
    }
    :crash => {
      restart()
      none
    }
  }
}

// Oldest first. No run is long enough to fill a page.
fn read_log(team: Team) -> List<Line> {
  page = team.bo.send(Server.history.log(none))
  expect page.next is none
  page.entries.reversed().map(entry => Line(entry))
}

// Each run has these around its own steps, so that even a short one has lines that could go wrong.
const opening: List<Step> = [
  :save_service(:red, :green, :long), :add_job(:red), :advance_job, :add_job(:red), :report(:blue),
]

const closing: List<Step> = [
  :rename(:ann, :red),
  :rename(:lead, :green),
  :retitle_job(:green),
  :clear,
  :save_service(:blue, :red, :long),
  :edit_link(:c, :blue, :green),
  :replace_link(:a, :c),
  :remove_service,
  :remove_link(:c),
]

test "each line of the log says how things were at the time, for ever" (steps: Steps)
    with scenarios {
  set_time_limit(5m)
  play(() => {
    team = Team()
    var written = read_log(team)
    for step in opening + steps + closing {
      line = take_step(team, team.bo.send(Server.board.current()), step) catch refusal {
        expect refusal.kind is :invalid
        none
      }

      if line is some(added) { written.push(added) }
      expect read_log(team) == written
    }
  })
}
