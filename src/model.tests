// The real server against a plain model of NOTES.md, which shares none of its code. After each
// generated step, they have to agree on whether it was allowed, and on what the board has.
import calls { Edit, Seen }
import server/scenarios { TestClient }
import ../share/samples { letters }
import ./board
import ./history
import ./jobs
import ./main { play, restart }
import ./services
import ./state { Stage }
import ./team { Team }

// Three links are few enough that jobs and paths keep meeting.
table Links | names: Str {
  a         | "A"
  b         | "B"
  c         | "C"
  ab        | "AB"
  ba        | "BA"
  bc        | "BC"
}

table Routes | paths: Str {
  two        | "A B"
  three      | "A B C"
  long       | "AB C"
  shared     | "AB BC"
  nested     | "AB B"
  one        | "C"
}

table Letter | link: Str {
  a          | "A"
  b          | "B"
  c          | "C"
  d          | "D"
}

type Person = ann | bo | lead
type Verb = start | finish | take_over | cancel | update(Links)
type Pick = Int where 0 <= it <= 5

type Step =
  | add(Person, Links)
  | act(Person, Verb, Pick)
  | report(Links)
  | clear(Pick)
  | edit_paths(Routes)
  | replace(Letter, Letter)
  | remove_c
  | crash

type Steps = List<Step> where it.size <= 24

data ModelJob { links: Text, stage: Stage, engineer: Person }

data ModelFault { links: Text, is_open: Bool = true }

data Model {
  paths: Text,
  jobs: List<ModelJob> = [],
  faults: List<ModelFault> = [],
  has_c: Bool = true,
}

fn Model.is_faulty(self, link: Str) -> Bool {
  @faults.any(fault => fault.is_open and fault.links.contains(link))
}

fn Model.down(self) -> Text {
  letters("ABC")
    .filter(
      link => @is_faulty(link)
        or @jobs.any(job => job.stage is :running and job.links.contains(link))
    )
    .join("")
}

fn has_a_path(paths: Str, down: Str) -> Bool {
  paths.words().list().any(path => letters(path).all(link => not down.contains(link)))
}

fn is_same_set(a: Str, b: Str) -> Bool { letters(a).sorted() == letters(b).sorted() }

fn has_false_spare(paths: Str) -> Bool {
  routes = paths.words().list()
  routes.any(path => routes.count(other => letters(other).all(link => path.contains(link))) > 1)
}

fn Model.is_up(self) -> Bool { has_a_path(@paths, @down()) }

fn Model.blocks(self, links: Str) -> Bool {
  not has_a_path(@paths, @down() + links)
    and letters(links).any(link => @paths.contains(link) and not @is_faulty(link))
}

fn Model.lists(self, names: Str) -> Bool { @has_c or not names.contains("C") }

// Returns whether the step is allowed, and takes it if so.
fn Model.follow(edit self, step: Step) -> Bool {
  match step {
    :add(person, chosen) => {
      if not @lists(chosen.names) { return false }
      @jobs.push(ModelJob { links: chosen.names, stage: :waiting, engineer: person })
    }
    :act(person, verb, pick) => {
      at = pick % @jobs.size
      @jobs[at] = @job_after(person, verb, @jobs[at]) else return false
    }
    :report(chosen) => {
      if not @lists(chosen.names) { return false }
      @faults.push(ModelFault { links: chosen.names })
    }
    :clear(pick) => {
      at = pick % (@faults.size + 1)
      if at == @faults.size or not @faults[at].is_open { return false }
      @faults[at].is_open = false
    }
    :edit_paths(routes) => {
      if not @lists(routes.paths) { return false }
      if @is_up() and not has_a_path(routes.paths, @down()) { return false }
      if has_false_spare(routes.paths) { return false }
      @paths = routes.paths
    }
    :replace(from, to) => {
      if from == to or not @lists(to.link) or not @paths.contains(from.link) { return false }
      moved = @paths.words()
        .list()
        .map(path => path.replace(from.link, if path.contains(to.link) { "" } else { to.link }))
        .join(" ")
      if has_false_spare(moved) or (@is_up() and not has_a_path(moved, @down())) { return false }
      @paths = moved
    }
    :remove_c => {
      is_needed = @jobs.any(job => job.stage is :waiting | :running and job.links.contains("C"))
      if is_needed or @is_faulty("C") or @paths.contains("C") or not @has_c { return false }
      @has_c = false
    }
    :crash => {}
  }

  true
}

fn Model.job_after(self, person: Person, verb: Verb, job: ModelJob) -> ModelJob? {
  is_in_charge = person == job.engineer or person is :lead
  match (verb, job.stage) {
    (:start, :waiting) if not @blocks(job.links) => ModelJob {
      ..job,
      stage: :running,
      engineer: person,
    }
    (:finish, :running) if is_in_charge => ModelJob { ..job, stage: :finished }
    (:take_over, :running) if person != job.engineer => ModelJob { ..job, engineer: person }
    (:cancel, :waiting) if is_in_charge => ModelJob { ..job, stage: :canceled }
    (:update(chosen), :waiting) if is_in_charge and @lists(chosen.names) => ModelJob {
      ..job,
      links: if is_same_set(chosen.names, job.links) { job.links } else { chosen.names },
    }
    else => none
  }
}

fn client_of(team: Team, person: Person) -> TestClient {
  [team.ann, team.bo, team.lead][Int(person)]
}

// Sends the step to the server, from a screen that shows what the model has.
fn send(team: Team, bank_id: Str, model: Model, step: Step) {
  match step {
    :add(person, chosen) =>
      _ = client_of(team, person).send(Server.jobs.add(team.work(chosen.names)))
    :act(person, verb, pick) => {
      client = client_of(team, person)
      job = client.send(Server.history.job(pick % model.jobs.size + 1)).listed.job
      match verb {
        :start => client.send(Server.jobs.start(Seen.of(job)))
        :finish => client.send(Server.jobs.finish(Seen.of(job)))
        :take_over => client.send(Server.jobs.take_over(Seen.of(job)))
        :cancel => client.send(Server.jobs.cancel(Seen.of(job)))
        :update(chosen) => _ =
          client.send(Server.jobs.update(job.number, Edit.of(job.work, team.work(chosen.names))))
      }
    }
    :report(chosen) => {
      number = team.report(chosen.names)
      expect number == model.faults.size + 1
    }
    :clear(pick) => team.clear(pick % (model.faults.size + 1) + 1)
    :edit_paths(routes) => {
      was = team.find_service("Bank").1
      now = team.service("Bank", routes.paths.words().list())
      _ = team.lead.send(Server.services.update(bank_id, Edit.of(was, now)))
    }
    :replace(from, to) => team.replace(from.link, to.link)
    :remove_c => team.remove_link("C")
    :crash => restart()
  }
}

fn is_accepted(team: Team, bank_id: Str, model: Model, step: Step) -> Bool {
  send(team, bank_id, model, step) catch refusal {
    expect refusal.kind is :invalid | :forbidden | :not_found
    return false
  }

  true
}

fn compare_boards(team: Team, model: Model) {
  var open = List<Text>()
  for i, job in model.jobs {
    if job.stage is :waiting | :running {
      open.push("{i + 1} {job.links} {job.stage.name} {job.engineer.name}")
    }
  }

  current = team.bo.send(Server.board.current())
  shown = current.jobs.map(it => {
    names = it.job.work.links.map(id => current.network.link_name(id)).join("")
    "{it.job.number} {names} {it.job.stage.name} {it.engineer.lower_ascii()}"
  })

  expect shown == open
  expect team.routes("Bank").map(path => path.replace(" ", "")).join(" ") == model.paths
  expect team.down() == letters(model.down())
  expect (current.network.outages().size == 0) == model.is_up()
  for i, fault in model.faults { expect current.network.faults.has(i + 1) == fault.is_open }
  expect current.network.links.has(team.id("C")) == model.has_c
}

// Each run begins with these, so that even a short one has jobs that get in each other's way.
// The outage takes the service down.
const opening: List<Step> = [:add(:ann, :a), :add(:bo, :b), :add(:ann, :ab), :act(:bo, :start, 0)]
const outage: List<Step> = [:report(:b)]

test "the server agrees with a plain model" (steps: Steps, has_outage: Bool) with scenarios {
  set_time_limit(5m)
  play(() => {
    team = Team()
    bank_id = team.add_service("Bank", ["A", "B"])
    var model = Model { paths: "A B" }
    for step in opening + (if has_outage { outage } else { [] }) + steps {
      was_up = model.is_up()
      accepted = is_accepted(team, bank_id, model, step)
      expect accepted == model.follow(step)
      compare_boards(team, model)
      if was_up and step is not :report(_) { expect team.network().outages().size == 0 }
    }
  })
}
