// What the scenes start from: a lead, two engineers, and links that are called A to F.
import calls { Seen }
import server/scenarios { TestClient }
import ../share/network { Fault, Link, Network, Path, Service, Work }
import ../share/samples { letters }
import ./board { Job }
import ./example
import ./faults
import ./jobs
import ./links
import ./services
import ./users { invited, signed_in }

pub data Team { lead: TestClient, ann: TestClient, bo: TestClient, link_ids: Map<Text, Text> }

pub fn Team.new() -> Team {
  lead = signed_in("lead")
  var link_ids = Map<Text, Text>()
  for name in letters("ABCDEF") { link_ids[name] = lead.send(Server.links.add(Link { name })) }
  Team { lead, ann: invited("ann").0, bo: invited("bo").0, link_ids }
}

// The example, with no job started. Each of its links has its name for an id.
pub fn quiet_night() -> Team {
  team = Team {
    lead: signed_in("lead"),
    ann: invited("ann").0,
    bo: invited("bo").0,
    link_ids: Map(),
  }

  team.lead.send(Server.example.load())
  team
}

// The example, with Ann running J-1 on LDS-YRK and J-3 on LDS-HUL.
pub fn busy_night() -> Team {
  team = quiet_night()
  team.start(1)
  team.start(3)
  team
}

// The ids of the links whose names are these letters.
pub fn Team.ids(self, names: Str) -> List<Text> {
  letters(names).map(name => @link_ids.get(name) else panic("there's no such link"))
}

// A service whose paths are called "via AB" and so on.
pub fn Team.service(self, name: Str, paths: [Str]) -> Service {
  numbered =
    List.filled_by(paths.size, id => Path { id, name: "via {paths[id]}", links: @ids(paths[id]) })
  Service { name, paths: numbered }
}

pub fn Team.add_service(self, name: Str, paths: [Str]) -> Text {
  @lead.send(Server.services.add(@service(name, paths)))
}

pub fn Team.network(self) -> Network { @lead.send(Server.board.current()).network }

// A saved service, with its id.
pub fn Team.find_service(self, name: Str) -> (Text, Service) {
  for id, service in @network().services {
    if service.name == name { return (id, service) }
  }

  panic("there's no such service")
}

// Each of a service's paths, as the names of its links.
pub fn Team.routes(self, name: Str) -> List<Text> {
  network = @network()
  @find_service(name).1.paths.map(path => path.links.map(id => network.link_name(id)).join(" "))
}

// The services that use a link, as a lead who is about to replace it sees them now.
pub fn Team.users_of(self, link_id: Text) -> Seen<Set<Text>> {
  Seen.of(@network().services_using(link_id))
}

// The lead replaces one link with another, each by its id.
pub fn Team.replace(self, old_link: Text, new_link: Text) {
  @lead.send(Server.services.replace_link(old_link, new_link, @users_of(old_link)))
}

pub fn Team.add_link(self, name: Str) -> Text { @lead.send(Server.links.add(Link { name })) }

// The names of the links that are down, as one word.
pub fn Team.down(self) -> Text {
  down = @network().down_links()
  @link_ids.keys().filter(name => down.has(@ids(name)[0])).join("")
}

// A job's title is "Work on AB" and so on.
pub fn Team.work(self, names: Str) -> Work { Work { title: "Work on {names}", links: @ids(names) } }

// Ann adds a job, and this returns its number.
pub fn Team.add_job(self, names: Str) -> Int { @ann.send(Server.jobs.add(@work(names))) }

// A waiting or running job, as the board has it now.
pub fn Team.seen(self, number: Int) -> Seen<Job> {
  open = @lead.send(Server.board.current()).jobs
  Seen.of((open.first_where(it => it.job.number == number) else panic("it isn't open")).job)
}

pub fn Team.start(self, number: Int) { @ann.send(Server.jobs.start(@seen(number))) }

pub fn Team.finish(self, number: Int) { @ann.send(Server.jobs.finish(@seen(number))) }

// A fault's title is "Break in AB" and so on.
pub fn Team.fault(self, names: Str) -> Fault {
  Fault { title: "Break in {names}", links: @ids(names) }
}

// Bo reports a fault, and this returns its number.
pub fn Team.report(self, names: Str) -> Int { @bo.send(Server.faults.report(@fault(names))) }

pub fn Team.clear(self, number: Int) { @bo.send(Server.faults.clear(number)) }
