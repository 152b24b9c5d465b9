// What the scenes start from, and helpers that call the server as its people. They take a link by
// its name, and work alike on either network.
import calls { Edit, ExportCall, Seen }
import server/scenarios { TestClient }
import ../share/network { Fault, Link, Network, Path, Service, Work }
import ../share/samples { letters }
import ./board { Job }
import ./example
import ./faults
import ./history
import ./jobs
import ./links
import ./services
import ./users { invited, signed_in }

// A lead and two engineers. `first_links` has the id of each link that they began with, by its
// name.
pub data Team { lead: TestClient, ann: TestClient, bo: TestClient, first_links: Map<Text, Text> }

// A network of links that are called A to F, and nothing else.
pub fn Team.new() -> Team {
  lead = signed_in("lead")
  for name in letters("ABCDEF") { _ = lead.send(Server.links.add(Link { name })) }
  Team.around(lead)
}

// The example, with no job started. Each of its links has its name for an id.
pub fn quiet_night() -> Team {
  lead = signed_in("lead")
  lead.send(Server.example.load())
  Team.around(lead)
}

// The example, with Ann running J-1 on LDS-YRK and J-3 on LDS-HUL.
pub fn busy_night() -> Team {
  team = quiet_night()
  team.start(1)
  team.start(3)
  team
}

fn Team.around(lead: TestClient) -> Team {
  first_links = ids_by_name(lead.send(Server.board.current()).network)
  Team { lead, ann: invited("ann").0, bo: invited("bo").0, first_links }
}

fn ids_by_name(network: Network) -> Map<Text, Text> {
  Map.of(network.links.keys(), id => (network.link_name(id), copy id))
}

// A link that the team began with answers to its first name, even once it's renamed or removed.
pub fn Team.id(self, name: Str) -> Text {
  if @first_links.get(name) is some(id) { return id }
  ids_by_name(@network()).get(name) else panic("there's no such link")
}

// `names` is a list, as in "LDS-MAN, LDS-SHF". Those from A to F are run together, as in "AB".
pub fn Team.ids(self, names: Str) -> List<Text> {
  if names.bytes.all(letter => letter is 'A'..='F') { return letters(names).map(name => @id(name)) }
  names.split_text(", ").list().map(name => @id(name))
}

// A service whose paths are called "via AB" and so on.
pub fn Team.service(self, name: Str, paths: [Str]) -> Service {
  numbered =
    List.filled_by(paths.size, id => Path { id, name: "via {paths[id]}", links: @ids(paths[id]) })
  Service { name, paths: numbered }
}

pub fn Team.add_service(self, name: Str, paths: [Str]) -> Text {
  @lead.send(Server.services.add(@service(name, paths)))
}

pub fn Team.network(self) -> Network { @lead.send(Server.board.current()).network }

// A saved service, with its id.
pub fn Team.find_service(self, name: Str) -> (Text, Service) {
  for id, service in @network().services {
    if service.name == name { return (id, service) }
  }

  panic("there's no such service")
}

// Each of a service's paths, as the names of its links.
pub fn Team.routes(self, name: Str) -> List<Text> {
  network = @network()
  @find_service(name).1.paths.map(path => path.links.map(id => network.link_name(id)).join(" "))
}

// Asks to replace a link in the services that use it now.
pub fn Team.replacing(self, old_name: Str, new_name: Str) -> ExportCall<()> {
  seen = Seen.of(@network().services_using(@id(old_name)))
  Server.services.replace_link(@id(old_name), @id(new_name), seen)
}

pub fn Team.replace(self, old_name: Str, new_name: Str) {
  @lead.send(@replacing(old_name, new_name))
}

pub fn Team.add_link(self, name: Str) -> Text { @lead.send(Server.links.add(Link { name })) }

pub fn Team.rename_link(self, name: Str, new_name: Str) {
  id = @id(name)
  was = @network().links.get(id) else panic("it has been removed")
  _ = @lead.send(Server.links.update(id, Edit.of(was, Link { ..was, name: new_name })))
}

// If the link has gone already, this still asks, so that it's the server that refuses.
pub fn Team.remove_link(self, name: Str) {
  id = @id(name)
  @lead.send(Server.links.remove(id, Seen.of(@network().links.get(id) else Link { name })))
}

// The names of the links that are down, in order.
pub fn Team.down(self) -> List<Text> {
  network = @network()
  var names = List<Text>()
  for id in network.down_links() { names.push(network.link_name(id)) }
  names.sorted()
}

// A job's title is "Work on AB" and so on.
pub fn Team.work(self, names: Str) -> Work { Work { title: "Work on {names}", links: @ids(names) } }

// Ann adds a job, and this returns its number.
pub fn Team.add_job(self, names: Str) -> Int { @ann.send(Server.jobs.add(@work(names))) }

// A waiting or running job, as this person's board has it now.
pub fn seen_by(client: TestClient, number: Int) -> Seen<Job> {
  open = client.send(Server.board.current()).jobs
  Seen.of((open.first_where(it => it.job.number == number) else panic("it isn't open")).job)
}

pub fn Team.seen(self, number: Int) -> Seen<Job> { seen_by(@lead, number) }

pub fn Team.start(self, number: Int) { @ann.send(Server.jobs.start(@seen(number))) }

pub fn Team.finish(self, number: Int) { @ann.send(Server.jobs.finish(@seen(number))) }

// A fault's title is "Break in AB" and so on, unless it's given one.
pub fn Team.fault(self, names: Str, title: Str? = none) -> Fault {
  Fault { title: title else "Break in {names}", links: @ids(names) }
}

// Bo reports a fault, and this returns its number.
pub fn Team.report(self, names: Str, title: Str? = none) -> Int {
  @bo.send(Server.faults.report(@fault(names, title: title)))
}

pub fn Team.clear(self, number: Int) { @bo.send(Server.faults.clear(number)) }

// Where the log had got to at some moment.
pub type LogMark { newest_id: Text }

pub fn Team.log_mark(self) -> LogMark {
  LogMark { newest_id: @bo.send(Server.history.log(none)).entries[0].id }
}

// Every line since the mark. They're sorted, since a replacement logs its services in any order.
pub fn Team.lines_since(self, mark: LogMark) -> List<Text> {
  entries = @bo.send(Server.history.log(none)).entries
  count = entries.find_where(entry => entry.id == mark.newest_id) else panic("that's over a page")
  entries[..count].map(entry => "{entry.person} {entry.deed.name} {entry.name}").sorted()
}
