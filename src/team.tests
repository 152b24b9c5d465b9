// What the scenes start from: a lead, two engineers, and links that are called A to F.
import server/scenarios { TestClient }
import ../share/network { letters, Link, Network, Path, Service }
import ./account { signed_in }
import ./links
import ./people { invited }
import ./services

pub data Team { lead: TestClient, ann: TestClient, bo: TestClient, link_ids: Map<Text, Text> }

pub fn Team.new() -> Team {
  lead = signed_in("lead")
  var link_ids = Map<Text, Text>()
  for name in letters("ABCDEF") { link_ids[name] = lead.send(Server.links.add(Link { name })) }
  Team { lead, ann: invited("ann").0, bo: invited("bo").0, link_ids }
}

// The ids of the links whose names are these letters.
pub fn Team.ids(self, names: Str) -> List<Text> {
  letters(names).map(name => @link_ids.get(name) else panic("there's no such link"))
}

// A service whose paths are called "via AB" and so on.
pub fn Team.service(self, name: Str, paths: [Str]) -> Service {
  numbered =
    List.filled_by(paths.size, id => Path { id, name: "via {paths[id]}", links: @ids(paths[id]) })
  Service { name, paths: numbered }
}

pub fn Team.add_service(self, name: Str, paths: [Str]) -> Text {
  @lead.send(Server.services.add(@service(name, paths)))
}

pub fn Team.network(self) -> Network { @ann.send(Server.links.list()) }
