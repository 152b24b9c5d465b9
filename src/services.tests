import server/scenarios
import ../share/network { Link, Path, Paths }
import ../share/samples { letters }
import ./history
import ./main { play }
import ./team { quiet_night, Team }
import ./jobs
import ./links

with scenarios

test "a lead changes and removes a service, but not from a screen that's out of date" {
  play(() => {
    team = Team()
    id = team.add_service("Bank", ["AB", "C"])
    (first, second) = (team.service("Bank", ["AB", "C"]), team.service("Bank", ["AB", "D"]))
    _ = team.lead.send(Server.services.update(id, Edit.of(first, second)))

    stale = Edit.of(first, team.service("Bank", ["E"]))
    expect team.lead.send(Server.services.update(id, stale)) fails e
      and e.code == "changed_elsewhere"
    expect team.lead.send(Server.services.remove(id, Seen.of(first))) fails e
      and e.code == "changed_elsewhere"
    expect team.network().services.values() == [second]

    team.lead.send(Server.services.remove(id, Seen.of(second)))
    expect team.network().services.size == 0
  })
}

test "a service that's down can be edited, but no other is saved with no path up" {
  play(() => {
    team = quiet_night()
    _ = team.report("YRK-SCA")
    (id, radio) = team.find_service("Harbor radio")
    noted = Service { ..radio, note: "Crew is on its way" }
    expect team.lead.send(Server.services.update(id, Edit.of(radio, noted))) == noted

    message =
      "Every one of those paths is down, for F-1. Add another path, or wait for one to come back."
    expect team.lead.send(Server.services.add(Service { ..radio, name: "Lifeboat" })) fails e
      and e.message == message
    (mersey_id, mersey) = team.find_service("Mersey Studios")
    moving = Edit.of(mersey, Service { ..mersey, paths: radio.paths })
    expect team.lead.send(Server.services.update(mersey_id, moving)) fails e
      and e.message == message

    coast = Path { id: 2, name: "Coast", links: ["YRK-HUL"] }
    spared = Service { ..noted, paths: radio.paths + [coast] }
    _ = team.lead.send(Server.services.update(id, Edit.of(noted, spared)))
    expect team.find_service("Harbor radio").1.health(team.network().down_links()) == :last_path

    // Now that it's up, it can't be put back as it was.
    expect team.lead.send(Server.services.update(id, Edit.of(spared, noted))) fails e
      and e.message == message
  })
}

test "a service that jobs and faults would have down is refused, and the message names both" {
  play(() => {
    team = Team()
    team.start(team.add_job("A"))
    _ = (team.report("B"), team.report("C"))
    expect team.add_service("Bank", ["A", "B"]) fails e
      and e.message.starts_with("Every one of those paths is down, for J-1 and F-1.")
  })
}

test "a service's mistakes are explained" {
  play(() => {
    team = Team()
    _ = team.add_service("Bank", ["A"])
    expect team.add_service("BANK ", ["B"]) fails e
      and e.message == "There's already a service called Bank."
    expect team.add_service("Clinic", ["AB", "BA"]) fails e
      and e.message == "via AB has all the links of via BA, so it isn't a spare."
    expect team.add_service("Clinic", ["A", "A"]) fails e
      and e.message.starts_with("Two paths are called via A.")
    expect team.add_service("Clinic", ["AA"]) fails e
      and e.message == "The same link is listed twice."
  })
}

test "a service with several mistakes is told of its paths' names, then its spares, then its name" {
  play(() => {
    team = quiet_night()
    mark = team.log_mark()
    (name, links, message): (Text, Text, Text) = each(
      ("main", "LDS-MAN, MAN-PRE", "Two paths are called main. Give each its own name."),
      ("Spare", "LDS-MAN, MAN-PRE", "Spare has all the links of Main, so it isn't a spare."),
      ("Spare", "MAN-PRE", "There's already a service called Pennine Bank."),
    )

    first = Path { id: 1, name: "Main", links: ["LDS-MAN"] }
    second = Path { id: 2, name, links: team.ids(links) }
    service = Service { name: "pennine bank", paths: [first, second] }
    expect team.lead.send(Server.services.add(service)) fails e and e.message == message

    (id, radio) = team.find_service("Harbor radio")
    expect team.lead.send(Server.services.update(id, Edit.of(radio, service))) fails e
      and e.message == message
    expect team.lines_since(mark) == []
  })
}

test "a new order of a service's paths is an edit, and so is a new case of a link's name" {
  play(() => {
    team = quiet_night()
    mark = team.log_mark()
    (id, bank) = team.find_service("Pennine Bank")
    turned = Service { ..bank, paths: bank.paths.reversed() }
    expect team.lead.send(Server.services.update(id, Edit.of(bank, turned))) == turned
    expect team.find_service("Pennine Bank").1.paths.map(path => Text(path.name))
      == ["Via Sheffield", "Direct"]
    expect team.lines_since(mark) == ["Lead edited Pennine Bank"]

    team.rename_link("LDS-MAN", "lds-man")
    expect team.routes("Pennine Bank") == ["LDS-SHF SHF-MAN", "lds-man"]
    expect team.lines_since(mark) == ["Lead edited Pennine Bank", "Lead edited lds-man"]
  })
}

test "a path that has all the links of another is refused, whichever is listed first" {
  play(() => {
    lead = quiet_night().lead
    direct = Path { id: 1, name: "Direct", links: ["LDS-MAN"] }
    long_way = Path { id: 2, name: "Long way", links: ["MAN-PRE", "LDS-MAN"] }
    via_york = Path { id: 3, name: "Via York", links: ["LDS-YRK"] }
    paths: Paths = each([direct, long_way, via_york], [long_way, direct, via_york])
    nested = Service { name: "Clinic", paths }
    message = "Long way has all the links of Direct, so it isn't a spare."
    logged = lead.send(Server.history.log(none))
    expect lead.send(Server.services.add(nested)) fails e and e.message == message
    expect lead.send(Server.history.log(none)) == logged

    longer = Path { ..direct, links: ["LDS-MAN", "MAN-LIV"] }
    sharing = Service { name: "Clinic", paths: [longer, long_way, via_york] }
    id = lead.send(Server.services.add(sharing))
    expect lead.send(Server.services.update(id, Edit.of(sharing, nested))) fails e
      and e.message == message
  })
}

// Each bit is one of the links A to D, which are few enough that paths often hold one another.
type LinkBits = Int where 1 <= it <= 15
type Routes = List<LinkBits> where 1 <= it.size <= 5

fn spell(bits: Int) -> Text {
  letters("ABCD").filter(it => ((bits >> (it[0] - 'A')) & 1) == 1).join("")
}

test "a service is saved just when each of its paths could be the only one that's up" (
  routes: Routes,
) {
  set_time_limit(5m)
  play(() => {
    team = Team()
    var needed = Set<Int>()
    for down in 0..16 {
      if routes.count(bits => (bits & down) == 0) != 1 { continue }
      needed.add(routes.find_where(bits => (bits & down) == 0) else panic("it was counted"))
    }

    paths = List.filled_by(routes.size, id => Path {
      id,
      name: "P{id}",
      links: team.ids(spell(routes[id])),
    })

    drawn = Service { name: "Clinic", paths }
    (id, bank) = (team.add_service("Bank", ["E"]), team.service("Bank", ["E"]))
    added = team.lead.post_call(Server.services.add(drawn))
    edited =
      team.lead.post_call(Server.services.update(id, Edit.of(bank, Service { ..bank, paths })))
    status = if needed.size == routes.size { 200 } else { 400 }
    expect (added.status(), edited.status()) == (status, status)
  })
}

// The page can't send these, so they're written by hand. Each is also sent filled in, to show that
// nothing else is wrong with it.
test "a service needs a path, and a path or a job needs a link" {
  play(() => {
    team = Team()
    link = `"` + team.id("A") + `"`
    path = `{"id":1,"name":"East","links":[LIST]}`
    service = `{"service":{"name":"Bank","paths":[LIST]}}`
    (route, body, filling): (Text, Text, Text) = each(
      ("/_calls/services/add", service, path.replace("LIST", link)),
      ("/_calls/services/add", service.replace("LIST", path), link),
      ("/_calls/jobs/add", `{"work":{"title":"Splice","links":[LIST]}}`, link),
    )

    expect team.lead.post(route, body.replace("LIST", "")).status() == 400
    expect team.lead.post(route, body.replace("LIST", filling)).status() == 200
  })
}

test "a link or a service can't be renamed to another's name" {
  play(() => {
    team = Team()
    (_, id) = (team.add_service("Bank", ["A"]), team.add_service("Clinic", ["B"]))
    change = Edit.of(team.service("Clinic", ["B"]), team.service("bank", ["B"]))
    expect team.lead.send(Server.services.update(id, change)) fails e
      and e.message == "There's already a service called Bank."

    renaming = Server.links.update(team.id("B"), Edit.of(Link { name: "B" }, Link { name: "a" }))
    expect team.lead.send(renaming) fails e and e.message == "There's already a link called A."
  })
}

test "a link can't be removed while a service uses it, or used once it's removed" {
  play(() => {
    team = Team()
    _ = team.add_service("Bank", ["B", "CA"])
    expect team.remove_link("A") fails e
      and e.message == "A can't be removed while it's used by Bank."

    team.remove_link("F")
    expect team.add_service("Clinic", ["F"]) fails e
      and e.message.starts_with("One of those links has been removed.")
    editing = Server.jobs.update(team.add_job("B"), Edit.of(team.work("B"), team.work("F")))
    expect team.ann.send(editing) fails e
      and e.message.starts_with("One of those links has been removed.")
    _ = team.lead.send(Server.links.add(Link { name: "F" }))
  })
}

test "an engineer can't change links or services" {
  play(() => {
    team = Team()
    (id, bank) = (team.add_service("Bank", ["A"]), team.service("Bank", ["A"]))
    (link_id, link) = (team.id("F"), Link { name: "F" })
    expect team.ann.send(Server.services.add(team.service("Clinic", ["B"]))) fails e
      and e.kind is :forbidden
    expect team.ann.send(Server.services.update(id, Edit.of(bank, bank))) fails e
      and e.kind is :forbidden
    expect team.ann.send(Server.services.remove(id, Seen.of(bank))) fails e and e.kind is :forbidden
    expect team.ann.send(Server.links.update(link_id, Edit.of(link, link))) fails e
      and e.kind is :forbidden
    expect team.ann.send(Server.links.remove(link_id, Seen.of(link))) fails e
      and e.kind is :forbidden
  })
}
