import calls { Edit }
import test_tabs { BrowserTab, css }
import server/scenarios { wait }
import ../share/network { Link, Path, Service }
import ./main { play, restart }
import ./screens { lanes, outages, press }
import ./services
import ./team { quiet_night, Team }
import ./users { invited }

with scenarios, test_tabs

fn add_link(tab: BrowserTab, name: Str) {
  tab.type("Name", name)
  tab.click("Add link")
}

// Goes as far as the confirmation.
fn ask(tab: BrowserTab, old_link: Str, new_link: Str) {
  tab.click("Replace {old_link}")
  tab.type("Link to take its place", new_link)
  tab.click(css("[role=option]", text: new_link))
  tab.click("Continue")
}

fn changing(tab: BrowserTab) -> List<Text> { tab.texts(css(".changing li")) }

fn marked(service: Str, link: Str) -> Text { "{service} There would be no way round {link}." }

fn down_warning(tab: BrowserTab) -> List<Text> { tab.texts(css("dialog .alert")) }

test "a lead moves a link's services to a new one, and its jobs stay behind" {
  play(() => {
    team = quiet_night()
    lead = team.lead.open_tab("/links")
    add_link(lead, "NEW")
    mark = team.log_mark()
    ask(lead, "LDS-YRK", "NEW")
    expect lead.is_visible("Replace LDS-YRK with NEW?")
    expect changing(lead) == ["Ambulance dispatch", "Rail signaling"]
      and team.lines_since(mark) == []
    lead.click("Replace link")
    expect lead.is_visible("NEW has replaced LDS-YRK.") and lead.count(css("dialog")) == 0

    ann = team.ann.open_tab("/")
    press(ann, "Start", "J-1")
    if each(false, true) {
      restart()
      ann.reload()
    }

    expect lanes(ann) == ["J-1", "J-2 J-3 J-4 J-5 J-6", "J-7"]
    expect ann.texts(css(":is(#job-1, #job-6) .link-name")) == ["LDS-YRK", "LDS-YRK", "YRK-NCL"]
    expect team.routes("Rail signaling") == ["NEW YRK-NCL", "LDS-MAN MAN-PRE PRE-CAR CAR-NCL"]
    expect team.routes("Ambulance dispatch") == ["LDS-HUL", "NEW YRK-HUL", "LDS-SHF SHF-HUL"]
    ann.visit("/services")
    expect ann.count(css(".rung.is-up")) == 10 and ann.count(css(".rung")) == 10

    expect team.lines_since(mark) == [
      "Lead edited Ambulance dispatch",
      "Lead edited Rail signaling",
      "ann started Repair splice at Tadcaster",
    ]
    ann.visit("/log")
    expect ann.count(css(".deed-edited")) == 2
    for name in ["Ambulance dispatch", "Rail signaling"] { ann.click("{name} as it was before") }
    shown = ann.texts(css("dd .link-name"))
    expect shown.count(link => link == "LDS-YRK") == 2 and not shown.has("NEW")
  })
}

test "a temporary link brings a service back on every open board, and the fault stays open" {
  play(() => {
    team = quiet_night()
    _ = team.report("YRK-SCA", title: "Cut")
    (lead, cy) = (team.lead.open_tab("/links"), invited("cy", :observer).0.open_tab("/"))
    expect cy.texts(css("#fault-1 .brings-back")) == ["Clearing it brings back Harbor radio."]
    add_link(lead, "TEMP")
    ask(lead, "YRK-SCA", "TEMP")
    lead.click("Replace link")
    wait(3s)
    expect cy.is_visible("5 of 5 services up · 1 of 15 links down") and outages(cy) == []
    expect cy.texts(css("#faults :is(h3, .link-name, .brings-back)")) == ["F-1 Cut", "YRK-SCA"]
  })
}

test "only a lead is offered Replace, and only another listed link to pick" {
  play(() => {
    team = quiet_night()
    for client in [team.ann, invited("cy", :observer).0] {
      expect not client.open_tab("/links").screen().contains("Replace")
    }

    _ = (team.add_link("X"), team.add_link("Y"))
    team.remove_link("Y")
    tab = team.lead.open_tab("/links")
    tab.click("Replace X")
    expect tab.is_visible("No service uses X, so there's nothing to change.")
    expect tab.is_disabled("Continue")
    tab.click("Cancel")

    tab.click("Replace LDS-YRK")
    tab.type("Link to take its place", each("LDS-YRK", "Y"))
    tab.click("Continue")
    expect tab.is_visible("Choose another link from the list.") and changing(tab) == []
  })
}

test "a lead is asked to look again if a service has begun to use the link, shown yet or not" {
  play(() => {
    team = quiet_night()
    tab = team.lead.open_tab("/links")
    add_link(tab, "X")
    ask(tab, "MAN-LIV", "X")
    expect changing(tab) == ["Mersey Studios"]

    is_shown = each(true, false)
    if not is_shown { tab.set_network(:offline) }
    docks = Service { name: "Docks", paths: [Path { id: 1, name: "Quay", links: ["MAN-LIV"] }] }
    _ = team.lead.send(Server.services.add(docks))
    mark = team.log_mark()
    if is_shown { wait(3s) }
    expect changing(tab).has("Docks") == is_shown
    tab.click("Replace link")
    tab.set_network(:ok)
    wait(10s)
    expect tab.is_visible(
      "A service has begun or ceased to use MAN-LIV, so nothing was changed. Look at the list again."
    )
    expect team.lines_since(mark) == [] and changing(tab) == ["Docks", "Mersey Studios"]

    tab.click("Replace link")
    expect team.routes("Docks") == ["X"] and team.routes("Mersey Studios")[0] == "X"
    expect team.lines_since(mark) == ["Lead edited Docks", "Lead edited Mersey Studios"]
  })
}

test "a refusal is shown in the confirmation, and canceling changes nothing" {
  play(() => {
    team = quiet_night()
    team.start(1)
    tab = team.lead.open_tab("/links")
    ask(tab, "YRK-SCA", "LDS-YRK")
    tab.click("Replace link")
    expect tab.is_visible("LDS-YRK is down for J-1, so this would cut off Harbor radio.")
    tab.click("Cancel")
    ask(tab, "YRK-SCA", "YRK-HUL")
    tab.click("Cancel")
    expect team.routes("Harbor radio") == ["YRK-SCA"] and tab.count(css("dialog")) == 0
  })
}

test "a refusal names the first four services that would be cut off, and counts the rest" {
  play(() => {
    team = quiet_night()
    for n in 1..=5 { _ = team.add_service("Site {n}", ["YRK-SCA"]) }
    team.start(1)
    mark = team.log_mark()
    tab = team.lead.open_tab("/links")
    ask(tab, "YRK-SCA", "LDS-YRK")
    tab.click("Replace link")
    expect tab.is_visible(
      "LDS-YRK is down for J-1, so this would cut off Harbor radio, Site 1, Site 2, Site 3 and 2 more."
    )
    expect team.lines_since(mark) == []
  })
}

test "a replacement whose reply is lost is made once, and the lead is told that it was" {
  play(() => {
    team = quiet_night()
    mark = team.log_mark()
    tab = team.lead.open_tab("/links")
    ask(tab, "YRK-SCA", "YRK-HUL")
    tab.set_network(:lost_reply(1))
    tab.click("Replace link")
    expect scenarios.becomes_true(30s, () => tab.is_visible("YRK-HUL has replaced YRK-SCA."))
    expect team.lines_since(mark) == ["Lead edited Harbor radio"]
  })
}

test "a service that would have the new link on both of its paths is marked, and comes first" {
  play(() => {
    team = quiet_night()
    ferry = Service { name: "Ferry", paths: [Path { id: 1, name: "Quay", links: ["YRK-NCL"] }] }
    _ = team.lead.send(Server.services.add(ferry))
    tab = team.lead.open_tab("/links")
    ask(tab, "YRK-NCL", "CAR-NCL")
    expect changing(tab) == [marked("Rail signaling", "CAR-NCL"), "Ferry"]
    expect down_warning(tab) == []

    tab.click("Replace link")
    expect team.routes("Rail signaling") == ["LDS-YRK CAR-NCL", "LDS-MAN MAN-PRE PRE-CAR CAR-NCL"]
    expect team.routes("Ferry") == ["CAR-NCL"]
  })
}

test "a lead is told what has the new link down, and can go ahead" {
  play(() => {
    team = quiet_night()
    team.start(3)
    tab = team.lead.open_tab("/links")
    ask(tab, "MAN-LIV", "LDS-HUL")
    expect down_warning(tab) == ["LDS-HUL is down for J-3."] and changing(tab) == ["Mersey Studios"]

    _ = team.report("LDS-HUL")
    wait(3s)
    expect down_warning(tab) == ["LDS-HUL is down for J-3 and F-1."]
    tab.click("Replace link")
    tab.visit("/services?search=Mersey")
    expect tab.texts(css(".service .badge")) == ["On its last path"]
  })
}

// Every service of up to three paths, each of which has A, B, both or neither. Each path also has a
// link of its own, so that it stays a spare.
fn every_shape() -> List<List<Text>> {
  var shapes: List<List<Text>> = [], shorter: List<List<Text>> = [[]]
  for own in ["D", "E", "F"] {
    shorter = shorter.flat_map(paths => ["", "A", "B", "AB"].map(it => paths + ["{it}{own}"]))
    shapes.extend(shorter)
  }

  shapes
}

test "the services that are marked are just those that the replacement leaves with no way round" {
  set_time_limit(2m)
  play(() => {
    team = Team()
    for paths in every_shape() {
      _ = team.add_service(paths.join(" "), paths.map(it => it[..]))
    }

    tab = team.lead.open_tab("/links")
    ask(tab, "A", "B")
    (shown, before) = (changing(tab), team.network().services)
    tab.click("Replace link")

    var exposed = List<Text>(), others = List<Text>()
    for id, now in team.network().services {
      if before.get(id) == now { continue }
      is_exposed = now.paths.size > 1 and now.links_on_every_path().has(team.id("B"))
      if is_exposed { exposed.push(now.name) } else { others.push(now.name) }
    }

    expect exposed.size == 34 and others.size == 36
    expect shown == exposed.sorted().map(name => marked(name, "B")) + others.sorted()
  })
}

test "both warnings follow the network while the confirmation is open, and neither stops it" {
  play(() => {
    team = Team()
    _ = team.add_service("Alarm", ["AD", "E", "F"])
    bank_id = team.add_service("Bank", ["AD", "E"])
    tab = team.lead.open_tab("/links")
    ask(tab, "A", "B")
    (apart, shared) = (team.service("Bank", ["AD", "E"]), team.service("Bank", ["AD", "BE"]))
    for (was, now) in [(apart, shared), (shared, apart), (apart, shared)] {
      _ = team.lead.send(Server.services.update(bank_id, Edit.of(was, now)))
      wait(3s)
      expect changing(tab)
        == if now == shared { [marked("Bank", "B"), "Alarm"] } else { ["Alarm", "Bank"] }
    }

    // None of these has B down.
    team.start(team.add_job("C"))
    _ = team.add_job("B")
    _ = team.report("A")
    wait(3s)
    expect down_warning(tab) == []

    team.clear(1)
    team.start(2)
    team.start(team.add_job("BC"))
    _ = team.report("CB")
    wait(3s)
    expect down_warning(tab) == ["B is down for J-2, J-3 and F-2."]

    for number in [2, 3] { team.finish(number) }
    wait(3s)
    expect down_warning(tab) == ["B is down for F-2."]

    team.clear(2)
    wait(3s)
    expect down_warning(tab) == []
    tab.click("Replace link")
    expect team.routes("Bank") == ["B D", "B E"]
  })
}
