// What each screen says once faults have links and services down.
import calls { Seen }
import test_tabs { css }
import server/scenarios { wait }
import ../share/network { Path, Service }
import ./main { play }
import ./screens { lanes, only_repairs, outages, pick, press, refusal_for }
import ./services
import ./team { quiet_night, Team }

with scenarios, test_tabs

test "a service that a job and a fault have down comes first, and blocks work on its other links" {
  play(() => {
    team = quiet_night()
    team.start(1)
    tab = team.ann.open_tab("/")
    expect tab.count(css("#outages, .brings-back")) == 0
    _ = team.report("PRE-CAR", title: "Cut")
    wait(3s)
    expect tab.is_visible("4 of 5 services up · 2 of 14 links down")
    expect tab.texts(css("main h2")).first() == "1 service is down"
    expect outages(tab) == ["Rail signaling", "East is down for J-1", "West is down for F-1"]
    expect tab.texts(css("#outages .badge")) == ["Down"]
    expect tab.texts(css("#job-1 .brings-back")) == ["Finishing it brings back Rail signaling."]
    expect tab.texts(css("#fault-1 .brings-back")) == ["Clearing it brings back Rail signaling."]
    expect lanes(tab) == ["J-1", "J-2 J-3 J-4 J-5", "J-6 J-7"]

    down = "Rail signaling is already down."
    for_the_fault: List<Text> = [down, only_repairs, "“West” is down for F-1 Cut."]
    expect tab.texts(css("#job-6 .verdict p")) == for_the_fault
    expect refusal_for(team, "LDS-YRK") == for_the_fault
    expect refusal_for(team, "MAN-PRE")
      == [down, only_repairs, "“East” is down for J-1 Repair splice at Tadcaster."]

    press(tab, "Finish", "J-1")
    expect outages(tab) == [] and tab.texts(css(".alert a")) == ["Rail signaling"]
    expect tab.texts(css("#running .nothing")) == ["No job is running."]
  })
}

test "a repair that's finished before its fault is cleared leaves the service down" {
  play(() => {
    team = quiet_night()
    _ = team.report("YRK-SCA")
    team.start(7)
    tab = team.ann.open_tab("/")
    expect outages(tab) == ["Harbor radio", "Spur is down for J-7 and F-1"]
    tab.click("Finish J-7")
    expect tab.is_visible("Only finish once the work is done. YRK-SCA will stay down for F-1.")
    tab.click("Finish job")
    expect outages(tab) == ["Harbor radio", "Spur is down for F-1"]
  })
}

test "a card names every service that would come back, however many there are" {
  play(() => {
    team = Team()
    for name in ["Zoo", "Bank", "Clinic", "Depot", "Farm", "Mill"] {
      _ = team.add_service(name, ["A", "B"])
    }

    team.start(team.add_job("A"))
    _ = team.report("B")
    tab = team.ann.open_tab("/")
    expect tab.is_visible("6 services are down") and tab.count(css("#outages .service")) == 6
    expect tab.texts(css("#job-1 .brings-back b")) == ["Bank, Clinic, Depot, Farm, Mill and Zoo"]
  })
}

// The example, with F-1 on YRK-SCA and this many services whose only path that is.
fn cut_spur(down: Int) -> Team {
  team = quiet_night()
  paths = [Path { id: 1, name: "Spur", links: ["YRK-SCA"] }]
  for n in 1..down {
    _ = team.lead.send(Server.services.add(Service { name: "Site {n.zero_pad(2)}", paths }))
  }

  _ = team.report("YRK-SCA")
  team
}

test "of 31 services that are down, three are shown and the rest are folded" {
  play(() => {
    team = cut_spur(31)
    tab = team.ann.open_tab("/")
    expect tab.is_visible("31 services are down")
    expect tab.texts(css("#outages h3")) == ["Harbor radio", "Site 01", "Site 02"]

    tab.click("And 28 more services")
    expect tab.texts(css("#outages h3"))[3..]
      == List.filled_by(28, i => "Site {(i + 3).zero_pad(2)}")
    expect tab.texts(css("#outages .rung p")) == List.filled(31, Text("Spur is down for F-1"))

    // It stays open as the board changes.
    _ = team.report("MAN-LIV, PRE-LIV")
    wait(3s)
    expect tab.is_visible("And 29 more services") and tab.texts(css("#outages h3")).size == 32
  })
}

test "nothing is folded until a fourth service is down" {
  play(() => {
    team = cut_spur(3)
    tab = team.ann.open_tab("/")
    expect tab.texts(css("#outages h3")).size == 3 and tab.count(css("#outages summary")) == 0
    _ = team.report("MAN-LIV, PRE-LIV")
    wait(3s)
    expect tab.texts(css("#outages h3")).size == 3 and tab.is_visible("And 1 more service")
  })
}

test "the links, and a new job's forecast, count faults" {
  play(() => {
    team = Team()
    _ = (team.add_service("Bank", ["AB"]), team.add_service("Clinic", ["A", "B"]))
    _ = team.report("AC")
    team.start(team.add_job("C"))
    tab = team.ann.open_tab("/links")
    expect tab.texts(css("td .status"))
      == ["Down for F-1", "Up", "Down for J-1 and F-1", "Up", "Up", "Up"]

    tab.visit("/jobs/new")
    expect tab.texts(css(".choices label:has(.badge) .link-name")) == ["A", "C"]
    tab.click("A")
    expect tab.texts(css(".verdict")) == ["No service loses its last spare path."]
    expect tab.texts(css(".service .badge")) == ["Already down", "Would be on its last path"]
    tab.click("B")
    expect tab.texts(css(".verdict p:first-child"))
      == ["Bank is already down.", "Would cut off Clinic."]
    expect tab.texts(css(".service .badge")) == ["Already down", "Would be cut off"]
  })
}

test "a service's preview says whether it's down, and that a link with a fault can be worked on" {
  play(() => {
    team = Team()
    _ = (team.add_service("Bank", ["AB"]), team.add_service("Clinic", ["A", "C"]))
    _ = team.report("A")
    tab = team.lead.open_tab("/services")
    expect tab.texts(css(".service .badge")) == ["Down", "On its last path"]
    tab.click("Edit Bank")
    expect tab.texts(css(".service .badge")) == ["Down"]
    expect tab.texts(css("aside .alert")) == [
      "There's no way round B, so no job there could start.",
      "There's no way round A, so a job there can only start while it has an open fault.",
    ]

    tab.click("Add a path")
    pick(tab, 2, "D")
    tab.click("Save")
    expect tab.texts(css(".service .badge")) == ["On its last path", "On its last path"]
    tab.click("Edit Clinic")
    tab.click("Remove path 2")
    expect tab.texts(css(".service .badge")) == ["Would be cut off"]
  })
}

test "a service that's removed while it's down can be added back once a path is up" {
  play(() => {
    team = quiet_night()
    _ = team.report("YRK-SCA")
    (id, radio) = team.find_service("Harbor radio")
    team.lead.send(Server.services.remove(id, Seen.of(radio)))

    tab = team.lead.open_tab("/services/new")
    tab.type("Name", "Harbor radio")
    tab.click("Remove path 2")
    pick(tab, 1, "YRK-SCA")
    expect tab.texts(css(".service .badge")) == ["Would be cut off"]
    tab.click("Add service")
    expect tab.is_visible(
      "Every one of those paths is down, for F-1. Add another path, or wait for one to come back."
    )

    team.clear(1)
    wait(3s)
    expect tab.texts(css(".service .badge")) == ["Only one path"]
    tab.click("Add service")
    expect tab.address() == "/services" and team.routes("Harbor radio") == ["YRK-SCA"]
  })
}
