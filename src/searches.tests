// A search finds all that it should, however many services and jobs share a link.
import test_tabs { BrowserTab, css }
import server/scenarios { wait }
import ../share/samples { letters }
import ./main { play }
import ./team { quiet_night, Team }

with scenarios, test_tabs

// Every route begins with A, so that's a trunk.
table Route | links: Str {
  short     | "A"
  north     | "AB"
  south     | "AC"
  long      | "ABCD"
}

fn found(tab: BrowserTab, search: Str) -> List<Text> {
  tab.type("Search", search)
  wait(1s)
  tab.texts(css("td .link-name"))
}

test "a search of the links for a service or a running job gives just its links" {
  set_time_limit(5m)
  play(() => {
    team = Team()
    routes = List.filled_by(each(1..=9), i => Route.all[i % Route.all.size])
    for i, route in routes {
      _ = team.add_service("Site{i + 1}", [route.links, "F"])
      team.start(team.add_job(route.links))
    }

    tab = team.bo.open_tab("/links")
    for i, route in routes {
      expect found(tab, "Site{i + 1}") == letters("{route.links}F")
      expect found(tab, "J-{i + 1}") == letters(route.links)
    }
  })
}

test "a box that suggests links offers the first hundred, and a list to tick has them all" {
  set_time_limit(2m)
  play(() => {
    team = quiet_night()
    names = List.filled_by(120, i => "Z{(i + 1).zero_pad(3)}")
    for name in names { _ = team.add_link(name) }
    _ = team.add_service("Ferry", ["Z001"])

    tab = team.lead.open_tab("/services/new")
    tab.type("Links of path 1", "Z")
    expect tab.texts(css("[role=option]")) == names[..100]

    tab.visit("/links")
    tab.type("Search", "Z001")
    wait(1s)
    tab.click("Replace Z001")
    tab.type("Link to take its place", "Z")
    expect tab.texts(css("[role=option]")) == names[1..101]

    for address in ["/jobs/new", "/faults/new"] {
      tab.visit(address)
      tab.type("Find a link", "Z")
      expect tab.texts(css(".choices .link-name")) == names
    }
  })
}
