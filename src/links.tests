import test_tabs { css }
import server/scenarios { wait }
import ./main { play }
import ./team { quiet_night, Team }
import ./users { invited, signed_in }

with scenarios

test "a lead adds links, which are listed by name, but not the same name twice" with test_tabs {
  play(() => {
    tab = signed_in("lead").open_tab("/links")
    expect tab.is_visible("There are no links yet.")
    for name in ["York-Hull", "Leeds-York", " leeds - YORK"] {
      tab.type("Name", name)
      tab.click("Add link")
    }

    expect tab.texts(css("td .link-name")) == ["Leeds-York", "York-Hull"]
    expect tab.is_visible("There's already a link called Leeds-York.")
  })
}

test "only a lead can add a link" {
  play(() => {
    expect invited("ann").0.send(Server.links.add(Link { name: "Leeds-York" })) fails e
      and e.message == "Only an operations lead can change links and services."
  })
}

test "each link is listed with the jobs that have it down and the services that use it"
    with test_tabs {
  play(() => {
    team = Team()
    _ = (team.add_service("Clinic", ["AB", "C"]), team.add_service("Bank", ["B", "D"]))
    for names in ["AB", "B"] { team.start(team.add_job(names)) }
    _ = team.add_job("C")

    tab = team.bo.open_tab("/links")
    expect tab.texts(css("td .status"))
      == ["Down for J-1", "Down for J-1 and J-2", "Up", "Up", "Up", "Up"]
    expect tab.texts(css("tbody tr"))[1].contains("Bank and Clinic")
    expect not tab.is_visible(each("Add link", "Edit A"))
  })
}

test "a link that's renamed stays down, and only one that isn't in use can be removed"
    with test_tabs {
  play(() => {
    team = Team()
    team.start(team.add_job("A"))
    tab = team.lead.open_tab("/links")
    tab.click("Edit F")
    tab.click("Remove link")
    tab.click("Edit A")
    tab.click("Remove link")
    expect tab.has_text(css("body"), "A can't be removed while it's used by J-1.")
    tab.type("Link's name", "Z")
    tab.click("Save")
    expect tab.texts(css("td .link-name")) == ["B", "C", "D", "E", "Z"]
    expect tab.texts(css("td .status")).last() == "Down for J-1"
  })
}

test "a link that can't be removed names the services, then the jobs, then the faults that use it" {
  play(() => {
    team = quiet_night()
    _ = team.report("PRE-CAR")
    expect team.remove_link("PRE-CAR") fails e
      and e.message == "PRE-CAR can't be removed while it's used by Rail signaling, J-2 and F-1."
  })
}

test "a search for a service finds a trunk that has too many services to name" with test_tabs {
  play(() => {
    team = Team()
    for name in ["Bank", "Clinic", "Depot", "Exchange", "Farm"] {
      _ = team.add_service(name, ["A", "B"])
    }

    _ = team.add_service("Zoo", ["A", "C"])
    tab = team.bo.open_tab("/links")
    expect tab.is_visible("Bank, Clinic, Depot, Exchange and 2 more")
    tab.type("Search", "Zoo")
    wait(1s)
    expect tab.texts(css("td .link-name")) == ["A", "C"]
  })
}

test "a lead who pastes a name with a hidden character is told what to do" with test_tabs {
  play(() => {
    tab = signed_in("lead").open_tab("/links")
    tab.type("Name", "\u{202a}LDS-YRK\u{202c}")
    tab.click("Add link")
    expect tab.has_text(css("form"), "A name has a hidden character in it")
  })
}
