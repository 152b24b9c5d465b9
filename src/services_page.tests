import test_tabs { css }
import server/scenarios { wait }
import ../share/network { Link, Service, Work }
import ./jobs
import ./links
import ./main { play }
import ./screens { not_added, pick, problems }
import ./team { busy_night, quiet_night, Team }
import ./users { signed_in }

with scenarios, test_tabs

test "services are drawn with the worst first, and with each path and link as it is now" {
  play(() => {
    team = busy_night()
    tab = team.bo.open_tab("/services")
    expect tab.texts(css(".service h3"))
      == ["Ambulance dispatch", "Rail signaling", "Harbor radio", "Mersey Studios", "Pennine Bank"]
    expect tab.texts(css(".service .badge")) == [
      "On its last path", "On its last path", "Only one path", "2 of 2 paths up", "2 of 2 paths up",
    ]

    tab.type("Find a service", "yrk-hul")
    expect tab.texts(css(".rung p"))
      == ["Direct is down for J-3", "Via York is down for J-1", "Via Sheffield is up"]
    expect tab.texts(css(".hop.is-down")) == ["LDS-HUL", "LDS-YRK"]
    expect tab.texts(css(".hop.is-up")) == ["YRK-HUL", "LDS-SHF", "SHF-HUL"]

    team.finish(3)
    wait(3s)
    expect tab.texts(css(".service .badge")) == ["2 of 3 paths up"]
  })
}

test "a lead lists a service's paths, and is warned of a link that they all share" {
  play(() => {
    team = Team()
    tab = team.lead.open_tab("/services")
    tab.click("New service")
    tab.type("Name", "Bank")
    pick(tab, 1, "B")
    pick(tab, 1, "A")
    tab.click("Add service")
    expect tab.is_visible("Choose at least one link.")

    pick(tab, 2, "A")
    pick(tab, 2, "C")
    expect tab.is_visible("There's no way round A, so no job there could start.")
    tab.click("Add service")
    expect tab.address() == "/services" and tab.texts(css(".hop")) == ["B", "A", "A", "C"]
    expect not team.ann.open_tab("/services").is_visible(each("New service", "Edit Bank"))
  })
}

test "every link of a long path is protected, whether it was listed at first or by an edit" {
  set_time_limit(2m)
  play(() => {
    team = quiet_night()
    names = List.filled_by(12, i => "L{i + 1}")
    ids = (names + ["M"]).map(name => team.lead.send(Server.links.add(Link { name })))
    at_first = each(12, 1)
    tab = team.lead.open_tab("/services/new")
    tab.type("Name", "Long haul")
    for name in names[..at_first] { pick(tab, 1, name) }
    pick(tab, 2, "M")
    tab.click("Add service")
    tab.click("Edit Long haul")
    for name in names[at_first..] { pick(tab, 1, name) }
    tab.click("Save")
    tab.type("Find a service", "Long haul")
    expect tab.texts(css(".hop")) == names + ["M"]

    team.start(team.ann.send(Server.jobs.add(Work { title: "Dig", links: [ids[12]] })))
    number = team.ann.send(Server.jobs.add(Work { title: "Splice", links: [ids[11]] }))
    expect team.start(number) fails e
      and e.message
        == "J-9 can't start. It would cut off Long haul: “Backup” is down for J-8 (Dig)."
  })
}

test "a lead can't take away a service's last working path, but can replace it, or remove the service" {
  play(() => {
    team = Team()
    _ = team.add_service("Bank", ["A", "B"])
    team.start(team.add_job("A"))
    tab = team.lead.open_tab("/services")
    tab.click("Edit Bank")
    tab.click("Remove path 2")
    tab.click("Save")
    expect tab.has_text(css("form"), "Running jobs have every one of those paths down.")

    tab.click("Add a path")
    pick(tab, 2, "D")
    tab.click("Save")
    expect tab.address() == "/services"
    expect tab.texts(css(".rung p")) == ["via A is down for J-1", "Path 2 is up"]

    tab.click("Edit Bank")
    tab.click("Remove service")
    tab.click("Remove")
    expect tab.is_visible("There are no services yet, so nothing holds a job back.")
  })
}

test "a lead who goes to add a missing link comes back to the paths that they had listed" {
  play(() => {
    tab = Team().lead.open_tab("/services/new")
    tab.type("Name", "Bank")
    pick(tab, 1, "A")
    pick(tab, 1, "B")
    tab.type("Links of path 2", "G")
    expect tab.is_visible("No link matches. Add it under Links first.")

    tab.click("Links")
    tab.type("Name", "G")
    tab.click("Add link")
    tab.back()
    expect tab.value("Name") == "Bank"
    pick(tab, 2, "G")
    tab.click("Add service")
    expect tab.address() == "/services" and tab.texts(css(".hop")) == ["A", "B", "G"]
  })
}

test "a link can be put on a path when over a hundred others mention its name" {
  set_time_limit(2m)
  play(() => {
    lead = signed_in("lead")
    for n in 0..101 {
      _ = lead.send(Server.links.add(Link { name: "A{n}", note: "To the core" }))
    }

    _ = lead.send(Server.links.add(Link { name: "Core" }))
    tab = lead.open_tab("/services/new")
    tab.type("Links of path 1", "Core")
    expect tab.texts(css("[role=option]")).has("Core")
  })
}

test "a service isn't added until the link that's typed in a path has been picked" {
  play(() => {
    team = quiet_night()
    mark = team.log_mark()
    tab = team.lead.open_tab("/services/new")
    tab.type("Name", "Docks")
    pick(tab, 1, "MAN-LIV")
    pick(tab, 2, "LDS-YRK")
    tab.type("Links of path 2", "YRK-HUL")
    tab.click("Add service")
    expect team.network().services.size == 5 and team.lines_since(mark) == []
    expect problems(tab, 1) == [] and problems(tab, 2) == [not_added("YRK-HUL")]

    tab.click("Links of path 2")
    tab.click(css("[role=option]", text: "YRK-HUL"))
    expect problems(tab, 2) == []
    tab.click("Add service")
    expect team.routes("Docks") == ["MAN-LIV", "LDS-YRK YRK-HUL"]

    team.start(5)
    number = team.ann.send(Server.jobs.add(Work { title: "Splice", links: ["YRK-HUL"] }))
    expect team.ann.open_tab("/").texts(css("#blocked #job-{number} .verdict b")) == ["Docks"]
  })
}

test "an edit isn't saved, by Enter or by its button, until a mistyped link has been cleared" {
  play(() => {
    team = quiet_night()
    mark = team.log_mark()
    bank = team.find_service("Pennine Bank").1
    tab = team.lead.open_tab("/services")
    tab.click("Edit Pennine Bank")
    tab.type("Description (optional)", "Gold")
    tab.type("Links of path 2", "YRK-HLU")
    for by_key in [true, false] {
      if by_key { tab.press("enter") } else { tab.click("Save") }
      expect team.find_service("Pennine Bank").1 == bank and team.lines_since(mark) == []
      expect tab.value("Description (optional)") == "Gold"
      expect tab.value("Links of path 2") == "YRK-HLU"
        and problems(tab, 2) == [not_added("YRK-HLU")]
    }

    tab.type("Links of path 2", each("", "  "))
    tab.click("Save")
    expect team.find_service("Pennine Bank").1 == Service { ..bank, note: "Gold" }
    expect team.lines_since(mark) == ["Lead edited Pennine Bank"]
  })
}

test "a path's links are saved in a new order, and that's logged" {
  play(() => {
    team = quiet_night()
    mark = team.log_mark()
    tab = team.lead.open_tab("/services")
    tab.click("Edit Pennine Bank")
    tab.click("Remove: LDS-SHF")
    pick(tab, 2, "LDS-SHF")
    tab.click("Save")
    expect team.routes("Pennine Bank") == ["LDS-MAN", "SHF-MAN LDS-SHF"]
    expect team.lines_since(mark) == ["Lead edited Pennine Bank"]
  })
}

test "a path that's removed and listed again just as it was isn't an edit" {
  play(() => {
    team = quiet_night()
    mark = team.log_mark()
    bank = team.find_service("Pennine Bank").1
    tab = team.lead.open_tab("/services")
    tab.click("Edit Pennine Bank")
    tab.click("Remove path 2")
    tab.click("Add a path")
    tab.type("Name of path 2", "Via Sheffield")
    for link in ["LDS-SHF", "SHF-MAN"] { pick(tab, 2, link) }
    tab.click("Save")
    expect tab.address() == "/services" and team.lines_since(mark) == []
    expect team.find_service("Pennine Bank").1 == bank
  })
}
