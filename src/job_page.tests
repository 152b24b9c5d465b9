import calls { Edit }
import test_tabs { css }
import server/scenarios { wait }
import ../share/network { Path, Service, Work }
import ./jobs
import ./main { play }
import ./services
import ./team { busy_night, quiet_night, Team }

with scenarios, test_tabs

test "a waiting job's page draws what would become of each service on its links" {
  play(() => {
    tab = busy_night().bo.open_tab("/jobs/4")
    expect tab.texts(css(".service h3")) == ["Ambulance dispatch", "Pennine Bank"]
    expect tab.texts(css(".service .badge")) == ["Would be cut off", "Would be on its last path"]
    expect tab.texts(css(".hop.is-planned")) == ["LDS-SHF", "SHF-HUL", "LDS-SHF"]
    expect not tab.is_visible(each("Start J-4", "Edit", "Cancel job"))
  })
}

test "a service with paths to spare is counted as it would be, and then as it is" {
  play(() => {
    team = quiet_night()
    tab = team.ann.open_tab("/jobs/3")
    expect tab.texts(css(".service .badge")) == ["Would keep 2 of 3 paths"]
    team.start(3)
    wait(3s)
    expect tab.texts(css(".service .badge")) == ["2 of 3 paths up"]
  })
}

test "a job's page names the jobs that it's holding up, or would block" {
  play(() => {
    tab = busy_night().ann.open_tab("/jobs/3")
    expect tab.texts(css(".knock-on")) == ["It's holding up J-4 Swap line card in Sheffield."]
    expect tab.texts(css(".service .badge")) == ["On its last path"]

    tab.visit("/jobs/6")
    expect tab.count(css(".knock-on")) == 0
    tab.visit("/jobs/1")
    tab.click("Finish J-1")
    tab.click("Finish job")
    tab.visit("/jobs/2")
    expect tab.texts(css(".knock-on")) == ["Starting it would block J-6 Clean connectors in York."]
  })
}

test "a running job isn't holding up one that could never start" {
  play(() => {
    team = quiet_night()
    team.start(1)
    _ = team.ann.send(Server.jobs.add(Work { title: "Two at once", links: ["PRE-CAR", "YRK-SCA"] }))
    tab = team.ann.open_tab("/jobs/1")
    expect tab.texts(css(".knock-on")) == ["It's holding up J-2 Replace amplifier at Shap."]

    tab.visit("/jobs/8")
    expect tab.texts(css(".verdict b")) == ["Harbor radio", "Rail signaling"]
    expect tab.is_visible("“East” is down for J-1 Repair splice at Tadcaster.")

    (id, radio) = team.find_service("Harbor radio")
    paths = radio.paths + [Path { id: 2, name: "Coast", links: ["YRK-HUL"] }]
    _ = team.lead.send(Server.services.update(id, Edit.of(radio, Service { ..radio, paths })))
    tab.visit("/jobs/1")
    expect tab.texts(css(".knock-on"))
      == ["It's holding up J-2 Replace amplifier at Shap and J-8 Two at once."]
  })
}

test "a canceled job keeps its history, and the name of a link that has since been removed" {
  play(() => {
    team = Team()
    _ = team.add_job("B")
    tab = team.ann.open_tab("/jobs/{team.add_job("A")}")
    tab.click("Cancel job")
    tab.click("Cancel it")
    team.remove_link("A")
    tab.reload()
    expect tab.is_visible("Canceled") and tab.texts(css(".link-name")) == ["A"]
    expect tab.texts(css(".entries p")) == ["ann added J-2 Work on A", "ann canceled J-2 Work on A"]

    tab.visit("/jobs/3")
    expect tab.is_visible("There's no such job.")
  })
}

test "the list of jobs is newest first, and can be searched, filtered and sorted" {
  play(() => {
    team = busy_night()
    wait(1m)
    team.finish(1)
    (address, codes) = each(
      ("/jobs", "J-7 J-6 J-5 J-4 J-3 J-2 J-1"),
      ("/jobs?search=lds-yrk", "J-6 J-1"),
      ("/jobs?search=ann+selby", "J-3"),
      ("/jobs?filter=stage:finished", "J-1"),
      ("/jobs?search=ann&sort=-since", "J-1 J-3"),
    )
    expect team.bo.open_tab(address).texts(css("td.card-top")).join(" ") == codes
  })
}
