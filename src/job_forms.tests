import calls { Edit }
import test_tabs { css }
import server/scenarios { wait }
import ../share/network { Work }
import ./main { play }
import ./screens { lanes }
import ./team { quiet_night, Team }
import ./jobs

with scenarios, test_tabs

test "an engineer ticks a job's links, sees what they would do, and adds it" {
  play(() => {
    team = Team()
    _ = team.add_service("Bank", ["AB", "C"])
    tab = team.ann.open_tab("/")
    tab.click("New job")
    tab.type("Title", "Splice")
    tab.click("Add job")
    expect tab.is_visible("Choose at least one link.")

    tab.click("A")
    expect tab.texts(css(".verdict")) == ["Leaves Bank with one path."]
    tab.click("C")
    expect tab.texts(css(".service .badge")) == ["Would be cut off"]
    tab.click("C")
    tab.type("Find a link", "e")
    expect tab.texts(css(".choices .link-name")) == ["E", "A"]
    tab.click("E")
    tab.type("Expected minutes (optional)", "90")
    tab.click("Add job")

    expect tab.address() == "/jobs/1"
    expect team.seen(1).value.work == Work { title: "Splice", links: team.ids("AE"), minutes: 90 }
  })
}

test "a waiting job's links can be changed, but not if it starts while the form is open" {
  play(() => {
    team = Team()
    tab = team.ann.open_tab("/jobs/{team.add_job("A")}")
    tab.click("Edit")
    tab.click("B")
    tab.click("Save")
    expect tab.texts(css(".link-name")) == ["A", "B"]

    tab.click("Edit")
    tab.click("C")
    team.bo.send(Server.jobs.start(team.seen(1)))
    tab.click("Save")
    expect tab.is_visible("bo is already running J-1.") and team.down() == ["A", "B"]
  })
}

test "a link that's removed while it's ticked is refused, and can be unticked" {
  play(() => {
    team = Team()
    tab = team.ann.open_tab("/jobs/new")
    tab.type("Title", "Splice")
    tab.click("A")
    tab.click("B")
    team.remove_link("A")
    wait(3s)
    tab.click("Add job")
    expect tab.has_text(css("form"), "One of those links has been removed.")
    tab.click("(removed link)")
    tab.click("Add job")
    expect tab.texts(css(".link-name")) == ["B"]
  })
}

test "a job that's saved with the same links in another order hasn't changed, and still starts" {
  play(() => {
    team = quiet_night()
    mark = team.log_mark()
    (ann, lead) = (team.ann.open_tab("/"), team.lead.open_tab("/jobs/4"))
    ann.click("Start J-4")
    if each(true, false) {
      lead.click("Edit")
      for _ in 0..2 { lead.click("LDS-SHF") }
      lead.click("Save")
    } else {
      was = team.seen(4).value.work
      change = Edit.of(was, Work { ..was, links: ["SHF-HUL", "LDS-SHF"] })
      expect team.lead.send(Server.jobs.update(4, change)) == was
    }

    wait(3s)
    expect team.lines_since(mark) == [] and lead.address() == "/jobs/4"
    expect lead.texts(css(".link-names li")) == ["LDS-SHF", "SHF-HUL"]
    ann.click("Start job")
    expect lanes(ann)[0] == "J-4"
  })
}
