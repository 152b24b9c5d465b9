import calls { Edit }
import test_tabs { css }
import server/scenarios { wait }
import ./main { play }
import ./screens { lanes, press }
import ./team { busy_night, Team }
import ./jobs
import ./users { invited, signed_in }

with scenarios, test_tabs

test "a new board offers a lead the example" {
  play(() => {
    expect not invited("ann").0.open_tab("/").is_visible("Load an example")
    tab = signed_in("lead").open_tab("/")
    tab.click("Load an example")
    expect lanes(tab) == ["", "J-1 J-2 J-3 J-4 J-5 J-6", "J-7"]
    expect tab.count(css(".alert")) == 0
  })
}

test "the board sorts the jobs, and says which services are exposed and why jobs are blocked" {
  play(() => {
    tab = busy_night().bo.open_tab("/")
    expect lanes(tab) == ["J-1 J-3", "J-5 J-6", "J-2 J-4 J-7"]
    expect tab.texts(css(".lane h2")) == ["Running 2", "Can start now 2", "Blocked 3"]
    expect tab.is_visible("5 of 5 services up · 2 of 14 links down")
    expect tab.texts(css(".alert a")) == ["Ambulance dispatch and Rail signaling"]
    expect tab.texts(css("#no-spare h3"))
      == ["Ambulance dispatch", "Rail signaling", "Harbor radio"]

    expect tab.texts(css("#job-4 .verdict p")) == [
      "Would cut off Ambulance dispatch.",
      "“Direct” is down for J-3 Move duct for roadworks at Selby.",
      "“Via York” is down for J-1 Repair splice at Tadcaster.",
    ]
    expect tab.texts(css("#job-5 .verdict p")) == ["Leaves Mersey Studios with one path."]
    expect tab.texts(css("#job-6 .verdict p")) == ["No service loses its last spare path."]
    expect tab.has_text(css("#job-7"), "waiting won't help")
  })
}

test "a job is only freed when both jobs on the other path have finished" {
  play(() => {
    tab = busy_night().ann.open_tab("/")
    press(tab, "Start", "J-6")
    expect tab.is_visible("J-6 has started. You can take its links down.")
    expect tab.is_visible("5 of 5 services up · 3 of 14 links down")
    expect tab.texts(css("#job-2 .verdict a"))
      == ["J-1 Repair splice at Tadcaster", "J-6 Clean connectors in York"]

    tab.click("Finish J-6")
    expect tab.has_text(css("dialog"), "YRK-NCL will count as up again. LDS-YRK will stay down")
    tab.click("Finish job")
    expect lanes(tab) == ["J-1 J-3", "J-5", "J-2 J-4 J-7"]
    press(tab, "Finish", "J-1")
    expect lanes(tab) == ["J-3", "J-2 J-4 J-5", "J-7"]
  })
}

test "someone who is finishing a job is told just which of its links come back" {
  play(() => {
    team = Team()
    for names in ["ABC", "B", "DE"] { team.start(team.add_job(names)) }
    _ = team.add_job("AD")
    tab = team.ann.open_tab("/")
    outcomes = [
      "A and C will count as up again. B will stay down for other work.",
      "B will stay down for other work.",
      "D and E will count as up again.",
    ]

    for i, outcome in outcomes {
      tab.click("Finish J-{i + 1}")
      expect tab.is_visible("Only finish once the work is done. {outcome}")
      tab.click("Go back")
    }
  })
}

test "of two engineers who press Start together, the second is told what's in the way" {
  play(() => {
    team = busy_night()
    team.finish(1)
    (ann, bo) = (team.ann.open_tab("/"), team.bo.open_tab("/"))
    bo.set_network(:late_request(2s))
    press(bo, "Start", "J-2")
    press(ann, "Start", "J-6")
    wait(10s)
    expect bo.has_text(
      css("body"),
      "J-2 can't start. It would cut off Rail signaling: “East” is down for J-6 (Clean connectors in York).",
    )
    expect lanes(bo) == ["J-3 J-6", "J-5", "J-2 J-4 J-7"]
  })
}

test "an engineer whose job is blocked while they're being asked to confirm is told so" {
  play(() => {
    team = busy_night()
    team.finish(1)
    tab = team.bo.open_tab("/")
    tab.click("Start J-2")
    team.start(6)
    wait(5s)
    expect tab.has_text(css("dialog"), "Would cut off Rail signaling")
      and tab.is_disabled("Start job")
  })
}

test "a job whose links are edited while someone is being asked to confirm doesn't start" {
  play(() => {
    team = Team()
    _ = team.add_job("A")
    tab = team.bo.open_tab("/")
    tab.click("Start J-1")
    _ = team.ann.send(Server.jobs.update(1, Edit.of(team.work("A"), team.work("B"))))
    wait(5s)
    tab.click("Start job")
    expect tab.has_text(css("body"), "J-1 has changed since you saw it.") and team.down() == []
    tab.click("Go back")
    press(tab, "Start", "J-1")
    expect team.down() == ["B"]
  })
}

test "a job starts, and its engineer is told so, whatever the network does" {
  play(() => {
    tab = busy_night().bo.open_tab("/")
    tab.click("Start J-5")
    tab.set_network(each(:lost_request(1), :lost_reply(1), :repeat(5s)))
    tab.click("Start job")
    expect scenarios.becomes_true(
      45s,
      () => tab.is_visible("J-5 has started. You can take its links down."),
    )
    wait(10s)
    expect lanes(tab)[0] == "J-1 J-3 J-5"
  })
}

test "each person is offered just their own buttons" {
  play(() => {
    team = busy_night()
    expect invited("cy", :observer).0.open_tab("/").count(css(".job button")) == 0
    expect team.lead.open_tab("/").texts(css("#job-1 button")) == ["Take over", "Finish"]

    tab = team.bo.open_tab("/")
    expect tab.count(css("#blocked button")) == 0
    expect tab.texts(css("#job-1 button")) == ["Take over"]
    tab.click("Take over J-1")
    expect tab.is_visible("You'll be running it in place of ann.")
    tab.click("Take it over")
    expect tab.texts(css("#job-1 button")) == ["Finish"] and tab.is_visible("Run by bo")
  })
}

test "a job that overruns is marked, and still blocks the others" {
  play(() => {
    team = busy_night()
    wait(149m)
    tab = team.bo.open_tab("/")
    wait(75s)
    expect tab.texts(css("#job-1 .timing span")) == ["Running for 2h 30m", "30m over"]
    expect tab.texts(css("#job-3 .timing span")) == ["Running for 2h 30m", "1h 30m to go"]
    bar = css("#job-3 progress")
    expect tab.attribute(bar, "value") == "150" and tab.attribute(bar, "max") == "240"
    expect tab.texts(css("#job-2 .byline")) == ["Added by Lead · about 1h 30m"]
    expect lanes(tab)[2] == "J-2 J-4 J-7"
  })
}

test "a job on a trunk explains three of the services at risk, and folds the rest away" {
  play(() => {
    team = Team()
    for name in ["Bank", "Clinic", "Depot", "Exchange"] { _ = team.add_service(name, ["A", "B"]) }
    _ = team.add_service("Zoo", ["B"])
    team.start(team.add_job("A"))
    expect team.start(team.add_job("B")) fails e
      and e.message.ends_with("It would also cut off Exchange and Zoo.")

    tab = team.bo.open_tab("/")
    expect tab.texts(css("#job-2 > .verdict b")) == ["Zoo", "Bank", "Clinic"]
    tab.click("And 2 more services")
    expect tab.texts(css("details .verdict b")) == ["Depot", "Exchange"]
  })
}
