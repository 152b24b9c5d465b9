import calls { Edit, Seen }
import test_tabs { BrowserTab, css }
import server/scenarios
import ../share/network { Service }
import ./jobs
import ./main { play, restart }
import ./services
import ./team { quiet_night, Team }
import ./users { invited, renaming }

with scenarios

test "the log says who did what, newest first, and leaves out what was refused" with test_tabs {
  play(() => {
    team = Team()
    bank_id = team.add_service("Bank", ["A", "B"])
    team.start(team.add_job("A"))
    expect team.start(team.add_job("B")) fails _
    _ = team.ann.send(Server.jobs.update(2, Edit.of(team.work("B"), team.work("C"))))
    team.lead.send(Server.jobs.cancel(team.seen(2)))
    team.bo.send(Server.jobs.take_over(team.seen(1)))
    team.lead.send(Server.jobs.finish(team.seen(1)))
    team.lead.send(Server.services.remove(bank_id, Seen.of(team.service("Bank", ["A", "B"]))))
    team.remove_link("A")

    expect team.bo.open_tab("/log").texts(css(".entries p"))[..11] == [
      "Lead removed the link A",
      "Lead removed the service Bank",
      "Lead finished J-1 Work on A",
      "bo took over J-1 Work on A",
      "Lead canceled J-2 Work on C",
      "ann edited J-2 Work on C",
      "ann added J-2 Work on B",
      "ann started J-1 Work on A",
      "ann added J-1 Work on A",
      "Lead added the service Bank",
      "Lead added the link F",
    ]
  })
}

test "the team's helper gives every line since a mark, even one that adds something" {
  play(() => {
    team = Team()
    mark = team.log_mark()
    expect team.lines_since(mark) == []
    team.remove_link("A")
    _ = team.add_link("G")
    expect team.lines_since(mark) == ["Lead added G", "Lead removed A"]
  })
}

test "the log's second page starts where the first one ends" with test_tabs {
  play(() => {
    team = Team()
    for _ in 0..50 { _ = team.add_job("A") }
    tab = team.bo.open_tab("/log")
    expect tab.texts(css(".entries p")).last() == "ann added J-1 Work on A"
    tab.click("Older")
    expect tab.texts(css(".entries p")).first() == "Lead added the link F"
  })
}

test "a lead who saves a link or a service as it was isn't said to have edited it" with test_tabs {
  play(() => {
    team = Team()
    _ = team.add_service("Bank", ["A", "B"])
    (address, button) = each(("/services", "Edit Bank"), ("/links", "Edit A"))
    tab = team.lead.open_tab(address)
    tab.click(button)
    tab.click("Save")
    tab.visit("/log")
    expect tab.texts(css(".entries p")).first() == "Lead added the service Bank"
  })
}

test "a line keeps the name that its person had, and the board shows the present one"
    with test_tabs {
  play(() => {
    team = quiet_night()
    team.start(1)
    _ = team.lead.send(renaming("ann", "Ann Lee"))
    expect team.bo.open_tab("/").is_visible("Run by Ann Lee")
    team.finish(1)
    expect team.lead.send(renaming("bo", "ann lee")) fails e and e.kind is :invalid
    _ = team.lead.send(renaming("bo", "ann"))
    _ = team.lead.send(renaming("lead", "Pat"))
    if each(false, true) { restart() }

    job = "J-1 Repair splice at Tadcaster"
    tab = team.bo.open_tab("/jobs/1")
    expect tab.texts(css(".entries p"))
      == ["Lead added {job}", "ann started {job}", "Ann Lee finished {job}"]

    tab.visit("/log")
    lines = tab.texts(css(".entries p"))
    expect lines[..2] == ["Ann Lee finished {job}", "ann started {job}"]
    expect lines[2..].count(line => line.starts_with("Lead added ")) == 26
  })
}

// Opens a line's picture of its service, and returns its name, its note, and then its paths.
fn read_past_service(tab: BrowserTab, position: Int) -> List<Text> {
  line = ".entries > li:nth-child({position})"
  tab.click(css("{line} summary"))
  tab.texts(css("{line} :is(summary b, .note, dt, .link-name)"))
}

test "a line shows the service as it was just before, by the names that its links had"
    with test_tabs {
  play(() => {
    team = quiet_night()
    (lead, (id, bank)) = (team.lead, team.find_service("Pennine Bank"))
    direct_only = Service { ..bank, paths: [bank.paths[0]] }
    _ = lead.send(Server.services.update(id, Edit.of(bank, direct_only)))
    team.rename_link("LDS-MAN", "LDS-MAN 1")
    lead.send(Server.services.remove(id, Seen.of(direct_only)))
    team.remove_link("SHF-MAN")

    tab = invited("cy", :observer).0.open_tab("/log")
    expect tab.texts(css(".entries p"))[..4] == [
      "Lead removed the link SHF-MAN",
      "Lead removed the service Pennine Bank",
      "Lead edited the link LDS-MAN 1",
      "Lead edited the service Pennine Bank",
    ]

    // Only those two lines have more to show, and it's folded away until it's asked for.
    expect tab.count(css(".entries summary")) == 2 and not tab.is_visible("Leeds to Manchester")
    expect read_past_service(tab, 2)
      == ["Pennine Bank", "Leeds to Manchester", "Direct", "LDS-MAN 1"]
    expect read_past_service(tab, 4) == [
      "Pennine Bank",
      "Leeds to Manchester",
      "Direct",
      "LDS-MAN",
      "Via Sheffield",
      "LDS-SHF",
      "SHF-MAN",
    ]
  })
}

test "an edit is logged under the service's new name, and shows its old one" with test_tabs {
  play(() => {
    team = quiet_night()
    (id, bank) = team.find_service("Pennine Bank")
    gold = Service { ..bank, note: "Gold" }
    _ = team.lead.send(Server.services.update(id, Edit.of(bank, gold)))
    tab = team.bo.open_tab("/log")
    expect tab.texts(css(".entries p")).first() == "Lead edited the service Pennine Bank"

    trust = Service { ..gold, name: "Pennine Trust" }
    _ = team.lead.send(Server.services.update(id, Edit.of(gold, trust)))
    tab.reload()
    expect tab.texts(css(".entries p"))[..2]
      == ["Lead edited the service Pennine Trust", "Lead edited the service Pennine Bank"]
    expect read_past_service(tab, 1)[..2] == ["Pennine Bank", "Gold"]
    expect read_past_service(tab, 2)[..2] == ["Pennine Bank", "Leeds to Manchester"]
  })
}

test "a renamed link has its new name on old jobs and faults, and its old one in old lines"
    with test_tabs {
  play(() => {
    team = quiet_night()
    team.start(5)
    team.finish(5)
    team.clear(team.report("MAN-LIV"))
    team.rename_link("MAN-LIV", "MAN-LIV 2")

    tab = invited("cy", :observer).0.open_tab("/log")
    lines = tab.texts(css(".entries p"))
    expect lines[0] == "Lead edited the link MAN-LIV 2" and lines.has("Lead added the link MAN-LIV")
    for address in ["/jobs/5", "/faults/1"] {
      tab.visit(address)
      expect tab.texts(css(".link-name")) == ["MAN-LIV 2"]
    }
  })
}
