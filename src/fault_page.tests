import test_tabs { BrowserTab, css }
import server/scenarios { wait }
import ../share/network { Fault }
import ./faults
import ./main { play, restart }
import ./screens { codes_shown, lanes, only_repairs, outages, press, refusal_for }
import ./team { quiet_night, Team }
import ./users { invited, renaming }

with scenarios, test_tabs

fn clear(tab: BrowserTab, code: Str) {
  tab.click("Clear {code}")
  tab.click("Clear fault")
}

test "a fault that one engineer reports shows on every board, until another clears it" {
  play(() => {
    team = quiet_night()
    (ann, cy) = (team.ann.open_tab("/"), invited("cy", :observer).0.open_tab("/"))
    ann.click("Report a fault")
    ann.type("Title", "Digger at Tadcaster")
    ann.click("Report fault")
    expect ann.is_visible("Choose at least one link.")
    ann.click("LDS-YRK")
    ann.click("Report fault")
    expect ann.address() == "/" and ann.is_visible("F-1 has been reported.")

    wait(3s)
    expect cy.texts(css("#faults :is(h3, .link-name)")) == ["F-1 Digger at Tadcaster", "LDS-YRK"]
    expect cy.is_visible("5 of 5 services up · 1 of 14 links down")
    expect cy.texts(css(".alert a")) == ["Rail signaling"] and outages(cy) == []
    expect lanes(cy) == ["", "J-1 J-3 J-4 J-5 J-6", "J-2 J-7"]
    expect cy.texts(css("#job-2 .verdict p"))
      == ["Would cut off Rail signaling.", "“East” is down for F-1 Digger at Tadcaster."]
    wait(5m)
    expect cy.texts(css("#fault-1 .byline")) == ["Reported by ann · 5 minutes ago"]

    expect not cy.is_visible("Report a fault") and cy.count(css("#faults button")) == 0
    cy.visit("/faults/new")
    expect cy.count(css("main form")) == 0

    bo = team.bo.open_tab("/")
    ann.click("Clear F-1")
    clear(bo, "F-1")
    expect lanes(bo)[2] == "J-7" and bo.count(css("#faults")) == 0
    wait(3s)
    ann.click("Clear fault")
    expect ann.has_text(css("body"), "bo has already cleared F-1.")

    _ = team.lead.send(renaming("ann", "Ann Lee"))
    cy.visit("/log")
    expect cy.texts(css(".entries p")).filter(line => line.contains("F-1"))
      == ["bo cleared F-1 Digger at Tadcaster", "ann reported F-1 Digger at Tadcaster"]
  })
}

test "a fault lets its repair start, and the service stays down until both have ended" {
  play(() => {
    team = quiet_night()
    _ = team.report("YRK-SCA")
    (ann, bo) = (team.ann.open_tab("/"), team.bo.open_tab("/"))
    expect outages(ann) == ["Harbor radio", "Spur is down for F-1"] and lanes(ann)[2] == ""
    press(ann, "Start", "J-7")
    wait(3s)
    expect lanes(bo)[0] == "J-7" and bo.count(css(".brings-back")) == 0

    bo.click("Clear F-1")
    expect bo.is_visible(
      "A fault that's cleared can't be reopened. YRK-SCA will stay down for J-7."
    )
    bo.click("Clear fault")
    restart()
    ann.reload()
    expect outages(ann) == ["Harbor radio", "Spur is down for J-7"]
    expect ann.texts(css("#job-7 .brings-back")) == ["Finishing it brings back Harbor radio."]
    expect refusal_for(team, "YRK-SCA")[..2] == ["Harbor radio is already down.", only_repairs]
    expect lanes(ann)[1].contains("J-5")

    press(ann, "Finish", "J-7")
    expect ann.is_visible("5 of 5 services up · 0 of 14 links down")
  })
}

test "a link that two faults have stays down until both are cleared" {
  play(() => {
    team = quiet_night()
    _ = team.ann.send(Server.faults.report(team.fault("LDS-MAN, LDS-SHF", title: "Flood")))
    _ = team.report("LDS-MAN", title: "Cut")
    tab = team.bo.open_tab("/")
    if each(false, true) {
      restart()
      tab.reload()
    }

    expect tab.is_visible("4 of 5 services up · 2 of 14 links down")
    expect outages(tab)
      == ["Pennine Bank", "Direct is down for F-1 and F-2", "Via Sheffield is down for F-1"]
    expect tab.texts(css("#faults :is(h3, .brings-back)"))
      == ["F-2 Cut", "F-1 Flood", "Clearing it brings back Pennine Bank."]
    expect lanes(tab)[1].contains("J-4")
    expect refusal_for(team, "SHF-MAN") == [
      "Pennine Bank is already down.",
      only_repairs,
      "“Direct” is down for F-1 Flood and F-2 Cut.",
    ]

    tab.click("Clear F-1")
    expect tab.has_text(
      css("dialog"),
      "LDS-SHF will count as up again. LDS-MAN will stay down for F-2.",
    )
    tab.click("Clear fault")
    expect outages(tab) == [] and tab.texts(css(".alert a")) == ["Pennine Bank and Rail signaling"]
    tab.visit("/links")
    expect tab.texts(css("tr:has(.status.danger) :is(.link-name, .status)"))
      == ["LDS-MAN", "Down for F-2"]
    tab.click("Faults")
    expect tab.texts(css("td.card-top")) == ["F-2", "F-1"]
  })
}

test "an engineer whose repair loses its fault while they're being asked to confirm is told so" {
  play(() => {
    team = quiet_night()
    _ = team.report("YRK-SCA")
    tab = team.ann.open_tab("/")
    tab.click("Start J-7")
    team.clear(1)
    wait(3s)
    expect tab.has_text(css("dialog"), "Would cut off Harbor radio")
      and tab.is_disabled("Start job")
  })
}

test "a half-written report lasts through a reload, and the next one starts afresh" {
  play(() => {
    tab = quiet_night().ann.open_tab("/faults/new")
    tab.type("Title", "Flood")
    for link in ["LDS-MAN", "LDS-SHF"] { tab.click(link) }
    wait(2s)
    tab.reload()
    tab.click("Report fault")
    expect tab.texts(css("#faults :is(h3, .link-name)")) == ["F-1 Flood", "LDS-MAN", "LDS-SHF"]
    tab.click("Report a fault")
    expect tab.value("Title") == "" and not tab.is_checked("LDS-MAN")
  })
}

test "the list has a fault's notes and people, and the name of a link that has since been removed" {
  play(() => {
    team = Team()
    tab = invited("cy", :observer).0.open_tab("/faults")
    expect tab.is_visible("No fault has been reported.")
    _ = team.ann.send(Server.faults.report(Fault { ..team.fault("AB"), notes: "By the bridge" }))
    wait(3s)
    expect tab.texts(css("td :is(b, .notes, .link-name, .badge)"))
      == ["Break in AB", "By the bridge", "A", "B", "Still open"]

    wait(2h)
    team.clear(1)
    team.remove_link("A")
    tab.reload()
    expect tab.texts(css("td :is(.link-name, .badge)")) == ["A", "B"]
    expect tab.texts(css(".signed")) == ["ann Mar 1, 2027, 9:00 AM", "bo Mar 1, 2027, 11:00 AM"]
  })
}

test "the list of faults has the open ones first, then the newest, and can be searched" {
  play(() => {
    team = Team()
    for _ in 0..10 { _ = team.report("C") }
    _ = team.report("EF")
    for number in [11, 1, 3, 4, 5, 6, 7, 8, 10] { team.clear(number) }
    tab = team.ann.open_tab("/faults")
    expect tab.texts(css("td.card-top")).join(" ")
      == "F-9 F-2 F-11 F-10 F-8 F-7 F-6 F-5 F-4 F-3 F-1"
    tab.type("Search", "ef")
    wait(1s)
    expect tab.texts(css("td.card-top")) == ["F-11"]

    tab.visit("/faults?page=2&page_size=10")
    expect tab.texts(css("td.card-top")) == ["F-1"]
    tab.visit("/log")
    tab.click(css(".deed-cleared a", text: "F-1 Break in C"))
    expect codes_shown(tab) == ["F-1"]
    tab.visit("/faults?search=F-1")
    expect tab.texts(css("td.card-top")) == ["F-1"]
  })
}

test "a fault's own screen has all that the list has of it, and follows its clearing" {
  play(() => {
    team = Team()
    tab = invited("cy", :observer).0.open_tab("/faults/1")
    expect tab.is_visible("There's no such fault.")
    _ = team.report("C")
    _ = team.ann.send(Server.faults.report(Fault { ..team.fault("AB"), notes: "By the bridge" }))
    tab.visit("/faults/2")
    expect tab.texts(css("main :is(h1, .badge, .link-name, .notes)"))
      == ["F-2 Break in AB", "Still open", "A", "B", "By the bridge"]
    expect tab.texts(css(".signed")) == ["Reported by ann · Mar 1, 2027, 9:00 AM"]

    wait(2h)
    team.clear(2)
    team.remove_link("A")
    wait(30s)
    expect tab.texts(css("main :is(.badge, .link-name)")) == ["Cleared", "A", "B"]
    expect tab.texts(css(".signed"))
      == ["Reported by ann · Mar 1, 2027, 9:00 AM", "Cleared by bo · Mar 1, 2027, 11:00 AM"]
  })
}

test "each link to a fault shows it alone, though others have its code in their titles and links" {
  set_time_limit(2m)
  play(() => {
    team = quiet_night()
    _ = team.add_link("Leeds ODF-1")
    _ = team.report("PRE-CAR", title: "Digger at Shap")
    for number in 2..=26 {
      _ = team.report("Leeds ODF-1", title: "Same as F-1")
      team.clear(number)
    }

    tab = team.ann.open_tab("/")
    for card in ["#fault-1", "#blocked #job-1"] {
      tab.click(css("{card} a", text: "F-1 Digger at Shap"))
      expect codes_shown(tab) == ["F-1"]
      tab.back()
    }

    tab.click("Log")
    tab.click("Older")
    tab.click("F-1 Digger at Shap")
    expect codes_shown(tab) == ["F-1"]

    team.clear(1)
    tab.click("Log")
    tab.click("F-1 Digger at Shap")
    expect codes_shown(tab) == ["F-1"]

    tab.click("Faults")
    tab.type("Search", "Leeds ODF-1")
    wait(1s)
    expect codes_shown(tab) == List.filled_by(25, i => "F-{26 - i}")
  })
}
