import test_tabs { css, open_tab }
import server/scenarios
import ./main { play }
import ./screens { lanes, press }
import ./team { busy_night }
import ./users { invited, sign_in_by_form, signed_in }

with scenarios

test "the example in README.md runs as it's shown" with test_tabs {
  play(() => {
    tab = open_tab("/")
    sign_in_by_form(tab, "lead", "a-password")
    tab.click("Load an example")
    expect tab.is_visible("5 of 5 services up · 0 of 14 links down")
    expect lanes(tab) == ["", "J-1 J-2 J-3 J-4 J-5 J-6", "J-7"]

    press(tab, "Start", "J-1")
    expect tab.texts(css(".alert")) == ["Down to their last path: Rail signaling"]
    expect tab.texts(css("#blocked #job-2 .verdict p"))
      == ["Would cut off Rail signaling.", "“East” is down for J-1 Repair splice at Tadcaster."]

    press(tab, "Finish", "J-1")
    expect lanes(tab) == ["", "J-2 J-3 J-4 J-5 J-6", "J-7"]
  })
}

test "the team's helpers find the example's links, and see which are down" {
  play(() => {
    team = busy_night()
    _ = team.report("PRE-CAR, MAN-LIV")
    expect team.down() == ["LDS-HUL", "LDS-YRK", "MAN-LIV", "PRE-CAR"]
  })
}

test "only a lead can load the example, and only into a new board" {
  play(() => {
    lead = signed_in("lead")
    expect invited("ann").0.send(Server.example.load()) fails e and e.kind is :forbidden
    lead.send(Server.example.load())
    expect lead.send(Server.example.load()) fails e
      and e.message == "The example can only be loaded into a new board."
  })
}
